const lost = Entry {
  point: "mep-1",
  change: Change { time: Moment.from_ms(90_500), defect: :lost_checks, action: :raised },
}

test "reads a line, whatever its spacing and time zone" {
  expect parse_line("1970-01-01T00:01:30.5Z mep-1 lost-checks raised") == lost
  expect parse_line(" 1970-01-01T01:01:30.500+01:00\tmep-1   lost-checks raised \r") == lost
}

test "skips blank lines and comments" {
  expect parse_line(each("", " \t", "# a comment", "  #1970-01-01T00:00:00Z a")) is none
  expect parse_line(['#', 0xff]) is none
}

test "a # inside a line doesn't make it a comment" {
  expect parse_line("1970-01-01T00:01:30.5Z #1 lost-checks raised") == Entry { ..lost, point: "#1" }
  expect parse_line("1970-01-01T00:01:30.5Z mep-1 lost-checks raised # why") fails :field_count
}

test "says what's wrong with a line" {
  expect parse_line([0xff]) fails :not_utf8
  expect parse_line("2027-01-05T08:00:00Z a lost-checks") fails :field_count
  expect parse_line("2027-01-05T08:00:00Z a lost-checks raised again") fails :field_count
  expect parse_line("2027-01-05T08:00:00 a lost-checks raised") fails :bad_time
  expect parse_line("2027-02-30T08:00:00Z a lost-checks raised") fails :bad_time
  expect parse_line("2027-01-05T08:00:00Z a\u{1b}[2J lost-checks raised") fails :bad_point
  expect parse_line("2027-01-05T08:00:00Z a\u{202e}b lost-checks raised") fails :bad_point
  expect parse_line("2027-01-05T08:00:00Z a lost raised") fails :unknown_defect
  expect parse_line("2027-01-05T08:00:00Z a lost-checks rais") fails :unknown_action
}

test "a point's name is whatever a line could have as its point" (name: Text) {
  point = each(name, "", "#1", "-a", "a b", " a", "a\t", "a\u{a0}b", "a\u{202e}b")
  parsed = parse_line("2027-01-05T08:00:00Z {point} lost-checks raised") catch _ { none }
  expect is_point_name(point) == (parsed?.point == point)
}

test "an entry that's written out reads back the same" (ms: u32, defect: Defect, action: Action) {
  entry = Entry { point: "tromsø/7", change: Change { time: Moment.from_ms(ms), defect, action } }
  expect parse_line("{entry.change.time} {entry.point} {defect.label} {action.name}") == entry
}

test "a line that's cut short is refused" {
  line = "2027-01-05T08:00:00Z mep-1 lost-checks cleared"
  expect parse_line(line.bytes[..each(1..line.size)]) fails _
}

test "a defect or an action with one byte added or changed is refused" {
  start = "2027-01-05T08:00:00Z mep-1 "
  original = "{start}{each(Defect.all).label} {each(Action.all).name}"
  for at in start.size..=original.size {
    for byte in u8('!')..='~' {
      expect parse_line(concat([original.bytes[..at], [byte], original.bytes[at..]])) fails _
      if at < original.size and original[at] != byte {
        expect parse_line(concat([original.bytes[..at], [byte], original.bytes[at + 1..]])) fails _
      }
    }
  }
}

test "a damaged byte never puts a space or a control character in a name" (position: u8, byte: u8) {
  var line = copy "2027-01-05T08:00:00Z mep-1 lost-checks cleared".bytes
  line[Int(position) % line.size] = byte
  parsed = parse_line(line) catch _ { return }
  if parsed is some(entry) { expect entry.point.bytes.all(each => '!' <= each <= '~') }
}

type Tenths = Int where 0 <= it <= 39

// The time that's read from a line which was written that long after 23:59:58 UTC, on a night with
// a leap second, by a clock that's `zone` hours ahead.
fn read_time(elapsed: Tenths, zone: Int) -> Moment {
  second = ["59:58", "59:59", "59:60", "00:00"][elapsed / 10]
  hour = if elapsed < 30 { 23 + zone } else { 24 + zone }
  date = if hour < 24 { "2016-12-31" } else { "2017-01-01" }
  text = "{date}T{(hour % 24).zero_pad(2)}:{second}.{elapsed % 10}+{zone.zero_pad(2)}:00"
  entry = parse_line("{text} mep-1 lost-checks raised") else panic("the line was skipped")
  entry.change.time
}

test "around a leap second, lines keep their order, and lose at most that second" (
  one: Tenths,
  other: Tenths,
) {
  (earlier, later) = (min(one, other), max(one, other))
  passed = (later - earlier) * 100ms
  counted = read_time(later, zone: each(0, 1)) - read_time(earlier, zone: each(0, 1))
  expect max(0s, passed - 1s) <= counted <= passed
}
