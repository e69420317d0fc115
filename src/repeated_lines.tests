// Logs of one run that have copies of each other's lines, with --state and without.
import server/scenarios { write_file }
import ./testing/harness {
  day_log, mark, move_to_2027, passed_over, preview, preview_on, printed, send_on, status,
  with_tool,
}
import ./testing/faults { Seconds }

const full_log = """
  2026-01-05T07:00:00Z b lost-checks raised
  2026-01-05T08:00:00Z a lost-checks raised
  2026-01-05T08:00:00Z b lost-checks cleared
  2026-01-05T08:00:00Z a lost-checks cleared
  2026-01-05T08:00:00Z b lost-checks raised
  """

const b_alarm = "2026-01-05T07:00:02.500Z ALARM b: lost-checks (priority 3)\n"

// part.log is an earlier copy of full.log, which ends between lines of one time.
fn with_overlapping_logs(scene: fn()) {
  with_tool(() => {
    move_to_2027()
    write_file("full.log", full_log)
    write_file("part.log", full_log.lines()[..3].join("\n"))
    scene()
  })
}

test "an earlier copy of a log adds no alarm or reset" with scenarios {
  with_overlapping_logs(() => {
    expect preview(each("full.log part.log", "part.log full.log")) == printed([b_alarm])
  })
}

test "a copy is judged point by point, and may be among other lines or in another zone"
    with scenarios {
  with_overlapping_logs(() => {
    one = """
      2026-01-05T08:00:00Z a mac-status raised
      2026-01-05T08:00:00Z b lost-checks raised
      2026-01-05T08:00:00Z c lost-checks raised
      2026-01-05T08:00:00Z c mac-status raised
      2026-01-05T08:00:00Z c lost-checks cleared
      2026-01-05T09:00:00Z a lost-checks cleared
      """
    two = """
      2026-01-05T09:00:00+01:00 a lost-checks raised
      2026-01-05T09:00:00+01:00 b lost-checks cleared
      2026-01-05T09:00:00+01:00 c lost-checks raised
      2026-01-05T09:00:00+01:00 c mac-status raised
      """
    write_file("one.log", one)
    write_file("two.log", two)
    expect preview("one.log two.log") == printed([
      "2026-01-05T08:00:02.500Z ALARM a: lost-checks (priority 3)\n",
      "2026-01-05T08:00:02.500Z ALARM c: mac-status (priority 2)\n",
    ])
  })
}

test "a copy isn't counted among the lines that are dated after the present" with scenarios {
  with_tool(() => {
    write_file("ahead.log", day_log.replace("2020", "9999"))
    expect preview("ahead.log ahead.log") == preview("ahead.log")
  })
}

test "an earlier copy of a log that was taken adds no notice, and isn't counted" with scenarios {
  with_overlapping_logs(() => {
    expect mark("full.log") == printed([b_alarm])
    expect mark("part.log full.log") == passed_over("5 lines")
    expect status() == printed([b_alarm])
  })
}

// With so few points, times and defects, many lines tie, and their order matters.
data TiedLine { is_east: Bool, is_late: Bool, is_serious: Bool, is_raised: Bool }
type TiedLines = List<TiedLine> where it.size <= 12

fn TiedLine.text(self) -> Text {
  time = Moment.epoch() + if @is_late { 1m } else { 0s }
  point = if @is_east { "east" } else { "west" }
  defect = if @is_serious { "lost-checks" } else { "mac-status" }
  "{time} {point} {defect} {if @is_raised { "raised" } else { "cleared" }}\n"
}

// A copy of the lines between two places in a log, which is given before that log or after it.
data Stretch { start: Seconds, length: Seconds, is_given_first: Bool }
type Stretches = List<Stretch> where 1 <= it.size <= 4

test "a log with copies of any stretches of it gives the same mail as that log alone" (
  lines: TiedLines,
  stretches: Stretches,
  has_timers: Bool,
) with scenarios {
  with_tool(() => {
    texts = lines.map(line => line.text())
    write_file("whole.log", texts.join(""))
    var logs = "whole.log"
    for at, stretch in stretches {
      name = "copy-{at}.log"
      write_file(
        name,
        texts[stretch.start % (texts.size + 1)..].first_items(stretch.length).join(""),
      )
      logs = if stretch.is_given_first { "{name} {logs}" } else { "{logs} {name}" }
    }

    timers = if has_timers { "" } else { "--alarm-time 0s --reset-time 0s" }
    alone = preview("{timers} whole.log")
    expect preview("{timers} {logs}") == alone
    expect send_on("{timers} {logs}") == alone

    // Once the log has been taken, they add nothing to it.
    expect preview_on("{timers} {logs}") == preview_on("{timers} whole.log")
    expect preview_on("{timers} {logs}").stdout == ""
  })
}
