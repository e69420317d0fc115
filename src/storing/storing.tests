import cfm { Bookmark, NoticeKind }

fn notice(point: Str, kind: NoticeKind) -> Notice {
  Notice { point, kind, time: Moment.from_seconds(3), since: Moment.epoch() }
}

const east_alarm = notice("east", :alarm(:lost_checks))
const west_alarm = notice("west", :alarm(:mac_status))
const east_reset = notice("east", :reset)

fn earlier_state() -> State { State { waiting: [east_alarm] } }

fn later_state() -> State {
  west = PointState {
    bookmark: Bookmark { time: Moment.epoch(), taken: Map.of_pairs([((:mac_status, :raised), 1)]) },
    raised_since: Map.of_pairs([(:mac_status, Moment.epoch())]),
    alarmed_priority: 2,
  }

  State { points: Map.of_pairs([("west", west)]), waiting: [east_alarm, west_alarm, east_reset] }
}

fn file_after(steps: Size) -> List<u8> {
  var file = encode(earlier_state(), later_state())
  for step in 0..steps { file[flag_offset(file.size, step)] = done }
  file
}

test "the first flag brings the new state into force, and each of the others sends a mail" {
  expect decode(file_after(0)) == earlier_state()
  expect decode(file_after(1)) == later_state()

  midway = decode(file_after(3))
  expect midway.sent_alarms.values() == [east_alarm, west_alarm] and midway.waiting == [east_reset]

  finished = decode(file_after(4))
  expect finished.sent_alarms.values() == [west_alarm] and finished.waiting == []
  expect finished.points == later_state().points
}

test "an empty file and another program's are refused" {
  expect decode([]) fails :empty
  expect decode("Call Bergen about the splice.\n") fails :not_ours
}

test "a file is refused if it's cut anywhere, is added to, or has any bit flipped" {
  file = file_after(each(0..=4))
  for at in 0..file.size {
    expect decode(file[..at]) fails _
    for bit in 0..8 {
      var damaged = copy file
      damaged[at] ^= u8(1 << bit)
      expect decode(damaged) fails _
    }
  }

  expect decode(file + [each(to_do, done, '\n')]) fails :damaged
}

test "a file whose flags have a gap is refused" {
  var file = file_after(1)
  file[flag_offset(file.size, 2)] = done
  expect decode(file) fails :damaged
}
