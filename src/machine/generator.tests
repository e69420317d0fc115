import ./helpers { clear, outcome, raise }

const usual = Rules { alarm_time: 3s, reset_time: 10s, lowest_priority: 2, is_muted: false }

fn replayed(changes: [Change], rules: Rules = usual, end: u16 = 1000) -> Text {
  outcome(replay("a", changes, rules, Moment.from_seconds(end)))
}

test "a defect alarms once it has lasted the whole alarm time" {
  expect replayed([]) == ""
  expect replayed([raise(0, :lost_checks), clear(2, :lost_checks)]) == ""
  expect replayed([raise(0, :lost_checks), clear(3, :lost_checks)]) == "3 lost-checks, 13 reset"
  expect replayed([raise(0, :lost_checks)], end: 2) == ""
  expect replayed([raise(0, :lost_checks)], end: 3) == "3 lost-checks"
}

test "short defects don't add up to the alarm time" {
  expect replayed([
    raise(0, :lost_checks),
    raise(1, :mac_status),
    clear(2, :lost_checks),
    clear(3, :mac_status),
  ]) == ""
  expect replayed([raise(0, :lost_checks), clear(2, :lost_checks), raise(2, :lost_checks)])
    == "5 lost-checks"
}

test "a repeated line doesn't start a timer again" {
  expect replayed([
    raise(0, :lost_checks),
    raise(2, :lost_checks),
    clear(5, :lost_checks),
    clear(9, :lost_checks),
  ]) == "3 lost-checks, 15 reset"
}

test "only a higher priority alarms again, and it waits for the alarm time too" {
  expect replayed([raise(0, :lost_checks), raise(5, :mac_status)]) == "3 lost-checks"
  expect replayed([raise(0, :lost_checks), raise(5, :cross_connection)])
    == "3 lost-checks, 8 cross-connection"
  expect replayed([
    raise(0, :lost_checks),
    raise(5, :cross_connection),
    clear(7, :cross_connection),
  ]) == "3 lost-checks"
  expect replayed([
    raise(0, :cross_connection),
    clear(4, :cross_connection),
    raise(5, :lost_checks),
  ]) == "3 cross-connection"
}

test "defects alarm in the order that they were raised, and a tie goes to the highest" {
  expect replayed([raise(0, :mac_status), raise(1, :lost_checks)]) == "3 mac-status, 4 lost-checks"
  expect replayed([raise(0, :mac_status), raise(0, :lost_checks)]) == "3 lost-checks"
  expect replayed([raise(0, :lost_checks), raise(0, :mac_status)]) == "3 lost-checks"
}

test "a defect below the lowest priority never alarms, but holds off a reset" {
  expect replayed([raise(0, :remote_defect), clear(50, :remote_defect)]) == ""
  expect replayed([
    raise(0, :mac_status),
    raise(1, :remote_defect),
    clear(5, :mac_status),
    clear(50, :remote_defect),
  ]) == "3 mac-status, 60 reset"
}

test "a reset waits for the whole reset time, and then the same defect can alarm again" {
  fault = [raise(0, :lost_checks), clear(5, :lost_checks)]
  expect replayed(fault, end: 14) == "3 lost-checks"
  expect replayed(fault + [raise(14, :lost_checks), clear(20, :lost_checks)])
    == "3 lost-checks, 30 reset"
  expect replayed(fault + [raise(15, :lost_checks)]) == "3 lost-checks, 15 reset, 18 lost-checks"
}

test "a muted point has no alarm of any priority, and so no reset" {
  defect = each(Defect.all)
  expect replayed([raise(0, defect), clear(50, defect)], Rules { ..usual, is_muted: true }) == ""
}

test "timers of zero run out at once" {
  rules = Rules { ..usual, alarm_time: 0s, reset_time: 0s }
  expect replayed([raise(1, :lost_checks), clear(1, :lost_checks)], rules)
    == "1 lost-checks, 1 reset"
}

test "a timer that's longer than the calendar never runs out" {
  forever = Duration.from_seconds(Int.max_value())
  fault = [raise(0, :lost_checks), clear(5, :lost_checks)]
  expect replayed(fault, Rules { ..usual, alarm_time: forever }) == ""
  expect replayed(fault, Rules { ..usual, reset_time: forever }) == "3 lost-checks"
}
