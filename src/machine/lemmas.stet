// Facts about the due notices, for the state machine's proofs.
part of generator

// Skipping priorities that have no alarm changes nothing.
proof fn skips_quiet_priorities(
  low: Int,
  high: Int,
  point: Str,
  changes: [Change],
  rules: Rules,
  end: Moment,
) {
  require 0 <= low <= high <= 5
  require every defect: Defect {
    if low < defect.priority <= high { alarm_for(point, changes, defect, rules, end) is none }
  }

  claim alarms_above(low, point, changes, rules, end)
    == alarms_above(high, point, changes, rules, end)
  decreases high - low

  if low < high {
    skips_quiet_priorities(low + 1, high, point, changes, rules, end)
  }
}

// Each of the alarms is some defect's own, and they come in order of time.
proof fn alarms_are_in_order(
  standing: Int,
  point: Str,
  changes: [Change],
  rules: Rules,
  end: Moment,
) {
  require 0 <= standing <= 5

  spec alarms = alarms_above(standing, point, changes, rules, end)
  claim every alarm in alarms {
    alarm.kind is :alarm(defect)
      and defect.priority > standing
      and alarm_for(point, changes, defect, rules, end) == alarm
  }

  claim is_in_time_order(alarms)

  decreases 5 - standing

  if standing < 5 {
    alarms_are_in_order(standing + 1, point, changes, rules, end)
  }
}

// The last of the alarms is at least as high as any defect that has lasted.
proof fn last_alarm_is_highest(
  standing: Int,
  point: Str,
  changes: [Change],
  rules: Rules,
  end: Moment,
) {
  require 0 <= standing <= 5

  spec alarms = alarms_above(standing, point, changes, rules, end)
  claim every defect: Defect {
    if has_lasted(changes, defect, rules, end) {
      defect.priority <= max(standing, standing_priority(alarms, alarms.size))
    }
  }

  decreases 5 - standing

  if standing < 5 {
    last_alarm_is_highest(standing + 1, point, changes, rules, end)
    alarms_are_in_order(standing + 1, point, changes, rules, end)
  }
}

spec fn has_lasted(changes: [Change], defect: Defect, rules: Rules, end: Moment) -> Bool {
  defect.priority >= rules.lowest_priority
    and raised_at(changes, defect) is some(since)
    and end - since >= rules.alarm_time
}

spec fn has_stayed_clear(changes: [Change], rules: Rules, end: Moment) -> Bool {
  (every defect: Defect { raised_at(changes, defect) is none })
    and if cleared_at(changes) is some(since) { end - since >= rules.reset_time } else { true }
}

// The due notices leave no timer that has run out.
proof fn leaves_nothing_owed(point: Str, changes: [Change], rules: Rules, end: Moment) {
  spec notices = due_notices(point, changes, rules, end)
  claim every defect: Defect {
    if has_lasted(changes, defect, rules, end) {
      standing_priority(notices, notices.size) >= defect.priority
    }
  }

  claim if has_stayed_clear(changes, rules, end) { standing_priority(notices, notices.size) == 0 }

  last = changes.last() else return
  before = changes[..changes.size - 1]
  earlier = due_notices(point, before, rules, last.time)
  leaves_nothing_owed(point, before, rules, last.time)
  alarms_are_in_order(standing_priority(earlier, earlier.size), point, changes, rules, end)
  last_alarm_is_highest(standing_priority(earlier, earlier.size), point, changes, rules, end)
}

// What falls due after the last line is in order, and isn't dated before that line.
proof fn new_notices_follow_last_line(point: Str, changes: [Change], rules: Rules, end: Moment) {
  require changes.size > 0

  spec last = changes[changes.size - 1]
  spec earlier = due_notices(point, changes[..changes.size - 1], rules, last.time)
  spec added = newly_due(standing_priority(earlier, earlier.size), point, changes, rules, end)
  claim every notice in added { notice.point == point and last.time <= notice.time <= end }
  claim is_in_time_order(added)

  leaves_nothing_owed(point, changes[..changes.size - 1], rules, last.time)
  alarms_are_in_order(standing_priority(earlier, earlier.size), point, changes, rules, end)
}

proof fn due_notices_are_in_order(point: Str, changes: [Change], rules: Rules, end: Moment) {
  require is_in_order_up_to(changes, end)

  spec notices = due_notices(point, changes, rules, end)
  claim every notice in notices { notice.point == point and notice.time <= end }
  claim is_in_time_order(notices)

  last = changes.last() else return
  due_notices_are_in_order(point, changes[..changes.size - 1], rules, last.time)
  new_notices_follow_last_line(point, changes, rules, end)
}
