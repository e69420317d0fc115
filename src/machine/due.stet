// Exactly which notices one point's changes call for. It's worked out from the log, and uses none
// of the state machine's code.
part of generator

// When the defect was raised, if these changes leave it raised. A repeated line changes nothing.
spec fn raised_at(changes: [Change], defect: Defect) -> Moment? {
  last = changes.last() else return none
  earlier = raised_at(changes[..changes.size - 1], defect)
  if last.defect != defect { return earlier }
  if last.action is :cleared { none } else { earlier else last.time }
}

// When a defect that was raised last cleared.
spec fn cleared_at(changes: [Change]) -> Moment? {
  last = changes.last() else return none
  earlier = changes[..changes.size - 1]
  if last.action is :cleared and raised_at(earlier, last.defect) is not none { return last.time }
  cleared_at(earlier)
}

// The defect's alarm, if it lasts the alarm time by `end` and no higher defect does so as soon.
spec fn alarm_for(
  point: Str,
  changes: [Change],
  defect: Defect,
  rules: Rules,
  end: Moment,
) -> Notice? {
  if rules.is_muted { return none }

  since = raised_at(changes, defect) else return none
  if defect.priority < rules.lowest_priority or end - since < rules.alarm_time { return none }

  is_outranked = any other: Defect {
    other.priority > defect.priority and raised_at(changes, other) is some(time) and time <= since
  }

  if is_outranked { return none }

  Notice { point, kind: :alarm(defect), time: since + rules.alarm_time, since }
}

// The alarms for the priorities above `standing`, lowest first.
spec fn alarms_above(
  standing: Int,
  point: Str,
  changes: [Change],
  rules: Rules,
  end: Moment,
) -> [Notice] {
  decreases highest_priority - standing

  defect = Defect.all.first_where(each => each.priority == standing + 1) else return []
  higher = alarms_above(standing + 1, point, changes, rules, end)
  if alarm_for(point, changes, defect, rules, end) is some(alarm) {
    [alarm] + higher
  } else {
    higher
  }
}

// The notices that fall due after the last of the changes and by `end`, if an alarm of the priority
// `standing` has been sent and not reset.
spec fn newly_due(
  standing: Int,
  point: Str,
  changes: [Change],
  rules: Rules,
  end: Moment,
) -> [Notice] {
  if any defect: Defect { raised_at(changes, defect) is not none } {
    return alarms_above(standing, point, changes, rules, end)
  }

  since = cleared_at(changes) else return []
  if standing == 0 or end - since < rules.reset_time { return [] }
  [Notice { point, kind: :reset, time: since + rules.reset_time, since }]
}

// Every notice that's due by `end`. A timer that runs out at the time of a line runs out first.
spec fn due_notices(point: Str, changes: [Change], rules: Rules, end: Moment) -> [Notice] {
  last = changes.last() else return []
  earlier = due_notices(point, changes[..changes.size - 1], rules, last.time)
  earlier + newly_due(standing_priority(earlier, earlier.size), point, changes, rules, end)
}

// The same for a later run, which follows the `known` changes, and has an alarm of the priority
// `standing` from the earlier runs.
spec fn due_after(
  standing: Int,
  point: Str,
  known: [Change],
  changes: [Change],
  rules: Rules,
  end: Moment,
) -> [Notice] {
  last = changes.last() else return newly_due(standing, point, known, rules, end)
  earlier = due_after(standing, point, known, changes[..changes.size - 1], rules, last.time)
  earlier + newly_due(standing_after(standing, earlier), point, known + changes, rules, end)
}
