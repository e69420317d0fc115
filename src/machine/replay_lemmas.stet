// Why one replay keeps spec.stet's `keeps_the_rules`. This promises nothing more.
part of generator

// Skipping priorities that have no alarm changes nothing.
proof fn skips_quiet_priorities(
  low: Int,
  high: Int,
  point: Str,
  changes: [Change],
  rules: Rules,
  end: Moment,
) {
  require 0 <= low <= high <= highest_priority
  require every defect: Defect {
    if low < defect.priority <= high { alarm_for(point, changes, defect, rules, end) is none }
  }

  claim alarms_above(low, point, changes, rules, end)
    == alarms_above(high, point, changes, rules, end)
  decreases high - low

  if low < high {
    skips_quiet_priorities(low + 1, high, point, changes, rules, end)
  }
}

// Each of the alarms is some defect's own, and they come in order of time.
proof fn alarms_are_in_order(
  standing: Int,
  point: Str,
  changes: [Change],
  rules: Rules,
  end: Moment,
) {
  require 0 <= standing <= highest_priority

  spec alarms = alarms_above(standing, point, changes, rules, end)
  claim every alarm in alarms {
    alarm.kind is :alarm(defect)
      and defect.priority > standing
      and alarm_for(point, changes, defect, rules, end) == alarm
  }

  claim is_in_time_order(alarms)

  decreases highest_priority - standing

  if standing < highest_priority {
    alarms_are_in_order(standing + 1, point, changes, rules, end)
  }
}

// The last of the alarms is at least as high as any defect that has lasted.
proof fn last_alarm_is_highest(
  standing: Int,
  point: Str,
  changes: [Change],
  rules: Rules,
  end: Moment,
) {
  require 0 <= standing <= highest_priority

  spec alarms = alarms_above(standing, point, changes, rules, end)
  claim every defect: Defect {
    if has_lasted(changes, defect, rules, end) {
      defect.priority <= max(standing, standing_priority(alarms, alarms.size))
    }
  }

  decreases highest_priority - standing

  if standing < highest_priority {
    last_alarm_is_highest(standing + 1, point, changes, rules, end)
    alarms_are_in_order(standing + 1, point, changes, rules, end)
  }
}

spec fn has_lasted(changes: [Change], defect: Defect, rules: Rules, end: Moment) -> Bool {
  not rules.is_muted
    and defect.priority >= rules.lowest_priority
    and raised_at(changes, defect) is some(since)
    and end - since >= rules.alarm_time
}

spec fn has_stayed_clear(changes: [Change], rules: Rules, end: Moment) -> Bool {
  (every defect: Defect { raised_at(changes, defect) is none })
    and if cleared_at(changes) is some(since) { end - since >= rules.reset_time } else { true }
}

// The due notices leave no timer that has run out.
proof fn leaves_nothing_owed(point: Str, changes: [Change], rules: Rules, end: Moment) {
  spec notices = due_notices(point, changes, rules, end)
  claim every defect: Defect {
    if has_lasted(changes, defect, rules, end) {
      standing_priority(notices, notices.size) >= defect.priority
    }
  }

  claim if has_stayed_clear(changes, rules, end) { standing_priority(notices, notices.size) == 0 }

  last = changes.last() else return
  before = changes[..changes.size - 1]
  earlier = due_notices(point, before, rules, last.time)
  leaves_nothing_owed(point, before, rules, last.time)
  alarms_are_in_order(standing_priority(earlier, earlier.size), point, changes, rules, end)
  last_alarm_is_highest(standing_priority(earlier, earlier.size), point, changes, rules, end)
}

// What falls due after the last line is in order, and isn't dated before that line.
proof fn new_notices_follow_last_line(point: Str, changes: [Change], rules: Rules, end: Moment) {
  require changes.size > 0

  spec last = changes[changes.size - 1]
  spec earlier = due_notices(point, changes[..changes.size - 1], rules, last.time)
  spec added = newly_due(standing_priority(earlier, earlier.size), point, changes, rules, end)
  claim every notice in added { notice.point == point and last.time <= notice.time <= end }
  claim is_in_time_order(added)

  leaves_nothing_owed(point, changes[..changes.size - 1], rules, last.time)
  alarms_are_in_order(standing_priority(earlier, earlier.size), point, changes, rules, end)
}

proof fn due_notices_are_in_order(point: Str, changes: [Change], rules: Rules, end: Moment) {
  require is_in_order_up_to(changes, end)

  spec notices = due_notices(point, changes, rules, end)
  claim every notice in notices { notice.point == point and notice.time <= end }
  claim is_in_time_order(notices)

  last = changes.last() else return
  due_notices_are_in_order(point, changes[..changes.size - 1], rules, last.time)
  new_notices_follow_last_line(point, changes, rules, end)
}

proof fn alarms_by_moment(
  standing: Int,
  point: Str,
  changes: [Change],
  rules: Rules,
  moment: Moment,
  end: Moment,
) {
  require 0 <= standing <= highest_priority and moment <= end
  claim sent_by(alarms_above(standing, point, changes, rules, end), moment)
    == alarms_above(standing, point, changes, rules, moment)
  decreases highest_priority - standing

  if standing < highest_priority {
    alarms_by_moment(standing + 1, point, changes, rules, moment, end)
  }
}

// Ending a replay early only leaves out the later notices.
proof fn ending_early_keeps_notices(
  point: Str,
  changes: [Change],
  rules: Rules,
  moment: Moment,
  end: Moment,
) {
  require is_in_order_up_to(changes, end) and moment <= end
  claim sent_by(due_notices(point, changes, rules, end), moment)
    == due_notices(point, changes.filter(change => change.time <= moment), rules, moment)

  last = changes.last() else return
  before = changes[..changes.size - 1]
  earlier = due_notices(point, before, rules, last.time)
  standing = standing_priority(earlier, earlier.size)
  added = newly_due(standing, point, changes, rules, end)
  if moment < last.time {
    ending_early_keeps_notices(point, before, rules, moment, last.time)
    new_notices_follow_last_line(point, changes, rules, end)
    prove sent_by(added, moment) == []
  } else {
    due_notices_are_in_order(point, before, rules, last.time)
    alarms_by_moment(standing, point, changes, rules, moment, end)
    prove changes.filter(change => change.time <= moment) == changes
    prove sent_by(earlier, moment) == earlier
    prove sent_by(added, moment) == newly_due(standing, point, changes, rules, moment)
  }
}

// Once every line is in the past, the timers say what's present, and have all started.
proof fn timers_match_presence(changes: [Change], moment: Moment) {
  require every change in changes { change.time <= moment }
  claim every defect: Defect {
    match raised_at(changes, defect) {
      some(since) => since <= moment and is_present(changes, defect, moment)
      none => not is_present(changes, defect, moment)
    }
  }

  claim if cleared_at(changes) is some(since) { since <= moment }

  if changes.size > 0 { timers_match_presence(changes[..changes.size - 1], moment) }
}

// A defect that stays present, or a link that stays clean, has had its timer running since `start`.
proof fn timers_cover_stretch(changes: [Change], start: Moment, moment: Moment) {
  require start <= moment and changes.sorted((a, b) => a.time < b.time)

  spec known = changes.filter(change => change.time <= moment)
  claim every defect: Defect {
    if stays_present(changes, defect, start, moment) {
      raised_at(known, defect) is some(since) and since <= start
    }
  }

  claim if stays_clean(changes, start, moment) {
    (every defect: Defect { raised_at(known, defect) is none })
      and (cleared_at(known) else start) <= start
  }

  last = changes.last() else return
  before = changes[..changes.size - 1]
  if last.time <= start {
    prove known == changes
    timers_match_presence(changes, start)
  } else {
    timers_cover_stretch(before, start, moment)
    prove every defect: Defect {
      is_present(changes, defect, start) == is_present(before, defect, start)
    }

    prove if stays_clean(changes, start, moment) { stays_clean(before, start, moment) }
  }
}

proof fn due_notices_are_timely(point: Str, changes: [Change], rules: Rules, end: Moment) {
  require is_in_order_up_to(changes, end)
  claim is_timely(due_notices(point, changes, rules, end), changes, rules, end)

  notices = due_notices(point, changes, rules, end)
  prove every start: Moment {
    every moment: Moment {
      if start <= moment <= end { reports_stretch(notices, changes, rules, start, moment) }
    }
  } by {
    ending_early_keeps_notices(point, changes, rules, moment, end)
    leaves_nothing_owed(point, changes.filter(change => change.time <= moment), rules, moment)
    timers_cover_stretch(changes, start, moment)
  }
}

// `Generator.run_through` is shared with `resume`, so its claim is in terms of `due_after`. With no
// earlier lines and no alarm standing, that's the same as `due_notices`.
proof fn first_run_is_one_replay(point: Str, changes: [Change], rules: Rules, end: Moment) {
  claim due_after(0, point, [], changes, rules, end) == due_notices(point, changes, rules, end)

  last = changes.last() else return
  first_run_is_one_replay(point, changes[..changes.size - 1], rules, last.time)
}
