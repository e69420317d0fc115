// Why a run that goes on from a saved state keeps spec.stet's `goes_on`. This promises nothing
// more.
part of generator

proof fn lines_behind_match(state: PointState, priority: Int) {
  require 0 <= priority <= highest_priority

  spec lines = lines_behind(state, priority)
  claim cleared_at(lines) == state.last_cleared
  claim if state.last_cleared is some(time) { came_clean(lines, time) }
  claim every defect: Defect {
    if defect.priority <= priority and state.raised_since.get(defect) is some(since) {
      raised_at(lines, defect) == since
        and lines.has(Change { time: since, defect, action: :raised })
        and every moment: Moment { is_present(lines, defect, moment) == (moment >= since) }
    } else {
      raised_at(lines, defect) is none
        and every moment: Moment { not is_present(lines, defect, moment) }
    }
  }

  decreases priority

  if priority > 0 { lines_behind_match(state, priority - 1) }
}

// Once the due notices have gone, a line at `stopped` leads to none that's dated before it.
proof fn due_after_is_in_order(
  standing: Int,
  point: Str,
  known: [Change],
  changes: [Change],
  rules: Rules,
  end: Moment,
) {
  require 0 <= standing <= highest_priority and is_in_order_up_to(changes, end)

  spec notices = due_after(standing, point, known, changes, rules, end)
  claim every notice in notices { notice.point == point and notice.time <= end }
  claim is_in_time_order(notices)
  claim owes_nothing(standing_after(standing, notices), known + changes, rules, end)

  last = changes.last() else {
    settles_what_is_owed(standing, point, known, rules, end)
    return
  }

  before = changes[..changes.size - 1]
  reached = standing_after(standing, due_after(standing, point, known, before, rules, last.time))
  due_after_is_in_order(standing, point, known, before, rules, last.time)
  settles_what_is_owed(reached, point, known + changes, rules, end)
  new_line_starts_later_timers(reached, point, known + before, last, rules, end)
}

spec fn owes_nothing(standing: Int, changes: [Change], rules: Rules, end: Moment) -> Bool {
  is_reset_owed = cleared_at(changes) is not none and has_stayed_clear(changes, rules, end)
  (standing == 0 or not is_reset_owed) and every defect: Defect {
    if has_lasted(changes, defect, rules, end) { standing >= defect.priority }
  }
}

proof fn settles_what_is_owed(
  standing: Int,
  point: Str,
  changes: [Change],
  rules: Rules,
  end: Moment,
) {
  require 0 <= standing <= highest_priority

  spec notices = newly_due(standing, point, changes, rules, end)
  claim every notice in notices { notice.point == point and notice.time <= end }
  claim is_in_time_order(notices)
  claim owes_nothing(standing_after(standing, notices), changes, rules, end)

  alarms_are_in_order(standing, point, changes, rules, end)
  last_alarm_is_highest(standing, point, changes, rules, end)
}

proof fn new_line_starts_later_timers(
  standing: Int,
  point: Str,
  changes: [Change],
  line: Change,
  rules: Rules,
  end: Moment,
) {
  require 0 <= standing <= highest_priority and owes_nothing(standing, changes, rules, line.time)
  claim every notice in newly_due(standing, point, changes + [line], rules, end) {
    line.time <= notice.time
  }

  alarms_are_in_order(standing, point, changes + [line], rules, end)
}

proof fn alarms_split(
  standing: Int,
  point: Str,
  changes: [Change],
  rules: Rules,
  stopped: Moment,
  end: Moment,
) {
  require 0 <= standing <= highest_priority and stopped <= end

  spec early = alarms_above(standing, point, changes, rules, stopped)
  claim early + alarms_above(standing_after(standing, early), point, changes, rules, end)
    == alarms_above(standing, point, changes, rules, end)

  decreases highest_priority - standing

  if standing < highest_priority {
    alarms_split(standing + 1, point, changes, rules, stopped, end)
    alarms_are_in_order(standing + 1, point, changes, rules, stopped)
  }
}

// A replay that stops between two lines, and then goes on, gives the notices of one that doesn't.
proof fn splitting_changes_nothing(
  point: Str,
  history: [Change],
  stopped: Moment,
  changes: [Change],
  rules: Rules,
  end: Moment,
) {
  require is_in_order_up_to(changes, end) and stops_before(stopped, changes, end)

  spec early = due_notices(point, history, rules, stopped)
  claim early + due_after(standing_after(0, early), point, history, changes, rules, end)
    == due_notices(point, history + changes, rules, end)

  if changes.last() is some(last) {
    before = changes[..changes.size - 1]
    splitting_changes_nothing(point, history, stopped, before, rules, last.time)
  } else if history.last() is some(last) {
    earlier = due_notices(point, history[..history.size - 1], rules, last.time)
    alarms_split(standing_after(0, earlier), point, history, rules, stopped, end)
  }
}

spec fn have_same_timers(one: [Change], other: [Change]) -> Bool {
  cleared_at(one) == cleared_at(other)
    and every defect: Defect { raised_at(one, defect) == raised_at(other, defect) }
}

proof fn alarms_go_by_timers(
  standing: Int,
  point: Str,
  one: [Change],
  other: [Change],
  rules: Rules,
  end: Moment,
) {
  require 0 <= standing <= highest_priority and have_same_timers(one, other)
  claim alarms_above(standing, point, one, rules, end)
    == alarms_above(standing, point, other, rules, end)
  decreases highest_priority - standing

  if standing < highest_priority {
    alarms_go_by_timers(standing + 1, point, one, other, rules, end)
  }
}

// All that matters of the earlier lines is the timers that they leave.
proof fn notices_go_by_timers(
  standing: Int,
  point: Str,
  one: [Change],
  other: [Change],
  changes: [Change],
  rules: Rules,
  end: Moment,
) {
  require 0 <= standing <= highest_priority and have_same_timers(one, other)
  claim have_same_timers(one + changes, other + changes)
  claim due_after(standing, point, one, changes, rules, end)
    == due_after(standing, point, other, changes, rules, end)

  last = changes.last() else {
    alarms_go_by_timers(standing, point, one, other, rules, end)
    return
  }

  before = changes[..changes.size - 1]
  reached = standing_after(standing, due_after(standing, point, one, before, rules, last.time))
  notices_go_by_timers(standing, point, one, other, before, rules, last.time)
  alarms_go_by_timers(reached, point, one + changes, other + changes, rules, end)
}

proof fn any_history_will_do(
  point: Str,
  before: PointState,
  after: PointState,
  known: [Change],
  history: [Change],
  stopped: Moment,
  changes: [Change],
  rules: Rules,
  end: Moment,
) {
  spec notices = due_after(before.alarmed_priority, point, known, changes, rules, end)

  require is_in_order_up_to(changes, end)
  require has_timers_of(before, known) and has_timers_of(after, known + changes)
  require after.alarmed_priority == standing_after(before.alarmed_priority, notices)

  claim extends_replay(notices, point, before, after, history, stopped, changes, rules, end)

  if is_left_by(before, point, history, rules, stopped) and stops_before(stopped, changes, end) {
    notices_go_by_timers(before.alarmed_priority, point, known, history, changes, rules, end)
    splitting_changes_nothing(point, history, stopped, changes, rules, end)
  }
}
