// What the state machine promises of one point: `keeps_the_rules` for one replay, and `goes_on` for
// a run with a saved state. The rest of this file, and due.stet, define the terms that those two
// use. They're about the log, and use none of the machine's code.
part of generator

// All that's claimed of one replay's notices. The first line says exactly what they are. The others
// are worded apart from it, and rule out the harm that a slip in `due_notices` could let through.
internal spec fn keeps_the_rules(
  notices: [Notice],
  point: Str,
  changes: [Change],
  rules: Rules,
  end: Moment,
) -> Bool {
  opaque

  claim if changes.is_empty() and notices.is_empty() { result }
  claim if result and rules.is_muted { notices.is_empty() }
  claim if result {
    is_in_time_order(notices)
      and every notice in notices { notice.point == point and notice.time <= end }
  }

  notices == due_notices(point, changes, rules, end)
    and (every notice in notices {
      notice.point == point and notice.time <= end and is_justified(notice, changes, rules)
    })
    and is_in_time_order(notices)
    and escalates_and_resets(0, notices)
    and is_timely(notices, changes, rules, end)
}

// All that's claimed of a run that goes on from the state `before`, and whose new lines are
// `changes`.
internal spec fn goes_on(
  notices: [Notice],
  point: Str,
  before: PointState,
  after: PointState,
  changes: [Change],
  rules: Rules,
  end: Moment,
) -> Bool {
  opaque

  claim if result {
    is_in_time_order(notices)
      and every notice in notices { notice.point == point and notice.time <= end }
  }

  claim if result and rules.is_muted {
    every notice in notices { notice.kind is :reset }
  }

  // These hold whatever the earlier runs were given, and whatever their settings.
  known = lines_behind(before, highest_priority)
  notices == due_after(before.alarmed_priority, point, known, changes, rules, end)
    and (every notice in notices {
      notice.point == point and notice.time <= end and is_justified(notice, known + changes, rules)
    })
    and is_in_time_order(notices)
    and escalates_and_resets(before.alarmed_priority, notices)
    and after.alarmed_priority == standing_after(before.alarmed_priority, notices)
    and has_timers_of(after, known + changes)
    and after.bookmark.time == (changes.last()?.time else before.bookmark.time)
    and every history: List<Change> {
      every stopped: Moment {
        extends_replay(notices, point, before, after, history, stopped, changes, rules, end)
      }
    }
}

// A defect is present if the latest change to it, up to that moment, raised it.
spec fn is_present(changes: [Change], defect: Defect, moment: Moment) -> Bool {
  last = changes.last() else return false
  if last.defect == defect and last.time <= moment { return last.action is :raised }
  is_present(changes[..changes.size - 1], defect, moment)
}

// Whether `moment` is in the stretch of that length that leads up to `time`.
spec fn leads_up_to(moment: Moment, time: Moment, length: Duration) -> Bool {
  0s < time - moment <= length
}

// Whether a `cleared` line at that time left no defect present, if only until the next line.
spec fn came_clean(changes: [Change], time: Moment) -> Bool {
  last = changes.last() else return false
  if last.time == time and last.action is :cleared and is_clean(changes, time) { return true }
  came_clean(changes[..changes.size - 1], time)
}

spec fn is_clean(changes: [Change], moment: Moment) -> Bool {
  every defect: Defect { not is_present(changes, defect, moment) }
}

// An alarm is for a point that isn't muted, and a defect that's serious enough, was raised exactly
// the alarm time before it, and was present from then on. A reset comes exactly the reset time
// after the link came clean, with no defect present in between. With a timer of 0, it's the line at
// `since` that justifies it.
spec fn is_justified(notice: Notice, changes: [Change], rules: Rules) -> Bool {
  match notice.kind {
    :alarm(defect) => not rules.is_muted
      and defect.priority >= rules.lowest_priority
      and changes.has(Change { time: notice.since, defect, action: :raised })
      and notice.time - notice.since == rules.alarm_time
      and every moment: Moment {
        if leads_up_to(moment, notice.time, rules.alarm_time) {
          is_present(changes, defect, moment)
        }
      }
    :reset => came_clean(changes, notice.since)
      and notice.time - notice.since == rules.reset_time
      and every defect: Defect {
        every moment: Moment {
          if leads_up_to(moment, notice.time, rules.reset_time) {
            not is_present(changes, defect, moment)
          }
        }
      }
  }
}

// The priority of the alarm that stands after the first `count` notices, or 0 if none does.
spec fn standing_priority(notices: [Notice], count: Int) -> Int {
  if 0 < count <= notices.size and notices[count - 1].kind is :alarm(defect) {
    defect.priority
  } else {
    0
  }
}

// The priority that stands after the notices, if `first` stood before them.
spec fn standing_after(first: Int, notices: [Notice]) -> Int {
  if notices.is_empty() { first } else { standing_priority(notices, notices.size) }
}

// An alarm outranks the one that stands, and a reset needs one to be standing.
spec fn escalates_and_resets(first: Int, notices: [Notice]) -> Bool {
  every at in 0..notices.size {
    standing = if at == 0 { first } else { standing_priority(notices, at) }
    match notices[at].kind {
      :alarm(defect) => defect.priority > standing
      :reset => standing > 0
    }
  }
}

// The defect is present at `start`, and no line clears it from then until `moment`.
spec fn stays_present(changes: [Change], defect: Defect, start: Moment, moment: Moment) -> Bool {
  is_present(changes, defect, start) and every change in changes {
    if change.defect == defect and start < change.time <= moment { change.action is :raised }
  }
}

// No defect is present at `start`, and no line raises one from then until `moment`.
spec fn stays_clean(changes: [Change], start: Moment, moment: Moment) -> Bool {
  is_clean(changes, start) and every change in changes {
    if start < change.time <= moment { change.action is :cleared }
  }
}

spec fn sent_by(notices: [Notice], moment: Moment) -> [Notice] {
  notices.filter(notice => notice.time <= moment)
}

// By `moment`, a defect that has lasted since `start` has an alarm at least as high standing unless
// the point is muted, and a link that has been clean since then has none.
spec fn reports_stretch(
  notices: [Notice],
  changes: [Change],
  rules: Rules,
  start: Moment,
  moment: Moment,
) -> Bool {
  sent = sent_by(notices, moment)
  standing = standing_priority(sent, sent.size)
  is_reset_owed = moment - start >= rules.reset_time and stays_clean(changes, start, moment)
  (standing == 0 or not is_reset_owed) and every defect: Defect {
    if moment - start >= rules.alarm_time and stays_present(changes, defect, start, moment) {
      standing >= defect.priority or defect.priority < rules.lowest_priority or rules.is_muted
    }
  }
}

// At no moment is a lasting defect unreported, or a clean link still in alarm.
spec fn is_timely(notices: [Notice], changes: [Change], rules: Rules, end: Moment) -> Bool {
  every start: Moment {
    every moment: Moment {
      if start <= moment <= end { reports_stretch(notices, changes, rules, start, moment) }
    }
  }
}

internal spec fn is_in_order_up_to(changes: [Change], end: Moment) -> Bool {
  changes.sorted((a, b) => a.time < b.time) and every change in changes { change.time <= end }
}

spec fn is_in_time_order(notices: [Notice]) -> Bool { notices.sorted((a, b) => a.time < b.time) }

// If the earlier runs came to one replay of `history` up to `stopped`, and that's before the new
// lines and the new end, then with this run they come to one replay of all the lines.
spec fn extends_replay(
  notices: [Notice],
  point: Str,
  before: PointState,
  after: PointState,
  history: [Change],
  stopped: Moment,
  changes: [Change],
  rules: Rules,
  end: Moment,
) -> Bool {
  if is_left_by(before, point, history, rules, stopped) and stops_before(stopped, changes, end) {
    due_notices(point, history, rules, stopped) + notices
        == due_notices(point, history + changes, rules, end)
      and is_left_by(after, point, history + changes, rules, end)
  } else {
    true
  }
}

spec fn stops_before(stopped: Moment, changes: [Change], end: Moment) -> Bool {
  stopped <= end and every change in changes { stopped <= change.time }
}

// Whether one replay of the changes leaves this state. A new point's is left by no changes.
spec fn is_left_by(
  state: PointState,
  point: Str,
  changes: [Change],
  rules: Rules,
  end: Moment,
) -> Bool {
  has_timers_of(state, changes)
    and state.alarmed_priority == standing_after(0, due_notices(point, changes, rules, end))
}

spec fn has_timers_of(state: PointState, changes: [Change]) -> Bool {
  state.last_cleared == cleared_at(changes)
    and every defect: Defect { state.raised_since.get(defect) == raised_at(changes, defect) }
}

// A short log that stands in for the earlier runs' lines: one that leaves the state's last
// clearing, and its timers for the priorities up to `priority`.
spec fn lines_behind(state: PointState, priority: Int) -> [Change] {
  decreases priority

  defect = Defect.all.first_where(each => each.priority == priority) else {
    time = state.last_cleared else return []
    raised = Change { time, defect: :remote_defect, action: :raised }
    return [raised, Change { ..raised, action: :cleared }]
  }

  lower = lines_behind(state, priority - 1)
  time = state.raised_since.get(defect) else return lower
  lower + [Change { time, defect, action: :raised }]
}
