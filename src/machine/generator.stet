// The fault notification state machine of one maintenance point. spec.stet says what it promises.
part spec, due, replay_lemmas, resume_lemmas

import cfm { Change, Defect, Notice, PointState, Priority, Standing, Timer, highest_priority }
import ./bookmarks

// A run's settings as they apply to one point. A muted point raises no alarm. Its timers run as
// usual, and an alarm that stands is still reset.
internal data Rules {
  alarm_time: Timer,
  reset_time: Timer,
  lowest_priority: Priority,
  is_muted: Bool,
}

type Generator {
  point: Text,
  rules: Rules,
  now: Moment,                                // the latest time that it has reached
  raised_since: Map<Defect, Moment> = Map(),  // only the defects that are raised now
  last_cleared: Moment? = none,
  alarmed_priority: Standing = 0,
  notices: List<Notice> = [],
  applied: ProofOnly<List<Change>> = proof_only([]),
  first_priority: ProofOnly<Int> = proof_only(0),  // `alarmed_priority` before any of `notices`
}
  // The state agrees with the changes that have been applied.
  claim if @last_cleared is some(since) { since <= @now }
  claim every _, since in @raised_since { since <= @now }
  claim every defect, since in @raised_since {
    @applied.has(Change { time: since, defect, action: :raised })
  }
  claim every defect: Defect {
    every moment: Moment {
      match @raised_since.get(defect) {
        some(since) => if moment >= since { is_present(@applied, defect, moment) }
        none => if moment >= (@last_cleared else moment) {
          not is_present(@applied, defect, moment)
        }
      }
    }
  }
  claim every defect: Defect { @raised_since.get(defect) == raised_at(@applied, defect) }
  claim @last_cleared == cleared_at(@applied)
  claim if @raised_since.is_empty() and @last_cleared is some(since) { came_clean(@applied, since) }

  // The notices so far keep the rules.
  claim every notice in @notices {
    notice.time <= @now and is_justified(notice, @applied, @rules)
  }
  claim escalates_and_resets(@first_priority, @notices)
  claim @alarmed_priority == standing_after(@first_priority, @notices)

// Returns the alarms and resets that one point's changes lead to by the time `end`, in order.
internal fn replay(point: Str, changes: [Change], rules: Rules, end: Moment) -> List<Notice> {
  proved require is_in_order_up_to(changes, end)

  claim keeps_the_rules(result, point, changes, rules, end)

  start = changes.first()?.time else end
  var generator = Generator { point, rules, now: start }
  generator.run_through(changes, end)
  proof first_run_is_one_replay(point, changes, rules, end)
  proof due_notices_are_in_order(point, changes, rules, end)
  proof due_notices_are_timely(point, changes, rules, end)
  generator.notices
}

// Like `replay`, but goes on from `state`, and leaves that as the next run needs it.
internal fn resume(
  point: Str,
  edit state: PointState,
  changes: [Change],
  rules: Rules,
  end: Moment,
) -> List<Notice> {
  proved require is_in_order_up_to(changes, end)
  proved require every change in changes { change.time >= state.bookmark.time }

  claim goes_on(result, point, old state, state, changes, rules, end)

  spec before = state
  spec known = lines_behind(state, highest_priority)
  proof lines_behind_match(state, highest_priority)

  // It starts at the latest line, and not where the earlier run ended, so that a line in between
  // counts at its own time.
  var generator = Generator {
    point,
    rules,
    now: state.bookmark.time,
    raised_since: state.raised_since,
    last_cleared: state.last_cleared,
    alarmed_priority: state.alarmed_priority,
    applied: proof_only(known),
    first_priority: proof_only(state.alarmed_priority),
  }

  generator.run_through(changes, end)
  spec notices = generator.notices

  // allow(slow-guard): at most five defects are raised.
  state = PointState {
    bookmark: bookmarks.moved_past(state.bookmark, changes),
    raised_since: generator.raised_since,
    last_cleared: generator.last_cleared,
    alarmed_priority: generator.alarmed_priority,
  }

  proof due_after_is_in_order(before.alarmed_priority, point, known, changes, rules, end)
  prove every history: List<Change> {
    every stopped: Moment {
      extends_replay(notices, point, before, state, history, stopped, changes, rules, end)
    }
  } by {
    any_history_will_do(point, before, state, known, history, stopped, changes, rules, end)
  }

  generator.notices
}

// Applies each change at its time, and then lets time pass until `end`.
fn Generator.run_through(edit self, changes: [Change], end: Moment) {
  proved require @notices.is_empty() and is_in_order_up_to(changes, end)
  proved require every change in changes { change.time >= @now }

  claim @applied == old @applied + changes
  claim @notices == due_after(@first_priority, @point, old @applied, changes, @rules, end)

  for at, change in changes {
    invariant @applied == old @applied + changes[..at]
    invariant @now == if at == 0 { old @now } else { changes[at - 1].time }
    invariant @notices
      == if at == 0 {
        []
      } else {
        due_after(@first_priority, @point, old @applied, changes[..at - 1], @rules, @now)
      }

    @advance(change.time)
    @apply(change)
  }

  @advance(end)
}

fn Generator.apply(edit self, change: Change) {
  proved require change.time == @now
  claim @applied == old @applied + [change]

  is_raised = @raised_since.has(change.defect)
  match change.action {
    :raised => if not is_raised { @raised_since[change.defect] = @now }
    :cleared => if is_raised {
      _ = @raised_since.swap_remove(change.defect)
      @last_cleared = @now
    }
  }

  @applied = proof_only(@applied + [change])
}

// Lets time pass with no change, and adds a notice for each timer that runs out by `now`. That's
// before `@now` if this run ends before a line that an earlier one took.
fn Generator.advance(edit self, now: Moment) {
  claim @now == max(old @now, now)
  claim @notices == old @notices + newly_due(old @alarmed_priority, @point, @applied, @rules, now)
  claim @first_alarm_due(now) is none and @reset_due(now) is none

  @now = max(@now, now)
  while @first_alarm_due(now) is some((defect, since)) {
    invariant @notices + alarms_above(@alarmed_priority, @point, @applied, @rules, now)
      == old @notices + alarms_above(old @alarmed_priority, @point, @applied, @rules, now)
    invariant not @raised_since.is_empty()
      or (@alarmed_priority == old @alarmed_priority and @notices == old @notices)

    proof skips_quiet_priorities(
      @alarmed_priority,
      defect.priority - 1,
      @point,
      @applied,
      @rules,
      now,
    )
    time = since + @rules.alarm_time
    prove alarm_for(@point, @applied, defect, @rules, now)
      == Notice { point: @point, kind: :alarm(defect), time, since }
    @notices.push(Notice { point: @point, kind: :alarm(defect), time, since })
    @alarmed_priority = defect.priority
  }

  proof skips_quiet_priorities(@alarmed_priority, highest_priority, @point, @applied, @rules, now)
  if @reset_due(now) is some(since) {
    time = since + @rules.reset_time
    @notices.push(Notice { point: @point, kind: :reset, time, since })
    @alarmed_priority = 0
  }
}

// Of the defects whose alarms are due, returns the one that was raised first, and when that was.
// In a tie, it's the one with the highest priority.
fn Generator.first_alarm_due(self, now: Moment) -> (Defect, Moment)? {
  claim if result is some((defect, since)) {
    @raised_since.get(defect) == since and @can_alarm(defect) and now - since >= @rules.alarm_time
  }

  claim if result is some((first, first_since)) {
    every defect, since in @raised_since {
      not @can_alarm(defect) or (first_since, defect.priority) <= (since, first.priority)
    }
  }

  claim if result is none {
    every defect, since in @raised_since {
      not @can_alarm(defect) or now - since < @rules.alarm_time
    }
  }

  var first: (Defect, Moment)? = none
  for defect, since in @raised_since {
    invariant every seen, seen_since in @raised_since {
      _rest.has(seen)
        or not @can_alarm(seen)
        or now - seen_since < @rules.alarm_time
        or (first is some((best, best_since))
          and (best_since, seen.priority) <= (seen_since, best.priority))
    }

    if not @can_alarm(defect) or now - since < @rules.alarm_time { continue }
    if first is some((other, other_since))
        and (other_since, defect.priority) < (since, other.priority) {
      continue
    }

    first = (defect, since)
  }

  first
}

fn Generator.can_alarm(self, defect: Defect) -> Bool {
  not @rules.is_muted
    and defect.priority >= @rules.lowest_priority
    and defect.priority > @alarmed_priority
}

// If a reset is due, returns when the link came clean. A defect that's too minor to alarm still
// holds off the reset.
fn Generator.reset_due(self, now: Moment) -> Moment? {
  since = try @last_cleared
  is_due = @alarmed_priority > 0 and @raised_since.is_empty() and now - since >= @rules.reset_time
  if is_due { since } else { none }
}
