// The fault notification state machine of one maintenance point.
pub module

part spec, due, lemmas

import cfm { Change, Defect, Notice, Priority }

pub type Timer = Duration where it >= 0s

pub data Rules { alarm_time: Timer, reset_time: Timer, lowest_priority: Priority }

type Generator {
  point: Text,
  rules: Rules,
  now: Moment,
  raised_since: Map<Defect, Moment> = Map(),  // only the defects that are raised now
  last_cleared: Moment,  // or when the replay started, if nothing has cleared
  alarmed_priority: Int = 0,  // of the latest alarm, or 0 if there's been none since the last reset
  notices: List<Notice> = [],
  applied: ProofOnly<List<Change>> = proof_only([]),
}
  // The state agrees with the changes that have been applied.
  claim @last_cleared <= @now
  claim every _, since in @raised_since { since <= @now }
  claim every defect, since in @raised_since {
    @applied.has(Change { time: since, defect, action: :raised })
  }
  claim @applied.is_empty() or any change in @applied { change.time >= @last_cleared }
  claim @alarmed_priority == 0 or not @applied.is_empty()
  claim every defect: Defect {
    every moment: Moment {
      match @raised_since.get(defect) {
        some(since) => if moment >= since { is_present(@applied, defect, moment) }
        none => if moment >= @last_cleared { not is_present(@applied, defect, moment) }
      }
    }
  }
  claim every defect: Defect { @raised_since.get(defect) == raised_at(@applied, defect) }
  claim match cleared_at(@applied) {
    some(time) => time == @last_cleared
    none => @alarmed_priority == 0 or not @raised_since.is_empty()
  }
  claim if @alarmed_priority > 0 and @raised_since.is_empty() {
    came_clean(@applied, @last_cleared)
  }

  // The notices so far keep the rules.
  claim every notice in @notices {
    notice.time <= @now and is_justified(notice, @applied, @rules)
  }
  claim escalates_and_resets(@notices)
  claim @alarmed_priority == standing_priority(@notices, @notices.size)

// Returns the alarms and resets that one point's changes lead to by the time `end`, in order.
internal fn notices_for(point: Str, changes: [Change], rules: Rules, end: Moment) -> List<Notice> {
  proved require is_in_order_up_to(changes, end)

  claim keeps_the_rules(result, point, changes, rules, end)

  start = changes.first()?.time else end
  var generator = Generator { point, rules, now: start, last_cleared: start }
  for at, change in changes {
    invariant generator.applied == changes[..at] and generator.rules == rules
    invariant generator.now == if at == 0 { start } else { changes[at - 1].time }
    invariant generator.point == point
    invariant generator.notices
      == due_notices(point, changes[..max(at - 1, 0)], rules, generator.now)

    generator.advance(change.time)
    generator.apply(change)
  }

  generator.advance(end)
  proof due_notices_are_in_order(point, changes, rules, end)
  proof due_notices_are_timely(point, changes, rules, end)
  generator.notices
}

fn Generator.apply(edit self, change: Change) {
  proved require change.time == @now
  claim @applied == old @applied + [change]

  is_raised = @raised_since.has(change.defect)
  match change.action {
    :raised => if not is_raised { @raised_since[change.defect] = @now }
    :cleared => if is_raised {
      _ = @raised_since.swap_remove(change.defect)
      @last_cleared = @now
    }
  }

  @applied = proof_only(@applied + [change])
}

// Lets time pass with no change, and adds a notice for each timer that runs out by `now`.
fn Generator.advance(edit self, now: Moment) {
  proved require now >= @now
  claim @now == now
  claim @notices == old @notices + newly_due(old @alarmed_priority, @point, @applied, @rules, now)
  claim @first_alarm_due() is none and not @is_reset_due()

  @now = now
  while @first_alarm_due() is some((defect, since)) {
    invariant @notices + alarms_above(@alarmed_priority, @point, @applied, @rules, now)
      == old @notices + alarms_above(old @alarmed_priority, @point, @applied, @rules, now)
    invariant not @raised_since.is_empty()
      or (@alarmed_priority == old @alarmed_priority and @notices == old @notices)

    proof skips_quiet_priorities(
      @alarmed_priority,
      defect.priority - 1,
      @point,
      @applied,
      @rules,
      now,
    )
    time = since + @rules.alarm_time
    prove alarm_for(@point, @applied, defect, @rules, now)
      == Notice { point: @point, kind: :alarm(defect), time, since }
    @notices.push(Notice { point: @point, kind: :alarm(defect), time, since })
    @alarmed_priority = defect.priority
  }

  proof skips_quiet_priorities(@alarmed_priority, 5, @point, @applied, @rules, now)
  if @is_reset_due() {
    time = @last_cleared + @rules.reset_time
    @notices.push(Notice { point: @point, kind: :reset, time, since: @last_cleared })
    @alarmed_priority = 0
  }
}

// Of the defects whose alarms are due, returns the one that was raised first, and when that was.
// In a tie, it's the one with the highest priority.
fn Generator.first_alarm_due(self) -> (Defect, Moment)? {
  claim if result is some((defect, since)) {
    @raised_since.get(defect) == since and @can_alarm(defect) and @now - since >= @rules.alarm_time
  }

  claim if result is some((first, first_since)) {
    every defect, since in @raised_since {
      not @can_alarm(defect) or (first_since, defect.priority) <= (since, first.priority)
    }
  }

  claim if result is none {
    every defect, since in @raised_since {
      not @can_alarm(defect) or @now - since < @rules.alarm_time
    }
  }

  var first: (Defect, Moment)? = none
  for defect, since in @raised_since {
    invariant every seen, seen_since in @raised_since {
      _rest.has(seen)
        or not @can_alarm(seen)
        or @now - seen_since < @rules.alarm_time
        or (first is some((best, best_since))
          and (best_since, seen.priority) <= (seen_since, best.priority))
    }

    if not @can_alarm(defect) or @now - since < @rules.alarm_time { continue }
    if first is some((other, other_since))
        and (other_since, defect.priority) < (since, other.priority) {
      continue
    }

    first = (defect, since)
  }

  first
}

fn Generator.can_alarm(self, defect: Defect) -> Bool {
  defect.priority >= @rules.lowest_priority and defect.priority > @alarmed_priority
}

// A defect that's too minor to alarm still holds off the reset.
fn Generator.is_reset_due(self) -> Bool {
  @alarmed_priority > 0 and @raised_since.is_empty() and @now - @last_cleared >= @rules.reset_time
}
