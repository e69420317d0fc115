// The fault notification state machine of one maintenance point.
pub module

import cfm { Change, Defect, Notice, Priority }

pub type Timer = Duration where it >= 0s

pub data Rules { alarm_time: Timer, reset_time: Timer, lowest_priority: Priority }

type Generator {
  point: Text,
  rules: Rules,
  raised_since: Map<Defect, Moment> = Map(),  // only the defects that are raised now
  last_cleared: Moment = Moment.epoch(),  // always set before a reset can be due
  alarmed_priority: Int = 0,  // of the latest alarm, or 0 if there's been none since the last reset
  notices: List<Notice> = [],
}

// Returns the alarms and resets that one point's changes lead to by the time `end`, in order.
internal fn notices_for(point: Str, changes: [Change], rules: Rules, end: Moment) -> List<Notice> {
  require every at in 1..changes.size { changes[at - 1].time <= changes[at].time }
  require every change in changes { change.time <= end }

  var generator = Generator { point, rules }
  for change in changes {
    generator.advance(change.time)
    generator.apply(change)
  }

  generator.advance(end)
  generator.notices
}

fn Generator.apply(edit self, change: Change) {
  is_raised = @raised_since.has(change.defect)
  match change.action {
    :raised => if not is_raised { @raised_since[change.defect] = change.time }
    :cleared => if is_raised {
      _ = @raised_since.swap_remove(change.defect)
      @last_cleared = change.time
    }
  }
}

// Lets time pass with no change, and adds a notice for each timer that runs out by `now`.
fn Generator.advance(edit self, now: Moment) {
  while @first_alarm_due(now) is some((defect, since)) {
    time = since + @rules.alarm_time
    @notices.push(Notice { point: @point, kind: :alarm(defect), time, since })
    @alarmed_priority = defect.priority
  }

  if @is_reset_due(now) {
    time = @last_cleared + @rules.reset_time
    @notices.push(Notice { point: @point, kind: :reset, time, since: @last_cleared })
    @alarmed_priority = 0
  }
}

// Of the defects whose alarms are due, returns the one that was raised first, and when that was.
// In a tie, it's the one with the highest priority.
fn Generator.first_alarm_due(self, now: Moment) -> (Defect, Moment)? {
  var first: (Defect, Moment)? = none
  for defect, since in @raised_since {
    if not @can_alarm(defect) or now - since < @rules.alarm_time { continue }
    if first is some((other, other_since))
        and (other_since, defect.priority) < (since, other.priority) {
      continue
    }

    first = (defect, since)
  }

  first
}

fn Generator.can_alarm(self, defect: Defect) -> Bool {
  defect.priority >= @rules.lowest_priority and defect.priority > @alarmed_priority
}

// A defect that's too minor to alarm still holds off the reset.
fn Generator.is_reset_due(self, now: Moment) -> Bool {
  @alarmed_priority > 0 and @raised_since.is_empty() and now - @last_cleared >= @rules.reset_time
}
