// The terms that the state machine's claims use. They're about the log, and use none of its code.
part of generator

// A defect is present if the latest change to it, up to that moment, raised it.
spec fn is_present(changes: [Change], defect: Defect, moment: Moment) -> Bool {
  last = changes.last() else return false
  if last.defect == defect and last.time <= moment { return last.action is :raised }
  is_present(changes[..changes.size - 1], defect, moment)
}

// Whether `moment` is in the stretch of that length that leads up to `time`.
spec fn leads_up_to(moment: Moment, time: Moment, length: Duration) -> Bool {
  0s < time - moment <= length
}

// Whether a `cleared` line at that time left no defect present, if only until the next line.
spec fn came_clean(changes: [Change], time: Moment) -> Bool {
  last = changes.last() else return false
  if last.time == time and last.action is :cleared and is_clean(changes, time) { return true }
  came_clean(changes[..changes.size - 1], time)
}

spec fn is_clean(changes: [Change], moment: Moment) -> Bool {
  every defect: Defect { not is_present(changes, defect, moment) }
}

// An alarm is for a defect that's serious enough, was raised exactly the alarm time before it, and
// was present from then on. A reset comes exactly the reset time after the link came clean, with no
// defect present in between. With a timer of 0, it's the line at `since` that justifies it.
spec fn is_justified(notice: Notice, changes: [Change], rules: Rules) -> Bool {
  match notice.kind {
    :alarm(defect) => defect.priority >= rules.lowest_priority
      and changes.has(Change { time: notice.since, defect, action: :raised })
      and notice.time - notice.since == rules.alarm_time
      and every moment: Moment {
        if leads_up_to(moment, notice.time, rules.alarm_time) {
          is_present(changes, defect, moment)
        }
      }
    :reset => came_clean(changes, notice.since)
      and notice.time - notice.since == rules.reset_time
      and every defect: Defect {
        every moment: Moment {
          if leads_up_to(moment, notice.time, rules.reset_time) {
            not is_present(changes, defect, moment)
          }
        }
      }
  }
}

// The priority of the alarm that stands after the first `count` notices, or 0 if none does.
spec fn standing_priority(notices: [Notice], count: Int) -> Int {
  if 0 < count <= notices.size and notices[count - 1].kind is :alarm(defect) {
    defect.priority
  } else {
    0
  }
}

// An alarm outranks the one that stands, and a reset needs one to be standing.
spec fn escalates_and_resets(notices: [Notice]) -> Bool {
  every at in 0..notices.size {
    match notices[at].kind {
      :alarm(defect) => defect.priority > standing_priority(notices, at)
      :reset => standing_priority(notices, at) > 0
    }
  }
}

// The defect is present at the end, and no line has mentioned it for the whole alarm time.
spec fn is_alarm_owed(changes: [Change], defect: Defect, rules: Rules, end: Moment) -> Bool {
  defect.priority >= rules.lowest_priority
    and is_present(changes, defect, end)
    and every change in changes {
      change.defect != defect or end - change.time >= rules.alarm_time
    }
}

// No defect is present at the end, and there's been no line for the whole reset time.
spec fn is_reset_owed(changes: [Change], rules: Rules, end: Moment) -> Bool {
  (every defect: Defect { not is_present(changes, defect, end) })
    and every change in changes { end - change.time >= rules.reset_time }
}

spec fn is_in_order_up_to(changes: [Change], end: Moment) -> Bool {
  changes.sorted((a, b) => a.time < b.time) and every change in changes { change.time <= end }
}

internal spec fn is_in_time_order(notices: [Notice]) -> Bool {
  notices.sorted((a, b) => a.time < b.time)
}
