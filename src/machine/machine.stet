// Replays the entries of many maintenance points, each through a state machine of its own.
pub module

import cfm { Change, Entry, Notice }
import ./generator { Rules }

// Returns every alarm and reset up to and including the time `end`, by time and then by point.
// The entries may be in any order. Those that have the same time are replayed in the order given.
pub fn replay(entries: [Entry], rules: Rules, end: Moment) -> List<Notice> {
  var by_point = Map<Text, List<Change>>()
  for entry in entries {
    invariant every _, changes in by_point { changes.all(change => change.time <= end) }

    if entry.change.time <= end { by_point.get_or_insert(entry.point, []).push(entry.change) }
  }

  var notices = List<Notice>()
  for point, changes in by_point {
    in_order = changes.sorted_by(change => change.time)
    notices.append(generator.notices_for(point, in_order, rules, end))
  }

  // The sort is stable, so an alarm stays ahead of a reset that has the same time.
  notices.sort_by(notice => (notice.time, notice.point[..]))
  notices
}
