// Leaves out the lines that one of a run's logs repeats from another. Lines of one time count in
// the order given, so a copy that ends among them would undo the ones that it lacks.
pub module

import cfm { Change, Entry }

// Takes each log's lines for one point and one time together, and removes them if they're a copy.
// The entries are those of one log after another, and `log_numbers` says which log each is from.
pub fn leave_out(edit entries: List<Entry>, log_numbers: [Size]) {
  require log_numbers.size == entries.size

  if log_numbers.first() == log_numbers.last() { return }

  // The sort is stable, so each log's lines stay together and in order.
  var places = List.filled_by(entries.size, at => at)
  places.sort_by_int(at => entries[at].change.time.micros())

  var is_copy = List.filled(entries.size, false)
  for same_time in places.chunks_by(at => entries[at].change.time) {
    if same_time.all(at => log_numbers[at] == log_numbers[same_time[0]]) { continue }

    for _, same_point in same_time.group_by(at => entries[at].point[..]) {
      by_log = same_point.chunks_by(at => log_numbers[at])
      kept = originals(by_log.map(lines => lines.map(at => entries[at].change)))
      for at in same_point { is_copy[at] = true }
      for log in kept {
        for at in by_log[log] { is_copy[at] = false }
      }
    }
  }

  var seen = 0
  entries.retain(_ => {
    seen += 1
    not is_copy[seen - 1]
  })
}

// Given each log's lines for one point and one time, returns the places of those that aren't a
// copy. A copy of a copy is also one of the original, so only the originals so far have to be
// compared.
fn originals(logs: [List<Change>]) -> List<Size> {
  var kept = List<Size>()
  for at, lines in logs {
    if kept.any(earlier => has_in_order(logs[earlier], lines)) { continue }
    kept.retain(earlier => not has_in_order(lines, logs[earlier]))
    kept.push(at)
  }

  kept
}

// Whether `whole` has all the lines of `part` in the same order, though perhaps among others.
fn has_in_order(whole: [Change], part: [Change]) -> Bool {
  var found = 0
  for change in whole {
    if found == part.size { break }
    if change == part[found] { found += 1 }
  }

  found == part.size
}
