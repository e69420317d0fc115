// Leaves out the lines that one of a run's logs repeats from another. Lines of one time count in
// the order given, so a copy that ends among them would undo the ones that it lacks.
pub module

import cfm { Change, Entry }

// Takes each log's lines for one point and one time together, and removes them if they're a copy.
// The entries are those of one log after another, and `log_numbers` says which log each is from.
pub fn leave_out(edit entries: List<Entry>, log_numbers: [Size]) {
  require log_numbers.size == entries.size

  if log_numbers.first() == log_numbers.last() { return }

  // The sort is stable, so each log's lines stay together and in order.
  var places = List.filled_by(entries.size, at => at)
  places.sort_by_int(at => entries[at].change.time.micros())

  var is_copy = List.filled(entries.size, false)
  for same_time in places.chunks_by(at => entries[at].change.time) {
    if same_time.all(at => log_numbers[at] == log_numbers[same_time[0]]) { continue }

    for _, same_point in same_time.group_by(at => entries[at].point[..]) {
      by_log = same_point.chunks_by(at => log_numbers[at])
      kept = originals(by_log.map(lines => lines.map(at => entries[at].change)))
      for at in same_point { is_copy[at] = true }
      for log in kept {
        for at in by_log[log] { is_copy[at] = false }
      }
    }
  }

  var seen = 0
  entries.retain(_ => {
    seen += 1
    not is_copy[seen - 1]
  })
}

// Given each log's lines for one point and one time, returns the places of those that aren't a
// copy. A copy of a copy is also one of the original, so only the originals so far have to be
// compared.
fn originals(logs: [List<Change>]) -> List<Size> {
  claim every at in 0..logs.size { result.has(at) == not is_copy_among(logs, logs.size, at) }

  var kept = List<Size>()
  for at, lines in logs {
    invariant every place in kept { place < at and not is_copy_among(logs, at, place) }
    invariant every place in 0..at {
      kept.has(place) or any other in kept { is_copy_of(logs, place, other) }
    }

    prove every a in 0..logs.size {
      every b in 0..logs.size {
        every c in 0..logs.size {
          if is_within(logs[a], logs[b]) and is_within(logs[b], logs[c]) {
            is_within(logs[a], logs[c])
          }
        }
      }
    } by {
      within_is_transitive(logs[a], logs[b], logs[c])
    }

    if kept.any(earlier => has_in_order(logs[earlier], lines)) { continue }
    kept.retain(earlier => not has_in_order(lines, logs[earlier]))
    kept.push(at)
  }

  kept
}

// Whether `whole` has all the lines of `part` in the same order, though perhaps among others.
fn has_in_order(whole: [Change], part: [Change]) -> Bool {
  claim result == is_within(part, whole)

  var found = 0
  for at, change in whole {
    invariant 0 <= found <= part.size
    invariant is_within(part, whole) == is_within(part[found..], whole[at..])

    proof rest_is_within(part[found..], whole[at + 1..])
    if found == part.size { break }
    if change == part[found] { found += 1 }
  }

  found == part.size
}

// Whether the lines at `at` are a copy of those in one of the first `count` logs.
spec fn is_copy_among(logs: [List<Change>], count: Int, at: Int) -> Bool {
  any other in 0..count { is_copy_of(logs, at, other) }
}

// The other log has them all. Of identical ones, the first log's count.
spec fn is_copy_of(logs: [List<Change>], at: Int, other: Int) -> Bool {
  0 <= at < logs.size
    and 0 <= other < logs.size
    and is_within(logs[at], logs[other])
    and (logs[at] != logs[other] or other < at)
}

// Whether some way of deleting lines from `whole` leaves `part`.
spec fn is_within(part: [Change], whole: [Change]) -> Bool {
  claim if result { part.size < whole.size or part == whole }
  claim if part == whole { result }

  if part.is_empty() { return true }
  if whole.is_empty() { return false }
  is_within(part, whole[1..]) or (part[0] == whole[0] and is_within(part[1..], whole[1..]))
}

proof fn rest_is_within(part: [Change], whole: [Change]) {
  claim if part.size > 0 and is_within(part, whole) { is_within(part[1..], whole) }

  if whole.size > 0 { rest_is_within(part, whole[1..]) }
}

proof fn within_is_transitive(a: [Change], b: [Change], c: [Change]) {
  claim if is_within(a, b) and is_within(b, c) { is_within(a, c) }

  if a.size > 0 and b.size > 0 and c.size > 0 {
    within_is_transitive(a, b, c[1..])
    within_is_transitive(a, b[1..], c[1..])
    within_is_transitive(a[1..], b[1..], c[1..])
  }
}
