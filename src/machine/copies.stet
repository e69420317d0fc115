// Leaves out the lines that one of a run's logs repeats from another. Lines of one time count in
// the order given, so a copy that ends among them would undo the ones that it lacks.
pub module

import cfm { Change, Entry }

// The entries of a run's logs, one log after another. They're kept in one list, since joining a
// list for each log would take longer and hold them twice.
pub type Logs { entries: List<Entry> = [], starts: List<Size> = [] }

pub fn Logs.new() -> Logs { Logs {} }

pub fn Logs.start_log(edit self) { @starts.push(@entries.size) }

// Adds an entry to the log that was started last.
pub fn Logs.add(edit self, take entry: Entry) { @entries.push(entry) }

// Returns the entries that aren't copies, in the order given.
pub fn Logs.without_copies(take self) -> List<Entry> {
  has_several_logs = @starts.any(start => 0 < start < @entries.size)
  if has_several_logs { keep_only(edit @entries, @find_originals()) }
  take @entries
}

// An entry's time, the number of its log, and its place among all the entries.
data Located { time: Moment, log: Size, place: Size }

// Returns, for each entry, whether it's an original and not a copy. A log's lines for one point and
// one time are judged together.
fn Logs.find_originals(self) -> List<Bool> {
  var is_original = List.filled(@entries.size, false)
  for same_time in @lines_by_time().chunks_by(line => line.time) {
    // Most times are in just one log, and there's no need to group those by point.
    if same_time.all(line => line.log == same_time[0].log) {
      for line in same_time { is_original[line.place] = true }
      continue
    }

    for _, same_point in same_time.group_by(line => @entries[line.place].point[..]) {
      by_log = same_point.chunks_by(line => line.log)
      changes = by_log.map(lines => lines.map(line => @entries[line.place].change))
      for original in originals(changes) {
        for line in by_log[original] { is_original[line.place] = true }
      }
    }
  }

  is_original
}

// The sort is stable, so each log's lines of one time stay together and in order.
fn Logs.lines_by_time(self) -> List<Located> {
  var lines = List<Located>()
  lines.reserve(@entries.size)
  for log, start in @starts {
    for place in start..(@starts.get(log + 1) else @entries.size) {
      lines.push(Located { time: @entries[place].change.time, log, place })
    }
  }

  lines.sort_by_int(line => line.time.micros())
  lines
}

fn keep_only(edit entries: List<Entry>, is_kept: [Bool]) {
  var kept = 0
  for place in 0..entries.size {
    if not is_kept[place] { continue }
    if kept < place { entries.swap(kept, place) }
    kept += 1
  }

  entries.truncate(kept)
}

// Given each log's lines for one point and one time, returns the places of those that aren't a
// copy. A copy of a copy is also one of the original, so only the originals so far have to be
// compared.
fn originals(logs: [List<Change>]) -> List<Size> {
  claim every at in 0..logs.size { result.has(at) == not is_copy_among(logs, logs.size, at) }

  var kept = List<Size>()
  for at, lines in logs {
    invariant every place in kept { place < at and not is_copy_among(logs, at, place) }
    invariant every place in 0..at {
      kept.has(place) or any other in kept { is_copy_of(logs, place, other) }
    }

    prove every a in 0..logs.size {
      every b in 0..logs.size {
        every c in 0..logs.size {
          if is_within(logs[a], logs[b]) and is_within(logs[b], logs[c]) {
            is_within(logs[a], logs[c])
          }
        }
      }
    } by {
      within_is_transitive(logs[a], logs[b], logs[c])
    }

    if kept.any(earlier => has_in_order(logs[earlier], lines)) { continue }
    kept.retain(earlier => not has_in_order(lines, logs[earlier]))
    kept.push(at)
  }

  kept
}

// Whether `whole` has all the lines of `part` in the same order, though perhaps among others.
fn has_in_order(whole: [Change], part: [Change]) -> Bool {
  claim result == is_within(part, whole)

  var found = 0
  for at, change in whole {
    invariant 0 <= found <= part.size
    invariant is_within(part, whole) == is_within(part[found..], whole[at..])

    proof rest_is_within(part[found..], whole[at + 1..])
    if found == part.size { break }
    if change == part[found] { found += 1 }
  }

  found == part.size
}

// Whether the lines at `at` are a copy of those in one of the first `count` logs.
spec fn is_copy_among(logs: [List<Change>], count: Int, at: Int) -> Bool {
  any other in 0..count { is_copy_of(logs, at, other) }
}

// The other log has them all. Of identical ones, the first log's count.
spec fn is_copy_of(logs: [List<Change>], at: Int, other: Int) -> Bool {
  0 <= at < logs.size
    and 0 <= other < logs.size
    and is_within(logs[at], logs[other])
    and (logs[at] != logs[other] or other < at)
}

// Whether some way of deleting lines from `whole` leaves `part`.
spec fn is_within(part: [Change], whole: [Change]) -> Bool {
  claim if result { part.size < whole.size or part == whole }
  claim if part == whole { result }

  if part.is_empty() { return true }
  if whole.is_empty() { return false }
  is_within(part, whole[1..]) or (part[0] == whole[0] and is_within(part[1..], whole[1..]))
}

proof fn rest_is_within(part: [Change], whole: [Change]) {
  claim if part.size > 0 and is_within(part, whole) { is_within(part[1..], whole) }

  if whole.size > 0 { rest_is_within(part, whole[1..]) }
}

proof fn within_is_transitive(a: [Change], b: [Change], c: [Change]) {
  claim if is_within(a, b) and is_within(b, c) { is_within(a, c) }

  if a.size > 0 and b.size > 0 and c.size > 0 {
    within_is_transitive(a, b, c[1..])
    within_is_transitive(a, b[1..], c[1..])
    within_is_transitive(a[1..], b[1..], c[1..])
  }
}
