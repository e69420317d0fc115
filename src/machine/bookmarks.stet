// Tells one point's new lines from those that earlier runs took, by the point's bookmark. Lines
// that repeat among the logs of one run are left to copies.stet.
import cfm { Bookmark, Change }

// Returns the changes that aren't passed over, in their order.
internal fn new_changes(bookmark: Bookmark, changes: [Change]) -> List<Change> {
  claim result == not_passed_over(bookmark, changes)

  var to_cancel = copy bookmark.taken, new = List<Change>()
  for at, change in changes {
    invariant new == not_passed_over(bookmark, changes[..at])
    invariant every line: Change {
      if line.time == bookmark.time {
        max(to_cancel.get((line.defect, line.action)) else 0, 0)
          == max(taken_like(bookmark, line) - changes[..at].count_of(line), 0)
      }
    }

    if change.time < bookmark.time { continue }
    if change.time == bookmark.time
        and edit to_cancel.get((change.defect, change.action)) is some(count)
        and count > 0 {
      count -= 1
      continue
    }

    new.push(change)
  }

  new
}

// Returns the bookmark once these new changes have been taken too.
internal fn moved_past(take bookmark: Bookmark, changes: [Change]) -> Bookmark {
  claim result.time >= old bookmark.time and every change in changes { result.time >= change.time }
  claim result.time == old bookmark.time or any change in changes { result.time == change.time }

  for change in changes {
    if change.time > bookmark.time { bookmark = Bookmark { time: change.time } }
    bookmark.taken.increment((change.defect, change.action))
  }

  bookmark
}

// A line is new if it's dated after the bookmark, or at its time and there are more like it than
// were taken.
internal spec fn not_passed_over(bookmark: Bookmark, changes: [Change]) -> [Change] {
  claim every change in result { change.time >= bookmark.time and changes.has(change) }
  claim if changes.sorted((a, b) => a.time < b.time) { result.sorted((a, b) => a.time < b.time) }
  claim if every change in changes { change.time > bookmark.time } { result == changes }

  last = changes.last() else return []
  earlier = not_passed_over(bookmark, changes[..changes.size - 1])
  is_new = last.time > bookmark.time
    or (last.time == bookmark.time and changes.count_of(last) > taken_like(bookmark, last))
  if is_new { earlier + [last] } else { earlier }
}

spec fn taken_like(bookmark: Bookmark, line: Change) -> Int {
  bookmark.taken.get((line.defect, line.action)) else 0
}
