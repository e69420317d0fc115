// Tells one point's new lines from those that earlier runs took, since logs may repeat, overlap or
// grow.
import cfm { Bookmark, Change }

// Returns the changes that aren't passed over, in their order.
internal fn new_changes(bookmark: Bookmark, changes: [Change]) -> List<Change> {
  var to_cancel = copy bookmark.taken, new = List<Change>()
  for change in changes {
    if change.time < bookmark.time { continue }
    if change.time == bookmark.time
        and edit to_cancel.get((change.defect, change.action)) is some(count)
        and count > 0 {
      count -= 1
      continue
    }

    new.push(change)
  }

  new
}

// Returns the bookmark once these new changes have been taken too.
internal fn moved_past(take bookmark: Bookmark, changes: [Change]) -> Bookmark {
  for change in changes {
    if change.time > bookmark.time { bookmark = Bookmark { time: change.time } }
    bookmark.taken.increment((change.defect, change.action))
  }

  bookmark
}
