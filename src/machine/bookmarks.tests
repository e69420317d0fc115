import cfm { Action, Defect }
import ./helpers { clear, raise }

fn after(taken: [Change]) -> Bookmark { moved_past(Bookmark { time: Moment.epoch() }, taken) }

test "a line that's dated before the latest is passed over, even if it was never taken" {
  bookmark = after([raise(1), clear(5)])
  expect new_changes(bookmark, [raise(1), raise(4, :mac_status), raise(6)]) == [raise(6)]
}

test "at the latest time, each line that was taken cancels one with its defect and action" {
  bookmark = after([clear(4), raise(5)])
  expect new_changes(bookmark, [raise(5)]) == []
  expect new_changes(bookmark, [raise(5), clear(5), raise(5)]) == [clear(5), raise(5)]
  expect new_changes(bookmark, [raise(5, :mac_status), raise(5)]) == [raise(5, :mac_status)]
}

test "the lines that several runs took at one time add up" {
  bookmark = moved_past(after([raise(5)]), [clear(5), raise(5)])
  expect new_changes(bookmark, [raise(5), clear(5), raise(5), clear(5)]) == [clear(5)]
}

type Second = Int where 0 <= it <= 2

test "of a log that has grown, just the added lines are new" (
  lines: List<(Second, Defect, Action)>,
  cut: Size,
) {
  log = lines
    .map(((second, defect, action)) => Change { time: Moment.from_seconds(second), defect, action })
    .sorted_by(change => change.time)
  at = cut % (log.size + 1)
  expect new_changes(after(log[..at]), log) == log[at..]
}
