import cfm { Notice }
import system { FakeDisk }

with Fs, Disk, FileInfo, FileControl = FakeDisk.new()

fn waiting_for(points: [Str]) -> State {
  time = Moment.epoch()
  State { waiting: points.map(point => Notice { point, kind: :reset, time, since: time }) }
}

test "a missing file is only created by a save, and each mail is recorded as it goes" {
  held = hold("state")
  expect held.state == State {} and load("state") is none

  var saved = held.save(waiting_for(["a", "b"]))
  expect load("state") == waiting_for(["a", "b"])
  saved.record_sent()
  expect load("state") == waiting_for(["b"])
}

test "a file is in use from when it's read until the run ends" {
  _ = hold("state").save(waiting_for(["a"]))
  held = hold("state")
  expect hold("state") fails InUse {}

  saved = held.save(waiting_for(["b"]))
  expect hold("state") fails InUse {}
  expect hold("other").state == State {}

  _ = take saved
  expect hold("state").state == waiting_for(["b"])
}

test "of two runs that found the file missing, only the first saves it" {
  (first, second) = (hold("state"), hold("state"))
  _ = first.save(waiting_for(["a"]))
  expect second.save(waiting_for(["b"])) fails InUse {}
  expect load("state") == waiting_for(["a"])
}

test "a mail isn't recorded in a file that has been removed" {
  var saved = hold("state").save(waiting_for(["a"]))
  io.remove("state")
  expect saved.record_sent() fails io.Error { reason: :missing, .. }
}

test "a mail isn't recorded in a file that has been moved" {
  var saved = hold("state").save(waiting_for(["a"]))
  io.rename("state", "moved")
  expect saved.record_sent() fails io.Error { reason: :changed, .. }
}
