// Reads, locks and saves the state file. The lock is on the file itself, so it holds under any of
// the file's names, and nothing has to be kept beside it.
pub module

import file_changes { Snapshot }
import io
import ./storing { State }

// Another run is mailing or marking with the file.
pub data InUse {}

// Returns none if the file is missing. It takes no lock, and works while another run is mailing.
pub fn load(path: Path) -> State? fails io.Error | storing.Problem {
  file = io.open(path) catch io.Error { reason: :missing, .. } { return none }
  storing.decode(read_bytes(file))
}

// Unlike `read_all`, this doesn't give up on a file whose marks keep changing.
fn read_bytes(file: io.File) -> List<u8> {
  if file.stat().kind is not :file { fail file.error(:not_file) }
  file.read_exact(0, file.size()) else fail file.error(:changed)
}

fn is_at(path: Path, file: io.File) -> Bool {
  io.stat(path) is some(named) and named.is_same_file(file.stat())
}

fn open_locked(path: Path) -> io.File {
  file = io.open_to_write(path, create: false)
  file.lock(0s) catch io.Error { reason: :busy, .. } { fail InUse {} }

  // Another run may have saved a new file since this one was opened.
  if not is_at(path, file) { fail InUse {} }
  file
}

// A state file that this run has read, and has yet to save. A missing one can't be locked, so it's
// the save that refuses all but the first of the runs that would create it.
pub unique type Held { pub readonly state: State, snapshot: Snapshot, lock: io.File? }

pub fn hold(path: Path) -> Held fails InUse | io.Error | storing.Problem
    uses Clock, Log, Random, Timer, files {
  file = open_locked(path) catch io.Error { reason: :missing, .. } {
    return Held { state: State {}, snapshot: Snapshot { bytes: none }, lock: none }
  }

  contents = read_bytes(file)
  Held { state: storing.decode(contents), snapshot: Snapshot { bytes: contents }, lock: file }
}

// A state file that this run has saved. It stays locked until this is dropped.
pub unique type Saved { file: io.File, size: Size, steps_done: Size = 0 }

pub fn Held.save(take self, path: Path, state: State) -> Saved fails InUse | io.Error
    uses Clock, Log, Random, Timer, files {
  contents = storing.encode(@state, state)
  @snapshot.replace_if_unchanged(path, contents) catch io.Error { reason: :changed | :busy, .. } {
    fail InUse {}
  }

  // The save made a new file, which another run may lock first. That run finds the old state in it,
  // since the new one only comes into force with the first mark.
  var saved = Saved { file: open_locked(path), size: contents.size }
  if read_bytes(saved.file) != contents { fail InUse {} }
  saved.mark_step(path)
  saved
}

// Records that the first of the mails that are still waiting was accepted.
pub fn Saved.record_sent(edit self, path: Path) fails io.Error {
  // A mail that has gone is recorded even after Ctrl-C.
  as_cleanup(() => @mark_step(path))
}

fn Saved.mark_step(edit self, path: Path) {
  @file.write_at(storing.mark_offset(@size, @steps_done), [storing.done])
  @file.sync()

  // Writing still succeeds if the file has been moved away, but the next run wouldn't see it.
  if not is_at(path, @file) { fail io.error(path, :changed) }
  @steps_done += 1
}
