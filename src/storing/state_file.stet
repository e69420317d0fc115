// Reads, locks and saves the state file. The lock is on the file itself, so it holds under any of
// the file's names, and nothing has to be kept beside it.
pub module

import file_changes { Snapshot }
import file_details
import io
import ./storing { State }

// Another run is mailing or marking with the file.
pub data InUse {}

// A save failed, and so did undoing it.
pub data MayHaveChanged { cause: io.Error }

// Returns none if the file is missing. It takes no lock, and works while another run is mailing.
pub fn load(path: Path) -> State? fails io.Error | storing.Problem {
  file = io.open(path) catch io.Error { reason: :missing, .. } { return none }
  storing.decode(read_bytes(file))
}

// Unlike `read_all`, this doesn't give up on a file whose flags keep changing.
fn read_bytes(file: io.File) -> List<u8> {
  if file.stat().kind is not :file { fail file.error(:not_file) }
  file.read_exact(0, file.size()) else fail file.error(:changed)
}

fn is_at(path: Path, file: io.File) -> Bool {
  io.stat(path) is some(named) and named.is_same_file(file.stat())
}

fn open_locked(path: Path) -> io.File {
  file = io.open_to_write(path, create: false)
  file.lock(0s) catch io.Error { reason: :busy, .. } { fail InUse {} }

  // Another run may have saved a new file since this one was opened.
  if not is_at(path, file) { fail InUse {} }
  file
}

// A state file that this run has read, and has yet to save. A missing one can't be locked, so it's
// the save that refuses all but the first of the runs that would create it.
pub unique type Held { pub readonly state: State, path: Path, snapshot: Snapshot, lock: io.File? }

pub fn hold(path: Path) -> Held fails InUse | io.Error | storing.Problem
    uses Clock, Log, Random, Timer, files {
  file = open_locked(path) catch io.Error { reason: :missing, .. } {
    return Held { state: State {}, path, snapshot: Snapshot { bytes: none }, lock: none }
  }

  contents = read_bytes(file)
  Held { state: storing.decode(contents), path, snapshot: Snapshot { bytes: contents }, lock: file }
}

// A state file that this run has saved. It stays locked until this is dropped.
pub unique type Saved { path: Path, file: io.File, size: Size, steps_done: Size = 0 }

// If the disk fails, it leaves the state as it was, or else fails with `MayHaveChanged`.
pub fn Held.save(take self, state: State) -> Saved fails InUse | MayHaveChanged | io.Error
    uses Clock, Log, Random, Timer, files, file_details.resolve_link {
  contents = storing.encode(@state, state)
  was_missing = @snapshot.bytes is none
  file = replace_and_lock(@path, @snapshot, contents) catch io.Error(cause) {
    // A new file may be in place. It holds the old state, so it only matters if there was none.
    if was_missing {
      remove_if_it_has(@path, contents) catch _ { fail MayHaveChanged { cause } }
    }

    fail cause
  }

  var saved = Saved { path: @path, file, size: contents.size }
  saved.set_next_flag() catch cause {
    is_undone = saved.undo(was_missing)
    saved.close()
    if is_undone { fail cause } else { fail MayHaveChanged { cause } }
  }

  saved
}

fn replace_and_lock(path: Path, snapshot: Snapshot, contents: [u8]) -> io.File {
  snapshot.replace_if_unchanged(path, contents) catch io.Error { reason: :changed | :busy, .. } {
    fail InUse {}
  }

  // The save made a new file, which another run may lock first. That run finds the old state in it,
  // since the new one only comes into force with the first flag.
  file = open_locked(path)
  if read_bytes(file) != contents { fail InUse {} }
  file
}

fn remove_if_it_has(path: Path, contents: [u8]) {
  file = open_locked(path) catch io.Error { reason: :missing, .. } { return }
  if read_bytes(file) == contents { remove_locked(path, file) }
}

// If `path` is a link, the link stays, and it's the file that the save made that goes.
fn remove_locked(path: Path, file: io.File) {
  if not is_at(path, file) { fail io.error(path, :changed) }
  io.remove(file_details.resolve_link(path))
}

// Takes back the first flag, which reads as set even if its sync failed, and removes a file that
// was missing. Returns whether that has certainly worked.
fn Saved.undo(self, was_missing: Bool) -> Bool {
  @clear_first_flag() catch _ {
    if not was_missing { return false }
  }

  if was_missing {
    remove_locked(@path, @file) catch _ { return false }
  }

  true
}

// A handle whose sync has failed takes no more writes, so this opens another.
fn Saved.clear_first_flag(self) {
  file = io.open_to_write(@path, create: false)
  if not file.stat().is_same_file(@file.stat()) { fail io.error(@path, :changed) }
  write_flag(file, storing.flag_offset(@size, 0), storing.to_do) catch e {
    close_after_failure(file)
    fail e
  }
}

// After a failure, call this in place of dropping it.
pub fn Saved.close(take self) { close_after_failure(take @file) }

// If a file whose sync has failed is just dropped, the runtime prints advice for a programmer.
fn close_after_failure(take file: io.File) {
  file.close() catch _ {}
}

// Records that the first of the mails that are still waiting was accepted.
pub fn Saved.record_sent(edit self) fails io.Error {
  // A mail that has gone is recorded even after Ctrl-C.
  as_cleanup(() => @set_next_flag())
}

fn Saved.set_next_flag(edit self) {
  write_flag(@file, storing.flag_offset(@size, @steps_done), storing.done)

  // Writing still succeeds if the file has been moved away, but the next run wouldn't see it.
  if not is_at(@path, @file) { fail io.error(@path, :changed) }
  @steps_done += 1
}

fn write_flag(file: io.File, at: Int, flag: u8) {
  file.write_at(at, [flag])
  file.sync()
}
