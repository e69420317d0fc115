// Reads, locks and saves the state file. The lock is on the file itself, so it holds under any of
// the file's names, and nothing has to be kept beside it.
pub module

import file_changes { Snapshot }
import file_details
import io
import ./storing { State }

// Another run is mailing or marking with the file.
pub data InUse {}

// A save failed, and so did undoing it.
pub data MayHaveChanged { cause: io.Error }

// Returns none if the file is missing. It takes no lock, and works while another run is mailing.
pub fn load(path: Path) -> State? fails io.Error | storing.Problem {
  file = io.open(path) catch io.Error { reason: :missing, .. } { return none }
  storing.decode(read_bytes(file))
}

// Unlike `read_all`, this doesn't give up on a file whose flags keep changing.
fn read_bytes(file: io.File) -> List<u8> {
  if file.stat().kind is not :file { fail file.error(:not_file) }
  file.read_exact(0, file.size()) else fail file.error(:changed)
}

fn is_at(path: Path, file: io.File) -> Bool {
  io.stat(path) is some(named) and named.is_same_file(file.stat())
}

fn open_locked(path: Path) -> io.File {
  file = io.open_to_write(path, create: false)
  file.lock(0s) catch io.Error { reason: :busy, .. } { fail InUse {} }

  // Another run may have saved a new file since this one was opened.
  if not is_at(path, file) { fail InUse {} }
  file
}

// A state file that this run has read, and has yet to save. A missing one can't be locked, so it's
// the save that refuses all but the first of the runs that would create it.
pub unique type Held { pub readonly state: State, path: Path, snapshot: Snapshot, lock: io.File? }

pub fn hold(path: Path) -> Held fails InUse | io.Error | storing.Problem
    uses Clock, Log, Random, Timer, files {
  file = open_locked(path) catch io.Error { reason: :missing, .. } {
    return Held { state: State {}, path, snapshot: Snapshot { bytes: none }, lock: none }
  }

  contents = read_bytes(file)
  Held { state: storing.decode(contents), path, snapshot: Snapshot { bytes: contents }, lock: file }
}

// A state file that this run has saved. It stays locked until this is dropped.
pub unique type Saved { path: Path, file: io.File, size: Size, steps_done: Size = 0 }

// A save writes a new file, which still holds the old state, and then commits the new state by
// setting the first flag.
type SaveStep = writing(contents: [u8]) | committing(saved: read Saved)

// What a failure leaves:
// - `io.Error`: the state as it was, or no file if there was none.
// - `InUse`: whatever the other run makes of the file. This run's state never came into force.
// - `MayHaveChanged`: the old state or the new one, and perhaps a file where there was none.
pub fn Held.save(take self, state: State) -> Saved fails InUse | MayHaveChanged | io.Error
    uses Clock, Log, Random, Timer, files, file_details.resolve_link {
  contents = storing.encode(@state, state)
  var saved = @write_new_file(contents) catch io.Error(cause) {
    if @undo(:writing(contents)) { fail cause } else { fail MayHaveChanged { cause } }
  }

  saved.set_next_flag() catch cause {
    is_undone = @undo(:committing(saved))
    saved.close()
    if is_undone { fail cause } else { fail MayHaveChanged { cause } }
  }

  saved
}

fn Held.write_new_file(self, contents: [u8]) -> Saved {
  @snapshot.replace_if_unchanged(@path, contents) catch io.Error { reason: :changed | :busy, .. } {
    fail InUse {}
  }

  // Another run may lock the new file first. That run finds the old state in it.
  file = open_locked(@path)
  if read_bytes(file) != contents { fail InUse {} }
  Saved { path: @path, file, size: contents.size }
}

// Takes back what the step that failed may have done. Returns whether that has certainly worked.
fn Held.undo(self, failed: SaveStep) -> Bool {
  was_missing = @snapshot.bytes is none
  match (failed, was_missing) {
    // Whether the old file or the new one is in place, it holds the old state.
    (:writing(_), false) => {}

    // The new file may be in place, and this run has no lock on it.
    (:writing(contents), true) => {
      if lock_if_it_has(@path, contents) is some(file) { remove_locked(@path, file) }
    }

    // The flag reads as set even if its sync failed.
    (:committing(saved), false) => saved.clear_first_flag()

    // Removing the file is enough. The flag is cleared first in case that fails.
    (:committing(saved), true) => {
      saved.clear_first_flag() catch _ {}
      remove_locked(@path, saved.file)
    }
  } catch _ {
    return false
  }

  true
}

// Returns none if the file is missing, or another run has saved something else in it.
fn lock_if_it_has(path: Path, contents: [u8]) -> io.File? {
  file = open_locked(path) catch io.Error { reason: :missing, .. } { return none }
  if read_bytes(file) == contents { file } else { none }
}

// If `path` is a link, the link stays, and it's the file that the save made that goes.
fn remove_locked(path: Path, file: io.File) {
  if not is_at(path, file) { fail io.error(path, :changed) }
  io.remove(file_details.resolve_link(path))
}

// Records that the first of the mails that are still waiting was accepted.
pub fn Saved.record_sent(edit self) fails io.Error {
  // A mail that has gone is recorded even after Ctrl-C.
  as_cleanup(() => @set_next_flag())
}

fn Saved.set_next_flag(edit self) {
  write_flag(@file, storing.flag_offset(@size, @steps_done), storing.done)

  // Writing still succeeds if the file has been moved away, but the next run wouldn't see it.
  if not is_at(@path, @file) { fail io.error(@path, :changed) }
  @steps_done += 1
}

// A handle whose sync has failed takes no more writes, so this opens another.
fn Saved.clear_first_flag(self) {
  file = io.open_to_write(@path, create: false)
  if not file.stat().is_same_file(@file.stat()) { fail io.error(@path, :changed) }
  write_flag(file, storing.flag_offset(@size, 0), storing.to_do) catch e {
    close_after_failure(file)
    fail e
  }
}

fn write_flag(file: io.File, at: Int, flag: u8) {
  file.write_at(at, [flag])
  file.sync()
}

// After a failure, call this in place of dropping it.
pub fn Saved.close(take self) { close_after_failure(take @file) }

// If a file whose sync has failed is just dropped, the runtime prints advice for a programmer.
fn close_after_failure(take file: io.File) {
  file.close() catch _ {}
}
