// What a run leaves for the next, and its bytes in the state file. Those are the heading, the
// `Contents`, a CRC-32 of both, and then a flag of one byte for each step that the run has to take.
//
// A run saves the whole file once, and then only sets the flags, each of which is written whole or
// not at all. The first step is to bring the new state into force, and each of the others is to
// send a waiting mail. The flags are set from the last byte back, so that a reader who gets the
// bytes in order while they're being set never sees a gap.
pub module

import bytes { Bytes }
import cfm { Notice, PointState }
import crc

pub data State {
  points: Map<Text, PointState> = Map(),
  sent_alarms: Map<Text, Notice> = Map(),  // for each point whose last sent notice is an alarm
  waiting: List<Notice> = [],
}

// Counts the first `count` of the waiting mails as sent.
pub fn State.mark_sent(edit self, count: Size) {
  require count <= @waiting.size

  claim @waiting == (old @waiting)[count..]

  for notice in @waiting[..count] {
    match notice.kind {
      :alarm(_) => @sent_alarms[notice.point] = notice
      :reset => _ = @sent_alarms.swap_remove(notice.point)
    }
  }

  @waiting.remove_range(0, count)
}

// The state from before the run that saved the file, and the one that it worked out.
data Contents { before: State, after: State }

Contents is Bytes { is_saved = true }

const heading = "cfm-mailer state\n"

// A flag that's clear, and one that's set. They differ in many bits, so that damage is unlikely to
// turn one into the other.
internal const to_do: u8 = '.'
internal const done: u8 = 'Q'

pub table Problem | message: Str {
  empty           | "is empty"
  not_ours        | "wasn't written by this program"
  damaged         | "is damaged"
}

// Returns a file in which no flag is set.
internal fn encode(take before: State, take after: State) -> List<u8> {
  steps = 1 + after.waiting.size
  var file = copy heading.bytes
  bytes.encode_to(Contents { before, after }, edit file)
  file.put_be32(crc.crc32(0, file))
  file.grow_by(steps, to_do)
  file
}

// Where the flag is for the step that follows the first `steps_done`.
internal fn flag_offset(file_size: Size, steps_done: Size) -> Int { file_size - 1 - steps_done }

// Returns the state as of the last step whose flag is set.
internal fn decode(file: [u8]) -> State fails Problem {
  if file.is_empty() { fail Problem.empty }
  if not file.starts_with(heading) { fail Problem.not_ours }

  var at = heading.size
  Contents { before, after } =
    bytes.try_decode_at<Contents>(file, edit at) else fail Problem.damaged
  if file.be32(at) != crc.crc32(0, file[..at]) { fail Problem.damaged }

  flags = file[at + 4..]
  left = flags.count(flag => flag == to_do)
  if flags.size != 1 + after.waiting.size or flags[left..].any(flag => flag != done) {
    fail Problem.damaged
  }

  if left == flags.size { return before }

  var state = after
  state.mark_sent(state.waiting.size - left)
  state
}
