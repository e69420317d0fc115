// The runs that go on from one another, with --state.
part of main

// Replays the logs from `state`, whose waiting mails are then followed by the new notices.
fn resume_logs(options: Options, edit state: State) -> Replay {
  input = read_input(options)
  resumed = machine.resume(edit state.points, input.entries, input.rules, input.end)
  if resumed.passed_over > 0 {
    noun = if resumed.passed_over == 1 { "line" } else { "lines" }
    print_message("passed over {resumed.passed_over} {noun} that earlier runs took or went past")
  }

  state.waiting.append(resumed.notices)
  Replay { notices: state.waiting, has_future_lines: input.has_future_lines }
}

fn mail_waiting(notices: [Notice], path: Path, edit saved: state_file.Saved) {
  var is_output_lost = false, accepted = 0
  mailing.send_all(notices, notice => {
    accepted += 1

    // This comes first, since printing waits for as long as nobody reads the output.
    saved.record_sent(path) catch e {
      _ = print_sent(notice)
      problem = "mail {accepted} of {notices.size} was sent, but couldn't be recorded in {e}"
      fail Failure.bad_state("{problem}. Mailing has stopped, and that mail may go twice")
    }

    if not print_sent(notice) { is_output_lost = true }
  }) catch mailing.Stopped(stopped) {
    problem = describe_stop(stopped, 0, notices.size)
    fail Failure.mail_failed("{problem}. It waits in the state file, so run again to go on")
  }

  if is_output_lost {
    fail Failure.output_lost("every mail was sent, but not all could be printed")
  }
}

fn preview_with_state(options: Options, path: Path) -> Replay {
  var state = state_file.load(path) else State {}
  replay = resume_logs(options, edit state)
  for notice in replay.notices { Console.print(output_line(notice)) }
  replay
}

fn mail_with_state(options: Options, path: Path) -> Replay {
  var outbox = open_outbox(options)
  held = state_file.hold(path)
  var state = copy held.state
  replay = resume_logs(options, edit state)

  // Every mail is waiting in the file before the first one goes.
  var saved = held.save(path, state)
  with Outbox = edit outbox {
    _ = sockets.until_signal([:int, :term, :hup], 5s, () => {
      mail_waiting(replay.notices, path, edit saved)
    })
  }

  outbox.close()
  replay
}

fn mark_as_sent(options: Options, path: Path) -> Replay {
  held = state_file.hold(path)
  var state = copy held.state
  replay = resume_logs(options, edit state)
  state.mark_sent(state.waiting.size)
  _saved = held.save(path, state)

  io.with_stdout(add => for notice in replay.notices { add("{output_line(notice)}\n") }) catch _ {
    fail Failure.output_lost("every mail was marked as sent, but not all could be printed")
  }

  replay
}

fn print_status(path: Path) {
  state = state_file.load(path) else fail io.error(path, :missing)
  for alarm in state.sent_alarms.values().sorted_by(alarm => alarm.point[..]) {
    Console.print(output_line(alarm))
  }

  if not state.waiting.is_empty() { Console.print("waiting: {state.waiting.size}") }
}

fn run_with_state(options: Options, path: Path) -> Replay {
  if options.until is some(end) and end > Clock.now() {
    fail Failure.bad_setting("with --state, --until can't be after the present")
  }

  if options.status {
    print_status(path)
    Replay { notices: [], has_future_lines: false }
  } else if options.dry_run {
    preview_with_state(options, path)
  } else if options.mark_sent {
    mark_as_sent(options, path)
  } else {
    mail_with_state(options, path)
  }
}
