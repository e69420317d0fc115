// The runs that go on from one another, with --state.
part of main

// Replays the logs from `state`, whose waiting mails are then followed by the new notices.
fn resume_logs(options: Options, edit state: State) -> Replay {
  claim if succeeds {
    result.notices == state.waiting and any machine.resume(_, _, _, _) returned resumed {
      state.waiting == old state.waiting + resumed.notices
    }
  }

  // Any alarm for a muted point is one that an earlier run left waiting.
  claim if succeeds {
    every at in (old state.waiting).size..result.notices.size {
      not is_muted(options, result.notices[at].point) or result.notices[at].kind is :reset
    }
  }

  claim before machine.resume(_, _, settings, end) { follows_options(options, settings, end) }

  input = read_input(options)
  warn_of_unknown_points(input, state.points)
  resumed = machine.resume(edit state.points, input.entries, input.settings, input.end)
  if resumed.passed_over > 0 {
    noun = if resumed.passed_over == 1 { "line" } else { "lines" }
    print_message("passed over {resumed.passed_over} {noun} that earlier runs took or went past")
  }

  state.waiting.append(resumed.notices)
  Replay { notices: state.waiting, outcome: input.outcome }
}

spec fn all_were_recorded() -> Bool {
  all_were_accepted()
    and state_file.Saved.record_sent never failed
    and state_file.Saved.record_sent.calls.size == Outbox.send.calls.size
}

fn mail_waiting(notices: [Notice], edit saved: state_file.Saved) {
  // The mails go out in order, each only if all before it were accepted and recorded.
  claim before Outbox.send(notice) {
    all_were_recorded() and notices.get(Outbox.send.calls.size) == notice
  }

  // Nothing is recorded but a mail that has just been accepted.
  claim before state_file.Saved.record_sent(_) {
    all_were_accepted() and state_file.Saved.record_sent.calls.size + 1 == Outbox.send.calls.size
  }

  claim if succeeds or fails Failure(:output_lost(_)) {
    all_were_recorded() and Outbox.send.calls.size == notices.size
  }

  mail_and_print(
    notices,
    skip: 0,
    record: sent => saved.record_sent() catch e {
      problem = "mail {sent} of {notices.size} was sent, but couldn't be recorded in {e}"
      fail Failure.bad_state("{problem}. Mailing has stopped, and that mail may go twice")
    },
    way_on: _ => "It waits in the state file, so run again to go on",
  )
}

fn preview_with_state(options: Options, path: Path) -> Outcome {
  var state = state_file.load(path) else State {}
  replay = resume_logs(options, edit state)
  print_notices(replay.notices)
  replay.outcome
}

fn mail_with_state(options: Options, path: Path) -> Outcome {
  // What's mailed is all that's waiting after the replay, and it's in the file before any goes.
  claim before mail_waiting(notices, _) {
    (any resume_logs(_, _) returned replayed { replayed.notices == notices })
      and any state_file.Held.save(_, stored) returned _ { stored.waiting == notices }
  }

  if relay.only_prints() {
    advice = "so it can't be used with --state. To try things out, use --dry-run"
    fail Failure.bad_setting("SMTP=log sends nothing, {advice}")
  }

  var outbox = open_outbox(options)
  held = state_file.hold(path)
  var state = copy held.state
  replay = resume_logs(options, edit state)
  var saved = held.save(state)
  with Outbox = edit outbox {
    mail_waiting(replay.notices, edit saved) catch e {
      saved.close()
      fail e
    }
  }

  outbox.close()
  replay.outcome
}

fn mark_as_sent(options: Options, path: Path) -> Outcome {
  held = state_file.hold(path)
  var state = copy held.state
  replay = resume_logs(options, edit state)
  state.mark_sent(state.waiting.size)
  _saved = held.save(state)

  io.with_stdout(add => for notice in replay.notices { add("{output_line(notice)}\n") }) catch _ {
    fail Failure.output_lost("every mail was marked as sent, but not all could be printed")
  }

  replay.outcome
}

fn print_status(path: Path) {
  state = state_file.load(path) else fail io.error(path, :missing)
  print_notices(state.sent_alarms.values().sorted_by(alarm => alarm.point[..]))
  if not state.waiting.is_empty() { Console.print("waiting: {state.waiting.size}") }
}

fn dispatch_with_state(options: Options, path: Path) -> Outcome {
  if options.status {
    print_status(path)
    :complete
  } else if options.dry_run {
    preview_with_state(options, path)
  } else if options.mark_sent {
    mark_as_sent(options, path)
  } else {
    mail_with_state(options, path)
  }
}

fn run_with_state(options: Options, file: cli.File) -> Outcome {
  spec only_reads = options.dry_run or options.status
  claim if only_reads {
    state_file.hold never called and state_file.Held.save never called
  }

  claim if only_reads or options.mark_sent { mail_waiting never called }
  claim if succeeds and not (only_reads or options.mark_sent) { mail_waiting returned _ }
  claim mail_waiting.calls.size <= 1

  // Nothing is saved, and so nothing is mailed, until every log has been read without a fault.
  claim before state_file.Held.save(_, _) {
    resume_logs returned _ and read_log never failed and parsing.parse_line never failed
  }

  // No timer runs past the present, whatever --until says.
  claim before machine.resume(_, _, _, end) {
    any Clock.now() returned now { end <= now }
  }

  claim never uses network except [mail_waiting, RelayOutbox.close]
  claim never uses files except [
    files.read,
    state_file.hold,
    state_file.Held.save,
    state_file.Saved.record_sent,
    state_file.Saved.close,
  ]

  if options.until?.moment is some(end) and end > Clock.now() {
    fail Failure.bad_setting("with --state, --until can't be after the present")
  }

  dispatch_with_state(options, file.path()) catch e {
    fail match take e {
      Failure(failure) => failure
      storing.Problem(problem) =>
        Failure.bad_state("the state file {file.text()} {problem.message}")
      state_file.InUse(_) => Failure.bad_state("another run is using the state file {file.text()}")
      state_file.MayHaveChanged(save) => Failure.bad_state(
        "couldn't save the state file {save.cause}. That couldn't be undone, so the state may have changed"
      )
      io.Error(reason) => Failure.bad_state("couldn't read or save the state file {reason}")
    }
  }
}
