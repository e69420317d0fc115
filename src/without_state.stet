// A run without --state, which keeps nothing for the next.
part of main

fn replay_logs(options: Options) -> Replay {
  // The notices are the state machine's, under the settings that the options give.
  claim if succeeds {
    any machine.replay(_, _, _) returned notices { notices == result.notices }
  }

  claim before machine.replay(_, settings, end) { follows_options(options, settings, end) }

  // Nobody hears of a muted point.
  claim if succeeds {
    every notice in result.notices { not is_muted(options, notice.point) }
  }

  // Unless the engineer sets the end, nobody is told of a time that hasn't come.
  claim if succeeds and options.until is none {
    any Clock.now() returned now {
      every notice in result.notices { notice.time <= now }
    }
  }

  input = read_input(options)
  warn_of_unknown_points(input)
  notices = machine.replay(input.entries, input.settings, input.end)
  Replay { notices, outcome: input.outcome }
}

fn mail_notices(notices: [Notice], skip: Size) {
  // The notices after the skipped ones go out in order, each only if all before it were accepted.
  claim before Outbox.send(notice) {
    all_were_accepted() and notices.get(skip + Outbox.send.calls.size) == notice
  }

  claim if succeeds or fails Failure(:output_lost(_)) {
    all_were_accepted() and skip + Outbox.send.calls.size == notices.size
  }

  mail_and_print(notices, skip, record: _ => {}, way_on: sent => {
    "To go on from that mail, run again with --skip {sent}"
  })
}

fn run_without_state(options: Options) -> Outcome {
  claim if options.dry_run { mail_notices never called }

  // Nothing is mailed until every log has been read to its end without a fault.
  claim before mail_notices(_, _) {
    replay_logs returned _ and read_log never failed and parsing.parse_line never failed
  }

  // What's mailed is the whole replay, once, and a failure to mail it isn't hidden.
  claim before mail_notices(notices, skip) {
    skip == (options.skip else 0) and any replay_logs(given) returned replayed {
      identical(given, options) and replayed.notices == notices
    }
  }

  claim mail_notices.calls.size <= 1
  claim if succeeds and not options.dry_run { mail_notices returned _ }

  claim never uses network except [mail_notices, RelayOutbox.close]

  skip = options.skip else 0
  if options.dry_run {
    replay = replay_logs(options)
    print_notices(unsent(replay.notices, skip))
    return replay.outcome
  }

  var outbox = open_outbox(options)
  replay = replay_logs(options)
  with Outbox = edit outbox { mail_notices(replay.notices, skip) }
  outbox.close()
  replay.outcome
}
