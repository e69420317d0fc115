// Reads the logs, and gathers all that the state machine is given.
part of main

fn read_log(log: cli.FileOrDash, edit logs: copies.Logs) {
  logs.start_log()
  var line_number = 0
  io.reader_or_stdin(log.path()).each_line(line => {
    line_number += 1
    if parsing.parse_line(line) is some(entry) { logs.add(entry) }
  }) catch e {
    fail match e {
      parsing.Problem(problem) =>
        Failure.damaged_log("{log.text()}:{line_number}: {problem.message()}")
      io.Error(reason) => Failure.unreadable_log("{reason}")
    }
  }
}

// Warns of the lines that are dated after `now`, and returns whether there are any.
fn warn_of_future_lines(entries: [Entry], now: Moment) -> Bool {
  first = entries.first_where(entry => entry.change.time > now) else return false
  count = entries.count(entry => entry.change.time > now)
  print_message(
    "left out {count.with_noun("line", "lines")} dated after the present. "
      + "Check the clock of {first.point}, which wrote {first.change.time}"
  )
  true
}

// What the state machine is given.
data Input {
  entries: List<Entry>,
  settings: Settings,
  end: Moment,
  outcome: Outcome,  // how the run ends if nothing fails
}

// What a run has to mail or print, and how it ends if nothing fails.
data Replay { notices: List<Notice>, outcome: Outcome }

fn read_input(options: Options) -> Input {
  var logs = copies.Logs()
  for log in options.logs { read_log(log, edit logs) }
  entries = logs.without_copies()

  settings = Settings {
    alarm_time: options.alarm_time,
    reset_time: options.reset_time,
    lowest_priority: options.lowest_priority,
    muted: Set.of(options.mute),
  }

  // A log has a line for every change, so a defect that it leaves raised has lasted until now.
  end = options.until?.moment else Clock.now()
  has_future_lines = options.until is none and warn_of_future_lines(entries, end)
  outcome: Outcome = if has_future_lines { :left_out_future_lines } else { :complete }
  Input { entries, settings, end, outcome }
}

// Warns of each muted name that's in neither the logs nor the `saved` points.
fn warn_of_unknown_points(input: Input, saved: Map<Text, PointState> = Map()) {
  muted = input.settings.muted
  if muted.is_empty() { return }

  var logged = Set<Text>()
  for entry in input.entries {
    if muted.has(entry.point) { logged.add(entry.point) }
  }

  for name in muted {
    if not logged.has(name) and not saved.has(name) {
      print_message("--mute names an unknown point: {name}")
    }
  }
}
