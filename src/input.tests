// Reading the logs, including those that are damaged or dated after the present.
import server/scenarios { write_file }
import ./testing/harness {
  day_log, day_subjects, failed, first_alarm, mailed_subjects, move_to_2027, preview, printed,
  second_alarm, send, the_reset, with_tool,
}

test "replays a file or standard input" with scenarios {
  with_tool(() => {
    expect preview("day.log") == printed([first_alarm, second_alarm, the_reset])
    expect preview("-", input: day_log) == printed([first_alarm, second_alarm, the_reset])
    expect preview("-") == printed([])
  })
}

test "merges several logs by time" with scenarios {
  with_tool(() => {
    write_file("early.log", day_log.lines()[..5].join("\r\n"))
    write_file("late.log", day_log.lines()[5..].join("\n"))
    expect preview("late.log early.log") == printed([first_alarm, second_alarm, the_reset])
  })
}

test "lines that have the same time keep the order of their logs" with scenarios {
  with_tool(() => {
    write_file("raised.log", "2020-01-05T08:00:00Z east lost-checks raised")
    write_file("cleared.log", "2020-01-05T08:00:00Z east lost-checks cleared")
    expect preview("cleared.log raised.log") == printed([first_alarm])
    expect preview("raised.log cleared.log") == printed([])
  })
}

test "a line that appears twice is replayed twice" with scenarios {
  with_tool(() => {
    raised = "2020-01-05T08:00:00Z east lost-checks raised\n"
    expect preview("-", input: raised + raised.replace("raised", "cleared") + raised)
      == printed([first_alarm])
  })
}

test "a log that's damaged or missing stops the run" with scenarios {
  with_tool(() => {
    write_file("bad.log", "# fine\n\n2020-01-05T08:00:00Z east lost-checks up\n")
    expect preview("day.log bad.log")
      == failed(1, "bad.log:3: expected raised or cleared after the defect")
    expect preview("day.log gone.log") == failed(2, "\"gone.log\": no such file or folder")
  })
}

test "a comment doesn't hide a log whose lines end in CR alone" with scenarios {
  with_tool(() => {
    expect preview("-", input: day_log.replace("\n", "\r"))
      == failed(1, "-:1: expected each line to end with LF or CR LF")
  })
}

// Every line end that Unicode knows. Only the first two are the log format's.
table LineEnd         | characters: Str {
  lf                  | "\n"
  cr_lf               | "\r\n"
  cr                  | "\r"
  vertical_tab        | "\u{b}"
  form_feed           | "\u{c}"
  next_line           | "\u{85}"
  line_separator      | "\u{2028}"
  paragraph_separator | "\u{2029}"
}

// Each fault is at a point of its own, so a line that's lost is an alarm that's missing.
data LogRow { is_fault: Bool, end: LineEnd }

test "however its lines end, a log is read in full or refused" (rows: List<LogRow>) with scenarios {
  with_tool(() => {
    var log = "", alarms = ""
    for at, row in rows {
      point = "mep-{at.zero_pad(6)}"
      log.add(if row.is_fault { "2020-01-05T08:00:00Z {point} lost-checks raised" } else { "# ø" })
      log.add(row.end.characters)
      if row.is_fault { alarms.add(first_alarm.replace("east", point)) }
    }

    result = preview("-", input: log)
    if result.exit_code == 1 {
      expect result.stdout == "" and rows.any(row => row.end is not :lf | :cr_lf)
    } else {
      expect result == printed([alarms])
    }
  })
}

test "--until replays lines from a clock that's ahead" with scenarios {
  with_tool(() => {
    log = day_log.replace("2020", "9999")
    input = each(log, log.lines().reversed().join("\n"))
    expect preview("- --until 9999-01-05T08:05:04Z", input: input)
      == printed([(first_alarm + second_alarm).replace("2020", "9999")])
  })
}

test "one point's wrong clock doesn't run out another's timers" with scenarios {
  with_tool(() => {
    now = Clock.now()
    log = """
      {now - 1h} north lost-checks raised
      {now - 1m} north lost-checks cleared
      {now - 1m} east lost-checks raised
      {now + 1h} west mac-status cleared
      """
    expect preview("- --alarm-time 5m --reset-time 5m", input: log).stdout
      == "{now - 55m} ALARM north: lost-checks (priority 3)\n"
  })
}

test "a fault that's dated after the present isn't passed over in silence" with scenarios {
  with_tool(() => {
    time = Clock.now() + 1h
    advice = "Check the clock of west, which wrote {time}"
    expect preview("-", input: "{time} west lost-checks raised")
      == failed(5, "left out 1 line dated after the present. {advice}")
  })
}

test "lines that are dated after the present hold up no other mail" with scenarios {
  with_tool(() => {
    write_file("ahead.log", day_log.replace("2020", "9999").replace("east", "north"))
    result = send("day.log ahead.log")
    expect mailed_subjects() == day_subjects
    expect result.exit_code == 5
    expect result.stderr.starts_with("cfm-mailer: left out 6 lines dated after the present")
  })
}

test "every kind of run prints what's due and exits with 5 if a line is dated after the present"
    with scenarios {
  with_tool(() => {
    move_to_2027()
    log = """
      2026-01-05T08:00:00Z a lost-checks raised
      2026-01-05T08:05:00Z a lost-checks cleared
      2999-01-05T08:00:00Z b mac-status raised
      """
    write_file("ahead.log", log)
    kind = each("", "--dry-run", "--state s", "--state s --dry-run", "--state s --mark-sent")
    result = send("ahead.log {kind}")
    expect result.exit_code == 5 and result.stderr.contains("after the present")
    expect result.stdout.lines() == [
      "2026-01-05T08:00:02.500Z ALARM a: lost-checks (priority 3)",
      "2026-01-05T08:05:10.000Z RESET a: all defects clear",
    ]
  })
}
