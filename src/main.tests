// The notices that the whole command gives for a log. Like the other tests in this folder, these
// run the real main on a simulated machine, with the helpers in testing/.
import server/scenarios { write_file }
import ./testing/harness { first_alarm, move_to_2027, preview, printed, the_reset, with_tool }
import ./testing/faults { Faults, Seconds, log_for }

// The names and numbers are README.md's, and are written out so that they don't follow the code's.
test "every defect alarms by default, under its own name and priority" with scenarios {
  with_tool(() => {
    (label, priority) = each(
      ("remote-defect", 1),
      ("mac-status", 2),
      ("lost-checks", 3),
      ("errored-checks", 4),
      ("cross-connection", 5),
    )
    expect preview("-", input: "2020-01-05T08:00:00Z east {label} raised")
      == printed(["2020-01-05T08:00:02.500Z ALARM east: {label} (priority {priority})\n"])
    expect preview("- --mute east", input: "2020-01-05T08:00:00Z east {label} raised")
      == printed([])
  })
}

test "points are told apart by their exact names" with scenarios {
  with_tool(() => {
    (one, other) = each(
      ("East", "east"),
      ("BODØ", "BODø"),
      ("east", "east/1"),
      ("east/01", "east/1"),
      ("a\u{30a}s", "ås"),
    )
    log = """
      2020-01-05T08:00:00Z {other} lost-checks raised
      2020-01-05T08:00:00Z {one} lost-checks raised
      2020-01-05T08:05:04Z {other} lost-checks cleared
      """
    expect preview("-", input: log) == printed([
      first_alarm.replace("east", one),
      first_alarm.replace("east", other),
      the_reset.replace("east", other),
    ])
    expect preview("- --mute {other}", input: log) == printed([first_alarm.replace("east", one)])
  })
}

test "times count to the microsecond" with scenarios {
  with_tool(() => {
    raised = "2020-01-05T08:00:00.000002Z east lost-checks raised\n"
    cleared = "2020-01-05T08:00:00.000001Z east lost-checks cleared\n"
    expect preview("-", input: raised + cleared).stdout.count("ALARM") == 1
    expect preview("-", input: raised + cleared.replace("00.0", "02.5")) == printed([])
  })
}

test "a blip across the end of a leap second doesn't alarm" with scenarios {
  with_tool(() => {
    log = """
      2016-12-31T23:59:60.9Z east lost-checks raised
      2017-01-01T00:00:00.1Z east lost-checks cleared
      """
    expect preview("-", input: log) == printed([])
  })
}

test "with timers of 0, notices of one time go by point and then as the lines do" with scenarios {
  with_tool(() => {
    move_to_2027()
    lines: [Str] = [
      "# Written in Oslo.\r\n\r\n",
      "2026-01-05T09:00:00+01:00\tb\tmac-status\traised\r\n",
      "2026-01-05T09:00:00+01:00\tb\tcross-connection\traised\r\n",
      "2026-01-05T09:00:00+01:00\ta\tlost-checks\traised\r\n",
      "2026-01-05T09:00:00+01:00\ta\tlost-checks\tcleared\r\n",
    ]
    write_file("oslo.log", lines.join(""))
    expect preview("--alarm-time 0s --reset-time 0s oslo.log") == printed([
      "2026-01-05T08:00:00.000Z ALARM a: lost-checks (priority 3)\n",
      "2026-01-05T08:00:00.000Z RESET a: all defects clear\n",
      "2026-01-05T08:00:00.000Z ALARM b: mac-status (priority 2)\n",
      "2026-01-05T08:00:00.000Z ALARM b: cross-connection (priority 5)\n",
    ])
  })
}

test "timers run on after the last line, but not into the future" with scenarios {
  with_tool(() => {
    expect preview("-", input: "2020-01-05T08:00:00Z east lost-checks raised")
      == printed([first_alarm])
    expect preview("-", input: "{Clock.now()} east lost-checks raised") == printed([])
  })
}

// The present falls among the faults, half a second from any line or timer.
test "a point's mail is the same with or without another point's lines" (
  faults: Faults,
  age: Seconds,
  alarm_time: Seconds,
  reset_time: Seconds,
) with scenarios {
  with_tool(() => {
    origin = Clock.now() - age * 1s - 500ms
    arguments = "- --alarm-time {alarm_time / 4}s --reset-time {reset_time / 4}s"
    alone = preview(arguments, input: log_for(faults.filter(fault => fault.is_east), origin))
    together = preview(arguments, input: log_for(faults, origin))
    expect together.stdout.lines().filter(line => line.contains(" east: ")) == alone.stdout.lines()
    expect preview("{arguments} --mute west", input: log_for(faults, origin)).stdout == alone.stdout
  })
}
