// These tests run the real main on a simulated machine.
import server/scenarios { CommandResult, run_command, write_file }

const day_log = """
  # A fault that gets worse and is then repaired, and a blip on another link.
  2020-01-05T08:00:00Z east lost-checks raised
  2020-01-05T08:00:01Z west mac-status raised
  2020-01-05T08:00:02Z west mac-status cleared
  2020-01-05T08:01:00Z east cross-connection raised
  2020-01-05T08:05:00Z east cross-connection cleared
  2020-01-05T08:05:04Z east lost-checks cleared
  """

const first_alarm = "2020-01-05T08:00:02.500Z ALARM east: lost-checks (priority 3)\n"
const second_alarm = "2020-01-05T08:01:02.500Z ALARM east: cross-connection (priority 5)\n"
const the_reset = "2020-01-05T08:05:14.000Z RESET east: all defects clear\n"

fn with_tool(scene: fn()) {
  scenarios.run(main, autostart: false, files: [("day.log", day_log)], scene)
}

fn printed(lines: [Str]) -> CommandResult { CommandResult { stdout: lines.join("") } }

fn failed(exit_code: Int, message: Str) -> CommandResult {
  CommandResult { exit_code, stderr: "cfm-mailer: {message}\n" }
}

fn preview(arguments: Str, input: Str = "") -> CommandResult {
  run_command(arguments, input: input)
}

test "replays a file or standard input" with scenarios {
  with_tool(() => {
    expect preview("day.log") == printed([first_alarm, second_alarm, the_reset])
    expect preview("-", input: day_log) == printed([first_alarm, second_alarm, the_reset])
    expect preview("-") == printed([])
  })
}

test "merges several logs by time" with scenarios {
  with_tool(() => {
    write_file("early.log", day_log.lines()[..5].join("\r\n"))
    write_file("late.log", day_log.lines()[5..].join("\n"))
    expect preview("late.log early.log") == printed([first_alarm, second_alarm, the_reset])
  })
}

test "the options set the timers, the lowest priority and the end" with scenarios {
  with_tool(() => {
    expect preview("day.log --lowest-priority 4") == printed([second_alarm, the_reset])
    expect preview("day.log --until 2020-01-05T08:01:02.499Z") == printed([first_alarm])
    expect preview("day.log --until 2020-01-05T08:05:13Z") == printed([first_alarm, second_alarm])
    expect preview("day.log --alarm-time 5m --reset-time 1h") == printed([
      "2020-01-05T08:05:00.000Z ALARM east: lost-checks (priority 3)\n",
      "2020-01-05T09:05:04.000Z RESET east: all defects clear\n",
    ])
  })
}

test "timers run on after the last line, but not into the future" with scenarios {
  with_tool(() => {
    expect preview("-", input: "2020-01-05T08:00:00Z east lost-checks raised")
      == printed([first_alarm])
    expect preview("-", input: "{Clock.now()} east lost-checks raised") == printed([])
  })
}

test "lines from a clock that's ahead still count" with scenarios {
  with_tool(() => {
    expect preview("-", input: day_log.replace("2020", "9999")).stdout
      == (first_alarm + second_alarm).replace("2020", "9999")
  })
}

test "a log that's damaged or missing stops the run" with scenarios {
  with_tool(() => {
    write_file("bad.log", "# fine\n\n2020-01-05T08:00:00Z east lost-checks up\n")
    expect preview("day.log bad.log")
      == failed(1, "bad.log:3: expected raised or cleared after the defect")
    expect preview("day.log gone.log") == failed(2, "\"gone.log\": no such file or folder")
  })
}

test "a wrong command line is refused" with scenarios {
  with_tool(() => {
    result = preview(
      each(
        "",
        "day.log --lowest-priority 0",
        "day.log --lowest-priority 6",
        "day.log --alarm-time=-1s",
        "day.log --reset-time=-1s",
        "day.log --until tomorrow",
      )
    )
    expect result.exit_code == 2 and result.stdout == ""
  })
}
