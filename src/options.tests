// What the options do, and which command lines and settings are refused.
import time
import server/scenarios { run_command, write_file }
import ./testing/harness {
  day_log, day_subjects, failed, first_alarm, mailed_subjects, move_to_2027, preview, printed,
  second_alarm, send, the_reset, with_tool,
}

test "the options set the timers, the lowest priority and the end" with scenarios {
  with_tool(() => {
    expect preview("day.log --lowest-priority 4") == printed([second_alarm, the_reset])
    expect preview("day.log --until 2020-01-05T08:01:02.499Z") == printed([first_alarm])
    expect preview("day.log --until 2020-01-05T08:05:13Z") == printed([first_alarm, second_alarm])
    expect preview("day.log --alarm-time 5m --reset-time 1h") == printed([
      "2020-01-05T08:05:00.000Z ALARM east: lost-checks (priority 3)\n",
      "2020-01-05T09:05:04.000Z RESET east: all defects clear\n",
    ])
  })
}

test "the options apply to every point of a log" with scenarios {
  with_tool(() => {
    move_to_2027()
    log = """
      2026-01-05T08:00:00Z a mac-status raised
      2026-01-05T08:00:10Z a lost-checks raised
      2026-01-05T08:00:15Z a lost-checks cleared
      2026-01-05T08:00:20Z b cross-connection raised
      2026-01-05T08:00:24.999Z b cross-connection cleared
      2026-01-05T08:01:00Z c lost-checks raised
      2026-01-05T08:01:00Z c errored-checks raised
      2026-01-05T08:10:00Z a mac-status cleared
      """
    expect preview("--alarm-time 5s --reset-time 1m --lowest-priority 3 -", input: log) == printed([
      "2026-01-05T08:00:15.000Z ALARM a: lost-checks (priority 3)\n",
      "2026-01-05T08:01:05.000Z ALARM c: errored-checks (priority 4)\n",
      "2026-01-05T08:11:00.000Z RESET a: all defects clear\n",
    ])
  })
}

test "a wrong command line is refused" with scenarios {
  with_tool(() => {
    result = preview(
      each(
        "",
        "day.log --lowest-priority 0",
        "day.log --lowest-priority 6",
        "day.log --alarm-time=-1s",
        "day.log --reset-time=-1s",
        "day.log --until tomorrow",
        "day.log --skip -1",
      )
    )
    expect result.exit_code == 2 and result.stdout == ""
  })
}

test "an --until within a leap second ends the replay as that second does" with scenarios {
  with_tool(() => {
    log = """
      2016-12-31T23:59:57.5Z b mac-status raised
      2016-12-31T23:59:58Z a lost-checks raised
      """
    expect preview("--until 2016-12-31T23:59:60.999Z -", input: log)
      == printed(["2017-01-01T00:00:00.000Z ALARM b: mac-status (priority 2)\n"])
  })
}

// A time from 23:59:58 UTC on a night with a leap second, as a clock in some zone would write it.
data NightTime { second: NightSecond, ms: Milliseconds, zone: Zone }
type NightSecond = Int where 58 <= it <= 61
type Milliseconds = Int where 0 <= it <= 999

table Zone  | offset: Str | last_minute: Str   | next_minute: Str {
  utc       | "Z"         | "2016-12-31T23:59" | "2017-01-01T00:00"
  oslo      | "+01:00"    | "2017-01-01T00:59" | "2017-01-01T01:00"
  kathmandu | "+0545"     | "2017-01-01T05:44" | "2017-01-01T05:45"
  new_york  | "-05"       | "2016-12-31T18:59" | "2016-12-31T19:00"
}

fn NightTime.text(self) -> Text {
  start = if @second <= 60 { "{@zone.last_minute}:{@second}" } else { "{@zone.next_minute}:00" }
  "{start}.{@ms.zero_pad(3)}{@zone.offset}"
}

// With an alarm time of 0, each line that's replayed alarms at its own time.
test "however a time is written, --until ends the replay just where a line with it would be" (
  end: NightTime,
) with scenarios {
  with_tool(() => {
    at_end = preview("- --alarm-time 0s", input: "{end.text()} east lost-checks raised")
    moment = time.parse(at_end.stdout.cut(' ').0) else panic("the line didn't alarm")
    log = "{moment} east lost-checks raised\n{moment + 1us} west lost-checks raised\n"
    for until in [end.text(), end.text().replace("T", " "), "+00{end.text()}"] {
      for state in ["", "--state cfm.state"] {
        expect preview("- --alarm-time 0s --until '{until}' {state}", input: log) == at_end
      }
    }
  })
}

test "mailing needs both addresses and a relay" with scenarios {
  scenarios.run(main, autostart: false, () => {
    expect run_command("- --from a@b.net") == failed(2, "--to is required, except with --dry-run")
    expect run_command("- --to a@b.net") == failed(2, "--from is required, except with --dry-run")
    expect run_command("- --from a@b.net --to a@b.net,c@d.net")
      == failed(2, "--to has to be one e-mail address")
    expect send("-") == failed(2, "set SMTP to the mail relay's HOST:PORT")
  })
}

test "a second --to or --state is refused" with scenarios {
  with_tool(() => {
    expect send("day.log --to two@example.net {each("--dry-run", "")}")
      == failed(2, "--to can only be given once")
    expect run_command("--state one.state --state two.state --mark-sent day.log")
      == failed(2, "--state can only be given once")
    expect mailed_subjects() == []
  })
}

test "a log or a value that's spelled like --to isn't a second one" with scenarios {
  with_tool(() => {
    write_file("--to", day_log)
    expect send(each("-- --to", "day.log --mute=--to")).stdout.lines().size == 3
    expect mailed_subjects() == day_subjects
  })
}

// Every option that takes a value, apart from --mute, which takes any number.
table ValueOption | option: Str         | one: Str               | other: Str             | is_single: Bool {
  to              | "--to"              | "ops@example.net"      | "two@example.net"      | true
  state           | "--state"           | "one.state"            | "two.state"            | true
  from            | "--from"            | "one@example.net"      | "two@example.net"      | false
  alarm_time      | "--alarm-time"      | "1s"                   | "2m"                   | false
  reset_time      | "--reset-time"      | "1s"                   | "2m"                   | false
  lowest_priority | "--lowest-priority" | "1"                    | "4"                    | false
  until           | "--until"           | "2020-01-05T08:01:00Z" | "2020-01-06T00:00:00Z" | false
  skip            | "--skip"            | "1"                    | "2"                    | false
}

test "a list or a state file that's named is never ignored, and other options take their last value"
    with scenarios {
  with_tool(() => {
    row = each(ValueOption.all)
    first = "{row.option}{each(" ", "=")}{row.one}"
    second = "{row.option} {each(row.one, row.other)}"
    if row.is_single {
      kind = each("day.log", "day.log --dry-run", "day.log --mark-sent", "--status")
      others = if row is :to { "--state one.state" } else { "--to ops@example.net" }
      expect run_command("{first} --from cfm@example.net {others} {kind} {second}")
        == failed(2, "{row.option} can only be given once")
      expect mailed_subjects() == []
      expect scenarios.read_file("one.state") is none and scenarios.read_file("two.state") is none
    } else {
      result = preview("{first} day.log {second}")
      expect result.exit_code == 0 and result == preview("day.log {second}")
    }
  })
}

test "mail doesn't leave this machine without TLS" with scenarios {
  scenarios.run(main, autostart: false, settings: ["SMTP=relay.example.net:25"], () => {
    expect send("- --no-tls")
      == failed(2, "with --no-tls, set SMTP to the HOST:PORT of a relay on this machine")
  })
}
