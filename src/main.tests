// These tests run the real main on a simulated machine.
import tasks
import time
import unix
import server/scenarios {
  CommandResult, PeerResponse, becomes_true, run_command, set_peer, write_file,
}
import ./testing/harness {
  Tenths, b_alarm, bodo_alarm, day_log, day_subjects, failed, first_alarm, mailed_subjects,
  move_to_2027, oslo_12_alarm, oslo_12_reset, preview, printed, printed_subjects, repair_log,
  second_alarm, send, start_sending, the_reset, unknown_point, with_overlapping_logs,
  with_repair_log, with_tool,
}
import ./testing/faults {
  Fault, Faults, Seconds, entries_for, has_alarm_before_each_reset, log_for,
}

test "replays a file or standard input" with scenarios {
  with_tool(() => {
    expect preview("day.log") == printed([first_alarm, second_alarm, the_reset])
    expect preview("-", input: day_log) == printed([first_alarm, second_alarm, the_reset])
    expect preview("-") == printed([])
  })
}

// The names and numbers are README.md's, and are written out so that they don't follow the code's.
test "every defect alarms by default, under its own name and priority" with scenarios {
  with_tool(() => {
    (label, priority) = each(
      ("remote-defect", 1),
      ("mac-status", 2),
      ("lost-checks", 3),
      ("errored-checks", 4),
      ("cross-connection", 5),
    )
    expect preview("-", input: "2020-01-05T08:00:00Z east {label} raised")
      == printed(["2020-01-05T08:00:02.500Z ALARM east: {label} (priority {priority})\n"])
    expect preview("- --mute east", input: "2020-01-05T08:00:00Z east {label} raised")
      == printed([])
  })
}

test "points are told apart by their exact names" with scenarios {
  with_tool(() => {
    (one, other) = each(
      ("East", "east"),
      ("BODØ", "BODø"),
      ("east", "east/1"),
      ("east/01", "east/1"),
      ("a\u{30a}s", "ås"),
    )
    log = """
      2020-01-05T08:00:00Z {other} lost-checks raised
      2020-01-05T08:00:00Z {one} lost-checks raised
      2020-01-05T08:05:04Z {other} lost-checks cleared
      """
    expect preview("-", input: log) == printed([
      first_alarm.replace("east", one),
      first_alarm.replace("east", other),
      the_reset.replace("east", other),
    ])
    expect preview("- --mute {other}", input: log) == printed([first_alarm.replace("east", one)])
  })
}

test "times count to the microsecond" with scenarios {
  with_tool(() => {
    raised = "2020-01-05T08:00:00.000002Z east lost-checks raised\n"
    cleared = "2020-01-05T08:00:00.000001Z east lost-checks cleared\n"
    expect preview("-", input: raised + cleared).stdout.count("ALARM") == 1
    expect preview("-", input: raised + cleared.replace("00.0", "02.5")) == printed([])
  })
}

test "a blip across the end of a leap second doesn't alarm" with scenarios {
  with_tool(() => {
    log = """
      2016-12-31T23:59:60.9Z east lost-checks raised
      2017-01-01T00:00:00.1Z east lost-checks cleared
      """
    expect preview("-", input: log) == printed([])
  })
}

test "an --until within a leap second ends the replay as that second does" with scenarios {
  with_tool(() => {
    log = """
      2016-12-31T23:59:57.5Z b mac-status raised
      2016-12-31T23:59:58Z a lost-checks raised
      """
    expect preview("--until 2016-12-31T23:59:60.999Z -", input: log)
      == printed(["2017-01-01T00:00:00.000Z ALARM b: mac-status (priority 2)\n"])
  })
}

// A time from 23:59:58 UTC on a night with a leap second, as a clock in some zone would write it.
data NightTime { second: NightSecond, ms: Milliseconds, zone: Zone }
type NightSecond = Int where 58 <= it <= 61
type Milliseconds = Int where 0 <= it <= 999

table Zone  | offset: Str | last_minute: Str   | next_minute: Str {
  utc       | "Z"         | "2016-12-31T23:59" | "2017-01-01T00:00"
  oslo      | "+01:00"    | "2017-01-01T00:59" | "2017-01-01T01:00"
  kathmandu | "+0545"     | "2017-01-01T05:44" | "2017-01-01T05:45"
  new_york  | "-05"       | "2016-12-31T18:59" | "2016-12-31T19:00"
}

fn NightTime.text(self) -> Text {
  start = if @second <= 60 { "{@zone.last_minute}:{@second}" } else { "{@zone.next_minute}:00" }
  "{start}.{@ms.zero_pad(3)}{@zone.offset}"
}

// With an alarm time of 0, each line that's replayed alarms at its own time.
test "however a time is written, --until ends the replay just where a line with it would be" (
  end: NightTime,
) with scenarios {
  with_tool(() => {
    at_end = preview("- --alarm-time 0s", input: "{end.text()} east lost-checks raised")
    moment = time.parse(at_end.stdout.cut(' ').0) else panic("the line didn't alarm")
    log = "{moment} east lost-checks raised\n{moment + 1us} west lost-checks raised\n"
    for until in [end.text(), end.text().replace("T", " "), "+00{end.text()}"] {
      for state in ["", "--state cfm.state"] {
        expect preview("- --alarm-time 0s --until '{until}' {state}", input: log) == at_end
      }
    }
  })
}

test "lines that have the same time keep the order of their logs" with scenarios {
  with_tool(() => {
    write_file("raised.log", "2020-01-05T08:00:00Z east lost-checks raised")
    write_file("cleared.log", "2020-01-05T08:00:00Z east lost-checks cleared")
    expect preview("cleared.log raised.log") == printed([first_alarm])
    expect preview("raised.log cleared.log") == printed([])
  })
}

test "a line that appears twice is replayed twice" with scenarios {
  with_tool(() => {
    raised = "2020-01-05T08:00:00Z east lost-checks raised\n"
    expect preview("-", input: raised + raised.replace("raised", "cleared") + raised)
      == printed([first_alarm])
  })
}

test "an earlier copy of a log adds no alarm or reset" with scenarios {
  with_overlapping_logs(() => {
    expect preview(each("full.log part.log", "part.log full.log")) == printed([b_alarm])
  })
}

test "a copy is judged point by point, and may be among other lines or in another zone"
    with scenarios {
  with_overlapping_logs(() => {
    one = """
      2026-01-05T08:00:00Z a mac-status raised
      2026-01-05T08:00:00Z b lost-checks raised
      2026-01-05T08:00:00Z c lost-checks raised
      2026-01-05T08:00:00Z c mac-status raised
      2026-01-05T08:00:00Z c lost-checks cleared
      2026-01-05T09:00:00Z a lost-checks cleared
      """
    two = """
      2026-01-05T09:00:00+01:00 a lost-checks raised
      2026-01-05T09:00:00+01:00 b lost-checks cleared
      2026-01-05T09:00:00+01:00 c lost-checks raised
      2026-01-05T09:00:00+01:00 c mac-status raised
      """
    write_file("one.log", one)
    write_file("two.log", two)
    expect preview("one.log two.log") == printed([
      "2026-01-05T08:00:02.500Z ALARM a: lost-checks (priority 3)\n",
      "2026-01-05T08:00:02.500Z ALARM c: mac-status (priority 2)\n",
    ])
  })
}

test "a copy isn't counted among the lines that are dated after the present" with scenarios {
  with_tool(() => {
    write_file("ahead.log", day_log.replace("2020", "9999"))
    expect preview("ahead.log ahead.log") == preview("ahead.log")
  })
}

test "merges several logs by time" with scenarios {
  with_tool(() => {
    write_file("early.log", day_log.lines()[..5].join("\r\n"))
    write_file("late.log", day_log.lines()[5..].join("\n"))
    expect preview("late.log early.log") == printed([first_alarm, second_alarm, the_reset])
  })
}

test "the options set the timers, the lowest priority and the end" with scenarios {
  with_tool(() => {
    expect preview("day.log --lowest-priority 4") == printed([second_alarm, the_reset])
    expect preview("day.log --until 2020-01-05T08:01:02.499Z") == printed([first_alarm])
    expect preview("day.log --until 2020-01-05T08:05:13Z") == printed([first_alarm, second_alarm])
    expect preview("day.log --alarm-time 5m --reset-time 1h") == printed([
      "2020-01-05T08:05:00.000Z ALARM east: lost-checks (priority 3)\n",
      "2020-01-05T09:05:04.000Z RESET east: all defects clear\n",
    ])
  })
}

test "the options apply to every point of a log" with scenarios {
  with_tool(() => {
    move_to_2027()
    log = """
      2026-01-05T08:00:00Z a mac-status raised
      2026-01-05T08:00:10Z a lost-checks raised
      2026-01-05T08:00:15Z a lost-checks cleared
      2026-01-05T08:00:20Z b cross-connection raised
      2026-01-05T08:00:24.999Z b cross-connection cleared
      2026-01-05T08:01:00Z c lost-checks raised
      2026-01-05T08:01:00Z c errored-checks raised
      2026-01-05T08:10:00Z a mac-status cleared
      """
    expect preview("--alarm-time 5s --reset-time 1m --lowest-priority 3 -", input: log) == printed([
      "2026-01-05T08:00:15.000Z ALARM a: lost-checks (priority 3)\n",
      "2026-01-05T08:01:05.000Z ALARM c: errored-checks (priority 4)\n",
      "2026-01-05T08:11:00.000Z RESET a: all defects clear\n",
    ])
  })
}

test "with timers of 0, notices of one time go by point and then as the lines do" with scenarios {
  with_tool(() => {
    move_to_2027()
    lines: [Str] = [
      "# Written in Oslo.\r\n\r\n",
      "2026-01-05T09:00:00+01:00\tb\tmac-status\traised\r\n",
      "2026-01-05T09:00:00+01:00\tb\tcross-connection\traised\r\n",
      "2026-01-05T09:00:00+01:00\ta\tlost-checks\traised\r\n",
      "2026-01-05T09:00:00+01:00\ta\tlost-checks\tcleared\r\n",
    ]
    write_file("oslo.log", lines.join(""))
    expect preview("--alarm-time 0s --reset-time 0s oslo.log") == printed([
      "2026-01-05T08:00:00.000Z ALARM a: lost-checks (priority 3)\n",
      "2026-01-05T08:00:00.000Z RESET a: all defects clear\n",
      "2026-01-05T08:00:00.000Z ALARM b: mac-status (priority 2)\n",
      "2026-01-05T08:00:00.000Z ALARM b: cross-connection (priority 5)\n",
    ])
  })
}

test "every kind of run prints what's due and exits with 5 if a line is dated after the present"
    with scenarios {
  with_tool(() => {
    move_to_2027()
    log = """
      2026-01-05T08:00:00Z a lost-checks raised
      2026-01-05T08:05:00Z a lost-checks cleared
      2999-01-05T08:00:00Z b mac-status raised
      """
    write_file("ahead.log", log)
    kind = each("", "--dry-run", "--state s", "--state s --dry-run", "--state s --mark-sent")
    result = send("ahead.log {kind}")
    expect result.exit_code == 5 and result.stderr.contains("after the present")
    expect result.stdout.lines() == [
      "2026-01-05T08:00:02.500Z ALARM a: lost-checks (priority 3)",
      "2026-01-05T08:05:10.000Z RESET a: all defects clear",
    ]
  })
}

test "timers run on after the last line, but not into the future" with scenarios {
  with_tool(() => {
    expect preview("-", input: "2020-01-05T08:00:00Z east lost-checks raised")
      == printed([first_alarm])
    expect preview("-", input: "{Clock.now()} east lost-checks raised") == printed([])
  })
}

test "--until replays lines from a clock that's ahead" with scenarios {
  with_tool(() => {
    log = day_log.replace("2020", "9999")
    input = each(log, log.lines().reversed().join("\n"))
    expect preview("- --until 9999-01-05T08:05:04Z", input: input)
      == printed([(first_alarm + second_alarm).replace("2020", "9999")])
  })
}

test "one point's wrong clock doesn't run out another's timers" with scenarios {
  with_tool(() => {
    now = Clock.now()
    log = """
      {now - 1h} north lost-checks raised
      {now - 1m} north lost-checks cleared
      {now - 1m} east lost-checks raised
      {now + 1h} west mac-status cleared
      """
    expect preview("- --alarm-time 5m --reset-time 5m", input: log).stdout
      == "{now - 55m} ALARM north: lost-checks (priority 3)\n"
  })
}

test "a fault that's dated after the present isn't passed over in silence" with scenarios {
  with_tool(() => {
    time = Clock.now() + 1h
    advice = "Check the clock of west, which wrote {time}"
    expect preview("-", input: "{time} west lost-checks raised")
      == failed(5, "left out 1 line dated after the present. {advice}")
  })
}

test "a log that's damaged or missing stops the run" with scenarios {
  with_tool(() => {
    write_file("bad.log", "# fine\n\n2020-01-05T08:00:00Z east lost-checks up\n")
    expect preview("day.log bad.log")
      == failed(1, "bad.log:3: expected raised or cleared after the defect")
    expect preview("day.log gone.log") == failed(2, "\"gone.log\": no such file or folder")
  })
}

test "a comment doesn't hide a log whose lines end in CR alone" with scenarios {
  with_tool(() => {
    expect preview("-", input: day_log.replace("\n", "\r"))
      == failed(1, "-:1: expected each line to end with LF or CR LF")
  })
}

test "a wrong command line is refused" with scenarios {
  with_tool(() => {
    result = preview(
      each(
        "",
        "day.log --lowest-priority 0",
        "day.log --lowest-priority 6",
        "day.log --alarm-time=-1s",
        "day.log --reset-time=-1s",
        "day.log --until tomorrow",
        "day.log --skip -1",
      )
    )
    expect result.exit_code == 2 and result.stdout == ""
  })
}

test "mails each alarm and reset to the list, and prints it" with scenarios {
  with_tool(() => {
    expect send("day.log") == printed([first_alarm, second_alarm, the_reset])
    expect mailed_subjects() == day_subjects
  })
}

test "a dry run, a damaged log and a missing log mail nothing" with scenarios {
  with_tool(() => {
    write_file("bad.log", day_log + "\n2020-01-05T09:00")
    expect send("day.log --dry-run").exit_code == 0
    expect send("bad.log").exit_code == 1
    expect send("day.log gone.log").exit_code == 2
    expect mailed_subjects() == []
  })
}

test "lines that are dated after the present hold up no other mail" with scenarios {
  with_tool(() => {
    write_file("ahead.log", day_log.replace("2020", "9999").replace("east", "north"))
    result = send("day.log ahead.log")
    expect mailed_subjects() == day_subjects
    expect result.exit_code == 5
    expect result.stderr.starts_with("cfm-mailer: left out 6 lines dated after the present")
  })
}

test "a relay that's down is reported, with the way to go on" with scenarios {
  with_tool(() => {
    set_peer("smtp", :down)
    problem = "mail 2 of 3 wasn't sent: couldn't connect to the relay: connection refused"
    expect send("day.log --skip 1")
      == failed(3, "{problem}. To go on from that mail, run again with --skip 1")
  })
}

test "mailing needs both addresses and a relay" with scenarios {
  scenarios.run(main, autostart: false, () => {
    expect run_command("- --from a@b.net") == failed(2, "--to is required, except with --dry-run")
    expect run_command("- --to a@b.net") == failed(2, "--from is required, except with --dry-run")
    expect run_command("- --from a@b.net --to a@b.net,c@d.net")
      == failed(2, "--to has to be one e-mail address")
    expect send("-") == failed(2, "set SMTP to the mail relay's HOST:PORT")
  })
}

test "a second --to or --state is refused" with scenarios {
  with_tool(() => {
    expect send("day.log --to two@example.net {each("--dry-run", "")}")
      == failed(2, "--to can only be given once")
    expect run_command("--state one.state --state two.state --mark-sent day.log")
      == failed(2, "--state can only be given once")
    expect mailed_subjects() == []
  })
}

test "a log or a value that's spelled like --to isn't a second one" with scenarios {
  with_tool(() => {
    write_file("--to", day_log)
    expect send(each("-- --to", "day.log --mute=--to")).stdout.lines().size == 3
    expect mailed_subjects() == day_subjects
  })
}

// Every option that takes a value, apart from --mute, which takes any number.
table ValueOption | option: Str         | one: Str               | other: Str             | is_single: Bool {
  to              | "--to"              | "ops@example.net"      | "two@example.net"      | true
  state           | "--state"           | "one.state"            | "two.state"            | true
  from            | "--from"            | "one@example.net"      | "two@example.net"      | false
  alarm_time      | "--alarm-time"      | "1s"                   | "2m"                   | false
  reset_time      | "--reset-time"      | "1s"                   | "2m"                   | false
  lowest_priority | "--lowest-priority" | "1"                    | "4"                    | false
  until           | "--until"           | "2020-01-05T08:01:00Z" | "2020-01-06T00:00:00Z" | false
  skip            | "--skip"            | "1"                    | "2"                    | false
}

test "a list or a state file that's named is never ignored, and other options take their last value"
    with scenarios {
  with_tool(() => {
    row = each(ValueOption.all)
    first = "{row.option}{each(" ", "=")}{row.one}"
    second = "{row.option} {each(row.one, row.other)}"
    if row.is_single {
      kind = each("day.log", "day.log --dry-run", "day.log --mark-sent", "--status")
      others = if row is :to { "--state one.state" } else { "--to ops@example.net" }
      expect run_command("{first} --from cfm@example.net {others} {kind} {second}")
        == failed(2, "{row.option} can only be given once")
      expect mailed_subjects() == []
      expect scenarios.read_file("one.state") is none and scenarios.read_file("two.state") is none
    } else {
      result = preview("{first} day.log {second}")
      expect result.exit_code == 0 and result == preview("day.log {second}")
    }
  })
}

test "mail doesn't leave this machine without TLS" with scenarios {
  scenarios.run(main, autostart: false, settings: ["SMTP=relay.example.net:25"], () => {
    expect send("- --no-tls")
      == failed(2, "with --no-tls, set SMTP to the HOST:PORT of a relay on this machine")
  })
}

test "--skip leaves out the mails that were sent already" with scenarios {
  with_tool(() => {
    expect preview("day.log --skip 1") == printed([second_alarm, the_reset])
    expect send("day.log --skip 3") == printed([])
    expect send("day.log --skip 4") == failed(2, "--skip is 4, but these logs give 3 mails")
    expect preview("day.log --skip 4") == failed(2, "--skip is 4, but these logs give 3 mails")
    expect send("day.log --skip 2") == printed([the_reset])
    expect mailed_subjects() == day_subjects[2..]
  })
}

test "a muted point's alarms aren't printed or mailed" with scenarios {
  with_repair_log(() => {
    expected = printed([oslo_12_alarm, oslo_12_reset, bodo_alarm])
    expect preview("--mute oslo-bergen/1 repair.log") == expected
    expect send("--mute oslo-bergen/1 repair.log") == expected
    expect mailed_subjects() == [
      "ALARM oslo-bergen/12: mac-status (priority 2)",
      "RESET oslo-bergen/12: all defects clear",
      "ALARM bodo-narvik/3: remote-defect (priority 1)",
    ]
  })
}

test "--skip doesn't count muted alarms, and a point may be muted twice" with scenarios {
  with_repair_log(() => {
    arguments = "--mute bodo-narvik/3 --mute oslo-bergen/1 --mute bodo-narvik/3 repair.log"
    expect preview("{arguments} --skip 1") == printed([oslo_12_reset])
    expect send("{arguments} --skip 1") == printed([oslo_12_reset])
    expect send("{arguments} --skip 3") == failed(2, "--skip is 3, but these logs give 2 mails")
  })
}

test "each muted name that isn't in the logs is reported once, and the run goes on" with scenarios {
  with_repair_log(() => {
    everything = printed([
      "2026-01-05T08:00:02.500Z ALARM oslo-bergen/1: lost-checks (priority 3)\n",
      oslo_12_alarm,
      "2026-01-05T08:02:02.500Z ALARM oslo-bergen/1: cross-connection (priority 5)\n",
      oslo_12_reset,
      bodo_alarm,
    ])
    expect preview("--mute oslo-bergen repair.log")
      == CommandResult { ..everything, stderr: unknown_point("oslo-bergen") }
    expect send("--mute tromsø/7 --mute=-x --mute tromsø/7 repair.log")
      == CommandResult { ..everything, stderr: unknown_point("tromsø/7") + unknown_point("-x") }
  })
}

test "a muted name is known even if its lines are after the end" with scenarios {
  with_repair_log(() => {
    expect preview("--mute bodo-narvik/3 --until 2026-01-05T08:00:01Z repair.log") == printed([])
  })
}

test "a muted point's damaged line stops the run" with scenarios {
  with_repair_log(() => {
    write_file(
      "repair.log",
      repair_log + "\n2026-01-05T10:00:00Z oslo-bergen/1 lost-cheks raised\n",
    )
    expect preview("--mute oslo-bergen/1 repair.log")
      == failed(1, "repair.log:6: {parsing.Problem.unknown_defect.message()}")
  })
}

test "a muted name that no point could have is refused" with scenarios {
  with_repair_log(() => {
    name = each("oslo bergen", "", " ", "oslo\t", "oslo\n", "\u{1b}[2J", "a\u{202e}b")
    expect send("{each("--dry-run", "")} --mute oslo-bergen/1 --mute '{name}' repair.log")
      == failed(2, "--mute: has to be a point's name: one word that can be printed (see --help)")
    expect mailed_subjects() == []
  })
}

test "a run stops where the relay fails, and can go on from there" with scenarios {
  with_tool(() => {
    sent = each(0..3)
    set_peer("smtp", :slow(10s), optional: sent == 0)  // This lets us step in between two mails.
    process = start_sending("day.log")
    expect becomes_true(1m, () => mailed_subjects().size == sent)
    fault: PeerResponse = each(:drop, :stall, :status(451), :status(554))
    set_peer("smtp", fault)

    // A status refuses the mail at the start. The other faults take it and never confirm it.
    is_in_doubt = fault is :drop | :stall
    arrived = day_subjects[..if is_in_doubt { sent + 1 } else { sent }]

    expect process.wait_for_exit(1h) == 3
    expect process.stdout() == [first_alarm, second_alarm][..sent].join("")
    expect process.stderr().ends_with("--skip {sent}\n")
    expect process.stderr().contains("may not have been sent") == is_in_doubt
    expect mailed_subjects() == arrived

    set_peer("smtp", :ok)
    expect send("day.log --skip {sent}").exit_code == 0
    expect mailed_subjects() == arrived + day_subjects[sent..]
  })
}

test "Ctrl-C during a mail is reported, with the way to go on" with scenarios {
  with_tool(() => {
    set_peer("smtp", :slow(10s))
    process = start_sending("day.log")
    expect becomes_true(1m, () => mailed_subjects().size == 1)
    set_peer("smtp", :stall)
    expect becomes_true(1m, () => mailed_subjects().size == 2)
    process.signal(:int)
    expect process.wait_for_exit(1m) == 130
    expect process.stdout() == first_alarm
    problem = "mail 2 of 3 may not have been sent: sending was interrupted"
    expect process.stderr()
      == "cfm-mailer: {problem}. To go on from that mail, run again with --skip 1\n"
  })
}

test "whenever a run is asked to stop, its advice gets the rest mailed" (delay: Tenths)
    with scenarios {
  with_tool(() => {
    set_peer("smtp", :slow(10s))
    process = start_sending("day.log")
    expect process.wait_for_exit(delay * 100ms) is none
    signal: unix.SignalKind = each(:int, :term, :hup)
    process.signal(signal)
    expect process.wait_for_exit(1m) == Int(signal.exit_code())

    advice = process.stderr().trim_end().cut_text("run again with --skip ").1
    skip = (advice else "").to_int() else panic("the run suggested no --skip")
    _ = tasks.sleep(1m)  // The relay finishes any mail that it has taken.
    arrived = mailed_subjects()
    is_in_doubt = process.stderr().contains("may not have been sent")
    expect arrived == day_subjects[..skip] or (is_in_doubt and arrived == day_subjects[..skip + 1])

    expect send("day.log --skip {skip}").exit_code == 0
    expect mailed_subjects() == arrived + day_subjects[skip..]
  })
}

test "mailing goes on when nobody reads the output" with scenarios {
  with_tool(() => {
    set_peer("smtp", :slow(10s))
    process = start_sending("day.log")
    process.close_output()
    exit_code = process.wait_for_exit(1h)
    expect mailed_subjects() == day_subjects
    expect exit_code == 4
    expect process.stderr() == "cfm-mailer: every mail was sent, but not all could be printed\n"
  })
}

test "a failed mail is reported even when nobody reads the output" with scenarios {
  with_tool(() => {
    set_peer("smtp", :slow(10s))
    process = start_sending("day.log")
    process.close_output()
    expect becomes_true(1m, () => mailed_subjects().size == 2)
    set_peer("smtp", :status(451))
    expect process.wait_for_exit(1h) == 3
    expect process.stderr().ends_with("--skip 2\n")
  })
}

// The last mail that the outbox accepted about this point.
fn last_accepted(point: Str) -> Notice? {
  Outbox.send.calls
    .filter(call => call.args.notice.point == point and call.result == :accepted)
    .map(call => call.args.notice)
    .last()
}

// One of the mails may fail, in any way that the outbox can.
test "an alarm's mail always precedes the matching reset mail" (
  faults: List<Fault>,
  alarm_time: Seconds,
  reset_time: Seconds,
  failing_mail: Size,
  failure: Outbox.send,
) {
  settings = Settings {
    alarm_time: alarm_time * 250ms,
    reset_time: reset_time * 250ms,
    lowest_priority: 2,
  }

  entries = faults.flat_map(fault => entries_for(fault, Moment.epoch()))
  notices = machine.replay(entries, settings, Moment.from_seconds(1000))
  for at in 0..notices.size {
    Outbox.send.answer_next(if at == failing_mail % notices.size { failure } else { :accepted })
  }

  mailing.send_all(notices, _ => {}) catch _ {}

  expect before Outbox.send(notice) {
    notice.kind is :alarm(_) or last_accepted(notice.point)?.kind is some(:alarm(_))
  }
}

// This one runs the whole command. The relay refuses one mail, and the engineer does as they're
// told.
test "the relay gets each alarm before its reset, across a failure and a second run" (
  faults: Faults,
  alarm_time: Seconds,
  reset_time: Seconds,
  failing_mail: Size,
) with scenarios {
  with_tool(() => {
    write_file("faults.log", log_for(faults))
    arguments = "faults.log --alarm-time {alarm_time / 4}s --reset-time {reset_time / 4}s"
    due = printed_subjects(preview(arguments))
    if due.is_empty() { return }

    sent = failing_mail % due.size
    set_peer("smtp", :slow(10s), optional: sent == 0)
    process = start_sending(arguments)
    expect becomes_true(1h, () => mailed_subjects().size == sent)
    set_peer("smtp", :status(451))
    expect process.wait_for_exit(1h) == 3
    expect process.stderr().ends_with("--skip {sent}\n")

    set_peer("smtp", :ok)
    expect send("{arguments} --skip {sent}").exit_code == 0
    expect has_alarm_before_each_reset(mailed_subjects())
    expect mailed_subjects() == due
  })
}

// The present falls among the faults, half a second from any line or timer.
test "a point's mail is the same with or without another point's lines" (
  faults: Faults,
  age: Seconds,
  alarm_time: Seconds,
  reset_time: Seconds,
) with scenarios {
  with_tool(() => {
    origin = Clock.now() - age * 1s - 500ms
    arguments = "- --alarm-time {alarm_time / 4}s --reset-time {reset_time / 4}s"
    alone = preview(arguments, input: log_for(faults.filter(fault => fault.is_east), origin))
    together = preview(arguments, input: log_for(faults, origin))
    expect together.stdout.lines().filter(line => line.contains(" east: ")) == alone.stdout.lines()
    expect preview("{arguments} --mute west", input: log_for(faults, origin)).stdout == alone.stdout
  })
}

// Every line end that Unicode knows. Only the first two are the log format's.
table LineEnd         | characters: Str {
  lf                  | "\n"
  cr_lf               | "\r\n"
  cr                  | "\r"
  vertical_tab        | "\u{b}"
  form_feed           | "\u{c}"
  next_line           | "\u{85}"
  line_separator      | "\u{2028}"
  paragraph_separator | "\u{2029}"
}

// Each fault is at a point of its own, so a line that's lost is an alarm that's missing.
data LogRow { is_fault: Bool, end: LineEnd }

test "however its lines end, a log is read in full or refused" (rows: List<LogRow>) with scenarios {
  with_tool(() => {
    var log = "", alarms = ""
    for at, row in rows {
      point = "mep-{at.zero_pad(6)}"
      log.add(if row.is_fault { "2020-01-05T08:00:00Z {point} lost-checks raised" } else { "# ø" })
      log.add(row.end.characters)
      if row.is_fault { alarms.add(first_alarm.replace("east", point)) }
    }

    result = preview("-", input: log)
    if result.exit_code == 1 {
      expect result.stdout == "" and rows.any(row => row.end is not :lf | :cr_lf)
    } else {
      expect result == printed([alarms])
    }
  })
}
