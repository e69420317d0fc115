// Runs that go on from one another with --state. muting.tests and saving.tests have more.
import server/scenarios {
  CommandResult, PeerResponse, becomes_true, move_clock, read_file_bytes, run_command, set_peer,
  write_file,
}
import ./testing/harness {
  addresses, day_log, day_subjects, fail_after_first_alarm, failed, first_alarm, mailed_subjects,
  mark, move_to_2027, passed_over, preview, preview_on, printed, printed_subjects, second_alarm,
  send, send_on, start_sending_on, status, the_reset, with_tool,
}
import ./testing/faults { Attempts, Faults, Seconds, has_alarm_before_each_reset, log_for }

test "a fault that's alarmed in one run is reset in the next, and not mailed again" with scenarios {
  with_tool(() => {
    write_file("early.log", day_log.lines()[..5].join("\n"))
    write_file("late.log", day_log.lines()[5..].join("\n"))
    expect send_on("early.log") == printed([first_alarm, second_alarm])
    expect send_on("late.log") == printed([the_reset])
    expect send_on("day.log") == passed_over("6 lines")
    expect mailed_subjects() == day_subjects
  })
}

test "a line that's dated after the present is taken once its time has come" with scenarios {
  with_tool(() => {
    time = Clock.now() + 1h
    write_file("ahead.log", "{time} west lost-checks raised")
    expect send_on("ahead.log").exit_code == 5
    move_clock(2h)
    expect send_on("ahead.log") == printed(["{time + 2.5s} ALARM west: lost-checks (priority 3)\n"])
  })
}

test "the mails that weren't accepted go first in the next run, whichever logs it has"
    with scenarios {
  with_tool(() => {
    sent = each(0..3)
    set_peer("smtp", :slow(10s), optional: sent == 0)
    process = start_sending_on("day.log")
    expect becomes_true(1m, () => mailed_subjects().size == sent)
    fault: PeerResponse = each(:drop, :stall, :status(451), :status(554))
    set_peer("smtp", fault)

    is_in_doubt = fault is :drop | :stall
    arrived = day_subjects[..if is_in_doubt { sent + 1 } else { sent }]
    expect process.wait_for_exit(1h) == 3
    expect process.stdout() == [first_alarm, second_alarm][..sent].join("")
    expect process.stderr().starts_with("cfm-mailer: mail {sent + 1} of 3 ")
    expect process.stderr().ends_with(". It waits in the state file, so run again to go on\n")
    expect process.stderr().contains("may not have been sent") == is_in_doubt

    set_peer("smtp", :ok)
    write_file("older.log", "2019-01-05T08:00:00Z north mac-status raised")
    expect send_on("older.log").exit_code == 0
    expect mailed_subjects()
      == arrived + day_subjects[sent..] + ["ALARM north: mac-status (priority 2)"]
  })
}

test "a dry run prints the waiting mails first, and doesn't create or change the file"
    with scenarios {
  with_tool(() => {
    expect preview_on("day.log") == printed([first_alarm, second_alarm, the_reset])
    expect read_file_bytes("cfm.state") is none

    fail_after_first_alarm()
    before = read_file_bytes("cfm.state")
    write_file("west.log", "2020-01-05T08:00:00Z north lost-checks raised")
    expect preview_on("day.log west.log")
      == passed_over("6 lines", [second_alarm, the_reset, first_alarm.replace("east", "north")])
    expect read_file_bytes("cfm.state") == before and mailed_subjects() == day_subjects[..1]
  })
}

test "a bad log or option sends no waiting mail, and leaves the file as it was" with scenarios {
  with_tool(() => {
    write_file("bad.log", "2020-01-05T09:00")
    (arguments, exit_code) = each(
      ("day.log bad.log", 1),
      ("day.log gone.log", 2),
      ("day.log --skip 0", 2),
      ("day.log --skip 1", 2),
      ("day.log --until {Clock.now() + 1h}", 2),
      ("day.log --until {Clock.now() + 1h} --dry-run", 2),
      ("", 2),
      ("bad.log --mark-sent", 1),
      ("--mark-sent", 2),
      ("day.log --mark-sent --dry-run", 2),
      ("day.log --mark-sent --until {Clock.now() + 1h}", 2),
      ("day.log --status", 2),
      ("--status --dry-run", 2),
      ("--status --mark-sent", 2),
      ("--status --mute east", 2),
      ("day.log --mute ''", 2),
      ("day.log --mark-sent --mute 'oslo bergen'", 2),
    )
    expect send_on(arguments).exit_code == exit_code
    expect read_file_bytes("cfm.state") is none

    fail_after_first_alarm()
    before = read_file_bytes("cfm.state")
    result = send_on(arguments)
    expect result.exit_code == exit_code and result.stdout == ""
    expect read_file_bytes("cfm.state") == before and mailed_subjects() == day_subjects[..1]
  })
}

fn send_through(relay: Str, arguments: Str) -> CommandResult {
  run_command("SMTP={relay} {addresses} {arguments}")
}

test "SMTP=log is refused with a state file, and the real run still mails" with scenarios {
  with_tool(() => {
    advice = "so it can't be used with --state. To try things out, use --dry-run"
    expect send_through("log", "--state cfm.state day.log {each("", "--no-tls", "--login")}")
      == failed(2, "SMTP=log sends nothing, {advice}")
    expect read_file_bytes("cfm.state") is none
    expect send_on("day.log").exit_code == 0 and mailed_subjects() == day_subjects
  })
}

test "SMTP=log is allowed where no mail would be recorded as accepted" with scenarios {
  with_tool(() => {
    day = printed([first_alarm, second_alarm, the_reset])
    shown = send_through("log", "day.log")
    expect shown.exit_code == 0 and shown.stdout == day.stdout
    expect shown.stderr.contains(day_subjects[0])
    expect send_through("log", "--state cfm.state --dry-run day.log") == day
    expect send_through("log", "--state cfm.state --mark-sent day.log") == day
    expect send_through("log", "--state cfm.state --status") == printed([])
    expect mailed_subjects() == []
  })
}

test "mailing with a state file goes on when nobody reads the output" with scenarios {
  with_tool(() => {
    set_peer("smtp", :slow(10s))
    process = start_sending_on("day.log")
    process.close_output()
    expect process.wait_for_exit(1h) == 4
    expect send_on("day.log") == passed_over("6 lines")
    expect mailed_subjects() == day_subjects
  })
}

test "--mark-sent and --status need a state file, and --status needs it to exist" with scenarios {
  with_tool(() => {
    expect send(each("day.log --mark-sent", "--status"))
      == failed(2, "--mark-sent and --status need --state (see --help)")
    expect status()
      == failed(2, "couldn't read or save the state file \"cfm.state\": no such file or folder")
    expect read_file_bytes("cfm.state") is none and mailed_subjects() == []
  })
}

test "--status goes by what was sent, and --mark-sent takes in what's waiting" with scenarios {
  with_tool(() => {
    fail_after_first_alarm()
    before = read_file_bytes("cfm.state")
    expect status() == printed([first_alarm, "waiting: 2\n"])
    expect read_file_bytes("cfm.state") == before

    expect mark("-") == printed([second_alarm, the_reset])
    expect status() == printed([])
    expect send_on("-") == printed([]) and mailed_subjects() == day_subjects[..1]
  })
}

test "the alarms that were marked as sent get their reset by mail" with scenarios {
  with_tool(() => {
    expect mark("day.log --until 2020-01-05T08:02:00Z") == printed([first_alarm, second_alarm])
    expect status() == printed([second_alarm])
    expect send_on("day.log") == passed_over("4 lines", [the_reset])
    expect mailed_subjects() == day_subjects[2..]
  })
}

const monday_log = """
  2026-01-05T22:00:00Z oslo/1 lost-checks raised
  2026-01-05T23:00:00Z bergen/2 mac-status raised
  2026-01-05T23:59:55Z bergen/2 mac-status cleared
  2026-01-05T23:59:59Z tromso/3 errored-checks raised
  """

const tuesday_log = """
  2026-01-06T00:00:00Z bodo/4 remote-defect raised
  2026-01-06T00:00:03Z bergen/2 mac-status raised
  2026-01-06T01:00:00Z bergen/2 mac-status cleared
  2026-01-06T02:00:00Z oslo/1 mac-status raised
  2026-01-06T03:00:00Z oslo/1 lost-checks cleared
  2026-01-06T03:00:00Z oslo/1 mac-status cleared
  2026-01-06T23:59:59Z bodo/4 cross-connection raised
  """

const wednesday_log = """
  2026-01-06T00:30:00Z bergen/2 cross-connection raised
  2026-01-06T03:00:00Z oslo/1 errored-checks raised
  2026-01-07T00:00:00.500Z bodo/4 cross-connection cleared
  2026-01-07T00:00:00.500Z bodo/4 remote-defect cleared
  """

test "three days are replayed apart, with no relay or addresses" with scenarios {
  files: [(Str, [u8])] = [
    ("mon.log", monday_log),
    ("tue.log", tuesday_log),
    ("wed.log", wednesday_log),
  ]
  scenarios.run(main, autostart: false, files: files, () => {
    move_to_2027()
    expect mark("--until 2026-01-06T00:00:00Z mon.log") == printed([
      "2026-01-05T22:00:02.500Z ALARM oslo/1: lost-checks (priority 3)\n",
      "2026-01-05T23:00:02.500Z ALARM bergen/2: mac-status (priority 2)\n",
    ])

    tuesday: [Str] = [
      "2026-01-06T00:00:01.500Z ALARM tromso/3: errored-checks (priority 4)\n",
      "2026-01-06T00:00:02.500Z ALARM bodo/4: remote-defect (priority 1)\n",
      "2026-01-06T01:00:10.000Z RESET bergen/2: all defects clear\n",
      "2026-01-06T03:00:10.000Z RESET oslo/1: all defects clear\n",
      "2026-01-07T00:00:01.500Z ALARM bodo/4: cross-connection (priority 5)\n",
    ]
    expect preview_on("tue.log") == printed(tuesday)
    expect mark("mon.log tue.log") == passed_over("4 lines", tuesday)
    expect mark("tue.log") == passed_over("7 lines")
    expect mark("wed.log") == passed_over("1 line", [
      "2026-01-06T03:00:02.500Z ALARM oslo/1: errored-checks (priority 4)\n",
      "2026-01-07T00:00:10.500Z RESET bodo/4: all defects clear\n",
    ])
    expect status() == printed([
      "2026-01-06T03:00:02.500Z ALARM oslo/1: errored-checks (priority 4)\n",
      "2026-01-06T00:00:01.500Z ALARM tromso/3: errored-checks (priority 4)\n",
    ])
    expect mark("--until 2999-01-01T00:00:00Z wed.log")
      == failed(2, "with --state, --until can't be after the present")

    write_file("cfm.state", "Call Bergen about the splice.\n")
    expect mark("mon.log") == failed(2, "the state file cfm.state wasn't written by this program")
  })
}

test "across runs that fail or repeat, each point gets one replay's mails, alarms first" (
  faults: Faults,
  attempts: Attempts,
  alarm_time: Seconds,
  reset_time: Seconds,
) with scenarios {
  with_tool(() => {
    write_file("faults.log", log_for(faults))
    arguments = "faults.log --alarm-time {alarm_time / 4}s --reset-time {reset_time / 4}s"
    for attempt in attempts {
      set_peer("smtp", if attempt.is_relay_down { :down } else { :ok }, optional: true)
      until = "{arguments} --until {Moment.epoch() + attempt.end * 2s}"
      has_mail = preview_on(until).stdout != ""
      expect send_on(until).exit_code == if attempt.is_relay_down and has_mail { 3 } else { 0 }
    }

    set_peer("smtp", :ok, optional: true)
    expect send_on(arguments).exit_code == 0
    expect has_alarm_before_each_reset(mailed_subjects())
    expect mailed_subjects() == printed_subjects(preview(arguments))
  })
}

type RelaySetting = working | down | refusing | log | misspelled | empty

table RunKind | options: Str {
  mailing     | "day.log"
  without_tls | "day.log --no-tls"
  signing_in  | "day.log --login"
  marking     | "day.log --mark-sent"
  dry_run     | "day.log --dry-run"
  status      | "--status"
}

// It ends that many tens of seconds into the day's log.
data AnyRun { relay: RelaySetting, kind: RunKind, end: Seconds }
type AnyRuns = List<AnyRun> where it.size <= 4

test "whatever runs there are, each mail is accepted by a relay, marked, or still to go" (
  runs: AnyRuns,
) with scenarios {
  with_tool(() => {
    var gone = List<Text>()
    for run in runs {
      (setting, response): (Text, PeerResponse) = match run.relay {
        :working => (scenarios.mail_relay_address("smtp"), :ok)
        :down => (scenarios.mail_relay_address("smtp"), :down)
        :refusing => (scenarios.mail_relay_address("smtp"), :status(554))
        :log => ("log", :ok)
        :misspelled => ("LOG", :ok)
        :empty => ("", :ok)
      }

      set_peer("smtp", response, optional: true)
      mailed_before = mailed_subjects().size
      until = Moment.from_seconds(1_578_211_200) + run.end * 10s
      result = send_through(setting, "--state cfm.state --until {until} {run.kind.options}")
      gone.extend(mailed_subjects()[mailed_before..])
      if run.kind is :marking and result.exit_code == 0 { gone.append(printed_subjects(result)) }

      expect gone + printed_subjects(preview_on("day.log")) == day_subjects
    }
  })
}
