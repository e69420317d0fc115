// These tests run the real main with --state, on a simulated machine.
import tasks
import unix
import server/scenarios {
  CommandResult, PeerResponse, becomes_true, move_clock, read_file_bytes, remove_file, run_command,
  set_peer, write_file,
}
import ./testing/harness {
  Tenths, addresses, b_alarm, bodo_alarm, day_log, day_subjects, fail_after_first_alarm, failed,
  first_alarm, mailed_subjects, mark, move_to_2027, oslo_12_alarm, oslo_12_reset, passed_over,
  preview, preview_on, printed, printed_subjects, second_alarm, send, send_on, start_sending_on,
  status, the_reset, unknown_point, with_overlapping_logs, with_repair_log, with_tool,
}
import ./testing/faults { Attempt, Attempts, Faults, Seconds, has_alarm_before_each_reset, log_for }

test "a fault that's alarmed in one run is reset in the next, and not mailed again" with scenarios {
  with_tool(() => {
    write_file("early.log", day_log.lines()[..5].join("\n"))
    write_file("late.log", day_log.lines()[5..].join("\n"))
    expect send_on("early.log") == printed([first_alarm, second_alarm])
    expect send_on("late.log") == printed([the_reset])
    expect send_on("day.log") == passed_over("6 lines")
    expect mailed_subjects() == day_subjects
  })
}

test "an earlier copy of a log that was taken adds no notice, and isn't counted" with scenarios {
  with_overlapping_logs(() => {
    expect mark("full.log") == printed([b_alarm])
    expect mark("part.log full.log") == passed_over("5 lines")
    expect status() == printed([b_alarm])
  })
}

test "a line that's dated after the present is taken once its time has come" with scenarios {
  with_tool(() => {
    time = Clock.now() + 1h
    write_file("ahead.log", "{time} west lost-checks raised")
    expect send_on("ahead.log").exit_code == 5
    move_clock(2h)
    expect send_on("ahead.log") == printed(["{time + 2.5s} ALARM west: lost-checks (priority 3)\n"])
  })
}

test "the mails that weren't accepted go first in the next run, whichever logs it has"
    with scenarios {
  with_tool(() => {
    sent = each(0..3)
    set_peer("smtp", :slow(10s), optional: sent == 0)
    process = start_sending_on("day.log")
    expect becomes_true(1m, () => mailed_subjects().size == sent)
    fault: PeerResponse = each(:drop, :stall, :status(451), :status(554))
    set_peer("smtp", fault)

    is_in_doubt = fault is :drop | :stall
    arrived = day_subjects[..if is_in_doubt { sent + 1 } else { sent }]
    expect process.wait_for_exit(1h) == 3
    expect process.stdout() == [first_alarm, second_alarm][..sent].join("")
    expect process.stderr().starts_with("cfm-mailer: mail {sent + 1} of 3 ")
    expect process.stderr().ends_with(". It waits in the state file, so run again to go on\n")
    expect process.stderr().contains("may not have been sent") == is_in_doubt

    set_peer("smtp", :ok)
    write_file("older.log", "2019-01-05T08:00:00Z north mac-status raised")
    expect send_on("older.log").exit_code == 0
    expect mailed_subjects()
      == arrived + day_subjects[sent..] + ["ALARM north: mac-status (priority 2)"]
  })
}

test "a dry run prints the waiting mails first, and doesn't create or change the file"
    with scenarios {
  with_tool(() => {
    expect preview_on("day.log") == printed([first_alarm, second_alarm, the_reset])
    expect read_file_bytes("cfm.state") is none

    fail_after_first_alarm()
    before = read_file_bytes("cfm.state")
    write_file("west.log", "2020-01-05T08:00:00Z north lost-checks raised")
    expect preview_on("day.log west.log")
      == passed_over("6 lines", [second_alarm, the_reset, first_alarm.replace("east", "north")])
    expect read_file_bytes("cfm.state") == before and mailed_subjects() == day_subjects[..1]
  })
}

test "a bad log or option sends no waiting mail, and leaves the file as it was" with scenarios {
  with_tool(() => {
    write_file("bad.log", "2020-01-05T09:00")
    (arguments, exit_code) = each(
      ("day.log bad.log", 1),
      ("day.log gone.log", 2),
      ("day.log --skip 0", 2),
      ("day.log --skip 1", 2),
      ("day.log --until {Clock.now() + 1h}", 2),
      ("day.log --until {Clock.now() + 1h} --dry-run", 2),
      ("", 2),
      ("bad.log --mark-sent", 1),
      ("--mark-sent", 2),
      ("day.log --mark-sent --dry-run", 2),
      ("day.log --mark-sent --until {Clock.now() + 1h}", 2),
      ("day.log --status", 2),
      ("--status --dry-run", 2),
      ("--status --mark-sent", 2),
      ("--status --mute east", 2),
      ("day.log --mute ''", 2),
      ("day.log --mark-sent --mute 'oslo bergen'", 2),
    )
    expect send_on(arguments).exit_code == exit_code
    expect read_file_bytes("cfm.state") is none

    fail_after_first_alarm()
    before = read_file_bytes("cfm.state")
    result = send_on(arguments)
    expect result.exit_code == exit_code and result.stdout == ""
    expect read_file_bytes("cfm.state") == before and mailed_subjects() == day_subjects[..1]
  })
}

fn send_through(relay: Str, arguments: Str) -> CommandResult {
  run_command("SMTP={relay} {addresses} {arguments}")
}

test "SMTP=log is refused with a state file, and the real run still mails" with scenarios {
  with_tool(() => {
    advice = "so it can't be used with --state. To try things out, use --dry-run"
    expect send_through("log", "--state cfm.state day.log {each("", "--no-tls", "--login")}")
      == failed(2, "SMTP=log sends nothing, {advice}")
    expect read_file_bytes("cfm.state") is none
    expect send_on("day.log").exit_code == 0 and mailed_subjects() == day_subjects
  })
}

test "SMTP=log is allowed where no mail would be recorded as accepted" with scenarios {
  with_tool(() => {
    day = printed([first_alarm, second_alarm, the_reset])
    shown = send_through("log", "day.log")
    expect shown.exit_code == 0 and shown.stdout == day.stdout
    expect shown.stderr.contains(day_subjects[0])
    expect send_through("log", "--state cfm.state --dry-run day.log") == day
    expect send_through("log", "--state cfm.state --mark-sent day.log") == day
    expect send_through("log", "--state cfm.state --status") == printed([])
    expect mailed_subjects() == []
  })
}

test "a file that's empty, damaged or another program's is refused, and left" with scenarios {
  with_tool(() => {
    fail_after_first_alarm()
    whole = read_file_bytes("cfm.state") else panic("the state wasn't saved")
    (contents, problem) = each(
      (List<u8>(), "is empty"),
      (copy whole[..whole.size - 1], "is damaged"),
      (copy day_log.bytes, "wasn't written by this program"),
    )
    write_file("cfm.state", contents)
    expect send_on(each("day.log", "day.log --dry-run", "day.log --mark-sent", "--status"))
      == failed(2, "the state file cfm.state {problem}")
    expect read_file_bytes("cfm.state") == contents and mailed_subjects() == day_subjects[..1]
  })
}

test "nothing is mailed if the file can't be saved" with scenarios {
  with_tool(() => {
    fail_after_first_alarm()
    before = read_file_bytes("cfm.state")
    expect send("day.log --state gone/cfm.state").exit_code == 2
    scenarios.set_disk_fault(:full)
    result = send_on(each("day.log", "day.log --mark-sent"))
    expect result.exit_code == 2 and result.stdout == ""
    expect read_file_bytes("cfm.state") == before and mailed_subjects() == day_subjects[..1]
  })
}

// All that later runs can tell of the state file.
fn seen_state() -> (Bool, CommandResult, CommandResult) {
  (read_file_bytes("cfm.state") is not none, status(), preview_on("day.log north.log"))
}

// Lets each number of the disk's calls pass in turn, and fails the one after them. Returns none if
// the run ends before the first failure.
fn run_on_failing_disk(arguments: Str, failing_calls: [Int]) -> CommandResult? {
  scenarios.main_host().edit_disk(disk => { disk.failing_calls = copy failing_calls })
  result = send_on(arguments)
  unmet = scenarios.main_host().edit_disk(disk => replace(edit disk.failing_calls, []))
  if unmet.size < failing_calls.size { result } else { none }
}

// The relay is down, so no mail goes.
test "whichever calls the disk fails, a refused run leaves the state or says that it may not have"
    with scenarios {
  with_tool(() => {
    write_file("north.log", "2020-01-05T08:00:00Z north lost-checks raised")
    if each(true, false) { fail_after_first_alarm() }
    set_peer("smtp", :down, optional: true)
    (contents, before) = (read_file_bytes("cfm.state"), seen_state())
    arguments = each("north.log --mark-sent", "north.log")
    second_failure: List<Int> = if each(false, true) { [each(0..10)] } else { [] }

    var first_failure = 0
    while run_on_failing_disk(arguments, [first_failure] + second_failure) is some(result) {
      if result.exit_code == 2 {
        expect result.stdout == "" and result.stderr.lines().size == 1
        if result.stderr.contains("the state may have changed") {
          expect not second_failure.is_empty()
        } else {
          expect seen_state() == before
          scenarios.main_host().edit_disk(disk => disk.restart(first_failure))
          expect seen_state() == before
        }
      }

      if contents is some(bytes) {
        write_file("cfm.state", bytes)
      } else {
        remove_file("cfm.state")
      }

      first_failure += 1
    }

    expect first_failure > 10
  })
}

test "mailing stops at a mail that can't be recorded" with scenarios {
  with_tool(() => {
    set_peer("smtp", :slow(10s))
    process = start_sending_on("day.log")
    expect process.wait_for_exit(15s) is none
    remove_file("cfm.state")
    expect process.wait_for_exit(1h) == 2
    expect process.stdout() == first_alarm + second_alarm
    expect process.stderr().contains("mail 2 of 3 was sent, but couldn't be recorded")
    expect mailed_subjects() == day_subjects[..2]
  })
}

test "mailing with a state file goes on when nobody reads the output" with scenarios {
  with_tool(() => {
    set_peer("smtp", :slow(10s))
    process = start_sending_on("day.log")
    process.close_output()
    expect process.wait_for_exit(1h) == 4
    expect send_on("day.log") == passed_over("6 lines")
    expect mailed_subjects() == day_subjects
  })
}

test "--mark-sent and --status need a state file, and --status needs it to exist" with scenarios {
  with_tool(() => {
    expect send(each("day.log --mark-sent", "--status"))
      == failed(2, "--mark-sent and --status need --state (see --help)")
    expect status()
      == failed(2, "couldn't read or save the state file \"cfm.state\": no such file or folder")
    expect read_file_bytes("cfm.state") is none and mailed_subjects() == []
  })
}

test "--status goes by what was sent, and --mark-sent takes in what's waiting" with scenarios {
  with_tool(() => {
    fail_after_first_alarm()
    before = read_file_bytes("cfm.state")
    expect status() == printed([first_alarm, "waiting: 2\n"])
    expect read_file_bytes("cfm.state") == before

    expect mark("-") == printed([second_alarm, the_reset])
    expect status() == printed([])
    expect send_on("-") == printed([]) and mailed_subjects() == day_subjects[..1]
  })
}

test "the alarms that were marked as sent get their reset by mail" with scenarios {
  with_tool(() => {
    expect mark("day.log --until 2020-01-05T08:02:00Z") == printed([first_alarm, second_alarm])
    expect status() == printed([second_alarm])
    expect send_on("day.log") == passed_over("4 lines", [the_reset])
    expect mailed_subjects() == day_subjects[2..]
  })
}

test "a muted point's alarms aren't marked as sent, or shown by --status" with scenarios {
  with_repair_log(() => {
    expect mark("--mute oslo-bergen/1 repair.log")
      == printed([oslo_12_alarm, oslo_12_reset, bodo_alarm])
    expect status() == printed([bodo_alarm])
    expect run_command("--state cfm.state --status --mute bodo-narvik/3")
      == failed(2, "--mute can't be used with --status (see --help)")
  })
}

test "a muted name is known if it's in the logs or the state file" with scenarios {
  with_tool(() => {
    expect send_on("day.log --mute east") == printed([])
    expect send_on("- --mute west --mute north {each("", "--dry-run", "--mark-sent")}")
      == CommandResult { stderr: unknown_point("north") }
    expect send_on("- --mute north") == CommandResult { stderr: unknown_point("north") }
  })
}

test "a muted point's lines are taken, and a fault that ended while muted is never mailed"
    with scenarios {
  with_tool(() => {
    expect send_on("day.log --mute east --until 2020-01-05T08:05:05Z") == printed([])
    expect send_on("day.log") == passed_over("6 lines")
    expect mailed_subjects() == []
  })
}

test "a fault that outlasts the muting is alarmed by the next run, and then reset" with scenarios {
  with_tool(() => {
    expect send_on("day.log --mute east --until 2020-01-05T08:02:00Z") == printed([])
    expect status() == printed([])
    expect send_on("day.log") == passed_over("4 lines", [first_alarm, second_alarm, the_reset])
    expect mailed_subjects() == day_subjects
  })
}

test "an alarm that was mailed before the muting stands until its reset is mailed" with scenarios {
  with_tool(() => {
    expect send_on("day.log --until 2020-01-05T08:00:30Z") == printed([first_alarm])
    expect send_on("day.log --mute east --until 2020-01-05T08:02:00Z") == passed_over("3 lines")
    expect status() == printed([first_alarm])
    expect send_on("day.log --mute east") == passed_over("4 lines", [the_reset])
    expect status() == printed([])
    expect mailed_subjects() == [day_subjects[0], day_subjects[2]]
  })
}

test "a defect that was raised in a muted run is alarmed by the next run's own alarm time"
    with scenarios {
  with_tool(() => {
    move_to_2027()
    log = """
      2026-01-05T08:00:00Z a lost-checks raised
      2026-01-05T08:05:00Z a lost-checks cleared
      2026-01-05T09:00:00Z a mac-status raised
      2026-01-05T09:10:00Z a cross-connection raised
      2026-01-05T09:20:00Z a cross-connection cleared
      """
    write_file("work.log", log)
    expect mark("--until 2026-01-05T08:01:00Z work.log")
      == printed(["2026-01-05T08:00:02.500Z ALARM a: lost-checks (priority 3)\n"])
    expect mark("--mute a work.log")
      == passed_over("1 line", ["2026-01-05T08:05:10.000Z RESET a: all defects clear\n"])
    expect mark("--alarm-time 1m -")
      == printed(["2026-01-05T09:01:00.000Z ALARM a: mac-status (priority 2)\n"])
  })
}

test "a muted point's waiting mails still go" with scenarios {
  with_tool(() => {
    fail_after_first_alarm()
    write_file("later.log", "2020-01-06T08:00:00Z east cross-connection raised")
    expect preview_on("later.log --mute east") == printed([second_alarm, the_reset])
    expect send_on("later.log --mute east") == printed([second_alarm, the_reset])
    expect mailed_subjects() == day_subjects
  })
}

const monday_log = """
  2026-01-05T22:00:00Z oslo/1 lost-checks raised
  2026-01-05T23:00:00Z bergen/2 mac-status raised
  2026-01-05T23:59:55Z bergen/2 mac-status cleared
  2026-01-05T23:59:59Z tromso/3 errored-checks raised
  """

const tuesday_log = """
  2026-01-06T00:00:00Z bodo/4 remote-defect raised
  2026-01-06T00:00:03Z bergen/2 mac-status raised
  2026-01-06T01:00:00Z bergen/2 mac-status cleared
  2026-01-06T02:00:00Z oslo/1 mac-status raised
  2026-01-06T03:00:00Z oslo/1 lost-checks cleared
  2026-01-06T03:00:00Z oslo/1 mac-status cleared
  2026-01-06T23:59:59Z bodo/4 cross-connection raised
  """

const wednesday_log = """
  2026-01-06T00:30:00Z bergen/2 cross-connection raised
  2026-01-06T03:00:00Z oslo/1 errored-checks raised
  2026-01-07T00:00:00.500Z bodo/4 cross-connection cleared
  2026-01-07T00:00:00.500Z bodo/4 remote-defect cleared
  """

test "three days are replayed apart, with no relay or addresses" with scenarios {
  files: [(Str, [u8])] = [
    ("mon.log", monday_log),
    ("tue.log", tuesday_log),
    ("wed.log", wednesday_log),
  ]
  scenarios.run(main, autostart: false, files: files, () => {
    move_to_2027()
    expect mark("--until 2026-01-06T00:00:00Z mon.log") == printed([
      "2026-01-05T22:00:02.500Z ALARM oslo/1: lost-checks (priority 3)\n",
      "2026-01-05T23:00:02.500Z ALARM bergen/2: mac-status (priority 2)\n",
    ])

    tuesday: [Str] = [
      "2026-01-06T00:00:01.500Z ALARM tromso/3: errored-checks (priority 4)\n",
      "2026-01-06T00:00:02.500Z ALARM bodo/4: remote-defect (priority 1)\n",
      "2026-01-06T01:00:10.000Z RESET bergen/2: all defects clear\n",
      "2026-01-06T03:00:10.000Z RESET oslo/1: all defects clear\n",
      "2026-01-07T00:00:01.500Z ALARM bodo/4: cross-connection (priority 5)\n",
    ]
    expect preview_on("tue.log") == printed(tuesday)
    expect mark("mon.log tue.log") == passed_over("4 lines", tuesday)
    expect mark("tue.log") == passed_over("7 lines")
    expect mark("wed.log") == passed_over("1 line", [
      "2026-01-06T03:00:02.500Z ALARM oslo/1: errored-checks (priority 4)\n",
      "2026-01-07T00:00:10.500Z RESET bodo/4: all defects clear\n",
    ])
    expect status() == printed([
      "2026-01-06T03:00:02.500Z ALARM oslo/1: errored-checks (priority 4)\n",
      "2026-01-06T00:00:01.500Z ALARM tromso/3: errored-checks (priority 4)\n",
    ])
    expect mark("--until 2999-01-01T00:00:00Z wed.log")
      == failed(2, "with --state, --until can't be after the present")

    write_file("cfm.state", "Call Bergen about the splice.\n")
    expect mark("mon.log") == failed(2, "the state file cfm.state wasn't written by this program")
  })
}

test "while a run is mailing, others can read its file but not mail or mark" with scenarios {
  with_tool(() => {
    set_peer("smtp", :slow(10s))
    process = start_sending_on("day.log")
    expect process.wait_for_exit(15s) is none
    before = read_file_bytes("cfm.state")

    in_use = failed(2, "another run is using the state file cfm.state")
    expect send_on("day.log") == in_use and mark("day.log") == in_use
    expect status() == printed([first_alarm, "waiting: 2\n"])
    expect preview_on("-") == printed([second_alarm, the_reset])
    expect read_file_bytes("cfm.state") == before
    expect run_command("--state other.state --mark-sent day.log").exit_code == 0

    expect process.wait_for_exit(1h) == 0
    expect mailed_subjects() == day_subjects
  })
}

test "two runs at once end as they would one after the other" with scenarios {
  with_tool(() => {
    if each(false, true) {
      expect mark("day.log --until 2020-01-05T08:00:30Z").exit_code == 0
    }

    write_file("north.log", "2020-01-05T08:00:00Z north lost-checks raised")
    scenarios.check_concurrent(
      "--state cfm.state --mark-sent day.log",
      "--state cfm.state --mark-sent north.log",
      reads: ["--state cfm.state --status", "--state cfm.state --dry-run day.log north.log"],
      busy: ["another run"],
    )
  })
}

test "marking is all or nothing, through a kill, a power cut or a failing disk" with scenarios {
  with_tool(() => {
    expect mark("day.log --until 2020-01-05T08:00:30Z").exit_code == 0
    scenarios.check_all_or_nothing("--state cfm.state --mark-sent day.log", reads: [
      "--state cfm.state --status",
      "--state cfm.state --dry-run day.log",
    ])
  })
}

test "whatever fails, a second run mails the rest in order, and at most one goes twice"
    with scenarios {
  with_tool(() => {
    var first = CommandResult {}
    simulate(() => { first = send_on("day.log") })
    arrived = mailed_subjects()
    expect arrived == day_subjects[..arrived.size]

    // A line is only printed once its mail is recorded, unless the run says that it couldn't be.
    second = send_on("day.log")
    recorded = 3 - second.stdout.lines().size
    expect second.exit_code == 0
    expect recorded <= arrived.size <= recorded + 1
    expect first.stdout.lines().size <= recorded or first.stderr.contains("couldn't be recorded")
    expect mailed_subjects() == arrived + day_subjects[recorded..]
    expect status() == printed([])
  })
}

test "whenever a run is stopped, only the mail that was in doubt goes twice" (delay: Tenths)
    with scenarios {
  with_tool(() => {
    set_peer("smtp", :slow(10s))
    process = start_sending_on("day.log")
    expect process.wait_for_exit(delay * 100ms) is none
    signal: unix.SignalKind = each(:int, :term, :hup, :kill)
    process.signal(signal)
    expect process.wait_for_exit(1m) == Int(signal.exit_code())
    expect signal is :kill or process.stderr().ends_with("run again to go on\n")

    _ = tasks.sleep(1m)  // The relay finishes any mail that it has taken.
    (arrived, sent) = (mailed_subjects(), process.stdout().lines().size)
    is_in_doubt = signal is :kill or process.stderr().contains("may not have been sent")
    expect arrived == day_subjects[..sent] or (is_in_doubt and arrived == day_subjects[..sent + 1])

    expect send_on("-").exit_code == 0
    expect mailed_subjects() == arrived + day_subjects[sent..]
  })
}

test "across runs that fail or repeat, each point gets one replay's mails, alarms first" (
  faults: Faults,
  attempts: Attempts,
  alarm_time: Seconds,
  reset_time: Seconds,
) with scenarios {
  with_tool(() => {
    write_file("faults.log", log_for(faults))
    arguments = "faults.log --alarm-time {alarm_time / 4}s --reset-time {reset_time / 4}s"
    for attempt in attempts {
      set_peer("smtp", if attempt.is_relay_down { :down } else { :ok }, optional: true)
      until = "{arguments} --until {Moment.epoch() + attempt.end * 2s}"
      has_mail = preview_on(until).stdout != ""
      expect send_on(until).exit_code == if attempt.is_relay_down and has_mail { 3 } else { 0 }
    }

    set_peer("smtp", :ok, optional: true)
    expect send_on(arguments).exit_code == 0
    expect has_alarm_before_each_reset(mailed_subjects())
    expect mailed_subjects() == printed_subjects(preview(arguments))
  })
}

// With so few points, times and defects, many lines tie, and their order matters.
data TiedLine { is_east: Bool, is_late: Bool, is_serious: Bool, is_raised: Bool }
type TiedLines = List<TiedLine> where it.size <= 12

fn TiedLine.text(self) -> Text {
  time = Moment.epoch() + if @is_late { 1m } else { 0s }
  point = if @is_east { "east" } else { "west" }
  defect = if @is_serious { "lost-checks" } else { "mac-status" }
  "{time} {point} {defect} {if @is_raised { "raised" } else { "cleared" }}\n"
}

// A copy of the lines between two places in a log, which is given before that log or after it.
data Stretch { start: Seconds, length: Seconds, is_given_first: Bool }
type Stretches = List<Stretch> where 1 <= it.size <= 4

test "a log with copies of any stretches of it gives the same mail as that log alone" (
  lines: TiedLines,
  stretches: Stretches,
  has_timers: Bool,
) with scenarios {
  with_tool(() => {
    texts = lines.map(line => line.text())
    write_file("whole.log", texts.join(""))
    var logs = "whole.log"
    for at, stretch in stretches {
      name = "copy-{at}.log"
      write_file(
        name,
        texts[stretch.start % (texts.size + 1)..].first_items(stretch.length).join(""),
      )
      logs = if stretch.is_given_first { "{name} {logs}" } else { "{logs} {name}" }
    }

    timers = if has_timers { "" } else { "--alarm-time 0s --reset-time 0s" }
    alone = preview("{timers} whole.log")
    expect preview("{timers} {logs}") == alone
    expect send_on("{timers} {logs}") == alone

    // Once the log has been taken, they add nothing to it.
    expect preview_on("{timers} {logs}") == preview_on("{timers} whole.log")
    expect preview_on("{timers} {logs}").stdout == ""
  })
}

data MutedAttempt { attempt: Attempt, mutes_east: Bool }
type MutedAttempts = List<MutedAttempt> where it.size <= 4

fn subjects_about(text: Str, result: CommandResult) -> List<Text> {
  printed_subjects(result).filter(subject => subject.contains(text))
}

// Every fault clears in the end, so no alarm may be left standing.
test "whichever runs mute a point, its alarms and resets pair up, and the other's mail is the same" (
  faults: Faults,
  attempts: MutedAttempts,
  alarm_time: Seconds,
  reset_time: Seconds,
) with scenarios {
  with_tool(() => {
    write_file("faults.log", log_for(faults))
    timers = "--alarm-time {alarm_time / 4}s --reset-time {reset_time / 4}s"
    for MutedAttempt { attempt, mutes_east } in attempts {
      // No timer runs out by a time before the log, so this prints just the waiting mails.
      waiting = subjects_about("ALARM east", preview_on("- --until {Moment.epoch() - 1s}"))
      set_peer("smtp", if attempt.is_relay_down { :down } else { :ok }, optional: true)
      mute = if mutes_east { "--mute east" } else { "" }
      result = send_on("faults.log {timers} {mute} --until {Moment.epoch() + attempt.end * 2s}")
      if mutes_east and not attempt.is_relay_down {
        expect result.exit_code == 0 and subjects_about("ALARM east", result) == waiting
      }
    }

    set_peer("smtp", :ok, optional: true)
    expect send_on("faults.log {timers}").exit_code == 0
    expect has_alarm_before_each_reset(mailed_subjects())
    expect status() == printed([])
    expect mailed_subjects().filter(subject => subject.contains(" west: "))
      == subjects_about(" west: ", preview("faults.log {timers}"))
  })
}

type RelaySetting = working | down | refusing | log | misspelled | empty

table RunKind | options: Str {
  mailing     | "day.log"
  without_tls | "day.log --no-tls"
  signing_in  | "day.log --login"
  marking     | "day.log --mark-sent"
  dry_run     | "day.log --dry-run"
  status      | "--status"
}

// It ends that many tens of seconds into the day's log.
data AnyRun { relay: RelaySetting, kind: RunKind, end: Seconds }
type AnyRuns = List<AnyRun> where it.size <= 4

test "whatever runs there are, each mail is accepted by a relay, marked, or still to go" (
  runs: AnyRuns,
) with scenarios {
  with_tool(() => {
    var gone = List<Text>()
    for run in runs {
      (setting, response): (Text, PeerResponse) = match run.relay {
        :working => (scenarios.mail_relay_address("smtp"), :ok)
        :down => (scenarios.mail_relay_address("smtp"), :down)
        :refusing => (scenarios.mail_relay_address("smtp"), :status(554))
        :log => ("log", :ok)
        :misspelled => ("LOG", :ok)
        :empty => ("", :ok)
      }

      set_peer("smtp", response, optional: true)
      mailed_before = mailed_subjects().size
      until = Moment.from_seconds(1_578_211_200) + run.end * 10s
      result = send_through(setting, "--state cfm.state --until {until} {run.kind.options}")
      gone.extend(mailed_subjects()[mailed_before..])
      if run.kind is :marking and result.exit_code == 0 { gone.append(printed_subjects(result)) }

      expect gone + printed_subjects(preview_on("day.log")) == day_subjects
    }
  })
}
