// The state file through damage, a failing disk, kills and runs at the same time.
import tasks
import unix
import server/scenarios {
  CommandResult, read_file_bytes, remove_file, run_command, set_peer, write_file,
}
import ./testing/harness {
  Tenths, day_log, day_subjects, fail_after_first_alarm, failed, first_alarm, mailed_subjects, mark,
  preview_on, printed, second_alarm, send, send_on, start_sending_on, status, the_reset, with_tool,
}

test "a file that's empty, damaged or another program's is refused, and left" with scenarios {
  with_tool(() => {
    fail_after_first_alarm()
    whole = read_file_bytes("cfm.state") else panic("the state wasn't saved")
    (contents, problem) = each(
      (List<u8>(), "is empty"),
      (copy whole[..whole.size - 1], "is damaged"),
      (copy day_log.bytes, "wasn't written by this program"),
    )
    write_file("cfm.state", contents)
    expect send_on(each("day.log", "day.log --dry-run", "day.log --mark-sent", "--status"))
      == failed(2, "the state file cfm.state {problem}")
    expect read_file_bytes("cfm.state") == contents and mailed_subjects() == day_subjects[..1]
  })
}

test "nothing is mailed if the file can't be saved" with scenarios {
  with_tool(() => {
    fail_after_first_alarm()
    before = read_file_bytes("cfm.state")
    expect send("day.log --state gone/cfm.state").exit_code == 2
    scenarios.set_disk_fault(:full)
    result = send_on(each("day.log", "day.log --mark-sent"))
    expect result.exit_code == 2 and result.stdout == ""
    expect read_file_bytes("cfm.state") == before and mailed_subjects() == day_subjects[..1]
  })
}

// All that later runs can tell of the state file.
fn seen_state() -> (Bool, CommandResult, CommandResult) {
  (read_file_bytes("cfm.state") is not none, status(), preview_on("day.log north.log"))
}

// Lets each number of the disk's calls pass in turn, and fails the one after them. Returns none if
// the run ends before the first failure.
fn run_on_failing_disk(arguments: Str, failing_calls: [Int]) -> CommandResult? {
  scenarios.main_host().edit_disk(disk => { disk.failing_calls = copy failing_calls })
  result = send_on(arguments)
  unmet = scenarios.main_host().edit_disk(disk => replace(edit disk.failing_calls, []))
  if unmet.size < failing_calls.size { result } else { none }
}

// The relay is down, so no mail goes.
test "whichever calls the disk fails, a refused run leaves the state or says that it may not have"
    with scenarios {
  with_tool(() => {
    write_file("north.log", "2020-01-05T08:00:00Z north lost-checks raised")
    if each(true, false) { fail_after_first_alarm() }
    set_peer("smtp", :down, optional: true)
    (contents, before) = (read_file_bytes("cfm.state"), seen_state())
    arguments = each("north.log --mark-sent", "north.log")
    second_failure: List<Int> = if each(false, true) { [each(0..10)] } else { [] }

    var first_failure = 0
    while run_on_failing_disk(arguments, [first_failure] + second_failure) is some(result) {
      if result.exit_code == 2 {
        expect result.stdout == "" and result.stderr.lines().size == 1
        if result.stderr.contains("the state may have changed") {
          expect not second_failure.is_empty()
        } else {
          expect seen_state() == before
          scenarios.main_host().edit_disk(disk => disk.restart(first_failure))
          expect seen_state() == before
        }
      }

      if contents is some(bytes) {
        write_file("cfm.state", bytes)
      } else {
        remove_file("cfm.state")
      }

      first_failure += 1
    }

    expect first_failure > 10
  })
}

test "mailing stops at a mail that can't be recorded" with scenarios {
  with_tool(() => {
    set_peer("smtp", :slow(10s))
    process = start_sending_on("day.log")
    expect process.wait_for_exit(15s) is none
    remove_file("cfm.state")
    expect process.wait_for_exit(1h) == 2
    expect process.stdout() == first_alarm + second_alarm
    expect process.stderr().contains("mail 2 of 3 was sent, but couldn't be recorded")
    expect mailed_subjects() == day_subjects[..2]
  })
}

test "while a run is mailing, others can read its file but not mail or mark" with scenarios {
  with_tool(() => {
    set_peer("smtp", :slow(10s))
    process = start_sending_on("day.log")
    expect process.wait_for_exit(15s) is none
    before = read_file_bytes("cfm.state")

    in_use = failed(2, "another run is using the state file cfm.state")
    expect send_on("day.log") == in_use and mark("day.log") == in_use
    expect status() == printed([first_alarm, "waiting: 2\n"])
    expect preview_on("-") == printed([second_alarm, the_reset])
    expect read_file_bytes("cfm.state") == before
    expect run_command("--state other.state --mark-sent day.log").exit_code == 0

    expect process.wait_for_exit(1h) == 0
    expect mailed_subjects() == day_subjects
  })
}

test "two runs at once end as they would one after the other" with scenarios {
  with_tool(() => {
    if each(false, true) {
      expect mark("day.log --until 2020-01-05T08:00:30Z").exit_code == 0
    }

    write_file("north.log", "2020-01-05T08:00:00Z north lost-checks raised")
    scenarios.check_concurrent(
      "--state cfm.state --mark-sent day.log",
      "--state cfm.state --mark-sent north.log",
      reads: ["--state cfm.state --status", "--state cfm.state --dry-run day.log north.log"],
      busy: ["another run"],
    )
  })
}

test "marking is all or nothing, through a kill, a power cut or a failing disk" with scenarios {
  with_tool(() => {
    expect mark("day.log --until 2020-01-05T08:00:30Z").exit_code == 0
    scenarios.check_all_or_nothing("--state cfm.state --mark-sent day.log", reads: [
      "--state cfm.state --status",
      "--state cfm.state --dry-run day.log",
    ])
  })
}

test "whatever fails, a second run mails the rest in order, and at most one goes twice"
    with scenarios {
  with_tool(() => {
    var first = CommandResult {}
    simulate(() => { first = send_on("day.log") })
    arrived = mailed_subjects()
    expect arrived == day_subjects[..arrived.size]

    // A line is only printed once its mail is recorded, unless the run says that it couldn't be.
    second = send_on("day.log")
    recorded = 3 - second.stdout.lines().size
    expect second.exit_code == 0
    expect recorded <= arrived.size <= recorded + 1
    expect first.stdout.lines().size <= recorded or first.stderr.contains("couldn't be recorded")
    expect mailed_subjects() == arrived + day_subjects[recorded..]
    expect status() == printed([])
  })
}

test "whenever a run is stopped, only the mail that was in doubt goes twice" (delay: Tenths)
    with scenarios {
  with_tool(() => {
    set_peer("smtp", :slow(10s))
    process = start_sending_on("day.log")
    expect process.wait_for_exit(delay * 100ms) is none
    signal: unix.SignalKind = each(:int, :term, :hup, :kill)
    process.signal(signal)
    expect process.wait_for_exit(1m) == Int(signal.exit_code())
    expect signal is :kill or process.stderr().ends_with("run again to go on\n")

    _ = tasks.sleep(1m)  // The relay finishes any mail that it has taken.
    (arrived, sent) = (mailed_subjects(), process.stdout().lines().size)
    is_in_doubt = signal is :kill or process.stderr().contains("may not have been sent")
    expect arrived == day_subjects[..sent] or (is_in_doubt and arrived == day_subjects[..sent + 1])

    expect send_on("-").exit_code == 0
    expect mailed_subjects() == arrived + day_subjects[sent..]
  })
}
