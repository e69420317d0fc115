// These tests run the real main with --state, on a simulated machine.
import server/scenarios {
  CommandResult, PeerResponse, becomes_true, move_clock, read_file_bytes, remove_file, set_peer,
  start_command, write_file,
}

fn send_on(arguments: Str) -> CommandResult { send("--state cfm.state {arguments}") }

fn preview_on(arguments: Str) -> CommandResult { preview("--state cfm.state {arguments}") }

fn start_sending(arguments: Str) -> scenarios.HostProcess {
  start_command("--from cfm@example.net --to ops@example.net --state cfm.state {arguments}")
}

fn passed_over(count: Str, lines: [Str] = []) -> CommandResult {
  stderr = "cfm-mailer: passed over {count} that earlier runs took or went past\n"
  CommandResult { ..printed(lines), stderr }
}

// Mails the first alarm, and leaves the second alarm and the reset waiting.
fn fail_after_first_alarm() {
  expect send_on("day.log --until 2020-01-05T08:00:30Z") == printed([first_alarm])
  set_peer("smtp", :down)
  expect send_on("day.log").exit_code == 3
  set_peer("smtp", :ok)
}

test "a fault that's alarmed in one run is reset in the next, and not mailed again" with scenarios {
  with_tool(() => {
    write_file("early.log", day_log.lines()[..5].join("\n"))
    write_file("late.log", day_log.lines()[5..].join("\n"))
    expect send_on("early.log") == printed([first_alarm, second_alarm])
    expect send_on("late.log") == printed([the_reset])
    expect send_on("day.log") == passed_over("6 lines")
    expect mailed_subjects() == day_subjects
  })
}

test "a line that's dated after the present is taken once its time has come" with scenarios {
  with_tool(() => {
    time = Clock.now() + 1h
    write_file("ahead.log", "{time} west lost-checks raised")
    expect send_on("ahead.log").exit_code == 5
    move_clock(2h)
    expect send_on("ahead.log") == printed(["{time + 2.5s} ALARM west: lost-checks (priority 3)\n"])
  })
}

test "the mails that weren't accepted go first in the next run, whichever logs it has"
    with scenarios {
  with_tool(() => {
    sent = each(0..3)
    set_peer("smtp", :slow(10s), optional: sent == 0)
    process = start_sending("day.log")
    expect becomes_true(1m, () => mailed_subjects().size == sent)
    fault: PeerResponse = each(:drop, :stall, :status(451), :status(554))
    set_peer("smtp", fault)

    is_in_doubt = fault is :drop | :stall
    arrived = day_subjects[..if is_in_doubt { sent + 1 } else { sent }]
    expect process.wait_for_exit(1h) == 3
    expect process.stdout() == [first_alarm, second_alarm][..sent].join("")
    expect process.stderr().starts_with("cfm-mailer: mail {sent + 1} of 3 ")
    expect process.stderr().ends_with(". It waits in the state file, so run again to go on\n")
    expect process.stderr().contains("may not have been sent") == is_in_doubt

    set_peer("smtp", :ok)
    write_file("older.log", "2019-01-05T08:00:00Z north mac-status raised")
    expect send_on("older.log").exit_code == 0
    expect mailed_subjects()
      == arrived + day_subjects[sent..] + ["ALARM north: mac-status (priority 2)"]
  })
}

test "a dry run prints the waiting mails first, and doesn't create or change the file"
    with scenarios {
  with_tool(() => {
    expect preview_on("day.log") == printed([first_alarm, second_alarm, the_reset])
    expect read_file_bytes("cfm.state") is none

    fail_after_first_alarm()
    before = read_file_bytes("cfm.state")
    write_file("west.log", "2020-01-05T08:00:00Z north lost-checks raised")
    expect preview_on("day.log west.log")
      == passed_over("6 lines", [second_alarm, the_reset, first_alarm.replace("east", "north")])
    expect read_file_bytes("cfm.state") == before and mailed_subjects() == day_subjects[..1]
  })
}

test "a bad log or option sends no waiting mail, and leaves the file as it was" with scenarios {
  with_tool(() => {
    write_file("bad.log", "2020-01-05T09:00")
    (arguments, exit_code) = each(
      ("day.log bad.log", 1),
      ("day.log gone.log", 2),
      ("day.log --skip 0", 2),
      ("day.log --skip 1", 2),
      ("day.log --until {Clock.now() + 1h}", 2),
      ("day.log --until {Clock.now() + 1h} --dry-run", 2),
      ("", 2),
    )
    expect send_on(arguments).exit_code == exit_code
    expect read_file_bytes("cfm.state") is none

    fail_after_first_alarm()
    before = read_file_bytes("cfm.state")
    result = send_on(arguments)
    expect result.exit_code == exit_code and result.stdout == ""
    expect read_file_bytes("cfm.state") == before and mailed_subjects() == day_subjects[..1]
  })
}

test "a file that's empty, damaged or another program's is refused, and left" with scenarios {
  with_tool(() => {
    fail_after_first_alarm()
    whole = read_file_bytes("cfm.state") else panic("the state wasn't saved")
    (contents, problem) = each(
      (List<u8>(), "is empty"),
      (copy whole[..whole.size - 1], "is damaged"),
      (copy day_log.bytes, "wasn't written by this program"),
    )
    write_file("cfm.state", contents)
    expect send_on(each("day.log", "day.log --dry-run"))
      == failed(2, "the state file cfm.state {problem}")
    expect read_file_bytes("cfm.state") == contents and mailed_subjects() == day_subjects[..1]
  })
}

test "nothing is mailed if the file can't be saved" with scenarios {
  with_tool(() => {
    fail_after_first_alarm()
    before = read_file_bytes("cfm.state")
    expect send("day.log --state gone/cfm.state").exit_code == 2
    scenarios.set_disk_fault(:full)
    expect send_on("day.log").exit_code == 2
    expect read_file_bytes("cfm.state") == before and mailed_subjects() == day_subjects[..1]
  })
}

test "mailing stops at a mail that can't be recorded" with scenarios {
  with_tool(() => {
    set_peer("smtp", :slow(10s))
    process = start_sending("day.log")
    expect process.wait_for_exit(15s) is none
    remove_file("cfm.state")
    expect process.wait_for_exit(1h) == 2
    expect process.stdout() == first_alarm + second_alarm
    expect process.stderr().contains("mail 2 of 3 was sent, but couldn't be recorded")
    expect mailed_subjects() == day_subjects[..2]
  })
}

test "mailing with a state file goes on when nobody reads the output" with scenarios {
  with_tool(() => {
    set_peer("smtp", :slow(10s))
    process = start_sending("day.log")
    process.close_output()
    expect process.wait_for_exit(1h) == 4
    expect send_on("day.log") == passed_over("6 lines")
    expect mailed_subjects() == day_subjects
  })
}
