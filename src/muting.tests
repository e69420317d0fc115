// --mute, in one run and then across runs with --state.
import parsing
import server/scenarios { CommandResult, run_command, set_peer, write_file }
import ./testing/harness {
  day_subjects, fail_after_first_alarm, failed, first_alarm, mailed_subjects, mark, move_to_2027,
  passed_over, preview, preview_on, printed, printed_subjects, second_alarm, send, send_on, status,
  the_reset, with_tool,
}
import ./testing/faults { Attempt, Faults, Seconds, has_alarm_before_each_reset, log_for }

const repair_log = """
  2026-01-05T08:00:00Z oslo-bergen/1 lost-checks raised
  2026-01-05T08:01:00Z oslo-bergen/12 mac-status raised
  2026-01-05T08:02:00Z oslo-bergen/1 cross-connection raised
  2026-01-05T08:05:00Z oslo-bergen/12 mac-status cleared
  2026-01-05T09:00:00Z bodo-narvik/3 remote-defect raised
  """

const oslo_12_alarm = "2026-01-05T08:01:02.500Z ALARM oslo-bergen/12: mac-status (priority 2)\n"
const oslo_12_reset = "2026-01-05T08:05:10.000Z RESET oslo-bergen/12: all defects clear\n"
const bodo_alarm = "2026-01-05T09:00:02.500Z ALARM bodo-narvik/3: remote-defect (priority 1)\n"

fn with_repair_log(scene: fn()) {
  with_tool(() => {
    move_to_2027()
    write_file("repair.log", repair_log)
    scene()
  })
}

fn unknown_point(name: Str) -> Text { "cfm-mailer: --mute names an unknown point: {name}\n" }

test "a muted point's alarms aren't printed or mailed" with scenarios {
  with_repair_log(() => {
    expected = printed([oslo_12_alarm, oslo_12_reset, bodo_alarm])
    expect preview("--mute oslo-bergen/1 repair.log") == expected
    expect send("--mute oslo-bergen/1 repair.log") == expected
    expect mailed_subjects() == [
      "ALARM oslo-bergen/12: mac-status (priority 2)",
      "RESET oslo-bergen/12: all defects clear",
      "ALARM bodo-narvik/3: remote-defect (priority 1)",
    ]
  })
}

test "--skip doesn't count muted alarms, and a point may be muted twice" with scenarios {
  with_repair_log(() => {
    arguments = "--mute bodo-narvik/3 --mute oslo-bergen/1 --mute bodo-narvik/3 repair.log"
    expect preview("{arguments} --skip 1") == printed([oslo_12_reset])
    expect send("{arguments} --skip 1") == printed([oslo_12_reset])
    expect send("{arguments} --skip 3") == failed(2, "--skip is 3, but these logs give 2 mails")
  })
}

test "each muted name that isn't in the logs is reported once, and the run goes on" with scenarios {
  with_repair_log(() => {
    everything = printed([
      "2026-01-05T08:00:02.500Z ALARM oslo-bergen/1: lost-checks (priority 3)\n",
      oslo_12_alarm,
      "2026-01-05T08:02:02.500Z ALARM oslo-bergen/1: cross-connection (priority 5)\n",
      oslo_12_reset,
      bodo_alarm,
    ])
    expect preview("--mute oslo-bergen repair.log")
      == CommandResult { ..everything, stderr: unknown_point("oslo-bergen") }
    expect send("--mute tromsø/7 --mute=-x --mute tromsø/7 repair.log")
      == CommandResult { ..everything, stderr: unknown_point("tromsø/7") + unknown_point("-x") }
  })
}

test "a muted name is known even if its lines are after the end" with scenarios {
  with_repair_log(() => {
    expect preview("--mute bodo-narvik/3 --until 2026-01-05T08:00:01Z repair.log") == printed([])
  })
}

test "a muted point's damaged line stops the run" with scenarios {
  with_repair_log(() => {
    write_file(
      "repair.log",
      repair_log + "\n2026-01-05T10:00:00Z oslo-bergen/1 lost-cheks raised\n",
    )
    expect preview("--mute oslo-bergen/1 repair.log")
      == failed(1, "repair.log:6: {parsing.Problem.unknown_defect.message()}")
  })
}

test "a muted name that no point could have is refused" with scenarios {
  with_repair_log(() => {
    name = each("oslo bergen", "", " ", "oslo\t", "oslo\n", "\u{1b}[2J", "a\u{202e}b")
    expect send("{each("--dry-run", "")} --mute oslo-bergen/1 --mute '{name}' repair.log")
      == failed(2, "--mute: has to be a point's name: one word that can be printed (see --help)")
    expect mailed_subjects() == []
  })
}

test "a muted point's alarms aren't marked as sent, or shown by --status" with scenarios {
  with_repair_log(() => {
    expect mark("--mute oslo-bergen/1 repair.log")
      == printed([oslo_12_alarm, oslo_12_reset, bodo_alarm])
    expect status() == printed([bodo_alarm])
    expect run_command("--state cfm.state --status --mute bodo-narvik/3")
      == failed(2, "--mute can't be used with --status (see --help)")
  })
}

test "a muted name is known if it's in the logs or the state file" with scenarios {
  with_tool(() => {
    expect send_on("day.log --mute east") == printed([])
    expect send_on("- --mute west --mute north {each("", "--dry-run", "--mark-sent")}")
      == CommandResult { stderr: unknown_point("north") }
    expect send_on("- --mute north") == CommandResult { stderr: unknown_point("north") }
  })
}

test "a muted point's lines are taken, and a fault that ended while muted is never mailed"
    with scenarios {
  with_tool(() => {
    expect send_on("day.log --mute east --until 2020-01-05T08:05:05Z") == printed([])
    expect send_on("day.log") == passed_over("6 lines")
    expect mailed_subjects() == []
  })
}

test "a fault that outlasts the muting is alarmed by the next run, and then reset" with scenarios {
  with_tool(() => {
    expect send_on("day.log --mute east --until 2020-01-05T08:02:00Z") == printed([])
    expect status() == printed([])
    expect send_on("day.log") == passed_over("4 lines", [first_alarm, second_alarm, the_reset])
    expect mailed_subjects() == day_subjects
  })
}

test "an alarm that was mailed before the muting stands until its reset is mailed" with scenarios {
  with_tool(() => {
    expect send_on("day.log --until 2020-01-05T08:00:30Z") == printed([first_alarm])
    expect send_on("day.log --mute east --until 2020-01-05T08:02:00Z") == passed_over("3 lines")
    expect status() == printed([first_alarm])
    expect send_on("day.log --mute east") == passed_over("4 lines", [the_reset])
    expect status() == printed([])
    expect mailed_subjects() == [day_subjects[0], day_subjects[2]]
  })
}

test "a defect that was raised in a muted run is alarmed by the next run's own alarm time"
    with scenarios {
  with_tool(() => {
    move_to_2027()
    log = """
      2026-01-05T08:00:00Z a lost-checks raised
      2026-01-05T08:05:00Z a lost-checks cleared
      2026-01-05T09:00:00Z a mac-status raised
      2026-01-05T09:10:00Z a cross-connection raised
      2026-01-05T09:20:00Z a cross-connection cleared
      """
    write_file("work.log", log)
    expect mark("--until 2026-01-05T08:01:00Z work.log")
      == printed(["2026-01-05T08:00:02.500Z ALARM a: lost-checks (priority 3)\n"])
    expect mark("--mute a work.log")
      == passed_over("1 line", ["2026-01-05T08:05:10.000Z RESET a: all defects clear\n"])
    expect mark("--alarm-time 1m -")
      == printed(["2026-01-05T09:01:00.000Z ALARM a: mac-status (priority 2)\n"])
  })
}

test "a muted point's waiting mails still go" with scenarios {
  with_tool(() => {
    fail_after_first_alarm()
    write_file("later.log", "2020-01-06T08:00:00Z east cross-connection raised")
    expect preview_on("later.log --mute east") == printed([second_alarm, the_reset])
    expect send_on("later.log --mute east") == printed([second_alarm, the_reset])
    expect mailed_subjects() == day_subjects
  })
}

data MutedAttempt { attempt: Attempt, mutes_east: Bool }
type MutedAttempts = List<MutedAttempt> where it.size <= 4

fn subjects_about(text: Str, result: CommandResult) -> List<Text> {
  printed_subjects(result).filter(subject => subject.contains(text))
}

// Every fault clears in the end, so no alarm may be left standing.
test "whichever runs mute a point, its alarms and resets pair up, and the other's mail is the same" (
  faults: Faults,
  attempts: MutedAttempts,
  alarm_time: Seconds,
  reset_time: Seconds,
) with scenarios {
  with_tool(() => {
    write_file("faults.log", log_for(faults))
    timers = "--alarm-time {alarm_time / 4}s --reset-time {reset_time / 4}s"
    for MutedAttempt { attempt, mutes_east } in attempts {
      // No timer runs out by a time before the log, so this prints just the waiting mails.
      waiting = subjects_about("ALARM east", preview_on("- --until {Moment.epoch() - 1s}"))
      set_peer("smtp", if attempt.is_relay_down { :down } else { :ok }, optional: true)
      mute = if mutes_east { "--mute east" } else { "" }
      result = send_on("faults.log {timers} {mute} --until {Moment.epoch() + attempt.end * 2s}")
      if mutes_east and not attempt.is_relay_down {
        expect result.exit_code == 0 and subjects_about("ALARM east", result) == waiting
      }
    }

    set_peer("smtp", :ok, optional: true)
    expect send_on("faults.log {timers}").exit_code == 0
    expect has_alarm_before_each_reset(mailed_subjects())
    expect status() == printed([])
    expect mailed_subjects().filter(subject => subject.contains(" west: "))
      == subjects_about(" west: ", preview("faults.log {timers}"))
  })
}
