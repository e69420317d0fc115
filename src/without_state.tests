// Mailing without --state, and going on with --skip after a failure.
import tasks
import unix
import server/scenarios { PeerResponse, becomes_true, set_peer, write_file }
import ./testing/harness {
  Tenths, day_log, day_subjects, failed, first_alarm, mailed_subjects, preview, printed,
  printed_subjects, second_alarm, send, start_sending, the_reset, with_tool,
}
import ./testing/faults {
  Fault, Faults, Seconds, entries_for, has_alarm_before_each_reset, log_for,
}

test "mails each alarm and reset to the list, and prints it" with scenarios {
  with_tool(() => {
    expect send("day.log") == printed([first_alarm, second_alarm, the_reset])
    expect mailed_subjects() == day_subjects
  })
}

test "a dry run, a damaged log and a missing log mail nothing" with scenarios {
  with_tool(() => {
    write_file("bad.log", day_log + "\n2020-01-05T09:00")
    expect send("day.log --dry-run").exit_code == 0
    expect send("bad.log").exit_code == 1
    expect send("day.log gone.log").exit_code == 2
    expect mailed_subjects() == []
  })
}

test "a relay that's down is reported, with the way to go on" with scenarios {
  with_tool(() => {
    set_peer("smtp", :down)
    problem = "mail 2 of 3 wasn't sent: couldn't connect to the relay: connection refused"
    expect send("day.log --skip 1")
      == failed(3, "{problem}. To go on from that mail, run again with --skip 1")
  })
}

test "--skip leaves out the mails that were sent already" with scenarios {
  with_tool(() => {
    expect preview("day.log --skip 1") == printed([second_alarm, the_reset])
    expect send("day.log --skip 3") == printed([])
    expect send("day.log --skip 4") == failed(2, "--skip is 4, but these logs give 3 mails")
    expect preview("day.log --skip 4") == failed(2, "--skip is 4, but these logs give 3 mails")
    expect send("day.log --skip 2") == printed([the_reset])
    expect mailed_subjects() == day_subjects[2..]
  })
}

test "a run stops where the relay fails, and can go on from there" with scenarios {
  with_tool(() => {
    sent = each(0..3)
    set_peer("smtp", :slow(10s), optional: sent == 0)  // This lets us step in between two mails.
    process = start_sending("day.log")
    expect becomes_true(1m, () => mailed_subjects().size == sent)
    fault: PeerResponse = each(:drop, :stall, :status(451), :status(554))
    set_peer("smtp", fault)

    // A status refuses the mail at the start. The other faults take it and never confirm it.
    is_in_doubt = fault is :drop | :stall
    arrived = day_subjects[..if is_in_doubt { sent + 1 } else { sent }]

    expect process.wait_for_exit(1h) == 3
    expect process.stdout() == [first_alarm, second_alarm][..sent].join("")
    expect process.stderr().ends_with("--skip {sent}\n")
    expect process.stderr().contains("may not have been sent") == is_in_doubt
    expect mailed_subjects() == arrived

    set_peer("smtp", :ok)
    expect send("day.log --skip {sent}").exit_code == 0
    expect mailed_subjects() == arrived + day_subjects[sent..]
  })
}

test "Ctrl-C during a mail is reported, with the way to go on" with scenarios {
  with_tool(() => {
    set_peer("smtp", :slow(10s))
    process = start_sending("day.log")
    expect becomes_true(1m, () => mailed_subjects().size == 1)
    set_peer("smtp", :stall)
    expect becomes_true(1m, () => mailed_subjects().size == 2)
    process.signal(:int)
    expect process.wait_for_exit(1m) == 130
    expect process.stdout() == first_alarm
    problem = "mail 2 of 3 may not have been sent: sending was interrupted"
    expect process.stderr()
      == "cfm-mailer: {problem}. To go on from that mail, run again with --skip 1\n"
  })
}

test "whenever a run is asked to stop, its advice gets the rest mailed" (delay: Tenths)
    with scenarios {
  with_tool(() => {
    set_peer("smtp", :slow(10s))
    process = start_sending("day.log")
    expect process.wait_for_exit(delay * 100ms) is none
    signal: unix.SignalKind = each(:int, :term, :hup)
    process.signal(signal)
    expect process.wait_for_exit(1m) == Int(signal.exit_code())

    advice = process.stderr().trim_end().cut_text("run again with --skip ").1
    skip = (advice else "").to_int() else panic("the run suggested no --skip")
    _ = tasks.sleep(1m)  // The relay finishes any mail that it has taken.
    arrived = mailed_subjects()
    is_in_doubt = process.stderr().contains("may not have been sent")
    expect arrived == day_subjects[..skip] or (is_in_doubt and arrived == day_subjects[..skip + 1])

    expect send("day.log --skip {skip}").exit_code == 0
    expect mailed_subjects() == arrived + day_subjects[skip..]
  })
}

test "mailing goes on when nobody reads the output" with scenarios {
  with_tool(() => {
    set_peer("smtp", :slow(10s))
    process = start_sending("day.log")
    process.close_output()
    exit_code = process.wait_for_exit(1h)
    expect mailed_subjects() == day_subjects
    expect exit_code == 4
    expect process.stderr() == "cfm-mailer: every mail was sent, but not all could be printed\n"
  })
}

test "a failed mail is reported even when nobody reads the output" with scenarios {
  with_tool(() => {
    set_peer("smtp", :slow(10s))
    process = start_sending("day.log")
    process.close_output()
    expect becomes_true(1m, () => mailed_subjects().size == 2)
    set_peer("smtp", :status(451))
    expect process.wait_for_exit(1h) == 3
    expect process.stderr().ends_with("--skip 2\n")
  })
}

// The last mail that the outbox accepted about this point.
fn last_accepted(point: Str) -> Notice? {
  Outbox.send.calls
    .filter(call => call.args.notice.point == point and call.result == :accepted)
    .map(call => call.args.notice)
    .last()
}

// One of the mails may fail, in any way that the outbox can.
test "an alarm's mail always precedes the matching reset mail" (
  faults: List<Fault>,
  alarm_time: Seconds,
  reset_time: Seconds,
  failing_mail: Size,
  failure: Outbox.send,
) {
  settings = Settings {
    alarm_time: alarm_time * 250ms,
    reset_time: reset_time * 250ms,
    lowest_priority: 2,
  }

  entries = faults.flat_map(fault => entries_for(fault, Moment.epoch()))
  notices = machine.replay(entries, settings, Moment.from_seconds(1000))
  for at in 0..notices.size {
    Outbox.send.answer_next(if at == failing_mail % notices.size { failure } else { :accepted })
  }

  mailing.send_all(notices, _ => {}) catch _ {}

  expect before Outbox.send(notice) {
    notice.kind is :alarm(_) or last_accepted(notice.point)?.kind is some(:alarm(_))
  }
}

// This one runs the whole command. The relay refuses one mail, and the engineer does as they're
// told.
test "the relay gets each alarm before its reset, across a failure and a second run" (
  faults: Faults,
  alarm_time: Seconds,
  reset_time: Seconds,
  failing_mail: Size,
) with scenarios {
  with_tool(() => {
    write_file("faults.log", log_for(faults))
    arguments = "faults.log --alarm-time {alarm_time / 4}s --reset-time {reset_time / 4}s"
    due = printed_subjects(preview(arguments))
    if due.is_empty() { return }

    sent = failing_mail % due.size
    set_peer("smtp", :slow(10s), optional: sent == 0)
    process = start_sending(arguments)
    expect becomes_true(1h, () => mailed_subjects().size == sent)
    set_peer("smtp", :status(451))
    expect process.wait_for_exit(1h) == 3
    expect process.stderr().ends_with("--skip {sent}\n")

    set_peer("smtp", :ok)
    expect send("{arguments} --skip {sent}").exit_code == 0
    expect has_alarm_before_each_reset(mailed_subjects())
    expect mailed_subjects() == due
  })
}
