// Mails notices in order, and stops at the first that doesn't get through. Going on could tell the
// list of a reset whose alarm it never got.
pub module

import cfm { Notice }

// Where notices are mailed. `unconfirmed` means that the mail may or may not have been taken. The
// provider sets its own time limits.
pub port Outbox {
  send(notice: Notice) within forever -> accepted | not_sent(why: Text) | unconfirmed(why: Text)
}

// The first `sent` notices were accepted, and the next one failed.
pub data Stopped { sent: Size, why: Text, may_have_arrived: Bool }

// Calls `on_sent` with each notice once its mail has been accepted, and stops if that fails.
pub fn send_all<E>(notices: [Notice], on_sent: fn(Notice) fails E) fails Stopped | E {
  // The notices go out in order, each once, and only if all the earlier ones were accepted.
  claim before Outbox.send(notice) {
    notices.get(Outbox.send.calls.size) == notice
      and every Outbox.send(_) returned answer { answer is :accepted }
  }

  // It succeeds exactly when every notice was accepted, and otherwise says how many were. That's
  // unless `on_sent` fails.
  claim if succeeds or fails Stopped(_) {
    succeeds
      == (Outbox.send.calls.size == notices.size
        and every Outbox.send(_) returned answer { answer is :accepted })
  }

  claim if fails Stopped(stopped) { Outbox.send.calls.size == stopped.sent + 1 }

  for sent, notice in notices {
    match Outbox.send(notice) {
      :accepted => on_sent(notice)
      :not_sent(why) => fail Stopped { sent, why, may_have_arrived: false }
      :unconfirmed(why) => fail Stopped { sent, why, may_have_arrived: true }
      :timed_out | :canceled | :malformed => {
        fail Stopped { sent, why: "sending was interrupted", may_have_arrived: true }
      }
    }
  }
}
