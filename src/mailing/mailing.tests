import cfm { NoticeKind }

type WorkingOutbox {}

WorkingOutbox is Outbox {
  fn send(self, _notice: Notice) -> Outbox.send { :accepted }
}

with Outbox = WorkingOutbox {}

fn notice(point: Str, kind: NoticeKind) -> Notice {
  Notice { point, kind, time: Moment.epoch(), since: Moment.epoch() }
}

const day: List<Notice> = [
  notice("east", :alarm(:lost_checks)),
  notice("west", :alarm(:mac_status)),
  notice("east", :reset),
]

test "each notice is mailed once, in order" {
  var reported = List<Notice>()
  send_all(day, sent => reported.push(sent))
  expect Outbox.send.calls.map(call => call.args.notice) == day
  expect reported == day
}

test "nothing is mailed after a mail that was refused" {
  Outbox.send.answer_next(:accepted)
  Outbox.send.answer_next(:not_sent("full"))
  var reported = List<Notice>()
  expect send_all(day, sent => reported.push(sent)) fails Stopped {
    sent: 1,
    why: "full",
    may_have_arrived: false,
  }

  expect Outbox.send.calls.size == 2
  expect reported == day[..1]
}

test "a mail that isn't confirmed doesn't count as sent" {
  Outbox.send.answer_next(each(:unconfirmed("no reply"), :timed_out, :canceled, :malformed))
  expect send_all(day, _ => {}) fails Stopped { sent: 0, may_have_arrived: true, .. }
  expect Outbox.send.calls.size == 1
}
