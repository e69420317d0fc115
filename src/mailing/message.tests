fn address(text: Str) -> smtp.Address { smtp.Address.parse(text) else panic("a bad address") }

fn mail_for(notice: Notice) -> smtp.Mail {
  compose(notice, address("cfm@example.net"), address("ops@example.net"))
}

const alarm = Notice {
  point: "east",
  kind: :alarm(:lost_checks),
  time: Moment.from_ms(2500),
  since: Moment.epoch(),
}

test "an alarm names the point, the defect and the times" {
  mail = mail_for(alarm)
  expect mail.sender.address.as_str() == "cfm@example.net"
  expect mail.to.map(each => "{each.address.as_str()}") == ["ops@example.net"]
  expect mail.subject == "ALARM east: lost-checks (priority 3)"
  expect mail.text.lines() == [
    "Fault alarm at east: continuity checks aren't arriving.",
    "",
    "Defect:   lost-checks",
    "Priority: 3",
    "Raised:   1970-01-01T00:00:00.000Z",
    "Alarmed:  1970-01-01T00:00:02.500Z",
  ]
}

test "an alarm says what its defect means" {
  openings = cfm.Defect.all.map(defect => {
    "{mail_for(Notice { ..alarm, kind: :alarm(defect) }).text.lines()[0]}"
  })

  expect openings == [
    "Fault alarm at east: the far end reports a defect.",
    "Fault alarm at east: a port or an interface at the far end is down.",
    "Fault alarm at east: continuity checks aren't arriving.",
    "Fault alarm at east: invalid continuity checks are arriving.",
    "Fault alarm at east: continuity checks are arriving from another service.",
  ]
}

test "a reset names the point and the times" {
  mail = mail_for(Notice { ..alarm, kind: :reset })
  expect mail.subject == "RESET east: all defects clear"
  expect mail.text.lines() == [
    "The fault alarm at east is reset: every defect has stayed clear.",
    "",
    "Clear since: 1970-01-01T00:00:00.000Z",
    "Reset:       1970-01-01T00:00:02.500Z",
  ]
}

test "any name that a log can give makes a valid mail" {
  mail_for(Notice { ..alarm, point: each("tromsø/7", "=?utf-8?q?x?=", ".", "x".repeat(5000)) })
    .validate()
}
