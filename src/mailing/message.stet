// The wording of the alarm and reset mails.
import cfm { Notice }
import smtp

internal fn compose(notice: Notice, from: smtp.Address, to: smtp.Address) -> smtp.Mail {
  smtp.Mail {
    sender: smtp.Mailbox { name: "CFM fault alarms", address: from },
    to: [smtp.Mailbox { name: "", address: to }],
    subject: notice.summary(),
    text: body(notice),
    // This keeps out-of-office replies from coming back (RFC 3834).
    headers: [smtp.Header { name: "Auto-Submitted", value: "auto-generated" }],
  }
}

// The mail's own date is when the logs were replayed, so the body gives the times from the logs.
fn body(notice: Notice) -> Text {
  match notice.kind {
    :alarm(defect) => """
      Fault alarm at {notice.point}: {defect.meaning}.

      Defect:   {defect.label}
      Priority: {defect.priority}
      Raised:   {notice.since}
      Alarmed:  {notice.time}

      """
    :reset => """
      The fault alarm at {notice.point} is reset: every defect has stayed clear.

      Clear since: {notice.since}
      Reset:       {notice.time}

      """
  }
}
