// The real outbox, which hands each mail to an SMTP relay.
pub module

import cfm { Notice }
import smtp
import tasks
import server/mail
import ./mailing { Outbox }
import ./message

pub unique type RelayOutbox { session: mail.Session, from: smtp.Address, to: smtp.Address }

// These stand in for the mail library's messages, which are worded for a programmer.
pub table SettingProblem | message: Str {
  no_relay               | "set SMTP to the mail relay's HOST:PORT"
  no_local_relay         | "with --no-tls, set SMTP to the HOST:PORT of a relay on this machine"
  bad_login              | "--login needs TLS, and SMTP_LOGIN set to USER:PASSWORD@HOST with the relay's host"
}

// Reads the relay's address from SMTP, and its login from SMTP_LOGIN if `signs_in`. It doesn't
// connect until there's a mail to send.
pub fn RelayOutbox.new(
  from: smtp.Address,
  to: smtp.Address,
  uses_tls: Bool,
  signs_in: Bool,
) -> RelayOutbox {
  var relay = find_relay(uses_tls)
  if signs_in {
    relay = relay.with_login_from_env("SMTP_LOGIN") catch _ { fail SettingProblem.bad_login }
  }

  RelayOutbox { session: mail.new_session(relay, mail.Options {}), from, to }
}

// With SMTP=log, an outbox only prints each mail, and yet reports it as accepted.
pub fn only_prints() -> Bool { Env.get("SMTP") is some(relay) and relay == "log" }

fn find_relay(uses_tls: Bool) -> mail.Relay {
  if uses_tls {
    return mail.relay("SMTP") catch _ { fail SettingProblem.no_relay }
  }

  mail.relay_plain("SMTP") catch _ { fail SettingProblem.no_local_relay }
}

pub fn RelayOutbox.close(edit self) { @session.close() }

pub RelayOutbox is Outbox {
  fn send(edit self, notice: Notice) -> Outbox.send {
    match @session.send(message.compose(notice, @from, @to)) {
      :accepted(_) => :accepted
      :rejected(receipt) | :retry(receipt) => :not_sent(explain(receipt))
      :outcome_unknown(receipt) => :unconfirmed(explain(receipt))
      :partly_accepted(_) => panic("a mail with one recipient was partly accepted")
    }
  }
}

fn explain(receipt: mail.Receipt) -> Text {
  if receipt.code == 0 and tasks.is_canceled() { return "sending was interrupted" }
  if receipt.connect_error is some(why) { return "couldn't connect to the relay: {why}" }

  // The relay answered our hello, and it was we who gave up.
  if receipt.stage is :hello and receipt.code == 250 {
    return "the relay doesn't offer STARTTLS, or a sign-in that --login can use"
  }

  answer = if receipt.code == 0 { "gave no valid answer" } else { "answered {receipt.code}" }
  detail = if receipt.message.is_empty() { "" } else { ": {receipt.message}" }
  "the relay {answer} at the {receipt.stage.name.replace("_", "-")} step{detail}"
}
