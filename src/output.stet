// Prints and mails the notices, for a run with --state or without.
part of main

fn print_message(message: Str) { Log.line("cfm-mailer: {system.unquoted_line(message)}") }

fn output_line(notice: Notice) -> Text { "{notice.time} {notice.summary()}" }

fn required_address(option: Str, given: Text?) -> smtp.Address {
  text = given else fail Failure.bad_setting("{option} is required, except with --dry-run")
  smtp.Address.parse(text) else fail Failure.bad_setting("{option} has to be one e-mail address")
}

fn open_outbox(options: Options) -> RelayOutbox {
  to = required_address("--to", options.to)
  from = required_address("--from", options.from)
  RelayOutbox.new(from, to, uses_tls: not options.no_tls, signs_in: options.login) catch e {
    fail Failure.bad_setting(e.message)
  }
}

spec fn all_were_accepted() -> Bool {
  every Outbox.send(_) returned answer { answer is :accepted }
}

// Returns false if the line couldn't be printed. After `| head`, Console.print would end the run
// without a word, with mail still to send.
fn print_sent(notice: Notice) -> Bool {
  io.write_stdout("{output_line(notice)}\n") catch _ { return false }
  true
}

fn describe_stop(stopped: mailing.Stopped, skip: Size, total: Size) -> Text {
  outcome = if stopped.may_have_arrived { "may not have been sent" } else { "wasn't sent" }
  "mail {skip + stopped.sent + 1} of {total} {outcome}: {stopped.why}"
}
