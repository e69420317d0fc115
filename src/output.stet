// Prints and mails the notices, for a run with --state or without.
part of main

fn print_message(message: Str) { Log.line("cfm-mailer: {system.unquoted_line(message)}") }

fn output_line(notice: Notice) -> Text {
  // With room for a usual line, the text doesn't have to grow as it's written.
  var line = ""
  line.reserve(96)
  line.add("{notice.time} {notice.summary()}")
  line
}

fn print_notices(notices: [Notice]) {
  for notice in notices { Console.print(output_line(notice)) }
}

fn required_address(option: Str, given: Text?) -> smtp.Address {
  text = given else fail Failure.bad_setting("{option} is required, except with --dry-run")
  smtp.Address.parse(text) else fail Failure.bad_setting("{option} has to be one e-mail address")
}

fn open_outbox(options: Options) -> RelayOutbox {
  to = required_address("--to", options.to)
  from = required_address("--from", options.from)
  RelayOutbox.new(from, to, uses_tls: not options.no_tls, signs_in: options.login) catch e {
    fail Failure.bad_setting(e.message)
  }
}

// Returns the notices that are left after the first `skip`.
fn unsent(notices: [Notice], skip: Size) -> [Notice] {
  if skip > notices.size {
    fail Failure.bad_setting(
      "--skip is {skip}, but these logs give {notices.size.with_noun("mail", "mails")}"
    )
  }

  notices[skip..]
}

spec fn all_were_accepted() -> Bool {
  every Outbox.send(_) returned answer { answer is :accepted }
}

// Returns false if the line couldn't be printed. After `| head`, Console.print would end the run
// without a word, with mail still to send.
fn print_sent(notice: Notice) -> Bool {
  io.write_stdout("{output_line(notice)}\n") catch _ { return false }
  true
}

// Mails the notices after the first `skip`, and prints each once it's accepted. Both functions are
// given how many have gone by then: `record` after each mail, and `way_on` if one fails.
fn mail_and_print(
  notices: [Notice],
  skip: Size,
  record: fn(Int) fails Failure,
  way_on: fn(Int) -> Text,
) {
  var sent: Int = skip, is_output_lost = false

  // A signal fails the mail that's being sent, so the run says how to go on before it ends.
  _ = sockets.until_signal([:int, :term, :hup], 5s, () => {
    mailing.send_all(unsent(notices, skip), notice => {
      sent += 1

      // This comes first, since printing waits for as long as nobody reads the output.
      record(sent) catch failure {
        _ = print_sent(notice)
        fail failure
      }

      if not print_sent(notice) { is_output_lost = true }
    }) catch mailing.Stopped(stopped) {
      fate = if stopped.may_have_arrived { "may not have been sent" } else { "wasn't sent" }
      problem = "mail {sent + 1} of {notices.size} {fate}: {stopped.why}"
      fail Failure.mail_failed("{problem}. {way_on(sent)}")
    }

    if is_output_lost {
      fail Failure.output_lost("every mail was sent, but not all could be printed")
    }
  })
}
