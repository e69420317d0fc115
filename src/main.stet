// The command: it reads the logs, replays them, and mails each alarm and reset.
part with_state

import cfm { Entry, Notice, PointState, Priority }
import cli
import io
import machine
import mailing { Outbox }
import parsing
import smtp
import sockets
import storing { State }
import system
import machine/copies
import machine/generator { Rules, Timer }
import mailing/relay { RelayOutbox }
import storing/state_file

type PointName = Text
  where parsing.is_point_name(it), "has to be a point's name: one word that can be printed"

// Replays continuity-check logs, and mails each fault alarm and reset through the relay whose
// HOST:PORT is in the environment variable SMTP.
data Options {
  logs: List<cli.FileOrDash>,  // the logs to replay together, or - for standard input
  to: Text?,  // the operations list
  from: Text?,  // the sender
  dry_run: Bool,  // print the alarms and resets, and mail nothing
  alarm_time: Timer = 2.5s,  // how long a defect has to last before it alarms
  reset_time: Timer = 10s,  // how long every defect has to stay clear before a reset
  lowest_priority: Priority = 1,  // defects below this priority never alarm
  mute: List<PointName>,  // leave out this point's alarms, in this run alone
  until: parsing.GivenTime?,  // end the replay at this time, and not at the present
  skip: Size?,  // leave out the first N mails, which an earlier run sent
  state: cli.File?,  // go on from the earlier runs that named this file
  mark_sent: Bool,  // with --state, print the mails and count them as sent, and mail nothing
  status: Bool,  // with --state and no logs, print the alarms that stand
  login: Bool,  // sign in to the relay with SMTP_LOGIN, which holds USER:PASSWORD@HOST
  no_tls: Bool,  // don't use TLS, for a relay on this machine
}
  where status or logs.size > 0, "too few arguments for LOG...: expected at least 1",
    not status or logs.is_empty(), "--status takes no logs",
    not status or mute.is_empty(), "--mute can't be used with --status",
    state is none or skip is none, "--skip can't be used with --state",
    state is not none or not (mark_sent or status), "--mark-sent and --status need --state",
    not (mark_sent and status) and not (dry_run and (mark_sent or status)),
    "give only one of --dry-run, --mark-sent and --status"

Options is cli.Cli {
  logs as "LOG",
  to as "--to ADDRESS",
  from as "--from ADDRESS",
  dry_run as "-n --dry-run",
  lowest_priority as "--lowest-priority N",
  mute as "--mute POINT",
  skip as "--skip N",
  state as "--state FILE",
  until as "--until TIME"
}

// The ways that a run can fail. Each one holds the message for the user.
type Failure =
  | damaged_log(Text)
  | unreadable_log(Text)
  | bad_setting(Text)
  | bad_state(Text)
  | mail_failed(Text)
  | output_lost(Text)

fn read_log(log: cli.FileOrDash, edit entries: List<Entry>) {
  var line_number = 0
  io.reader_or_stdin(log.path()).each_line(line => {
    line_number += 1
    if parsing.parse_line(line) is some(entry) { entries.push(entry) }
  }) catch e {
    fail match e {
      parsing.Problem(problem) =>
        Failure.damaged_log("{log.text()}:{line_number}: {problem.message()}")
      io.Error(reason) => Failure.unreadable_log("{reason}")
    }
  }
}

// Warns of the lines that are dated after `now`, and returns whether there are any.
fn warn_of_future_lines(entries: [Entry], now: Moment) -> Bool {
  count = entries.count(entry => entry.change.time > now)
  first = entries.first_where(entry => entry.change.time > now) else return false
  print_message(
    "left out {count.with_noun("line", "lines")} dated after the present. "
      + "Check the clock of {first.point}, which wrote {first.change.time}"
  )
  true
}

// What the state machine is given.
data Input {
  entries: List<Entry>,
  rules: Rules,
  end: Moment,
  muted: Set<Text>,
  has_future_lines: Bool,
}

fn read_input(options: Options) -> Input {
  var entries = List<Entry>(), log_numbers = List<Size>()
  for number, log in options.logs {
    read_log(log, edit entries)
    log_numbers.grow_to(entries.size, number)
  }

  copies.leave_out(edit entries, log_numbers)

  rules = Rules {
    alarm_time: options.alarm_time,
    reset_time: options.reset_time,
    lowest_priority: options.lowest_priority,
  }

  // A log has a line for every change, so a defect that it leaves raised has lasted until now.
  end = options.until?.moment else Clock.now()
  has_future_lines = options.until is none and warn_of_future_lines(entries, end)
  Input { entries, rules, end, muted: Set.of(options.mute), has_future_lines }
}

// Warns of each muted name that's in neither the logs nor the `saved` points.
fn warn_of_unknown_points(input: Input, saved: Map<Text, PointState> = Map()) {
  if input.muted.is_empty() { return }

  var logged = Set<Text>()
  for entry in input.entries {
    if input.muted.has(entry.point) { logged.add(entry.point) }
  }

  for name in input.muted {
    if not logged.has(name) and not saved.has(name) {
      print_message("--mute names an unknown point: {name}")
    }
  }
}

spec fn is_muted(options: Options, point: Str) -> Bool {
  any name in options.mute { name == point }
}

data Replay { notices: List<Notice>, has_future_lines: Bool }

fn replay_logs(options: Options) -> Replay {
  // The notices are the state machine's, under the rules that the options give.
  claim if succeeds {
    any machine.replay(_, _, _, _) returned notices { notices == result.notices }
  }

  claim before machine.replay(_, given, end, muted) {
    given.alarm_time == options.alarm_time
      and given.reset_time == options.reset_time
      and given.lowest_priority == options.lowest_priority
      and (every point: Text { muted.has(point) == is_muted(options, point) })
      and (options.until?.moment == end or (options.until is none and Clock.now() returned end))
  }

  // Nobody hears of a muted point.
  claim if succeeds {
    every notice in result.notices { not is_muted(options, notice.point) }
  }

  // Unless the engineer sets the end, nobody is told of a time that hasn't come.
  claim if succeeds and options.until is none {
    any Clock.now() returned now {
      every notice in result.notices { notice.time <= now }
    }
  }

  input = read_input(options)
  warn_of_unknown_points(input)
  notices = machine.replay(input.entries, input.rules, input.end, input.muted)
  Replay { notices, has_future_lines: input.has_future_lines }
}

fn output_line(notice: Notice) -> Text { "{notice.time} {notice.summary()}" }

fn required_address(option: Str, given: Text?) -> smtp.Address {
  text = given else fail Failure.bad_setting("{option} is required, except with --dry-run")
  smtp.Address.parse(text) else fail Failure.bad_setting("{option} has to be one e-mail address")
}

fn open_outbox(options: Options) -> RelayOutbox {
  to = required_address("--to", options.to)
  from = required_address("--from", options.from)
  RelayOutbox.new(from, to, uses_tls: not options.no_tls, signs_in: options.login) catch e {
    fail Failure.bad_setting(e.message)
  }
}

// Returns the notices that are left after the first `skip`.
fn unsent(notices: [Notice], skip: Size) -> [Notice] {
  if skip > notices.size {
    fail Failure.bad_setting(
      "--skip is {skip}, but these logs give {notices.size.with_noun("mail", "mails")}"
    )
  }

  notices[skip..]
}

spec fn all_were_accepted() -> Bool {
  every Outbox.send(_) returned answer { answer is :accepted }
}

// Returns false if the line couldn't be printed. After `| head`, Console.print would end the run
// without a word, with mail still to send.
fn print_sent(notice: Notice) -> Bool {
  io.write_stdout("{output_line(notice)}\n") catch _ { return false }
  true
}

fn describe_stop(stopped: mailing.Stopped, skip: Size, total: Size) -> Text {
  outcome = if stopped.may_have_arrived { "may not have been sent" } else { "wasn't sent" }
  "mail {skip + stopped.sent + 1} of {total} {outcome}: {stopped.why}"
}

fn mail_notices(notices: [Notice], skip: Size) {
  // The notices after the skipped ones go out in order, each only if all before it were accepted.
  claim before Outbox.send(notice) {
    all_were_accepted() and notices.get(skip + Outbox.send.calls.size) == notice
  }

  claim if succeeds or fails Failure(:output_lost(_)) {
    all_were_accepted() and skip + Outbox.send.calls.size == notices.size
  }

  var is_output_lost = false
  mailing.send_all(unsent(notices, skip), notice => {
    if not print_sent(notice) { is_output_lost = true }
  }) catch mailing.Stopped(stopped) {
    sent = skip + stopped.sent
    problem = describe_stop(stopped, skip, notices.size)
    fail Failure.mail_failed("{problem}. To go on from that mail, run again with --skip {sent}")
  }

  if is_output_lost {
    fail Failure.output_lost("every mail was sent, but not all could be printed")
  }
}

fn run_without_state(options: Options) -> Replay {
  claim if options.dry_run { mail_notices never called }

  // Nothing is mailed until every log has been read to its end without a fault.
  claim before mail_notices(_, _) {
    replay_logs returned _ and read_log never failed and parsing.parse_line never failed
  }

  // What's mailed is the whole replay, once, and a failure to mail it isn't hidden.
  claim before mail_notices(notices, skip) {
    skip == (options.skip else 0) and any replay_logs(given) returned replayed {
      identical(given, options) and replayed.notices == notices
    }
  }

  claim mail_notices.calls.size <= 1
  claim if succeeds and not options.dry_run { mail_notices returned _ }

  claim never uses network except [mail_notices, RelayOutbox.close]

  skip = options.skip else 0
  if options.dry_run {
    replay = replay_logs(options)
    for notice in unsent(replay.notices, skip) { Console.print(output_line(notice)) }
    return replay
  }

  var outbox = open_outbox(options)
  replay = replay_logs(options)

  // A signal fails the mail that's being sent, so the run says how to go on before it ends.
  with Outbox = edit outbox {
    _ = sockets.until_signal([:int, :term, :hup], 5s, () => mail_notices(replay.notices, skip))
  }

  outbox.close()
  replay
}

// `cli.read` keeps a repeated option's last value. It can only refuse that for every option, and
// with a List, --help would say that the option can be repeated.
fn refuse_repeat(option: Str) {
  var count = 0
  for argument in Env.args() {
    if argument == "--" { break }

    // This can't be another option's value, which would have had to be joined to its name.
    if argument.cut('=').0 == option { count += 1 }
  }

  if count > 1 { fail Failure.bad_setting("{option} can only be given once") }
}

fn run(options: Options) -> Replay {
  claim before run_without_state(given) { identical(given, options) and options.state is none }
  claim before run_with_state(given, _) { identical(given, options) and options.state is not none }
  claim run_without_state.calls.size + run_with_state.calls.size <= 1
  claim if succeeds { run_without_state returned _ or run_with_state returned _ }
  claim never uses network except [run_without_state, run_with_state]

  refuse_repeat("--to")
  refuse_repeat("--state")

  file = options.state else return run_without_state(options)
  run_with_state(options, file.path()) catch e {
    fail match take e {
      Failure(failure) => failure
      storing.Problem(problem) =>
        Failure.bad_state("the state file {file.text()} {problem.message}")
      state_file.InUse(_) => Failure.bad_state("another run is using the state file {file.text()}")
      state_file.MayHaveChanged(save) => Failure.bad_state(
        "couldn't save the state file {save.cause}. That couldn't be undone, so the state may have changed"
      )
      io.Error(reason) => Failure.bad_state("couldn't read or save the state file {reason}")
    }
  }
}

fn print_message(message: Str) { Log.line("cfm-mailer: {system.unquoted_line(message)}") }

fn report_error(exit_code: u8, message: Str) -> u8 {
  print_message(message)
  exit_code
}

fn main() -> u8 {
  // Apart from --help and the like, it only exits with 0 after a run that succeeded.
  claim if result == 0 { run never failed and (run returned _ or cli.read failed _) }

  options = cli.read<Options>("cfm-mailer") catch e { return cli.report(e) }
  replay = run(options) catch failure {
    return match failure {
      :damaged_log(message) => report_error(1, message)
      :unreadable_log(message) | :bad_setting(message) | :bad_state(message) =>
        report_error(2, message)
      :mail_failed(message) => report_error(3, message)
      :output_lost(message) => report_error(4, message)
    }
  }

  if replay.has_future_lines { 5 } else { 0 }
}
