// The command: it reads the logs, replays them, and mails each alarm and reset. This file
// chooses the kind of run, and turns how it ended into an exit code.
part options, input, output, without_state, with_state

import cfm { Entry, Notice, PointState, Priority, Timer }
import cli
import io
import machine { Settings }
import mailing { Outbox }
import parsing
import smtp
import sockets
import storing { State }
import system
import machine/copies
import mailing/relay { RelayOutbox }
import storing/state_file

// The ways that a run can succeed.
table Outcome           | exit_code: u8 {
  complete              | 0
  left_out_future_lines | 5
}

// The ways that a run can fail. Each one holds the message for the user.
type Failure =
  | damaged_log(Text)
  | unreadable_log(Text)
  | bad_setting(Text)
  | bad_state(Text)
  | mail_failed(Text)
  | output_lost(Text)

fn run(options: Options) -> Outcome {
  claim before run_without_state(given) { identical(given, options) and options.state is none }
  claim before run_with_state(given, _) { identical(given, options) and options.state is not none }
  claim run_without_state.calls.size + run_with_state.calls.size <= 1
  claim if succeeds { run_without_state returned _ or run_with_state returned _ }
  claim never uses network except [run_without_state, run_with_state]

  refuse_repeat("--to")
  refuse_repeat("--state")

  file = options.state else return run_without_state(options)
  run_with_state(options, file)
}

fn report_error(exit_code: u8, message: Str) -> u8 {
  print_message(message)
  exit_code
}

fn main() -> u8 {
  // Apart from --help and the like, it only exits with 0 after a run that succeeded.
  claim if result == 0 { run never failed and (run returned _ or cli.read failed _) }

  options = cli.read<Options>("cfm-mailer") catch e { return cli.report(e) }
  outcome = run(options) catch failure {
    return match failure {
      :damaged_log(message) => report_error(1, message)
      :unreadable_log(message) | :bad_setting(message) | :bad_state(message) =>
        report_error(2, message)
      :mail_failed(message) => report_error(3, message)
      :output_lost(message) => report_error(4, message)
    }
  }

  outcome.exit_code
}
