// The command: it reads the logs, replays them, and prints each alarm and reset.
import cfm { Entry, Notice, Priority }
import cli
import io
import machine
import parsing
import system
import machine/generator { Rules, Timer }

// Replays continuity-check logs, and prints each fault alarm and reset.
data Options {
  logs: Logs,                     // the logs to replay together, or - for standard input
  alarm_time: Timer = 2.5s,       // how long a defect has to last before it alarms
  reset_time: Timer = 10s,        // how long every defect has to stay clear before a reset
  lowest_priority: Priority = 1,  // defects below this priority never alarm
  until: Moment?,                 // end the replay at this time, and not at the present
}

type Logs = List<cli.FileOrDash> where it.size > 0

Options is cli.Cli {
  logs as "LOG", lowest_priority as "--lowest-priority N", until as "--until TIME"
}

// The ways that a run can fail. Each one holds the message for the user.
type Failure = damaged_log(Text) | unreadable_log(Text)

fn read_log(log: cli.FileOrDash, edit entries: List<Entry>) {
  var line_number = 0
  io.reader_or_stdin(log.path()).each_line(line => {
    line_number += 1
    if parsing.parse_line(line) is some(entry) { entries.push(entry) }
  }) catch e {
    fail match e {
      parsing.Problem(problem) =>
        Failure.damaged_log("{log.text()}:{line_number}: {problem.message()}")
      io.Error(reason) => Failure.unreadable_log("{reason}")
    }
  }
}

// A log has a line for every change, so a defect that it leaves raised has lasted until now. The
// clock that wrote the log may be ahead of ours, and its lines still count.
fn default_end(entries: [Entry], now: Moment) -> Moment {
  var end = now
  for entry in entries { end = max(end, entry.change.time) }
  end
}

fn replay_logs(options: Options) -> List<Notice> {
  var entries = List<Entry>()
  for log in options.logs { read_log(log, edit entries) }

  rules = Rules {
    alarm_time: options.alarm_time,
    reset_time: options.reset_time,
    lowest_priority: options.lowest_priority,
  }

  machine.replay(entries, rules, options.until else default_end(entries, Clock.now()))
}

fn print_notice(notice: Notice) { Console.print("{notice.time} {notice.summary()}") }

fn run(options: Options) {
  for notice in replay_logs(options) { print_notice(notice) }
}

fn report_error(exit_code: u8, message: Str) -> u8 {
  io.report(exit_code, "cfm-mailer: {system.unquoted_line(message)}")
}

fn main() -> u8 {
  options = cli.read<Options>("cfm-mailer") catch e { return cli.report(e) }
  run(options) catch failure {
    return match failure {
      :damaged_log(message) => report_error(1, message)
      :unreadable_log(message) => report_error(2, message)
    }
  }

  0
}
