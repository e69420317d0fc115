// The command line.
part of main

type PointName = Text
  where parsing.is_point_name(it), "has to be a point's name: one word that can be printed"

// Replays continuity-check logs, and mails each fault alarm and reset through the relay whose
// HOST:PORT is in the environment variable SMTP.
data Options {
  logs: List<cli.FileOrDash>,  // the logs to replay together, or - for standard input
  to: Text?,  // the operations list
  from: Text?,  // the sender
  dry_run: Bool,  // print the alarms and resets, and mail nothing
  alarm_time: Timer = 2.5s,  // how long a defect has to last before it alarms
  reset_time: Timer = 10s,  // how long every defect has to stay clear before a reset
  lowest_priority: Priority = 1,  // defects below this priority never alarm
  mute: List<PointName>,  // leave out this point's alarms, in this run alone
  until: parsing.GivenTime?,  // end the replay at this time, and not at the present
  skip: Size?,  // leave out the first N mails, which an earlier run sent
  state: cli.File?,  // go on from the earlier runs that named this file
  mark_sent: Bool,  // with --state, print the mails and count them as sent, and mail nothing
  status: Bool,  // with --state and no logs, print the alarms that stand
  login: Bool,  // sign in to the relay with SMTP_LOGIN, which holds USER:PASSWORD@HOST
  no_tls: Bool,  // don't use TLS, for a relay on this machine
}
  where status or logs.size > 0, "too few arguments for LOG...: expected at least 1",
    not status or logs.is_empty(), "--status takes no logs",
    not status or mute.is_empty(), "--mute can't be used with --status",
    state is none or skip is none, "--skip can't be used with --state",
    state is not none or not (mark_sent or status), "--mark-sent and --status need --state",
    not (mark_sent and status) and not (dry_run and (mark_sent or status)),
    "give only one of --dry-run, --mark-sent and --status"

Options is cli.Cli {
  logs as "LOG",
  to as "--to ADDRESS",
  from as "--from ADDRESS",
  dry_run as "-n --dry-run",
  lowest_priority as "--lowest-priority N",
  mute as "--mute POINT",
  skip as "--skip N",
  state as "--state FILE",
  until as "--until TIME"
}

// `cli.read` keeps a repeated option's last value. It can only refuse that for every option, and
// with a List, --help would say that the option can be repeated.
fn refuse_repeat(option: Str) {
  var count = 0
  for argument in Env.args() {
    if argument == "--" { break }

    // This can't be another option's value, which would have had to be joined to its name.
    if argument.cut('=').0 == option { count += 1 }
  }

  if count > 1 { fail Failure.bad_setting("{option} can only be given once") }
}

spec fn is_muted(options: Options, point: Str) -> Bool {
  any name in options.mute { name == point }
}

// Whether a replay with these settings and this end is the one that the options ask for.
spec fn follows_options(options: Options, settings: Settings, end: Moment) -> Bool {
  settings.alarm_time == options.alarm_time
    and settings.reset_time == options.reset_time
    and settings.lowest_priority == options.lowest_priority
    and (every point: Text { settings.muted.has(point) == is_muted(options, point) })
    and (options.until?.moment == end or (options.until is none and Clock.now() returned end))
}
