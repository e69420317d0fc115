# CFM Fault Alarm Mailer

Replays continuity-check logs through a fault notification state machine, one for each maintenance
point. It mails an alarm when a defect has lasted the alarm time, another for each defect of higher
priority that does, and a reset once every defect has stayed clear for the reset time. NOTES.md has
the finer rules.

## Running it
Build it with `stet release -o out/cfm-mailer`, and keep the files in out/ together. A dry run prints
what would be mailed:

    $ out/cfm-mailer --dry-run examples/day.log
    2026-01-05T08:00:02.500Z ALARM oslo-bergen/12: lost-checks (priority 3)
    2026-01-05T08:01:02.500Z ALARM oslo-bergen/12: cross-connection (priority 5)
    2026-01-05T08:05:14.000Z RESET oslo-bergen/12: all defects clear

To mail it, set SMTP to your relay's HOST:PORT. Each line is then printed once the relay has accepted
its mail. With `SMTP=log`, as here, the whole mails are shown and not sent:

    SMTP=log out/cfm-mailer --from cfm@example.net --to ops@example.net examples/day.log

| Option | What it does |
|-|-|
| `--alarm-time 2.5s` | How long a defect has to last before it alarms |
| `--reset-time 10s` | How long every defect has to stay clear before a reset |
| `--lowest-priority 1` | Defects below this priority never alarm |
| `--mute POINT` | Leaves out that point's alarms in this run, as described below |
| `--until TIME` | Ends the replay at that time, and ignores later lines. Without it, the replay ends at the present |
| `--skip N` | Leaves out the first N mails, which an earlier run with the same logs and options sent |
| `--state FILE` | Goes on from the earlier runs that named this file, as described below |
| `--login` | Signs in to the relay with SMTP_LOGIN, which holds `USER:PASSWORD@HOST` |
| `--no-tls` | For a relay on this machine. Any other needs TLS, and SSL_CERT_FILE can name your own certificate authority |

A second `--to` or `--state` is refused. Of any other option but `--mute`, the last value counts.

The first mail that isn't accepted stops the run, as does Ctrl-C, and the message says how to go on.
If it says that the mail "may not have been sent", going on can deliver that one twice.

Without `--state`, nothing is kept from one run to the next. Going on takes the `--skip` that the
message gives, replaying the same logs without it mails everything again, and a reset is only mailed if
the logs that are given also hold the fault that it ends.

It exits with 1 for a damaged log, 2 for a wrong option or setting, a log that can't be read or a state
file that can't be used, and 3 for a mail that wasn't accepted. Mailing or marking goes on if the lines
can't be printed, as after `| head`, and it then exits with 4 once every mail is sent. A dry run or
`--status` just stops there, with 141 for a closed pipe and otherwise 101.

Without `--until`, a line that's dated after the present is left out, with a warning. The run mails
what's due, and exits with 5. A later `--until` takes such lines in, but it also runs every point's
timers on to that time.

## Going on from one run to the next
Runs that name the same `--state FILE` go on from one another, and a missing file starts every point
clear. Each point keeps its raised defects, its timers and its standing alarm, so a fault that runs past
midnight gets its reset. Each run applies its own alarm time, reset time and lowest priority.

    out/cfm-mailer --state cfm.state --mark-sent --until 2026-01-06T00:00:00Z mon.log
    out/cfm-mailer --state cfm.state --from cfm@example.net --to ops@example.net tue.log
    out/cfm-mailer --state cfm.state --status

**A point's logs must be given oldest first.** They may repeat, overlap or grow, because a line is
passed over if it's dated before the latest that earlier runs took for its point, or if it was already
taken at that very time. Standard error says how many were passed over.

Without `--until`, a run's timers go on to the present, and its mails stand whatever the next log says.
So if later lines are still to come, end the run where its log ends. Lines after the end are left for a
later run.

Mails that weren't accepted wait in the file. Run again, with any logs and no `--skip`, and they go
first. That holds after a kill too, and only the mail that was being sent may go twice.

| With `--state` | What it does |
|-|-|
| `--dry-run` | Prints what would be mailed, waiting mails first, and doesn't create or change the file |
| `--mark-sent` | Prints and saves as a mailing run would, but counts every mail as sent, including those that are waiting. It's for logs that were already mailed, and needs no relay or addresses |
| `--status` | Takes no logs. Prints the alarm of each point whose last sent notice is one, by name, and then `waiting: N` if mails are waiting |

These are refused with 2, mail nothing and leave the state as it was, or missing if it was missing:
- A file that's damaged, empty, another program's or unreadable, or that's missing for `--status`.
- A file that can't be saved. Both it and its folder have to be writable. If the disk won't even let
  the save be undone, the message says that "the state may have changed", so look at `--status`. If it
  fails once mail has gone, mailing stops, and the mail that couldn't be recorded may go twice.
- Mailing or marking while another run is doing either with that file.
- Mailing with `SMTP=log`, which sends nothing. Use `--dry-run` to try things out.
- `--state` with `--skip`, or with an `--until` after the present.
- `--mark-sent` or `--status` without `--state`, together, or with `--dry-run`.

The file is saved once in a run, and each mail then adds one byte's write and a sync. Ten thousand
points and mails take about two seconds with a relay on the same machine, if the disk syncs quickly.

## Muting a point that's being worked on
Give `--mute POINT` once for each point, with its exact name, or `--mute=POINT` if that starts with a
dash. Its alarms aren't mailed, printed, counted by `--skip` or shown by `--status`, whatever their
priority, and they get no reset. Its lines are still read and checked, and `--state` takes them.

    out/cfm-mailer --dry-run --mute oslo-bergen/12 examples/day.log

Muting is for that run alone. With `--state`:
- Mails that an earlier run left waiting still go.
- An alarm from before the muting still gets its reset when the link is clean, even in a muted run.
- A defect that's still raised is alarmed by the next run that doesn't mute its point. So keep muting a
  point until a run has taken the lines that clear it.

If a name is in neither the logs nor the state file, standard error says `unknown point` and the name,
and the run goes on. A name that no point could have, such as an empty one or one with a space, is
refused with 2, and so is `--mute` with `--status`.

## The logs
Each line has a time with its zone (RFC 3339), a maintenance point, a defect, and `raised` or
`cleared`, with spaces or tabs between them. Blank lines and lines that start with `#` are skipped.
Lines end with LF or CR LF.

    2026-01-05T08:00:00Z oslo-bergen/12 lost-checks raised

| Defect | Priority | Meaning |
|-|-|-|
| `remote-defect` | 1 | The far end reports a defect |
| `mac-status` | 2 | A port or an interface at the far end is down |
| `lost-checks` | 3 | Continuity checks aren't arriving |
| `errored-checks` | 4 | Invalid continuity checks are arriving |
| `cross-connection` | 5 | Continuity checks are arriving from another service |

Give any number of logs, or `-` for standard input. Their lines are replayed together in order of
time. They're held in memory, and a million lines take about 150 MB and under a second.

The logs of a run may overlap, with or without `--state`. A log's lines for one point and one time are a
copy if another single log has them all in the same order, though perhaps among others. Copies are left
out silently, and of identical ones, the first log's count.

**A log that's split between lines of one time can look like a copy,** and its lines of that time are
then lost. If one part ends with `raised` and `cleared`, and the next starts with `raised` at that same
time, the defect is taken to be clear. So join such logs first, as with `cat`.

## Limits to know about
- The present is read after the last log, so a live log that was read earlier can be out of date by
  then and give a false alarm, unless `--until` sets the end.
- NUL bytes in a comment, as a power cut can leave, hide a line that follows them with no line feed in
  between, and nothing reports it.

With `--state`:
- A mail that the relay always refuses holds up all the others, even if its point is muted, and the
  only way past it is `--mark-sent`, which drops them too.
- A muted run can mail the reset of an earlier alarm though the link has since failed again, and
  `--status` then shows nothing for it until a run that doesn't mute it.
- Muting a fault that has ended can't be undone, because its lines have been taken.
- Lines that come late, or after one from a clock that was ahead, are reported only as passed over, just
  like a harmless repeat.
- A hard link to the state file goes stale at the next save, so use a symbolic link.
- A mistyped file name starts every point clear, with no warning.

## What's proved, and what's tested
Proved of copies: given each log's lines for one point and one time, exactly those that the rule above
calls a copy are found to be one. Gathering those lines, and removing the copies, is only tested. The
rest of this section is about the lines that remain.

Proved of a replay without `--state`, for any parsed lines in any order, any number of points, and any
timers, including 0:
- Each point is judged by its own lines alone, up to the end of the replay. They're taken in order of
  time, and as given if they have the same time.
- A point gets exactly the alarms and resets (its *notices*) that its lines call for, each at its exact
  time. What they call for is defined in src/machine/due.stet. The next four rules are proved
  separately, as a check on that definition.
- An alarm is for a defect of at least the lowest priority. It comes exactly the alarm time after a line
  raised that defect, which was present in between.
- Between two resets, each alarm has a higher priority than the one before.
- Among a point's notices, a reset comes only straight after an alarm. It comes exactly the reset time
  after a line that left the link clean, with no defect present in between.
- Nothing is late. Once a defect of at least the lowest priority has lasted the alarm time, an alarm of
  its priority or higher stands, unless its point is muted. Once a link has been clean for the reset
  time, no alarm stands.
- A muted point gets no alarm or reset, and muting it doesn't change another point's notices.
- The notices are in order of time, and then of the point's name. A reset never gets ahead of its alarm.

Proved of the mailing without `--state`:
- The mails are that replay's notices, less the first `--skip`. The replay uses the options' timers,
  lowest priority, muted points and `--until`.
- They go in order, each once, and none goes after one that wasn't accepted.
- Without `--until`, the replay ends at this machine's present time, and no notice is dated after it.
- Except in a dry run, a run succeeds only if all its mails were accepted. A run that fails doesn't exit
  with 0.
- Nothing is mailed in a dry run, or if a line was found to be damaged or a log to be unreadable.

Proved of a replay with `--state`, for any state and options that it's given. That it's given the file's
state and this run's options, and that the points' new state is what's saved, is only tested.
- Each point goes on from its own state, whether or not it has lines, and a new one starts clear. It
  gets exactly the notices that its timers and its new lines call for, and none is dated after the
  present. Which lines are new is defined in src/machine/bookmarks.stet.
- The rules above on when an alarm, a higher alarm and a reset may come still hold, with the saved
  timers and standing alarm in place of the earlier lines. So a point's first notice is a reset only if
  an alarm was standing.
- A muted point gets no new alarm, and muting it doesn't change another point's notices.
- Several runs give a point the same notices as one replay of the lines that they took as new. For that,
  they need the same settings and muting, and none may end later than the next run's end or that
  point's next new line.
- The new notices come after the waiting mails, in order of time and then of the point's name.

Proved of the mailing with `--state`:
- All the mails are handed to the code that saves the file before any is sent.
- They go in order, each once, and only after all those before were accepted and recorded. Only a mail
  that was accepted is recorded, and a mailing run succeeds only if all were.
- Nothing is saved or mailed by `--dry-run` or `--status`, or if a line was found to be damaged or a log
  to be unreadable. `--mark-sent` mails nothing.

The proofs start at the parsed lines, options and state. They stop where a mail is handed to the SMTP
code, or the state to the code that saves it, and they believe what that code reports. They say nothing
of a run that's killed or runs out of memory. They also believe `--mark-sent` and `--skip`, so changing
`--mute` while you go on with `--skip` can lose or repeat another point's mail.

Only tested:
- Parsing, noticing that a log can't be read, and that every line but the copies reaches the replay.
- That a log with copies of its stretches gives the same mail as that log alone.
- The defects' names and priorities, reading the options, and their defaults. That includes a leap second
  in `--until`, and refusing a second `--to` or `--state`.
- Which names `--mute` refuses, and which it reports as unknown.
- What's printed, the warning about lines that are dated after the present, which exit code a failure
  has, and the `--skip` that a failed or interrupted run suggests.
- That an alarm's mail reaches the relay before its reset's, across a failed run and a second one.
- That the next run reads the state that this one left, through kills, power cuts, a failing disk and
  runs at the same time, and that a damaged file is refused.
- That a save which fails is undone, or else says so, and that mailing with `SMTP=log` is refused.
- Counting the lines that were taken at a point's latest time, which keeps a repeated run from mailing
  again.
- What `--mark-sent` saves, which alarms `--status` shows, and refusing options that don't go together.
- The mails' wording, and SMTP, TLS and sign-in, which are tried against a relay on the loopback
  address.

The replay is also tested against a model that counts the seconds, in one run and across several. The
tests of a failing sync in the built program need strace, and are skipped without it.

The code is in four layers, src/parsing, src/machine, src/mailing and src/storing, which share only
src/cfm.
