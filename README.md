# CFM Fault Alarm Mailer

This command tells an operations list when a carrier's link has failed, and when it's clean again. It
replays continuity-check logs, in which each link's maintenance points raise and clear defects, through
a fault notification state machine.

It mails an alarm when a defect has lasted the alarm time, and another for each defect of higher
priority that does. It mails a reset once every defect has stayed clear for the reset time. NOTES.md
has the finer rules.

## Replaying a log
Build it with `stet release -o out/cfm-mailer`, and keep the files in out/ together. Here's a log:

    $ cat examples/day.log
    # A fault that gets worse and is then repaired, and a blip on another link.
    2026-01-05T08:00:00Z oslo-bergen/12 lost-checks      raised
    2026-01-05T08:00:01Z oslo-bodø/3    mac-status       raised
    2026-01-05T08:00:02Z oslo-bodø/3    mac-status       cleared
    2026-01-05T08:01:00Z oslo-bergen/12 cross-connection raised
    2026-01-05T08:05:00Z oslo-bergen/12 cross-connection cleared
    2026-01-05T08:05:04Z oslo-bergen/12 lost-checks      cleared

A dry run prints what would be mailed. The blip is too short to alarm.

    $ out/cfm-mailer --dry-run examples/day.log
    2026-01-05T08:00:02.500Z ALARM oslo-bergen/12: lost-checks (priority 3)
    2026-01-05T08:01:02.500Z ALARM oslo-bergen/12: cross-connection (priority 5)
    2026-01-05T08:05:14.000Z RESET oslo-bergen/12: all defects clear

To mail it, give both addresses and set SMTP to your relay's HOST:PORT. Each line is printed once the
relay has accepted its mail. This example uses `SMTP=log`, which shows the mail and doesn't send it,
and it ends after the first alarm:

    $ SMTP=log out/cfm-mailer --from cfm@example.net --to ops@example.net \
        --until 2026-01-05T08:01:00Z examples/day.log
    mail: WARNING: SMTP is log, so mail is printed here and isn't sent
    mail: not sent, to "ops@example.net": "ALARM oslo-bergen/12: lost-checks (priority 3)"
    mail:   "Fault alarm at oslo-bergen/12: continuity checks aren't arriving."
    mail:   ""
    mail:   "Defect:   lost-checks"
    mail:   "Priority: 3"
    mail:   "Raised:   2026-01-05T08:00:00.000Z"
    mail:   "Alarmed:  2026-01-05T08:00:02.500Z"
    2026-01-05T08:00:02.500Z ALARM oslo-bergen/12: lost-checks (priority 3)

| Option | What it does |
|-|-|
| `--alarm-time DURATION` | Sets how long a defect has to last before it alarms. The default is `2.5s` |
| `--reset-time DURATION` | Sets how long every defect has to stay clear before a reset. The default is `10s` |
| `--lowest-priority N` | Keeps the defects below this priority from alarming |
| `--until TIME` | Ends the replay at that time, and not at the present |
| `--login` | Signs in to the relay with SMTP_LOGIN, which holds `USER:PASSWORD@HOST` |
| `--no-tls` | Turns off TLS, which is allowed only for a relay on this machine |

## The logs
Each line has a time with its zone (RFC 3339), a point, a defect, and `raised` or `cleared`. Blank
lines and lines that start with `#` are skipped.

| Defect | Priority | Meaning |
|-|-|-|
| `remote-defect` | 1 | The far end reports a defect |
| `mac-status` | 2 | A port or an interface at the far end is down |
| `lost-checks` | 3 | Continuity checks aren't arriving |
| `errored-checks` | 4 | Invalid continuity checks are arriving |
| `cross-connection` | 5 | Continuity checks are arriving from another service |

Give any number of logs, or `-` for standard input. They're replayed together in order of time, and a
million lines take about 150 MB and under a second.

The logs may overlap, because copies are left out. A log's lines for one point and one time are a copy
if another single log has them all in the same order, though perhaps among others. Of identical ones,
the first log's count.

## Going on from one run to the next
By default, nothing is kept between runs, so replaying a log mails everything again. Runs that name the
same `--state FILE` go on from one another, so a fault that runs past midnight gets its reset. These
examples use `--mark-sent`, which counts the mails as sent without sending them. To send them, give the
addresses in its place.

    $ out/cfm-mailer --state cfm.state --mark-sent --until 2026-01-13T00:00:00Z examples/mon.log
    2026-01-12T22:00:02.500Z ALARM oslo-bergen/12: lost-checks (priority 3)
    2026-01-12T23:00:02.500Z ALARM oslo-bodø/3: mac-status (priority 2)
    $ out/cfm-mailer --state cfm.state --mark-sent examples/tue.log
    2026-01-13T03:00:10.000Z RESET oslo-bergen/12: all defects clear

`--status` prints the sent alarms that still stand, and how many mails are waiting, if any are:

    $ out/cfm-mailer --state cfm.state --status
    2026-01-12T23:00:02.500Z ALARM oslo-bodø/3: mac-status (priority 2)

**Give a point's logs oldest first.** They may repeat or grow, because the lines that earlier runs took
or went past are passed over. If later lines are still to come, end the run where its log ends, with
`--until`. Otherwise its timers run on to the present, and its mails stand whatever the next log says.

## Muting a point that's being worked on
Give `--mute POINT` once for each point whose alarms this run should leave out:

    $ out/cfm-mailer --dry-run --mute oslo-bergen/12 examples/mon.log
    2026-01-12T23:00:02.500Z ALARM oslo-bodø/3: mac-status (priority 2)

With `--state`, keep muting a point until a run has taken the lines that clear it, or else the next run
will alarm it.

## When something fails
The first mail that isn't accepted stops the run, as does Ctrl-C, and the message says how to go on.
With `--state`, just run again, and the waiting mails go first. Without it, add the `--skip N` that the
message gives to the same logs and options. A mail that "may not have been sent" can then arrive twice.

| Exit code | Meaning |
|-|-|
| 1 | A log is damaged, so nothing was mailed |
| 2 | An option or a setting is wrong, or a log or the state file can't be used |
| 3 | A mail wasn't accepted |
| 4 | Every mail was sent or marked, but not all could be printed |
| 5 | What's due was done, but lines that are dated after the present were left out |

## Limits to know about
- A log that's split between lines of one time can look like a copy and lose those lines, so join such
  logs first, as with `cat`.
- The present is read after the last log, so a live log that was read earlier can be out of date by
  then and give a false alarm, unless `--until` sets the end.
- NUL bytes in a comment, as a power cut can leave, silently hide a line that follows them with no line
  feed in between.

With `--state`:
- A mail that the relay always refuses holds up all the others, and getting past it with `--mark-sent`
  drops them too.
- A muted run can mail an earlier alarm's reset though the link has since failed again.
- Muting a fault that has ended can't be undone.
- Lines that come late, or after one from a clock that was ahead, are reported only as passed over,
  like a harmless repeat.
- A hard link to the state file goes stale at the next save, so use a symbolic link.
- A missing state file starts every point clear with no warning, even if its name was just mistyped.

## What's proved
The proofs start at the parsed lines, options and state. They stop where a mail is handed to the SMTP
code, or the state to the code that saves it, and they believe what that code reports. They say nothing
of a run that's killed or runs out of memory. They also believe `--mark-sent` and `--skip`, so changing
`--mute` while you go on with `--skip` can lose or repeat another point's mail.

**Copies.** Given each log's lines for one point and one time, exactly the copies are found to be
copies. The rest is about the lines that remain.

**Alarms and resets (*notices*).** These hold for any lines, points, timers and saved state:
- Each point is judged by its own lines up to the end of the replay, in order of time and then as
  given. It gets exactly the notices that they call for, each at its exact time, as
  src/machine/due.stet defines.
- With `--state`, a point goes on from its own state even if it has no lines, and a new one starts
  clear. Only its new lines count, as src/machine/bookmarks.stet defines.
- Several runs give a point the same notices as one replay of the lines that they took as new. For that,
  they need the same settings and muting, and none may end later than the next run's end or that
  point's next new line.
- A muted point gets no new alarm, and without `--state` no reset. Muting it doesn't change another
  point's notices.
- New notices follow any waiting mails, in order of time and then of the point's name. A reset never
  gets ahead of its alarm.

These are proved separately, as a check on due.stet. With `--state`, the saved timers and standing
alarm take the place of the earlier lines.
- An alarm is for a defect of at least the lowest priority. It comes exactly the alarm time after a line
  raised that defect, which was present in between.
- Between two resets, each alarm has a higher priority than the one before.
- A point's reset comes only straight after an alarm. It comes exactly the reset time after a line that
  left the link clean, with no defect present in between.
- Without `--state`, nothing is late. Once a defect of at least the lowest priority has lasted the alarm
  time, an alarm at least as high stands, unless its point is muted. Once a link has been clean for the
  reset time, none stands.

**Mailing.**
- Mails go in order, each once, and only if all before were accepted. A mailing run succeeds only if all
  were, and a run that fails doesn't exit with 0.
- Without `--state`, the mails are the replay's notices, less the first `--skip`. The replay follows the
  options, and ends at this machine's present unless `--until` is given.
- With `--state`, all the mails are handed over to be saved before any is sent. Only an accepted mail is
  recorded, and the run neither goes on nor succeeds until it has been.
- No new notice is dated after the present, unless `--until` says so in a run without `--state`.
- Nothing is mailed or saved by `--dry-run` or `--status`, or if a line was found to be damaged or a log
  to be unreadable. `--mark-sent` mails nothing.

## What's only tested
- **Logs:** The tests cover parsing, the defects' names and priorities, and noticing an unreadable log.
  They cover gathering and removing the copies, that every other line reaches the replay, and that
  copies of a log's stretches change no mail.
- **Options:** They cover reading the options, their defaults, and all that's refused, including
  `--mute`'s names and `SMTP=log` with `--state`.
- **Output:** They cover all that's printed, including the warnings, `--status` and the suggested
  `--skip`, and which exit code a failure has.
- **Mail:** They cover its wording, and that an alarm reaches the relay before its reset across a failed
  run and a second one. SMTP, TLS and sign-in are tried on the loopback address.
- **State:** They check that the replay is given the file's state and this run's options, and that the
  points' new state is what's saved. They cover what `--mark-sent` saves, and counting the lines taken
  at a point's latest time, which keeps a repeated run quiet.
- **The state file:** They check that the next run reads what this one left, through kills, power cuts,
  a failing disk and runs at the same time. They check that a damaged file is refused, and that a failed
  save is undone or says so. Failing a sync in the built program needs strace, and is skipped without it.

The replay is also tested against a model that counts the seconds, in one run and across several.

## The code
src/main.stet and its parts join four layers, src/parsing, src/machine, src/mailing and src/storing,
which share only src/cfm. src/machine/spec.stet has what the state machine promises. To check a change,
run `stet prove --thorough` and `stet test --thorough --scripts`.
