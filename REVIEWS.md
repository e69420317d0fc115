# Reviews

## 2027-01-07, at 87dd859
**No bug found.** The gaps below follow the tickets or NOTES.md, but could hurt a user.

### What was tried
All of it was with the built program.
- 1,500 random histories of five runs with one state file, against a model written for this review.
  They had many ties, timers of 0, overlapping logs, and other muted points, settings and ends in each
  run. The dry runs, `--mark-sent`, `--status`, `passed over` and `unknown point` all agreed with it.
- Odd and very long names, in `--mute` and in mail subjects. Times from year 0 to 9999, a leap second,
  the same log twice, closed or full outputs, and the program piped into itself.
- A relay on the loopback address that's slow, refuses one mail, or hangs up after every third. SIGKILL,
  SIGINT and SIGTERM at random moments, and six runs at once. No mail was lost or out of order, and no
  more went twice than there were stops.
- A state file that's cut at each byte, has a bit flipped in each byte, or is too large to save, which
  is always refused. One that's removed or replaced during mailing stops the run, and one that's
  overwritten in place is refused by the next run.
- A million points, a million lines of one time, 20,000 logs and 40,000 muted names. None took much
  over 2 s.

### Gaps for the owner to decide
Each was seen, and exits with 0 unless it says otherwise. The worst come first.

1. **Two overlapping logs in one run can give a false alarm or reset, if one ends between lines of one
   time.** full.log has `lost-checks raised` and then `cleared` for one point, both at 08:00:00, and
   part.log is an earlier copy with just the first. With `--state`, a run on `full.log` rightly gives
   nothing. A second run on `part.log full.log` gives an alarm, which stays in `--status`. The mirror
   case gives a RESET for a link that's still down. That's the ticket's rule, since each line that was
   taken cancels just one copy, but README.md says that logs "may repeat, overlap or grow". Should each
   log be compared with the taken lines by itself?
2. **Adding `--mute` to a `--skip` loses another point's alarm.** The logs give ALARM a, ALARM b and
   RESET b. If the second mail fails, the way on is `--skip 1`. With `--mute a` added, that gives only
   RESET b, with no warning. README.md does ask for the same options. Should the failure's message too?
3. **One mail that the relay always refuses holds up every point's mail.** With `--state` and a relay
   that answers 554 to one point's alarm, each run exits with 3 at that mail, even with that point
   muted. The ways past it, `--mark-sent` and `SMTP=log`, also drop all the mail behind it. Should
   there be a way to drop just one?
4. **Muting can tell the list that a broken link is clean.** A point has an alarm from before the
   muting. In a muted run it's clear for 15 s, and then raises `cross-connection`. The list gets the
   RESET, and `--status` shows nothing until a run that doesn't mute it. This is NOTES.md's second
   open question.
5. **A muted fault is mailed after all if it runs into the next log.** It's raised on Monday at 16:00
   in a muted run, and cleared a second after midnight. Tuesday's run, without `--mute`, gives an alarm
   dated Monday 16:00:02.5 and its reset. Any run between them that doesn't mute it gives the alarm
   too, even on an empty log. This is NOTES.md's first open question.
6. **Muting the wrong point can't be undone with `--state`.** Running the same log again without
   `--mute` gives nothing for a fault that has ended. Nothing says how many alarms were muted.
7. **Lines that were never taken can be lost with little or no warning.** If Tuesday's log is run before
   Monday's, Monday's fault gets no alarm, and standard error only says `passed over`, as for a harmless
   repeat. A `cleared` line just after `--until` is left with no message. If that log isn't given
   again, there's no reset, and the next day's fault of that priority gets no alarm.
8. **The present is read after the last log.** A live log that's read first can be out of date by then.
   With `live.log -` and standard input that took 4 s, a defect that lasted 1 s alarmed, though its
   `cleared` line was in live.log before the replay ended. `--until` avoids it.
9. **`--to` given twice mails only the last address,** with no warning, though `--mute` can be repeated.
   `--state` also takes the last. Should a repeat be refused?
10. **A hard link to the state file goes stale at the next save.** Two runs, one under each name, sent
    the same ten mails. Symbolic links work. A mistyped `--state` also starts afresh without a word.

## 2027-01-07, at 0201d16
**Two bugs found,** both in rare situations. This review looked where the one above didn't.

### Bugs
1. **A run that's refused because the state file couldn't be saved may have changed it, and dropped a
   waiting mail.** a.log has `2026-01-05T08:00:00Z a lost-checks raised`, and b.log has
   `2026-01-06T08:00:00Z b lost-checks raised`. The relay is down, and strace stands in for a disk that
   fails a sync:

       SMTP=127.0.0.1:1 cfm-mailer --no-tls --from cfm@example.net --to ops@example.net --state s a.log
       cfm-mailer --state s --status    # waiting: 1
       strace -f -o /dev/null -e inject=fsync:error=ENOSPC:when=3 cfm-mailer --state s --mark-sent b.log
       cfm-mailer --state s --status

   - **Right:** the third command exits with 2, so the status should still be `waiting: 1`. NOTES.md's
     rule 10 and README.md both say that a refused run leaves the file as it was.
   - **Seen:** it prints no notice, says `couldn't read or save the state file "s": the disk is full`,
     and exits with 2. Yet the status then shows both alarms as sent, and nothing waiting. Neither was
     ever mailed or printed, and `--dry-run a.log b.log` now gives no mail. EIO does the same.
   - A mailing run that's refused in that way has also taken its lines, but its mails are left waiting.
     If there was no file, a refused run can leave a new one.
   - Standard error also gets a line that's meant for a programmer: "To handle that, call Disk.close."
2. **An `--until` within a leap second ends the replay up to a second late, and can give a false alarm.**
   sat.log has `2016-12-31T23:59:58Z a lost-checks raised`, and sun.log has
   `2017-01-01T00:00:00.2Z a lost-checks cleared`.

       cfm-mailer --state s --mark-sent --until 2016-12-31T23:59:60.999Z sat.log
       cfm-mailer --state s --mark-sent sun.log

   - **Right:** no notice, as from one replay of both logs (rule 8). NOTES.md says that a leap second
     doesn't count toward a timer, so the defect had lasted 2 s when the first run ended.
   - **Seen:** the first run gives an ALARM dated 2017-01-01T00:00:00.500Z, which is after its end, and
     the second gives its RESET. Without `--state`, that `--until` also takes in a line dated
     00:00:00.2. `--until 2017-01-01T00:00:00Z` gives the right answer.

### What was tried
All of it was with the built program, and showed nothing else wrong.
- An I/O error, and then a SIGKILL, at each of 474 system calls of mailing and marking runs, with and
  without an earlier state file. A second run always finished the job, in order, with at most one mail
  twice and no stray file.
- The build from before `--mute` against this one, over 400 histories of four runs, going on from the
  old build's state files. Every output and exit code agreed.
- Relays that pipeline, limit the mails on a connection, drop an idle one, know only HELO, refuse at
  each step or give odd replies. STARTTLS with 10,000 mails, which took 7 s, both kinds of sign-in, and
  odd passwords and addresses. The mails' subjects and bodies were decoded and compared with odd names.
- `nohup`, a run that's suspended, output that's blocked or non-blocking, and closed standard streams.
  `--status` was run 370 times during one mailing, and always added up.
- Odd forms of each option and of times, byte-order marks, UTF-16 and NUL bytes. A state file's mode
  and owner, a name of 255 bytes, and `flock` on its folder. README.md's first two examples, with a
  release build.

### More gaps for the owner to decide
Each was seen, and exits with 0.

11. **Gap 1 doesn't need `--state` or a second run.** `--dry-run full.log part.log` gives the false alarm,
    and `part.log full.log` doesn't. So comparing each log with the taken lines wouldn't be a whole cure.
12. **With `--state`, one line from a clock that was ahead hides the point's later faults.** Monday's log
    has a line that's wrongly dated Wednesday, and is replayed on Thursday, so there's no warning.
    Tuesday's fault then gets no alarm, and standard error only says `passed over`. Unlike in gap 7, the
    logs were given oldest first. Should a line that's older than the latest one taken get its own warning?
13. **A crash in the middle of a comment can hide the next line.** If `# started` is followed by NUL
    bytes, as a power cut can leave, and then by a `raised` line with no line feed between, there's no
    alarm and no message. NUL bytes on a line of their own count as damage. Should they in a comment too?
