# Reviews

## 2027-01-07, at 87dd859
**No bug found.** The gaps below follow the tickets or NOTES.md, but could hurt a user.

### What was tried
All of it was with the built program.
- 1,500 random histories of five runs with one state file, against a model written for this review.
  They had many ties, timers of 0, overlapping logs, and other muted points, settings and ends in each
  run. The dry runs, `--mark-sent`, `--status`, `passed over` and `unknown point` all agreed with it.
- Odd and very long names, in `--mute` and in mail subjects. Times from year 0 to 9999, a leap second,
  the same log twice, closed or full outputs, and the program piped into itself.
- A relay on the loopback address that's slow, refuses one mail, or hangs up after every third. SIGKILL,
  SIGINT and SIGTERM at random moments, and six runs at once. No mail was lost or out of order, and no
  more went twice than there were stops.
- A state file that's cut at each byte, has a bit flipped in each byte, or is too large to save, which
  is always refused. One that's removed or replaced during mailing stops the run, and one that's
  overwritten in place is refused by the next run.
- A million points, a million lines of one time, 20,000 logs and 40,000 muted names. None took much
  over 2 s.

### Gaps for the owner to decide
Each was seen, and exits with 0 unless it says otherwise. The worst come first.

1. **Two overlapping logs in one run can give a false alarm or reset, if one ends between lines of one
   time.** full.log has `lost-checks raised` and then `cleared` for one point, both at 08:00:00, and
   part.log is an earlier copy with just the first. With `--state`, a run on `full.log` rightly gives
   nothing. A second run on `part.log full.log` gives an alarm, which stays in `--status`. The mirror
   case gives a RESET for a link that's still down. That's the ticket's rule, since each line that was
   taken cancels just one copy, but README.md says that logs "may repeat, overlap or grow". Should each
   log be compared with the taken lines by itself?
2. **Adding `--mute` to a `--skip` loses another point's alarm.** The logs give ALARM a, ALARM b and
   RESET b. If the second mail fails, the way on is `--skip 1`. With `--mute a` added, that gives only
   RESET b, with no warning. README.md does ask for the same options. Should the failure's message too?
3. **One mail that the relay always refuses holds up every point's mail.** With `--state` and a relay
   that answers 554 to one point's alarm, each run exits with 3 at that mail, even with that point
   muted. The ways past it, `--mark-sent` and `SMTP=log`, also drop all the mail behind it. Should
   there be a way to drop just one?
4. **Muting can tell the list that a broken link is clean.** A point has an alarm from before the
   muting. In a muted run it's clear for 15 s, and then raises `cross-connection`. The list gets the
   RESET, and `--status` shows nothing until a run that doesn't mute it. This is NOTES.md's second
   open question.
5. **A muted fault is mailed after all if it runs into the next log.** It's raised on Monday at 16:00
   in a muted run, and cleared a second after midnight. Tuesday's run, without `--mute`, gives an alarm
   dated Monday 16:00:02.5 and its reset. Any run between them that doesn't mute it gives the alarm
   too, even on an empty log. This is NOTES.md's first open question.
6. **Muting the wrong point can't be undone with `--state`.** Running the same log again without
   `--mute` gives nothing for a fault that has ended. Nothing says how many alarms were muted.
7. **Lines that were never taken can be lost with little or no warning.** If Tuesday's log is run before
   Monday's, Monday's fault gets no alarm, and standard error only says `passed over`, as for a harmless
   repeat. A `cleared` line just after `--until` is left with no message. If that log isn't given
   again, there's no reset, and the next day's fault of that priority gets no alarm.
8. **The present is read after the last log.** A live log that's read first can be out of date by then.
   With `live.log -` and standard input that took 4 s, a defect that lasted 1 s alarmed, though its
   `cleared` line was in live.log before the replay ended. `--until` avoids it.
9. **`--to` given twice mails only the last address,** with no warning, though `--mute` can be repeated.
   `--state` also takes the last. Should a repeat be refused?
10. **A hard link to the state file goes stale at the next save.** Two runs, one under each name, sent
    the same ten mails. Symbolic links work. A mistyped `--state` also starts afresh without a word.
