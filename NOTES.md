# Notes

## Open questions about the spec
None.

## Rules that must always hold
Each maintenance point is judged by itself. With `--state`, these hold across runs. A notice is then
judged by the lines that had been taken when it was produced, and by that run's settings, which include
the points that it mutes.
1. Nobody gets an alarm for a defect that didn't last the whole alarm time, or that's below the lowest
   priority.
2. Between two resets, each alarm has a higher priority than all those before it.
3. Nobody is told that a link is clean until every defect has stayed clear for the whole reset time.
4. A reset is mailed only after its alarm was, even across runs, and only once.
5. No alarm or reset that's due is left out, and a run that couldn't mail one says so. No alarm falls
   due for a point while it's muted, so none is mailed for it unless an earlier run left it waiting.
6. Muting a point never changes another point's mail, or holds back the reset of an earlier alarm.
7. A defect that's still raised when muting ends is alarmed by the next run that doesn't mute its point,
   with its own date: the alarm time after it was raised.
8. No notice is dated after the end of the replay that produced it. That end is the present unless
   `--until` gives another, and with `--state` it's never after the present.
9. A damaged log mails nothing, not even the mails that are waiting.
10. A log given with copies of any stretches of its lines, in any order, gives the same mail as that log
    alone.
11. With one state file and the same settings, however the logs are split among runs, oldest first, each
    point gets the same mails as from one replay. That's provided that no run ends after a line that's
    still to come, and no split separates lines of one time.
12. With a state file, however often a run is repeated, fails or is killed, no due mail is lost. A mail
    counts as sent only if a relay accepted it or a `--mark-sent` that wasn't refused marked it, unless
    the run said that the state may have changed. One that counts as sent never goes again, and only
    one whose acceptance was in doubt may go twice.
13. A run that's refused mails nothing, and leaves the state as it was, or missing if it was missing,
    whichever step of saving fails. If the disk won't allow that, it says that the state may have changed.

## Other rules
### Timers
- The defects, their order and the default timers are those of IEEE 802.1Q. By default, every defect
  can alarm.
- A defect below the lowest priority holds off a reset. While it stays raised, a serious defect that
  clears and comes back isn't alarmed again.
- Each defect has its own timer. Defects that reach the alarm time at the same moment send one alarm,
  for the highest. With an alarm time of 0, each line alarms as it's read.
- A timer that runs out at the very time of a line runs out first. So a defect that lasts exactly the
  alarm time alarms, and a link that's clear for exactly the reset time resets.
- Raising a defect that's already raised, or clearing one that's already clear, changes nothing. Clearing
  a defect and raising it again starts its timer again, even if both lines have one time.
- After the last line, the defects stay as they are until the replay ends. Without `--state`, a future
  `--until` is believed, and runs every point's timers on to that time.
- A leap second doesn't count toward a timer. In any zone, a line's time or an `--until` that's within
  one means the start of the second after it.

### Logs
- Fields have spaces or tabs between them, lines end with LF or CR LF, and times count to the microsecond.
- A log is damaged if it has a line that can't be parsed. A comment needn't be UTF-8, but one that holds
  another kind of line end, such as a lone CR, is damage.
- Points are told apart by their exact names, which can't hold ASCII spaces or control characters.
- Lost lines aren't noticed. A log that's cut at a line's end reads as whole. So do two logs that are
  joined by `cat`, if the first ends in a comment with no line feed, which hides the second's first line.
- A line after `--until` is left out silently, and one after the present with a warning. With `--state`,
  neither is taken or counted as passed over, so a later run can take it.
- Copies are left out first and silently, so they aren't counted as passed over, or as dated after the
  present. They're told by the times that were read, whatever the zone. Lines that repeat within one log
  aren't copies.

### Options, mail and output
- A second `--to` or `--state` is refused. Of any other option but `--mute`, the last value counts.
- `--mark-sent` and `--status` need `--state`, and don't go with each other or with `--dry-run`.
  `--status` takes no logs or `--mute`, and `--state` takes no `--skip`, not even 0.
- Mail goes to one address, and a run doesn't retry it. SSL_CERT_FILE can name your own certificate
  authority for the relay.
- `--skip` and `--mark-sent` take the engineer's word that the mails were sent, so rule 4 rests on it.
- SIGINT, SIGTERM or SIGHUP during mailing fails the mail that's being sent, and the run then ends by
  that signal. SIGKILL leaves no message: the lines that were printed are the mails that were accepted,
  and the next may have gone too.
- Mailing or marking goes on if the lines can't be printed, as after `| head`. A dry run or `--status`
  just stops there, with 141 for a closed pipe and otherwise 101.

### Muting
- A muted alarm isn't printed, counted by `--skip` or shown by `--status`. It gets no reset, and holds
  back no later alarm of any priority. The point's lines are still checked, and `--state` takes them.
- An alarm that was sent before the muting stays in `--status` until its reset is sent.
- A name that no point could have is refused, and one that starts with a dash is given as `--mute=POINT`.
- A name that's in neither the logs, even after the end of the replay, nor the state file is reported as
  an unknown point, and the run goes on. A run that stops at a damaged log doesn't report these.

### With `--state`
- Each point keeps its raised defects, its timers and its standing alarm, and is never forgotten. Its
  timers run on under each run's own settings.
- A line is passed over if it's dated before the latest that earlier runs took for its point. At that
  very time, each line already taken cancels the first that has the same defect and action. Standard
  error says how many were passed over.
- A new line that's dated before an earlier run's notice counts at its own time. The notice stands, and
  the point goes on from it, so its next notice may have an earlier date.
- `--dry-run` and `--mark-sent` print the waiting mails first, and `--mark-sent` counts those as sent
  too. `--status` lists its alarms by the point's name.
- A file that's damaged, empty, another program's or unreadable is refused, as is one that's missing for
  `--status`. To be saved, both the file and its folder have to be writable.
- Mailing or marking is refused while another run is doing either with that file. `--dry-run` and
  `--status` still work, and count that run's next mail as waiting.
- If another run locks a file that this one has just created, this one is refused and leaves the file,
  which has no points or mails, to that run.
- A save that's undone may leave other bytes in the file, which hold the same state. An undoing that
  can't be synced is reported as "the state may have changed", since a power cut could lose it.
- If a mail that the relay accepted can't be recorded, mailing stops with 2, and that mail may go twice.
- Mailing with `SMTP=log` is refused, even if no mail is due.
