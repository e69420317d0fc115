# Notes

## Open questions about the spec
None.

## Rules that must always hold
Each maintenance point is judged by itself. With `--state`, these hold across runs. A notice is then
judged by the lines that had been taken when it was produced, and by that run's settings, which include
the points that it mutes.
1. Nobody gets an alarm for a defect that didn't last the whole alarm time, or that's below the lowest
   priority.
2. Between two resets, each alarm has a higher priority than all those before it.
3. Nobody is told that a link is clean until every defect has stayed clear for the whole reset time.
4. A reset is mailed only after its alarm was, even across runs, and only once.
5. No alarm or reset that's due is left out, and a run that couldn't mail one says so. No alarm falls
   due for a point while it's muted, so none is mailed for it unless an earlier run left it waiting.
6. Muting a point never changes another point's mail, or holds back the reset of an earlier alarm.
7. A defect that's still raised when muting ends is alarmed by the next run that doesn't mute its point,
   with its own date: the alarm time after it was raised.
8. No notice is dated after the end of the replay that produced it. That end is the present unless
   `--until` gives another, and with `--state` it's never after the present.
9. A damaged log mails nothing, not even the mails that are waiting.
10. A log given with copies of any stretches of its lines, in any order, gives the same mail as that log
    alone.
11. With one state file and the same settings, however the logs are split among runs, oldest first, each
    point gets the same mails as from one replay. That's provided that no run ends after a line that's
    still to come, and no split separates lines of one time.
12. With a state file, however often a run is repeated, fails or is killed, no due mail is lost. A mail
    counts as sent only if a relay accepted it or a `--mark-sent` that wasn't refused marked it, unless
    the run said that the state may have changed. One that counts as sent never goes again, and only
    one whose acceptance was in doubt may go twice.
13. A run that's refused mails nothing, and leaves the state as it was, or missing if it was missing,
    whichever step of saving fails. If the disk won't allow that, it says that the state may have changed.

## Other rules
- The defects, their order and the default timers are those of IEEE 802.1Q.
- A defect below the lowest priority holds off a reset. While it stays raised, a serious defect that
  clears and comes back isn't alarmed again.
- Each defect has its own timer, and a second, higher alarm waits for the alarm time too.
- After the last line, the defects stay as they are until the replay ends. So a blip that's raised at
  23:59:59 and cleared in the next day's log alarms, unless `--until` ends the replay at midnight.
- Lost lines aren't noticed. A log that's cut at a line's end reads as whole. So do two logs that are
  joined by `cat`, if the first ends in a comment with no line feed, which hides the second's first line.
- A timer that runs out at the very time of a line runs out first. So a defect that lasts exactly the
  alarm time alarms, and a link that's clear for exactly the reset time resets.
- Defects that reach the alarm time at the same moment send one alarm, for the highest. With an alarm
  time of 0, each line alarms as it's read.
- Raising a defect that's already raised, or clearing one that's already clear, changes nothing.
- Clearing a defect and raising it again starts its timer again, even if both lines have one time.
- The lines' times decide their order, even within one log, to the microsecond.
- Copies are left out first, so they aren't counted as passed over, or as dated after the present. They're
  told by the times that were read, whatever the zone. Lines that repeat within one log aren't copies.
- A leap second doesn't count toward a timer. In any zone, a line's time or an `--until` that's within
  one means the start of the second after it.
- Points are told apart by their exact names, which can't hold ASCII spaces or control characters.
- A muted name is known if any line of the logs has it, even one after the end of the replay. A run
  that stops at a damaged log doesn't report unknown names.
- A log counts as damaged if it has a line that can't be parsed.
- A comment needn't be UTF-8, but one that holds another kind of line end, such as a lone CR, is damage.
- Mail goes to one address, and a run doesn't retry it.
- `--skip` and `--mark-sent` take the engineer's word that the mails were sent, so rule 4 rests on it.
- SIGINT, SIGTERM or SIGHUP during mailing fails the mail that's being sent, and the run then ends by
  that signal. SIGKILL leaves no message: the lines that were printed are the mails that were accepted,
  and the next may have gone too.

With `--state`:
- A point is never forgotten.
- At the latest time that earlier runs took for a point, each line that they took cancels the first
  that has the same defect and action.
- A line after the end of the replay isn't taken, and isn't counted as passed over.
- A new line that's dated before an earlier run's notice counts at its own time. The notice stands, and
  the point goes on from it, so its next notice may have an earlier date.
- A muted alarm doesn't count as alarmed, so it holds back no later alarm of any priority.
- Muting a point doesn't take the alarm that was sent for it earlier out of `--status`. Its reset does.
- A save that's undone may leave other bytes in the file, which hold the same state. An undoing that
  can't be synced is reported as "the state may have changed", since a power cut could lose it.
- If another run locks a file that this one has just created, this one is refused and leaves the file,
  which has no points or mails, to that run.
- Mailing with `SMTP=log` is refused even if no mail is due.
- `--dry-run` and `--status` work while another run is mailing, and count its next mail as waiting.
