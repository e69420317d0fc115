# Notes

## Open questions about the spec
1. **Does a defect below the lowest priority hold off a reset?** Here it does, since the spec says
   "every defect". IEEE 802.1Q ignores such a defect. It matters: while a minor defect stays raised,
   the point doesn't reset, so a serious defect that clears and comes back isn't alarmed again.
2. **Does a second, higher alarm wait for the alarm time too?** Here it does, and each defect has its
   own timer, since the spec says "a defect has lasted the whole alarm time". IEEE 802.1Q sends the
   higher alarm at once, and lets different defects add up to the alarm time between them.
3. **What happens after the last line of the logs?** Here the defects are taken to stay as they are
   up to the present, so a link that went down and never came back does alarm. So does a blip that's
   raised at 23:59:59 and cleared in the next day's log, unless `--until` ends the replay at midnight.
4. **Which defects are there, and what are their priorities?** The spec names three "and so on". This
   uses the five of IEEE 802.1Q, in its order, and its default alarm and reset times.
5. **Should an alarm carry over to the next day's run?** Here every point starts a run clear, with no
   alarm. So a fault that's alarmed from Monday's log and cleared in Tuesday's gets no reset, unless the
   two are replayed together, with `--skip` for Monday's mails. The alternative is a file of state.
6. **What about times that haven't come?** Here a line that's dated after the present is left out with
   a warning, so a point whose clock is ahead gets no mail for it in that run. A future `--until` is
   believed, and can run out any point's timer early. The alternative is to refuse either.
7. **Should the tool notice lost lines?** The format has no counter or end mark, so it can't. A log
   that's cut at a line's end reads as whole. So do two logs that are joined by `cat`, if the first ends
   in a comment with no line feed, which then hides the second's first line.

## Rules that must always hold
Each maintenance point is judged by itself.
1. Nobody gets an alarm for a defect that didn't last the whole alarm time, or that's below the lowest
   priority.
2. Between two resets, each alarm has a higher priority than all those before it.
3. Nobody is told that a link is clean until every defect has stayed clear for the whole reset time.
4. A reset is mailed only after its alarm was, and only once.
5. No alarm or reset that's due is left out, and a run that couldn't mail one says so.
6. A damaged log mails nothing.
7. Unless `--until` says so, no timer runs past the present.

## Other rules
- A timer that runs out at the very time of a line runs out first. So a defect that lasts exactly the
  alarm time alarms, and a link that's clear for exactly the reset time resets.
- Defects that reach the alarm time at the same moment send one alarm, for the highest. With an alarm
  time of 0, each line alarms as it's read.
- Raising a defect that's already raised, or clearing one that's already clear, changes nothing.
- Clearing a defect and raising it again starts its timer again, even if both lines have one time.
- The lines' times decide their order, even within one log, to the microsecond. Lines that have the
  same time are replayed in the order given.
- A leap second doesn't count toward a timer. Its lines all have the time of the second after it.
- Points are told apart by their exact names, which can't hold ASCII spaces or control characters.
- A log counts as damaged if it has a line that can't be parsed.
- A comment needn't be UTF-8, but one that holds another kind of line end, such as a lone CR, is damage.
- Mail goes out by time, and then by the point's name. It goes to one address, and isn't retried.
- `--skip` takes the engineer's word that the skipped mails were sent, so rule 4 rests on it.
- SIGINT, SIGTERM or SIGHUP during mailing fails the mail that's being sent, and the run then ends by
  that signal. SIGKILL leaves no message: the lines that were printed are the mails that were accepted,
  and the next may have gone too.
