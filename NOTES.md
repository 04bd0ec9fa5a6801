# Notes

## Open questions about the spec
None.

## Rules that must always hold
1. My application is never lost: an office keeps its copy until the next has accepted it.
2. My application goes to an alternate office only after those before it have definitely refused.
3. No step of my application is done twice, whether by one office or by two.
4. My completed steps are undone once each, in reverse order, by the offices that did them.
5. Nothing irreversible is done until all my reversible steps are done.
6. After an irreversible step nothing is undone: my application moves forward or waits for a person.
7. Once offices are up and messages get through, my application is completed, is fully unwound or
   withdrawn, or waits for a person.
8. Once an office knows that I've withdrawn, it does no further step of my application, unless an
   irreversible one has already been done.
9. My application ends as withdrawn only if I withdrew it, and then none of its steps stands, at any
   office.
10. Once offices are up and messages get through, every office that my steps list learns of my
    withdrawal.
11. My slip is only ever offered to an office that the step lists.
12. If my slip can't be sent to the office that a person named, it stays exactly as it was, and can
    still be resumed.
13. A script means the same, whichever of the three line ends each line has.
14. If I tried to withdraw, and no withdrawal of mine was taken in, the summary says so, and otherwise
    it doesn't.
15. A closed office doesn't make a large script take minutes, however many offices wait on it.

## Other rules
- An office can refuse an undo. The slip then waits for a person, and the undo is never skipped.
- A person can resume a waiting slip, and an applicant can withdraw. A resumed slip asks again for
  the refused undo, or for the refused step from the office that the person named, or else its first.
- A person can name any office of a refused step, since all of them have refused it. If that office
  refuses again, only those listed after it are asked, and then the slip waits again.
- For a refused undo, a person can name only the office that did the step.
- Silence isn't a refusal, so neither a resume nor a withdrawal moves a slip whose offer has no
  answer. The silent office may have done the step, and nobody can vouch that it didn't.
- An office does a step, records its answer and takes the slip in one save, and a crash loses nothing
  that was saved.
- Reversible steps keep the order in which they were submitted, and so do irreversible ones.
- An unanswered offer or notice is repeated after 4 ticks, and the wait doubles up to 64.
- A restarted office repeats its unanswered offers and notices from one queue, one a tick, and its
  waits begin again at 4. If it crashes partway, the next restart begins with those that it didn't
  reach.
- An offer or a notice to an office that's down for good would be repeated for ever, so the trace
  says that once.
- What an office sends to itself takes no time, and only a crash can lose it.
- A person who finds an office down, to submit, resume or withdraw, waits until it restarts. Those
  who waited are then served first, in the order they came.
- Resuming a slip that isn't waiting does nothing, and the trace says so, whichever office is named.
- A person only finds out that a slip can't be sent to an office once they're in at its holder.
- A holder can't tell that the office that was named is down, so it offers the slip anyway.
- Withdrawing an application that its office hasn't taken in, or withdrawing it again, does nothing,
  and the trace says so. If the office is down, the applicant only finds that out once it restarts.
- Notices go out in the order in which the offices were declared, even if the slip has already ended.
- Only its receipt stops a notice from being repeated, even if its office has shown that it knows.
- A refusal because of a withdrawal uses up no scripted refusal, and chaos has no part in it.
- A withdrawal came too late if it was taken in, and the slip was completed or had an irreversible
  step done, whether before or after. The summary says so before its other remarks, in the order of
  the submit lines.
- An application whose first step is refused everywhere counts as unwound.
- The office where a slip ends keeps it.
- A tick begins with its restarts, so an office that's down for 7 ticks from tick 0 is up for all of
  tick 7. That tick's script lines come next, in the order written, and then its messages arrive.
- `since` includes its tick and `until` doesn't. They go by when a message is sent for a loss, a
  delay or a duplicate, and by when it arrives for a refusal or a crash.
- If several faults could strike a message at the same point, only the first in the script does.
- If outages overlap, the office is down until the last one ends, and the trace gives that length.
- The summary names each refusal, message fault or crash on a message that never struck.
