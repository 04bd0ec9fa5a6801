# Notes

## Rules that must always hold
1. My application is never lost: an office keeps its copy until the next has accepted it.
2. My slip is only ever offered to an office that the step lists, and to an alternate only after
   those before it have definitely refused.
3. No step of my application is done twice, whether by one office or by two.
4. My completed steps are undone once each, in reverse order, by the offices that did them. A refused
   undo is never skipped.
5. Nothing irreversible is done until all my reversible steps are done. From then on nothing is
   undone: my application moves forward or waits for a person.
6. Once offices are up and messages get through, my application is completed, is fully unwound or
   withdrawn, or waits for a person. If I've withdrawn, every office that my steps list learns of it.
7. Once an office knows that I've withdrawn, it does no further step of my application, unless an
   irreversible one has already been done.
8. My application ends as withdrawn only if I withdrew it, and then none of its steps stands, at any
   office.
9. If I tried to withdraw, and no withdrawal of mine was taken in, the summary says so, and otherwise
   it doesn't.
10. If my slip can't be sent to the office that a person named, it stays exactly as it was, and can
    still be resumed.
11. A script means the same, whichever of the three line ends each line has.
12. A closed office doesn't make a large script take minutes, however many offices wait on it.

## Other rules
These are the ones that neither SPEC.md nor README.md gives.

**Slips**
- An office does a step, records its answer and takes the slip in one save, and a crash loses nothing
  that was saved.
- An application whose first step is refused everywhere counts as unwound.
- The office where a slip ends keeps it.

**Messages**
- An unanswered offer or notice is repeated after 4 ticks, and the wait doubles up to 64.
- A restarted office repeats its unanswered offers and notices from one queue, one a tick, and its
  waits begin again at 4. If it crashes partway, the next restart begins with those that it didn't
  reach.
- An office can't tell that another is down, so it sends to it anyway, even when a person has named
  it. If the other is down for good, the repeats would go on for ever, so the trace says that once.
- What an office sends to itself takes no time, and only a crash can lose it.
- Notices go out in the order in which the offices were declared, even if the slip has already ended.
  Only its receipt stops a notice from being repeated, even if its office has shown that it knows.

**People**
- A person who finds an office down, to submit, resume or withdraw, waits until it restarts. Those
  who waited are then served first, in the order they came. Only then do they find out that there's
  nothing to withdraw, or that the slip can't be sent to the office that they name.
- A resume of a slip that isn't waiting does nothing, whichever office is named. That includes a slip
  whose offer has no answer, since the silent office may have done the step.
- The trace says so when a person finds nothing to resume or to withdraw.

**Time and faults**
- A tick begins with its restarts, so an office that's down for 7 ticks from tick 0 is up for all of
  tick 7. That tick's script lines come next, in the order written, and then its messages arrive.
- If outages overlap, the office is down until the last one ends, and the trace gives that length.
- `since` includes its tick and `until` doesn't. They go by when a message is sent for a loss, a
  delay or a duplicate, and by when it arrives for a refusal or a crash.
- If several faults could strike a message at the same point, only the first in the script does.
- A refusal because of a withdrawal uses up no scripted refusal, and chaos has no part in it.

**The summary**
- A withdrawal that was taken in came too late whether the slip was completed, or had an irreversible
  step done, before it or after it. These remarks come first, in the order of the submit lines.
- The summary names each refusal, message fault or crash on a message that never struck.
