# Notes

## Open questions about the spec
- **Can an office refuse to undo a step?** Here it can. The slip then waits for a person, since
  skipping the step would break the reverse order, and no other office can undo it.
- **What may the person do?** Only resume the slip. A refused step is then offered to its offices
  again, from the first, and a refused undo is asked for again. Nobody can cancel an application.
- **What if an office never answers?** Silence isn't a refusal, so the slip stays where it is, and
  not even a person can reroute it. The silent office may have done the step.
- **Can a crash separate a step from its record?** Here it can't: an office does the step, records
  its answer and takes the slip in one save, and a crash loses nothing that was saved.
- **Is a slip still "waiting for a person" if its holder is down for good?** Here the summary says
  so, and names the office as down, though nobody can resume it. It could be called stuck instead.
- **Should a trace have a limit?** Here it has none, and shows every repeat of an offer. So
  `crash X before offer down 1000000 times 1000000` would print terabytes. Repeats to an office
  that's down could be summed up in one line instead.

## Rules that must always hold
1. My application is never lost: an office keeps its copy until the next has accepted it.
2. My application goes to an alternate office only after those before it have definitely refused.
3. No step of my application is done twice, whether by one office or by two.
4. My completed steps are undone once each, in reverse order, by the offices that did them.
5. Nothing irreversible is done until all my reversible steps are done.
6. After an irreversible step nothing is undone: my application moves forward or waits for a person.
7. Once offices are up and messages get through, my application is completed, is fully unwound, or
   waits for a person.

## Other rules
- Reversible steps keep the order in which they were submitted, and so do irreversible ones.
- An unanswered offer is repeated after 4 ticks, and the wait doubles up to 64.
- A restarted office repeats its unanswered offers, one a tick, and its waits begin again at 4.
  If it crashes partway, the next restart begins with those that it didn't reach.
- An offer to an office that's down for good would be repeated for ever, so the trace says that once.
- What an office sends to itself takes no time, and only a crash can lose it.
- A person who finds an office down, to submit or to resume, waits until it restarts. Those who
  waited are then served first, in the order they came.
- Resuming a slip that isn't waiting does nothing, and the trace says so.
- An application whose first step is refused everywhere counts as unwound.
- The office where a slip ends keeps it.
- A tick begins with its restarts, so an office that's down for 7 ticks from tick 0 is up for all of
  tick 7. That tick's script lines come next, in the order written, and then its messages arrive.
- `since` includes its tick and `until` doesn't. They go by when a message is sent for a loss, a
  delay or a duplicate, and by when it arrives for a refusal or a crash.
- If several faults could strike a message at the same point, only the first in the script does.
- If outages overlap, the office is down until the last one ends, and the trace gives that length.
- The summary names each refusal, message fault or crash on a message that never struck.
