# Notes

## Open questions about the spec
- **Can an office refuse to undo a step?** Here it can. The slip then waits for a person, since
  skipping the step would break the reverse order, and no other office can undo it.
- **What may the person do?** Only resume the slip. A refused step is then offered to its offices
  again, from the first, and a refused undo is asked for again. Nobody can cancel an application.
- **What if an office never answers?** Silence isn't a refusal, so the slip stays where it is, and
  not even a person can reroute it. The silent office may have done the step.
- **Can a crash separate a step from its record?** Here it can't: an office does the step, records
  its answer and takes the slip in one save, and a crash loses nothing that was saved.

## Rules that must always hold
1. My application is never lost: an office keeps its copy until the next has accepted it.
2. My application goes to an alternate office only after those before it have definitely refused.
3. No step of my application is done twice, whether by one office or by two.
4. My completed steps are undone once each, in reverse order, by the offices that did them.
5. Nothing irreversible is done until all my reversible steps are done.
6. After an irreversible step nothing is undone: my application moves forward or waits for a person.
7. Once offices are up and messages get through, my application is completed, is fully unwound, or
   waits for a person.
