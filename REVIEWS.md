# Reviews

## 2027-01-08, at b1f2774

**No bug found.** I read the code and its claims, and tried these on the built program:

- The 15 given cases, which all match.
- 100,000 random scripts that mix every kind of line, judged by a separate checker of each offer,
  answer, save, outage and summary. 20,000 of them named no office in a resume, and printed exactly
  what the build before that ticket did.
- Keywords as names, other alphabets, CR LF, a byte-order mark, extreme numbers and seeds, a script
  cut short or given twice, links, pipes, a full disk, and the program's own output as its input.
- Large scripts. 100,000 applications with withdrawals, named resumes, chaos or a long outage took 4
  to 13 s and under 900 MB. Time grows with the square of a step's alternates: 3,000 that all refuse
  took 1 s, and 20,000 took 37 s.

### For the owner to decide

These all follow README.md and NOTES.md, but could hurt an applicant. Each adds lines to this script:

    offices desk registry annex permits gazette
    step reserve by registry or annex undo release
    step permit by permits irreversible
    step publish by gazette or annex irreversible
    submit shop to desk for reserve permit publish

1. **A withdrawal depends on the one office that took the application in.** Add
   `crash permits at 0 down 100`, `crash desk at 3 down forever` and `withdraw shop at 4`. The permit
   is issued at tick 126, and the summary says `completed`, with no word of the withdrawal. It's also
   issued if the desk takes the withdrawal in, loses its notices and then closes, and the summary then
   says that it came too late. Should an applicant be able to withdraw at another office, and should
   the summary mention a withdrawal that was never taken in?
2. **One resume toward a closed office strands the slip for good.** Add `refuse publish until 20`,
   `crash gazette at 20 down forever`, `resume shop at 30` and `resume shop at 60 with annex`. The
   second person finds nothing to resume, and the slip ends stuck, though the annex is willing. Naming
   the gazette at tick 30 does the same. Likewise, with `crash permits at 0 down forever` and
   `withdraw shop at 10`, the name stays reserved for ever. Should a person be able to vouch that a
   closed office did nothing, so that it counts as a refusal?
3. **A slip whose holder has closed is "waiting for a person" whom nobody can let in.** Add
   `refuse publish until 20`, `crash permits at 20 down forever` and `resume shop at 30 with annex`.
   The person waits at the door for ever. The ticket on withdrawing settled the wording, but naming an
   office is no way out of this either.
4. **A refused undo can't be sent to another listed office.** Add `refuse permit`,
   `refuse release by registry` and `resume shop at 30 with annex`. The trace says `can't send the
   slip to annex`, and the name stays reserved until the registry relents. This is the open question
   in NOTES.md. I'd keep it as it is, since the annex has nothing to undo.
