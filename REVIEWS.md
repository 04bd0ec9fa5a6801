# Reviews

## 2027-01-08, at b1f2774

**No bug found.** I read the code and its claims, and tried these on the built program:

- The 15 given cases, which all match.
- 100,000 random scripts that mix every kind of line, judged by a separate checker of each offer,
  answer, save, outage and summary. 20,000 of them named no office in a resume, and printed exactly
  what the build before that ticket did.
- Keywords as names, other alphabets, CR LF, a byte-order mark, extreme numbers and seeds, a script
  cut short or given twice, links, pipes, a full disk, and the program's own output as its input.
- Large scripts. 100,000 applications with withdrawals, named resumes, chaos or a long outage took 4
  to 13 s and under 900 MB. Time grows with the square of a step's alternates: 3,000 that all refuse
  took 1 s, and 20,000 took 37 s.

### For the owner to decide

These all follow README.md and NOTES.md, but could hurt an applicant. Each adds lines to this script:

    offices desk registry annex permits gazette
    step reserve by registry or annex undo release
    step permit by permits irreversible
    step publish by gazette or annex irreversible
    submit shop to desk for reserve permit publish

1. **A withdrawal depends on the one office that took the application in.** Add
   `crash permits at 0 down 100`, `crash desk at 3 down forever` and `withdraw shop at 4`. The permit
   is issued at tick 126, and the summary says `completed`, with no word of the withdrawal. It's also
   issued if the desk takes the withdrawal in, loses its notices and then closes, and the summary then
   says that it came too late. Should an applicant be able to withdraw at another office, and should
   the summary mention a withdrawal that was never taken in?
2. **One resume toward a closed office strands the slip for good.** Add `refuse publish until 20`,
   `crash gazette at 20 down forever`, `resume shop at 30` and `resume shop at 60 with annex`. The
   second person finds nothing to resume, and the slip ends stuck, though the annex is willing. Naming
   the gazette at tick 30 does the same. Likewise, with `crash permits at 0 down forever` and
   `withdraw shop at 10`, the name stays reserved for ever. Should a person be able to vouch that a
   closed office did nothing, so that it counts as a refusal?
3. **A slip whose holder has closed is "waiting for a person" whom nobody can let in.** Add
   `refuse publish until 20`, `crash permits at 20 down forever` and `resume shop at 30 with annex`.
   The person waits at the door for ever. The ticket on withdrawing settled the wording, but naming an
   office is no way out of this either.
4. **A refused undo can't be sent to another listed office.** Add `refuse permit`,
   `refuse release by registry` and `resume shop at 30 with annex`. The trace says `can't send the
   slip to annex`, and the name stays reserved until the registry relents. This is the open question
   in NOTES.md. I'd keep it as it is, since the annex has nothing to undo.

## 2027-01-08, at d41005e

**One bug found, of speed. No wrong answer.** I read the code, and looked where the last review didn't:

- Large scripts of other shapes: up to 200 offices, 100,000 resumes of one slip, a withdrawal 1,900
  steps into a workflow, every message duplicated, and 100 percent chaos for 1,000,000 ticks. Apart
  from the bug, each took under 8 s.
- 10,000 random scripts with no crash, in which each application had the same trace alone as among
  others. 10,000 more with crashes printed the same when moved in time, with their offices renamed,
  with chaos that can't strike, and without the faults that the summary says never struck.
- A folder, `-`, an empty or non-UTF-8 file name, UTF-16, odd spaces, closed input or output, a slow
  writer, a slow reader on a non-blocking pipe, and output appended to the script itself.

### Bug: restarts take minutes when many offices have slips for one that's closed

**Input.** 100 desks each take in 1,000 applications for a registry that has closed for good. Each
desk is down for 5 ticks in every 1,000, which makes 100,000 crashes.

```sh
{
  echo "offices registry $(seq -f desk%g -s ' ' 0 99)"
  echo 'step reserve by registry undo release'
  echo 'crash registry at 0 down forever'
  seq 0 99999 | awk '{ print "submit shop" $1 " to desk" $1 % 100 " for reserve"
    print "crash desk" $1 % 100 " at " 1000 * (int($1 / 100) + 1) " down 5" }'
} > /tmp/desks.txt
time tmp/main /tmp/desks.txt | wc -l
```

**The right answer** is its 900,003 lines within seconds. README.md says that "100,000 applications,
with as many crashes, resumes, withdrawals or fault lines, take seconds". With a single desk that
crashes every 10 ticks, as many applications and crashes print as many lines in 2.7 s. With the 100
desks and the registry open, they take 1.9 s.

**What it did.** It took 172 s, nearly all of it processor time. Related scripts are slow too:

| Script | Time | For comparison |
|-|-|-|
| The same, with three steps in each application | 246 s | 4.4 s with the registry open |
| Three steps, but 10 desks, 10,000 applications and 10,000 crashes | 24 s | It prints only 90,003 lines |
| 30 desks that each do a step before the closed office's, 100,000 applications 10 ticks apart, and `chaos 5 percent until 1000000` in place of the desks' crashes | 43 s | 3.9 s with that office open |

### Noticed

- Memory grows with the applications times the offices that their steps list. 10,000 applications of
  three steps, each with 200 alternates, took 1 GB, though no alternate was asked.

## Since those reviews

The slow restarts are mended, and the summary names a withdrawal that was never taken in. The owner
has settled the other questions as built.
