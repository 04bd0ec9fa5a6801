# Traveling Application Slip

This program simulates government offices that handle an application together, with no coordinator.
One application might reserve a business name, book an inspection and issue a permit, each at a
different office. It carries a **slip** that lists the remaining steps and how to undo the finished
ones, so whichever office holds it can tell what comes next.

You write a script that sets up the offices and makes things go wrong, with refusals, crashes and
lost messages. The program plays it, and shows what happens to every slip.

## Running it

Build the program with `stet build`, which writes tmp/main, and then give it a script. In this one
the registry's refusal is lost, so the desk has to ask again before it may try the annex:

```sh
tmp/main <<END
offices desk registry annex
step reserve-name by registry or annex undo release-name
submit bakery to desk for reserve-name
refuse reserve-name by registry
lose refusal
END
```
```text
   0  bakery  desk      takes in the application
   0  bakery  desk      saves slip 1 [to do: reserve-name]
   0  bakery  desk      offers slip 1 to registry for reserve-name
   1  bakery  registry  refuses slip 1 for reserve-name
   1  bakery            !! the refusal of slip 1 from registry to desk is lost
   4  bakery  desk      has no answer, and offers slip 1 to registry again
   5  bakery  registry  has already refused slip 1, and says so again
   6  bakery  desk      hears that registry refused slip 1
   6  bakery  desk      saves slip 2 [to do: reserve-name]
   6  bakery  desk      offers slip 2 to annex for reserve-name
   7  bakery  annex     accepts slip 2 and does reserve-name
   7  bakery  annex     saves slip 3 [completed]
   8  bakery  desk      hears that annex accepted slip 2, and drops its copy

bakery: completed
  reserve-name by annex
```

The output begins with the **trace**, in which each line gives the tick, the application, the office
and what happened. A fault is marked with `!!`. The **summary** then says how each application ended,
and what was done for it.

The script can also be in a file, and examples/ has several to start from. If a script asks for
random faults, `--seed` chooses them, and the same seed always gives the same trace.

    tmp/main examples/unwind.txt
    tmp/main examples/chaos.txt --seed 7

The program exits with 0 once the script has been played, however the applications ended. It exits
with 2 for a wrong option or script, and with 3 if output was lost. A closed pipe, as after `| head`,
ends it with 141.

## Writing a script

A script declares its offices and steps, submits applications, and says what goes wrong. Each line is
one command, and ends in LF, CR LF or a lone CR. `#` starts a comment. A name is one word, and is
declared before it's used. Time is in ticks, and a message takes one. Numbers go up to 1,000,000.

| Line | Meaning |
|-|-|
| `offices NAME...` | Declares offices. None can be called `itself` or `again`. |
| `step NAME by OFFICE [or OFFICE]... undo NAME` | Declares a step, its alternate offices and its undo. |
| `step NAME by OFFICE [or OFFICE]... irreversible` | Declares a step that can't be undone. |
| `submit APPLICATION to OFFICE [at TICK] for STEP...` | Hands in an application, by default at tick 0. |
| `resume APPLICATION at TICK` | A person tells a waiting slip to try again. |
| `resume APPLICATION at TICK with OFFICE` | A person tells a waiting slip to try that office. |
| `withdraw APPLICATION at TICK` | The applicant withdraws it, at the office that it was submitted to. |
| `refuse NAME [by OFFICE] [FILTER]...` | Offices refuse that step or undo. |
| `lose KIND [FILTER]...` | A message is lost. |
| `delay KIND by TICKS [FILTER]...` | A message arrives late. |
| `duplicate KIND after TICKS [FILTER]...` | A message arrives a second time. |
| `crash OFFICE at TICK down TICKS` | An office crashes, and later restarts. Any crash may say `down forever`. |
| `crash OFFICE before KIND down TICKS [FILTER]...` | It crashes as a message arrives, and saves nothing. |
| `crash OFFICE after KIND down TICKS [FILTER]...` | It acts on a message and saves, but crashes before it sends. |
| `chaos N percent until TICK` | Each sending, arrival, decision and save has that chance of a random fault, chosen by `--seed`. |

A KIND is `offer`, `acceptance`, `refusal`, `notice`, `receipt`, or `message` for any of them. The
FILTERs are `from OFFICE`, `to OFFICE`, `for APPLICATION`, `slip NUMBER`, `since TICK`, `until TICK`
and `times N`. A `slip` filter never matches a notice or a receipt.
With neither `times` nor `until`, a refusal strikes every time, and any other fault strikes once.

## What an office does

- The office that takes in an application moves its irreversible steps to the end.
- An office **offers** the slip to whichever office has the next step or undo. It keeps its copy, and
  repeats the offer until it hears an answer. The slip's number goes up whenever the slip changes.
- An office that gets a new offer either **refuses**, or **accepts**, does the work and becomes the
  slip's holder. It saves its answer before it sends it, and gives every repeat the same answer.
- When a holder hears a refusal, it tries the step's next office. If there's none, it sends the slip
  back through the offices that did the finished steps, and each undoes its own.
- If a finished step is irreversible, or an undo is refused, the slip waits for a person instead.

An application ends *completed*, *unwound*, *withdrawn* or *waiting for a person*. If an office that
it needs is down for good, it's *stuck*, or *never taken in*. A waiting slip whose holder is down for
good is still *waiting for a person*, though nobody can resume it.

## Resuming

A slip that waits for a person stays where it is until a `resume` line sets it going again.

    tmp/main examples/resume.txt

- A person goes to the holder of a waiting slip, and waits at the door if it's down. A plain `resume`
  asks again for the refused undo, or for the refused step from its first office.
- `with OFFICE` sends the slip straight to that office. For a refused step, it can be any office that
  the step lists, the holder included. If it refuses, those listed after it are asked in order, and
  then the slip waits again. Those listed before it aren't asked.
- For a refused undo, it has to be the office that did the step, even if the step lists others.
- If any other office is named, nothing is saved or sent. The trace says `can't send the slip to
  OFFICE, so it goes on waiting`, and the slip can still be resumed.

## Withdrawing

A `withdraw` line asks the offices to stop an application, and to undo its finished steps.

    tmp/main examples/withdraw.txt

- The applicant goes to the office that the application was submitted to. Nothing happens if that
  office hasn't taken it in, or already has its withdrawal.
- The office saves the withdrawal, and sends a **notice** to every other office that the steps list,
  alternates included. It repeats each notice as it would an offer, until the **receipt** arrives.
- Every message from an office that knows carries the news too. The receiver learns it, and then acts
  on the message, in one save.
- An office that knows refuses every new offer of a step. An answer that it has already given stands,
  and undos are decided as usual.
- A holder that knows still repeats its offer until it's answered. On any refusal of a step it tries
  no alternate, and turns the slip back. Once its steps are undone, the application is *withdrawn*.
  If a holder that didn't know had already turned it back, it's *unwound*.
- Once an irreversible step has been done, or the slip is completed, a withdrawal stops nothing, and
  the summary says that it came too late. That can happen while the news is on its way.
- If an applicant tried to withdraw, and none of their withdrawals was taken in, the summary says so
  once, however the application ended. These remarks follow those on withdrawals that came too late,
  in the order of the submit lines.

## Limits

- Memory grows with the number of applications times the number of offices that their steps list,
  whether or not those offices are asked. 10,000 applications of three steps, each with 200
  alternates, take over 1 GB.
- Time grows with the square of one step's alternates. 3,000 that all refuse take under a second, and
  20,000 take about 20 seconds.
- A trace has no limit on its length.
- Names are padded to the widest as a terminal shows it, where a wide character takes two columns and
  a combining accent takes none. A tick over 9999 pushes its line to the right.

## What's proved

These hold for any offices, steps and applications, whatever is refused, and however messages are
lost, repeated or reordered.

**Keeping the slip**
- Once it's taken in, an application is never lost: its newest slip is always saved at an office,
  with the steps that were submitted. Any other copy is one that the next office has already accepted.
- An office offers each traveling slip that it saves, answers every offer from another office, and
  drops its copy when it hears of an acceptance. An unanswered offer stays on its list to repeat.
- No office ever changes or forgets its answer to an offer.
- A traveling slip doesn't change until the office that was asked has saved its answer.

**Choosing an office**
- A step or its undo is only ever offered to an office that the step lists.
- A step is offered to an alternate only after every office listed before it has refused. When a
  person names an office, the earlier refusals of those before it still count.
- A slip turns back only if every office of its next step has refused, or if one has and the
  application is withdrawn.
- A slip waits for a person only if an undo was refused, or if every office of its next step has
  refused and an irreversible step has been done.

**Doing and undoing**
- Reversible steps keep the order in which they were submitted, and so do irreversible ones.
- No step is done twice or undone twice.
- A step is undone only by the office that did it, and only after all later ones have been undone.
- An irreversible step is done only after all the reversible ones, and from then on nothing is undone.
  A refusal then leads to the step's next office, or to a person if there's none.
- If a slip is completed, all its steps stand. If it's unwound or withdrawn, none does. In each case
  it never changes again.
- The holder of a traveling slip can always repeat its offer. If offers and refusals get through, then
  after a bounded number of them the slip is completed, unwound, withdrawn or waiting for a person.

**Resuming**
- If its holder is up, a waiting slip can be resumed. The holder then asks again for the refused undo,
  or for the refused step from its first office.
- If a person names an office that the refused step lists, the slip goes straight there. For a refused
  undo, it has to be the office that did the step. Naming any other office changes nothing, so the
  slip can still be resumed.

**Withdrawing**

These start from a withdrawal that an office has taken in. That it does take one in is only tested.

- An application ends as withdrawn only if its withdrawal was taken in.
- An office that knows of a withdrawal never forgets it, and does no further step of that application
  unless an irreversible one has already been done.
- A holder that knows turns the slip back on any refusal of a step, unless it's too late. Too late
  means that the slip is completed or an irreversible step has been done.
- The office that took in the withdrawal keeps a notice to repeat for each listed office that doesn't
  know yet. Once that notice arrives, its office knows.
- An office answers every notice with a receipt. Its replies and repeats carry the news exactly when
  it knows, and whoever gets a message with the news knows from then on.

## Where the proofs stop

- They're about the offices and a network with no clock, and not the simulation that drives them.
  They show what follows if offers and notices are repeated and get through, but not that anything
  repeats them.
- They treat a crash as some lost messages, since each save is taken to be whole and lasting. So a
  slip still counts as saved at an office that's down for good, though nobody can move or resume it.
  If the office that took in a withdrawal goes down for good, the others may never hear of it.
- No real step is carried out, so a step counts as done or undone when its office reports that.
- They don't rule out a panic.

## What's only tested

**The simulation is only tested.** The tests check that it carries what the offices send, and that
timers and restarts repeat each offer and notice on time, so that slips do come to rest and
withdrawals become known once the faults stop. They also check which fault strikes, when an outage
ends, and that people at a door are served in turn. The simulation skips the repeats to a closed
office that it doesn't show, and a test compares its trace with that of a run that plays them all.

**What people ask for is only tested on its way to the offices.** The tests check that a holder is
told the office that a resume names, even after a wait at its door. They check that a withdrawal is
taken in when it should be and at the right office, that notices go in order to just the listed
offices, and that a refusal because of a withdrawal uses up no scripted one.

**Reading a script and writing the output are only tested.** That covers the words of the trace and
the summary, and that the summary names just the withdrawals that were never taken in. The proofs
know a step by its position, so it's the reader that refuses a step that's submitted twice.

**Whole runs are tested on generated scripts.** Despite crashes and a bad network, the summary has to
be exactly what a central coordinator would report. Those scripts have refused steps and undos,
resumes that may name an office, and either withdrawals or offices that go down for good while
nothing is moving. Other scripts have chaos, in which an applicant may withdraw and an office may go
down for good in mid-exchange, and their traces have to keep the rules above. There a slip may be
stuck only if its holder or the office that it needs is down for good, and never taken in only if
its first office is.

**Speed is only tested,** and so is that the program never panics. A script of 100,000 applications,
with as many crashes, resumes, withdrawals or fault lines, takes seconds, however many offices wait
on one that has closed.

## What's checked at run time

The program would panic on a message for an office that doesn't exist, or on a second application of
the same name. Reading a script refuses both, which is only tested.

## The code

`stet prove --thorough` checks the proofs, and `stet test --thorough --scripts` runs the tests.
NOTES.md lists the rules that must always hold, and the finer ones that this page leaves out.

| In src/ | Job |
|-|-|
| slip, office, outbox, duties | The rules that each office follows, and what's proved of one office |
| network, invariants, guarantees, progress, news | All the offices and their messages, and what's proved of them |
| simulation, agenda, jobs, faults, outages | Time, and what goes wrong in it |
| backlogs, forecast | A restarted office's repeats, and skipping those that the trace doesn't show |
| main, script, line | The command and its input |
| wording, trace, summary | The trace's sentences, its columns, and the summary |

A module's own tests are in the .tests file of the same name. These are the others:

| Tests | Job |
|-|-|
| offers, crashes, closures, resumes, withdrawals, notices | What scripts print, by subject |
| storms | Generated scripts |
| coordinator, audit, timekeeper, repeats | The four judges of those scripts, which share no code with the program |
| reader | Taking the output apart for the judges |
| plays, samples | Helpers that several files share |
| The shell scripts in test/ | The built program's exit codes, and its speed on the largest scripts |
