# sewline

A library for C that simulates a sewing line run as a *bucket brigade*. Each operator carries her
bundle forward. When the last one finishes, she walks back and takes over her neighbor's, who does
the same, and the first starts a new one.

You supply one style's operations, the machines, the operators' skills and the cut bundles. The
library advances collars, sleeves and bodies, joins those of one size and batch, speeds people up
with practice, and returns faulty pieces from inspection. It reports finished garments, handover
points, piles, where people wait for machines, and how far each defect traveled.

## Build it and try it

    stet release sewline.stet --lib c -o out
    cc -O2 -iquote out hosts/c/planner.c out/sewline_rt.c out/libsewline.a -pthread -lm -o out/planner
    out/planner

The planner runs a shirt line for a week with the same three people. From slowest to fastest they
make 1,156 shirts, and the handover points settle, drifting a little as the beginner learns. From
fastest to slowest they make 720, and at fixed stations 844, with piles of unjoined parts.

Then it gives six people a shirt whose sleeves take 110 seconds to set. They make 1,632 and are held
up. The planner tries a spare machine at each operation that has waiting. It helps most at that one,
where the line then balances and makes 1,908.

## Call it

Build this in the same way, with out/sewline_try.c added for the `try_` form. out/sewline.h documents
every type and function.

```c
#include <stdio.h>
#include "sewline.h"

int main(void) {
  sewline_Task set_sleeves = {.kind = sewline_Task_join, .join = {sewline_Part_sleeve, 2}};
  sewline_Operation operations[] = {
    {.part = sewline_Part_sleeve, .machine = 0, .standard_ms = 15000},
    {.part = sewline_Part_body, .task = set_sleeves, .machine = 1, .standard_ms = 40000},
  };
  sewline_Machine machines[] = {{.position_cm = 0}, {.position_cm = 150}};
  sewline_Skill skills[] = {
    {.operation = 0, .speed_percent = 80, .best_speed_percent = 110, .pieces_to_halfway = 200},
    {.operation = 1, .speed_percent = 80, .best_speed_percent = 110, .pieces_to_halfway = 200},
  };
  sewline_Operator operators[] = {{.skills = {skills, 2, 0}}, {.skills = {skills, 2, 0}}};
  sewline_Plan plan = {
    .operations = {operations, 2, 0},
    .machines = {machines, 2, 0},
    .operators = {operators, 2, 0},
    .walking_cm_per_second = 100,
    .repair_percent = 200,
  };

  // The try_ form reports a number that's out of range, where the plain form would abort.
  sewline_LineOrBadPlan made;
  if (sewline_try_Line_new(NULL, &plan, &made) != sewline_RETURNED) return puts(sewline_stopped()), 1;
  if (made.kind == sewline_LineOrBadPlan_failed) return 1;  // sewline_explain says why.
  sewline_Line *line = &made.ok;

  sewline_Lot lot = {.batch = 1, .size = 40};
  for (int bundle = 0; bundle < 10; bundle++) {
    if (sewline_Line_cut(line, &lot, sewline_Part_sleeve, 10).kind != sewline_NothingOrBadCut_ok) return 1;
    if (sewline_Line_cut(line, &lot, sewline_Part_body, 5).kind != sewline_NothingOrBadCut_ok) return 1;
  }

  sewline_Line_run_until_idle(line);
  printf("%ld garments\n", (long)sewline_Line_finished_garments(line));  // 50 garments
  sewline_drop_Line(line);
}
```

| `sewline_Line_…` | What it gives |
|-|-|
| `cut`, `run_for`, `run_until_idle` | More bundles, and more time, in any order |
| `take_off` | Takes an operator off an operation, from now on |
| `finished_garments`, `now_ms`, `is_idle` | Output so far |
| `handovers`, `balance` | Each takeover and its point on the line, and a verdict on any period |
| `piles` | The pieces that wait at each operation, now and at most |
| `defects`, `fault_counts` | Where each fault was made and found, and how far it went |
| `operators` | What each is doing and at which machine, how she spent her time, her credits and speeds, and what she has been taken off |
| `machines` | Who has each one now, the time spent working on it, and the pieces credited on it |
| `operations` | The time that operators have waited at each for a machine, with a bundle in hand |
| `accounts` | Where the cut pieces of each batch, size and part are |

Free what `accounts`, `operators`, `machines`, `operations` and `balance` return, with its
`sewline_drop_…`. `handovers`, `piles` and `defects` point into the line, and are valid until it next
changes. A line keeps its whole history. With 40 operations and 12 operators, 250,000 garments take
about a second and 80 MB in bundles of 10, or 5 seconds and 500 MB in bundles of 1.

`balance` takes any two times, and judges the period from the first up to just before the second.
Its waiting share is the part of the operators' time that their timesheets count as waiting, whether
or not anyone took over, and including while the line fills and empties. It leaves out any time
before 0, after the present, or when the line was idle, so running out of cuts isn't held against
the line. If no time is left there's no share. Otherwise there is one, whatever the verdict.

Every judgment also has a `pile_growth`. That's the pieces in all piles, ready and unmatched, just
before the second time, less those just before the first, and it may be negative. Piles are empty
before time 0, and count as they stand now for any time after the present. The growth is 0 unless the
second time is later than the first. A period that would be `balanced`, but whose piles grew by more
than the tolerance's `pile_growth`, is `piling_up`. That tolerance is a whole number of pieces from 0
up, so if you leave it zero, no growth is tolerated.

A `balanced` line's handover points may still drift in small steps, since the tolerance is only for
the mean shift from one handover to the next. Each boundary's `lowest` and `highest` show how far its
point ranged.

If the verdict is `held_up`, look at the waiting in `operations`, at the timesheets in `operators`, and
at the training. `operations` only counts waiting for a machine with a bundle in hand, so it can be 0
everywhere. The rest of a timesheet's waiting is empty-handed, as when someone is only trained for an
operation that gets too little work. These reports and `machines` count from time 0 to the present,
including what's under way, so for a period, read them at both ends and subtract.

## Spare machines

An operation with one machine caps the line at that machine's pace. Try a spare at each operation that
has waiting, since the one with the most isn't always where it helps.

```c
sewline_OperationReportList reports = sewline_Line_operations(line);
for (size_t at = 0; at < reports.size; at++) printf("%zu: %.0f ms\n", at, reports.data[at].waiting_ms);
sewline_drop_OperationReportList(&reports);
```

To try one, add a machine to the plan, list it as that operation's spare, and make a new line. In the
example above, this gives the join a second machine:

```c
sewline_Machine with_spare[] = {{.position_cm = 0}, {.position_cm = 150}, {.position_cm = 210}};
int64_t spares[] = {2};
operations[1].spares = (sewline_IntList){spares, 1, 0};
plan.machines = (sewline_MachineList){with_spare, 3, 0};
```

- Any operation may have any number of spares, and has none if `spares` is left zero. A spare may be
  another operation's own machine or spare. A plan is refused with `unknown_spare`, `repeated_spare`
  or `own_machine_as_spare` if one isn't in the plan, is listed twice, or is that operation's own.
- The pile stays at the operation's own machine, and every bundle goes there first. Its holder takes
  that machine if it's free, or else the first free spare in the order listed, however far off, so
  list the nearest first. If none is free she waits, and the last in the chain chooses first. A repair
  gets its machine in the same way.
- A bundle has its machine from when she sets out for it until all its pieces are done, and is taken
  over there. It only gives it up sooner if its holder is taken off that operation. Bundles may
  overtake one another, and go on in the order in which they finish.
- Training, practice, mistakes and handover points belong to the operation, whichever machine is
  used. A defect's distance is measured between the operations' own machines.

## Taking an operator off an operation

`take_off` names an operator and an operation by their positions in the plan, and takes her off it
now. The line keeps its piles, its practice and its history. There's no call to put her back.

```c
sewline_NothingOrBadTakeOff answer = sewline_Line_take_off(line, 1, 0);  // Operator 1, operation 0.
if (answer.kind == sewline_NothingOrBadTakeOff_failed) printf("Refused, for reason %d\n", answer.failed);
```

- From that millisecond she counts as not trained for it or its repairs, in her own choices and in
  everyone else's. Her other skills and her place in the chain stay as they are.
- Anyone who is waiting chooses again at once. Anyone who is walking finishes her walk first.
- If she holds a bundle for that operation, it goes at once to the front of the operation's pile, and
  its machine comes free. It keeps its finished pieces and any half-sewn seam. Whoever picks it up
  carries on from there, at any machine that the operation may use, and that isn't a handover.
- Her report keeps its `practice` entry for that operation, with `is_taken_off` set, her credits and
  the speed that she had reached. Faults that she made there are still put down to her.

A call that's refused changes nothing, and gives the first of these reasons that applies:

| `sewline_BadTakeOff_…` | Why |
|-|-|
| `unknown_operator` | The operator isn't in the plan |
| `unknown_operation` | The operation isn't in the plan |
| `not_trained` | She isn't trained for it, or is already off it |
| `only_one_trained` | She's the only one left who is trained for it |

## What's proved

These hold for any plan, cuts and take-offs. The line keeps its bundles, credits and faults in one
ledger (src/ledger.stet), which is proved to have the planner's own operations and cuts, and the plan's
training less what people have been taken off.

The rules are about the line's own records, and only cover a report where they name it. So the credits
and speeds in `operators`, and the figures in `finished_garments`, `handovers`, `piles`, `defects` and
`fault_counts`, are only tested to match those records. The proofs also don't show that a call ends, or
that it can't abort.

- **No mixed garments.** A join only pairs bodies with parts of the same batch and size, and uses
  exactly as many as the bodies need. It never refuses two waiting bundles that would make a garment.
  That they're brought to it is only tested.
- **Trained hands only.** Nobody holds a bundle or earns a credit at an operation that she has no skill
  for or has been taken off. She only sews the bundle that she holds, at the operation that it has
  reached, and only takes one over from someone earlier in the chain.
- **Each operation once.** An operation has exactly one credit for each piece that has passed it. A
  handover changes no credit, nor how many of the bundle's pieces are done. Nothing is joined or
  finished with an operation still to do.
- **A handover keeps the work on a half-sewn piece.** The taker gets all that the piece has had so far.
  Whoever sits down to a piece is given just the time that the rest takes at her own speed, rounded up
  to a millisecond. That the work is kept between those two moments, that each new piece starts from
  nothing, and that it ends when it's due, are only tested.
- **No piece lost.** For each batch, size and part, `accounts` reports each piece in the place where
  the ledger has it, and those add up to the pieces that `cut` accepted.
- **No fault forgotten.** Every fault that's made has been repaired or is still on a piece, which may be
  a finished garment. It's recorded under the operation that made it and the operator who finished that
  seam. A piece that's sent back keeps all its faults, and the latest of those found is mended first.
  When faults are made and found, that a piece which fails is sent back, and which garment gets a joined
  part's fault, are only tested.
- **One bundle at a machine.** No two bundles ever have the same machine, so two people never sew or
  repair on one at once. A bundle's machine is its operation's own or one of its spares, a handover
  doesn't change it, and `machines` names just the operator who has it.
- **No machine wasted.** Nobody waits with a bundle while a machine that its operation may use is
  free. Which of the free ones she takes, and who chooses first, are only tested.
- **The machines agree with the operators.** The working times in `machines` add up to the sewing and
  repairing times in `operators`, and its pieces add up to the ledger's credits. Each machine's part of
  those totals, and the waiting in `operations`, are only tested.
- **The waiting share agrees with the timesheets.** The line records how many operators are busy at
  each moment. That record accounts for all the waiting in `operators`, and has nobody busy just when
  `is_idle` says so. `balance` gives the exact share from it for any period, leaving out idle time and
  the future. The share of a period that's over never changes.
- **The pile growth agrees with the piles.** The line records the pieces in all piles at each moment.
  That record has none before time 0, and from the present on it has the total of what `piles` reports.
  `balance` gives the exact growth from it for any period, and that of a period that's over never
  changes. That `piles` counts the right pieces is only tested.
- **No false approval.** A line is never called `balanced` if its waiting share or its pile growth is
  above the planner's tolerance. If the handover points that `balance` reports have settled, the verdict
  is `held_up` if it waited too much, or else `piling_up` if its piles grew too much, and otherwise
  `balanced`. Working out those points is only tested.
- **Taking someone off leaves the past alone.** `take_off` changes no credit or timesheet, and no
  handover that's on record. Any handover that it leads to at once is dated at that moment. It's
  accepted just when she and someone else are trained for the operation, and takes away only that
  training. A bundle that she gives up keeps its pieces, and those that are done stay done. That the
  next holder gets her work on a half-sewn piece is only tested.
- **Practice only helps.** It never slows anyone, or takes her beyond her best speed.
- **A refused call changes nothing.** That goes for `cut`, `run_for` and `take_off`, and the first two
  accept all that's within their limits. The checks on a plan's operations, spares and skills refuse
  just those that break a rule in `BadPlan`. That `new` accepts every plan which passes them, and which
  reason a refused `cut`, `run_for` or `take_off` gives, are only tested.
- **No untrue reason.** The `BadPlan` that `new` gives is true of the plan, and of the operation or
  operator that it names. Which of several true ones it gives, and `explain`'s words, are only tested.

## What's checked on every call

The proofs above rely on these, and a call aborts if one fails: that a bundle only moves on once all
its pieces are done, that a piece which awaits a repair earns no credit, that the parts which are
stacked together at a join are of one batch and size, and that a bundle which is picked up from a
pile isn't already in someone's hands. Overflow and the ranges of the plan's numbers are checked in
the same way.

## What's only tested

Everything that decides what happens next: who goes where and when, the order of the piles, when a
part is started, that nobody waits empty-handed without a reason, and that every garment with all
its parts does get finished. So are the times of walks and repairs, all that the reports say beyond
what's proved above, that the speeds and distances in use are the plan's, that the boundaries of a
period that's over stay the same, that slicing time differently changes nothing, and the C interface
itself.

| Where | What it does |
|-|-|
| tests/agreement.tests | Compares every report but the verdict with a plain model's (tests/model.tests), on invented lines with and without spares and take-offs |
| tests/seams.tests | Adds up the sewing on each piece with a stopwatch of its own, and sees who made each fault |
| tests/timesheets.tests | Compares the waiting share, the pile growth and the verdict with the timesheets and the piles, and asks again later |
| tests/piling_up.tests | Judges lines whose piles grow and shrink by known amounts |
| tests/verdicts.tests | Judges periods of a small line whose waiting was worked out by hand |
| tests/advice.tests | Runs the lines that the advice above is for: empty-handed waiting, a spare that gains nothing, and a drifting point |
| tests/spares.tests | Runs small lines with spare machines, whose results were worked out by hand |
| tests/take_offs.tests | Takes people off on small lines, in each activity, with results that were worked out by hand |
| tests/going_on.tests | Sews collars and sleeves partway through the work on bodies, and checks that half-made garments don't mount up |
| tests/waiting.tests | Finds a reason for each wait, without asking the code that moves the operators |
| tests/starting.tests | Checks that no part is started far ahead of the one before it |
| tests/joining.tests | Marks pieces with faults, to see that a join uses the oldest bundles first |
| tests/rules.tests | Checks what each invented line has made and credited, that cutting piles nothing up, and that nobody goes on with what she was taken off |
| tests/theory.tests | Compares simple lines with the published theory of bucket brigades |
| test/hosts.sh | Calls the built library from C, on the planner's line and on very large ones. Checks that crews with gaps in their training take at most three times as long as one without |
| slow/crews.sh | Times those crews on 25,000 garments. It takes over a minute, so run it by hand |

The model was written with the library's code in view, so it catches a later slip, and not a
misreading that they share. Nothing has been compared with a real factory. NOTES.md has the choices
that the spec left open.
