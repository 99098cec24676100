# sewline

sewline is a library for C that tells a planner whether a sewing line will balance itself when it's
run as a *bucket brigade*. In such a line, each operator carries her bundle forward. When the last one
finishes, she walks back and takes over her neighbor's bundle. The neighbor does the same, and the
first operator starts a new one.

You supply one style's operations, the machines, the operators' skills and the cut bundles. The
library advances collars, sleeves and bodies, joins those of one size and batch, speeds people up
with practice, and returns faulty pieces from inspection. It reports the finished garments, where
bundles changed hands, the piles, the waiting, and how far each defect traveled.

## Run a line

This program gives two operators a line of four operations, runs it for a day, and asks whether it
balanced. Save it as example.c.

```c
#include <stdio.h>
#include "sewline.h"

int main(void) {
  // The line hems sleeves, sets two of them into each body, and then sews two more seams.
  sewline_Task set_sleeves = {.kind = sewline_Task_join, .join = {sewline_Part_sleeve, 2}};
  sewline_Operation operations[] = {
    {.part = sewline_Part_sleeve, .machine = 0, .standard_ms = 15000},
    {.part = sewline_Part_body, .task = set_sleeves, .machine = 1, .standard_ms = 40000},
    {.part = sewline_Part_body, .machine = 2, .standard_ms = 30000},
    {.part = sewline_Part_body, .machine = 3, .standard_ms = 30000},
  };
  sewline_Machine machines[] = {{.position_cm = 0}, {.position_cm = 150}, {.position_cm = 300}, {.position_cm = 450}};

  // Both operators can do everything, and the slower one comes first.
  sewline_Skill slow[4], fast[4];
  for (int at = 0; at < 4; at++) {
    slow[at] = (sewline_Skill){.operation = at, .speed_percent = 70, .best_speed_percent = 90, .pieces_to_halfway = 200};
    fast[at] = (sewline_Skill){.operation = at, .speed_percent = 120, .best_speed_percent = 120};
  }
  sewline_Operator operators[] = {{.skills = {slow, 4, 0}}, {.skills = {fast, 4, 0}}};
  sewline_Plan plan = {
    .operations = {operations, 4, 0},
    .machines = {machines, 4, 0},
    .operators = {operators, 2, 0},
    .walking_cm_per_second = 100,
    .repair_percent = 200,
  };

  // The try_ form reports a number that's out of range, where the plain form would abort.
  sewline_LineOrBadPlan made;
  if (sewline_try_Line_new(NULL, &plan, &made) != sewline_RETURNED) return puts(sewline_stopped()), 1;
  if (made.kind == sewline_LineOrBadPlan_failed) return 1;  // sewline_explain says why.
  sewline_Line *line = &made.ok;

  sewline_Lot lot = {.batch = 1, .size = 40};
  for (int bundle = 0; bundle < 100; bundle++) {
    if (sewline_Line_cut(line, &lot, sewline_Part_sleeve, 10).kind != sewline_NothingOrBadCut_ok) return 1;
    if (sewline_Line_cut(line, &lot, sewline_Part_body, 5).kind != sewline_NothingOrBadCut_ok) return 1;
  }

  // Run for eight hours, and judge all but the first, in which the line fills.
  const int64_t hour_ms = 3600000;
  if (sewline_Line_run_for(line, 8 * hour_ms).kind != sewline_NothingOrBadTime_ok) return 1;
  sewline_Tolerance tolerance = {.mean_shift = 0.1, .waiting_share = 0.05, .pile_growth = 100};
  sewline_Balance balance = sewline_Line_balance(line, hour_ms, 8 * hour_ms, &tolerance);

  const char *verdicts[] = {"too_few_handovers", "shifting", "held_up", "balanced", "piling_up"};
  printf("%ld garments, %s\n", (long)sewline_Line_finished_garments(line), verdicts[balance.verdict]);
  sewline_drop_Balance(&balance);
  sewline_drop_Line(line);
}
```

Build the library and the program from the project's folder, and run it:

    stet release sewline.stet --lib c -o out
    cc -O2 -iquote out example.c out/sewline_rt.c out/sewline_try.c out/libsewline.a -pthread -lm -o out/example
    out/example

It prints `430 garments, balanced`.

hosts/c/planner.c is a fuller caller, which you build in the same way. It runs a shirt line for a week.
Three people make 1,156 shirts when they stand from slowest to fastest, 720 in the opposite order, and
844 at fixed stations. Six people on a shirt with slow sleeves are held up at 1,632, until the planner
finds the spare machine that lets them balance and make 1,908.

## Read the verdict

`balance` judges the period from one time up to just before another, and takes any two times. It gives
the first of these verdicts that applies.

| Verdict | What it means |
|-|-|
| `too_few_handovers` | Some operator after the first took over fewer than two times, the line has only one operator, or the period has no waiting share. |
| `shifting` | The point on the line where someone takes over moved by more than the tolerance's `mean_shift`, on average, from one of her handovers to the next. A point runs from 0 to 1. |
| `held_up` | The operators waited for more than the tolerance's `waiting_share` of their time. |
| `piling_up` | The piles grew by more than the tolerance's `pile_growth`. That's a number of pieces from 0 up, so leaving it zero tolerates no growth. |
| `balanced` | The line stayed within all three tolerances. |

Whatever the verdict, the result has the figures behind it.

- `boundaries` describes each operator's handover point. A `balanced` line's points may still drift in
  small steps, so look at `lowest` and `highest` too.
- `waiting_share` is the part of the operators' time that their timesheets count as waiting, even while
  the line fills or empties. It leaves out any time before 0, after the present, or when the line was
  idle, so running out of cuts isn't held against the line. If no time is left, there's no share.
- `pile_growth` is the pieces in all piles, ready and unmatched, just before the second time, less those
  just before the first. It may be negative, and is 0 unless the second time is later. Piles count as
  empty before time 0, and as they stand now for any time after the present.

If the line is `held_up`, look at the waiting in `operations`, the timesheets in `operators`, and the
training. `operations` only counts waiting for a machine with a bundle in hand, so it can be 0
everywhere. The rest is empty-handed waiting, as when someone's only operation gets too little work.

## Read the other reports

out/sewline.h documents every type and function. You can call `cut`, `run_for` and `run_until_idle` in
any order, and read these between them.

| `sewline_Line_…` | What it tells you |
|-|-|
| `finished_garments`, `now_ms`, `is_idle` | The output and the time so far, and whether any work is left |
| `handovers` | Each takeover, and its point on the line |
| `piles` | The pieces that wait at each operation, now and at most |
| `defects`, `fault_counts` | Where each fault was made and found, and how far it went |
| `operators` | What each is doing and where, how she spent her time, and her credits and speeds |
| `machines` | Who has each one, the time spent working on it, and the pieces credited on it |
| `operations` | How long operators have waited at each for a machine |
| `accounts` | Where the cut pieces of each batch, size and part are |

Times and counts run from time 0 to the present, and include what's under way. For a period, read them
at both ends and subtract.

Free what `accounts`, `operators`, `machines`, `operations` and `balance` return, with its
`sewline_drop_…`. `handovers`, `piles` and `defects` point into the line, and are valid until it next
changes. A line keeps its whole history. With 40 operations and 12 operators, 250,000 garments take
about a second and 80 MB in bundles of 10, or 5 seconds and 500 MB in bundles of 1.

## Try a spare machine

An operation with one machine caps the line at that machine's pace. Try a spare at each operation that
has waiting, since the one with the most isn't always where it helps. Add a machine to the plan, list
its index in that operation's `spares`, and make a new line. If you add a fifth machine to the example,
`operations[1].spares = (sewline_IntList){(int64_t[]){4}, 1, 0};` lets the join use it.

- An operation may have any number of spares, even machines that other operations use. A plan is refused
  if a spare isn't in it, is listed twice for one operation, or is that operation's own machine.
- The pile stays at the operation's own machine, and every bundle or repair goes there first. Its holder
  takes that machine if it's free, or else the first free spare in the list, however far off, so list
  the nearest first. If none is free she waits there, and the last in the chain chooses first.
- A bundle has its machine from when she sets out for it until all its pieces are done, even if it's
  taken over or another machine comes free. Bundles go on in the order in which they finish, so they may
  overtake one another.
- Training, practice, mistakes and handover points belong to the operation, whichever machine is used.
  A defect's distance is measured between the operations' own machines.

## Take an operator off an operation

`sewline_Line_take_off(line, 1, 0)` takes operator 1 off operation 0, now and for good.

- From that millisecond she counts as not trained for it or its repairs. Anyone who is waiting chooses
  again at once, and anyone who is walking finishes her walk first.
- If she holds a bundle for that operation, it goes at once to the front of the pile, and its machine
  comes free. It keeps its finished pieces and any half-sewn seam. Whoever picks it up carries on from
  there, at any machine that the operation may use, and that isn't a handover.
- Her report keeps her credits and speed for that operation, with `is_taken_off` set. The faults that
  she made there are still put down to her.

The call is refused for the first of these reasons that applies: the operator isn't in the plan
(`unknown_operator`), the operation isn't (`unknown_operation`), she isn't trained for it or is already
off it (`not_trained`), or nobody else is still trained for it (`only_one_trained`).

## What's proved and what's only tested

In short, the line's bookkeeping is proved, and how the operators behave is only tested.

**These are proved** for any plan, cuts and take-offs. They're about the line's own records, which have
the planner's operations, cuts and training, and they only cover a report where they name it.

- A join only pairs bodies with parts of the same batch and size, and uses just as many as they need.
  Given two bundles that would make a garment, it accepts them.
- Nobody holds a bundle or earns a credit at an operation that she isn't trained for. She only sews her
  own bundle, at the operation that it has reached, and only relieves someone earlier in the chain.
- Each operation has exactly one credit for each piece that has passed it. Nothing is joined or finished
  with an operation still to do.
- A bundle that's taken over or put back keeps its finished pieces and all the work on a half-sewn one.
  Whoever sits down to a piece is given the time that the rest takes at her own speed, rounded up.
- `accounts` reports each piece where the records have it, and adds up to what `cut` accepted.
- Every fault has been repaired or is still on a piece, and names the operation and the operator who
  finished its seam. A piece that's sent back keeps its faults, and the latest found is mended first.
- No two bundles have the same machine, and nobody waits with a bundle while one that it may use is
  free. A bundle's machine is its operation's own or a spare, a handover doesn't change it, and
  `machines` names just the operator who has it.
- The working times in `machines` add up to those in `operators`, and its pieces add up to the credits.
- The waiting share agrees with the timesheets in `operators` and with `is_idle`, and the pile growth
  agrees with `piles`. Neither changes once its period is over.
- A line is never `balanced` if it waited more, or its piles grew more, than the planner tolerates. Given
  the figures that it reports, `balance` says `held_up`, `piling_up` or `balanced` just when it should.
- `take_off` is accepted just when she and someone else are trained for the operation, and removes only
  that training. It changes no credit, timesheet or recorded handover, and backdates no new one.
- Practice never slows anyone, or takes her beyond her best speed.
- A refused `cut`, `run_for` or `take_off` changes nothing, and the first two accept all that's within
  their limits. The checks on a plan's operations, spares and skills refuse just those that break a
  rule, and the reason that `new` gives is true of the plan.

**The proofs rely on a few checks that run on every call,** and abort it if they fail. These check that a
bundle only moves on once all its pieces are done, that a piece which awaits repair earns no credit,
that parts which are stacked at a join are of one lot, that a bundle on a pile is in nobody's hands,
that an operator can do the work that she has chosen, and that no number is out of range. It isn't
proved that a call ends, or that it can't abort.

**Everything else is only tested.** That includes:

- Who goes where and when, which free machine she takes, the order of the piles, when a part is started
  or brought to its join, and that every garment with all its parts gets finished.
- How long walks and repairs take, that the speeds and distances in use are the plan's, that a half-sewn
  seam's work is untouched until someone sits down to it, and that a piece ends when it's due.
- When faults are made and found, that a piece which fails is sent back, and which garment gets a joined
  part's fault.
- The handover points and boundaries, the counts in `piles`, and every other figure in a report.
- That slicing time differently changes nothing.
- That `new` accepts every plan which passes its checks, which reason a refusal gives, and the C
  interface itself.

The tests run small lines that were worked out by hand, compare simple lines with the published theory
of bucket brigades, and compare invented lines with a plain model (tests/model.tests) and a separate
stopwatch (tests/seams.tests). The model was written with the library's code in view, so it catches a
later slip, and not a misreading that they share. Nothing has been compared with a real factory.

To check it all, run `stet prove --thorough` and `stet test --thorough --scripts`. The second also runs
the example above and some very large lines from C. slow/crews.sh times large crews, and takes over a
minute, so run it by hand. NOTES.md has the rules that this page leaves out.
