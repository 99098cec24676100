# Notes

## Open questions about the spec
None.

## What must always hold
1. **No mixed garments.** A body only gets sleeves and collars of its own size and cutting batch.
2. **Trained hands only.** Nobody holds or takes over work that she isn't trained for, or has been
   taken off.
3. **Each operation once.** No operation on a piece is skipped or credited twice, however often its
   bundle changes hands.
4. **No piece lost.** Every cut piece is in exactly one place, and no piece appears from nowhere.
5. **No fault forgotten.** A fault stays with its piece until it's repaired or reported as having
   left in a finished garment.
6. **The work gets done.** If someone is trained for each operation, every garment whose parts were
   all cut is finished.
7. **No machine wasted or shared.** Nobody waits for a machine while one that her bundle's operation
   may use is free. No two bundles ever have the same machine, so two people never use one at once.
8. **A judgment stands.** The same plan, cuts and take-offs give the same results however the planner
   slices the time, and a period that's over is judged the same whenever she asks.
9. **The waiting share agrees with the timesheets.** It's what the planner would get by reading them
   at both ends of the period, and leaving out the time when the line was idle.
10. **No false approval.** A line is never called balanced for a period in which it waited more than
    the planner tolerates, or in which its piles grew by more than she tolerates.
11. **The machines agree with the operators.** Their working times add up to the timesheets' sewing
    and repairing, and their pieces add up to the operators' credits.
12. **Taking someone off leaves the past alone.** It changes no credit, timesheet or handover from
    before that moment, and a call that's refused changes nothing.
13. **No untrue reason.** The reason for refusing a plan is true of that plan.

## Other rules
These are the ones that neither SPEC.md nor README.md gives.

### Where an operator goes
- All three parts share one chain, in the plan's order of operations. When she finishes a bundle, it
  reaches its next pile or join at once, and she goes on to the very next operation if she's trained
  for it. If that takes her bundle or is the first on its part, she passes the pile and takes the work
  that her bundle has just made there. Otherwise she takes the first bundle on its pile of the same
  batch and size, even a repair or one that was put back, and carries it there. If there's no such
  work she's empty-handed, as she is after a repair or a bundle whose pieces were all sent back.
- An empty-handed operator goes to the furthest-along work that she's trained for, on a pile or with
  anyone earlier in the chain, and waits if there's none. She leaves a pile that's ahead of her to
  those later in the chain, unless none of them is trained for it. With nothing else to do, she goes
  to the first such pile in the order of the operations. She walks straight from the machine where
  she is, and chooses again when she arrives.
- At one operation, the bundles that have machines are furthest along, then those in other hands, and
  then the pile. Of two that have machines, or two that don't, the one that's held later in the chain
  is further along, whatever their progress.
- If two bundles finish in the same millisecond, the one that's held later in the chain goes first. So
  its holder doesn't yet find the other on a pile, and of two repaired pieces that go to the front of
  one pile, hers ends up behind.

### Handovers and take-offs
- A bundle is only taken over at the machine that it has, or else at its operation's own, and not
  while it's being carried or is already changing hands. She waits there for it. A repair can be
  taken over too, and counts in the verdict like any other handover.
- A half-sewn piece that's taken over or put back is credited to whoever finishes it. Any fault in
  that seam is put down to her too.
- An operation's waiting leaves out the time that a handover takes.
- An operator who is taken off her bundle's operation stops sewing, repairing or taking it over at
  once, but finishes a walk empty-handed. A handover that had begun stays on record.
- A bundle that's put back counts in its pile with all of its pieces, even those that are done. If it
  has had no work at all, it counts as not started again.

### Piles and joins
- Piles and joins serve bundles in the order in which they came, and have no limit.
- The first part on the line is started in the order in which it was cut. A later part is only
  started once the operation before its first has done pieces of the same batch and size, and just
  enough bundles to keep up. That holds for bodies that begin at a join too. So if collars come
  first, a lot with no collars stays unstarted.
- If a join has parts for only some of a bundle's bodies, those go on as a bundle of their own, and
  the rest wait.
- Pieces that are only cut are in no pile, and count as not started, even if they begin at a join.
  Bodies count as piled there once they're matched with parts that have had work. Parts count as
  joined from when they're matched, which is before they're sewn on.

### Practice and repairs
- Practice is per operator and operation, and counts credited pieces. A repair, or an inspection that
  a piece fails, earns neither credit nor practice.
- A piece that fails goes alone to the front of the pile of the operation at fault, and after its
  repair to the front of the inspection's. Those trips take no time. The fault that was made last is
  mended first, or of two made at once, that of the later operation. A faulty part that's already
  joined takes its garment back with it.
- No piece is beyond repair, so a repair always works and nothing is scrapped.

### Plans, times and limits
- A plan with several faults is refused for the first in the order that's listed on `Route.new`. The
  operators' skills are checked after that, and last that someone is trained for each operation.
- Each piece's time and each walk is rounded up to a whole millisecond. There are no breaks or shifts.
- The spec gives no limits, but the plan's numbers have wide ranges so that no piece's or walk's time
  overflows. They're in src/plan.stet and the C header. A bundle has 1 to 1,000,000 pieces.
- Work can outlast the clock, as with eleven million repairs that each take 27 years.
  `run_until_idle` then aborts when the clock overflows, after some 290 million years, and doesn't
  return as though it had finished. Its `try_` form reports that instead.
