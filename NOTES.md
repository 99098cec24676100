# Notes

## Open questions about the spec
None.

## What must always hold
1. **No mixed garments.** A body only gets sleeves and collars of its own size and cutting batch.
2. **Trained hands only.** Nobody holds or takes over work that she isn't trained for. From the
   millisecond that she's taken off an operation, she counts as not trained for it.
3. **Each operation once.** No operation on a piece is skipped or credited twice, however often its
   bundle changes hands.
4. **No piece lost.** Every cut piece is in exactly one place, and no piece appears from nowhere.
5. **No fault forgotten.** A fault stays with its piece until it's repaired or reported as having
   left in a finished garment.
6. **The work gets done.** If someone is trained for each operation, every garment whose parts were
   all cut is finished, and two people never use one machine at once.
7. **Looking changes nothing.** The same plan, cuts and take-offs give the same results, however the
   planner slices the time.
8. **The waiting share agrees with the timesheets.** It's what the planner would get by reading them
   at both ends of the period, and leaving out the time when the line was idle.
9. **No false approval.** A line is never called balanced for a period in which it waited more than
   the planner tolerates, or in which its piles grew by more than she tolerates.
10. **A judgment stands.** That of a period that's over, with its pile growth, is the same whenever
    the planner asks, and however she sliced the time.
11. **No machine wasted or shared.** Nobody waits for a machine while one that her bundle's operation
    may use is free, and no two bundles ever have the same machine.
12. **The machines agree with the operators.** Their working times add up to the timesheets' sewing
    and repairing, and their pieces add up to the operators' credits.
13. **Taking someone off leaves the past alone.** It changes no credit, timesheet or handover from
    before that moment, and a call that's refused changes nothing.
14. **No untrue reason.** The reason for refusing a plan is true of that plan.

## Other rules
- The three kinds of part share one chain, since the planner lists all operations in one order. An
  operator who finishes the collars leaves them at their join, and goes on to the next operation's
  part, of the same batch and size.
- An operator who isn't trained for her neighbor's work leaves it, and goes to the furthest-along
  work that she is trained for, which may be with someone earlier in the chain. If there's none, she
  waits.
- An empty-handed operator goes to the furthest-along work that she's trained for, on a pile or with
  someone earlier in the chain. She leaves a pile that's ahead of her to those later in the chain,
  unless none of them is trained for it, or she has nothing else to do. With nothing else to do, she
  goes to the first such pile in the order of the operations.
- At one operation, the bundles that have machines are furthest along, then those in other hands, and
  then the pile. Of two that have machines, or two that don't, the one that's held later in the chain
  is further along, whatever their progress.
- She walks straight there, from the machine where she really is, and chooses again when she arrives.
- A bundle is only taken over at the machine that it has, or else at its operation's own, and not
  while it's being carried or is already changing hands. She waits there for it. A repair can be
  taken over too, and counts in the verdict like any other handover.
- A piece that changes hands halfway through a seam is credited to whoever finishes it. Any fault in
  that seam is put down to her too.
- When a finished bundle makes work for the very next operation, its operator goes on with that if
  she's trained for it, and passes the pile. Otherwise the bundle reaches its own next pile or join
  at once. Piles and joins serve bundles in the order in which they came.
- If the very next operation neither takes her finished bundle nor is the first on its own part, and
  she's trained for it, she at once takes the first bundle on its pile of the same batch and size, and
  carries it there. That may be a repair, or one that was put back. If there's none, she's
  empty-handed, as she is after a repair or a bundle whose pieces were all sent back. A bundle that
  someone earlier in the chain finishes in the same millisecond isn't yet on that pile.
- Any operation may list spares from the plan's machines, even ones that other operations use. A plan
  is refused if a spare isn't in it, is listed twice for one operation, or is that operation's own.
- An operation has one pile, at its own machine. An operator picks up a bundle there, and carries
  there any bundle that has yet to get a machine, even if she's already at one of the spares.
- There she takes the operation's own machine if it's free, or else the first free spare in the order
  listed, however far off. If none is free, she waits there for any of them. If several people want
  machines at once, the last in the chain chooses first. A repair gets its machine in the same way.
- A bundle has its machine from the moment it's taken, so nobody else can have it during the walk
  there. It keeps that one until all its pieces are done, even if it changes hands or another comes
  free. It's never split between machines, unless its holder is taken off that operation.
- Bundles may overtake one another, and go on in the order in which they finish. If two finish at
  once, the one that's held later in the chain goes first. Each repaired piece goes to the front of a
  pile, so there the one that went first ends up behind.
- Training, practice, mistakes and handover points belong to the operation, whichever machine is
  used. A defect's distance is measured between the operations' own machines.
- The reports on machines and operations count from time 0 to the present millisecond. An operation's
  waiting is only that with a bundle in hand, and leaves out the time that a handover takes.
- The first part on the line is started in the order in which it was cut. A later part is only
  started once the operation before its first has done pieces of the same batch and size, and just
  enough bundles to keep up. That holds for bodies that begin at a join too. So if collars come
  first, a lot with no collars stays unstarted.
- If a join has parts for only some of a bundle's bodies, those go on as a bundle of their own, and
  the rest wait. Piles have no limit.
- Pieces that are only cut are in no pile, and count as not started, even if they begin at a join.
  Bodies count as piled there once they're matched with parts that have had work. Parts count as
  joined from when they're matched, which is before they're sewn on.
- Taking an operator off an operation covers its repairs too, and is for good. Anyone who is waiting
  chooses again at once, and anyone who is walking does when she arrives. Her report keeps that
  operation's credits and speed, and her faults there stay hers.
- It's refused for the first of these that applies: the operator isn't in the plan, the operation
  isn't, she isn't trained for it or is already off it, or nobody else is still trained for it.
- If she holds a bundle for that operation, she stops sewing, repairing or taking it over at once, but
  finishes a walk empty-handed. A handover that had begun stays on record. The bundle's trip to the
  pile takes no time, and picking it up from there isn't a handover.
- A bundle that's put back counts in its pile with all of its pieces, even those that are done. If it
  has had no work at all, it counts as not started again. A seam that was left halfway is carried on
  from there, and is credited to whoever finishes it.
- Practice is per operator and operation, and counts credited pieces. A repair, or an inspection that
  a piece fails, earns neither credit nor practice.
- A piece that fails goes alone to the front of the pile of the operation at fault, and after its
  repair to the front of the inspection's. Those trips take no time. The fault that was made last is
  mended first, or of two made at once, that of the later operation. A faulty part that's already
  joined takes its garment back with it.
- No piece is beyond repair, so a repair always works and nothing is scrapped.
- A line is balanced when its handover points move little from one handover to the next, hardly anyone
  waits and its piles hardly grow. The planner says how much of each it will tolerate. The points may
  still drift in small steps, which their lowest and highest show.
- Each piece's time and each walk is rounded up to a whole millisecond. There are no breaks or shifts.
- The spec gives no limits, but the plan's numbers have wide ranges so that no piece's or walk's time
  overflows. They're in src/plan.stet and the C header. A bundle has 1 to 1,000,000 pieces.
- Work can outlast the clock, as with eleven million repairs that each take 27 years.
  `run_until_idle` then aborts when the clock overflows, after some 290 million years, and doesn't
  return as though it had finished. Its `try_` form reports that instead.
