# Notes

## Open questions about the spec
- **What does an operator do when she isn't trained for her neighbor's work?** She leaves it, and
  goes to the furthest-along work that she is trained for, which may be with someone earlier in the
  chain. If there's none, she waits.
- **How do three kinds of part share one chain?** The planner lists all operations in one order. An
  operator who finishes the collars leaves them at their join, and goes on to the next operation's
  part, of the same batch and size.
- **Who is credited with a piece that changes hands halfway through a seam?** Whoever finishes it.
- **When is a line balanced?** When its handover points have stopped moving and hardly anyone waits.
  The planner says how much of each it will tolerate.
- **Can a piece be beyond repair?** No. The spec doesn't mention scrap, so a repair always works.

## What must always hold
1. **No mixed garments.** A body only gets sleeves and collars of its own size and cutting batch.
2. **Trained hands only.** Nobody holds or takes over work that she isn't trained for.
3. **Each operation once.** No operation on a piece is skipped or credited twice, however often its
   bundle changes hands.
4. **No piece lost.** Every cut piece is in exactly one place, and no piece appears from nowhere.
5. **No fault forgotten.** A fault stays with its piece until it's repaired or reported as having
   left in a finished garment.
6. **The work gets done.** If someone is trained for each operation, every garment whose parts were
   all cut is finished, and two people never use one machine at once.
7. **Looking changes nothing.** The same plan and cuts give the same results, however the planner
   slices the time.
