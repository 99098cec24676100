# Reviews

## 2027-01-09, at 9ce439f

**No bug found.**

### What was tried
All of it ran against the released library, from callers that aren't committed.
- 400,000 invented lines on four threads, with shared and spare machines, many ties, the ends of the
  plan's ranges, and 250,000 take-offs of someone who held a bundle. Half were read at every
  millisecond. The garments, piles, peaks, timesheets, time sewn and repaired, waiting shares, defects'
  distances and reasons for refusing a take-off agreed with the caller's own counts, and slicing the
  time changed nothing. Valgrind found nothing in 300 of them.
- The planner's shirt line, with each of its three people taken off each of the 12 operations at hour 16.
- Times for 50,000 and 200,000 garments, with one huge bundle against many single pieces, huge piles, a
  lot for each garment, and 60 people each taken off all but one of 60 operations. None took over 2
  seconds, or 3 with the accounts and a verdict read every hour.
- README.md's first example and the planner's figures, which are right, and overflowing the clock,
  which the `try_` form reports.

### For the owner to decide
Each of these follows NOTES.md, but could mislead a planner. The worst is first. Unless it says
otherwise, the operations sew bodies on machines 100 cm apart, everyone is trained for all of them at
100%, walks 100 cm a second and takes over in no time, and the tolerances are 0.1 for the shift and
0.05 for waiting.

1. **A line that a take-off has buried in piles can be `balanced`.** On the planner's "Slowest to
   fastest" line, take Bea (1) off "hem sleeve" (3) at hour 16. The week makes 928 shirts in place of
   1,156, and ends with 1,720 sleeves waiting there and 868 pieces at "set collar", in place of 0 and 4.
   Both piles grow over the last day, whose verdict is `balanced`. Should piles count in the verdict?
2. **A period can be `balanced` though its handovers stopped near the start.** Take operations of 10 s
   and 40 s, two operators, and 5,000 bundles of 4. Take operator 0 off operation 1 at hour 1, and run
   to hour 40. All 22 handovers are in the first hour, which is `held_up`. The other 39 hours are
   `too_few_handovers`, and pile up 10,532 pieces. The 40 hours together are `balanced`. Should a
   verdict need handovers all through its period?
3. **`held_up` can come with no waiting at any operation.** Take operations of 30 s and 10 s, two
   operators of whom the second is trained only for the second operation, and 5,000 bundles of 4.
   Hours 32 to 40 are `held_up`, with a share of 0.336, but `operations` reports 0 for both, since she
   waits empty-handed. README.md and the header say to look there for the cause, and add a spare. Should
   they send the planner to the timesheets and the training too?
4. **A distant spare can make a line far slower.** Take two operations of 1 s, two operators and two
   bundles of 2, which are done at 7 s. With a spare for operation 0 at 5,000 cm they're done at 103 s,
   since she walks 50 s to save a wait of 2. Should she wait when that's quicker?
5. **The order of two take-offs in one millisecond matters.** Take three operations of 1 s with all
   their machines at 0 cm, two operators and two bundles of 2. At 2,500 ms, take operator 1 off
   operations 0 and 1. In that order there's no handover, and the line is idle at 10,000. In the other
   order she takes over at operation 0 between the calls and gives the bundle up at once, that handover
   stays on record, and the line is idle at 9,500. Should one call be able to name several operations?
