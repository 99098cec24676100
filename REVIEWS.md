# Reviews

## 2027-01-09, at 9ce439f

**No bug found.**

### What was tried
All of it ran against the released library, from callers that aren't committed.
- 400,000 invented lines on four threads, with shared and spare machines, many ties, the ends of the
  plan's ranges, and 250,000 take-offs of someone who held a bundle. Half were read at every
  millisecond. The garments, piles, peaks, timesheets, time sewn and repaired, waiting shares, defects'
  distances and reasons for refusing a take-off agreed with the caller's own counts, and slicing the
  time changed nothing. Valgrind found nothing in 300 of them.
- The planner's shirt line, with each of its three people taken off each of the 12 operations at hour 16.
- Times for 50,000 and 200,000 garments, with one huge bundle against many single pieces, huge piles, a
  lot for each garment, and 60 people each taken off all but one of 60 operations. None took over 2
  seconds, or 3 with the accounts and a verdict read every hour.
- README.md's first example and the planner's figures, which are right, and overflowing the clock,
  which the `try_` form reports.

### For the owner to decide
Each of these follows NOTES.md, but could mislead a planner. The worst is first. Unless it says
otherwise, the operations sew bodies on machines 100 cm apart, everyone is trained for all of them at
100%, walks 100 cm a second and takes over in no time, and the tolerances are 0.1 for the shift and
0.05 for waiting.

1. **A line that a take-off has buried in piles can be `balanced`.** On the planner's "Slowest to
   fastest" line, take Bea (1) off "hem sleeve" (3) at hour 16. The week makes 928 shirts in place of
   1,156, and ends with 1,720 sleeves waiting there and 868 pieces at "set collar", in place of 0 and 4.
   Both piles grow over the last day, whose verdict is `balanced`. Should piles count in the verdict?
2. **A period can be `balanced` though its handovers stopped near the start.** Take operations of 10 s
   and 40 s, two operators, and 5,000 bundles of 4. Take operator 0 off operation 1 at hour 1, and run
   to hour 40. All 22 handovers are in the first hour, which is `held_up`. The other 39 hours are
   `too_few_handovers`, and pile up 10,532 pieces. The 40 hours together are `balanced`. Should a
   verdict need handovers all through its period?
3. **`held_up` can come with no waiting at any operation.** Take operations of 30 s and 10 s, two
   operators of whom the second is trained only for the second operation, and 5,000 bundles of 4.
   Hours 32 to 40 are `held_up`, with a share of 0.336, but `operations` reports 0 for both, since she
   waits empty-handed. README.md and the header say to look there for the cause, and add a spare. Should
   they send the planner to the timesheets and the training too?
4. **A distant spare can make a line far slower.** Take two operations of 1 s, two operators and two
   bundles of 2, which are done at 7 s. With a spare for operation 0 at 5,000 cm they're done at 103 s,
   since she walks 50 s to save a wait of 2. Should she wait when that's quicker?
5. **The order of two take-offs in one millisecond matters.** Take three operations of 1 s with all
   their machines at 0 cm, two operators and two bundles of 2. At 2,500 ms, take operator 1 off
   operations 0 and 1. In that order there's no handover, and the line is idle at 10,000. In the other
   order she takes over at operation 0 between the calls and gives the bundle up at once, that handover
   stays on record, and the line is idle at 9,500. Should one call be able to name several operations?

## 2027-01-09, at 1b6aa24

**Two bugs found.** The first can halve a line's output, and the second is a wrong reason for a refusal.

Unless an input says otherwise, each operation has its own machine, 100 cm after the one before.
Everyone is trained for everything at 100%, walks 100 cm a second and takes over in no time. There are
no mistakes, and the tolerances are 0.1 for the shift and 0.05 for waiting.

### Bug 1: the chain breaks when collars or sleeves are sewn partway through the work on bodies
**Input.** Four operations of 1 s: sew bodies, sew collars, sew bodies, and join one collar. There are
two operators. For each of batches 0, 1 and 2, cut one body and then one collar. Run for 4,000 ms, when
operator 0 has just finished batch 1's collar at operation 1. Its body is ready at operation 2, and
nobody is on the way to it.

**Right answer.** She goes on to that body. NOTES.md says that "an operator who finishes the collars
leaves them at their join, and goes on to the next operation's part, of the same batch and size", and
README.md that each operator carries her work forward. She does so if the collars are listed first.

**What it did.** She leaves the body on its pile, walks back to operation 0 and starts batch 2.

Over a week, this gives a wrong answer to whether the line balances itself. Here are the planner's
shirt (with its usual 38 s to set sleeves), its six people and its order, for 40 hours. Only the order
of the first six operations differs, and the machines stand in that order.

| Sewn first | Shirts | The last day | Ready at "set collar" |
|-|-|-|-|
| Collars, sleeves, bodies | 2,264 | `balanced` | 0 |
| Bodies, sleeves, collars | 2,264 | `balanced` | 0 |
| Bodies, collars, sleeves | **1,068** | `too_few_handovers` | **2,004** |
| Collars, bodies, sleeves | **1,068** | `too_few_handovers` | **2,244** |

The verdict needn't give any warning. Take 20 operations of 10 s, of which one sews collars, the last
joins them, and the rest sew bodies. There are three operators, at 50%, 100% and 150%, and 2,000 bundles
of 4 of each part. With the collars at operation 0, 40 hours make 2,036 garments, near the 2,160 that
they'd make with no walking. With the collars at operation 1 they make **1,292**, and 6,696 bodies pile
up at operation 2. The last day is `balanced` both times.

Two other rules in NOTES.md ("When a finished bundle makes work for the very next operation…" and "She
leaves a pile that's ahead of her…") do allow what she did, so NOTES.md disagrees with itself. I count
it as a bug because these are ordinary ways to make a shirt, `new` accepts them, and nothing tells a
planner that they'll stop the line from working as a bucket brigade.

### Bug 2: a plan that sets each sleeve separately is refused with a reason that's untrue
**Input.** Four operations: sew sleeves, join one sleeve, sew sleeves, and join one sleeve.

**Right answer.** `joined_twice(3)`, "operation 3 joins a part that's already joined". That's the rule
which the plan breaks.

**What it did.** It gave `never_joined(2)`, which `explain` words as "operation 2 works on a part that
no later operation joins". Operation 3 does join it, so the planner is told to add what she already has.

### What else was tried
All of it ran against the released library, from C++ callers that aren't committed, and found no bug.
- All 813,616 lists of up to five operations, of any part and task. Just the right ones were accepted,
  and every reason was true, apart from those like bug 2's.
- 50,000 invented lines with take-offs, each run again with its machines renumbered and moved or
  mirrored, its skills shuffled, sleeves and collars swapped, and extreme numbers for its lots. Every
  report stayed the same, and every garment that had its parts was finished.
- 50,000 lines without take-offs gave the same reports as the library before the ticket (dc510a1).
  README.md's two large lines are as quick as they were, and take the time and memory that it says.
- The C interface: NaN, bad tags, numbers out of range, empty lists, 406 limits on the heap, freeing the
  plan before the run (under Valgrind), and four threads reading one line (under Helgrind).
- The rates of faults and escapes over a million pieces, and 20,000 neighboring seeds.
- The planner's shirt with 200 seeds at each of six fault rates, slow walkers, and unequal bundles.

### For the owner to decide
1. **A line that makes no garments can be `balanced`.** On the planner's "Slowest to fastest" line, cut
   450 bundles of each part, with the collars and sleeves in size 40 and the bodies in 41. The 40 hours
   make no shirts, leave 5,400 parts at the joins, and are `balanced`. This adds to the last review's
   first question. Should output or piles count in the verdict?
2. **The operation with the most waiting isn't always "where a spare machine would help",** as the
   header says. Take operations of 30, 40 and 10 s on bodies, operators at 75%, 125% and 125%, and 1,500
   bundles of 4. Eight hours make 892 garments, with 3.1 hours of waiting at operation 0 and 2.7 at
   operation 1. A spare at the same spot makes it 892 for operation 0, and 992 for operation 1. This was
   rare, at 26 of 2,275 invented lines that were `held_up`. Should the documents say to try each?
3. **A handover point that's still moving can be `balanced`,** if it moves in small steps. Take 20
   operations of 10 s on bodies, a beginner who goes from 20% toward 140% (halfway in 300 pieces), a
   second operator at 150%, and 5,000 bundles of 4. The 40 hours are `balanced`, though the point ranges
   from 0.13 to 0.41. NOTES.md says "stopped moving". Should the range count too?
4. **A large crew with narrow training is slow to simulate.** Take size_test.c's line with 100
   operations, 100 operators, a mistake chance of 0.002, and 25,000 garments in bundles of 1. It takes
   11 s as the test staffs it. It takes 112 s if each goes from 100% toward 120% and knows just her own
   operation and two on either side. With 50 operations and operators that's 14 s. I haven't counted
   this as a bug, since few lines are so large. Will yours be?
