// Simulates a sewing line whose operators walk back to take over one another's bundles.

import ./src/accounts { Account, accounts_of, is_right, total }
import ./src/balance { Balance, Handover, Tolerance, balance_of, has_settled }
import ./src/brigade { Brigade }
import ./src/crew { BadTakeOff, speed_after, speed_per_percent }
import ./src/floor { BadCut }
import ./src/ledger { Label, Lot }
import ./src/piles { Pile, pieces_in_piles }
import ./src/plan { BadPlan, Part, Plan }
import ./src/quality { Defect }
import ./src/usage { MachineReport, OperationReport }
import ./src/worker { Activity, Timesheet }

// `run_for` won't take the clock beyond this, which is some 30,000 years.
export const max_clock_ms = 1_000_000_000_000_000

pub type BadTime = negative | beyond_clock

// An operator's record at one operation that the plan trained her for.
pub data Practice {
  operation: Size,
  pieces_credited: Size,
  speed_percent: F64,
  // If so, her credits and speed stay as they were when she was taken off.
  is_taken_off: Bool = false,
}

pub data OperatorReport {
  activity: Activity,
  // The operation that she's at, or is walking to.
  operation: Size,
  // The number of the bundle that she holds.
  bundle: Size?,
  time: Timesheet,
  // In the order of the operations.
  practice: List<Practice>,
  // The machine that she's at, or is walking to.
  machine: Size,
}

// What became of the faults. The other four add up to `made`.
pub data FaultCounts {
  made: Size,
  // Still on the line, and not yet found.
  hidden: Size,
  awaiting_repair: Size,
  repaired: Size,
  // In finished garments.
  escaped: Size,
}

// A line that sews one style.
pub type Line { brigade: Brigade }
  // **No piece lost.** Only the planner's cuts add to what has to be accounted for.
  claim every method except [cut] { identical(cut_counts(self), cut_counts(old self)) }
  // **The waiting share agrees with the timesheets.** The workload that it comes from does so at
  // every moment.
  claim @brigade.fits_timesheets()
  // **The pile growth agrees with the piles.** The history that it comes from does so at every
  // moment.
  claim @brigade.fits_piles()
  // **A judgment stands.** What the workload and the piles' history say of the past never changes.
  claim every method { @brigade.extends(old @brigade) }
  // **Nobody waits for a machine while one that her bundle's operation may use is free.**
  claim @brigade.wastes_no_machine()
  // The operations stay as the plan gave them, and the training only changes by a take-off.
  claim every method {
    identical(@brigade.floor.ledger.route, old @brigade.floor.ledger.route)
  }
  claim every method except [take_off] {
    identical(@brigade.floor.ledger.crew, old @brigade.floor.ledger.crew)
  }

spec fn cut_counts(line: Line) -> Map<Label, Size> { line.brigade.floor.ledger.cut_counts }

// Sets up an empty line, with its clock at 0 and everyone at the first operation. It keeps nothing
// that points into the plan.
export fn Line.new(plan: Plan) -> Line fails BadPlan {
  // The ledger's rules are about this plan's operations and this plan's training.
  claim if succeeds {
    identical(result.brigade.floor.ledger.route.operations, plan.operations)
      and cut_counts(result).is_empty()
      and every who, operator in plan.operators {
        every at in 0..plan.operations.size {
          result.brigade.floor.ledger.crew.is_trained(who, at)
            == operator.skills.any(skill => skill.operation == at)
        }
      }
  }

  // **No untrue reason.**
  claim if fails BadPlan(reason) { reason.is_true_of(plan) }

  Line { brigade: Brigade.new(plan) }
}

// Says in words why a plan was refused.
export fn explain(problem: BadPlan) -> Text { "{problem}" }

// Delivers a bundle from the cutting room, now. Parts may come in any order and at any time, and
// their bundles needn't be equally large. A bundle that's refused changes nothing.
export fn Line.cut(edit self, lot: Lot, part: Part, pieces: Int) fails BadCut {
  spec is_in_style = (old @brigade.floor.ledger.route.operations).any(
    operation => operation.part == part or operation.joins(part)
  )
  claim succeeds == (1 <= pieces <= 1_000_000 and is_in_style)
  claim if fails { identical(self, old self) }
  claim every label: Label {
    (cut_counts(self).get(label) else 0)
      == (cut_counts(old self).get(label) else 0)
        + if succeeds and label == Label { lot, part } { pieces } else { 0 }
  }

  @brigade.cut(Label { lot, part }, pieces)
}

// Takes an operator off an operation, now and for good. Both are named by their positions in the
// plan. From this millisecond she counts as not trained for it, or for its repairs. If she holds a
// bundle for it, that goes to the front of its pile with all the work that it has had, and gives up
// its machine. Anyone who is waiting chooses again at once, and anyone who is walking does when she
// arrives. A call that's refused changes nothing.
export fn Line.take_off(edit self, operator: Int, operation: Int) fails BadTakeOff {
  spec before = old @brigade
  spec crew = before.floor.ledger.crew
  claim succeeds == crew.can_spare(operator, operation)
  claim if fails { identical(self, old self) }

  // She loses just that training, and nobody else loses or gains any.
  claim if succeeds {
    @brigade.floor.ledger.crew.lacks_just(operator, operation, crew)
  }

  // **Taking someone off leaves the past alone.**
  claim @brigade.has_records_of(before)

  @brigade.take_off(operator, operation)
}

// Lets some time pass. Several short runs give the same results as one long one.
export fn Line.run_for(edit self, ms: Int) fails BadTime {
  claim succeeds == (0 <= ms <= max_clock_ms - old @brigade.now_ms)
  claim if succeeds {
    @brigade.now_ms == old @brigade.now_ms + ms
  } else {
    identical(self, old self)
  }

  if ms < 0 { fail :negative }
  if ms > max_clock_ms - @brigade.now_ms { fail :beyond_clock }
  @brigade.run_until(@brigade.now_ms + ms)
}

// Runs until nothing more can be done with what has been cut. It aborts if that overflows the
// clock, which takes some 290 million years.
export fn Line.run_until_idle(edit self) { @brigade.run_until_idle() }

// Returns whether nothing more can be done with what has been cut.
export fn Line.is_idle(self) -> Bool {
  claim result == (@brigade.workload.busy_at(@brigade.now_ms) == 0)

  @brigade.next_event_ms() is none
}

export fn Line.now_ms(self) -> Int { @brigade.now_ms }

// A garment counts once its bundle has left the last operation.
export fn Line.finished_garments(self) -> Size { @brigade.floor.ledger.finished_garments }

// Returns where the pieces of each lot and part are, in the order in which they were first cut.
export fn Line.accounts(self) -> List<Account> {
  claim result.map(account => account.label) == cut_counts(self).keys()
  claim every account in result {
    cut_counts(self).get(account.label) == account.cut
      and total(account.now) == account.cut
      and is_right(account.now, @brigade.floor.ledger.bundles, account.label)
  }

  accounts_of(@brigade.floor.ledger)
}

// Returns the work that waits in front of each operation. It's valid until the line next changes.
export fn Line.piles(self) -> [Pile] {
  claim pieces_in_piles(result) == @brigade.pile_history.count_at(@brigade.now_ms)

  @brigade.floor.piles.counts
}

// Returns every handover so far, oldest first. It's valid until the line next changes.
export fn Line.handovers(self) -> [Handover] { @brigade.handovers }

// Judges whether the line balanced itself, by its handovers, all of its waiting and the growth of
// its piles, from one time up to just before another. The waiting leaves out time in which it was
// idle. Any two times may be given, and if they're in the wrong order the period is empty.
export fn Line.balance(self, from_ms: Int, to_ms: Int, tolerance: Tolerance) -> Balance {
  // The share is that of the time when the line wasn't idle, up to the present.
  spec end_ms = min(to_ms, @brigade.now_ms)
  spec total_ms = @brigade.workers.size * @brigade.workload.running_ms(from_ms, end_ms)
  spec waiting_ms = total_ms - @brigade.workload.busy_ms(from_ms, end_ms)
  claim identical(
    result.waiting_share,
    if total_ms == 0 { none } else { some(F64(waiting_ms) / F64(total_ms)) },
  )

  // The growth is between the last millisecond before the period and the last one in it.
  spec piles = @brigade.pile_history
  claim result.pile_growth
    == if from_ms < to_ms { piles.count_at(to_ms - 1) - piles.count_at(from_ms - 1) } else { 0 }

  // **No false approval.**
  claim if result.verdict == :balanced {
    result.waiting_share is some(share)
      and not share > tolerance.waiting_share
      and result.pile_growth <= tolerance.pile_growth
  }

  // A line whose points have settled is held up just when it waits more than the planner tolerates.
  // Otherwise its piles decide.
  claim if result.waiting_share is some(share)
      and has_settled(result.boundaries, @brigade.workers.size, tolerance) {
    if share > tolerance.waiting_share {
      result.verdict == :held_up
    } else {
      result.verdict
        == if result.pile_growth > tolerance.pile_growth { :piling_up } else { :balanced }
    }
  } else {
    result.verdict is :too_few_handovers | :shifting
  }

  all = @brigade.handovers[..]
  since = all[all.partition_point(handover => handover.at_ms < from_ms)..]
  period = since[..since.partition_point(handover => handover.at_ms < to_ms)]
  operator_count = @brigade.workers.size
  tally = @brigade.workload.tally(from_ms, min(to_ms, @brigade.now_ms), operator_count)
  pile_growth = @brigade.pile_history.growth(from_ms, to_ms)
  balance_of(period, tally.waiting_share(), pile_growth, operator_count, tolerance)
}

// Returns every fault that has been found or has escaped, in the order in which they came to light.
// It's valid until the line next changes.
export fn Line.defects(self) -> [Defect] { @brigade.quality.defects }

export fn Line.fault_counts(self) -> FaultCounts {
  ledger = @brigade.floor.ledger
  quality = @brigade.quality
  found = quality.defects.size - quality.escaped
  FaultCounts {
    made: ledger.faults_made,
    hidden: ledger.faults_made - quality.defects.size,
    awaiting_repair: found - ledger.faults_repaired,
    repaired: ledger.faults_repaired,
    escaped: quality.escaped,
  }
}

// Returns a report on each operator, in the plan's order.
export fn Line.operators(self) -> List<OperatorReport> {
  claim result.size == @brigade.workers.size
  claim every who, report in result {
    report.time.waiting_ms == @brigade.workers[who].waited_by(@brigade.now_ms)
  }

  claim every who, worker in @brigade.workers {
    result[who].time.sewing_ms + result[who].time.repairing_ms
      == worker.worked_earlier() + worker.working_for(@brigade.now_ms)
  }

  List.filled_by(@brigade.workers.size, who => {
    worker = @brigade.workers[who]
    OperatorReport {
      activity: worker.activity,
      operation: worker.at,
      bundle: worker.bundle,
      time: worker.timesheet(@brigade.now_ms),
      practice: @practice_of(who),
      machine: worker.machine,
    }
  })
}

// Returns a report on each machine, in the plan's order.
export fn Line.machines(self) -> List<MachineReport> {
  // **The machines agree with the operators.**
  spec workers = @brigade.workers
  claim result.sum(report => report.working_ms)
    == workers.sum(worker => worker.worked_earlier() + worker.working_for(@brigade.now_ms))
  claim result.sum(report => report.pieces_credited) == @brigade.floor.ledger.total_credits()

  // It names an operator just when her bundle has that machine.
  claim every machine, report in result {
    every who, worker in workers {
      (report.operator == who)
        == (@brigade.usage.has_machine(who, worker) and worker.machine == machine)
    }
  }

  // So it names everyone who is working, and nobody who is empty-handed.
  claim every who, worker in workers {
    is_named = result.get(worker.machine)?.operator == who
    (is_named or worker.activity is not :sewing | :repairing)
      and (not is_named or worker.bundle is not none)
  }

  @brigade.usage.so_far(@brigade.workers, @brigade.now_ms).machines
}

// Returns a report on each operation, in the plan's order. A spare machine may help at any that has
// waiting, and not always at the one with the most, so try each. Those who wait empty-handed aren't
// counted here, so read the operators' timesheets and check their training too.
export fn Line.operations(self) -> List<OperationReport> {
  @brigade.usage.so_far(@brigade.workers, @brigade.now_ms).operations
}

fn Line.practice_of(self, who: Size) -> List<Practice> {
  ledger = @brigade.floor.ledger
  var practice = List<Practice>()
  for operation, credits in ledger.credits {
    skill = ledger.crew.planned_skill(who, operation) else continue
    practice.push(Practice {
      operation,
      pieces_credited: credits[who],
      speed_percent: F64(speed_after(skill, credits[who])) / F64(speed_per_percent),
      is_taken_off: not ledger.crew.is_trained(who, operation),
    })
  }

  practice
}
