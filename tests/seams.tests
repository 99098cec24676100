// Watches invented lines with a stopwatch, for the half of "each operation once" that the ledger
// can't see: that the sewing on a piece adds up to one operation's worth, whoever does it. The
// stopwatch reads only the plan, what each operator is doing and who has been taken off. It keeps
// its own count of practice, and never looks at a bundle's `seam_work`.

import /src/brigade { Brigade }
import /src/ledger { Bundle, BundleId, Fault }
import /src/plan { Plan }
import /src/scenarios { play, scenario }

// The piece that a bundle has reached. Finishing, repairing or rejecting it changes one of these.
data Stage { next: Size, done: Size, pieces: Size, repairs: Size }

fn stage_of(bundle: Bundle) -> Stage {
  Stage {
    next: bundle.next,
    done: bundle.done,
    pieces: bundle.pieces.size,
    repairs: bundle.repairs.size,
  }
}

// Someone who was sewing or repairing at the last look, and the faults that were on her piece.
data Sitting {
  who: Size,
  bundle: BundleId,
  operation: Size,
  machine: Size,
  stage: Stage,
  faults: List<Fault>,
}

// The work so far on one piece, as milliseconds times hundredths of a percent. It has no machine
// if its holder has been taken off it, until someone else sits down to it.
data Seam { machine: Size?, holder: Size?, work: Int = 0, hands: Set<Size> = Set() }

type Stopwatch {
  plan: Plan,
  now_ms: Int = 0,
  sittings: List<Sitting> = [],
  seams: Map<BundleId, Seam> = Map(),
  // For each operation, the pieces that each operator was seen to finish.
  credits: List<List<Size>>,
  // What a fault would have to say about each seam that was seen to end.
  possible_faults: List<Fault> = [],
  most_hands_on_a_seam: Size = 0,
}

fn Stopwatch.speed(self, who: Size, operation: Size) -> Int {
  skill = @plan.operators[who].skills.first_where(skill => skill.operation == operation)
    else panic("operator {who} sewed operation {operation} untrained")
  pieces = @credits[operation][who]
  gap = 100 * (skill.best_speed_percent - skill.speed_percent)
  100 * skill.speed_percent + gap * pieces / max(1, pieces + skill.pieces_to_halfway)
}

fn Stopwatch.look(edit self, brigade: Brigade) {
  ledger = brigade.floor.ledger
  for sitting in replace(edit @sittings, []) {
    @time(sitting, stage_of(ledger.bundles[sitting.bundle]), brigade)
  }

  for id, edit seam in @seams {
    bundle = ledger.bundles[id]
    if seam.holder is some(holder) and not ledger.crew.is_trained(holder, bundle.station()) {
      seam.machine = none
    }

    seam.holder = if bundle.place is :held(holder) { holder } else { none }
  }

  // So no credit is earned without sewing, either.
  expect ledger.credits == @credits

  @now_ms = brigade.now_ms
  for who, worker in brigade.workers {
    if worker.activity is :sewing | :repairing and worker.bundle is some(id) {
      stage = stage_of(ledger.bundles[id])
      expect (worker.activity == :repairing) == (stage.repairs > 0)
      @sittings.push(Sitting {
        who,
        bundle: id,
        operation: worker.at,
        machine: worker.machine,
        stage,
        faults: ledger.bundles[id].pieces[stage.done].faults,
      })
    }
  }
}

// Adds the time since the last look to a seam. It has to end in the very millisecond that gives it
// enough work.
fn Stopwatch.time(edit self, sitting: Sitting, stage_now: Stage, brigade: Brigade) {
  Sitting { who, bundle, operation, machine, stage, faults } = sitting
  speed = @speed(who, operation)
  percent = if stage.repairs > 0 { @plan.repair_percent } else { 100 }
  needed = @plan.operations[operation].standard_ms * percent * 100

  edit seam = @seams.get_or_insert(bundle, Seam { machine, holder: who })
  expect machine == (seam.machine else machine)
  seam.machine = machine
  seam.work += (brigade.now_ms - @now_ms) * speed
  if brigade.now_ms > @now_ms { _ = seam.hands.add(who) }
  if stage_now == stage {
    expect seam.work < needed
    return
  }

  expect needed <= seam.work < needed + speed
  @most_hands_on_a_seam = max(@most_hands_on_a_seam, seam.hands.size)
  _ = @seams.swap_remove(bundle)

  is_rejected = brigade.quality.defects.any(defect => {
    defect.found_by == operation
      and defect.ended_at_ms == brigade.now_ms
      and faults.has(defect.fault)
  })

  if stage.repairs > 0 or is_rejected { return }
  @credits[operation][who] += 1
  @possible_faults.push(Fault { operation, operator: who, made_at_ms: brigade.now_ms })
}

fn timed(seed: Int) -> (Stopwatch, Brigade) {
  story = scenario(seed)
  credits = List.filled(story.plan.operations.size, List<Size>.filled(story.plan.operators.size, 0))
  var stopwatch = Stopwatch { plan: story.plan, credits }
  brigade = play(story, brigade => stopwatch.look(brigade))
  (stopwatch, brigade)
}

test "each piece gets one operation's worth of sewing, at the speeds of those who sew it" (
  seed: Int,
) {
  (stopwatch, _) = timed(seed)
  expect stopwatch.seams.is_empty()
}

test "a defect names a seam that its operator was seen to finish, and no seam has two" (seed: Int) {
  (stopwatch, brigade) = timed(seed)
  faults = brigade.quality.defects.map(defect => defect.fault)
  for fault in faults {
    expect stopwatch.possible_faults.has(fault) and faults.count(other => other == fault) == 1
    expect stopwatch.plan.operations[fault.operation].mistake_chance > 0.0
  }
}

test "the invented lines do reach seams that three people sew in turn" {
  stopwatches = List.filled_by(200, seed => timed(seed).0)
  expect stopwatches.count(stopwatch => stopwatch.most_hands_on_a_seam >= 3) >= 5
}
