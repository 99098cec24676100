import ./ledger { Lot }
import ./plan { Operation, Operator, Skill }
import ./samples { all_rounder, plan_of, sew, trained_for }
import ./scenarios { play, scenario }
import ./worker { Timesheet }

// At 100%, each operation takes a second for each piece.
fn seams(count: Size) -> List<Operation> { List.filled(count, sew(:body)) }

fn started(plan: Plan, bundle_counts: [Int]) -> Brigade {
  var brigade = Brigade.new(plan)
  for count in bundle_counts {
    brigade.cut(Label { lot: Lot { batch: 1, size: 1 }, part: :body }, count)
  }

  brigade
}

fn finished(plan: Plan, bundle_counts: [Int]) -> Brigade {
  var brigade = started(plan, bundle_counts)
  brigade.run_until_idle()
  expect brigade.floor.ledger.bundles.all(bundle => bundle.place == :finished)
  brigade
}

fn Brigade.timesheet(self, who: Size) -> Timesheet { @workers[who].timesheet(@now_ms) }

test "one operator carries each bundle to the end, and walks back for the next" {
  brigade = finished(plan_of(seams(3), [all_rounder(3, 200)], gap_cm: 100), [4, 2])
  expect brigade.timesheet(0) == Timesheet { sewing_ms: 9000, walking_ms: 6000 }
  expect brigade.now_ms == 15_000
}

test "a walk's time is rounded up" {
  plan = Plan { ..plan_of(seams(2), [all_rounder(2)], gap_cm: 100), walking_cm_per_second: 300 }
  expect finished(plan, [1]).timesheet(0).walking_ms == 334
}

test "a seam that's taken over halfway is carried on, and credited to the one who finishes it" {
  // The second operator finishes at 2 s. The first has had the machine for 1 s, at half speed.
  brigade = finished(plan_of(seams(2), [all_rounder(2, 50), all_rounder(2)]), [1, 1])
  expect brigade.now_ms == 3500
  expect brigade.floor.ledger.credits == [[0, 2], [0, 2]]
  expect brigade.timesheet(0) == Timesheet { sewing_ms: 1000, waiting_ms: 2500 }
  expect brigade.handovers == [
    Handover {
      at_ms: 2000,
      giver: 0,
      taker: 1,
      bundle: 1,
      operation: 0,
      is_repair: false,
      pieces: 1,
      pieces_done: 0,
      point: 0.25,
      mean_waiting_ms: 500.0,
    },
  ]
}

test "a seam that changes hands twice keeps the work of both who had it" {
  // The last seam of operation 0 gets 2 s at 10% and 1 s at 50%, which leaves 0.3 s at 100%.
  operators = [all_rounder(2, 10), all_rounder(2, 50), all_rounder(2)]
  brigade = finished(plan_of(seams(2), operators), [4, 1, 1])
  passes = brigade.handovers.filter(handover => handover.bundle == 2)
  expect passes.map(handover => (handover.at_ms, handover.taker, handover.point))
    == [(8000, 1, 0.1), (9000, 2, 0.35)]
  expect brigade.now_ms == 10_300
}

test "a piece that's finished just as the neighbor arrives belongs to the one who sewed it" {
  brigade = finished(plan_of(seams(2), [all_rounder(2), all_rounder(2)]), [1, 2])
  expect brigade.floor.ledger.credits == [[1, 2], [0, 3]]
}

test "a handover takes the time that the plan gives it" {
  plan = Plan { ..plan_of(seams(2), [all_rounder(2, 50), all_rounder(2)]), handover_ms: 300 }
  brigade = finished(plan, [1, 1])
  expect brigade.timesheet(1) == Timesheet { sewing_ms: 3500, taking_over_ms: 300 }
}

test "an operator waits until her neighbor reaches work that she's trained for" {
  var brigade = started(plan_of(seams(3), [all_rounder(3), trained_for([2])]), [2])
  brigade.run_until(3999)
  expect brigade.workers[1].bundle is none

  brigade.run_until_idle()
  expect brigade.floor.ledger.credits == [[2, 0], [2, 0], [0, 2]]
}

test "work piles up in front of a slow specialist" {
  brigade = finished(plan_of(seams(2), [trained_for([0]), trained_for([1], 25)]), [1; 9])
  expect brigade.floor.piles.counts[1].peak == 6 and brigade.now_ms == 37_000
}

test "the only operator who is trained for a pile ahead sees to it before she starts more" {
  var brigade = started(plan_of(seams(3), [trained_for([0, 2]), trained_for([1])]), [1; 100])
  brigade.run_until(20_000)
  expect brigade.floor.ledger.credits[2][0] >= 8
}

test "two operations on one machine take turns" {
  shared_machine = Plan {
    ..plan_of(seams(2), [all_rounder(2), all_rounder(2)]),
    operations: seams(2),
  }

  expect finished(shared_machine, [3, 3, 3]).now_ms == 18_000
}

test "her own practice shortens each piece, wherever she is in the chain" {
  skill = Skill { operation: 0, speed_percent: 50, best_speed_percent: 150, pieces_to_halfway: 1 }
  operators = List.filled(each(1, 2), Operator { skills: [skill] })
  brigade = finished(plan_of(seams(1), operators), [4])
  expect brigade.now_ms == 2000 + 1000 + 858 + 800
}

test "at every moment, each operator has her own bundle and machine, and is trained for them" (
  seed: Int,
) {
  story = scenario(seed)
  _ = play(story, brigade => {
    bundles = brigade.floor.ledger.bundles[..]
    var machines_in_use = Set<Int>()
    for who, worker in brigade.workers {
      expect bundles.count(bundle => bundle.place == :held(who))
        == (if worker.bundle is none { 0 } else { 1 })
      id = worker.bundle else continue
      expect bundles[id].place == :held(who) and worker.at == bundles[id].station()
      expect story.plan.operators[who].skills.any(skill => skill.operation == worker.at)
      if worker.is_working() or brigade.has_machine(who) {
        operation = story.plan.operations[worker.at]
        expect worker.machine == operation.machine or operation.spares.has(worker.machine)
        expect machines_in_use.add(worker.machine)
      }
    }
  })
}

test "at every moment, the piles agree with the ledger" (seed: Int) {
  _ = play(scenario(seed), brigade => {
    for at, pile in brigade.floor.piles.counts {
      here = brigade.floor.ledger.bundles.filter(bundle => bundle.station() == at)
      expect pile.ready
        == here.sum(bundle => if bundle.place == :piled { bundle.pieces.size } else { 0 })
      expect pile.unmatched
        == here.sum(bundle => if bundle.place == :unmatched { bundle.pieces.size } else { 0 })
      expect pile.peak >= pile.ready + pile.unmatched
    }
  })
}

test "at every moment, each fault is on a piece, awaits repair or has been repaired" (seed: Int) {
  _ = play(scenario(seed), brigade => {
    ledger = brigade.floor.ledger
    found = brigade.quality.defects.count(defect => defect.found_by is not none)
    expect found == ledger.faults_repaired + ledger.bundles.sum(bundle => bundle.repairs.size)

    garments = ledger.bundles.filter(bundle => bundle.place == :finished)
    escaped = garments.sum(bundle => bundle.pieces.sum(piece => piece.faults.size))
    expect brigade.quality.escaped == escaped and brigade.quality.defects.size == found + escaped
  })
}

// Whether the moves themselves leave anyone idle is judged in tests/waiting.tests.
test "a step that skips the round of moves misses none" (seed: Int) {
  _ = play(scenario(seed), brigade => {
    var nudged = copy brigade
    nudged.make_moves()
    expect identical_workers(nudged, brigade)
  })
}

fn identical_workers(one: Brigade, other: Brigade) -> Bool {
  one.workers.map(worker => (worker.at, worker.bundle, worker.activity, worker.until_ms))
      == other.workers.map(worker => (worker.at, worker.bundle, worker.activity, worker.until_ms))
    and one.workers.map(worker => worker.machine) == other.workers.map(worker => worker.machine)
    and one.usage.machines == other.usage.machines
}
