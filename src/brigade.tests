import ./ledger { Lot }
import ./plan { Operation, Operator, Skill }
import ./samples { all_rounder, plan_of, sew, trained_for }
import ./worker { Timesheet }

// At 100%, each operation takes a second for each piece.
fn seams(count: Size) -> List<Operation> { List.filled(count, sew(:body)) }

fn started(plan: Plan, bundle_counts: [Int]) -> Brigade {
  var brigade = Brigade.new(plan)
  for count in bundle_counts {
    brigade.cut(Label { lot: Lot { batch: 1, size: 1 }, part: :body }, count)
  }

  brigade
}

fn finished(plan: Plan, bundle_counts: [Int]) -> Brigade {
  var brigade = started(plan, bundle_counts)
  brigade.run_until_idle()
  expect brigade.floor.ledger.bundles.all(bundle => bundle.place == :finished)
  brigade
}

fn Brigade.timesheet(self, who: Size) -> Timesheet { @workers[who].timesheet(@now_ms) }

test "one operator carries each bundle to the end, and walks back for the next" {
  brigade = finished(plan_of(seams(3), [all_rounder(3, 200)], gap_cm: 100), [4, 2])
  expect brigade.timesheet(0) == Timesheet { sewing_ms: 9000, walking_ms: 6000 }
  expect brigade.now_ms == 15_000
}

test "a seam that's taken over halfway is carried on, and credited to the one who finishes it" {
  // The second operator finishes at 2 s. The first has had the machine for 1 s, at half speed.
  brigade = finished(plan_of(seams(2), [all_rounder(2, 50), all_rounder(2)]), [1, 1])
  expect brigade.now_ms == 3500
  expect brigade.floor.ledger.credits == [[0, 2], [0, 2]]
  expect brigade.timesheet(0) == Timesheet { sewing_ms: 1000, waiting_ms: 2500 }
  expect brigade.handovers == [
    Handover {
      at_ms: 2000,
      giver: 0,
      taker: 1,
      bundle: 1,
      operation: 0,
      is_repair: false,
      pieces: 1,
      pieces_done: 0,
      point: 0.25,
      mean_waiting_ms: 500.0,
    },
  ]
}

test "a piece that's finished just as the neighbor arrives belongs to the one who sewed it" {
  brigade = finished(plan_of(seams(2), [all_rounder(2), all_rounder(2)]), [1, 2])
  expect brigade.floor.ledger.credits == [[1, 2], [0, 3]]
}

test "a handover takes the time that the plan gives it" {
  plan = Plan { ..plan_of(seams(2), [all_rounder(2, 50), all_rounder(2)]), handover_ms: 300 }
  brigade = finished(plan, [1, 1])
  expect brigade.timesheet(1) == Timesheet { sewing_ms: 3500, taking_over_ms: 300 }
}

test "an operator waits until her neighbor reaches work that she's trained for" {
  var brigade = started(plan_of(seams(3), [all_rounder(3), trained_for([2])]), [2])
  brigade.run_until(3999)
  expect brigade.workers[1].job is none

  brigade.run_until_idle()
  expect brigade.floor.ledger.credits == [[2, 0], [2, 0], [0, 2]]
}

test "work piles up in front of a slow specialist" {
  brigade = finished(plan_of(seams(2), [trained_for([0]), trained_for([1], 25)]), [1; 9])
  expect brigade.floor.piles[1].peak == 6 and brigade.now_ms == 37_000
}

test "the only operator who is trained for a pile ahead sees to it before she starts more" {
  var brigade = started(plan_of(seams(3), [trained_for([0, 2]), trained_for([1])]), [1; 100])
  brigade.run_until(20_000)
  expect brigade.floor.ledger.credits[2][0] >= 8
}

test "two operations on one machine take turns" {
  shared_machine = Plan {
    ..plan_of(seams(2), [all_rounder(2), all_rounder(2)]),
    operations: seams(2),
  }

  expect finished(shared_machine, [3, 3, 3]).now_ms == 18_000
}

test "practice shortens each piece" {
  skill = Skill { operation: 0, speed_percent: 50, best_speed_percent: 150, pieces_to_halfway: 1 }
  brigade = finished(plan_of(seams(1), [Operator { skills: [skill] }]), [4])
  expect brigade.now_ms == 2000 + 1000 + 858 + 800
}
