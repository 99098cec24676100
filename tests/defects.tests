import /sewline { FaultCounts, Line }
import /src/ledger { Fault, Lot }
import /src/plan { Machine, Operation, Part, Plan }
import /src/quality { Defect }
import /src/samples { all_rounder, careless, inspect, join, plan_of, sew, shirt, trained_for }
import /src/worker { Timesheet }

const lot = Lot { batch: 3, size: 40 }

fn sewn(plan: Plan, garments: Int) -> Line {
  var line = Line.new(plan)
  if plan.operations.any(operation => operation.joins(:collar)) { line.cut(lot, :collar, garments) }
  if plan.operations.any(operation => operation.joins(:sleeve)) {
    line.cut(lot, :sleeve, 2 * garments)
  }

  line.cut(lot, :body, garments)
  line.run_until_idle()
  expect line.finished_garments() == garments
  line
}

fn one_operator(operations: [Operation]) -> Plan {
  plan_of(operations, [all_rounder(operations.size)], gap_cm: 100)
}

test "a collar's fault travels with its shirt, and is repaired at the collar machine" {
  var operations = shirt()
  operations[0] = careless(operations[0])
  line = sewn(one_operator(operations), 1)

  // It reaches both joins and the inspection, but not the work on sleeves or on bare bodies.
  fault = Fault { operation: 0, operator: 0, made_at_ms: 1000 }
  expect line.defects() == [
    Defect {
      lot,
      fault,
      found_by: 5,
      ended_at_ms: 12_000,
      operations_traveled: 3,
      distance_cm: 500,
    },
  ]

  // She inspects it twice, but neither that nor the repair earns a second credit.
  report = line.operators()[0]
  expect report.time == Timesheet { sewing_ms: 8000, repairing_ms: 2000, walking_ms: 15_000 }
  expect report.practice.map(practice => practice.pieces_credited) == [1, 2, 1, 1, 1, 1]
}

test "a defect's distance follows its route, even where that doubles back" {
  last = each(inspect(:body), sew(:body))
  machines = [100, 400, 0, 100].map(position_cm => Machine { position_cm })
  plan = Plan { ..one_operator([careless(sew(:body)), sew(:body), sew(:body), last]), machines }
  expect sewn(plan, 1).defects().map(defect => defect.distance_cm) == [300 + 400 + 100]
}

test "a fault is put down to the operator who finished its seam" {
  // The first operator has sewn half of the second bundle's seam when she's relieved, at 2 s.
  var line =
    Line.new(plan_of([careless(sew(:body)), sew(:body)], [all_rounder(2, 50), all_rounder(2)]))
  for _ in 0..2 { line.cut(lot, :body, 1) }
  line.run_until_idle()
  expect line.defects().map(defect => (defect.fault.operator, defect.fault.made_at_ms))
    == [(1, 1000), (1, 2500)]
}

test "of the collars that wait at a join, the oldest goes first, and its fault with it" {
  var line = Line.new(plan_of([careless(sew(:collar)), join(:collar, 1)], [all_rounder(2)]))
  for _ in 0..3 { line.cut(lot, :collar, 1) }
  line.run_until_idle()
  for _ in 0..2 { line.cut(lot, :body, 1) }
  line.run_until_idle()
  expect line.defects().map(defect => (defect.fault.made_at_ms, defect.ended_at_ms))
    == [(1000, 4000), (2000, 5000)]
}

test "an earlier inspection stops a fault sooner" {
  line = sewn(
    one_operator([careless(sew(:collar)), inspect(:collar), join(:collar, 1), inspect(:body)]),
    4,
  )
  expect line.defects().map(defect => (defect.found_by, defect.operations_traveled))
    == List.filled(4, (some(1), 1))
}

test "a fault escapes if it's missed, or is made after the last inspection" {
  line =
    sewn(one_operator([careless(sew(:body)), careless(inspect(:body)), careless(sew(:body))]), 1)
  expect line.defects().map(defect => (defect.found_by, defect.distance_cm))
    == [(none, 200), (none, 0)]
  expect line.fault_counts()
    == FaultCounts { made: 2, hidden: 0, awaiting_repair: 0, repaired: 0, escaped: 2 }
}

test "a returned piece is repaired by someone who's trained for it, while the inspection goes on" {
  var line =
    Line.new(plan_of([careless(sew(:body)), inspect(:body)], [trained_for([0]), trained_for([1])]))
  line.cut(lot, :body, 5)
  line.run_for(8000)
  expect line.fault_counts()
    == FaultCounts { made: 5, hidden: 2, awaiting_repair: 2, repaired: 1, escaped: 0 }
  expect line.operators().map(report => report.activity) == [:repairing, :sewing]
}

test "the latest fault is mended first, whichever part it's in" {
  (first, second) = each((Part.collar, Part.body), (Part.body, Part.collar))
  operations = [careless(sew(first)), careless(sew(second)), join(:collar, 1), inspect(:body)]
  var line = Line.new(plan_of(operations, [all_rounder(4)]))
  for part in [first, second] { line.cut(lot, part, 1) }

  // The inspection ends at 4 s, and each repair takes 2 s.
  line.run_for(5000)
  expect line.operators().map(report => (report.activity, report.operation)) == [(:repairing, 1)]
  line.run_for(2000)
  expect line.operators().map(report => (report.activity, report.operation)) == [(:repairing, 0)]
}

test "a repair can be taken over" {
  var line =
    Line.new(plan_of([careless(sew(:body)), inspect(:body)], [all_rounder(2), all_rounder(2)]))
  line.cut(lot, :body, 2)
  line.run_until_idle()
  expect line.handovers()[0].is_repair and line.handovers()[0].point == 0.25
  expect line.fault_counts().repaired == 2 and line.finished_garments() == 2
}

test "mistakes are made and missed about as often as the plan says, and the seed decides which" {
  plan = one_operator([careless(sew(:body), 0.1), careless(inspect(:body), 0.25)])
  line = sewn(plan, 10_000)

  // Each margin is over three standard deviations.
  expect (line.fault_counts().made - 1000).abs() < 100
  expect (line.fault_counts().escaped - 250).abs() < 50
  expect sewn(plan, 10_000).defects() == line.defects()
  expect sewn(Plan { ..plan, seed: 1 }, 10_000).defects() != line.defects()
}
