// Takes operators off operations on small lines, whose results were worked out by hand.

import /sewline { Line, Practice }
import /src/plan { Operation, Plan }
import /src/samples {
  all_rounder, careless, cut_bodies, inspect, machines, plan_of, sew, trained_for,
}

// Two people are trained for two seams of a second each. A meter takes a second.
fn two_seams(gap_cm: Size = 100) -> Plan {
  plan_of([sew(:body), sew(:body)], [all_rounder(2), all_rounder(2)], gap_cm)
}

fn with_faults() -> Plan {
  operations = [careless(sew(:body)), inspect(:body)]
  plan_of(operations, [all_rounder(2), all_rounder(2)], gap_cm: 100)
}

fn line_after(plan: Plan, bundles: [Int], ms: Int) -> Line {
  var line = Line.new(plan)
  cut_bodies(edit line, bundles)
  line.run_for(ms)
  line
}

// Returns each operator's credits at each of her operations.
fn Line.credits(self) -> List<List<Size>> {
  @operators().map(report => report.practice.map(record => record.pieces_credited))
}

// Returns each handover's time and operation.
fn Line.passes(self) -> List<(Int, Size)> {
  @handovers().map(handover => (handover.at_ms, handover.operation))
}

test "an operator who is taken off before any cut only takes over at her other operation" {
  var line = Line.new(two_seams())
  line.take_off(1, 0)
  cut_bodies(edit line, [2, 2])
  line.run_until_idle()
  expect line.now_ms() == 9000 and line.passes() == [(3000, 1), (7000, 1)]
  expect line.credits() == [[4, 0], [0, 4]]
}

test "her report keeps the credits and the speed that she had reached" {
  var plan = two_seams()
  for edit skill in plan.operators[1].skills { skill.best_speed_percent = 200 }
  var line = line_after(plan, [2], 0)
  line.run_until_idle()
  expect line.now_ms() == 4000

  line.take_off(1, 0)
  cut_bodies(edit line, [2])
  line.run_until_idle()
  expect line.now_ms() == 8000 and line.credits()[0][0] == 2
  expect line.operators()[1].practice == [
    Practice { operation: 0, pieces_credited: 2, speed_percent: 200.0, is_taken_off: true },
    Practice { operation: 1, pieces_credited: 4, speed_percent: 200.0, is_taken_off: false },
  ]
}

test "she doesn't carry her bundle on to an operation that she has been taken off" {
  var line = line_after(two_seams(), [2], 500)
  expect line.operators()[1].activity == :sewing and line.operators()[1].operation == 0

  line.take_off(1, 1)
  line.run_until_idle()
  expect line.now_ms() == 5000 and line.handovers().is_empty()
  expect line.credits() == [[0, 2], [2, 0]] and line.operators()[1].time.walking_ms == 0
}

test "an operator who is walking back finishes her walk, and then chooses again" {
  var line = line_after(two_seams(), [1, 10], 3500)
  expect line.operators()[1].activity == :walking and line.operators()[1].bundle is none

  line.take_off(1, 0)
  line.run_for(500)
  report = line.operators()[1]
  expect report.activity == :waiting and report.operation == 0 and line.handovers().is_empty()

  line.run_until_idle()
  expect line.now_ms() == 22_000 and line.passes() == [(12_000, 1)]
}

test "an operator who is waiting chooses again at once" {
  var line = line_after(two_seams(gap_cm: 300), [1, 3, 1], 6000)
  expect line.operators().map(report => (report.activity, report.operation, report.bundle))
    == [(:walking, 1, some(1)), (:waiting, 1, none)]

  line.take_off(1, 1)
  expect line.operators()[1].activity == :walking and line.operators()[1].operation == 0

  line.run_until_idle()
  expect line.now_ms() == 11_000 and line.finished_garments() == 5
  expect line.handovers().is_empty() and line.operators()[1].time.waiting_ms == 2000
}

test "someone else repairs her fault, which is still put down to her" {
  var line = line_after(with_faults(), [1], 2500)
  expect line.operators()[1].activity == :sewing and line.operators()[1].operation == 1

  line.take_off(1, 0)
  line.run_until_idle()
  expect line.now_ms() == 6000
  expect line.operators().map(report => report.time.repairing_ms) == [2000, 0]
  expect line.defects().map(defect => defect.fault.operator) == [1]
}

test "each refusal has its own reason" {
  var line = Line.new(two_seams())
  expect line.take_off(each(2, -1, Int.min_value(), Int.max_value()), 0) fails :unknown_operator
  expect line.take_off(0, each(2, -1, Int.min_value(), Int.max_value())) fails :unknown_operation

  line.take_off(0, 1)
  expect line.take_off(0, 1) fails :not_trained
  expect line.take_off(1, 1) fails :only_one_trained

  cut_bodies(edit line, [1])
  line.run_until_idle()
  expect line.now_ms() == 3000 and line.finished_garments() == 1
}

test "a refused call leaves her at her work" {
  plan = Plan { ..two_seams(), operators: [trained_for([1]), all_rounder(2)] }
  var line = line_after(plan, [2], 500)
  before = line.operators()
  expect line.take_off(0, 0) fails :not_trained
  expect line.take_off(1, 0) fails :only_one_trained
  expect line.operators() == before
}

test "a bundle that she's sewing is carried on by someone else, from the middle of its seam" {
  var line = line_after(two_seams(), [3], 1400)
  line.take_off(1, 0)
  expect line.operators().map(report => report.bundle) == [some(0), none]

  // The other has 600 ms of one seam left, and one more. Then she's relieved at operation 1.
  line.run_until_idle()
  expect line.now_ms() == 7000 and line.passes() == [(4000, 1)]
  expect line.credits() == [[2, 0], [1, 3]] and line.operators()[0].time.sewing_ms == 1600
}

test "a bundle that she's carrying is on its pile at once, and she finishes her walk without it" {
  var line = line_after(two_seams(), [2], 2500)
  line.take_off(1, 1)
  expect line.operators().map(report => (report.activity, report.bundle))
    == [(:walking, none), (:walking, none)]
  expect line.piles()[1].ready == 2

  line.run_until_idle()
  expect line.now_ms() == 5500 and line.operators()[1].time.walking_ms == 1000
}

fn one_seam() -> Plan { plan_of([sew(:body)], [all_rounder(1), all_rounder(1)]) }

test "her machine goes to someone who is waiting for it, and her bundle comes before the pile" {
  var line = line_after(one_seam(), [3, 2, 1], 1400)
  line.take_off(1, 0)
  expect line.machines()[0].operator == 0 and line.piles()[0].ready == 3

  line.run_for(2000)
  expect line.finished_garments() == 2 and line.operators()[0].bundle == 0

  line.run_until_idle()
  expect line.now_ms() == 6000 and line.credits() == [[5], [1]]
}

test "a bundle that she was only waiting with counts as not started, and her wait still counts" {
  var line = line_after(one_seam(), [3, 2], 1400)
  line.take_off(0, 0)
  expect line.accounts()[0].now.not_started == 2 and line.machines()[0].operator == 1

  line.run_until_idle()
  expect line.now_ms() == 5000 and line.piles()[0].peak == 0
  expect line.operations()[0].waiting_ms == 1400.0
}

test "a spare that she's walking to comes free at once" {
  plan = Plan {
    operations: [Operation { ..sew(:body), spares: [1] }],
    machines: machines(2, 100),
    operators: List.filled(3, all_rounder(1)),
  }

  var line = line_after(plan, [4, 4, 4], 500)
  expect line.machines().map(machine => machine.operator) == [some(2), some(1)]

  line.take_off(1, 0)
  expect line.machines().map(machine => machine.operator) == [some(2), some(0)]
  expect line.operators()[1].activity == :walking
}

test "a handover that she's in the middle of is cut short, and stays on record" {
  var line = line_after(Plan { ..two_seams(), handover_ms: 1000 }, [1, 10], 4400)
  line.take_off(1, 0)
  report = line.operators()[1]
  expect report.activity == :waiting and report.time.taking_over_ms == 400

  line.run_until_idle()
  expect line.now_ms() == 23_400 and line.passes() == [(4000, 0), (12_400, 1)]
}

test "a repair that she's in the middle of is finished by someone else" {
  var line = line_after(with_faults(), [1], 4500)
  expect line.operators()[1].activity == :repairing

  line.take_off(1, 0)
  line.run_until_idle()
  expect line.now_ms() == 7000 and line.fault_counts().repaired == 1
  expect line.operators().map(report => report.time.repairing_ms) == [1500, 500]
}

test "a seam that's left twice keeps the work of both who left it" {
  var line = line_after(plan_of([sew(:body)], List.filled(3, all_rounder(1))), [1], 300)
  line.take_off(2, 0)
  line.run_for(500)
  line.take_off(1, 0)
  line.run_until_idle()
  expect line.operators().map(report => report.time.sewing_ms) == [200, 500, 300]
  expect line.credits() == [[1], [0], [0]]
}

test "two seams that are left halfway each keep their own work" {
  plan = Plan {
    operations: [Operation { ..sew(:body), spares: [1] }],
    machines: machines(2, 0),
    operators: [all_rounder(1, 50), all_rounder(1), all_rounder(1, 200)],
  }

  var line = line_after(plan, [1, 1], 300)
  for who in [2, 1] { line.take_off(who, 0) }
  line.run_for(799)
  expect line.finished_garments() == 0

  line.run_for(1)
  expect line.finished_garments() == 1

  line.run_until_idle()
  expect line.now_ms() == 2500 and line.credits() == [[2], [0], [0]] and line.handovers().is_empty()
  expect line.machines().map(machine => (machine.working_ms, machine.pieces_credited))
    == [(2500, 2), (300, 0)]
}

// Takes operator 1 off some operations in one millisecond. Returns the times of the handovers, and
// the time when the line is idle.
fn after_take_offs_from(operations: [Int]) -> (List<Int>, Int) {
  plan = plan_of(List.filled(3, sew(:body)), [all_rounder(3), all_rounder(3)])
  var line = line_after(plan, [2, 2], 2500)
  for operation in operations { line.take_off(1, operation) }
  line.run_until_idle()
  (line.handovers().map(handover => handover.at_ms), line.now_ms())
}

test "she chooses again between two take-offs in one millisecond, so their order matters" {
  expect after_take_offs_from([0, 1]) == ([6000, 8000], 10_000)
  expect after_take_offs_from([1, 0]) == ([2500, 4000, 7500], 9500)
}

test "nobody leaves a pile to an operator who has been taken off it" {
  operators = [trained_for([0, 2]), trained_for([1]), trained_for([2])]
  var line = Line.new(plan_of(List.filled(3, sew(:body)), operators))
  line.take_off(2, 2)
  cut_bodies(edit line, [1; 100])
  line.run_for(20_000)
  expect line.finished_garments() >= 8
}
