// Runs small lines with spare machines, whose results were worked out by hand.

import /sewline { Line }
import /src/plan { Centimeters, Machine, Operation, Percent, Plan }
import /src/samples {
  all_rounder, careless, cut_bodies, inspect, machines, sew, trained_for, usual_tolerance,
}

// It takes a second, and its own machine is 0.
fn seam(spares: [Int]) -> Operation { Operation { ..sew(:body), spares } }

// Everyone is trained for everything. A meter takes a second, and a handover takes no time.
fn line_of(operations: [Operation], positions_cm: [Centimeters], speeds: [Percent]) -> Line {
  Line.new(Plan {
    operations,
    machines: positions_cm.map(position_cm => Machine { position_cm }),
    operators: speeds.map(speed => all_rounder(operations.size, speed)),
  })
}

// Returns each machine's time and pieces.
fn Line.work(self) -> List<(Int, Size)> {
  @machines().map(machine => (machine.working_ms, machine.pieces_credited))
}

fn Line.users(self) -> List<Size?> { @machines().map(machine => machine.operator) }

fn Line.waits(self) -> List<F64> { @operations().map(operation => operation.waiting_ms) }

test "a spare lets two people sew one operation at once" {
  var line = line_of([seam([1])], [0, 100], [100, 100])
  cut_bodies(edit line, [4, 4])
  line.run_until_idle()
  expect line.now_ms() == 5000 and line.handovers().is_empty()
  expect line.work() == [(4000, 4), (4000, 4)] and line.waits() == [0.0]
}

test "a machine that isn't listed as a spare stays unused" {
  var line = line_of([seam([])], [0, 100], [100, 100])
  cut_bodies(edit line, [4, 4])
  line.run_until_idle()
  expect line.now_ms() == 8000
  expect line.work() == [(8000, 8), (0, 0)] and line.waits() == [4000.0]
}

test "a bundle is taken over at its spare, and stays there though the own machine is free" {
  var line = line_of([seam([1])], [0, 100], [80, 100])
  cut_bodies(edit line, [2, 6, 1])
  line.run_for(3000)
  expect line.users() == [none, some(1)]

  line.run_until_idle()
  expect line.now_ms() == 7400
  expect line.handovers().map(handover => (handover.at_ms, handover.pieces_done, handover.pieces))
    == [(3000, 1, 6)]
  expect line.operators().map(report => report.time.walking_ms) == [2000, 1000]
  expect line.work() == [(3250, 3), (6400, 6)] and line.waits() == [0.0]
}

test "spares are taken in the order listed, and are taken before anyone has walked to them" {
  var line = line_of([seam([2, 1])], [0, 100, 300], [100; 4])
  cut_bodies(edit line, [10; 4])
  line.run_for(500)
  expect line.users() == [some(3), some(1), some(2)]
  expect line.operators().map(report => (report.activity, report.machine))
    == [(:waiting, 0), (:walking, 1), (:walking, 2), (:sewing, 0)]
  expect line.operators()[0].bundle is not none
  expect line.work() == [(500, 0), (0, 0), (0, 0)] and line.waits() == [500.0]
}

fn two_bundles_done(spares: [Int]) -> Line {
  operations = [seam(spares), Operation { ..sew(:body), machine: 1 }]
  var line = line_of(operations, [0, 100, 5000], [100, 100])
  cut_bodies(edit line, [2, 2])
  line.run_until_idle()
  line
}

test "she walks to a free spare however far off it is, even if waiting would be quicker" {
  expect two_bundles_done([]).now_ms() == 7000

  line = two_bundles_done([2])
  expect line.now_ms() == 103_000
  expect line.operators().map(report => report.time.walking_ms) == [99_000, 99_000]
}

test "of two bundles that have machines, the one that's held later is taken over first" {
  var line = line_of([seam([1, 2])], [0, 0, 0], [200, 100, 100])
  cut_bodies(edit line, [1, 10, 10])
  line.run_for(1000)
  expect line.handovers().map(handover => {
    (handover.at_ms, handover.giver, handover.taker, handover.pieces_done)
  }) == [(1000, 1, 2, 1), (1000, 0, 1, 2)]

  expect line.users() == [none, some(2), some(1)]
}

test "an operation waits for its own machine while that's in use as another's spare" {
  var line = line_of([seam([1]), Operation { ..sew(:body), machine: 1 }], [0, 0], [100, 100])
  cut_bodies(edit line, [2, 5])
  line.run_until_idle()
  expect line.now_ms() == 12_000
  expect line.handovers().map(handover => (handover.at_ms, handover.operation)) == [(7000, 1)]
  expect line.work() == [(2000, 2), (12_000, 12)] and line.waits() == [0.0, 5000.0]
}

test "a repair may use a spare, and its defect's distance is between the own machines" {
  operations = [careless(seam([1])), Operation { ..inspect(:body), machine: 2 }]
  var line = line_of(operations, [0, 100, 0], [100, 100])
  cut_bodies(edit line, [1])
  line.run_for(1000)
  cut_bodies(edit line, [10])
  line.run_for(2000)
  expect line.operators()[0].activity == :repairing and line.operators()[0].machine == 1

  line.run_for(2000)
  expect line.handovers().map(handover => (handover.at_ms, handover.taker, handover.pieces))[0]
    == (2000, 1, 10)
  expect line.operators()[0].time.repairing_ms == 2000 and line.fault_counts().repaired == 1
  expect line.work() == [(5000, 5), (2000, 0), (1000, 0)]
  expect line.defects().map(defect => (defect.operations_traveled, defect.distance_cm)) == [(1, 0)]
}

test "bundles go on in the order in which they finish, and in a tie the one that's held later" {
  // The last operator only does the second seam, and takes the first bundle that reaches it.
  var line = Line.new(Plan {
    operations: [seam([1]), Operation { ..sew(:body), machine: 2 }],
    machines: machines(3, 0),
    operators: [trained_for([0], 200), trained_for([0]), trained_for([1])],
  })

  (pieces, first_on) = each((3, 1), (4, 0))
  cut_bodies(edit line, [2, pieces])
  line.run_for(2000)
  expect line.operators()[2].bundle == first_on
}

fn with_a_slow_middle(spares: [Int]) -> Line {
  slow = Operation { ..seam(spares), machine: 1, standard_ms: 4000 }
  operations = [sew(:body), slow, Operation { ..sew(:body), machine: 2 }]
  var line = line_of(operations, [0; 4], [80, 100, 125])
  cut_bodies(edit line, [1; 300])
  line.run_for(400_000)
  line
}

test "a spare for a slow operation balances a line that was held up" {
  before = with_a_slow_middle([])
  expect before.balance(200_000, 400_000, usual_tolerance).verdict == :held_up
  expect before.finished_garments() == 118 and before.waits() == [2600.0, 553_250.0, 0.0]

  after = with_a_slow_middle([3])
  balance = after.balance(200_000, 400_000, usual_tolerance)
  expect balance.verdict == :balanced and balance.waiting_share == 0.0
  expect after.finished_garments() == 201
}
