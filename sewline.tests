import ./src/accounts { Whereabouts }
import ./src/piles { Pile }
import ./src/samples { all_rounder, join, machines, plan_of, sew, shirt }

fn Line.cut_shirts(edit self, lot: Lot, count: Int) {
  @cut(lot, :collar, count)
  @cut(lot, :sleeve, 2 * count)
  @cut(lot, :body, count)
}

const small = Lot { batch: 1, size: 36 }
const large = Lot { batch: 1, size: 44 }

fn shirt_line() -> Line {
  Line.new(plan_of(shirt(), [all_rounder(6, 80), all_rounder(6, 120)], gap_cm: 100))
}

test "a line turns cut parts into shirts" {
  var line = shirt_line()
  for lot in [small, large, small] { line.cut_shirts(lot, 5) }
  expect not line.is_idle()

  line.run_until_idle()
  expect line.is_idle() and line.finished_garments() == 15
  expect line.accounts()[..3].map(account => account.now)
    == [Whereabouts { joined: 10 }, Whereabouts { joined: 20 }, Whereabouts { finished: 10 }]
}

test "parts of different sizes make no shirts until their own partners come" {
  var line = shirt_line()
  line.cut(small, :collar, 5)
  line.cut(small, :sleeve, 10)
  line.cut(large, :body, 5)
  line.run_until_idle()
  expect line.finished_garments() == 0
  expect line.piles().map(pile => pile.unmatched) == [0, 0, 0, 5, 10, 0]

  line.cut(small, :body, 4)
  line.run_until_idle()
  expect line.finished_garments() == 4
  expect line.piles().map(pile => pile.unmatched) == [0, 0, 0, 1, 2, 0]
}

test "sleeves that need no work before their join don't pile up just by being cut" {
  var line = Line.new(plan_of([sew(:body), join(:sleeve, 2)], [all_rounder(2)]))
  line.cut(small, :sleeve, 3600)
  expect line.accounts()[0].now == Whereabouts { not_started: 3600 }

  line.cut(small, :body, 4)
  line.run_until_idle()
  expect line.accounts()[0].now == Whereabouts { not_started: 3592, joined: 8 }
  expect line.piles() == [Pile {}, Pile {}]
}

test "an order doesn't pile up at a line's first operation because that's a join" {
  var line = Line.new(plan_of([join(:sleeve, 2)], [all_rounder(1)]))
  for _ in 0..10 { line.cut(small, :body, 4) }
  line.cut(small, :sleeve, 60)
  expect line.accounts()[0].now == Whereabouts { not_started: 36, in_hand: 4 }

  line.run_until_idle()
  expect line.finished_garments() == 30 and line.piles() == [Pile {}]
}

test "bodies that begin at a join wait for their collars to be sewn, as other bodies do" {
  var line = Line.new(plan_of([sew(:collar), join(:sleeve, 2), join(:collar, 1)], [all_rounder(3)]))
  for _ in 0..100 { line.cut_shirts(small, 4) }

  // Each bundle takes 12 s from its first collar to its last shirt.
  line.run_for(120_000)
  expect line.finished_garments() == 40
  expect line.piles().map(pile => pile.peak) == [0, 0, 4]
}

test "an operator's report counts the activity that she's in the middle of" {
  var line = Line.new(plan_of([sew(:body)], [all_rounder(1)]))
  line.run_for(100)
  line.cut(small, :body, 3)
  line.run_for(2500)
  expect line.operators() == [
    OperatorReport {
      activity: :sewing,
      operation: 0,
      bundle: 0,
      time: Timesheet { waiting_ms: 100, sewing_ms: 2500 },
      practice: [Practice { operation: 0, pieces_credited: 2, speed_percent: 100.0 }],
      machine: 0,
    },
  ]
}

test "an operator starts at the first operation's machine, and reports the one that she walks to" {
  var plan = plan_of([sew(:body), sew(:body)], [all_rounder(2)], gap_cm: 100)
  (plan.operations[0].machine, plan.operations[1].machine) = (1, 0)
  var line = Line.new(plan)
  expect line.operators()[0].machine == 1

  line.cut(small, :body, 1)
  line.run_for(1500)
  expect line.operators() is [OperatorReport { activity: :walking, operation: 1, machine: 0, .. }]
}

test "a machine's report counts the piece that's under way, and an unused machine has one too" {
  var line = Line.new(Plan { ..plan_of([sew(:body)], [all_rounder(1)]), machines: machines(2, 0) })
  line.cut(small, :body, 3)
  line.run_for(2500)
  expect line.machines()
    == [MachineReport { operator: 0, working_ms: 2500, pieces_credited: 2 }, MachineReport {}]

  line.run_until_idle()
  expect line.machines()[0] == MachineReport { working_ms: 3000, pieces_credited: 3 }
}

test "an operation's waiting is only that with a bundle in hand, added up over everyone" {
  var line = Line.new(plan_of([sew(:body)], List.filled(4, all_rounder(1))))
  line.run_for(100)
  for _ in 0..3 { line.cut(small, :body, 3) }
  line.run_for(250)
  expect line.operations() == [OperationReport { waiting_ms: 500.0 }]
}

test "the clock doesn't run backward or overflow" {
  var line = shirt_line()
  line.run_for(1)
  expect line.run_for(-1) fails :negative
  expect line.run_for(each(max_clock_ms, Int.max_value())) fails :beyond_clock
  expect line.now_ms() == 1
}

test "each refusal of a plan names the operation or the operator at fault" {
  of_operations: List<BadPlan> = [
    :unknown_machine(7),
    :not_joined_to_body(7),
    :joined_twice(7),
    :never_joined(7),
    :nobody_trained(7),
    :unknown_spare(7),
    :repeated_spare(7),
    :own_machine_as_spare(7),
  ]
  for problem in of_operations { expect explain(problem).contains("operation 7") }

  of_operators: List<BadPlan> = [
    :skill_for_unknown_operation(7),
    :repeated_skill(7),
    :slower_with_practice(7),
  ]
  for problem in of_operators { expect explain(problem).contains("operator 7") }
}
