// Runs the shirt, the people and the order of hosts/c/planner.c, with no mistakes.

import /sewline { Line }
import /src/ledger { Lot }
import /src/plan { Operation, Operator, Part, Percent, Plan, Skill }
import /src/samples { hour_ms, inspect, join, plan_of, sew, taking, usual_tolerance }

// Each person's speed at first, and her best.
const slowest_to_fastest: List<(Percent, Percent)> = [(45, 90), (95, 105), (145, 150)]

const six_people: List<(Percent, Percent)> = [
  (60, 70),
  (75, 85),
  (90, 100),
  (105, 115),
  (120, 130),
  (140, 150),
]

fn first_seams(part: Part) -> List<Operation> {
  match part {
    :collar => [taking(30_000, sew(part)), taking(35_000, sew(part))]
    :sleeve => [taking(18_000, sew(part)), taking(14_000, sew(part))]
    :body => [taking(36_000, sew(part)), taking(28_000, sew(part))]
  }
}

// Sets up a line that sews the parts in this order before it joins them, and cuts its week's work.
fn shirt_line(order: [Part], people: [(Percent, Percent)]) -> Line {
  operations = order.flat_map(part => first_seams(part)) + [
    taking(40_000, join(:collar, 1)),
    taking(38_000, join(:sleeve, 2)),
    taking(32_000, sew(:body)),
    taking(26_000, sew(:body)),
    taking(30_000, sew(:body)),
    taking(24_000, inspect(:body)),
  ]

  operators = people.map(((speed_percent, best_speed_percent)) => Operator {
    skills: List.filled_by(operations.size, operation => {
      Skill { operation, speed_percent, best_speed_percent, pieces_to_halfway: 300 }
    }),
  })

  plan = plan_of(operations, operators, gap_cm: 120)
  var line = Line.new(Plan { ..plan, walking_cm_per_second: 110, handover_ms: 4000 })
  for batch in 1..=2 * people.size {
    for bundle in 0..75 {
      lot = Lot { batch, size: 38 + 2 * (bundle / 25) }
      line.cut(lot, :collar, 4)
      line.cut(lot, :sleeve, 8)
      line.cut(lot, :body, 4)
    }
  }

  line
}

fn shirts_in_a_week(order: [Part]) -> Int {
  var line = shirt_line(order, six_people)
  line.run_for(40 * hour_ms)
  line.finished_garments()
}

test shirts_in_a_week {
  [:collar, :sleeve, :body] => 2280
  [:body, :collar, :sleeve] => 2056
  [:collar, :body, :sleeve] => 2148
}

test "the planner's line stops being balanced if Bea is taken off hemming sleeves" {
  var line = shirt_line([:collar, :sleeve, :body], slowest_to_fastest)
  line.run_for(16 * hour_ms)
  var without_bea = copy line
  without_bea.take_off(1, 3)

  line.run_for(24 * hour_ms)
  last_day = line.balance(32 * hour_ms, 40 * hour_ms, usual_tolerance)
  expect last_day.verdict == :balanced and last_day.pile_growth == -4

  without_bea.run_for(24 * hour_ms)
  piled = without_bea.balance(32 * hour_ms, 40 * hour_ms, usual_tolerance)
  expect piled.verdict == :piling_up and piled.pile_growth == 456
}
