// The shirt, the people and the order of hosts/c/planner.c, with no mistakes.

import /sewline { Line }
import /src/ledger { Lot }
import /src/plan { Operation, Operator, Part, Percent, Plan, Skill, StandardMs }
import /src/samples { inspect, join, plan_of, sew }

pub const hour_ms = 3_600_000

// Each person's speed at first, and her best.
pub const slowest_to_fastest: List<(Percent, Percent)> = [(45, 90), (95, 105), (145, 150)]

pub const six_people: List<(Percent, Percent)> = [
  (60, 70),
  (75, 85),
  (90, 100),
  (105, 115),
  (120, 130),
  (140, 150),
]

pub fn taking(standard_ms: StandardMs, operation: Operation) -> Operation {
  Operation { ..operation, standard_ms }
}

fn first_seams(part: Part) -> List<Operation> {
  match part {
    :collar => [taking(30_000, sew(part)), taking(35_000, sew(part))]
    :sleeve => [taking(18_000, sew(part)), taking(14_000, sew(part))]
    :body => [taking(36_000, sew(part)), taking(28_000, sew(part))]
  }
}

// Sets up a line that sews the parts in this order before it joins them, and cuts its week's work.
pub fn shirt_line(order: [Part], people: [(Percent, Percent)]) -> Line {
  operations = order.flat_map(part => first_seams(part)) + [
    taking(40_000, join(:collar, 1)),
    taking(38_000, join(:sleeve, 2)),
    taking(32_000, sew(:body)),
    taking(26_000, sew(:body)),
    taking(30_000, sew(:body)),
    taking(24_000, inspect(:body)),
  ]

  operators = people.map(((speed_percent, best_speed_percent)) => Operator {
    skills: List.filled_by(operations.size, operation => {
      Skill { operation, speed_percent, best_speed_percent, pieces_to_halfway: 300 }
    }),
  })

  plan = plan_of(operations, operators, gap_cm: 120)
  var line = Line.new(Plan { ..plan, walking_cm_per_second: 110, handover_ms: 4000 })
  for batch in 1..=2 * people.size {
    for bundle in 0..75 {
      lot = Lot { batch, size: 38 + 2 * (bundle / 25) }
      line.cut(lot, :collar, 4)
      line.cut(lot, :sleeve, 8)
      line.cut(lot, :body, 4)
    }
  }

  line
}
