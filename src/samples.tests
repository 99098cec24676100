// The small plans, constants and helpers that several test files share.

import /sewline { Line }
import ./balance { Tolerance }
import ./ledger { BundleId, Ledger, Lot }
import ./plan {
  Join, Machine, Operation, Operator, Part, Percent, PerGarment, Plan, Share, Skill, StandardMs,
}
import ./route { Route }

pub const hour_ms = 3_600_000

pub const usual_tolerance = Tolerance { mean_shift: 0.1, waiting_share: 0.05, pile_growth: 100 }

pub fn sew(part: Part) -> Operation { Operation { part, machine: 0, standard_ms: 1000 } }

pub fn join(part: Part, per_garment: PerGarment) -> Operation {
  Operation { ..sew(:body), task: :join(Join { part, per_garment }) }
}

pub fn inspect(part: Part) -> Operation { Operation { ..sew(part), task: :inspect } }

pub fn taking(standard_ms: StandardMs, operation: Operation) -> Operation {
  Operation { ..operation, standard_ms }
}

pub fn careless(operation: Operation, mistake_chance: Share = 1.0) -> Operation {
  Operation { ..operation, mistake_chance }
}

pub fn shirt() -> List<Operation> {
  [sew(:collar), sew(:sleeve), sew(:body), join(:collar, 1), join(:sleeve, 2), inspect(:body)]
}

// Gives each operation a machine of its own.
pub fn on_own_machines(operations: [Operation]) -> List<Operation> {
  List.filled_by(operations.size, at => Operation { ..operations[at], machine: at })
}

pub fn machines(count: Size, gap_cm: Size) -> List<Machine> {
  List.filled_by(count, at => Machine { position_cm: at * gap_cm })
}

// The machines stand a meter apart.
pub fn route_of(operations: [Operation]) -> Route {
  Route.new(on_own_machines(operations), machines(operations.size, 100))
}

// An operator whose speed never changes.
pub fn trained_for(operations: [Int], speed_percent: Percent = 100) -> Operator {
  Operator {
    skills: operations.map(operation => {
      Skill { operation, speed_percent, best_speed_percent: speed_percent }
    }),
  }
}

pub fn all_rounder(operation_count: Size, speed_percent: Percent = 100) -> Operator {
  trained_for(List.filled_by(operation_count, at => at), speed_percent)
}

// With no gap between the machines, walking takes no time. A meter takes a second.
pub fn plan_of(operations: [Operation], operators: [Operator], gap_cm: Size = 0) -> Plan {
  Plan {
    operations: on_own_machines(operations),
    machines: machines(operations.size, gap_cm),
    operators,
  }
}

// Reads the plan for itself, so that a test doesn't depend on the Route's answer.
pub fn per_garment(plan: Plan, part: Part) -> Int {
  for operation in plan.operations {
    if operation.task is :join(joined) and joined.part == part { return joined.per_garment }
  }

  1
}

// Cuts a bundle of bodies for each of these numbers of pieces, all of one lot.
pub fn cut_bodies(edit line: Line, piece_counts: [Int]) {
  for pieces in piece_counts { line.cut(Lot { batch: 1, size: 1 }, :body, pieces) }
}

// Has operator 0 do a bundle's next operation, and set it down.
pub fn do_operation(edit ledger: Ledger, id: BundleId) {
  expect ledger.hand_to(id, 0)
  for _ in 0..ledger.bundles[id].pieces.size { ledger.finish_piece(id) }
  ledger.set_down(id)
}
