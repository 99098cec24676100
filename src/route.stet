// The way that each part takes through the line. A body visits every operation on bodies. A sleeve
// or a collar visits those on its own part, and ends at the operation that joins it to a body.

import ./plan { BadPlan, Machine, Operation, Part }

pub type Route { pub readonly operations: List<Operation>, machines: List<Machine> }
  claim every operation in @operations { 0 <= operation.machine < @machines.size }
  // A join adds another part to a body, once all the work on that part is over.
  claim every at, operation in @operations {
    if operation.task is :join(join) {
      operation.part == :body
        and join.part != :body
        and every later in at..@operations.size { @operations[later].part != join.part }
    }
  }
  // Any part that's worked on ends up on a body.
  claim every at, operation in @operations {
    operation.part == :body
      or any later in at..@operations.size { @operations[later].joins(operation.part) }
  }

// Of several faults, it reports the first in this order:
// 1. There's no work on bodies.
// 2. For each operation in turn: its own machine, its spares, and if it's a join, what it joins and
//    any work on that part after it.
// 3. For each operation in turn: it works on a part that has no join at all.
pub fn Route.new(operations: [Operation], machines: [Machine]) -> Route fails BadPlan {
  claim if succeeds { identical(result.operations[..], operations) }
  claim if succeeds { result.machines[..] == machines }
  claim succeeds == can_make_garments(operations, machines)
  claim if fails BadPlan(reason) { reason.is_true_of_route(operations, machines.size) }

  if not operations.any(operation => operation.part == :body) { fail :no_body_operation }
  for at, operation in operations {
    invariant every earlier in 0..at { has_sound_spares(operations[earlier], machines.size) }

    if not 0 <= operation.machine < machines.size { fail :unknown_machine(at) }
    check_spares(operation, at, machines.size)
    if operation.task is :join(join) { check_join(operations, at, join.part) }
  }

  for at in 0..operations.size { check_gets_joined(operations, at) }

  Route { operations, machines }
}

fn check_join(operations: [Operation], at: Size, part: Part) fails BadPlan {
  if operations[at].part != :body or part == :body { fail :not_joined_to_body(at) }
  if operations[..at].any(earlier => earlier.joins(part)) { fail :joined_twice(at) }

  // `Route.new`'s last pass would refuse more work on this part too. It's checked here so that it's
  // reported in the join's turn, ahead of any later operation's faults. If that work is joined
  // again, it passes, and the second join is refused.
  for later in at + 1..operations.size {
    if operations[later].part == part { return check_gets_joined(operations, later) }
  }
}

// Refuses work on sleeves or collars that no later operation joins to a body.
fn check_gets_joined(operations: [Operation], at: Size) fails BadPlan {
  part = operations[at].part
  if part != :body and not operations[at + 1..].any(later => later.joins(part)) {
    fail :never_joined(at)
  }
}

fn check_spares(operation: Operation, at: Size, machine_count: Size) fails BadPlan {
  claim succeeds == has_sound_spares(operation, machine_count)
  claim if fails BadPlan(reason) { reason.is_true_of_spares(operation, at, machine_count) }

  var seen = Set<Int>()
  for spare in operation.spares {
    if not 0 <= spare < machine_count { fail :unknown_spare(at) }
    if spare == operation.machine { fail :own_machine_as_spare(at) }
    if not seen.add(spare) { fail :repeated_spare(at) }
  }
}

spec fn has_sound_spares(operation: Operation, machine_count: Int) -> Bool {
  every at, spare in operation.spares {
    0 <= spare < machine_count
      and spare != operation.machine
      and every earlier in 0..at { operation.spares[earlier] != spare }
  }
}

// Says that there's work on bodies, and that each other part is joined to them once, after all the
// work on it.
spec fn can_make_garments(operations: [Operation], machines: [Machine]) -> Bool {
  (any operation in operations { operation.part == :body }) and every at, operation in operations {
    0 <= operation.machine < machines.size
      and has_sound_spares(operation, machines.size)
      and (operation.part == :body or any later in operations[at..] { later.joins(operation.part) })
      and if operation.task is :join(join) {
        operation.part == :body
          and join.part != :body
          and (every earlier in operations[..at] { not earlier.joins(join.part) })
          and every later in operations[at..] { later.part != join.part }
      }
  }
}

// The number of operations, which also stands for the end of the line.
pub fn Route.end(self) -> Size { @operations.size }

// Returns the first operation at or after `from` that a part has to visit, or else the end.
pub fn Route.next_stop(self, part: Part, from: Size) -> Size {
  require from <= @operations.size
  claim from <= result <= @operations.size
  claim every at in from..result {
    @operations[at].part != part and not @operations[at].joins(part)
  }

  claim if result < @operations.size {
    @operations[result].part == part or @operations[result].joins(part)
  }

  for at in from..@operations.size {
    if @operations[at].part == part or @operations[at].joins(part) { return at }
  }

  @operations.size
}

pub fn Route.has(self, part: Part) -> Bool { @next_stop(part, 0) < @end() }

// Returns whether an operation is the first on its part.
pub fn Route.begins_part(self, at: Size) -> Bool { @next_stop(@operations[at].part, 0) == at }

// Returns whether an operation comes back to a part that an earlier one began, and doesn't take the
// bundles of the operation just before it.
pub fn Route.resumes_part(self, at: Size) -> Bool {
  if at == 0 { return false }
  (operation, previous_part) = (@operations[at], @operations[at - 1].part)
  operation.part != previous_part and not operation.joins(previous_part) and not @begins_part(at)
}

// Returns whether the pieces that come to an operation have had no work, nor any that it joins on.
pub fn Route.gets_only_cut_pieces(self, at: Size) -> Bool {
  if @operations[at].task is :join(join) and @next_stop(join.part, 0) < at { return false }
  @begins_part(at)
}

// Returns how many pieces of a part go into a garment, or none if this style doesn't have it.
pub fn Route.per_garment(self, part: Part) -> Int? {
  if part == :body { return 1 }
  for operation in @operations {
    if operation.task is :join(join) and join.part == part { return join.per_garment }
  }

  none
}

// Returns the machine where an operation has its pile.
pub fn Route.own_machine(self, operation: Size) -> Size { @operations[operation].machine }

// Returns the distance between two operations' own machines.
pub fn Route.distance_cm(self, from: Size, to: Size) -> Int {
  @cm_between_machines(@own_machine(from), @own_machine(to))
}

pub fn Route.cm_between_machines(self, from: Size, to: Size) -> Int {
  (@machines[from].position_cm - @machines[to].position_cm).abs()
}
