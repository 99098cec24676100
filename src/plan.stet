// What the planner supplies. Machines, operations and operators are named by their positions in
// their lists, from 0. The ranges are far wider than any factory needs, and keep the time of a
// piece or a walk from overflowing.

pub type Part = body | sleeve | collar

pub type Centimeters = Int where 0 <= it <= 1_000_000
pub type StandardMs = Int where 1 <= it <= 86_400_000
pub type PauseMs = Int where 0 <= it <= 86_400_000
pub type WalkingSpeed = Int where 1 <= it <= 1_000_000
pub type PerGarment = Int where 1 <= it <= 100
pub type Percent = Int where 1 <= it <= 10_000
pub type Share = F64 where 0.0 <= it <= 1.0
pub type PieceCount = Int where 0 <= it <= 1_000_000_000  // The pieces sewn as practice.

// A machine or a table, which one operator can use at a time. Several operations may share it.
pub data Machine {
  // How far along the aisle it stands.
  position_cm: Centimeters,
}

// The pieces that are sewn onto each body, such as two sleeves.
pub data Join { part: Part, per_garment: PerGarment }

pub type Task = sew | join(Join) | inspect

pub data Operation {
  // The bundles that it works on. A join works on bodies.
  part: Part,
  task: Task = :sew,
  // Its own machine, where its pile is.
  machine: Int,
  // The time for one piece, at a speed of 100%.
  standard_ms: StandardMs,
  // The chance of leaving a fault in a piece. For an inspection, it's that of missing each fault.
  mistake_chance: Share = 0.0,
  // Other machines that it may use. If its own is taken, a bundle gets the first of these that's
  // free, however far off. Other operations may use them too.
  spares: List<Int> = [],
}

pub fn Operation.joins(self, part: Part) -> Bool { @task is :join(join) and join.part == part }

pub spec fn Operation.may_use(self, machine: Int) -> Bool {
  machine == @machine or @spares.has(machine)
}

// An operator's training for one operation.
pub data Skill {
  operation: Int,
  // Her speed at first. At 200% a piece takes half of its standard time.
  speed_percent: Percent,
  // The speed that practice brings her toward. It's no less than her speed at first.
  best_speed_percent: Percent,
  // How many pieces it takes her to get halfway there. With 0, one piece gets her all the way.
  pieces_to_halfway: PieceCount = 0,
}

pub data Operator { skills: List<Skill> }

// One style, and the line that sews it.
pub data Plan {
  // In the order in which an operator meets them, going forward along the line.
  operations: List<Operation>,
  machines: List<Machine>,
  // In their order in the chain. The first starts new bundles, and the last finishes garments.
  operators: List<Operator>,
  walking_cm_per_second: WalkingSpeed = 100,
  // How long it takes an operator to settle into a bundle that she has taken over.
  handover_ms: PauseMs = 0,
  // How long it takes to unpick a fault and sew it again, against its operation's standard time.
  repair_percent: Percent = 200,
  // The same seed gives the same mistakes.
  seed: Int = 0,
}

// Why a plan was refused. A number is the position of the operation or operator at fault.
pub type BadPlan =
  | no_body_operation
  | unknown_machine(Int)
  | not_joined_to_body(Int)
  | joined_twice(Int)
  | never_joined(Int)
  | skill_for_unknown_operation(Int)
  | repeated_skill(Int)
  | slower_with_practice(Int)
  | nobody_trained(Int)
  | unknown_spare(Int)
  | repeated_spare(Int)
  | own_machine_as_spare(Int)

// Says that the words of a reason, as they're given below, are true of a plan.
pub spec fn BadPlan.is_true_of(self, plan: Plan) -> Bool {
  @is_true_of_route(plan.operations, plan.machines.size)
    or @is_true_of_crew(plan.operators, plan.operations.size)
}

pub spec fn BadPlan.is_true_of_route(self, operations: [Operation], machine_count: Int) -> Bool {
  match self {
    :no_body_operation => every operation in operations { operation.part != :body }
    :unknown_machine(at) =>
      operations.get(at) is some(operation) and not 0 <= operation.machine < machine_count
    :not_joined_to_body(at) => operations.get(at) is some(operation)
      and operation.task is :join(join)
      and (operation.part != :body or join.part == :body)
    :joined_twice(at) => operations.get(at)?.task is some(:join(join))
      and any earlier in 0..at { operations[earlier].joins(join.part) }
    :never_joined(at) => operations.get(at) is some(operation)
      and operation.part != :body
      and every later in at + 1..operations.size { not operations[later].joins(operation.part) }
    else => any at, operation in operations { @is_true_of_spares(operation, at, machine_count) }
  }
}

pub spec fn BadPlan.is_true_of_spares(
  self,
  operation: Operation,
  at: Int,
  machine_count: Int,
) -> Bool {
  match self {
    :unknown_spare(named) => named == at
      and any spare in operation.spares { not 0 <= spare < machine_count }
    :repeated_spare(named) => named == at and has_repeat(operation.spares)
    :own_machine_as_spare(named) => named == at and operation.spares.has(operation.machine)
    else => false
  }
}

pub spec fn BadPlan.is_true_of_crew(self, operators: [Operator], operation_count: Int) -> Bool {
  if self is :nobody_trained(at) {
    0 <= at < operation_count and every operator in operators {
      every skill in operator.skills { skill.operation != at }
    }
  } else {
    any who, operator in operators { @is_true_of_skills(operator.skills, who, operation_count) }
  }
}

pub spec fn BadPlan.is_true_of_skills(
  self,
  skills: [Skill],
  who: Int,
  operation_count: Int,
) -> Bool {
  match self {
    :skill_for_unknown_operation(named) => named == who
      and any skill in skills { not 0 <= skill.operation < operation_count }
    :repeated_skill(named) => named == who and has_repeat(skills.map(skill => skill.operation))
    :slower_with_practice(named) => named == who
      and any skill in skills { skill.best_speed_percent < skill.speed_percent }
    else => false
  }
}

spec fn has_repeat(numbers: [Int]) -> Bool {
  any at in 0..numbers.size {
    any earlier in 0..at { numbers[earlier] == numbers[at] }
  }
}

BadPlan is Shown {
  fn text(self) -> Text {
    match self {
      :no_body_operation => "no operation works on bodies"
      :unknown_machine(at) => "operation {at} names a machine that isn't in the plan"
      :not_joined_to_body(at) => "operation {at} has to join sleeves or collars to bodies"
      :joined_twice(at) => "operation {at} joins a part that's already joined"
      :never_joined(at) => "operation {at} works on a part that no later operation joins"
      :skill_for_unknown_operation(at) => "operator {at} has a skill for an unknown operation"
      :repeated_skill(at) => "operator {at} has two skills for one operation"
      :slower_with_practice(at) => "operator {at} has a best speed below her first speed"
      :nobody_trained(at) => "nobody is trained for operation {at}"
      :unknown_spare(at) => "operation {at} names a spare that isn't in the plan"
      :repeated_spare(at) => "operation {at} lists the same spare twice"
      :own_machine_as_spare(at) => "operation {at} lists its own machine as a spare"
    }
  }
}
