// Invents small, awkward lines: parts in any order, shared and spare machines, gaps in training,
// careless work, cuts that are late, short or of the wrong lot, and people who are taken off their
// work. Most times are coarse, so that many things happen at once, and some have to be rounded.

import random { Rng }
import /sewline { Line }
import ./brigade { Brigade }
import ./ledger { Label, Lot }
import ./plan { Machine, Operation, Operator, Part, Plan, Skill }
import ./samples { inspect, join, sew }
import ./worker { Activity }

pub data Delivery { at_ms: Int, label: Label, count: Int }

// The line may refuse it.
pub data TakeOff { at_ms: Int, operator: Size, operation: Size }

// The deliveries are in order of time.
pub data Scenario { plan: Plan, deliveries: List<Delivery>, take_offs: List<TakeOff> }

pub type Call = cut(Delivery) | take_off(TakeOff)

pub fn Call.at_ms(self) -> Int {
  match self {
    :cut(delivery) => delivery.at_ms
    :take_off(off) => off.at_ms
  }
}

pub fn Call.make_on(self, edit line: Line) {
  match self {
    :cut(delivery) => line.cut(delivery.label.lot, delivery.label.part, delivery.count)
    :take_off(off) => line.take_off(off.operator, off.operation) catch _ {}
  }
}

// Returns the planner's calls in order of time.
pub fn Scenario.calls(self) -> List<Call> {
  calls =
    @deliveries.map(delivery => Call.cut(delivery)) + @take_offs.map(off => Call.take_off(off))
  calls.sorted_by(call => call.at_ms())
}

pub fn scenario(seed: Int) -> Scenario {
  var rng = random.new(seed)
  parts = pick<List<Part>>(edit rng, [
    [:body],
    [:body, :sleeve],
    [:body, :collar],
    Part.all.map(part => part),
  ])
  machines = List.filled_by(rng.between(1, 12), _ => Machine { position_cm: 50 * rng.below(4) })
  operations = tasks_for(edit rng, parts).map(operation => Operation {
    ..operation,
    machine: rng.below(machines.size),
    standard_ms: 500 * rng.between(1, 4),
    mistake_chance: pick(edit rng, [0.0, 0.0, 0.3, 1.0]),
  })

  var plan = Plan {
    operators: operators_for(edit rng, operations.size),
    operations,
    machines,
    walking_cm_per_second: pick(edit rng, [100, 100, 30]),
    repair_percent: pick(edit rng, [200, 200, 75]),
    handover_ms: pick(edit rng, [0, 500]),
    seed,
  }

  var deliveries = List<Delivery>(), at_ms = 0
  for _ in 0..rng.below(30) {
    at_ms += pick(edit rng, [0, 0, 0, 0, 500, 20_000])
    label = Label {
      lot: Lot { batch: rng.below(2), size: rng.below(2) },
      part: pick(edit rng, parts),
    }

    deliveries.push(Delivery { at_ms, label, count: rng.between(1, 7) })
  }

  if rng.chance(0.5) { add_spares(edit rng, edit plan) }
  var story = Scenario { plan, deliveries, take_offs: [] }
  if rng.chance(0.5) { add_take_offs(edit rng, edit story) }
  story
}

// Puts each number of a scenario's plan at one end of its range or the other.
pub fn extreme_scenario(seed: Int) -> Scenario {
  var story = scenario(seed), rng = random.stream(seed, 1)
  edit plan = story.plan
  plan.walking_cm_per_second = pick(edit rng, [1, 1_000_000])
  plan.handover_ms = pick(edit rng, [0, 86_400_000])
  plan.repair_percent = pick(edit rng, [1, 10_000])
  for edit machine in plan.machines { machine.position_cm = pick(edit rng, [0, 1_000_000]) }
  for edit operation in plan.operations { operation.standard_ms = pick(edit rng, [1, 86_400_000]) }
  for edit operator in plan.operators {
    for edit skill in operator.skills {
      skill.speed_percent = pick(edit rng, [1, 10_000])
      skill.best_speed_percent = pick(edit rng, [skill.speed_percent, 10_000])
      skill.pieces_to_halfway = pick(edit rng, [0, 1_000_000_000])
    }
  }

  story
}

// Plays a scenario to its end, and calls `look` after every call and every event.
pub fn play(story: Scenario, look: fn(Brigade)) -> Brigade {
  var brigade = Brigade.new(story.plan)
  for call in story.calls() {
    while brigade.next_event_ms() is some(moment) and moment <= call.at_ms() {
      brigade.run_until(moment)
      look(brigade)
    }

    brigade.run_until(call.at_ms())
    match call {
      :cut(delivery) => brigade.cut(delivery.label, delivery.count)
      :take_off(off) => brigade.take_off(off.operator, off.operation) catch _ {}
    }

    look(brigade)
  }

  while brigade.next_event_ms() is some(moment) {
    brigade.run_until(moment)
    look(brigade)
  }

  brigade
}

// Returns whether the planner has asked by now to take her off an operation, and the line has done
// so.
pub fn is_taken_off(story: Scenario, brigade: Brigade, who: Size, operation: Size) -> Bool {
  was_asked = story.take_offs.any(off => {
    off.operator == who and off.operation == operation and off.at_ms <= brigade.now_ms
  })

  was_asked and not brigade.floor.ledger.crew.is_trained(who, operation)
}

fn pick<T: Copy>(edit rng: Rng, choices: [T]) -> T { choices[rng.below(choices.size)] }

fn tasks_for(edit rng: Rng, parts: [Part]) -> List<Operation> {
  var operations = List<Operation>(), unjoined = copy parts
  while unjoined.size > 1 or operations.is_empty() or rng.chance(0.6) {
    part = pick(edit rng, unjoined)
    if part != :body and rng.chance(0.3) {
      operations.push(join(part, rng.between(1, 3)))
      unjoined.retain(other => other != part)
    } else {
      operations.push(if rng.chance(0.3) { inspect(part) } else { sew(part) })
    }
  }

  operations
}

// Gives each operation up to three spares, which other operations may use too.
fn add_spares(edit rng: Rng, edit plan: Plan) {
  machine_count = plan.machines.size
  for edit operation in plan.operations {
    for _ in 0..rng.below(4) {
      spare = rng.below(machine_count)
      if spare != operation.machine { _ = operation.spares.push_unique(spare) }
    }
  }
}

// Those that are drawn blindly seldom catch anyone with a bundle, so a few are aimed.
fn add_take_offs(edit rng: Rng, edit story: Scenario) {
  story.take_offs = List.filled_by(rng.below(8), _ => TakeOff {
    at_ms: 250 * rng.below(pick(edit rng, [20, 80, 400])),
    operator: rng.below(story.plan.operators.size),
    operation: rng.below(story.plan.operations.size),
  })

  for _ in 0..3 {
    activity = pick(edit rng, Activity.all)
    var chances = List<TakeOff>()
    _ = play(story, brigade => {
      for operator, worker in brigade.workers {
        if worker.activity == activity and worker.bundle is not none {
          at_ms = brigade.now_ms + pick(edit rng, [0, 1, 250])
          chances.push(TakeOff { at_ms, operator, operation: worker.at })
        }
      }
    })

    if rng.choice(chances) is some(off) { story.take_offs.push(off) }
  }
}

fn operators_for(edit rng: Rng, operation_count: Size) -> List<Operator> {
  var operators = List.filled(rng.between(1, 5), Operator { skills: [] })
  versatility = pick(edit rng, [0.0, 0.5, 1.0])
  for operation in 0..operation_count {
    specialist = rng.below(operators.size)
    for who in 0..operators.size {
      if who != specialist and not rng.chance(versatility) { continue }
      speed_percent = pick(edit rng, [50, 100, 200])
      best_speed_percent = speed_percent + pick(edit rng, [0, 0, 37])
      skill = Skill { operation, speed_percent, best_speed_percent, pieces_to_halfway: 3 }
      operators[who].skills.push(skill)
    }
  }

  operators
}
