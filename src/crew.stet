// Who is trained for what, and how practice speeds them up.

import ./plan { BadPlan, Operator, Skill }

// A speed is in hundredths of a percent, so that practice raises it smoothly.
pub const speed_per_percent = 100

// Why an operator can't be taken off an operation. It's the first of these that applies.
// `not_trained` includes one who is already off it.
pub type BadTakeOff = unknown_operator | unknown_operation | not_trained | only_one_trained

pub type Crew {
  // Has a row for each operator, with a place in it for each operation.
  skills: List<List<Skill?>>,
  // The skills that operators have been taken off, by operator and operation.
  former_skills: Map<(Size, Size), Skill> = Map(),
}

pub fn Crew.new(operators: [Operator], operation_count: Size) -> Crew fails BadPlan {
  // An operator counts as trained for just those operations that the planner gave her skills for.
  claim if succeeds {
    result.size() == operators.size and every who, operator in operators {
      every at in 0..operation_count {
        result.is_trained(who, at) == operator.skills.any(skill => skill.operation == at)
      }
    }
  }

  // Her speeds are the ones that the planner gave, and a crew that can do the work is accepted.
  claim if succeeds {
    every who, operator in operators {
      every skill in operator.skills { result.skill(who, Size(skill.operation)) == skill }
    }
  }

  claim succeeds
    == ((every operator in operators { has_sound_skills(operator, operation_count) })
      and every at in 0..operation_count {
        any operator in operators { operator.skills.any(skill => skill.operation == at) }
      })

  claim if fails BadPlan(reason) { reason.is_true_of_crew(operators, operation_count) }

  var skills = List<List<Skill?>>()
  for who, operator in operators { skills.push(skill_row(operator, who, operation_count)) }

  crew = Crew { skills }
  for at in 0..operation_count {
    if crew.last_trained(at) is none { fail :nobody_trained(at) }
  }

  crew
}

spec fn has_sound_skills(operator: Operator, operation_count: Int) -> Bool {
  every at, skill in operator.skills {
    0 <= skill.operation < operation_count
      and skill.speed_percent <= skill.best_speed_percent
      and every earlier in 0..at { operator.skills[earlier].operation != skill.operation }
  }
}

fn skill_row(operator: Operator, who: Size, operation_count: Size) -> List<Skill?> fails BadPlan {
  claim if succeeds {
    result.size == operation_count and every at in 0..operation_count {
      (result[at] is not none) == operator.skills.any(skill => skill.operation == at)
    }
  }

  claim if succeeds {
    every skill in operator.skills { result[skill.operation] == skill }
  }

  claim succeeds == has_sound_skills(operator, operation_count)
  claim if fails BadPlan(reason) {
    reason.is_true_of_skills(operator.skills, who, operation_count)
  }

  var row = List<Skill?>.filled(operation_count, none)
  for skill in operator.skills {
    if not 0 <= skill.operation < operation_count { fail :skill_for_unknown_operation(who) }
    if row[skill.operation] is not none { fail :repeated_skill(who) }
    if skill.best_speed_percent < skill.speed_percent { fail :slower_with_practice(who) }
    row[skill.operation] = skill
  }

  row
}

pub fn Crew.size(self) -> Size { @skills.size }

pub fn Crew.skill(self, operator: Size, operation: Size) -> Skill? {
  row = try @skills.get(operator)
  try row.get(operation)
}

pub fn Crew.is_trained(self, operator: Size, operation: Size) -> Bool {
  @skill(operator, operation) is not none
}

// Returns the skill that the plan gave her, even if she has been taken off it.
pub fn Crew.planned_skill(self, operator: Size, operation: Size) -> Skill? {
  @skill(operator, operation) else @former_skills.get((operator, operation))
}

// Says that an operator is trained for an operation, and that someone else is too.
pub spec fn Crew.can_spare(self, operator: Int, operation: Int) -> Bool {
  @skills.get(operator)?.get(operation) is some(some(_))
    and any other in 0..@size() { other != operator and @is_trained(other, Size(operation)) }
}

// Says that the only change since earlier is that an operator is no longer trained for an
// operation.
pub spec fn Crew.lacks_just(self, operator: Int, operation: Int, earlier: Crew) -> Bool {
  @size() == earlier.size() and every who: Size {
    every at: Size {
      @skill(who, at)
          == (if who == operator and at == operation { none } else { earlier.skill(who, at) })
        and @planned_skill(who, at) == earlier.planned_skill(who, at)
    }
  }
}

pub fn Crew.check_take_off(self, operator: Int, operation: Int) fails BadTakeOff {
  claim succeeds == @can_spare(operator, operation)

  row = @skills.get(operator) else fail :unknown_operator
  if not 0 <= operation < row.size { fail :unknown_operation }
  if row[operation] is none { fail :not_trained }
  for other in 0..@size() {
    if other != operator and @is_trained(other, operation) { return }
  }

  fail :only_one_trained
}

// Has an operator count as not trained for an operation from now on.
pub fn Crew.take_off(edit self, operator: Size, operation: Size) {
  claim @lacks_just(operator, operation, old self)

  skill = @skills[operator][operation].take() else panic("she's only taken off what she can do")
  @former_skills[(operator, operation)] = skill
}

// Returns the last operator in the chain who is trained for an operation.
pub fn Crew.last_trained(self, operation: Size) -> Size? {
  claim if result is some(last) { last < @size() and @is_trained(last, operation) }
  claim every later in (result else -1) + 1..@size() { not @is_trained(later, operation) }

  for operator in reverse 0..@size() {
    if @is_trained(operator, operation) { return operator }
  }

  none
}

// Returns an operator's speed once she has finished this many pieces at the skill's operation. It
// follows a hyperbolic learning curve, which is steep at first and then levels off.
pub fn speed_after(skill: Skill, pieces: Size) -> Int {
  require skill.speed_percent <= skill.best_speed_percent
  claim skill.speed_percent * 100 <= result <= skill.best_speed_percent * 100

  first = skill.speed_percent * speed_per_percent
  if pieces == 0 { return first }

  gain = (skill.best_speed_percent - skill.speed_percent) * speed_per_percent
  first + gain * pieces / (pieces + skill.pieces_to_halfway)
}

pub proof fn practice_never_slows_anyone(skill: Skill, fewer: Size, more: Size) {
  require skill.speed_percent <= skill.best_speed_percent, fewer <= more
  claim speed_after(skill, fewer) <= speed_after(skill, more)
}
