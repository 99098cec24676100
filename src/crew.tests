import ./samples { all_rounder, trained_for }

const learner = Skill {
  operation: 0,
  speed_percent: 60,
  best_speed_percent: 120,
  pieces_to_halfway: 200,
}

test "an operator is trained for the operations that she has skills for" {
  crew = Crew.new([trained_for([2, 0]), trained_for([1, 0]), trained_for([])], 3)
  expect crew.is_trained(0, 2) and not crew.is_trained(0, 1) and not crew.is_trained(2, 0)
  expect crew.last_trained(0) == 1 and crew.last_trained(2) == 0
}

test "an operator who is taken off an operation is no longer trained for it" {
  var crew = Crew.new([all_rounder(2), all_rounder(2)], 2)
  skill = crew.skill(1, 0)
  crew.take_off(1, 0)
  expect not crew.is_trained(1, 0) and crew.planned_skill(1, 0) == skill
  expect crew.last_trained(0) == 0 and crew.last_trained(1) == 1
}

test "a crew that can't do the work is refused" {
  expect Crew.new([], 1) fails :nobody_trained(0)
  expect Crew.new([trained_for([0, 2])], 3) fails :nobody_trained(1)
}

test "a skill that makes no sense is refused" {
  stray = trained_for([each(-1, 2)])
  expect Crew.new([all_rounder(2), stray], 2) fails :skill_for_unknown_operation(1)
  expect Crew.new([trained_for([0, 0])], 1) fails :repeated_skill(0)

  fading = Operator { skills: [Skill { ..learner, best_speed_percent: 59 }] }
  expect Crew.new([fading], 1) fails :slower_with_practice(0)
}

test "practice closes half of the gap after the stated number of pieces" {
  expect speed_after(learner, 0) == 6000
  expect speed_after(learner, 200) == 9000
  expect speed_after(learner, 600) == 10_500
  expect speed_after(learner, 1_000_000_000) == 11_999
}

test "an operator who needs no practice is at her best after one piece" {
  quick = Skill { ..learner, pieces_to_halfway: 0 }
  expect speed_after(quick, 0) == 6000 and speed_after(quick, 1) == 12_000
}
