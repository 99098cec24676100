// Runs the lines that the advice in README.md and the C header is there for.

import /sewline { Line }
import /src/plan { Machine, Operator, Plan, Skill, StandardMs }
import /src/samples {
  all_rounder, cut_bodies, hour_ms, plan_of, sew, taking, trained_for, usual_tolerance,
}

fn seams_on_bodies(times: [StandardMs], operators: [Operator]) -> Plan {
  plan_of(times.map(ms => taking(ms, sew(:body))), operators, gap_cm: 100)
}

fn after_hours(plan: Plan, hours: Int) -> Line {
  var line = Line.new(plan)
  cut_bodies(edit line, [4; 5000])
  line.run_for(hours * hour_ms)
  line
}

test "only the timesheets show an operator who holds the line up by waiting empty-handed" {
  line = after_hours(seams_on_bodies([30_000, 10_000], [all_rounder(2), trained_for([1])]), 40)
  expect line.balance(32 * hour_ms, 40 * hour_ms, usual_tolerance).verdict == :held_up
  expect line.operations().all(report => report.waiting_ms == 0.0)
  expect line.operators().map(report => report.time.waiting_ms / hour_ms) == [0, 26]
}

test "a spare may gain nothing at the operation with the most waiting, and help at another" {
  operators = [all_rounder(3, 75), all_rounder(3, 125), all_rounder(3, 125)]
  plan = seams_on_bodies([30_000, 40_000, 10_000], operators)
  line = after_hours(plan, 8)
  waits = line.operations().map(report => report.waiting_ms)
  expect waits[0] > waits[1] > waits[2] and line.finished_garments() == 892

  with_a_spare = List.filled_by(3, at => {
    var trial = copy plan
    trial.machines.push(Machine { position_cm: 100 * at })
    trial.operations[at].spares = [3]
    after_hours(trial, 8).finished_garments()
  })

  expect with_a_spare == [892, 992, 892]
}

test "the lowest and highest points show a balanced line's drift" {
  beginner = Operator {
    skills: List.filled_by(20, operation => {
      Skill { operation, speed_percent: 20, best_speed_percent: 140, pieces_to_halfway: 300 }
    }),
  }

  plan = seams_on_bodies(List<StandardMs>.filled(20, 10_000), [beginner, all_rounder(20, 150)])
  balance = after_hours(plan, 40).balance(0, 40 * hour_ms, usual_tolerance)
  expect balance.verdict == :balanced
  expect balance.boundaries[0].lowest < 0.14 and balance.boundaries[0].highest > 0.4
}
