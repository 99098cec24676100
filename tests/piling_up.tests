// Judges lines whose piles grow and shrink.

import /sewline { Line }
import /src/balance { Tolerance, Verdict }
import /src/samples {
  all_rounder, cut_bodies, hour_ms, plan_of, sew, taking, trained_for, usual_tolerance,
}

// The second and third bundles reach the slow operation's pile at 4 s and 6 s, and the line is idle
// at 33 s.
fn growth_behind_a_slow_seam(from_ms: Int, to_ms: Int) -> Int {
  operations = [sew(:body), taking(5000, sew(:body))]
  var line = Line.new(plan_of(operations, [trained_for([0]), trained_for([1])], gap_cm: 100))
  cut_bodies(edit line, [2, 2, 2])
  line.run_until_idle()
  expect line.now_ms() == 33_000
  line.balance(from_ms, to_ms, usual_tolerance).pile_growth
}

test growth_behind_a_slow_seam {
  0, 4000      => 0
  0, 4001      => 2
  4000, 6001   => 4
  6001, 99_000 => -4
  -5, 99_000   => 0
  6001, 0      => 0
}

// The bundle of 3 is put back at 1,400 ms, and is picked up again at 3,400.
fn growth_around_a_take_off(from_ms: Int, to_ms: Int) -> Int {
  var line = Line.new(plan_of([sew(:body)], [all_rounder(1), all_rounder(1)]))
  cut_bodies(edit line, [3, 2])
  line.run_for(1400)
  line.take_off(1, 0)
  line.run_until_idle()
  expect line.now_ms() == 5000
  line.balance(from_ms, to_ms, usual_tolerance).pile_growth
}

test growth_around_a_take_off {
  0, 1400    => 0
  0, 1401    => 3
  1401, 3400 => 0
  1401, 3401 => -3
}

// From hour 1, one operator feeds the long seam four times as fast as the other can sew it.
fn buried_line() -> Line {
  operations = [taking(10_000, sew(:body)), taking(40_000, sew(:body))]
  var line = Line.new(plan_of(operations, [all_rounder(2), all_rounder(2)], gap_cm: 100))
  cut_bodies(edit line, [4; 5000])
  line.run_for(hour_ms)
  line.take_off(0, 1)
  line.run_for(39 * hour_ms)
  line
}

test "a line that's buried in piles is only balanced if the planner tolerates them all" {
  line = buried_line()
  for (pile_growth, verdict) in [
    (100, Verdict.piling_up),
    (10_531, :piling_up),
    (10_532, :balanced),
  ] {
    balance = line.balance(0, 40 * hour_ms, Tolerance { ..usual_tolerance, pile_growth })
    expect balance.verdict == verdict and balance.pile_growth == 10_532
  }
}

test "a period with another verdict keeps it, and still has its growth" {
  line = buried_line()
  first = line.balance(0, hour_ms, usual_tolerance)
  expect first.verdict == :held_up and first.pile_growth == 0

  rest = line.balance(hour_ms, 40 * hour_ms, usual_tolerance)
  expect rest.verdict == :too_few_handovers and rest.pile_growth == 10_532
}
