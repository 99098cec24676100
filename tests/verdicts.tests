// Judges periods of a small line whose waiting can be worked out by hand.

import /sewline { Line }
import /src/balance { Tolerance, Verdict }
import /src/samples { all_rounder, cut_bodies, hour_ms, plan_of, sew, usual_tolerance }

// Each body has two seams of a second. Walks and handovers take no time.
fn line_of(operator_count: Size) -> Line {
  Line.new(plan_of([sew(:body), sew(:body)], List.filled(operator_count, all_rounder(2))))
}

fn Line.judge(
  self,
  from_ms: Int,
  to_ms: Int,
  tolerance: Tolerance = usual_tolerance,
) -> (Verdict, F64?) {
  balance = @balance(from_ms, to_ms, tolerance)
  (balance.verdict, balance.waiting_share)
}

// The first operator waits for the first second, and from 21 s to the end, which is at 220 s. The
// second never waits.
fn with_a_huge_bundle() -> Line {
  var line = line_of(2)
  cut_bodies(edit line, [1; 20])
  cut_bodies(edit line, [100])
  line
}

// The order takes 21 s. One of the two operators waits in its first second, and one in its last.
fn Line.sew_an_order_and_rest(edit self) {
  cut_bodies(edit self, [1; 20])
  @run_for(hour_ms)
}

test "a line that waits behind a huge bundle after its last handover is held up" {
  var line = with_a_huge_bundle()
  line.run_until_idle()
  expect line.now_ms() == 220_000
  expect line.judge(0, 220_000) == (:held_up, 200.0 / 440.0)
  expect line.judge(0, 220_000, Tolerance { ..usual_tolerance, waiting_share: 0.5 })
    == (:balanced, 200.0 / 440.0)
}

test "a wait counts for its part inside the period, whether or not anyone takes over" {
  var line = with_a_huge_bundle()
  line.run_until_idle()
  expect line.judge(2000, 21_000) == (:balanced, 0.0)
  expect line.judge(20_500, 21_500) == (:too_few_handovers, 0.25)
  expect line.judge(50_000, 60_000) == (:too_few_handovers, 0.5)
  expect line.balance(50_000, 60_000, usual_tolerance).boundaries.is_empty()
}

test "a period only covers the time from 0 to the present" {
  var line = with_a_huge_bundle()
  line.run_for(100_000)
  expect line.judge(Int.min_value(), Int.max_value()) == (:held_up, 0.4)

  line.run_until_idle()
  expect line.judge(0, 100_000) == (:held_up, 0.4)
}

test "running out of cuts isn't held against the line" {
  var line = line_of(2)
  line.sew_an_order_and_rest()
  expect line.judge(0, hour_ms) == (:balanced, 2.0 / 42.0)

  line.sew_an_order_and_rest()
  expect line.judge(0, 2 * hour_ms) == (:balanced, 4.0 / 84.0)
}

test "a period that's idle, empty, backward or still to come has no share" {
  var line = line_of(2)
  for _ in 0..2 { line.sew_an_order_and_rest() }
  (from_ms, to_ms) = each(
    (30_000, hour_ms),
    (10_000, 10_000),
    (20_000, 10_000),
    (3 * hour_ms, 4 * hour_ms),
    (Int.max_value(), Int.min_value()),
  )
  expect line.judge(from_ms, to_ms) == (:too_few_handovers, none)
}

test "a line of one operator has a share, but too few handovers" {
  var line = line_of(1)
  cut_bodies(edit line, [1; 20])
  line.run_until_idle()
  expect line.now_ms() == 40_000
  expect line.judge(0, 40_000) == (:too_few_handovers, 0.0)
}
