// Judges lines whose piles grow and shrink.

import /sewline { Line }
import /src/balance { Tolerance }
import /src/ledger { Lot }
import /src/samples { plan_of, sew, trained_for }
import ./planner { taking }

const usual = Tolerance { mean_shift: 0.1, waiting_share: 0.05 }

// The second and third bundles reach the slow operation's pile at 4 s and 6 s, and the line is idle
// at 33 s.
fn growth_behind_a_slow_seam(from_ms: Int, to_ms: Int) -> Int {
  operations = [sew(:body), taking(5000, sew(:body))]
  var line = Line.new(plan_of(operations, [trained_for([0]), trained_for([1])], gap_cm: 100))
  for _ in 0..3 { line.cut(Lot { batch: 1, size: 1 }, :body, 2) }
  line.run_until_idle()
  expect line.now_ms() == 33_000
  line.balance(from_ms, to_ms, usual).pile_growth
}

test growth_behind_a_slow_seam {
  0, 4000      => 0
  0, 4001      => 2
  4000, 6001   => 4
  6001, 99_000 => -4
  -5, 99_000   => 0
  6001, 0      => 0
}
