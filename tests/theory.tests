// Checks the line against Bartholdi and Eisenstein, "A production line that balances itself"
// (1996). With evenly spread work, no walking time, and operators in order from slowest to fastest,
// each comes to do a share of the work in proportion to her speed, and nobody waits.

import /sewline { Line }
import /src/balance { Balance, Tolerance }
import /src/plan { Percent }
import /src/samples { all_rounder, cut_bodies, hour_ms, plan_of, sew }

const seams = 40

// A garment takes 40 s at 100%, and the bundles last for more than two hours.
fn line_with(speeds: [Percent]) -> Line {
  operators = speeds.map(speed => all_rounder(seams, speed))
  var line = Line.new(plan_of(List.filled(seams, sew(:body)), operators))
  cut_bodies(edit line, [2; 300])
  line
}

fn second_hour(line: Line) -> Balance {
  line.balance(hour_ms, 2 * hour_ms, Tolerance {
    mean_shift: 0.01,
    waiting_share: 0.02,
    pile_growth: 100,
  })
}

fn output_in_second_hour(edit line: Line) -> Int {
  line.run_for(hour_ms)
  before = line.finished_garments()
  line.run_for(hour_ms)
  line.finished_garments() - before
}

test "from slowest to fastest, the line balances itself and wastes nothing" {
  var line = line_with([50, 100, 150])
  expect (output_in_second_hour(edit line) - 270).abs() <= 2  // That's one bundle.

  balance = second_hour(line)
  expect balance.verdict == :balanced
  expect (balance.boundaries[0].mean - 50.0 / 300.0).abs() < 0.001
  expect (balance.boundaries[1].mean - 150.0 / 300.0).abs() < 0.001
}

test "from fastest to slowest, everyone is held to the pace of the last" {
  var line = line_with([150, 100, 50])
  line.run_for(2 * hour_ms)
  expect second_hour(line).verdict == :shifting

  // The three bunch up at the end, where the last spends 4 s on each of two bundles. Meanwhile the
  // others get 5 seams into a third, and she does its other 35. So three bundles take 148 s, where
  // the same people in the opposite order take 80.
  times = line.handovers().filter(handover => handover.taker == 2).map(handover => handover.at_ms)
  expect times.size > 100
  for at in 6..times.size { expect (times[at] - times[at - 3] - 148_000).abs() <= 10 }
}

test "each handover point of two operators follows from the one before" {
  var line = line_with([80, 100])
  line.run_for(hour_ms / 2)

  // While the second does the rest of a bundle, the first does 80% as much of the next.
  points = line.handovers().map(handover => handover.point)
  expect points.size > 30
  for at in 1..points.size {
    expect (points[at] - 0.8 * (1.0 - points[at - 1])).abs() < 0.001
  }
}

test "a period includes its start and leaves out its end" {
  var line = line_with([80, 100])
  line.run_for(hour_ms / 2)
  (start, end) = (line.handovers()[2].at_ms, line.handovers()[5].at_ms)
  tolerance = Tolerance { mean_shift: 0.0, waiting_share: 0.0, pile_growth: 100 }
  expect line.balance(start, end, tolerance).boundaries[0].handovers == 3
  expect line.balance(end, start, tolerance).boundaries.is_empty()
}
