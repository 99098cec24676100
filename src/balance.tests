import ./samples { route_of, shirt }

const strict = Tolerance { mean_shift: 0.125, waiting_share: 0.25, pile_growth: 10 }

// Operator 1 takes over at each point in turn, a second apart.
fn handovers_at(points: [F64]) -> List<Handover> {
  List.filled_by(points.size, at => Handover {
    at_ms: 1000 * (at + 5),
    giver: 0,
    taker: 1,
    bundle: at,
    operation: 0,
    is_repair: false,
    pieces: 1,
    pieces_done: 0,
    point: points[at],
    mean_waiting_ms: 0.0,
  })
}

test "a point counts the work on both sleeves" {
  scale = WorkScale.new(route_of(shirt()))
  expect scale.point(0, 0.0) == 0.0 and scale.point(5, 1.0) == 1.0
  expect scale.point(1, 0.5) == 2.0 / 7.0 and scale.point(2, 0.0) == 3.0 / 7.0
}

test "points that swing back and forth are shifting" {
  balance = balance_of(handovers_at([0.25, 0.75, 0.25, 0.75]), 0.0, 0, 2, strict)
  expect balance.verdict == :shifting
  expect balance.boundaries == [
    Boundary { taker: 1, handovers: 4, mean: 0.5, lowest: 0.25, highest: 0.75, mean_shift: 0.5 },
  ]
}

test "a boundary's lowest and highest points may come at any handover" {
  points = each([0.25, 0.5, 0.75], [0.75, 0.5, 0.25], [0.5, 0.25, 0.75], [0.5, 0.75, 0.25])
  boundary = balance_of(handovers_at(points), 0.0, 0, 2, strict).boundaries[0]
  expect (boundary.lowest, boundary.mean, boundary.highest) == (0.25, 0.5, 0.75)
}

// Two operators take over at the same moments.
fn handovers_of_two(second: [F64], third: [F64]) -> List<Handover> {
  later = handovers_at(third).map(handover => Handover { ..handover, giver: 1, taker: 2 })
  (handovers_at(second) + later).sorted_by(handover => handover.at_ms)
}

test "one point that shifts is enough, whoever's it is" {
  (steady, moving) = ([0.5, 0.5, 0.5], [0.25, 0.5, 0.25])
  expect balance_of(handovers_of_two(steady, steady), 0.0, 0, 3, strict).verdict == :balanced
  expect balance_of(handovers_of_two(steady, moving), 0.0, 0, 3, strict).verdict == :shifting
  expect balance_of(handovers_of_two(moving, steady), 0.0, 0, 3, strict).verdict == :shifting
}

test "a line that both shifts and waits is called shifting" {
  expect balance_of(handovers_at([0.25, 0.75]), 0.5, 0, 2, strict).verdict == :shifting
}

test "a line that's just at each tolerance is balanced" {
  expect balance_of(handovers_at([0.25, 0.375, 0.5]), 0.25, 10, 2, strict).verdict == :balanced
}

test "steady points don't make up for waiting" {
  balance = balance_of(handovers_at([0.5, 0.5, 0.5]), 0.5, 0, 2, strict)
  expect balance.verdict == :held_up and balance.waiting_share == 0.5
}

test "growing piles only change a verdict that would be balanced" {
  expect balance_of(handovers_at([0.5, 0.5]), 0.0, 11, 2, strict).verdict == :piling_up
  expect balance_of(handovers_at([0.5, 0.5]), 0.5, 11, 2, strict).verdict == :held_up
  expect balance_of(handovers_at([0.25, 0.75]), 0.0, 11, 2, strict).verdict == :shifting
  expect balance_of(handovers_at([0.5]), 0.0, 11, 2, strict).verdict == :too_few_handovers
}

test "there's no verdict until everyone after the first has taken over twice" {
  expect balance_of([], each(none, some(0.0)), 0, each(1, 2), strict).verdict == :too_few_handovers
  expect balance_of(handovers_at([0.5]), 0.0, 0, 2, strict).verdict == :too_few_handovers
  expect balance_of(handovers_at([0.5, 0.5]), 0.0, 0, 3, strict).verdict == :too_few_handovers
  expect balance_of(handovers_of_two([0.5, 0.5], [0.5]), 0.0, 0, 3, strict).verdict
    == :too_few_handovers
  expect balance_of(handovers_of_two([0.5, 0.5], [0.5, 0.5]), 0.0, 0, 3, strict).verdict
    == :balanced
}
