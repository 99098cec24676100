// Judges whether a line balanced itself in some period. The verdict weighs three things: how far
// the handover points moved, how much the operators waited, and how much the piles grew.

import ./ledger { BundleId }
import ./plan { Share }
import ./route { Route }

pub data Handover {
  at_ms: Int,
  giver: Size,
  taker: Size,
  bundle: BundleId,
  operation: Size,
  is_repair: Bool,
  // How many pieces the bundle has, and how many of them had been finished at this operation.
  pieces: Size,
  pieces_done: Size,
  // How far along the line this was, from 0 to 1, as a share of a garment's standard time.
  point: F64,
  // How long the average operator had spent waiting since the clock began.
  mean_waiting_ms: F64,
}

// Where one operator took over work in some period, in the units of a Handover's point.
pub data Boundary {
  taker: Size,
  handovers: Size,
  mean: F64,
  lowest: F64,
  highest: F64,
  // How far the point moved from one handover to the next, on average. It's 0 if there was one.
  // Small shifts can add up to a long drift, so look at `lowest` and `highest` too.
  mean_shift: F64,
}

// The pieces that all the piles together may gain in a period.
pub type GrowthLimit = Int where it >= 0

// The most that a line may have of each and still be called balanced.
pub data Tolerance { mean_shift: Share, waiting_share: Share, pile_growth: GrowthLimit }

// With `too_few_handovers`, some operator after the first took over less than twice, or the line
// has just one.
//
// With `held_up`, the points move little but the operators wait too much. The reports on the
// operations only show waiting for a machine, with a bundle in hand, and may all be 0. So read the
// operators' timesheets too, and check the training of those who wait empty-handed.
//
// A `balanced` line's points may still drift in small steps, which each boundary's `lowest` and
// `highest` show. With `piling_up`, the line would be balanced, but its piles grew too much.
pub type Verdict = too_few_handovers | shifting | held_up | balanced | piling_up

pub data Balance {
  verdict: Verdict,
  // One for each operator who took over any work, in the chain's order.
  boundaries: List<Boundary>,
  // The share of the operators' time that they waited, as their timesheets count it. It covers the
  // whole period, whether or not anyone took over, except for any time before 0, after the present,
  // or when the line was idle. There's none if that leaves no time, and otherwise there's one
  // whatever the verdict.
  waiting_share: F64?,
  // The pieces in all piles, ready and unmatched, just before the period's second time, less those
  // just before its first. It may be negative, and is given whatever the verdict. Piles are empty
  // before time 0, and count as they stand now for any time after the present. It's 0 unless the
  // second time is later than the first.
  pile_growth: Int,
}

// Says that all but one of the operators took over at least twice, and that no point moved too far.
pub spec fn has_settled(boundaries: [Boundary], operator_count: Int, tolerance: Tolerance) -> Bool {
  operator_count != 1
    and boundaries.count(boundary => boundary.handovers >= 2) >= operator_count - 1
    and every boundary in boundaries { not boundary.mean_shift > tolerance.mean_shift }
}

// Measures progress along the line by standard time.
pub type WorkScale { work_before: List<Int> }

pub fn WorkScale.new(route: Route) -> WorkScale {
  var work_before: List<Int> = [0], total = 0
  for operation in route.operations {
    pieces =
      route.per_garment(operation.part) else panic("a part with an operation is in the style")
    total += operation.standard_ms * pieces
    work_before.push(total)
  }

  WorkScale { work_before }
}

pub fn WorkScale.point(self, operation: Size, share_done: F64) -> F64 {
  (start, end) = (F64(@work_before[operation]), F64(@work_before[operation + 1]))
  (start + share_done * (end - start)) / F64(@work_before[@work_before.size - 1])
}

// Judges a period by its waiting, its piles and its handovers, which are in order of time.
pub fn balance_of(
  handovers: [Handover],
  waiting_share: F64?,
  pile_growth: Int,
  operator_count: Size,
  tolerance: Tolerance,
) -> Balance {
  var points = List.filled(operator_count, List<F64>())
  for handover in handovers { points[handover.taker].push(handover.point) }

  var boundaries = List<Boundary>()
  for taker, own_points in points {
    if boundary_of(taker, own_points) is some(boundary) { boundaries.push(boundary) }
  }

  verdict = verdict_of(boundaries, operator_count, waiting_share, pile_growth, tolerance)
  Balance { verdict, boundaries, waiting_share, pile_growth }
}

fn boundary_of(taker: Size, points: [F64]) -> Boundary? {
  first = try points.first()
  var lowest = first, highest = first, sum = first, moved = 0.0
  for at in 1..points.size {
    (lowest, highest) = (min(lowest, points[at]), max(highest, points[at]))
    sum += points[at]
    moved += (points[at] - points[at - 1]).abs()
  }

  mean = sum / F64(points.size)
  mean_shift = if points.size == 1 { 0.0 } else { moved / F64(points.size - 1) }
  Boundary { taker, handovers: points.size, mean, lowest, highest, mean_shift }
}

fn verdict_of(
  boundaries: [Boundary],
  operator_count: Size,
  waiting_share: F64?,
  pile_growth: Int,
  tolerance: Tolerance,
) -> Verdict {
  waiting = waiting_share else return :too_few_handovers
  regular_takers = boundaries.count(boundary => boundary.handovers >= 2)
  if operator_count == 1 or regular_takers < operator_count - 1 { return :too_few_handovers }
  if boundaries.any(boundary => boundary.mean_shift > tolerance.mean_shift) { return :shifting }
  if waiting > tolerance.waiting_share { return :held_up }
  if pile_growth > tolerance.pile_growth { :piling_up } else { :balanced }
}
