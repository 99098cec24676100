// What waits in front of each operation. A bundle can only become ready through `Piles.add`, so
// it's always queued, counted and announced together.

import ./ledger { Bundle, BundleId }
import ./queue { Queue, Ticket }
import ./route { Route }

// The work that waits in front of an operation, in pieces. It leaves out bundles that are only cut,
// even at a join, until they're bodies that have been matched with parts that have had work.
pub data Pile {
  // Ready for an operator.
  ready: Size = 0,
  // Bodies and parts that wait for the rest of their lot, if the operation is a join.
  unmatched: Size = 0,
  // The most that has waited here at once, of both kinds together.
  peak: Size = 0,
}

pub spec fn pieces_in_piles(piles: [Pile]) -> Int { piles.sum(pile => pile.ready + pile.unmatched) }

// Where a bundle joins its queue. One that's returned goes to the front, since it has had its turn.
pub type End = front | back

pub type Piles {
  pub readonly counts: List<Pile>,
  // For each operation, the bundles that an operator could pick up, in the order that she would.
  pub readonly queues: List<Queue>,
  // The operation of each bundle that has joined a queue, until the operators have heard of it.
  arrivals: List<Size> = [],
}

pub fn Piles.new(route: Route) -> Piles {
  Piles {
    counts: List.filled(route.end(), Pile {}),
    queues: List.filled_by(route.end(), at => Queue.new(finds_lots: route.resumes_part(at))),
  }
}

pub fn Piles.has_work(self, operation: Size) -> Bool { not @queues[operation].is_empty() }

// Adds a bundle that's ready for an operator.
pub fn Piles.add(edit self, id: BundleId, bundle: Bundle, end: End) {
  at = bundle.station()
  match end {
    :front => @queues[at].push_front(id, bundle.label.lot)
    :back => @queues[at].push_back(id, bundle.label.lot)
  }

  if bundle.place == :piled { @counts[at].ready += bundle.pieces.size }
  @arrivals.push(at)
}

// Removes a bundle that's about to be picked up.
pub fn Piles.remove(edit self, operation: Size, ticket: Ticket, bundle: Bundle) {
  @queues[operation].remove(ticket, bundle.label.lot)
  if bundle.place == :piled { @counts[operation].ready -= bundle.pieces.size }
}

// Notes that more pieces wait at a join for the rest of their lot, or fewer if this is negative.
pub fn Piles.add_unmatched(edit self, operation: Size, pieces: Int) {
  @counts[operation].unmatched += pieces
}

// Returns an operation that has been brought a bundle, once for each time. A bundle that's carried
// straight on counts too, since someone could take it over.
pub fn Piles.next_arrival(edit self) -> Size? { @arrivals.pop() }

// Returns the pieces in all the piles, and records each one's peak in the same pass, since a second
// would slow a long line down. Call it once the operators have made their moves, so that a bundle
// which is carried straight on doesn't count as having waited.
pub fn Piles.add_up_and_record_peaks(edit self) -> Size {
  claim result == pieces_in_piles(@counts)

  var total = 0
  for edit pile in @counts {
    pieces = pile.ready + pile.unmatched
    if pieces > pile.peak { pile.peak = pieces }
    total += pieces
  }

  total
}
