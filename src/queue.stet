// The bundles that wait for one operation, in the order that an operator would pick them up.

import ./ledger { BundleId, Lot }

// A bundle's place in a queue. It stays the same while others come and go.
pub type Ticket = Int

pub type Queue {
  // A bundle that's taken from the middle leaves a gap. There's never one at the front.
  slots: Deque<BundleId?> = Deque(),
  pub readonly front: Ticket = 0,
  // Each lot's tickets in order, so that finding one doesn't mean searching a huge pile.
  by_lot: Map<Lot, Deque<Ticket>>?,
}

// Only a queue that `finds_lots` can answer `first_of`. The others are quicker.
pub fn Queue.new(finds_lots: Bool) -> Queue {
  Queue { by_lot: if finds_lots { Map<Lot, Deque<Ticket>>() } else { none } }
}

pub fn Queue.is_empty(self) -> Bool { @slots.is_empty() }

// Returns the ticket that the next bundle to join the back will get.
pub fn Queue.back(self) -> Ticket { @front + @slots.size }

pub fn Queue.get(self, ticket: Ticket) -> BundleId? { try @slots.get(ticket - @front) }

pub fn Queue.first_of(self, lot: Lot) -> Ticket? {
  by_lot = @by_lot else panic("only a queue that finds lots is asked for one")
  by_lot.get(lot)?.first()
}

pub fn Queue.push_back(edit self, id: BundleId, lot: Lot) {
  ticket = @back()
  @slots.push_back(id)
  if edit @by_lot is some(by_lot) { by_lot.get_or_insert(lot, Deque()).push_back(ticket) }
}

pub fn Queue.push_front(edit self, id: BundleId, lot: Lot) {
  @front -= 1
  @slots.push_front(id)
  if edit @by_lot is some(by_lot) { by_lot.get_or_insert(lot, Deque()).push_front(@front) }
}

// If the queue finds lots, the bundle has to be the first of its own.
pub fn Queue.remove(edit self, ticket: Ticket, lot: Lot) {
  if edit @by_lot is some(by_lot) {
    if by_lot[lot].pop_front() != ticket { panic("a lot's bundles are taken in order") }
    if by_lot[lot].is_empty() { _ = by_lot.swap_remove(lot) }
  }

  @slots[ticket - @front] = none
  while @slots.first() is some(none) {
    @slots.pop_front()
    @front += 1
  }
}
