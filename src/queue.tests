import ./ledger { Lot }

// With few lots, most steps meet others of their own.
type Batch = Int where 0 <= it <= 2
type Step = join_back(Batch) | join_front(Batch) | take_first | take_first_of(Batch)

fn lot(batch: Batch) -> Lot { Lot { batch, size: 1 } }

fn Queue.take_out(edit self, ticket: Ticket, batch: Batch) -> BundleId? {
  id = @get(ticket)
  @remove(ticket, lot(batch))
  id
}

test "a queue gives out the same bundles as a list that's searched from its front" (
  steps: List<Step>,
) {
  var queue = Queue.new(finds_lots: true), plain = List<(BundleId, Batch)>()
  for id, step in steps {
    match step {
      :join_back(batch) => {
        queue.push_back(id, lot(batch))
        plain.push((id, batch))
      }
      :join_front(batch) => {
        queue.push_front(id, lot(batch))
        plain.insert(0, (id, batch))
      }
      :take_first => {
        if plain.is_empty() { continue }
        (first, batch) = plain.remove(0)
        expect queue.take_out(queue.front, batch) == first
      }
      :take_first_of(batch) => {
        first = plain.find_where(entry => entry.1 == batch).map(at => plain.remove(at).0)
        ticket = queue.first_of(lot(batch))
        expect (ticket is none) == (first is none)
        if ticket is some(found) { expect queue.take_out(found, batch) == first }
      }
    }

    expect queue.is_empty() == plain.is_empty()
  }
}
