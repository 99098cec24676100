import ./ledger { Label, Lot, Piece, Place }
import ./samples { route_of, sew }

test "a bundle that's added is queued and announced, and is counted if it has had work" {
  (place, counted) = each((Place.cut, 0), (Place.piled, 3))
  label = Label { lot: Lot { batch: 1, size: 1 }, part: :body }
  bundle = Bundle { label, pieces: List.filled(3, Piece {}), next: 1, place }
  var piles = Piles.new(route_of([sew(:body), sew(:body)]))
  piles.add(7, bundle, each(End.all))
  expect piles.has_work(1) and piles.counts == [Pile {}, Pile { ready: counted }]
  expect piles.next_arrival() == 1
  expect piles.next_arrival() is none

  piles.remove(1, piles.queues[1].front, bundle)
  expect not piles.has_work(1) and piles.counts == [Pile {}, Pile {}]
}
