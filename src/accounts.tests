import ./crew { Crew }
import ./ledger { Lot }
import ./samples { all_rounder, do_operation, join, route_of, sew }

test "an account follows its pieces through the line" {
  bodies = Label { lot: Lot { batch: 1, size: 38 }, part: :body }
  sleeves = Label { ..bodies, part: :sleeve }
  route = route_of([sew(:sleeve), sew(:body), join(:sleeve, 2)])
  var ledger = Ledger.new(route, Crew.new([all_rounder(3)], 3))
  expect accounts_of(ledger).is_empty()

  (body_id, sleeve_id) = (ledger.cut(bodies, 3), ledger.cut(sleeves, 3))
  for id in [body_id, sleeve_id] { do_operation(edit ledger, id) }
  ready = ledger.join(body_id, sleeve_id) else panic("they match")
  expect accounts_of(ledger) == [
    Account { label: bodies, cut: 3, now: Whereabouts { piled: 1, unmatched: 2 } },
    Account { label: sleeves, cut: 3, now: Whereabouts { joined: 2, unmatched: 1 } },
  ]

  expect ledger.hand_to(ready, 0)
  expect accounts_of(ledger)[0].now == Whereabouts { in_hand: 1, unmatched: 2 }

  ledger.finish_piece(ready)
  ledger.set_down(ready)
  expect accounts_of(ledger)[0].now == Whereabouts { finished: 1, unmatched: 2 }
}
