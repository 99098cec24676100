import ./samples { all_rounder, do_operation, inspect, join, route_of, sew, shirt, trained_for }

const lot = Lot { batch: 7, size: 40 }
const bodies = Label { lot, part: :body }
const sleeves = Label { lot, part: :sleeve }
const collars = Label { lot, part: :collar }

// Operators 0 and 1 can do everything, and operator 2 only the first operation.
fn ledger_for(route: Route) -> Ledger {
  operators = [all_rounder(route.end()), all_rounder(route.end()), trained_for([0])]
  Ledger.new(route, Crew.new(operators, route.end()))
}

test "a bundle goes through its operations to the end of the line" {
  var ledger = ledger_for(route_of([sew(:body), sew(:body)]))
  id = ledger.cut(bodies, 3)
  expect ledger.bundles[id].place == :cut

  do_operation(edit ledger, id)
  expect ledger.bundles[id]
    == Bundle { label: bodies, pieces: List.filled(3, Piece {}), next: 1, place: :piled }

  do_operation(edit ledger, id)
  expect ledger.bundles[id].place == :finished and not ledger.hand_to(id, 0)
}

test "a bundle that changes hands has each piece credited to the one who finished it" {
  var ledger = ledger_for(route_of([sew(:body)]))
  id = ledger.cut(bodies, 3)
  expect ledger.hand_to(id, 0)
  ledger.finish_piece(id)
  expect ledger.hand_to(id, 1)
  ledger.finish_piece(id)
  ledger.finish_piece(id)
  expect ledger.credits[0] == [1, 2, 0]
}

test "a half-sewn seam's work stays with its bundle until that piece is done" {
  var ledger = ledger_for(route_of([sew(:body)]))
  id = ledger.cut(bodies, 2)
  for who in 0..2 {
    expect ledger.hand_to(id, who)
    ledger.add_seam_work(id, 300)
    ledger.put_back(id)
  }

  expect ledger.hand_to(id, 2) and ledger.bundles[id].seam_work == 600
  ledger.finish_piece(id)
  expect ledger.bundles[id].seam_work == 0
}

test "a bundle stays where it is if the operator isn't trained for it" {
  var ledger = ledger_for(route_of([sew(:body), sew(:body)]))
  id = ledger.cut(bodies, 1)
  do_operation(edit ledger, id)
  expect ledger.hand_to(id, 0) and not ledger.hand_to(id, each(2, 3))
  expect ledger.bundles[id].place == :held(0)
}

test "nobody can work on a bundle that waits at a join" {
  var ledger = ledger_for(route_of(shirt()))
  id = ledger.cut(each(bodies, collars), 2)
  do_operation(edit ledger, id)
  expect ledger.bundles[id].next == 3 and ledger.bundles[id].place == :unmatched
  expect not ledger.hand_to(id, 0)
}

fn ledger_for_sleeves() -> Ledger { ledger_for(route_of([join(:sleeve, 2)])) }

test "bodies take the sleeves that they need, and the rest go on waiting" {
  var ledger = ledger_for_sleeves()
  (body_id, sleeve_id) = (ledger.cut(bodies, 2), ledger.cut(sleeves, 7))
  expect ledger.join(body_id, sleeve_id) == body_id
  expect ledger.bundles.map(bundle => (bundle.pieces.size, bundle.place))
    == [(2, :cut), (3, :cut_unmatched), (4, :joined)]
  expect ledger.join(body_id, sleeve_id) is none
}

test "a bundle of bodies is split when sleeves are short" {
  var ledger = ledger_for_sleeves()
  (body_id, sleeve_id) = (ledger.cut(bodies, 5), ledger.cut(sleeves, 7))
  expect ledger.join(body_id, sleeve_id) == 3
  expect ledger.bundles.map(bundle => (bundle.pieces.size, bundle.place))
    == [(2, :cut_unmatched), (1, :cut_unmatched), (6, :joined), (3, :cut)]
  expect ledger.join(body_id, sleeve_id) is none
}

test "matched bodies are piled if either they or their sleeves have had work" {
  worked = each(Part.body, Part.sleeve)
  var ledger = ledger_for(route_of([sew(worked), join(:sleeve, 2)]))
  (body_id, sleeve_id) = (ledger.cut(bodies, each(2, 5)), ledger.cut(sleeves, 7))
  do_operation(edit ledger, if worked == :body { body_id } else { sleeve_id })
  ready = ledger.join(body_id, sleeve_id) else panic("they match")
  expect ledger.bundles[ready].place == :piled
}

test "sleeves of another batch or size aren't joined" {
  var ledger = ledger_for_sleeves()
  other = each(Lot { ..lot, batch: 8 }, Lot { ..lot, size: 42 }, Lot { batch: 40, size: 7 })
  body_id = ledger.cut(bodies, 1)
  expect ledger.join(body_id, ledger.cut(Label { lot: other, part: :sleeve }, 2)) is none
}

test "only the part that a join names is joined there, and only to bodies" {
  var ledger = ledger_for(route_of([join(:sleeve, 2), join(:collar, 1)]))
  body_id = ledger.cut(bodies, 2)
  expect ledger.join(body_id, ledger.cut(collars, 2)) is none
  expect ledger.join(body_id, ledger.cut(bodies, 2)) is none
  expect ledger.join(ledger.cut(sleeves, 2), ledger.cut(sleeves, 2)) is none
}

test "odd sleeves from two bundles make a pair" {
  var ledger = ledger_for_sleeves()
  (body_id, sleeve_id) = (ledger.cut(bodies, 1), ledger.cut(sleeves, 1))
  ledger.stack(ledger.cut(sleeves, 1), sleeve_id)
  expect ledger.join(body_id, sleeve_id) == body_id
}

fn fault_at(operation: Size) -> Fault { Fault { operation, operator: 0, made_at_ms: 0 } }

// Does a bundle's operation, and leaves a fault in one of its pieces.
fn Ledger.spoil(edit self, id: BundleId, spoiled: Size) {
  expect @hand_to(id, 0)
  for piece in 0..@bundles[id].pieces.size {
    @finish_piece(id, if piece == spoiled { fault_at(@bundles[id].next) } else { none })
  }

  @set_down(id)
}

test "a sleeve's fault goes on with the body that it's joined to" {
  var ledger = ledger_for(route_of([sew(:sleeve), join(:sleeve, 2)]))
  (body_id, sleeve_id) = (ledger.cut(bodies, each(3, 4)), ledger.cut(sleeves, 6))
  ledger.spoil(sleeve_id, 3)
  ready = ledger.join(body_id, sleeve_id) else panic("they match")
  expect ledger.bundles[ready].pieces.map(piece => piece.faults.size) == [0, 1, 0]
}

test "a faulty piece goes back for the faults that were found, and then to its inspection" {
  var ledger = ledger_for(route_of([sew(:body), sew(:body), sew(:body), inspect(:body)]))
  id = ledger.cut(bodies, 2)
  for _ in 0..3 { ledger.spoil(id, 0) }
  expect ledger.hand_to(id, 0)

  returned = ledger.send_back(id, [true, true, false])
  expect ledger.bundles[id].pieces == [Piece {}]
  expect ledger.bundles[returned].pieces == [Piece { faults: [fault_at(2)] }]
  expect ledger.bundles[returned].station() == 1 and not ledger.hand_to(returned, 2)

  expect ledger.hand_to(returned, 1)
  ledger.finish_repair(returned)
  expect ledger.bundles[returned].station() == 0 and ledger.hand_to(returned, 2)

  ledger.finish_repair(returned)
  expect ledger.bundles[returned].station() == 3
  expect ledger.credits.map(row => row.sum()) == [2, 2, 2, 0]
}
