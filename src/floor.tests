import ./choice { choose_onward }
import ./crew { Crew }
import ./piles { Pile }
import ./plan { Operation, Part }
import ./samples { all_rounder, inspect, join, route_of, sew, shirt, trained_for }

// Operator 0 can do everything, and operator 1 only the first operation.
fn floor_for(operations: [Operation]) -> Floor {
  crew = Crew.new([all_rounder(operations.size), trained_for([0])], operations.size)
  Floor.new(Ledger.new(route_of(operations), crew))
}

fn label(batch: Int, part: Part) -> Label { Label { lot: Lot { batch, size: 40 }, part } }

// Finishes a bundle, and returns the one that the operator goes on with.
fn Floor.work_through(edit self, id: BundleId, operator: Size = 0) -> BundleId? {
  for _ in 0..@ledger.bundles[id].pieces.size { @finish_piece(id) }
  onward = try @pass_on(id)
  @pick_up_at(onward.operation, try choose_onward(operator, onward, self), operator)
}

// Has operator 0 go as far as she can from a pile, and returns the bundle's label at each step.
fn Floor.carry_from(edit self, operation: Size) -> List<Label> {
  var labels = List<Label>(), held: BundleId? = @pick_up(operation, 0)
  while held is some(id) {
    labels.push(@ledger.bundles[id].label)
    held = @work_through(id)
  }

  labels
}

test "an operator goes from collars to sleeves to bodies of the same lot" {
  var floor = floor_for(shirt())
  for batch in [2, 1] {
    floor.cut(label(batch, :body), 5)
    floor.cut(label(batch, :sleeve), 10)
  }

  floor.cut(label(1, :collar), 5)
  expect not floor.piles.has_work(1) and not floor.piles.has_work(2)

  parts: List<Part> = [:collar, :sleeve, :body, :body, :body, :body]
  expect floor.carry_from(0) == parts.map(part => label(1, part))
  expect floor.piles.counts.all(pile => pile == Pile {})
}

test "collars wait at their join for sleeves that are cut late" {
  var floor = floor_for(shirt())
  floor.cut(label(1, :collar), 5)
  floor.cut(label(1, :body), 5)
  expect floor.carry_from(0).size == 1
  expect floor.piles.counts[3].unmatched == 5 and not floor.piles.has_work(1)

  floor.cut(label(1, :sleeve), 10)
  expect floor.carry_from(1).size == 5
  expect floor.piles.counts[3].unmatched == 0
}

test "as many sleeves are released as the collars call for" {
  var floor = floor_for(shirt())
  for _ in 0..5 { floor.cut(label(1, :sleeve), 3) }
  floor.cut(label(1, :collar), 4)
  _ = floor.work_through(floor.pick_up(0, 1), 1)
  expect floor.piles.queues[1].back() == 3
}

test "a bundle is left on the pile of an operation that its holder isn't trained for" {
  var floor = floor_for([sew(:body), sew(:body)])
  for count in [3, 4] {
    floor.cut(label(1, :body), count)
    expect floor.work_through(floor.pick_up(0, 1), 1) is none
  }

  expect floor.add_up_and_record_peaks() == 7
  expect floor.pick_up(1, 0) == 0
  expect floor.add_up_and_record_peaks() == 4
  expect floor.piles.counts[1] == Pile { ready: 4, peak: 7 }
}

test "a finished bundle only names new work if it made some at the very next operation" {
  var floor = floor_for([sew(:body), join(:sleeve, 2)])
  floor.cut(label(1, :sleeve), 4)
  for new_work in [some(0), some(1), none] {
    floor.cut(label(1, :body), 1)
    id = floor.pick_up(0, 0)
    floor.finish_piece(id)
    expect floor.pass_on(id) == Onward { operation: 1, lot: label(1, :body).lot, new_work }
  }
}

test "a returned piece goes to the front of the pile for its repair, and then of its inspection's" {
  var floor = floor_for([sew(:body), inspect(:body)])
  for _ in 0..3 { floor.cut(label(1, :body), 1) }
  for _ in 0..2 {
    id = floor.pick_up(0, 1)
    floor.finish_piece(id, Fault { operation: 0, operator: 1, made_at_ms: 0 })
    expect floor.pass_on(id) is some(onward) and choose_onward(1, onward, floor) is none
  }

  // Bundle 2 waits to be sewn and bundle 1 to be inspected. The returned piece becomes bundle 3.
  floor.send_back(floor.pick_up(1, 0), [true])
  expect floor.pick_up(0, 0) == 3

  floor.finish_repair(3)
  expect floor.pick_up(1, 0) == 3
}

test "a bundle that's put back goes to the front of its pile, with the pieces that are done" {
  var floor = floor_for([sew(:body)])
  for _ in 0..2 { floor.cut(label(1, :body), 3) }
  floor.finish_piece(floor.pick_up(0, 1))
  floor.put_back(0)
  expect floor.piles.counts[0].ready == 3

  expect floor.pick_up(0, 0) == 0
  expect floor.ledger.bundles[0].done == 1 and floor.piles.counts[0].ready == 0
}

test "a bundle that's put back is in no pile if it has had no work" {
  var floor = floor_for([each(sew(:body), join(:sleeve, 2))])
  floor.cut(label(1, :body), 3)
  if floor.ledger.route.has(:sleeve) { floor.cut(label(1, :sleeve), 6) }

  floor.put_back(floor.pick_up(0, 0))
  expect floor.ledger.bundles[0].place == :cut and floor.piles.counts[0].ready == 0

  floor.add_seam_work(floor.pick_up(0, 0), 1)
  floor.put_back(0)
  expect floor.ledger.bundles[0].place == :piled and floor.piles.counts[0].ready == 3
}

test "bodies that are put back at a join are piled if either they or their sleeves have had work" {
  var floor = floor_for([sew(each(Part.body, Part.sleeve)), join(:sleeve, 2)])
  floor.cut(label(1, :body), 3)
  floor.cut(label(1, :sleeve), 6)
  expect floor.work_through(floor.pick_up(0, 0)) == 0

  floor.put_back(0)
  expect floor.piles.counts[1].ready == 3
}

test "one delivery of parts can release several bundles of bodies" {
  var floor = floor_for([sew(:body), join(:sleeve, 2)])
  for _ in 0..3 {
    floor.cut(label(1, :body), 2)
    _ = floor.carry_from(0)
  }

  floor.cut(label(2, :sleeve), 20)
  expect floor.piles.counts[1] == Pile { unmatched: 6 }

  floor.cut(label(1, :sleeve), 11)
  expect floor.piles.counts[1] == Pile { ready: 5, unmatched: 1 }
    and floor.piles.queues[1].back() == 3
}

test "a bundle that's empty, huge or not of this style is refused" {
  var floor = floor_for([sew(:body)])
  expect floor.cut(label(1, :body), each(-1, 0, 1_000_001)) fails :bad_count
  expect floor.cut(label(1, :collar), 1) fails :part_not_in_style
  expect floor.ledger.bundles.is_empty()
}
