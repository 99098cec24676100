import ./crew { Crew }
import ./ledger { Label, Ledger, Lot }
import ./samples { all_rounder, route_of, sew }

// Everyone is trained for everything, and stands at the first operation.
fn empty_line(operation_count: Size, operator_count: Size) -> (List<Worker>, Floor, Usage) {
  route = route_of(List.filled(operation_count, sew(:body)))
  crew = Crew.new(List.filled(operator_count, all_rounder(operation_count)), operation_count)
  usage = Usage.new(operation_count, operation_count)
  (List.filled(operator_count, Worker.new(0)), Floor.new(Ledger.new(route, crew)), usage)
}

// Sets a new bundle down at an operation. Operator 0 takes it there.
fn Floor.pile_at(edit self, operation: Size) {
  @cut(Label { lot: Lot { batch: 1, size: 1 }, part: :body }, 1)
  for at in 0..operation {
    id = @pick_up(at, 0)
    @finish_piece(id)
    _ = @pass_on(id)
  }
}

test "an operator with nothing else to do goes to the nearest pile ahead of her" {
  var (workers, floor, usage) = empty_line(4, 2)
  for operation in [3, 2] { floor.pile_at(operation) }
  expect choose_opening(0, workers, floor, usage) == Opening { operation: 2, holder: none }
  expect choose_opening(1, workers, floor, usage) == Opening { operation: 3, holder: none }

  floor.pile_at(0)
  expect choose_opening(0, workers, floor, usage) == Opening { operation: 0, holder: none }
}

test "at one operation, she relieves whoever has the machine, or else the later in the chain" {
  var (workers, floor, usage) = empty_line(1, 3)
  for _ in 0..3 { floor.pile_at(0) }

  (at_machine, relieved) = each((some(0), 0), (some(1), 1), (none, 1))
  for who in 0..2 { workers[who].bundle = floor.pick_up(0, who) }
  usage.machines[0].operator = at_machine

  // The third bundle is still on the pile, and comes after both of theirs.
  expect choose_opening(2, workers, floor, usage) == Opening { operation: 0, holder: relieved }
}
