import ./samples { inspect, join, machines, route_of, sew, shirt }

fn stops(route: Route, part: Part) -> List<Size> {
  var visited = List<Size>(), at = route.next_stop(part, 0)
  while at < route.end() {
    visited.push(at)
    at = route.next_stop(part, at + 1)
  }

  visited
}

test "each part visits its own operations, and ends at its join" {
  route = route_of(shirt())
  expect stops(route, :collar) == [0, 3]
  expect stops(route, :sleeve) == [1, 4]
  expect stops(route, :body) == [2, 3, 4, 5]
}

test "a style needn't have every part, or any work on one before it's joined" {
  route = route_of([join(:collar, 1)])
  expect stops(route, :collar) == [0] and stops(route, :sleeve).is_empty()
  expect route.per_garment(:collar) == 1 and route.per_garment(:sleeve) is none
}

test "a shirt has one body and two sleeves" {
  route = route_of(shirt())
  expect route.per_garment(:body) == 1 and route.per_garment(:sleeve) == 2
}

test "distance is the same in both directions" {
  route = route_of(shirt())
  expect route.distance_cm(1, 4) == 300 and route.distance_cm(4, 1) == 300
}

test "operations that can't make a garment are refused" {
  expect route_of([]) fails :no_body_operation
  expect route_of([sew(:collar)]) fails :no_body_operation
  expect route_of([sew(:body), sew(:collar)]) fails :never_joined(1)
  expect route_of([sew(:body), join(:collar, 1), inspect(:collar)]) fails :never_joined(2)
  expect route_of([join(:collar, 1), join(:collar, 1)]) fails :joined_twice(1)
  expect route_of([join(:body, 1)]) fails :not_joined_to_body(0)

  collar_on_sleeve = Operation { ..join(:collar, 1), part: :sleeve }
  expect route_of([collar_on_sleeve, join(:sleeve, 2)]) fails :not_joined_to_body(0)
}

test "a plan that sews and joins each sleeve separately is refused for its second join" {
  operations = [sew(:sleeve), join(:sleeve, 1), sew(:sleeve), join(:sleeve, 1)]
  expect route_of(operations) fails :joined_twice(3)
  expect route_of(operations[..3]) fails :never_joined(2)
}

test "work that's never joined is reported last, unless it comes after its part's join" {
  lost = Operation { ..sew(:body), machine: 9 }
  expect Route.new([sew(:collar), lost], machines(1, 0)) fails :unknown_machine(1)
  expect Route.new(
    [sew(:body), join(:collar, 1), sew(:collar), lost],
    machines(1, 0),
  ) fails :never_joined(2)
}

test "an operation needs a machine that exists" {
  operation = Operation { ..sew(:body), machine: each(-1, 2) }
  expect Route.new([operation], machines(2, 100)) fails :unknown_machine(0)
}

// The plan has machines 0 and 1, and both operations' own machine is 0.
fn with_spares(first: [Int], second: [Int]) -> Route {
  operations = [
    Operation { ..sew(:body), spares: first },
    Operation { ..sew(:body), spares: second },
  ]
  Route.new(operations, machines(2, 100))
}

test "a spare has to be in the plan, listed once, and not the operation's own machine" {
  expect with_spares([], [each(2, -1)]) fails :unknown_spare(1)
  expect with_spares([], [1, 1]) fails :repeated_spare(1)
  expect with_spares([], [0]) fails :own_machine_as_spare(1)
}

test "two operations may have the same spare" {
  expect with_spares([1], [1]).operations.all(operation => operation.spares == [1])
}
