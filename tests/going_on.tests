// Runs lines that turn to another part and then come back, to see what an operator goes on with.

import /sewline { Line, OperatorReport }
import /src/ledger { Label, Lot }
import /src/plan { Operation, Operator, Part, Percent, Plan }
import /src/samples {
  all_rounder, careless, cut_bodies, hour_ms, inspect, join, per_garment, plan_of, sew, taking,
  trained_for, usual_tolerance,
}
import /src/scenarios { Delivery, Scenario, play, scenario }

// Each operation takes a second, and so does a walk of 100 cm.
fn collars_partway(operators: [Operator], gap_cm: Size = 100) -> Line {
  operations = [sew(:body), sew(:collar), sew(:body), join(:collar, 1)]
  Line.new(plan_of(operations, operators, gap_cm))
}

// The bodies are bundles 0, 2 and 4.
fn three_garments(first_operator: Operator) -> Line {
  var line = collars_partway([first_operator, all_rounder(4)])
  for batch in 0..3 {
    for part in [Part.body, :collar] { line.cut(Lot { batch, size: 1 }, part, 1) }
  }

  line
}

test "an operator who finishes a collar goes on with its body" {
  var line = three_garments(all_rounder(4))
  line.run_for(4000)
  expect line.operators()[0] is OperatorReport { activity: :walking, operation: 2, .. }
  expect line.operators()[0].bundle == 2 and line.piles()[2].ready == 0

  line.run_until_idle()
  expect (line.now_ms(), line.finished_garments(), line.handovers().size) == (17_000, 3, 2)
}

test "she leaves the body if she isn't trained for its operation" {
  var line = three_garments(trained_for([0, 1, 3]))
  line.run_for(4000)
  expect line.operators()[0] is OperatorReport { activity: :walking, operation: 0, .. }
  expect line.operators()[0].bundle is none and line.piles()[2].ready == 1

  line.run_until_idle()
  expect line.now_ms() == 15_000
}

test "she passes the bodies of other batches" {
  var line = collars_partway([all_rounder(4), trained_for([2, 3], 10)])
  for batch in [8, 9, 0] { line.cut(Lot { batch, size: 1 }, :body, 1) }
  line.cut(Lot { batch: 0, size: 1 }, :collar, 1)
  line.run_for(5000)
  expect line.operators().map(report => (report.activity, report.operation, report.bundle else -1))
    == [(:walking, 2, 2), (:sewing, 2, 0)]
  expect line.accounts().map(account => account.now.piled) == [0, 1, 0, 0]
}

test "she passes the bodies of other sizes in her own batch" {
  var line = collars_partway([all_rounder(4), trained_for([2, 3], 10)])
  for size in [36, 38, 40] { line.cut(Lot { batch: 0, size }, :body, 1) }
  line.cut(Lot { batch: 0, size: 40 }, :collar, 1)
  line.run_for(5000)
  expect line.operators().map(report => (report.activity, report.operation, report.bundle else -1))
    == [(:walking, 2, 2), (:sewing, 2, 0)]
  expect line.accounts().map(account => account.now.piled) == [0, 1, 0, 0]
  expect line.piles()[2].ready == 1
}

test "she misses a body that someone earlier in the chain finishes in the same millisecond" {
  var line = collars_partway([trained_for([0]), all_rounder(4), trained_for([2], 10)], gap_cm: 0)
  cut_bodies(edit line, [1, 1, 1])
  line.cut(Lot { batch: 1, size: 1 }, :collar, 1)
  line.run_for(2000)

  // The bodies are bundles 0 to 2, and operator 2 has the first.
  expect line.operators()[1] is OperatorReport { activity: :sewing, operation: 0, .. }
  expect line.operators().map(report => report.bundle) == [none, some(2), some(0)]
  expect line.piles()[2].ready == 1
}

test "she carries on with a seam that was put back halfway" {
  operations = [sew(:body), taking(5000, sew(:collar)), sew(:body), join(:collar, 1)]
  var line = Line.new(plan_of(operations, [all_rounder(4), trained_for([2], 10)], gap_cm: 100))
  for part in [Part.body, :collar] { line.cut(Lot { batch: 0, size: 1 }, part, 1) }

  // Operator 1 has done three tenths of the body's second seam, which saves operator 0 300 ms.
  line.run_for(6000)
  line.take_off(1, 2)
  line.run_for(1000)
  expect line.operators()[0].bundle == 0

  line.run_until_idle()
  expect line.now_ms() == 10_700
}

test "she takes a repair of her batch that's ahead of the next body" {
  operations = [sew(:body), sew(:collar), careless(sew(:body)), inspect(:body), join(:collar, 1)]
  operators = [trained_for([0, 1, 2, 4]), trained_for([3])]
  var line = Line.new(plan_of(operations, operators, gap_cm: 100))
  for _ in 0..2 {
    for part in [Part.body, :collar] { line.cut(Lot { batch: 0, size: 1 }, part, 1) }
  }

  // The first body is sent back at 9 s, as bundle 4, and she finishes the second collar at 10 s.
  line.run_for(10_000)
  expect line.operators()[0].bundle == 4

  line.run_for(1000)
  expect line.operators()[0].activity == :repairing
}

test "a long line with collars at its second operation works as a bucket brigade" {
  seams = [sew(:body), sew(:collar)] + List.filled(17, sew(:body)) + [join(:collar, 1)]
  operators = [all_rounder(20, 50), all_rounder(20), all_rounder(20, 150)]
  var line = Line.new(plan_of(seams.map(seam => taking(10_000, seam)), operators, gap_cm: 100))
  for _ in 0..2000 {
    for part in [Part.body, :collar] { line.cut(Lot { batch: 0, size: 1 }, part, 4) }
  }

  line.run_for(40 * hour_ms)
  expect line.finished_garments() == 2036

  last_day = line.balance(32 * hour_ms, 40 * hour_ms, usual_tolerance)
  expect last_day.verdict == :balanced and last_day.pile_growth == 4
}

// Returns the most garments that ever have pieces in hands or on piles at once. Each is a batch of
// its own, everyone is trained for everything, and nobody makes mistakes.
fn most_garments_under_way(plan: Plan, speeds: [Percent]) -> Size {
  operations = plan.operations.map(operation => Operation { ..operation, mistake_chance: 0.0 })
  operators = speeds.map(speed => all_rounder(operations.size, speed))
  var deliveries = List<Delivery>()
  for batch in 0..20 {
    for part in Part.all {
      if part != :body and not operations.any(operation => operation.joins(part)) { continue }
      label = Label { lot: Lot { batch, size: 1 }, part }
      deliveries.push(Delivery { at_ms: 0, label, count: per_garment(plan, part) })
    }
  }

  var most = 0
  story = Scenario { plan: Plan { ..plan, operations, operators }, deliveries, take_offs: [] }
  _ = play(story, brigade => {
    under_way = brigade.floor.ledger.bundles.filter(bundle => {
      bundle.place is :held(_) | :piled | :unmatched and not bundle.pieces.is_empty()
    })

    most = max(most, Set.of(under_way.map(bundle => bundle.label.lot)).size)
  })

  most
}

// A few more than one each can be under way, since someone may take a body while its collar is
// still being sewn. A line that leaves work behind has ever more.
test "whatever order the parts are sewn in, two people keep only a few garments under way" {
  plan = scenario(each(0..300)).plan
  expect most_garments_under_way(plan, each([50, 100], [200, 50])) <= 4
}
