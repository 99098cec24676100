// Runs lines that turn to another part and then come back, to see what an operator goes on with.

import /sewline { Line, OperatorReport }
import /src/balance { Tolerance }
import /src/ledger { Lot }
import /src/plan { Operator, Part }
import /src/samples { all_rounder, join, plan_of, sew, trained_for }
import ./planner { hour_ms, shirt_line, six_people, taking }

// Each operation takes a second, and so does the walk to the next.
fn collars_partway(operators: [Operator]) -> Line {
  operations = [sew(:body), sew(:collar), sew(:body), join(:collar, 1)]
  Line.new(plan_of(operations, operators, gap_cm: 100))
}

// The bodies are bundles 0, 2 and 4.
fn three_garments(first_operator: Operator) -> Line {
  var line = collars_partway([first_operator, all_rounder(4)])
  for batch in 0..3 {
    for part in [Part.body, :collar] { line.cut(Lot { batch, size: 1 }, part, 1) }
  }

  line
}

test "an operator who finishes a collar goes on with its body" {
  var line = three_garments(all_rounder(4))
  line.run_for(4000)
  expect line.operators()[0] is OperatorReport { activity: :walking, operation: 2, .. }
  expect line.operators()[0].bundle == 2 and line.piles()[2].ready == 0

  line.run_until_idle()
  expect (line.now_ms(), line.finished_garments(), line.handovers().size) == (17_000, 3, 2)
}

test "she leaves the body if she isn't trained for its operation" {
  var line = three_garments(trained_for([0, 1, 3]))
  line.run_for(4000)
  expect line.operators()[0] is OperatorReport { activity: :walking, operation: 0, .. }
  expect line.operators()[0].bundle is none and line.piles()[2].ready == 1

  line.run_until_idle()
  expect line.now_ms() == 15_000
}

test "she passes the bodies of other batches" {
  var line = collars_partway([all_rounder(4), trained_for([2, 3], 10)])
  for batch in [8, 9, 0] { line.cut(Lot { batch, size: 1 }, :body, 1) }
  line.cut(Lot { batch: 0, size: 1 }, :collar, 1)
  line.run_for(5000)
  expect line.operators().map(report => (report.activity, report.operation, report.bundle else -1))
    == [(:walking, 2, 2), (:sewing, 2, 0)]
  expect line.accounts().map(account => account.now.piled) == [0, 1, 0, 0]
}

test "a long line with collars at its second operation works as a bucket brigade" {
  seams = [sew(:body), sew(:collar)] + List.filled(17, sew(:body)) + [join(:collar, 1)]
  operators = [all_rounder(20, 50), all_rounder(20), all_rounder(20, 150)]
  var line = Line.new(plan_of(seams.map(seam => taking(10_000, seam)), operators, gap_cm: 100))
  for _ in 0..2000 {
    for part in [Part.body, :collar] { line.cut(Lot { batch: 0, size: 1 }, part, 4) }
  }

  line.run_for(40 * hour_ms)
  expect line.finished_garments() == 2036

  tolerance = Tolerance { mean_shift: 0.1, waiting_share: 0.05 }
  expect line.balance(32 * hour_ms, 40 * hour_ms, tolerance).verdict == :balanced
}

fn shirts_in_a_week(order: [Part]) -> Int {
  var line = shirt_line(order, six_people)
  line.run_for(40 * hour_ms)
  line.finished_garments()
}

test shirts_in_a_week {
  [:collar, :sleeve, :body] => 2280
  [:body, :collar, :sleeve] => 2056
  [:collar, :body, :sleeve] => 2148
}
