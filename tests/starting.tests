// Checks on invented lines that no part runs ahead of the one before it, which would bury the line
// in half-made garments. It reads the plan, the cuts and the ledger, and not the floor's supplies.

import /src/ledger { Bundle, Label }
import /src/plan { Plan }
import /src/samples { per_garment }
import /src/scenarios { play, scenario }

// Returns the first operation that works on a part, even if that's a join.
fn first_operation(plan: Plan, label: Label) -> Int? {
  plan.operations.find_where(operation => operation.part == label.part)
}

fn pieces_of(bundles: [Bundle], label: Label, is_counted: fn(Bundle) -> Bool) -> Int {
  bundles.sum(bundle => {
    if bundle.label == label and is_counted(bundle) { bundle.pieces.size } else { 0 }
  })
}

test "a later part is only started in step with the operation before its first" (seed: Int) {
  story = scenario(seed)
  plan = story.plan
  _ = play(story, brigade => {
    ledger = brigade.floor.ledger
    for label, _ in ledger.cut_counts {
      first = first_operation(plan, label) else continue
      started =
        pieces_of(ledger.bundles, label, bundle => bundle.place is not :cut | :cut_unmatched)
      if first == 0 or started == 0 { continue }

      // Bundles are started in the order that they were cut, and only the last may be in excess.
      var needed = 0
      for delivery in story.deliveries.filter(delivery => delivery.label == label) {
        if needed + delivery.count >= started { break }
        needed += delivery.count
      }

      leader = Label { ..label, part: plan.operations[first - 1].part }
      led = pieces_of(ledger.bundles, leader, bundle => bundle.next >= first)
      expect needed * per_garment(plan, leader.part) < led * per_garment(plan, label.part)
    }
  })
}
