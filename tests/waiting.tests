// Asks on invented lines why each waiting operator waits. The answer comes from the plan, the
// ledger and what the others are doing, and not from the code that moves her or from its queues.

import /src/brigade { Brigade }
import /src/ledger { Bundle, Label }
import /src/plan { Plan }
import /src/samples { per_garment }
import /src/scenarios { Scenario, is_taken_off, play, scenario }

type Reason = machine_in_use | neighbor_not_ready | no_work

// Returns none if she has no reason to wait.
fn reason_to_wait(story: Scenario, brigade: Brigade, who: Size) -> Reason? {
  plan = story.plan
  bundles = brigade.floor.ledger.bundles[..]
  (at, machine) = (brigade.workers[who].at, brigade.workers[who].machine)
  operation = plan.operations[at]
  if bundles.first_where(bundle => bundle.place == :held(who)) is some(own) {
    are_all_in_use = ([operation.machine] + operation.spares).all(usable => {
      user = brigade.usage.machines[usable].operator else return false
      other = brigade.workers[user]
      other.activity != :waiting and other.bundle is not none and other.machine == usable
    })

    is_at_pile = station_of(own) == at and machine == operation.machine
    return if is_at_pile and are_all_in_use { :machine_in_use } else { none }
  }

  work = bundles.filter(bundle => {
    plan.operators[who].skills.any(skill => skill.operation == station_of(bundle))
      and not is_taken_off(story, brigade, who, station_of(bundle))
      and is_open_to(plan, bundles, bundle, who)
  })

  if work.is_empty() { return :no_work }

  // She may wait at a machine for a bundle that's being carried to it, or is changing hands there.
  is_on_its_way = work.any(bundle => {
    bundle.place is :held(holder)
      and station_of(bundle) == at
      and brigade.workers[holder].activity is :walking | :taking_over
      and brigade.workers[holder].machine == machine
  })

  if is_on_its_way { :neighbor_not_ready } else { none }
}

fn station_of(bundle: Bundle) -> Size { bundle.repairs.last()?.operation else bundle.next }

fn is_open_to(plan: Plan, bundles: [Bundle], bundle: Bundle, who: Size) -> Bool {
  match bundle.place {
    :cut if plan.operations[bundle.next].task is :join(_) => true
    :cut => is_called_for(plan, bundles, bundle)
    :piled => not bundle.pieces.is_empty()
    :held(holder) => holder < who
    :cut_unmatched | :unmatched | :joined | :finished => false
  }
}

// Returns whether a cut bundle's part is first on the line, or has been started for fewer garments
// than the operation before its first has sent on.
fn is_called_for(plan: Plan, bundles: [Bundle], cut: Bundle) -> Bool {
  (label, first) = (cut.label, cut.next)
  if first == 0 { return true }

  leader = Label { ..label, part: plan.operations[first - 1].part }
  started = bundles.filter(bundle => bundle.label == label and bundle.place != cut.place)
  sent_on = bundles.filter(bundle => bundle.label == leader and bundle.next >= first)
  started.sum(bundle => bundle.pieces.size) * per_garment(plan, leader.part)
    < sent_on.sum(bundle => bundle.pieces.size) * per_garment(plan, label.part)
}

test "nobody waits unless her machines are in use, her neighbor isn't ready, or there's no work" (
  seed: Int,
) {
  story = scenario(seed)
  _ = play(story, brigade => {
    for who, worker in brigade.workers {
      if worker.activity == :waiting { expect reason_to_wait(story, brigade, who) is not none }
    }
  })
}

test "no body that's started or called for waits at a join that has enough parts" (seed: Int) {
  story = scenario(seed)
  _ = play(story, brigade => {
    bundles = brigade.floor.ledger.bundles[..]
    waiting = bundles.filter(bundle => {
      bundle.place is :cut_unmatched | :unmatched and not bundle.pieces.is_empty()
    })

    for bodies in waiting.filter(bundle => bundle.label.part == :body) {
      if bodies.place == :cut_unmatched and not is_called_for(story.plan, bundles, bodies) {
        continue
      }

      :join(join) = story.plan.operations[bodies.next].task else panic("bodies only wait at a join")
      parts = waiting.filter(bundle => bundle.label == Label { ..bodies.label, part: join.part })
      expect parts.sum(bundle => bundle.pieces.size) < join.per_garment
    }
  })
}

test "the invented lines do reach each reason to wait" {
  var reasons = Set<Reason>()
  for seed in 0..20 {
    story = scenario(seed)
    _ = play(story, brigade => {
      for who, worker in brigade.workers {
        if worker.activity == :waiting and reason_to_wait(story, brigade, who) is some(reason) {
          _ = reasons.add(reason)
        }
      }
    })
  }

  expect reasons == Set.of(Reason.all)
}
