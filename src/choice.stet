// Where an operator goes next. She goes on down the line if the bundle that she has just finished
// leads to work for her, and is otherwise empty-handed and looks for an opening. These functions
// only choose, and the brigade carries the choice out.

import ./floor { Floor, Onward }
import ./queue { Ticket }
import ./usage { Usage }
import ./worker { Worker }

// Chooses what she goes on with at the very next operation, if she's trained for it. That's the
// work which her bundle has just made there. Where the line comes back to another part, it's the
// first bundle of her lot that waits.
pub fn choose_onward(who: Size, onward: Onward, floor: Floor) -> Ticket? {
  if not floor.ledger.crew.is_trained(who, onward.operation) { return none }
  if floor.ledger.route.resumes_part(onward.operation) {
    floor.piles.queues[onward.operation].first_of(onward.lot)
  } else {
    onward.new_work
  }
}

// Work that an empty-handed operator could go to. With no holder, it's on the operation's pile.
pub data Opening { operation: Size, holder: Size? }

// Chooses the furthest-along work that she's trained for, on a pile or with someone earlier in the
// chain. She leaves the piles ahead of her to those later in the chain, unless none of them is
// trained for one, or she has nothing else to do.
pub fn choose_opening(who: Size, workers: [Worker], floor: Floor, usage: Usage) -> Opening? {
  claim if result?.holder is some(holder) { holder < who }
  claim if result is some(opening) { floor.ledger.crew.is_trained(who, opening.operation) }

  crew = floor.ledger.crew
  takeover = furthest_takeover(who, workers, floor, usage)
  var nearest_ahead: Opening? = none
  for operation in reverse 0..floor.ledger.route.end() {
    if takeover?.operation == operation { return takeover }
    if not (floor.piles.has_work(operation) and crew.is_trained(who, operation)) { continue }

    pile = Opening { operation, holder: none }
    if operation <= workers[who].at or crew.last_trained(operation) == who { return pile }
    nearest_ahead = pile
  }

  nearest_ahead
}

// Of two operators at one operation, one who has a machine is further along, or else the later.
fn furthest_takeover(who: Size, workers: [Worker], floor: Floor, usage: Usage) -> Opening? {
  var furthest: Opening? = none, furthest_place = (-1, false)

  // Going backward usually finds the furthest first, so the others' machines needn't be looked up.
  for holder, worker in reverse workers[..who] {
    id = worker.bundle else continue
    operation = floor.ledger.bundles[id].station()
    if operation < furthest_place.0 or not floor.ledger.crew.is_trained(who, operation) { continue }

    place = (operation, usage.has_machine(holder, worker))
    if place > furthest_place {
      (furthest, furthest_place) = (Opening { operation, holder }, place)
    }
  }

  furthest
}

// Returns the machine that an opening's bundle has, or else its operation's own.
pub fn machine_for(opening: Opening, workers: [Worker], floor: Floor, usage: Usage) -> Size {
  if opening.holder is some(holder) and usage.has_machine(holder, workers[holder]) {
    return workers[holder].machine
  }

  floor.ledger.route.own_machine(opening.operation)
}
