// Decides when a mistake is made or missed, and records how far each one traveled.

import random
import ./ledger { Bundle, Fault, Lot }
import ./plan { Operation }
import ./route { Route }

// A fault that has come to light, at an inspection or in a finished garment.
pub data Defect {
  lot: Lot,
  fault: Fault,
  // The inspection that found it. If there's none, it escaped in a finished garment.
  found_by: Size?,
  // When it was found, or left the line.
  ended_at_ms: Int,
  // How many later operations it reached, and how far its route took it to get to the last of them.
  // Trips to have another fault repaired aren't counted.
  operations_traveled: Size,
  distance_cm: Int,
}

pub type Quality {
  pub readonly defects: List<Defect> = [],
  pub readonly escaped: Size = 0,
  rng: random.Rng,
}

pub fn Quality.new(seed: Int) -> Quality { Quality { rng: random.new(seed) } }

pub fn Quality.is_mistake_made(edit self, operation: Operation) -> Bool {
  @rng.chance(operation.mistake_chance)
}

// Inspects a bundle's next piece, and returns whether each of its faults was found.
pub fn Quality.inspect(edit self, route: Route, bundle: Bundle, now_ms: Int) -> List<Bool> {
  var is_found = List<Bool>()
  for fault in bundle.pieces[bundle.done].faults {
    is_missed = @is_mistake_made(route.operations[bundle.next])
    is_found.push(not is_missed)
    if not is_missed {
      @defects.push(defect_of(route, bundle, fault, bundle.next, now_ms))
    }
  }

  is_found
}

// Records the faults that a finished bundle takes with it.
pub fn Quality.record_escapes(edit self, route: Route, bundle: Bundle, now_ms: Int) {
  for piece in bundle.pieces {
    for fault in piece.faults {
      @defects.push(defect_of(route, bundle, fault, none, now_ms))
      @escaped += 1
    }
  }
}

fn defect_of(route: Route, bundle: Bundle, fault: Fault, found_by: Size?, now_ms: Int) -> Defect {
  // The last operation is always on bodies, so every escaped fault went through it.
  last = found_by else (route.end() - 1)
  var at = fault.operation, operations_traveled = 0, distance_cm = 0
  while at < last {
    next = route.next_stop(route.operations[at].part, at + 1)
    operations_traveled += 1
    distance_cm += route.distance_cm(at, next)
    at = next
  }

  lot = bundle.label.lot
  Defect { lot, fault, found_by, ended_at_ms: now_ms, operations_traveled, distance_cm }
}
