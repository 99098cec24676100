// The record of every bundle: where it is, who holds it, and what has been done to it. Other
// modules decide what should happen next, and only this one can make it happen, so the rules that
// are claimed here hold whatever they decide.

import ./crew { Crew }
import ./plan { Operation, Part }
import ./route { Route }

// The pieces of one cutting batch and one size. The numbers are the planner's own.
pub data Lot { batch: Int, size: Int }

pub data Label { lot: Lot, part: Part }

// A `cut` or `piled` bundle is ready for an operator, and a `cut_unmatched` or `unmatched` one
// waits for the other parts of its lot at a join. Of each pair, the first has had no work yet. A
// `joined` one is sleeves or collars that now travel with their bodies.
pub type Place = cut | piled | cut_unmatched | unmatched | held(Size) | joined | finished

// A bundle's position in the ledger. It never changes.
pub type BundleId = Size

pub data Fault { operation: Size, operator: Size, made_at_ms: Int }

// The faults are those that no inspection has found. A body also has those of its joined parts.
pub data Piece { faults: List<Fault> = [] }

pub data Bundle {
  label: Label,
  pieces: List<Piece>,
  // The first operation on its route that it hasn't finished.
  next: Size,
  // How many of its pieces have had that operation.
  done: Size = 0,
  // The work that a half-sewn piece or repair has had, as milliseconds times speed. It's added when
  // its holder is interrupted, so it leaves out what she has done since she sat down.
  seam_work: Int = 0,
  place: Place,
  // What an inspection sent its one piece back for. These are mended from last to first, and then
  // it returns to that inspection.
  repairs: List<Fault> = [],
}

// Returns the operation that a bundle is at or is waiting for.
pub fn Bundle.station(self) -> Size {
  claim result == if @repairs.size == 0 { @next } else { @repairs[@repairs.size - 1].operation }

  @repairs.last()?.operation else @next
}

pub fn Bundle.needs_repair(self) -> Bool { not @repairs.is_empty() }

pub fn Bundle.is_unmatched(self) -> Bool { @place is :cut_unmatched | :unmatched }

pub type Ledger {
  pub readonly route: Route,
  pub readonly crew: Crew,
  pub readonly bundles: List<Bundle> = [],
  // How many pieces the planner has cut.
  pub readonly cut_counts: Map<Label, Size> = Map(),
  // For each operation, how many pieces each operator has been credited with.
  pub readonly credits: List<List<Size>>,
  pub readonly finished_garments: Size = 0,
  pub readonly faults_made: Size = 0,
  pub readonly faults_repaired: Size = 0,
}
  // **No piece lost.** The bundles hold exactly the pieces that were cut.
  claim every label: Label {
    (@cut_counts.get(label) else 0) == @bundles.sum(bundle => pieces_with(bundle, label))
  }
  claim every method except [cut] { identical(@cut_counts, old @cut_counts) }
  // **No mixed garments.** Within each lot, a join has used up exactly what its bodies needed.
  claim every lot: Lot {
    every at, operation in @route.operations {
      if operation.task is :join(join) {
        @bundles.sum(bundle => pieces_joined(bundle, lot, at))
          == join.per_garment * @bundles.sum(bundle => bodies_matched(bundle, lot, at))
      }
    }
  }
  // **Trained hands only.**
  claim every bundle in @bundles {
    if bundle.place is :held(operator) { @crew.is_trained(operator, bundle.station()) }
  }
  claim every at, row in @credits {
    every operator, pieces in row { pieces == 0 or @crew.planned_skill(operator, at) is not none }
  }
  // What she earned before she was taken off an operation stays as it is.
  claim every method {
    every at, row in old @credits {
      every operator, pieces in row {
        @credits.get(at)?.get(operator) == pieces or (old @crew).is_trained(operator, at)
      }
    }
  }
  claim @credits.size == @route.operations.size
  // **Each operation once.** An operation has one credit for each piece that's beyond it.
  claim every at, operation in @route.operations {
    @credits[at].sum() == @bundles.sum(bundle => pieces_beyond(bundle, at, operation.part))
  }
  // Nothing is joined or leaves the line with an operation still to do, and only bodies leave it.
  claim every bundle in @bundles {
    if bundle.place is :joined | :finished {
      every at in bundle.next..@route.operations.size {
        @route.operations[at].part != bundle.label.part
      }
    }
  }
  claim every bundle in @bundles { bundle.place != :finished or bundle.label.part == :body }
  // A bundle only counts as work that's held up at a join once it has had an operation.
  claim every bundle in @bundles { bundle.place != :unmatched or has_had_work(bundle, @route) }
  // **No fault forgotten.**
  claim @faults_made == @faults_repaired + @bundles.sum(bundle => faults_in(bundle))
  claim every method except [finish_repair] { @faults_repaired == old @faults_repaired }
  claim @finished_garments == @bundles.sum(bundle => garments_finished(bundle))
  claim every bundle in @bundles { is_on_route(bundle, @route) }
  claim every bundle in @bundles { bundle.repairs.is_empty() or is_held_back(bundle, @route) }

pub spec fn Ledger.total_credits(self) -> Int { @credits.sum(row => row.sum()) }

pub spec fn pieces_with(bundle: Bundle, label: Label) -> Int {
  if bundle.label == label { bundle.pieces.size } else { 0 }
}

// Says that every bundle which was in someone's hands is just as it was, and that no other is in
// any.
pub spec fn leaves_held_alone(before: [Bundle], after: [Bundle]) -> Bool {
  before.size <= after.size
    and (every id, bundle in before { bundle.place is not :held(_) or after[id] == bundle })
    and every id, bundle in after { bundle.place is not :held(_) or is_held(before, id) }
}

pub spec fn is_held(bundles: [Bundle], id: Int) -> Bool { bundles.get(id)?.place is some(:held(_)) }

pub spec fn holds_none_for(operator: Int, operation: Int, bundles: [Bundle]) -> Bool {
  every bundle in bundles {
    if bundle.place is :held(holder) { holder != operator or bundle.station() != operation }
  }
}

// Says that any fault names the bundle's holder, and the operation that she's doing to it.
pub spec fn is_own_fault(fault: Fault?, bundle: Bundle) -> Bool {
  if fault is some(made) {
    bundle.place == :held(made.operator) and made.operation == bundle.station()
  }
}

spec fn pieces_joined(bundle: Bundle, lot: Lot, at: Int) -> Int {
  if bundle.label.lot == lot and bundle.next == at and bundle.place == :joined {
    bundle.pieces.size
  } else {
    0
  }
}

spec fn bodies_matched(bundle: Bundle, lot: Lot, at: Int) -> Int {
  is_matched =
    bundle.next > at or (bundle.next == at and bundle.place is not :cut_unmatched | :unmatched)
  if bundle.label == Label { lot, part: :body } and is_matched { bundle.pieces.size } else { 0 }
}

// Counts a bundle's pieces that are beyond the operation `at`, which works on `part`.
spec fn pieces_beyond(bundle: Bundle, at: Int, part: Part) -> Int {
  if bundle.label.part != part or bundle.next < at { return 0 }
  if bundle.next == at { bundle.done } else { bundle.pieces.size }
}

spec fn faults_in(bundle: Bundle) -> Int { bundle.repairs.size + faults_on(bundle.pieces) }

spec fn faults_on(pieces: [Piece]) -> Int { pieces.sum(piece => piece.faults.size) }

spec fn garments_finished(bundle: Bundle) -> Int {
  if bundle.place == :finished { bundle.pieces.size } else { 0 }
}

// Says that a bundle is at one of its own operations, at its join, or at the end of the line.
spec fn is_on_route(bundle: Bundle, route: Route) -> Bool {
  if bundle.done > bundle.pieces.size or bundle.next > route.operations.size { return false }
  if bundle.next == route.operations.size { return bundle.place == :finished and bundle.done == 0 }

  operation = route.operations[bundle.next]
  match bundle.place {
    :cut => operation.part == bundle.label.part and bundle.done == 0
    :piled | :held(_) => operation.part == bundle.label.part
    :cut_unmatched | :unmatched => is_own_join(operation, bundle.label.part) and bundle.done == 0
    :joined => operation.joins(bundle.label.part) and bundle.done == 0
    :finished => false
  }
}

// Says that a bundle which needs repairs has gone no further than the inspection that found them.
spec fn is_held_back(bundle: Bundle, route: Route) -> Bool {
  bundle.place is :piled | :held(_)
    and bundle.done == 0
    and route.operations.get(bundle.next)?.task == :inspect
}

spec fn has_had_work(bundle: Bundle, route: Route) -> Bool {
  route.operations.first_items(bundle.next).any(operation => operation.part == bundle.label.part)
}

spec fn is_own_join(operation: Operation, part: Part) -> Bool {
  operation.task is :join(join) and (part == :body or part == join.part)
}

pub fn Ledger.new(take route: Route, take crew: Crew) -> Ledger {
  credits = List.filled(route.end(), List<Size>.filled(crew.size(), 0))
  Ledger { route, crew, credits }
}

// Adds a newly cut bundle, of a part that the style has.
pub fn Ledger.cut(edit self, label: Label, count: Size) -> BundleId {
  proved require @route.has(label.part)
  claim @cut_counts.get(label) == ((old @cut_counts).get(label) else 0) + count
  claim every other: Label {
    other == label or @cut_counts.get(other) == (old @cut_counts).get(other)
  }

  next = @route.next_stop(label.part, 0)
  place: Place = if @route.operations[next].task is :join(_) { :cut_unmatched } else { :cut }
  @bundles.push(Bundle { label, pieces: List.filled(count, Piece {}), next, place })
  @cut_counts.get_or_insert(label, 0) += count
  @bundles.size - 1
}

// Puts a bundle in an operator's hands, from a pile or from someone else's. Returns false, and
// changes nothing, if she isn't trained for its operation or it isn't ready for one.
pub fn Ledger.hand_to(edit self, id: BundleId, operator: Size) -> Bool {
  require id < @bundles.size

  spec before = old @bundles[id]
  claim result
    == (before.place is :cut | :piled | :held(_) and @crew.is_trained(operator, before.station()))

  // A handover changes who holds the bundle, and neither its progress nor anyone's credits.
  claim if result {
    @bundles == (old @bundles).with_item_at(id, Bundle { ..before, place: :held(operator) })
  } else {
    @bundles == old @bundles
  }

  claim @credits == old @credits

  edit bundle = @bundles[id]
  if bundle.is_unmatched() or bundle.place is :joined | :finished { return false }
  if not @crew.is_trained(operator, bundle.station()) { return false }
  bundle.place = :held(operator)
  true
}

// Records work on a seam that a bundle's holder has to leave halfway.
pub fn Ledger.add_seam_work(edit self, id: BundleId, work: Int) {
  require id < @bundles.size, @bundles[id].place is :held(_)

  spec before = old @bundles[id]
  claim @bundles
    == (old @bundles).with_item_at(id, Bundle { ..before, seam_work: before.seam_work + work })

  @bundles[id].seam_work += work
}

// Takes a bundle out of its holder's hands just as it is, for someone else to carry on with.
pub fn Ledger.put_back(edit self, id: BundleId) {
  require id < @bundles.size, @bundles[id].place is :held(_)

  // It keeps its pieces, their faults and all their work, and nobody's credits change.
  spec before = old @bundles[id]
  claim @bundles == (old @bundles).with_item_at(id, Bundle { ..before, place: @bundles[id].place })
  claim @bundles[id].place is :cut | :piled
  claim @credits == old @credits

  edit bundle = @bundles[id]
  is_worked = bundle.seam_work > 0
    or bundle.done > 0
    or bundle.needs_repair()
    or not @route.gets_only_cut_pieces(bundle.next)
  bundle.place = if is_worked { :piled } else { :cut }
}

// Takes an operator off an operation, for which she mustn't be holding a bundle.
pub fn Ledger.take_off(edit self, operator: Size, operation: Size) {
  proved require holds_none_for(operator, operation, @bundles)

  @crew.take_off(operator, operation)
}

// Records that a bundle's holder has finished its next piece, and credits her with it, even if she
// left a fault in it.
pub fn Ledger.finish_piece(edit self, id: BundleId, fault: Fault? = none) {
  require id < @bundles.size, @bundles[id].done < @bundles[id].pieces.size
  require @bundles[id].repairs.is_empty()
  proved require id < @bundles.size and is_own_fault(fault, @bundles[id])

  spec before = old @bundles[id]
  claim before.place is :held(holder)
    and @credits[before.next][holder] == (old @credits)[before.next][holder] + 1
  claim @faults_made == old @faults_made + (if fault is none { 0 } else { 1 })

  // The fault goes on that piece, the next starts from nothing, and nothing else changes in any
  // bundle.
  spec faults = before.pieces[before.done].faults + if fault is some(made) { [made] } else { [] }
  claim @bundles[id].pieces[before.done].faults == faults
  claim @bundles[id].pieces
    == before.pieces.with_item_at(before.done, @bundles[id].pieces[before.done])
  claim @bundles == (old @bundles).with_item_at(id, Bundle {
    ..before,
    pieces: @bundles[id].pieces,
    done: before.done + 1,
    seam_work: 0,
  })

  edit bundle = @bundles[id]
  :held(operator) = bundle.place else panic("only a bundle that's held is worked on")
  if fault is some(made) {
    bundle.pieces[bundle.done].faults.push(made)
    @faults_made += 1
  }

  bundle.done += 1
  bundle.seam_work = 0
  @credits[bundle.next][operator] += 1
}

// Takes the piece that's being inspected out of its bundle, and returns it as a bundle of its own,
// to be repaired. `is_found` says which of its faults were found. The inspection is only credited
// when the piece passes it.
pub fn Ledger.send_back(edit self, id: BundleId, is_found: [Bool]) -> BundleId {
  require id < @bundles.size, @bundles[id].place is :held(_), @bundles[id].repairs.is_empty()
  require @bundles[id].done < @bundles[id].pieces.size
  require @route.operations.get(@bundles[id].next)?.task == :inspect
  require is_found.size == @bundles[id].pieces[@bundles[id].done].faults.size

  spec before = old @bundles[id]
  spec faults = before.pieces[before.done].faults
  claim @credits == old @credits

  // The piece keeps its lot, and has to come back to this inspection.
  claim result == (old @bundles).size and @bundles.size == result + 1
  claim @bundles[result].label == before.label and @bundles[result].next == before.next
  claim @bundles[result].place == :piled and @bundles[result].pieces.size == 1

  // Each fault that was found is to be repaired, the latest first, and each other stays with it.
  claim every at, fault in faults {
    if is_found[at] {
      @bundles[result].repairs.has(fault)
    } else {
      @bundles[result].pieces[0].faults.has(fault)
    }
  }

  claim @bundles[result].repairs.size + @bundles[result].pieces[0].faults.size == faults.size
  claim every fault in @bundles[result].repairs {
    fault.made_at_ms <= @bundles[result].repairs[@bundles[result].repairs.size - 1].made_at_ms
  }

  claim @bundles[..result] == (old @bundles).with_item_at(id, Bundle {
    ..before,
    pieces: @bundles[id].pieces,
    seam_work: 0,
  })

  edit bundle = @bundles[id]
  faulty = bundle.pieces.swap_remove(bundle.done)
  bundle.seam_work = 0
  var missed = List<Fault>(), repairs = List<Fault>()
  for at, fault in faulty.faults {
    invariant missed.size + repairs.size == at
    invariant every earlier in 0..at {
      if is_found[earlier] { repairs.has(faults[earlier]) } else { missed.has(faults[earlier]) }
    }

    if is_found[at] { repairs.push(fault) } else { missed.push(fault) }
  }

  // A body lists its joined parts' faults after its own, even if they were made earlier.
  repairs.sort_by(fault => (fault.made_at_ms, fault.operation))

  pieces: List<Piece> = [Piece { faults: missed }]
  @bundles.push(Bundle { label: bundle.label, pieces, next: bundle.next, place: :piled, repairs })
  @bundles.size - 1
}

// Records that a bundle's holder has made its next repair, and has set it down.
pub fn Ledger.finish_repair(edit self, id: BundleId) {
  require id < @bundles.size, @bundles[id].place is :held(_), not @bundles[id].repairs.is_empty()

  // It clears just the fault whose operation she was at.
  spec before = old @bundles[id]
  spec repairs = before.repairs[..before.repairs.size - 1]
  claim @bundles[id].repairs == repairs
  claim @bundles == (old @bundles).with_item_at(id, Bundle {
    ..before,
    repairs: @bundles[id].repairs,
    seam_work: 0,
    place: :piled,
  })

  claim @credits == old @credits

  _ = @bundles[id].repairs.pop()
  @bundles[id].seam_work = 0
  @bundles[id].place = :piled
  @faults_repaired += 1
}

// Sends a bundle on to its next operation, once every piece has had this one.
pub fn Ledger.set_down(edit self, id: BundleId) {
  require id < @bundles.size, @bundles[id].place is :held(_)
  require @bundles[id].done == @bundles[id].pieces.size, @bundles[id].repairs.is_empty()

  // It goes forward with all its pieces and their faults, past no operation on its part.
  spec before = old @bundles[id]
  claim @bundles == (old @bundles).with_item_at(id, Bundle {
    ..before,
    next: @bundles[id].next,
    done: 0,
    place: @bundles[id].place,
  })

  claim @bundles[id].next > before.next and @bundles[id].place is :piled | :unmatched | :finished
  claim every at in before.next + 1..@bundles[id].next {
    @route.operations[at].part != before.label.part
  }

  claim @credits == old @credits

  edit bundle = @bundles[id]
  bundle.next = @route.next_stop(bundle.label.part, bundle.next + 1)
  bundle.done = 0
  bundle.place = place_on_arrival(@route, bundle.next)
  if bundle.place == :finished { @finished_garments += bundle.pieces.size }
}

fn place_on_arrival(route: Route, at: Size) -> Place {
  operation = route.operations.get(at) else return :finished
  if operation.task is :join(_) { :unmatched } else { :piled }
}

// Matches as many waiting bodies as `parts` has pieces for, and returns those bodies as a bundle
// that's ready to be sewn. What's left of either bundle goes on waiting. Returns none, and changes
// nothing, if the two can't make a garment.
pub fn Ledger.join(edit self, bodies: BundleId, parts: BundleId) -> BundleId? {
  require bodies < @bundles.size, parts < @bundles.size

  spec body = old @bundles[bodies].label
  spec part = old @bundles[parts].label
  spec is_only_cut =
    old @bundles[bodies].place == :cut_unmatched and old @bundles[parts].place == :cut_unmatched
  claim if result is some(ready) {
    body.lot.batch == part.lot.batch
      and body.lot.size == part.lot.size
      and @bundles[ready].label == body
      and @bundles[ready].place == if is_only_cut { :cut } else { :piled }
  } else {
    identical(@bundles, old @bundles)
  }

  claim leaves_held_alone(old @bundles, @bundles)
  claim (result is not none) == make_a_garment(old @bundles[bodies], old @bundles[parts], @route)

  per_garment = try @pieces_per_body(@bundles[bodies], @bundles[parts])
  garments = min(@bundles[bodies].pieces.size, @bundles[parts].pieces.size / per_garment)
  if garments == 0 { return none }

  // The bodies count as work on the line if either they or their parts have had some.
  is_worked = @bundles[bodies].place == :unmatched or @bundles[parts].place == :unmatched
  place: Place = if is_worked { :piled } else { :cut }

  var used = top_of(edit @bundles[parts], garments * per_garment, :joined)
  if garments == @bundles[bodies].pieces.size {
    move_faults(edit used.pieces, edit @bundles[bodies].pieces, per_garment)
    @bundles[bodies].place = place
    @bundles.push(used)
    return bodies
  }

  var matched = top_of(edit @bundles[bodies], garments, place)
  move_faults(edit used.pieces, edit matched.pieces, per_garment)
  @bundles.push(used)
  @bundles.push(matched)
  @bundles.size - 1
}

// Says that two bundles of one lot wait at the same join, with a body and enough parts for it.
spec fn make_a_garment(bodies: Bundle, parts: Bundle, route: Route) -> Bool {
  bodies.label == Label { lot: parts.label.lot, part: :body }
    and bodies.place is :cut_unmatched | :unmatched
    and parts.place is :cut_unmatched | :unmatched
    and bodies.next == parts.next
    and route.operations.get(bodies.next)?.task is some(:join(join))
    and join.part == parts.label.part
    and bodies.pieces.size >= 1
    and parts.pieces.size >= join.per_garment
}

// Each body takes on the faults of the parts that are joined to it.
fn move_faults(edit parts: [Piece], edit bodies: [Piece], per_garment: Int) {
  claim faults_on(parts) == 0
  claim faults_on(bodies) == faults_on(old bodies) + faults_on(old parts)
  claim every at, body in old bodies {
    every fault in body.faults { bodies[at].faults.has(fault) }
  }

  claim every at, part in old parts {
    every fault in part.faults { bodies[at / per_garment].faults.has(fault) }
  }

  for at in 0..parts.size {
    bodies[at / per_garment].faults.append(replace(edit parts[at].faults, []))
  }
}

// Returns how many of `parts` each body takes, or none if the two don't belong together.
fn Ledger.pieces_per_body(self, bodies: Bundle, parts: Bundle) -> Int? {
  if bodies.label != Label { lot: parts.label.lot, part: :body } { return none }
  if not (bodies.is_unmatched() and parts.is_unmatched()) { return none }
  if bodies.next != parts.next { return none }

  :join(join) = @route.operations[bodies.next].task else return none
  if join.part == parts.label.part { join.per_garment } else { none }
}

// Moves the top pieces of a bundle into a new one.
fn top_of(edit bundle: Bundle, count: Size, place: Place) -> Bundle {
  pieces = bundle.pieces.split_off(bundle.pieces.size - count)
  Bundle { label: bundle.label, pieces, next: bundle.next, place }
}

// Empties one bundle onto another of the same label that waits at the same join, so that a body
// can take a sleeve from each.
pub fn Ledger.stack(edit self, from: BundleId, onto: BundleId) {
  require from < @bundles.size, onto < @bundles.size, from != onto
  require @bundles[from].is_unmatched(), @bundles[onto].place == @bundles[from].place
  require @bundles[from].label == @bundles[onto].label, @bundles[from].next == @bundles[onto].next
  claim leaves_held_alone(old @bundles, @bundles)

  pieces = replace(edit @bundles[from].pieces, [])
  @bundles[onto].pieces.append(pieces)
}
