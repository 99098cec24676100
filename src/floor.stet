// Moves bundles from one pile to the next, brings matching parts together at the joins, and decides
// when a cut bundle may be started.

import ./ledger {
  Bundle, BundleId, Fault, Label, Ledger, Lot, holds_none_for, is_held, is_own_fault,
  leaves_held_alone,
}
import ./piles { Piles }
import ./queue { Ticket }

export const max_bundle_pieces = 1_000_000

pub type BadCut = bad_count | part_not_in_style

// Cut bundles of a part that begins partway along the line. They're held back until the operation
// before theirs has done pieces of the same lot, so that the parts of a garment keep in step.
type Supply {
  bundles: Deque<BundleId> = Deque(),
  // The garments that are called for and not yet supplied. So as to be a whole number, it's
  // multiplied by the pieces per garment of both this part and the calling one.
  owed: Int = 0,
}

// What waits at one join for one lot, in the order in which it came.
type Meeting { bodies: Deque<BundleId> = Deque(), parts: Deque<BundleId> = Deque() }

// What a finished bundle has led to at the very next operation.
pub data Onward {
  operation: Size,
  lot: Lot,
  // The first bundle that it made ready there, if any. That may be the same bundle, bodies that it
  // was matched with, or a cut bundle that it called for.
  new_work: Ticket?,
}

pub type Floor {
  pub readonly ledger: Ledger,
  pub readonly piles: Piles,
  supplies: Map<Label, Supply> = Map(),
  meetings: Map<(Lot, Size), Meeting> = Map(),
}

pub fn Floor.new(take ledger: Ledger) -> Floor { Floor { piles: Piles.new(ledger.route), ledger } }

// Adds a newly cut bundle.
pub fn Floor.cut(edit self, label: Label, count: Int) fails BadCut {
  claim leaves_held_alone(old @ledger.bundles, @ledger.bundles)

  if not 1 <= count <= max_bundle_pieces { fail :bad_count }
  if not @ledger.route.has(label.part) { fail :part_not_in_style }

  id = @ledger.cut(label, count)
  first = @ledger.bundles[id].next

  // Sleeves or collars with no operation of their own go to their join, since nobody starts them.
  if first > 0 and @ledger.route.operations[first].part == label.part {
    @supplies.get_or_insert(label, Supply {}).bundles.push_back(id)
    @call_for(label.lot, first, 0)
  } else {
    @deliver(id)
  }
}

pub fn Floor.next_arrival(edit self) -> Size? { @piles.next_arrival() }

pub fn Floor.add_up_and_record_peaks(edit self) -> Size { @piles.add_up_and_record_peaks() }

// Gives the first bundle that waits for an operation to an operator who is trained for it.
pub fn Floor.pick_up(edit self, operation: Size, operator: Size) -> BundleId {
  @pick_up_at(operation, @piles.queues[operation].front, operator)
}

// Does the same for the bundle with this ticket.
pub fn Floor.pick_up_at(edit self, operation: Size, ticket: Ticket, operator: Size) -> BundleId {
  spec before = old @ledger.bundles
  claim result < before.size
    and not is_held(before, result)
    and @ledger.bundles
      == before.with_item_at(result, Bundle { ..before[result], place: :held(operator) })

  id = @piles.queues[operation].get(ticket) else panic("she chose a bundle that's on the pile")
  bundle = @ledger.bundles[id]
  if bundle.place is :held(_) { panic("a bundle leaves its pile when it's picked up") }

  @piles.remove(operation, ticket, bundle)
  @hand_over(id, operator)
  id
}

// Puts a bundle in the hands of an operator who is trained for it.
pub fn Floor.hand_over(edit self, id: BundleId, operator: Size) {
  spec before = old @ledger.bundles
  claim id < before.size
    and @ledger.bundles == before.with_item_at(id, Bundle { ..before[id], place: :held(operator) })

  if not @ledger.hand_to(id, operator) { panic("she chose work that she's trained for") }
}

pub fn Floor.add_seam_work(edit self, id: BundleId, work: Int) { @ledger.add_seam_work(id, work) }

pub fn Floor.finish_piece(edit self, id: BundleId, fault: Fault? = none) {
  proved require id < @ledger.bundles.size and is_own_fault(fault, @ledger.bundles[id])

  @ledger.finish_piece(id, fault)
}

pub fn Floor.send_back(edit self, id: BundleId, is_found: [Bool]) {
  returned = @ledger.send_back(id, is_found)
  @piles.add(returned, @ledger.bundles[returned], :front)
}

pub fn Floor.finish_repair(edit self, id: BundleId) {
  @ledger.finish_repair(id)
  @piles.add(id, @ledger.bundles[id], :front)
}

// Returns a bundle that someone holds to its pile.
pub fn Floor.put_back(edit self, id: BundleId) {
  @ledger.put_back(id)
  @piles.add(id, @ledger.bundles[id], :front)
}

pub fn Floor.take_off(edit self, operator: Size, operation: Size) {
  proved require holds_none_for(operator, operation, @ledger.bundles)

  @ledger.take_off(operator, operation)
}

// Sends on a bundle that has had its operation. Returns none if that was the last operation, or if
// an inspection sent back every piece.
pub fn Floor.pass_on(edit self, id: BundleId) -> Onward? {
  claim (old @ledger.bundles).size <= @ledger.bundles.size
  claim every other, bundle in old @ledger.bundles {
    other == id or bundle.place is not :held(_) or @ledger.bundles[other] == bundle
  }

  claim every other, bundle in @ledger.bundles {
    if bundle.place is :held(_) { other != id and is_held(old @ledger.bundles, other) }
  }

  lot = @ledger.bundles[id].label.lot
  count = @ledger.bundles[id].pieces.size
  following = @ledger.bundles[id].next + 1
  @ledger.set_down(id)
  if count == 0 or following == @ledger.route.end() { return none }

  // Any work that this makes joins the back of the queue, whether it's delivered, matched or called
  // for. So if the queue grows, the first of that work is where the queue used to end.
  old_end = @piles.queues[following].back()
  @deliver(id)
  if @ledger.route.begins_part(following) { @call_for(lot, following, count) }
  has_grown = @piles.queues[following].back() > old_end
  Onward { operation: following, lot, new_work: if has_grown { old_end } else { none } }
}

// Puts a bundle that nobody holds where the ledger says that it belongs.
fn Floor.deliver(edit self, id: BundleId) {
  claim leaves_held_alone(old @ledger.bundles, @ledger.bundles)

  bundle = @ledger.bundles[id]
  match bundle.place {
    :cut | :piled => @piles.add(id, bundle, :back)
    :cut_unmatched | :unmatched => @meet(id)
    :joined | :finished => {}
    :held(_) => panic("a bundle is set down before it's delivered")
  }
}

// Adds a bundle to those of its lot that wait at a join, and matches all that can be matched.
fn Floor.meet(edit self, id: BundleId) {
  claim leaves_held_alone(old @ledger.bundles, @ledger.bundles)

  bundle = @ledger.bundles[id]
  at = bundle.next
  :join(join) = @ledger.route.operations[at].task else panic("an unmatched bundle is at a join")
  key = (bundle.label.lot, at)
  @piles.add_unmatched(at, unmatched_work(bundle))

  edit meeting = @meetings.get_or_insert(key, Meeting {})
  if bundle.label.part == :body {
    meeting.bodies.push_back(id)
  } else {
    meeting.parts.push_back(id)
  }

  while meeting.bodies.first() is some(bodies) {
    invariant leaves_held_alone(old @ledger.bundles, @ledger.bundles)

    wanted = @ledger.bundles[bodies].pieces.size * join.per_garment
    parts = meeting.stack_parts(edit @ledger, wanted) else return
    work_before = unmatched_work(@ledger.bundles[bodies]) + unmatched_work(@ledger.bundles[parts])
    matched = @ledger.join(bodies, parts) else return
    if matched == bodies { meeting.bodies.pop_front() }

    work_left = unmatched_work(@ledger.bundles[bodies]) + unmatched_work(@ledger.bundles[parts])
    @piles.add_unmatched(at, work_left - work_before)
    @piles.add(matched, @ledger.bundles[matched], :back)
  }
}

// Makes one bundle of the parts that came first, with at least `wanted` pieces if there are that
// many. The oldest are on top, since that's where a join takes them from.
fn Meeting.stack_parts(edit self, edit ledger: Ledger, wanted: Int) -> BundleId? {
  claim leaves_held_alone(old ledger.bundles, ledger.bundles)

  var oldest = List<BundleId>(), count = 0
  while count < wanted and @parts.pop_front() is some(id) {
    oldest.push(id)
    count += ledger.bundles[id].pieces.size
  }

  bottom = try oldest.pop()
  for id in reverse oldest { ledger.stack(id, bottom) }
  @parts.push_front(bottom)
  bottom
}

// Returns what a bundle adds to its join's count of unmatched pieces.
fn unmatched_work(bundle: Bundle) -> Size {
  if bundle.place == :unmatched { bundle.pieces.size } else { 0 }
}

// Releases cut bundles to `operation`, which is their part's first, to keep up with `pieces` more
// that the operation before it has done.
fn Floor.call_for(edit self, lot: Lot, operation: Size, pieces: Size) {
  claim leaves_held_alone(old @ledger.bundles, @ledger.bundles)

  route = @ledger.route
  part = route.operations[operation].part
  calling_part = route.operations[operation - 1].part
  per_garment = route.per_garment(part) else panic("a part with an operation is in the style")
  calling_per_garment = route.per_garment(calling_part) else panic("so is the calling part")

  edit supply = @supplies.get_or_insert(Label { lot, part }, Supply {})
  supply.owed += pieces * per_garment
  var released = List<BundleId>()
  while supply.owed > 0 and supply.bundles.pop_front() is some(id) {
    supply.owed -= @ledger.bundles[id].pieces.size * calling_per_garment
    released.push(id)
  }

  for id in released { @deliver(id) }
}
