// A slow, plain sewing line, which tests/agreement.tests compares with the real one. It follows
// README.md and NOTES.md, and borrows only the library's data types. Keep it that way, since a slip
// in a shared function would be in both.
//
// Three things are arbitrary, and done as the library does them so that the same dice fall on the
// same pieces: the order of the throws, which piece takes a rejected one's place, and that a join
// takes a bundle's pieces from its top.

import random { Rng }
import /sewline { FaultCounts, OperatorReport, Practice }
import /src/accounts { Whereabouts }
import /src/balance { Handover }
import /src/crew { BadTakeOff }
import /src/ledger { Fault, Label, Lot }
import /src/piles { Pile }
import /src/plan { Plan, Skill }
import /src/quality { Defect }
import /src/samples { per_garment }
import /src/usage { MachineReport, OperationReport }
import /src/worker { Activity, Timesheet }

// A fault with an odometer, which is moved on by each operation that its piece has.
data Flaw { fault: Fault, at: Size, operations: Size = 0, cm: Int = 0 }

type Piece = List<Flaw>

data Stack {
  label: Label,
  pieces: List<Piece>,
  next: Size,
  done: Size = 0,
  repairs: List<Flaw> = [],
  is_started: Bool = true,
  machine: Size? = none,
  // The work on its current piece, as milliseconds times hundredths of a percent.
  work: Int = 0,
}

fn Stack.station(self) -> Size { @repairs.last()?.fault.operation else @next }

data Person {
  at: Size = 0,
  machine: Size,
  holds: Stack? = none,
  activity: Activity = :waiting,
  // Each millisecond of an activity takes `pace` from `to_go`, until that's used up.
  to_go: Int = 0,
  pace: Int = 1,
  time: Timesheet = Timesheet {},
  credits: Map<Size, Size> = Map(),
  taken_off: Set<Size> = Set(),
}

pub type Model {
  plan: Plan,
  dice: Rng,
  people: List<Person>,
  // Cut, and not yet called for.
  held_back: List<Stack> = [],
  // All the piles in one list, front first.
  ready: List<Stack> = [],
  unmatched: List<Stack> = [],
  // The pieces that have been joined to a body, or have left as garments.
  gone: Map<Label, Size> = Map(),
  // The pieces of a lot that an operation has sent on, and those of a part that were called for.
  sent_on: Map<(Lot, Size), Size> = Map(),
  released: Map<Label, Size> = Map(),
  peaks: List<Size>,
  repaired: Size = 0,
  // These leave out who has each machine.
  machine_totals: List<MachineReport>,
  waits_ms: List<Int>,
  pub readonly now_ms: Int = 0,
  // These give every bundle the number 0.
  pub readonly handovers: List<Handover> = [],
  pub readonly defects: List<Defect> = [],
}

pub fn Model.new(plan: Plan) -> Model {
  people = plan.operators.map(_ => Person { machine: plan.operations[0].machine })
  Model {
    plan,
    dice: random.new(plan.seed),
    people,
    peaks: plan.operations.map(_ => 0),
    machine_totals: plan.machines.map(_ => MachineReport {}),
    waits_ms: plan.operations.map(_ => 0),
  }
}

// The pieces' way through the line.

pub fn Model.cut(edit self, label: Label, count: Size) {
  pieces = List<Piece>.filled(count, [])
  stack = Stack { label, pieces, next: @stop_from(0, label), is_started: false }
  if @plan.operations[stack.next].part != label.part {
    @bring_to_join(stack)
  } else {
    @held_back.push(stack)
    @release()
  }

  @settle()
}

fn Model.stop_from(self, from: Size, label: Label) -> Size {
  for at in from..@plan.operations.size {
    operation = @plan.operations[at]
    if operation.part == label.part { return at }
    if operation.task is :join(join) and join.part == label.part { return at }
  }

  @plan.operations.size
}

fn Model.release(edit self) {
  for stack in replace(edit @held_back, []) {
    if @is_called_for(stack) {
      @released.get_or_insert(stack.label, 0) += stack.pieces.size
      @bring_to_next(stack)
    } else {
      @held_back.push(stack)
    }
  }
}

fn Model.is_called_for(self, stack: Stack) -> Bool {
  if stack.next == 0 { return true }
  led = @sent_on.get((stack.label.lot, stack.next - 1)) else 0
  (@released.get(stack.label) else 0) * per_garment(@plan, @plan.operations[stack.next - 1].part)
    < led * per_garment(@plan, stack.label.part)
}

fn Model.send_on(edit self, stack: Stack) {
  next = @stop_from(stack.next + 1, stack.label)
  moved = Stack { label: stack.label, pieces: stack.pieces, next }
  if next == @plan.operations.size {
    @gone.get_or_insert(stack.label, 0) += stack.pieces.size
    for flaw in stack.pieces.flat_map(piece => piece) { @report(stack.label.lot, flaw, none) }
  } else {
    @bring_to_next(moved)
  }

  @sent_on.get_or_insert((stack.label.lot, stack.next), 0) += stack.pieces.size
  @release()
}

fn Model.bring_to_next(edit self, stack: Stack) {
  if @plan.operations[stack.next].task is :join(_) { return @bring_to_join(stack) }
  @ready.push(stack)
}

fn Model.bring_to_join(edit self, arrival: Stack) {
  :join(join) = @plan.operations[arrival.next].task else panic("it's at a join")
  label = Label { ..arrival.label, part: join.part }
  waiting = replace(edit @unmatched, []) + [arrival]
  var parts =
    waiting.reversed().filter(stack => stack.label == label).flat_map(stack => stack.pieces)
  are_parts_started = @stop_from(0, label) < arrival.next
  for stack in waiting.filter(stack => stack.label != label) {
    if stack.label.lot != label.lot or stack.next != arrival.next {
      @unmatched.push(stack)
      continue
    }

    count = min(stack.pieces.size, parts.size / join.per_garment)
    var rest = copy stack, garments = rest.pieces.split_off(stack.pieces.size - count)
    used = parts.split_off(parts.size - count * join.per_garment)
    for at, part in used { garments[at / join.per_garment] += part }

    @gone.get_or_insert(label, 0) += used.size
    is_started = stack.is_started or are_parts_started
    if count > 0 { @ready.push(Stack { ..stack, pieces: garments, is_started }) }
    if count < stack.pieces.size { @unmatched.push(rest) }
  }

  @unmatched.push(Stack { label, pieces: parts, next: arrival.next, is_started: are_parts_started })
}

fn Model.report(edit self, lot: Lot, flaw: Flaw, found_by: Size?) {
  @defects.push(Defect {
    lot,
    fault: flaw.fault,
    found_by,
    ended_at_ms: @now_ms,
    operations_traveled: flaw.operations,
    distance_cm: flaw.cm,
  })
}

// The passing of time.

pub fn Model.ms_to_next_event(self) -> Int? {
  busy = @people.filter(person => person.activity != :waiting)
  busy.map(person => (person.to_go + person.pace - 1) / person.pace).min()
}

// Lets time pass, up to the next event at most.
pub fn Model.pass(edit self, ms: Int) {
  @now_ms += ms
  for who in reverse 0..@people.size {
    edit person = @people[who]
    activity = person.activity
    match activity {
      :waiting => person.time.waiting_ms += ms
      :walking => person.time.walking_ms += ms
      :taking_over => person.time.taking_over_ms += ms
      :sewing => person.time.sewing_ms += ms
      :repairing => person.time.repairing_ms += ms
    }

    if activity == :waiting {
      if person.holds is some(stack) { @waits_ms[stack.station()] += ms }
      continue
    }

    person.to_go -= ms * person.pace
    is_at_work = activity is :sewing | :repairing
    if is_at_work and edit person.holds is some(stack) {
      stack.work += ms * person.pace
      if ms > 0 { stack.is_started = true }
      @machine_totals[person.machine].working_ms += ms
    }

    if person.to_go > 0 { continue }

    person.activity = :waiting
    if is_at_work { @end_piece(who) }
  }

  @settle()
}

fn Model.end_piece(edit self, who: Size) {
  var stack = @people[who].holds.take() else panic("she was working on it")
  stack.work = 0
  if stack.repairs.pop() is not none {
    @repaired += 1
    return @ready.insert(0, Stack { ..stack, machine: none })
  }

  if @operate(edit stack, who) {
    @people[who].credits.get_or_insert(stack.next, 0) += 1
    @machine_totals[@people[who].machine].pieces_credited += 1
    stack.done += 1
  }

  if stack.done < stack.pieces.size {
    @people[who].holds = stack
  } else if stack.done > 0 {
    first_new = @ready.size
    @send_on(stack)
    if @is_trained(who, stack.next + 1) { @go_on(who, stack, first_new) }
  }
}

// Gives her work at the very next operation. If that takes her stack or begins a part, it's only
// what her stack has just made for it. Otherwise it's the first that waits there of her lot.
fn Model.go_on(edit self, who: Size, finished: Stack, first_new: Size) {
  at = finished.next + 1
  part = @plan.operations[at].part
  is_first_on_part = @plan.operations[..at].all(earlier => earlier.part != part)
  if @stop_from(at, finished.label) == at or is_first_on_part {
    return @pick_up(who, at, first_new)
  }

  position = @ready.find_where(
    stack => stack.station() == at and stack.label.lot == finished.label.lot
  ) else return
  @pick_up(who, at, position)
}

// Gives a stack's next piece its operation. Returns false if that's an inspection which it fails.
fn Model.operate(edit self, edit stack: Stack, who: Size) -> Bool {
  at = stack.next
  operation = @plan.operations[at]
  for edit flaw in stack.pieces[stack.done] {
    if flaw.at == at { continue }
    flaw = Flaw { ..flaw, at, operations: flaw.operations + 1, cm: flaw.cm + @cm(flaw.at, at) }
  }

  if operation.task != :inspect {
    fault = Fault { operation: at, operator: who, made_at_ms: @now_ms }
    if @dice.chance(operation.mistake_chance) { stack.pieces[stack.done].push(Flaw { fault, at }) }
    return true
  }

  var missed = List<Flaw>(), found = List<Flaw>()
  for flaw in stack.pieces[stack.done] {
    if @dice.chance(operation.mistake_chance) { missed.push(flaw) } else { found.push(flaw) }
  }

  if found.is_empty() { return true }
  for flaw in found { @report(stack.label.lot, flaw, at) }
  _ = stack.pieces.swap_remove(stack.done)
  repairs = found.sorted_by(flaw => (flaw.fault.made_at_ms, flaw.fault.operation))
  @ready.insert(0, Stack { label: stack.label, pieces: [missed], next: at, repairs })
  false
}

// Returns why it's refused, if it is.
pub fn Model.take_off(edit self, who: Size, at: Size) -> BadTakeOff? {
  if not @is_trained(who, at) { return :not_trained }
  if @trained_for(at) == [who] { return :only_one_trained }

  edit person = @people[who]
  _ = person.taken_off.add(at)
  if person.holds is some(stack) and stack.station() == at {
    @ready.insert(0, Stack { ..stack, machine: none })
    person.holds = none
    if person.activity != :walking { person.activity = :waiting }
  }

  @settle()
  none
}

fn Model.is_trained(self, who: Size, at: Size) -> Bool {
  @skill(who, at) is not none and not @people[who].taken_off.has(at)
}

fn Model.trained_for(self, at: Size) -> List<Size> {
  List<Size>.filled_by(@people.size, who => who).filter(who => @is_trained(who, at))
}

// The operators' choices.

fn Model.settle(edit self) {
  loop {
    before = copy @people
    for who in reverse 0..@people.size {
      while @people[who].activity == :waiting and @move(who) {}
    }

    if @people == before { break }
  }

  for at, pile in @piles() { @peaks[at] = max(pile.peak, pile.ready + pile.unmatched) }
}

// Returns false if she has to wait.
fn Model.move(edit self, who: Size) -> Bool {
  person = @people[who]
  (at, holder) =
    (person.holds.map(stack => (stack.station(), some(who))) else @best_work(who)) else return false

  var machine: Size = @plan.operations[at].machine
  if holder is some(other) and @people[other].holds?.machine is some(taken) { machine = taken }
  if (at, machine) != (person.at, person.machine) {
    cm = @plan.machines[machine].position_cm - @plan.machines[person.machine].position_cm
    @people[who] = Person { ..person, at, machine }
    @start(who, :walking, 1000 * cm.abs(), @plan.walking_cm_per_second)
    return true
  }

  if holder == who { return @sew(who) }
  if holder is some(giver) { return @relieve(giver, who) }
  @pick_up(who, at, 0)
  true
}

// Returns an operation, and who holds the work there unless it's on the pile.
fn Model.best_work(self, who: Size) -> (Size, Size?)? {
  var work = List<(Size, Size?)>(), last_resorts = List<(Size, Size?)>()
  for at in @ready.map(stack => stack.station()).filter(at => @is_trained(who, at)) {
    is_for_others = at > @people[who].at and @trained_for(at).any(other => other > who)
    if is_for_others { last_resorts.push((at, none)) } else { work.push((at, none)) }
  }

  for holder, person in @people[..who] {
    if person.holds is some(stack) and @is_trained(who, stack.station()) {
      work.push((stack.station(), holder))
    }
  }

  furthest = work.max_by(((at, holder)) => {
    (at, holder is some(other) and @people[other].holds?.machine is not none, holder else -1)
  })

  furthest else last_resorts.min_by(((at, _)) => at)
}

fn Model.pick_up(edit self, who: Size, at: Size, from: Size) {
  offset = @ready[from..].find_where(stack => stack.station() == at) else return
  @people[who].holds = @ready.remove(from + offset)
}

fn Model.sew(edit self, who: Size) -> Bool {
  stack = @people[who].holds else panic("she has a bundle")
  if stack.machine is none {
    operation = @plan.operations[stack.station()]
    choices = [operation.machine] + operation.spares
    machine = choices.first_where(choice => @user_of(choice) is none) else return false
    @people[who].holds = Stack { ..stack, machine: Size(machine) }
    return true
  }

  activity: Activity = if stack.repairs.is_empty() { :sewing } else { :repairing }
  @start(who, activity, @work_needed(stack) - stack.work, @speed(who, stack.station()))
  true
}

fn Model.relieve(edit self, giver: Size, taker: Size) -> Bool {
  at = @people[taker].at
  if @people[giver].at != at or @people[giver].activity is :walking | :taking_over { return false }

  stack = @people[giver].holds.take() else panic("she has a bundle")
  @people[giver].activity = :waiting
  @people[taker].holds = stack
  @start(taker, :taking_over, @plan.handover_ms, 1)

  times = @plan.operations.map(operation => {
    F64(operation.standard_ms * per_garment(@plan, operation.part))
  })

  share = (F64(stack.done) + F64(stack.work) / F64(@work_needed(stack))) / F64(stack.pieces.size)
  @handovers.push(Handover {
    at_ms: @now_ms,
    giver,
    taker,
    bundle: 0,
    operation: at,
    is_repair: not stack.repairs.is_empty(),
    pieces: stack.pieces.size,
    pieces_done: stack.done,
    point: (times[..at].sum() + share * times[at]) / times.sum(),
    mean_waiting_ms: @people.sum(person => F64(person.time.waiting_ms)) / F64(@people.size),
  })

  true
}

fn Model.start(edit self, who: Size, activity: Activity, to_go: Int, pace: Int) {
  if to_go > 0 {
    @people[who] = Person { ..@people[who], activity, to_go, pace }
  }
}

// The plan's numbers.

fn Model.skill(self, who: Size, at: Size) -> Skill? {
  @plan.operators[who].skills.first_where(skill => skill.operation == at)
}

fn Model.speed(self, who: Size, at: Size) -> Int {
  skill = @skill(who, at) else panic("she's trained for it")
  pieces = @people[who].credits.get(at) else return 100 * skill.speed_percent
  100 * (skill.speed_percent * skill.pieces_to_halfway + skill.best_speed_percent * pieces)
    / (skill.pieces_to_halfway + pieces)
}

fn Model.work_needed(self, stack: Stack) -> Int {
  percent = if stack.repairs.is_empty() { 100 } else { @plan.repair_percent }
  100 * percent * @plan.operations[stack.station()].standard_ms
}

fn Model.cm(self, from: Size, to: Size) -> Int {
  positions = @plan.operations.map(operation => Int(@plan.machines[operation.machine].position_cm))
  (positions[to] - positions[from]).abs()
}

// The reports.

fn pieces_in(stacks: [Stack], is_counted: fn(Stack) -> Bool) -> Size {
  stacks.sum(stack => if is_counted(stack) { stack.pieces.size } else { 0 })
}

fn Model.in_hand(self) -> List<Stack> { @people.filter_map(person => person.holds) }

pub fn Model.piles(self) -> List<Pile> {
  List.filled_by(@peaks.size, at => Pile {
    ready: pieces_in(@ready, stack => stack.is_started and stack.station() == at),
    unmatched: pieces_in(@unmatched, stack => stack.is_started and stack.next == at),
    peak: @peaks[at],
  })
}

pub fn Model.whereabouts(self, label: Label) -> Whereabouts {
  gone = @gone.get(label) else 0
  Whereabouts {
    not_started: pieces_in(@held_back, stack => stack.label == label)
      + pieces_in(@ready + @unmatched, stack => stack.label == label and not stack.is_started),
    piled: pieces_in(@ready, stack => stack.label == label and stack.is_started),
    unmatched: pieces_in(@unmatched, stack => stack.label == label and stack.is_started),
    in_hand: pieces_in(@in_hand(), stack => stack.label == label),
    joined: if label.part == :body { 0 } else { gone },
    finished: if label.part == :body { gone } else { 0 },
  }
}

pub fn Model.fault_counts(self) -> FaultCounts {
  stacks = @ready + @unmatched + @in_hand()
  hidden = stacks.sum(stack => stack.pieces.sum(piece => piece.size))
  FaultCounts {
    made: hidden + @defects.size,
    hidden,
    awaiting_repair: stacks.sum(stack => stack.repairs.size),
    repaired: @repaired,
    escaped: @defects.count(defect => defect.found_by is none),
  }
}

pub fn Model.machines(self) -> List<MachineReport> {
  List.filled_by(@plan.machines.size, machine => {
    MachineReport { ..@machine_totals[machine], operator: @user_of(machine) }
  })
}

pub fn Model.operations(self) -> List<OperationReport> {
  @waits_ms.map(ms => OperationReport { waiting_ms: F64(ms) })
}

fn Model.user_of(self, machine: Int) -> Size? {
  @people.find_where(person => person.holds?.machine == machine)
}

// Gives every bundle the number 0.
pub fn Model.operator(self, who: Size) -> OperatorReport {
  person = @people[who]
  trained = @plan.operators[who].skills.map(skill => Size(skill.operation)).sorted()
  OperatorReport {
    activity: person.activity,
    operation: person.at,
    machine: person.machine,
    bundle: person.holds.map(_ => 0),
    time: person.time,
    practice: trained.map(operation => Practice {
      operation,
      pieces_credited: person.credits.get(operation) else 0,
      speed_percent: F64(@speed(who, operation)) / 100.0,
      is_taken_off: person.taken_off.has(operation),
    }),
  }
}
