// The operators' rules, and the clock. Each carries her work forward until she finishes it, is
// relieved of it or isn't trained for what comes next, and then walks back for more. The clock
// jumps from the end of one activity to the next, in whole milliseconds.

import ./balance { Handover, WorkScale }
import ./choice { choose_onward, choose_opening, machine_for }
import ./crew { BadTakeOff, Crew, speed_after, speed_per_percent }
import ./floor { BadCut, Floor }
import ./history { History }
import ./ledger { Bundle, BundleId, Fault, Label, Ledger }
import ./piles { pieces_in_piles }
import ./plan { BadPlan, Plan, WalkingSpeed }
import ./quality { Quality }
import ./route { Route }
import ./usage { Usage }
import ./worker { Activity, Worker, time_passes }
import ./workload { Workload, stays_steady }

pub type Brigade {
  pub readonly floor: Floor,
  pub readonly quality: Quality,
  pub readonly workers: List<Worker>,
  pub readonly now_ms: Int = 0,
  pub readonly handovers: List<Handover> = [],
  pub readonly workload: Workload = Workload.new(),
  // The pieces in all the piles, once each moment's moves have been made.
  pub readonly pile_history: History = History.new(),
  pub readonly usage: Usage,
  // Who has looked for work and found none. Only a bundle's arrival at one of her operations can
  // change that, since a takeover moves work later in the chain. So she doesn't look until then.
  is_out_of_work: List<Bool>,
  scale: WorkScale,
  walking_cm_per_second: WalkingSpeed,
  handover_ms: Int,
  repair_percent: Int,
}
  // **Trained hands only.** She has the bundle that the ledger says, and the ledger's own claim
  // says that she's trained for the operation which it has reached.
  claim every who, worker in @workers {
    if worker.bundle is some(id) { @floor.ledger.bundles.get(id)?.place == :held(who) }
  }
  // The ledger has no other bundle in anyone's hands.
  claim every id, bundle in @floor.ledger.bundles {
    if bundle.place is :held(who) { @workers.get(who)?.bundle == id }
  }
  // Whoever has a machine is at it or on her way, with a bundle that has reached her operation, and
  // that operation may use it.
  claim every machine, report in @usage.machines {
    if report.operator is some(who) {
      @workers.get(who) is some(worker)
        and worker.machine == machine
        and worker.bundle is some(id)
        and @floor.ledger.bundles.get(id)?.station() == worker.at
        and @floor.ledger.route.operations.get(worker.at) is some(operation)
        and operation.may_use(machine)
    }
  }
  claim every who, worker in @workers {
    if worker.activity is :sewing | :repairing { @usage.has_machine(who, worker) }
  }
  // **No two bundles ever have the same machine,** so two people never use one at once.
  claim every who, worker in @workers {
    if @usage.has_machine(who, worker) { @has_machine_alone(who) }
  }
  // **The machines agree with the operators,** on the work that has ended and on the credits.
  claim @usage.working_ms() == @workers.sum(worker => worker.worked_earlier())
  claim @usage.pieces_credited() == @floor.ledger.total_credits()
  // Nothing is overdue, and nothing is recorded ahead of the clock.
  claim every worker in @workers { (worker.until_ms else @now_ms) >= @now_ms }
  claim @now_ms >= 0 and @workload.ends_by(@now_ms) and @pile_history.ends_by(@now_ms)
  // Only the clock's running adds to the waiting on the timesheets.
  claim every method except [run_until, run_until_idle, step_to, advance_clock] {
    @now_ms == old @now_ms
      and @workers.size == old @workers.size
      and @waited_ms() == (old self).waited_ms()
  }
  // The histories keep in step with the timesheets and the piles, and their past stays as it was.
  claim every pub method {
    if (old self).fits_timesheets() { @fits_timesheets() }
  }
  claim every pub method {
    if (old self).fits_piles() { @fits_piles() }
  }
  claim every pub method { @extends(old self) }
  claim every pub method {
    if (old self).wastes_no_machine() { @wastes_no_machine() }
  }

// Says that whoever waits with a bundle is at its operation, and that it has no machine there and
// none is free.
pub spec fn Brigade.wastes_no_machine(self) -> Bool {
  every who in 0..@workers.size { not @waits_needlessly(who) }
}

spec fn Brigade.waits_needlessly(self, who: Int) -> Bool {
  worker = @workers.get(who) else return false
  id = worker.bundle else return false
  operation = @floor.ledger.route.operations.get(worker.at) else return worker.activity == :waiting
  worker.activity == :waiting
    and (@usage.has_machine(Size(who), worker)
      or @floor.ledger.bundles.get(id)?.station() != worker.at
      or not @usage.has_none_free(operation))
}

// Says that the workload has the present count of busy operators, and accounts for all the waiting
// on their timesheets.
pub spec fn Brigade.fits_timesheets(self) -> Bool {
  @workload.busy_at(@now_ms) == @busy_count()
    and @waited_ms() == @workers.size * @now_ms - @workload.busy_ms(0, @now_ms)
}

// Says that the piles' history has them empty before time 0, and as they stand from now on.
pub spec fn Brigade.fits_piles(self) -> Bool {
  every ms: Int {
    (ms >= 0 or @pile_history.count_at(ms) == 0)
      and (ms < @now_ms or @pile_history.count_at(ms) == pieces_in_piles(@floor.piles.counts))
  }
}

spec fn Brigade.busy_count(self) -> Int { @workers.count(worker => worker.activity != :waiting) }

spec fn Brigade.waited_ms(self) -> Int { @workers.sum(worker => worker.waited_by(@now_ms)) }

// Says that the record of the time before some earlier state is as it was then.
pub spec fn Brigade.extends(self, earlier: Brigade) -> Bool {
  @now_ms >= earlier.now_ms and @workers.size == earlier.workers.size and every ms: Int {
    if ms < earlier.now_ms {
      @workload.busy_at(ms) == earlier.workload.busy_at(ms)
        and @pile_history.count_at(ms) == earlier.pile_history.count_at(ms)
    }
  }
}

// Says that the clock, the credits and the timesheets are as in some earlier state, and that its
// handovers are all still there, with any others made at this very moment.
pub spec fn Brigade.has_records_of(self, earlier: Brigade) -> Bool {
  @now_ms == earlier.now_ms
    and @floor.ledger.credits == earlier.floor.ledger.credits
    and @workers.size == earlier.workers.size
    and (every who, worker in @workers { worker.has_times_of(earlier.workers[who], @now_ms) })
    and @handovers.size >= earlier.handovers.size
    and every at, handover in @handovers {
      if at < earlier.handovers.size {
        identical(handover, earlier.handovers[at])
      } else {
        handover.at_ms == @now_ms
      }
    }
}

spec fn is_at_her_bundle(brigade: Brigade, who: Size, id: BundleId) -> Bool {
  bundles = brigade.floor.ledger.bundles
  who < brigade.workers.size
    and id < bundles.size
    and bundles[id].place == :held(who)
    and brigade.workers[who].at == bundles[id].station()
}

// Says that nobody else has the machine where an operator stands, or works on it.
spec fn Brigade.has_machine_alone(self, who: Size) -> Bool {
  every other, worker in @workers {
    if other != who and worker.machine == @workers[who].machine {
      not @usage.has_machine(other, worker) and worker.activity is not :sewing | :repairing
    }
  }
}

spec fn just_covers(ms: Int, pace: Int, amount: Int) -> Bool {
  (ms - 1) * pace < amount <= ms * pace
}

// The work that an operator's piece had when she sat down to it, and what she has done since at her
// own speed.
spec fn Brigade.seam_work_now(self, who: Size) -> Int {
  worker = @workers.get(who) else return 0
  id = worker.bundle else return 0
  bundle = @floor.ledger.bundles.get(id) else return 0
  bundle.seam_work + worker.working_for(@now_ms) * own_speed(@floor.ledger, who, worker.at)
}

// The speed that an operator's own skill and credits give her.
spec fn own_speed(ledger: Ledger, who: Size, at: Size) -> Int {
  skill = ledger.crew.skill(who, at) else return 0
  pieces = ledger.credits.get(at)?.get(who) else return 0
  gap = 100 * (skill.best_speed_percent - skill.speed_percent)
  100 * skill.speed_percent + gap * pieces / max(1, pieces + skill.pieces_to_halfway)
}

pub fn Brigade.new(plan: Plan) -> Brigade fails BadPlan {
  claim if succeeds {
    result.fits_timesheets() and result.fits_piles() and result.wastes_no_machine()
  }

  route = Route.new(plan.operations, plan.machines)
  crew = Crew.new(plan.operators, route.end())
  first_machine = route.own_machine(0)
  Brigade {
    scale: WorkScale.new(route),
    floor: Floor.new(Ledger.new(route, crew)),
    quality: Quality.new(plan.seed),
    // `List.filled` would read a Worker's padding, which a host's Valgrind reports.
    workers: List.filled_by(plan.operators.size, _ => Worker.new(first_machine)),
    is_out_of_work: List.filled(plan.operators.size, false),
    usage: Usage.new(plan.machines.size, plan.operations.size),
    walking_cm_per_second: plan.walking_cm_per_second,
    handover_ms: plan.handover_ms,
    repair_percent: plan.repair_percent,
  }
}

pub fn Brigade.cut(edit self, label: Label, count: Int) fails BadCut {
  @floor.cut(label, count)
  @make_moves()
}

pub fn Brigade.take_off(edit self, who: Int, operation: Int) fails BadTakeOff {
  claim @has_records_of(old self)

  @floor.ledger.crew.check_take_off(who, operation)
  if @workers[who].bundle is some(id) and @floor.ledger.bundles[id].station() == operation {
    @put_back(who, id)
  }

  @floor.take_off(who, operation)
  @make_moves()
}

// Returns her bundle to its pile just as it is, even in the middle of a seam, and frees any machine
// that it has. She stops what she's doing, unless that's a walk.
fn Brigade.put_back(edit self, who: Size, id: BundleId) {
  proved require who < @workers.size and @workers[who].bundle == id
  claim @has_records_of(old self)

  // **Each operation once.** The seam keeps all the work that it has had.
  claim @floor.ledger.bundles[id].seam_work == (old self).seam_work_now(who)

  if @workers[who].activity != :walking { @interrupt(who, id) }
  if @has_machine(who) { @usage.machines[@workers[who].machine].operator = none }
  @workers[who].bundle = none
  @floor.put_back(id)
}

pub fn Brigade.run_until(edit self, end_ms: Int) {
  require end_ms >= @now_ms

  while @next_event_ms() is some(moment) and moment <= end_ms { @step_to(moment) }
  @advance_clock(end_ms)
}

// Runs until everyone is waiting, which only a new cut can change.
pub fn Brigade.run_until_idle(edit self) {
  while @next_event_ms() is some(moment) { @step_to(moment) }
}

pub fn Brigade.next_event_ms(self) -> Int? {
  claim (result is none) == @workers.all(worker => worker.activity == :waiting)
  claim if result is some(moment) { @now_ms <= moment and @has_nothing_due_before(moment) }

  var earliest: Int? = none
  for worker in @workers {
    if worker.until_ms is some(until) { earliest = min(until, earliest else until) }
  }

  earliest
}

spec fn Brigade.has_nothing_due_before(self, moment: Int) -> Bool {
  every worker in @workers { (worker.until_ms else moment) >= moment }
}

fn Brigade.advance_clock(edit self, moment: Int) {
  proved require @now_ms <= moment and @has_nothing_due_before(moment)
  claim if (old self).fits_timesheets() { @fits_timesheets() }

  proof time_passes(@workers, @now_ms, moment)
  proof stays_steady(@workload, @now_ms, moment)
  @now_ms = moment
}

// Every activity that's due ends before anyone moves, so a piece that's finished just as a neighbor
// arrives belongs to the operator who sewed it.
fn Brigade.step_to(edit self, moment: Int) {
  proved require @now_ms <= moment and @has_nothing_due_before(moment)
  claim @now_ms == moment and @extends(old self)
  claim if (old self).fits_timesheets() { @fits_timesheets() }
  claim if (old self).fits_piles() { @fits_piles() }
  claim if (old self).wastes_no_machine() { @wastes_no_machine() }

  @advance_clock(moment)
  spec before = self
  bundle_count = @floor.ledger.bundles.size
  var is_anyone_free = false
  for who in reverse 0..@workers.size {
    // The workload only learns who is busy once the moves are made.
    invariant @now_ms == moment and identical(@workload, before.workload)
    invariant @workers.size == before.workers.size and @waited_ms() == before.waited_ms()
    invariant is_anyone_free or @busy_count() == before.busy_count()
    invariant identical(@pile_history, before.pile_history)
      and @floor.ledger.bundles.size >= bundle_count
    invariant is_anyone_free
      or @floor.ledger.bundles.size > bundle_count
      or @floor.piles.counts == before.floor.piles.counts
    invariant if before.wastes_no_machine() { is_anyone_free or @wastes_no_machine() }

    if @workers[who].until_ms != moment { continue }
    @end_activity(who)
    if @workers[who].activity == :waiting { is_anyone_free = true }
  }

  // Most steps only go on to a bundle's next piece, which gives nobody anything new to do. One that
  // sends a piece back makes a new bundle.
  if is_anyone_free or @floor.ledger.bundles.size > bundle_count { @make_moves() }
}

// Lets the waiting operators act until none can. Those later in the chain go first, so they have
// the first choice of machines.
fn Brigade.make_moves(edit self) {
  claim @extends(old self) and @workload.busy_at(@now_ms) == @busy_count()
  claim @workload.busy_ms(0, @now_ms) == (old @workload).busy_ms(0, @now_ms)
  claim @wastes_no_machine() and @has_records_of(old self)
  claim every ms: Int {
    ms < @now_ms or @pile_history.count_at(ms) == pieces_in_piles(@floor.piles.counts)
  }

  @announce_arrivals()
  var has_anyone_moved = true
  while has_anyone_moved {
    invariant has_anyone_moved or @wastes_no_machine()

    has_anyone_moved = false
    for who in reverse 0..@workers.size {
      invariant has_anyone_moved
        or every later in who..@workers.size { not @waits_needlessly(later) }

      while @workers[who].activity == :waiting and @make_move(who) { has_anyone_moved = true }
    }
  }

  piled_pieces = @floor.add_up_and_record_peaks()
  @pile_history.record(@now_ms, piled_pieces)
  @workload.record(@now_ms, @workers.count(worker => worker.activity != :waiting))
}

fn Brigade.announce_arrivals(edit self) {
  while @floor.next_arrival() is some(operation) {
    for who, edit is_out in @is_out_of_work {
      if is_out and @floor.ledger.crew.is_trained(who, operation) { is_out = false }
    }
  }
}

// Returns false if she has to go on waiting.
fn Brigade.make_move(edit self, who: Size) -> Bool {
  proved require who < @workers.size and @workers[who].activity == :waiting
  claim result
    or (identical(self, Brigade { ..old self, is_out_of_work: @is_out_of_work })
      and not @waits_needlessly(who))
  claim @has_records_of(old self)

  if @workers[who].bundle is some(id) {
    if not @has_machine(who) { return @seek_machine(who, id) }
    @begin_piece(who, id)
    return true
  }

  if @is_out_of_work[who] { return false }
  opening = choose_opening(who, @workers, @floor, @usage) else {
    @is_out_of_work[who] = true
    return false
  }

  machine = machine_for(opening, @workers, @floor, @usage)
  if not @workers[who].is_at(opening.operation, machine) {
    @walk(who, opening.operation, machine)
    return true
  }

  if opening.holder is some(holder) { return @take_over(who, holder) }

  // The wait that she has had so far was empty-handed, so it mustn't count against the operation.
  @stop(who)
  @workers[who].bundle = @floor.pick_up(opening.operation, who)
  true
}

// Carries a bundle to its operation's own machine, and from there to the first one that's free,
// which it has from the moment that she sets out. Returns false if none is.
fn Brigade.seek_machine(edit self, who: Size, id: BundleId) -> Bool {
  proved require who < @workers.size and @workers[who].bundle == id and not @has_machine(who)

  operation = @floor.ledger.bundles[id].station()
  own = @floor.ledger.route.own_machine(operation)
  if not @workers[who].is_at(operation, own) {
    @walk(who, operation, own)
    return true
  }

  machine = @usage.first_free(@floor.ledger.route.operations[operation]) else return false

  // Her wait for a machine is over, and only `stop` adds it to the operation's waiting.
  @stop(who)
  if machine != own { @walk(who, operation, machine) }
  @usage.machines[machine].operator = who
  true
}

fn Brigade.walk(edit self, who: Size, operation: Size, machine: Size) {
  proved require who < @workers.size and not @has_machine(who)

  // She arrives in the first millisecond by which she has covered the distance.
  spec cm = (old @floor.ledger.route).cm_between_machines(old @workers[who].machine, machine)
  claim if cm > 0 {
    @workers[who].until_ms is some(until)
      and just_covers(until - @now_ms, @walking_cm_per_second, 1000 * cm)
  }

  edit worker = @workers[who]
  distance_cm = @floor.ledger.route.cm_between_machines(worker.machine, machine)
  (worker.at, worker.machine) = (operation, machine)
  worker.begin(:walking, @now_ms, (distance_cm * 1000).ceil_div(@walking_cm_per_second))
}

// Takes a bundle just as it is, even in the middle of a seam. Returns false if its holder is still
// on her way to the machine, or is herself still taking it over.
fn Brigade.take_over(edit self, who: Size, holder: Size) -> Bool {
  proved require holder < who < @workers.size and @workers[who].bundle is none

  // **Each operation once.** The seam keeps all the work that it has had. A takeover that's refused
  // changes nothing.
  spec was = old @workers[holder]
  claim if result {
    was.bundle is some(id)
      and @workers[who].bundle == id
      and @workers[holder].bundle is none
      and @has_machine(who) == (old self).has_machine(holder)
      and @workers[who].machine == was.machine
      and @floor.ledger.bundles[id].seam_work == (old self).seam_work_now(holder)
  } else {
    identical(self, old self)
  }

  giver = @workers[holder]
  id = giver.bundle else panic("an opening's holder has a bundle")
  if not @workers[who].is_at(giver.at, giver.machine) { return false }
  if giver.activity is :walking | :taking_over { return false }

  @interrupt(holder, id)
  if @has_machine(holder) { @usage.machines[@workers[holder].machine].operator = who }
  @floor.hand_over(id, who)
  (@workers[holder].bundle, @workers[who].bundle) = (none, id)
  @workers[who].begin(:taking_over, @now_ms, @handover_ms)
  @record_handover(holder, who, id)
  true
}

fn Brigade.record_handover(edit self, giver: Size, taker: Size, id: BundleId) {
  bundle = @floor.ledger.bundles[id]
  pieces_done = F64(bundle.done) + F64(bundle.seam_work) / F64(@work_per_piece(bundle))
  waiting_ms = @workers.sum(worker => F64(worker.timesheet(@now_ms).waiting_ms))
  @handovers.push(Handover {
    at_ms: @now_ms,
    giver,
    taker,
    bundle: id,
    operation: bundle.station(),
    is_repair: bundle.needs_repair(),
    pieces: bundle.pieces.size,
    pieces_done: bundle.done,
    point: @scale.point(bundle.station(), pieces_done / F64(bundle.pieces.size)),
    mean_waiting_ms: waiting_ms / F64(@workers.size),
  })
}

fn Brigade.begin_piece(edit self, who: Size, id: BundleId) {
  proved require is_at_her_bundle(self, who, id)
  proved require @has_machine(who) and @workers[who].bundle == id
  proved require @workers[who].activity == :waiting

  // **Each operation once.** The piece is due in the first millisecond by which its work, with
  // that of those who had it before her, comes to one operation's worth.
  spec at = old @workers[who].at
  spec percent = if old @floor.ledger.bundles[id].repairs.size > 0 {
    old @repair_percent
  } else {
    100
  }

  spec to_do = old @floor.ledger.route.operations[at].standard_ms * percent * 100
    - old @floor.ledger.bundles[id].seam_work
  claim @workers[who].bundle == id and @workers[who].since_ms == @now_ms
  claim if to_do > 0 {
    @workers[who].until_ms is some(until)
      and just_covers(until - @now_ms, own_speed(@floor.ledger, who, at), to_do)
  }

  bundle = @floor.ledger.bundles[id]
  activity: Activity = if bundle.needs_repair() { :repairing } else { :sewing }
  work_left = @work_per_piece(bundle) - bundle.seam_work
  @workers[who].begin(activity, @now_ms, work_left.ceil_div(@speed(who)))
}

fn Brigade.end_activity(edit self, who: Size) {
  // No machine comes free if she goes straight on to her next piece.
  claim if (old self).wastes_no_machine() and @workers[who].activity != :waiting {
    @wastes_no_machine()
  }

  // Nor does any pile change, unless she sends a piece back.
  spec bundle_count = (old @floor.ledger.bundles).size
  claim @floor.ledger.bundles.size >= bundle_count
  claim if @workers[who].activity != :waiting and @floor.ledger.bundles.size == bundle_count {
    @floor.piles.counts == old @floor.piles.counts
  }

  activity = @workers[who].activity
  @stop(who)
  if activity is not :sewing | :repairing { return }

  id = @workers[who].bundle else panic("an operator who works has a bundle")
  if activity == :sewing {
    @finish_piece(who, id)
    if @floor.ledger.bundles[id].done < @floor.ledger.bundles[id].pieces.size {
      return @begin_piece(who, id)
    }
  }

  @workers[who].bundle = none
  @usage.machines[@workers[who].machine].operator = none
  if activity == :repairing { return @floor.finish_repair(id) }

  if @floor.pass_on(id) is some(onward) and choose_onward(who, onward, @floor) is some(ticket) {
    @workers[who].bundle = @floor.pick_up_at(onward.operation, ticket, who)
  }

  if @floor.ledger.bundles[id].place == :finished {
    @quality.record_escapes(@floor.ledger.route, @floor.ledger.bundles[id], @now_ms)
  }
}

// Ends an operator's activity, even a wait, and adds its time to her machine's or her operation's.
fn Brigade.stop(edit self, who: Size) {
  @usage.add_time(@workers[who], @now_ms)
  @workers[who].stop(@now_ms)
}

// Stops an operator who is about to lose her bundle, which keeps any work that she has done on it.
fn Brigade.interrupt(edit self, who: Size, id: BundleId) {
  proved require who < @workers.size and @workers[who].bundle == id

  if @workers[who].is_working() {
    @floor.add_seam_work(id, (@now_ms - @workers[who].since_ms) * @speed(who))
  }

  @stop(who)
}

fn Brigade.finish_piece(edit self, who: Size, id: BundleId) {
  proved require is_at_her_bundle(self, who, id)
  claim is_at_her_bundle(self, who, id)
  claim every other in 0..@workers.size {
    @waits_needlessly(other) == (old self).waits_needlessly(other)
  }

  at = @workers[who].at
  operation = @floor.ledger.route.operations[at]
  if operation.task == :inspect {
    is_found = @quality.inspect(@floor.ledger.route, @floor.ledger.bundles[id], @now_ms)
    if is_found.has(true) { return @floor.send_back(id, is_found) }
    @floor.finish_piece(id)
  } else if @quality.is_mistake_made(operation) {
    @floor.finish_piece(id, Fault { operation: at, operator: who, made_at_ms: @now_ms })
  } else {
    @floor.finish_piece(id)
  }

  @usage.machines[@workers[who].machine].pieces_credited += 1
}

fn Brigade.has_machine(self, who: Size) -> Bool { @usage.has_machine(who, @workers[who]) }

// In the units of a bundle's `seam_work`.
fn Brigade.work_per_piece(self, bundle: Bundle) -> Int {
  percent = if bundle.needs_repair() { @repair_percent } else { 100 }
  @floor.ledger.route.operations[bundle.station()].standard_ms * percent * speed_per_percent
}

// Returns an operator's speed at the operation where she stands.
fn Brigade.speed(self, who: Size) -> Int {
  claim result == own_speed(@floor.ledger, who, @workers[who].at) and result > 0

  ledger = @floor.ledger
  operation = @workers[who].at
  skill = ledger.crew.skill(who, operation) else panic("she only holds work that she's trained for")
  speed_after(skill, ledger.credits[operation][who])
}
