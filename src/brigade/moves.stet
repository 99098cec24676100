// What the waiting operators do at each moment: walk, pick up a bundle, get a machine or sit down.

part of brigade

// Lets the waiting operators act until none can. Those later in the chain go first, so they have
// the first choice of machines.
fn Brigade.make_moves(edit self) {
  claim @extends(old self) and @workload.busy_at(@now_ms) == @busy_count()
  claim @workload.busy_ms(0, @now_ms) == (old @workload).busy_ms(0, @now_ms)
  claim @wastes_no_machine() and @has_records_of(old self)
  claim every ms: Int {
    ms < @now_ms or @pile_history.count_at(ms) == pieces_in_piles(@floor.piles.counts)
  }

  @announce_arrivals()
  var has_anyone_moved = true
  while has_anyone_moved {
    invariant has_anyone_moved or @wastes_no_machine()

    has_anyone_moved = false
    for who in reverse 0..@workers.size {
      invariant has_anyone_moved
        or every later in who..@workers.size { not @waits_needlessly(later) }

      while @workers[who].activity == :waiting and @make_move(who) { has_anyone_moved = true }
    }
  }

  piled_pieces = @floor.add_up_and_record_peaks()
  @pile_history.record(@now_ms, piled_pieces)
  @workload.record(@now_ms, @workers.count(worker => worker.activity != :waiting))
}

fn Brigade.announce_arrivals(edit self) {
  while @floor.next_arrival() is some(operation) {
    for who, edit is_out in @is_out_of_work {
      if is_out and @floor.ledger.crew.is_trained(who, operation) { is_out = false }
    }
  }
}

// Returns false if she has to go on waiting.
fn Brigade.make_move(edit self, who: Size) -> Bool {
  proved require who < @workers.size and @workers[who].activity == :waiting
  claim result
    or (identical(self, Brigade { ..old self, is_out_of_work: @is_out_of_work })
      and not @waits_needlessly(who))
  claim @has_records_of(old self)

  if @workers[who].bundle is some(id) {
    if not @has_machine(who) { return @seek_machine(who, id) }
    @begin_piece(who, id)
    return true
  }

  not @is_out_of_work[who] and @seek_work(who)
}

// Walks to the best opening, or takes it if she's there. Returns false if she has to go on waiting.
fn Brigade.seek_work(edit self, who: Size) -> Bool {
  proved require who < @workers.size and @workers[who].activity == :waiting
  proved require @workers[who].bundle is none
  claim result or identical(self, Brigade { ..old self, is_out_of_work: @is_out_of_work })
  claim @has_records_of(old self)

  opening = choose_opening(who, @workers, @floor, @usage) else {
    @is_out_of_work[who] = true
    return false
  }

  machine = machine_for(opening, @workers, @floor, @usage)
  if not @workers[who].is_at(opening.operation, machine) {
    @walk(who, opening.operation, machine)
    return true
  }

  if opening.holder is some(holder) { return @take_over(who, holder) }

  // The wait that she has had so far was empty-handed, so it mustn't count against the operation.
  @stop(who)
  @workers[who].bundle = @floor.pick_up(opening.operation, who)
  true
}

// Carries a bundle to its operation's own machine, and from there to the first one that's free,
// which it has from the moment that she sets out. Returns false if none is.
fn Brigade.seek_machine(edit self, who: Size, id: BundleId) -> Bool {
  proved require who < @workers.size and @workers[who].bundle == id and not @has_machine(who)

  operation = @floor.ledger.bundles[id].station()
  own = @floor.ledger.route.own_machine(operation)
  if not @workers[who].is_at(operation, own) {
    @walk(who, operation, own)
    return true
  }

  machine = @usage.first_free(@floor.ledger.route.operations[operation]) else return false

  // Her wait for a machine is over, and only `stop` adds it to the operation's waiting.
  @stop(who)
  if machine != own { @walk(who, operation, machine) }
  @usage.machines[machine].operator = who
  true
}

fn Brigade.has_machine(self, who: Size) -> Bool { @usage.has_machine(who, @workers[who]) }

fn Brigade.walk(edit self, who: Size, operation: Size, machine: Size) {
  proved require who < @workers.size and not @has_machine(who)
  claim @has_records_of(old self)

  // She arrives in the first millisecond by which she has covered the distance.
  spec cm = (old @floor.ledger.route).cm_between_machines(old @workers[who].machine, machine)
  claim if cm > 0 {
    @workers[who].until_ms is some(until)
      and just_covers(until - @now_ms, @walking_cm_per_second, 1000 * cm)
  }

  edit worker = @workers[who]
  distance_cm = @floor.ledger.route.cm_between_machines(worker.machine, machine)
  (worker.at, worker.machine) = (operation, machine)
  worker.begin(:walking, @now_ms, (distance_cm * 1000).ceil_div(@walking_cm_per_second))
}

// Ends an operator's activity, even a wait, and adds its time to her machine's or her operation's.
fn Brigade.stop(edit self, who: Size) {
  @usage.add_time(@workers[who], @now_ms)
  @workers[who].stop(@now_ms)
}
