// The work on each piece, and what becomes of a bundle when its last one is done.

part of brigade

fn Brigade.begin_piece(edit self, who: Size, id: BundleId) {
  proved require is_at_her_bundle(self, who, id)
  proved require @has_machine(who) and @workers[who].bundle == id
  proved require @workers[who].activity == :waiting

  // **Each operation once.** The piece is due in the first millisecond by which its work, with
  // that of those who had it before her, comes to one operation's worth.
  spec at = old @workers[who].at
  spec percent = if old @floor.ledger.bundles[id].repairs.size > 0 {
    old @repair_percent
  } else {
    100
  }

  spec to_do = old @floor.ledger.route.operations[at].standard_ms * percent * 100
    - old @floor.ledger.bundles[id].seam_work
  claim @workers[who].bundle == id and @workers[who].since_ms == @now_ms
  claim if to_do > 0 {
    @workers[who].until_ms is some(until)
      and just_covers(until - @now_ms, own_speed(@floor.ledger, who, at), to_do)
  }

  bundle = @floor.ledger.bundles[id]
  activity: Activity = if bundle.needs_repair() { :repairing } else { :sewing }
  work_left = @work_per_piece(bundle) - bundle.seam_work
  @workers[who].begin(activity, @now_ms, work_left.ceil_div(@speed(who)))
}

fn Brigade.end_activity(edit self, who: Size) {
  proved require who < @workers.size and @workers[who].activity != :waiting
  claim if @workers[who].activity != :waiting { @busy_count() == (old self).busy_count() }

  // No machine comes free if she goes straight on to her next piece.
  claim if (old self).wastes_no_machine() and @workers[who].activity != :waiting {
    @wastes_no_machine()
  }

  // Nor does any pile change, unless she sends a piece back.
  spec bundle_count = (old @floor.ledger.bundles).size
  claim @floor.ledger.bundles.size >= bundle_count
  claim if @workers[who].activity != :waiting and @floor.ledger.bundles.size == bundle_count {
    @floor.piles.counts == old @floor.piles.counts
  }

  activity = @workers[who].activity
  @stop(who)
  if activity is not :sewing | :repairing { return }

  id = @workers[who].bundle else panic("an operator who works has a bundle")
  if activity == :sewing {
    @finish_piece(who, id)
    if @floor.ledger.bundles[id].done < @floor.ledger.bundles[id].pieces.size {
      return @begin_piece(who, id)
    }
  }

  @finish_bundle(who, id, was_repair: activity == :repairing)
}

// Frees a bundle's machine and sends it on. Its holder may go on with other work at once.
fn Brigade.finish_bundle(edit self, who: Size, id: BundleId, was_repair: Bool) {
  proved require who < @workers.size and @workers[who].activity == :waiting
  proved require @has_machine(who) and @workers[who].bundle == id
  claim @workers[who].activity == :waiting
  claim @floor.ledger.bundles.size >= (old @floor.ledger.bundles).size

  @workers[who].bundle = none
  @usage.machines[@workers[who].machine].operator = none
  if was_repair { return @floor.finish_repair(id) }

  if @floor.pass_on(id) is some(onward) and choose_onward(who, onward, @floor) is some(ticket) {
    @workers[who].bundle = @floor.pick_up_at(onward.operation, ticket, who)
  }

  if @floor.ledger.bundles[id].place == :finished {
    @quality.record_escapes(@floor.ledger.route, @floor.ledger.bundles[id], @now_ms)
  }
}

fn Brigade.finish_piece(edit self, who: Size, id: BundleId) {
  proved require is_at_her_bundle(self, who, id)
  claim is_at_her_bundle(self, who, id)
  claim every machine, report in old @usage.machines {
    @usage.machines.get(machine) is some(now) and now.operator == report.operator
  }

  claim every other in 0..@workers.size {
    @waits_needlessly(other) == (old self).waits_needlessly(other)
  }

  at = @workers[who].at
  operation = @floor.ledger.route.operations[at]
  if operation.task == :inspect {
    is_found = @quality.inspect(@floor.ledger.route, @floor.ledger.bundles[id], @now_ms)
    if is_found.has(true) { return @floor.send_back(id, is_found) }
    @floor.finish_piece(id)
  } else if @quality.is_mistake_made(operation) {
    @floor.finish_piece(id, Fault { operation: at, operator: who, made_at_ms: @now_ms })
  } else {
    @floor.finish_piece(id)
  }

  @usage.machines[@workers[who].machine].pieces_credited += 1
}

// Stops an operator who is about to lose her bundle, which keeps any work that she has done on it.
fn Brigade.interrupt(edit self, who: Size, id: BundleId) {
  proved require who < @workers.size and @workers[who].bundle == id
  claim @floor.ledger.bundles[id].seam_work == (old self).seam_work_now(who)

  if @workers[who].is_working() {
    @floor.add_seam_work(id, (@now_ms - @workers[who].since_ms) * @speed(who))
  }

  @stop(who)
}

// In the units of a bundle's `seam_work`.
fn Brigade.work_per_piece(self, bundle: Bundle) -> Int {
  percent = if bundle.needs_repair() { @repair_percent } else { 100 }
  @floor.ledger.route.operations[bundle.station()].standard_ms * percent * speed_per_percent
}

// Returns an operator's speed at the operation where she stands.
fn Brigade.speed(self, who: Size) -> Int {
  claim result == own_speed(@floor.ledger, who, @workers[who].at) and result > 0

  ledger = @floor.ledger
  operation = @workers[who].at
  skill = ledger.crew.skill(who, operation) else panic("she only holds work that she's trained for")
  speed_after(skill, ledger.credits[operation][who])
}
