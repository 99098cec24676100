// The planner taking an operator off an operation.

part of brigade

pub fn Brigade.take_off(edit self, who: Int, operation: Int) fails BadTakeOff {
  claim @has_records_of(old self)

  @floor.ledger.crew.check_take_off(who, operation)
  if @workers[who].bundle is some(id) and @floor.ledger.bundles[id].station() == operation {
    @put_back(who, id)
  }

  @floor.take_off(who, operation)
  @make_moves()
}

// Returns her bundle to its pile just as it is, even in the middle of a seam, and frees any machine
// that it has. She stops what she's doing, unless that's a walk.
fn Brigade.put_back(edit self, who: Size, id: BundleId) {
  proved require who < @workers.size and @workers[who].bundle == id
  claim @has_records_of(old self)

  // **Each operation once.** The seam keeps all the work that it has had.
  claim @floor.ledger.bundles[id].seam_work == (old self).seam_work_now(who)

  if @workers[who].activity != :walking { @interrupt(who, id) }
  if @has_machine(who) { @usage.machines[@workers[who].machine].operator = none }
  @workers[who].bundle = none
  @floor.put_back(id)
}
