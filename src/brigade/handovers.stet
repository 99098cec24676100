// One operator taking over another's bundle.

part of brigade

// Takes a bundle just as it is, even in the middle of a seam. Returns false if its holder is still
// on her way to the machine, or is herself still taking it over.
fn Brigade.take_over(edit self, who: Size, holder: Size) -> Bool {
  proved require holder < who < @workers.size and @workers[who].bundle is none
  claim @has_records_of(old self)

  // **Each operation once.** The seam keeps all the work that it has had. A takeover that's refused
  // changes nothing.
  spec was = old @workers[holder]
  claim if result {
    was.bundle is some(id)
      and @workers[who].bundle == id
      and @workers[holder].bundle is none
      and @has_machine(who) == (old self).has_machine(holder)
      and @workers[who].machine == was.machine
      and @floor.ledger.bundles[id].seam_work == (old self).seam_work_now(holder)
  } else {
    identical(self, old self)
  }

  giver = @workers[holder]
  id = giver.bundle else panic("an opening's holder has a bundle")
  if not @workers[who].is_at(giver.at, giver.machine) { return false }
  if giver.activity is :walking | :taking_over { return false }

  @interrupt(holder, id)
  @record_handover(holder, who, id)
  if @has_machine(holder) { @usage.machines[@workers[holder].machine].operator = who }
  @floor.hand_over(id, who)
  (@workers[holder].bundle, @workers[who].bundle) = (none, id)
  @workers[who].begin(:taking_over, @now_ms, @handover_ms)
  true
}

fn Brigade.record_handover(edit self, giver: Size, taker: Size, id: BundleId) {
  bundle = @floor.ledger.bundles[id]
  pieces_done = F64(bundle.done) + F64(bundle.seam_work) / F64(@work_per_piece(bundle))
  waiting_ms = @workers.sum(worker => F64(worker.timesheet(@now_ms).waiting_ms))
  @handovers.push(Handover {
    at_ms: @now_ms,
    giver,
    taker,
    bundle: id,
    operation: bundle.station(),
    is_repair: bundle.needs_repair(),
    pieces: bundle.pieces.size,
    pieces_done: bundle.done,
    point: @scale.point(bundle.station(), pieces_done / F64(bundle.pieces.size)),
    mean_waiting_ms: waiting_ms / F64(@workers.size),
  })
}
