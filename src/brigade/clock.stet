// The clock, which jumps from the end of one activity to the next, in whole milliseconds.

part of brigade

pub fn Brigade.run_until(edit self, end_ms: Int) {
  require end_ms >= @now_ms

  while @next_event_ms() is some(moment) and moment <= end_ms { @step_to(moment) }
  @advance_clock(end_ms)
}

// Runs until everyone is waiting, which only a new cut can change.
pub fn Brigade.run_until_idle(edit self) {
  while @next_event_ms() is some(moment) { @step_to(moment) }
}

pub fn Brigade.next_event_ms(self) -> Int? {
  claim (result is none) == @workers.all(worker => worker.activity == :waiting)
  claim if result is some(moment) { @now_ms <= moment and @has_nothing_due_before(moment) }

  var earliest: Int? = none
  for worker in @workers {
    if worker.until_ms is some(until) { earliest = min(until, earliest else until) }
  }

  earliest
}

// Every activity that's due ends before anyone moves, so a piece that's finished just as a neighbor
// arrives belongs to the operator who sewed it.
fn Brigade.step_to(edit self, moment: Int) {
  proved require @now_ms <= moment and @has_nothing_due_before(moment)
  claim @now_ms == moment and @extends(old self)
  claim if (old self).fits_timesheets() { @fits_timesheets() }
  claim if (old self).fits_piles() { @fits_piles() }
  claim if (old self).wastes_no_machine() { @wastes_no_machine() }

  @advance_clock(moment)
  spec before = self
  bundle_count = @floor.ledger.bundles.size
  var is_anyone_free = false
  for who in reverse 0..@workers.size {
    // The workload only learns who is busy once the moves are made.
    invariant @now_ms == moment and identical(@workload, before.workload)
    invariant @workers.size == before.workers.size and @waited_ms() == before.waited_ms()
    invariant is_anyone_free or @busy_count() == before.busy_count()
    invariant is_anyone_free
      or @floor.ledger.bundles.size > bundle_count
      or @floor.piles.counts == before.floor.piles.counts
    invariant if before.wastes_no_machine() { is_anyone_free or @wastes_no_machine() }

    if @workers[who].until_ms != moment { continue }
    @end_activity(who)
    if @workers[who].activity == :waiting { is_anyone_free = true }
  }

  // Most steps only go on to a bundle's next piece, which gives nobody anything new to do. One that
  // sends a piece back makes a new bundle.
  if is_anyone_free or @floor.ledger.bundles.size > bundle_count { @make_moves() }
}

fn Brigade.advance_clock(edit self, moment: Int) {
  proved require @now_ms <= moment and @has_nothing_due_before(moment)
  claim if (old self).fits_timesheets() { @fits_timesheets() }

  proof time_passes(@workers, @now_ms, moment)
  proof stays_steady(@workload, @now_ms, moment)
  @now_ms = moment
}

spec fn Brigade.has_nothing_due_before(self, moment: Int) -> Bool {
  every worker in @workers { (worker.until_ms else moment) >= moment }
}
