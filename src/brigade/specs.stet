// The terms that the brigade's claims use. None of this runs. Where one works out what the code
// does, as `own_speed` does, the copy is deliberate, so that a slip in the code can't change both.

part of brigade

// Says that whoever waits with a bundle is at its operation, and that it has no machine there and
// none is free.
pub spec fn Brigade.wastes_no_machine(self) -> Bool {
  every who in 0..@workers.size { not @waits_needlessly(who) }
}

spec fn Brigade.waits_needlessly(self, who: Int) -> Bool {
  worker = @workers.get(who) else return false
  id = worker.bundle else return false
  operation = @floor.ledger.route.operations.get(worker.at) else return worker.activity == :waiting
  worker.activity == :waiting
    and (@usage.has_machine(Size(who), worker)
      or @floor.ledger.bundles.get(id)?.station() != worker.at
      or not @usage.has_none_free(operation))
}

// Says that nobody else has an operator's machine, or works on it.
spec fn Brigade.has_machine_alone(self, who: Size, machine: Size) -> Bool {
  every other, worker in @workers {
    if other != who and worker.machine == machine {
      not @usage.has_machine(other, worker) and worker.activity is not :sewing | :repairing
    }
  }
}

spec fn is_at_her_bundle(brigade: Brigade, who: Size, id: BundleId) -> Bool {
  bundles = brigade.floor.ledger.bundles
  who < brigade.workers.size
    and id < bundles.size
    and bundles[id].place == :held(who)
    and brigade.workers[who].at == bundles[id].station()
}

// Says that the workload has the present count of busy operators, and accounts for all the waiting
// on their timesheets.
pub spec fn Brigade.fits_timesheets(self) -> Bool {
  @workload.busy_at(@now_ms) == @busy_count()
    and @waited_ms() == @workers.size * @now_ms - @workload.busy_ms(0, @now_ms)
}

spec fn Brigade.busy_count(self) -> Int { @workers.count(worker => worker.activity != :waiting) }

spec fn Brigade.waited_ms(self) -> Int { @workers.sum(worker => worker.waited_by(@now_ms)) }

// Says that the piles' history has them empty before time 0, and as they stand from now on.
pub spec fn Brigade.fits_piles(self) -> Bool {
  every ms: Int {
    (ms >= 0 or @pile_history.count_at(ms) == 0)
      and (ms < @now_ms or @pile_history.count_at(ms) == pieces_in_piles(@floor.piles.counts))
  }
}

// Says that the record of the time before some earlier state is as it was then.
pub spec fn Brigade.extends(self, earlier: Brigade) -> Bool {
  @now_ms >= earlier.now_ms and @workers.size == earlier.workers.size and every ms: Int {
    if ms < earlier.now_ms {
      @workload.busy_at(ms) == earlier.workload.busy_at(ms)
        and @pile_history.count_at(ms) == earlier.pile_history.count_at(ms)
    }
  }
}

// Says that the clock, the credits and the timesheets are as in some earlier state, and that its
// handovers are all still there, with any others made at this very moment.
pub spec fn Brigade.has_records_of(self, earlier: Brigade) -> Bool {
  @now_ms == earlier.now_ms
    and @floor.ledger.credits == earlier.floor.ledger.credits
    and @workers.size == earlier.workers.size
    and (every who, worker in @workers { worker.has_times_of(earlier.workers[who], @now_ms) })
    and @handovers.size >= earlier.handovers.size
    and every at, handover in @handovers {
      if at < earlier.handovers.size {
        identical(handover, earlier.handovers[at])
      } else {
        handover.at_ms == @now_ms
      }
    }
}

// The work that an operator's piece had when she sat down to it, and what she has done since at her
// own speed.
spec fn Brigade.seam_work_now(self, who: Size) -> Int {
  worker = @workers.get(who) else return 0
  id = worker.bundle else return 0
  bundle = @floor.ledger.bundles.get(id) else return 0
  bundle.seam_work + worker.working_for(@now_ms) * own_speed(@floor.ledger, who, worker.at)
}

// The speed that an operator's own skill and credits give her.
spec fn own_speed(ledger: Ledger, who: Size, at: Size) -> Int {
  skill = ledger.crew.skill(who, at) else return 0
  pieces = ledger.credits.get(at)?.get(who) else return 0
  gap = 100 * (skill.best_speed_percent - skill.speed_percent)
  100 * skill.speed_percent + gap * pieces / max(1, pieces + skill.pieces_to_halfway)
}

spec fn just_covers(ms: Int, pace: Int, amount: Int) -> Bool {
  (ms - 1) * pace < amount <= ms * pace
}
