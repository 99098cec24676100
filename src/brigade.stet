// The operators at work. Each carries her work forward until she finishes it, is relieved of it or
// isn't trained for what comes next, and then walks back for more. This file has the state and the
// rules that it always keeps, and the parts in brigade/ change it. choice.stet decides where an
// operator goes next.

part brigade/clock
part brigade/moves
part brigade/sewing
part brigade/handovers
part brigade/take_offs
part brigade/specs

import ./balance { Handover, WorkScale }
import ./choice { choose_onward, choose_opening, machine_for }
import ./crew { BadTakeOff, Crew, speed_after, speed_per_percent }
import ./floor { BadCut, Floor }
import ./history { History }
import ./ledger { Bundle, BundleId, Fault, Label, Ledger }
import ./piles { pieces_in_piles }
import ./plan { BadPlan, Plan, WalkingSpeed }
import ./quality { Quality }
import ./route { Route }
import ./usage { Usage }
import ./worker { Activity, Worker, time_passes }
import ./workload { Workload, stays_steady }

pub type Brigade {
  pub readonly floor: Floor,
  pub readonly quality: Quality,
  pub readonly workers: List<Worker>,
  pub readonly now_ms: Int = 0,
  pub readonly handovers: List<Handover> = [],
  pub readonly workload: Workload = Workload.new(),
  // The pieces in all the piles, once each moment's moves have been made.
  pub readonly pile_history: History = History.new(),
  pub readonly usage: Usage,
  // Who has looked for work and found none. Only a bundle's arrival at one of her operations can
  // change that, since a takeover moves work later in the chain. So she doesn't look until then.
  is_out_of_work: List<Bool>,
  scale: WorkScale,
  walking_cm_per_second: WalkingSpeed,
  handover_ms: Int,
  repair_percent: Int,
}
  // **Trained hands only.** She has the bundle that the ledger says, and the ledger's own claim
  // says that she's trained for the operation which it has reached.
  claim every who, worker in @workers {
    if worker.bundle is some(id) { @floor.ledger.bundles.get(id)?.place == :held(who) }
  }
  // The ledger has no other bundle in anyone's hands.
  claim every id, bundle in @floor.ledger.bundles {
    if bundle.place is :held(who) { @workers.get(who)?.bundle == id }
  }
  // Whoever has a machine is at it or on her way, with a bundle that has reached her operation, and
  // that operation may use it.
  claim every machine, report in @usage.machines {
    if report.operator is some(who) {
      @workers.get(who) is some(worker)
        and worker.machine == machine
        and worker.bundle is some(id)
        and @floor.ledger.bundles.get(id)?.station() == worker.at
        and @floor.ledger.route.operations.get(worker.at) is some(operation)
        and operation.may_use(machine)
    }
  }
  claim every who, worker in @workers {
    if worker.activity is :sewing | :repairing { @usage.has_machine(who, worker) }
  }
  // **No two bundles ever have the same machine,** so two people never use one at once.
  claim every who, worker in @workers {
    if @usage.has_machine(who, worker) { @has_machine_alone(who, worker.machine) }
  }
  // **The machines agree with the operators,** on the work that has ended and on the credits.
  claim @usage.working_ms() == @workers.sum(worker => worker.worked_earlier())
  claim @usage.pieces_credited() == @floor.ledger.total_credits()
  // Nothing is overdue, and nothing is recorded ahead of the clock.
  claim every worker in @workers { (worker.until_ms else @now_ms) >= @now_ms }
  claim @now_ms >= 0 and @workload.ends_by(@now_ms) and @pile_history.ends_by(@now_ms)
  // Only the clock's running adds to the waiting on the timesheets.
  claim every method except [run_until, run_until_idle, step_to, advance_clock] {
    @now_ms == old @now_ms
      and @workers.size == old @workers.size
      and @waited_ms() == (old self).waited_ms()
  }
  // The histories keep in step with the timesheets and the piles, and their past stays as it was.
  claim every pub method {
    if (old self).fits_timesheets() { @fits_timesheets() }
  }
  claim every pub method {
    if (old self).fits_piles() { @fits_piles() }
  }
  claim every pub method { @extends(old self) }
  claim every pub method {
    if (old self).wastes_no_machine() { @wastes_no_machine() }
  }

pub fn Brigade.new(plan: Plan) -> Brigade fails BadPlan {
  claim if succeeds {
    result.fits_timesheets() and result.fits_piles() and result.wastes_no_machine()
  }

  route = Route.new(plan.operations, plan.machines)
  crew = Crew.new(plan.operators, route.end())
  first_machine = route.own_machine(0)
  Brigade {
    scale: WorkScale.new(route),
    floor: Floor.new(Ledger.new(route, crew)),
    quality: Quality.new(plan.seed),
    // `List.filled` would read a Worker's padding, which a host's Valgrind reports.
    workers: List.filled_by(plan.operators.size, _ => Worker.new(first_machine)),
    is_out_of_work: List.filled(plan.operators.size, false),
    usage: Usage.new(plan.machines.size, plan.operations.size),
    walking_cm_per_second: plan.walking_cm_per_second,
    handover_ms: plan.handover_ms,
    repair_percent: plan.repair_percent,
  }
}

pub fn Brigade.cut(edit self, label: Label, count: Int) fails BadCut {
  @floor.cut(label, count)
  @make_moves()
}
