// Who has each machine, what has been done on it, and how long bundles have waited for one.

import ./plan { Operation }
import ./worker { Worker }

// A machine's use from time 0 to the present, including the work that's under way.
pub data MachineReport {
  // Who has it now. She may still be walking to it, or be taking over the bundle that's on it.
  operator: Size? = none,
  // The time that the timesheets count as sewing or repairing.
  working_ms: Int = 0,
  pieces_credited: Size = 0,
}

// An operation's record from time 0 to the present, including any wait that's under way.
pub data OperationReport {
  // The time that operators have waited here for a machine, with a bundle in hand, added up over
  // all of them. It's a float since a large crew's could overflow an Int, and is exact up to
  // 285,000 years.
  waiting_ms: F64 = 0.0,
}

// This is the only record of who has each machine. An activity's time is only added when it ends.
pub data Usage { machines: List<MachineReport>, operations: List<OperationReport> }

pub spec fn Usage.working_ms(self) -> Int { @machines.sum(report => report.working_ms) }

pub spec fn Usage.pieces_credited(self) -> Int { @machines.sum(report => report.pieces_credited) }

pub fn Usage.new(machine_count: Size, operation_count: Size) -> Usage {
  Usage {
    machines: List.filled_by(machine_count, _ => MachineReport {}),
    operations: List.filled(operation_count, OperationReport {}),
  }
}

// Returns whether an operator's bundle has the machine that she's at, or is walking to. It keeps it
// until its last piece is done, or until it's put back.
pub fn Usage.has_machine(self, who: Size, worker: Worker) -> Bool {
  @machines.get(worker.machine)?.operator == who
}

spec fn Usage.is_free(self, machine: Int) -> Bool {
  @machines.get(machine) is some(report) and report.operator is none
}

pub spec fn Usage.has_none_free(self, operation: Operation) -> Bool {
  not @is_free(operation.machine) and every spare in operation.spares { not @is_free(spare) }
}

// Returns an operation's own machine if it's free, or else the first of its spares that is.
pub fn Usage.first_free(self, operation: Operation) -> Size? {
  claim if result is some(machine) { operation.may_use(machine) and @is_free(machine) }
  claim if result is none { @has_none_free(operation) }

  if @machines[operation.machine].operator is none { return operation.machine }
  for spare in operation.spares {
    if @machines[spare].operator is none { return spare }
  }

  none
}

// Adds the time that an operator has spent on her present activity.
pub fn Usage.add_time(edit self, worker: Worker, now_ms: Int) {
  elapsed = now_ms - worker.since_ms
  if worker.is_working() {
    @machines[worker.machine].working_ms += elapsed
  } else if worker.activity == :waiting and worker.bundle is not none {
    @operations[worker.at].waiting_ms += F64(elapsed)
  }
}

// Returns the usage with the activities that are under way added to it.
pub fn Usage.so_far(self, workers: [Worker], now_ms: Int) -> Usage {
  claim result.working_ms() == @working_ms() + workers.sum(worker => worker.working_for(now_ms))
  claim result.pieces_credited() == @pieces_credited()
  claim result.machines.size == @machines.size
    and every machine, report in @machines { result.machines[machine].operator == report.operator }

  var usage = copy self
  for worker in workers { usage.add_time(worker, now_ms) }
  usage
}
