// Who has each machine, and what has been done on it.

import ./worker { Worker }

// A machine's use from time 0 to the present, including the work that's under way.
pub data MachineReport {
  // Who has it now. She may still be walking to it, or be taking over the bundle that's on it.
  operator: Size? = none,
  // The time that the timesheets count as sewing or repairing.
  working_ms: Int = 0,
  pieces_credited: Size = 0,
}

// An activity's time is only added when it ends.
pub data Usage { machines: List<MachineReport> }

pub fn Usage.new(machine_count: Size) -> Usage {
  Usage { machines: List.filled_by(machine_count, _ => MachineReport {}) }
}

// Adds the time that an operator has spent on her present activity.
pub fn Usage.add_time(edit self, worker: Worker, now_ms: Int) {
  if worker.is_working() {
    @machines[worker.machine].working_ms += now_ms - worker.since_ms
  }
}

// Returns the usage with the activities that are under way added to it.
pub fn Usage.so_far(self, workers: [Worker], now_ms: Int) -> Usage {
  var usage = copy self
  for worker in workers { usage.add_time(worker, now_ms) }
  usage
}
