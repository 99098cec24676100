// What one operator is doing, and how she has spent her time.

import ./ledger { BundleId }

// `waiting` is for a machine, for a neighbor to arrive, or for any work that she can do.
pub type Activity = waiting | walking | taking_over | sewing | repairing

pub data Timesheet {
  waiting_ms: Int = 0,
  walking_ms: Int = 0,
  taking_over_ms: Int = 0,
  // This includes inspecting.
  sewing_ms: Int = 0,
  repairing_ms: Int = 0,
}

pub type Worker {
  // The operation that she's at, or is walking to.
  pub at: Size = 0,
  // The machine that she's at, or is walking to.
  pub machine: Size,
  // The bundle in her hands.
  pub bundle: BundleId? = none,
  pub readonly activity: Activity = :waiting,
  pub readonly since_ms: Int = 0,
  // When her activity will end. A wait has no set end.
  pub readonly until_ms: Int? = none,
  earlier: Timesheet = Timesheet {},
}
  claim (@activity == :waiting) == (@until_ms is none)

pub spec fn Worker.waited_by(self, now_ms: Int) -> Int {
  @earlier.waiting_ms + if @activity == :waiting { now_ms - @since_ms } else { 0 }
}

// The time that she spent sewing or repairing before her present activity.
pub spec fn Worker.worked_earlier(self) -> Int { @earlier.sewing_ms + @earlier.repairing_ms }

pub spec fn Worker.working_for(self, now_ms: Int) -> Int {
  if @activity is :sewing | :repairing { now_ms - @since_ms } else { 0 }
}

spec fn time_in(sheet: Timesheet, activity: Activity) -> Int {
  match activity {
    :waiting => sheet.waiting_ms
    :walking => sheet.walking_ms
    :taking_over => sheet.taking_over_ms
    :sewing => sheet.sewing_ms
    :repairing => sheet.repairing_ms
  }
}

spec fn Worker.time_on(self, activity: Activity, now_ms: Int) -> Int {
  time_in(@earlier, activity) + if @activity == activity { now_ms - @since_ms } else { 0 }
}

// Says that two timesheets would read the same at this time.
pub spec fn Worker.has_times_of(self, other: Worker, now_ms: Int) -> Bool {
  every activity: Activity {
    @time_on(activity, now_ms) == other.time_on(activity, now_ms)
  }
}

pub fn Worker.new(machine: Size) -> Worker { Worker { machine } }

pub fn Worker.is_at(self, operation: Size, machine: Size) -> Bool {
  @at == operation and @machine == machine
}

pub fn Worker.is_working(self) -> Bool { @activity is :sewing | :repairing }

// Starts an activity. One that takes no time is over at once.
pub fn Worker.begin(edit self, activity: Activity, now_ms: Int, lasting_ms: Int) {
  proved require activity != :waiting

  @stop(now_ms)
  if lasting_ms > 0 { (@activity, @until_ms) = (activity, now_ms + lasting_ms) }
}

pub fn Worker.stop(edit self, now_ms: Int) {
  if now_ms != @since_ms { @earlier = @timesheet(now_ms) }
  (@activity, @since_ms, @until_ms) = (:waiting, now_ms, none)
}

pub fn Worker.timesheet(self, now_ms: Int) -> Timesheet {
  claim every activity: Activity { time_in(result, activity) == @time_on(activity, now_ms) }

  var sheet = @earlier
  elapsed = now_ms - @since_ms
  match @activity {
    :waiting => sheet.waiting_ms += elapsed
    :walking => sheet.walking_ms += elapsed
    :taking_over => sheet.taking_over_ms += elapsed
    :sewing => sheet.sewing_ms += elapsed
    :repairing => sheet.repairing_ms += elapsed
  }

  sheet
}

// While nobody changes what she's doing, the timesheets gain the time of all those who wait.
pub proof fn time_passes(workers: [Worker], from_ms: Int, to_ms: Int) {
  claim workers.sum(worker => worker.waited_by(to_ms))
    == workers.sum(worker => worker.waited_by(from_ms))
      + (to_ms - from_ms) * (workers.size - workers.count(worker => worker.activity != :waiting))

  if workers.size > 0 { time_passes(workers[..workers.size - 1], from_ms, to_ms) }
}
