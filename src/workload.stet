// How many operators were busy at each moment, so that any period's waiting can be worked out
// later. An operator is busy whenever she isn't waiting, and the line is idle when nobody is busy.

import ./history { History, between_changes }

pub type Workload { busy: History = History.new() }

// How many were busy in the millisecond that begins at this time.
pub spec fn Workload.busy_at(self, ms: Int) -> Int { @busy.count_at(ms) }

pub spec fn Workload.ends_by(self, ms: Int) -> Bool { @busy.ends_by(ms) }

// The time in a period for which the line wasn't idle.
pub spec fn Workload.running_ms(self, from_ms: Int, to_ms: Int) -> Int {
  range_list(from_ms, to_ms).sum(ms => if @busy_at(ms) > 0 { 1 } else { 0 })
}

// The time in a period for which operators were busy, added up over all of them.
pub spec fn Workload.busy_ms(self, from_ms: Int, to_ms: Int) -> Int {
  range_list(from_ms, to_ms).sum(ms => @busy_at(ms))
}

// The operators' time in some period, added up over all of them. It leaves out the time when the
// line was idle. A long period of a large crew can overflow an Int.
pub data Tally { total_ms: i128 = 0, waiting_ms: i128 = 0 }

pub fn Workload.new() -> Workload { Workload {} }

// Notes how many are busy from now on.
pub fn Workload.record(edit self, now_ms: Int, busy: Size) {
  proved require @ends_by(now_ms)

  @busy.record(now_ms, busy)
}

// Adds up the time from one moment to just before another.
pub fn Workload.tally(self, from_ms: Int, to_ms: Int, operator_count: Size) -> Tally {
  claim result.total_ms == operator_count * @running_ms(from_ms, to_ms)
  claim result.waiting_ms == result.total_ms - @busy_ms(from_ms, to_ms)

  var tally = Tally {}, start_ms = from_ms
  var seen = @busy.changes.partition_point(change => change.at_ms <= from_ms)
  while start_ms < to_ms {
    invariant start_ms >= to_ms or @has_seen(seen, start_ms)

    // The tally is right for the period so far.
    invariant tally.total_ms == operator_count * @running_ms(from_ms, start_ms)
    invariant tally.waiting_ms == tally.total_ms - @busy_ms(from_ms, start_ms)

    end_ms = min(to_ms, @busy.changes.get(seen)?.at_ms else to_ms)
    busy = @busy.count_after(seen)

    // That many are busy all through the stretch, since it has no change inside it.
    prove every ms in start_ms..end_ms { @busy_at(ms) == busy } by {
      between_changes(@busy.changes, seen, ms)
    }

    proof steady_stretch(self, from_ms, start_ms, end_ms, busy)
    if busy > 0 {
      ms = i128(end_ms) - start_ms
      tally.total_ms += ms * operator_count
      tally.waiting_ms += ms * (operator_count - busy)
    }

    (start_ms, seen) = (end_ms, seen + 1)
  }

  tally
}

pub fn Tally.waiting_share(self) -> F64? {
  if @total_ms == 0 { none } else { F64(@waiting_ms) / F64(@total_ms) }
}

// Says that a time is no earlier than the first `count` changes, and no later than the rest.
spec fn Workload.has_seen(self, count: Int, ms: Int) -> Bool {
  0 <= count <= @busy.changes.size and every at, change in @busy.changes {
    if at < count { change.at_ms <= ms } else { ms <= change.at_ms }
  }
}

// What a stretch of time adds to a period, if the same number are busy all through it.
proof fn steady_stretch(workload: Workload, from_ms: Int, start_ms: Int, end_ms: Int, busy: Int) {
  require from_ms <= start_ms <= end_ms
  require every ms in start_ms..end_ms { workload.busy_at(ms) == busy }
  decreases end_ms - start_ms
  claim workload.busy_ms(from_ms, end_ms)
    == workload.busy_ms(from_ms, start_ms) + busy * (end_ms - start_ms)
  claim workload.running_ms(from_ms, end_ms)
    == workload.running_ms(from_ms, start_ms) + if busy > 0 { end_ms - start_ms } else { 0 }

  if start_ms < end_ms {
    steady_stretch(workload, from_ms, start_ms, end_ms - 1, busy)
  }
}

// The last count goes on until another is recorded.
pub proof fn stays_steady(workload: Workload, now_ms: Int, later_ms: Int) {
  require 0 <= now_ms <= later_ms and workload.ends_by(now_ms)
  claim workload.busy_at(later_ms) == workload.busy_at(now_ms)
  claim workload.busy_ms(0, later_ms)
    == workload.busy_ms(0, now_ms) + workload.busy_at(now_ms) * (later_ms - now_ms)

  steady_stretch(workload, 0, now_ms, later_ms, workload.busy_at(now_ms))
}
