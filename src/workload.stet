// How many operators were busy at each moment, so that any period's waiting can be worked out
// later. An operator is busy whenever she isn't waiting, and the line is idle when nobody is busy.

// From this time until the next change, this many operators are busy.
data Change { at_ms: Int, busy: Size }

// Nobody is busy before the first change.
pub type Workload { changes: List<Change> = [] }

// The operators' time in some period, added up over all of them. It leaves out the time when the
// line was idle. A long period of a large crew can overflow an Int.
pub data Tally { total_ms: i128 = 0, waiting_ms: i128 = 0 }

pub fn Workload.new() -> Workload { Workload {} }

// Notes how many are busy from now on.
pub fn Workload.record(edit self, now_ms: Int, busy: Size) {
  if busy != @busy_after(@changes.size) { @changes.push(Change { at_ms: now_ms, busy }) }
}

// Adds up the time from one moment to just before another.
pub fn Workload.tally(self, from_ms: Int, to_ms: Int, operator_count: Size) -> Tally {
  var tally = Tally {}, start_ms = from_ms
  var seen = @changes.partition_point(change => change.at_ms <= from_ms)
  while start_ms < to_ms {
    end_ms = min(to_ms, @changes.get(seen)?.at_ms else to_ms)
    busy = @busy_after(seen)
    if busy > 0 {
      ms = i128(end_ms) - start_ms
      tally.total_ms += ms * operator_count
      tally.waiting_ms += ms * (operator_count - busy)
    }

    (start_ms, seen) = (end_ms, seen + 1)
  }

  tally
}

fn Workload.busy_after(self, change_count: Int) -> Size {
  if change_count == 0 { 0 } else { @changes[change_count - 1].busy }
}

pub fn Tally.waiting_share(self) -> F64? {
  if @total_ms == 0 { none } else { F64(@waiting_ms) / F64(@total_ms) }
}
