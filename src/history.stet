// What some count was at each moment, so that any period can be judged later.

// From this time until the next change, the count is this.
pub data Change { at_ms: Int, count: Size }

// The count is 0 before the first change.
pub type History { pub readonly changes: List<Change> = [] }
  claim every later, change in @changes {
    every earlier in 0..later { @changes[earlier].at_ms <= change.at_ms }
  }

spec fn count_in(changes: [Change], ms: Int) -> Int {
  last = changes.last() else return 0
  if last.at_ms <= ms { last.count } else { count_in(changes[..changes.size - 1], ms) }
}

// The count in the millisecond that begins at this time.
pub spec fn History.count_at(self, ms: Int) -> Int { count_in(@changes, ms) }

pub spec fn History.ends_by(self, ms: Int) -> Bool {
  every change in @changes { change.at_ms <= ms }
}

pub fn History.new() -> History { History {} }

// Notes what the count is from now on.
pub fn History.record(edit self, now_ms: Int, count: Size) {
  proved require @ends_by(now_ms)
  claim @ends_by(now_ms)
  claim every ms: Int {
    @count_at(ms) == if ms < now_ms { (old self).count_at(ms) } else { count }
  }

  if count != @count_after(@changes.size) { @changes.push(Change { at_ms: now_ms, count }) }
}

// Returns how much the count grew from just before one time to just before a later one.
pub fn History.growth(self, from_ms: Int, to_ms: Int) -> Int {
  claim result == if from_ms < to_ms { @count_at(to_ms - 1) - @count_at(from_ms - 1) } else { 0 }

  if from_ms < to_ms { @count_before(to_ms) - @count_before(from_ms) } else { 0 }
}

fn History.count_before(self, ms: Int) -> Size {
  claim result == @count_at(ms - 1)

  seen = @changes.partition_point(change => change.at_ms < ms)
  @count_after(seen)
}

pub fn History.count_after(self, change_count: Int) -> Size {
  if change_count == 0 { 0 } else { @changes[change_count - 1].count }
}

// A time has the count of the last change that it's no earlier than.
pub proof fn between_changes(changes: [Change], seen: Int, ms: Int) {
  require 0 <= seen <= changes.size
  require every at, change in changes { (change.at_ms <= ms) == (at < seen) }
  claim count_in(changes, ms) == if seen == 0 { 0 } else { changes[seen - 1].count }

  if seen < changes.size { between_changes(changes[..changes.size - 1], seen, ms) }
}
