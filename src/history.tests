test "a count that hasn't changed takes no memory" {
  var history = History.new()
  for now_ms, count in [0, 2, 2, 2, 1] { history.record(now_ms, count) }
  expect history.changes.size == 2
}

// The count is 3 from time 10, and 1 from time 20, where the 7 lasts for no time.
fn growth_between(from_ms: Int, to_ms: Int) -> Int {
  var history = History.new()
  for (now_ms, count) in [(10, 3), (20, 7), (20, 1)] { history.record(now_ms, count) }
  history.growth(from_ms, to_ms)
}

test growth_between {
  -5, 10 => 0
  10, 11 => 3
  11, 20 => 0
  20, 21 => -2
  0, 999 => 1
  21, 0  => 0
}
