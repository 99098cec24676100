test "only the last count that's recorded at one moment lasts for any time" {
  var workload = Workload.new()
  for (now_ms, busy) in [(10, 3), (10, 1), (20, 0), (20, 2), (30, 0)] {
    workload.record(now_ms, busy)
  }

  expect workload.tally(each(0, 10), each(30, 40), 3) == Tally { total_ms: 60, waiting_ms: 30 }
}

test "a large crew can be judged over the whole of the clock" {
  var workload = Workload.new()
  workload.record(0, 250)
  expect workload.tally(Int.min_value(), Int.max_value(), 1000).waiting_share() == 0.75
}
