test "a few long waits can add up to more than an Int holds" {
  var worker = Worker.new(0)
  worker.bundle = 0
  usage = Usage.new(1, 1).so_far(List.filled(4, worker), 1 << 62)
  expect usage.operations[0].waiting_ms == 4.0 * F64(1 << 62)
}
