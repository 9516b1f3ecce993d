test "the first check goes at once, and the next exactly an interval later" {
  interval = each(1us, 1500us, 50ms, 366 * 24h)
  start = Clock.monotonic()
  var pacer = Pacer(interval)
  expect pacer.is_ready(start) and pacer.delay(start) == 0s

  pacer.count_start(start)
  expect pacer.delay(start) == interval
  expect not pacer.is_ready(start + interval - 1us)
  expect pacer.is_ready(start + interval) and pacer.delay(start + interval) == 0s
}

test "a quiet spell doesn't earn a burst" {
  start = Clock.monotonic()
  var pacer = Pacer(50ms)
  pacer.count_start(start)
  pacer.count_start(start + 1h)
  expect not pacer.is_ready(start + 1h + 49ms)
}
