import ./samples { failure, repair }

test "each change is reported at once, and retried until it's answered" {
  var monitor = Monitor()
  expect monitor.tick(0) == []
  monitor.see(5, failure(0))
  monitor.see(5, failure(1))
  expect monitor.tick(5) == [failure(0), failure(1)]
  for now in 6..25 { expect monitor.tick(now) == [] }
  expect monitor.tick(25) == [failure(0), failure(1)]
  expect monitor.hear(failure(0)) and not monitor.hear(failure(0))
  expect monitor.tick(45) == [failure(1)]
}

test "only a machine's latest change is retried, and a late answer doesn't stop that" {
  var monitor = Monitor()
  for now, change in [failure(0), repair(0), failure(0, 2)] {
    monitor.see(now, change)
    expect monitor.tick(now) == [change]
  }

  expect not monitor.hear(failure(0)) and not monitor.hear(repair(0))
  expect monitor.tick(100) == [failure(0, 2)]
}
