fn log_of(count: Int) -> StepLog {
  var log = StepLog.new()
  for n in 0..count { log.record(Side.all[n % 2], n * 500, 600) }

  log
}

test "steps are read in pages, after the last one seen" {
  log = log_of(5)
  expect log.after(0, 3).map(step => step.number) == [1, 2, 3]
  expect log.after(3, 3).map(step => step.number) == [4, 5]
  expect log.after(5, 3).is_empty() and log.after(99, 3).is_empty()
}

test "the numbers go on when old steps are forgotten" {
  log = log_of(max_kept + 10)
  expect log.after(0, 2).map(step => step.number) == [11, 12]
  expect log.after(max_kept + 9, 2).map(step => step.number) == [max_kept + 10]
}

test "symmetry compares a step with the other foot's step just before it" {
  var log = StepLog.new()
  log.record(:left, 0, 600)
  log.record(:right, 500, 400)
  log.record(:left, 1000, 100)
  log.record(:left, 1500, 500)   // the same foot again
  log.record(:right, 9000, 500)  // after a pause
  log.record(:left, 9500, 0)     // it didn't pass the other foot
  expect log.after(0, 9).map(step => step.symmetry) == [none, 200, -600, none, none, none]
}

test "a pause of over two seconds begins a new walk" {
  var log = StepLog.new()
  log.record(:left, 0, 600)
  log.record(:right, 2000, 400)
  log.record(:left, 4001, 600)
  expect log.after(0, 9).map(step => step.symmetry) == [none, 200, none]
}
