import ./helpers { series, service }

test "a histogram's counts become odds, and it takes one call" {
  call = service([(10, 6), (5, 2), (10, 1)], [(7, 1)])
  expect call.total == Nat.from_u64(10)
  expect call.answered == series([(5, 2), (10, 7)])
  expect call.failed == series([(7, 1)])
  expect call.first_calls == series([(0, 10)])
}

expect Distribution.from_histogram([]) is none
expect Distribution.from_histogram([Bucket { ms: 1, count: Nat.zero() }]) is none

test "late outcomes fail at the deadline, and an answer on the deadline is in time" {
  call = service([(10, 5), (20, 2), (21, 1)], [(3, 1), (90, 1)]).with_deadline(20)
  expect call.total == Nat.from_u64(10)
  expect call.answered == series([(10, 5), (20, 2)])
  expect call.failed == series([(3, 1), (20, 2)])
}

test "a sequence adds times, and stops at its first failure" {
  both = service([(10, 3)], [(4, 1)]).then(service([(1, 1), (2, 1)], [(5, 1)]))
  expect both.total == Nat.from_u64(12)
  expect both.answered == series([(11, 3), (12, 3)])
  expect both.failed == series([(4, 3), (15, 3)])
  expect both.first_calls == series([(0, 12), (10, 9)])
}

test "a step that would start on the deadline isn't sent" {
  both = service([(9, 1), (10, 1)]).then(service([(1, 1)])).with_deadline(10)
  expect both.answered == series([(10, 1)])
  expect both.first_calls == series([(0, 2), (9, 1)])
}
