import ./helpers { series, service }

test "a retry follows each failure, until the tries run out" {
  call = service([(10, 2)], [(3, 1)]).with_retries(Retries { most: 2 })
  expect call.total == Nat.from_u64(27)
  expect call.answered == series([(10, 18), (13, 6), (16, 2)])
  expect call.failed == series([(9, 1)])
  expect call.first_calls == series([(0, 27)])
  expect call.retry_calls == series([(3, 9), (6, 3)])
}

test "a wait starts at a failure, and may double each time" {
  broken = service([], [(1, 1)])
  steady = broken.with_retries(Retries { most: 3, first_wait: 10 })
  expect steady.retry_calls.times() == [11, 22, 33] and steady.failed.times() == [34]

  doubling = broken.with_retries(Retries { most: 3, first_wait: 10, is_doubling: true })
  expect doubling.retry_calls.times() == [11, 32, 73] and doubling.failed.times() == [74]
}

test "a deadline inside is for each try" {
  call = service([(5, 1), (90, 1)]).with_deadline(20).with_retries(Retries { most: 1 })
  expect call.answered == series([(5, 2), (25, 1)])
  expect call.failed == series([(40, 1)])
}

test "a deadline outside fails at its own time, and stops a retry that's due then" {
  call = service([], [(5, 1)]).with_retries(Retries { most: 1, first_wait: 10 })
  limit = each(6, 15, 16)
  expect call.with_deadline(limit).failed == series([(limit, 1)])
  expect call.with_deadline(limit).retry_calls.times() == if limit == 16 { [15] } else { [] }
}

test "a call that's waiting to retry is backed up, and its duplicate's retries are backup calls" {
  call = service([], [(1, 1)]).with_retries(Retries { most: 1, first_wait: 3 }).with_backup(2)
  expect call.first_calls == series([(0, 1)])
  expect call.backup_calls == series([(2, 1), (6, 1)])
  expect call.retry_calls == series([(4, 1)])
}

test "a later try's backups are backup calls, and its own retries are retry calls" {
  once = Retries { most: 1 }
  backed_up = service([], [(5, 1)]).with_backup(2).with_retries(once)
  expect backed_up.backup_calls == series([(2, 1), (9, 1)])
  expect backed_up.retry_calls == series([(7, 1)])

  nested = service([], [(5, 1)]).with_retries(once).with_retries(once)
  expect nested.first_calls == series([(0, 1)])
  expect nested.retry_calls == series([(5, 1), (10, 1), (15, 1)])
}

test "a wait that's too long to count is refused only if it's reached" {
  longest = Retries { most: 20, first_wait: 1 << 56, is_doubling: true }
  flaky = service([(1, 1)], [(1, 1)])
  expect flaky.with_retries(longest) fails series.TooLong {}
  expect flaky.with_retries(longest, 50).with_deadline(50).failed == series([(50, 1 << 20)])
  expect service([(1, 1)]).with_retries(longest).answered == series([(1, 1)])
}
