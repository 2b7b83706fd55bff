import ./helpers { series, service }

test "a backup rescues most slow calls" {
  call = service([(10, 9), (100, 1)]).with_backup(15)
  expect call.total == Nat.from_u64(100)
  expect call.answered == series([(10, 90), (25, 9), (100, 1)])
  expect call.first_calls == series([(0, 100)])
  expect call.backup_calls == series([(15, 10)])
}

test "an answer at the very moment of the backup stops it" {
  call = service([(10, 9), (100, 1)])
  expect call.with_backup(9).backup_calls == series([(9, 100)])
  expect call.with_backup(10).backup_calls == series([(10, 10)])
  expect call.with_backup(100).backup_calls == Series.empty()
}

test "an early failure isn't backed up, and a late one waits for its backup" {
  call = service([(10, 2)], [(3, 1), (8, 1)]).with_backup(5)
  expect call.backup_calls == series([(5, 12)])
  expect call.answered == series([(10, 8), (15, 2)])
  expect call.failed == series([(3, 4), (8, 1), (13, 1)])
}

test "no backup is sent once the deadline has come" {
  call = service([(100, 1)])
  expect call.with_deadline(20).with_backup(20).backup_calls == Series.empty()
  expect call.with_backup(20).with_deadline(20).backup_calls == Series.empty()
  expect call.with_backup(19).with_deadline(20).backup_calls == series([(19, 1)])
}

test "every call of a duplicated sequence is extra, until the original answers" {
  step = service([(10, 1)])
  expect step.then(step).with_backup(9).backup_calls == series([(9, 1), (19, 1)])
  expect step.then(step).with_backup(10).backup_calls == series([(10, 1)])
}
