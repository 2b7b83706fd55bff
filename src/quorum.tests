import ./helpers { series, service }

test "calls in parallel take as long as the slowest" {
  members = [
    Member { copies: 1, call: service([(1, 1), (5, 1)]) },
    Member { copies: 1, call: service([(3, 2), (9, 1)]) },
  ]

  both = Distribution.quorum(2, members)
  expect both.total == Nat.from_u64(6)
  expect both.answered == series([(3, 2), (5, 2), (9, 2)])
  expect both.first_calls == series([(0, 12)])
  expect Distribution.quorum(1, members).answered == series([(1, 3), (3, 2), (5, 1)])
}

test "a page of forty calls is fast only if they all are" {
  page = Distribution.quorum(40, [Member { copies: 40, call: service([(10, 99), (900, 1)]) }])
  expect page.total == Nat.from_u64(100).pow(40)
  expect page.answered.sum_through(899) == Nat.from_u64(99).pow(40)
  expect page.answered.sum() == page.total
}

test "a quorum fails as soon as it's out of reach" {
  replicas = [Member { copies: 3, call: service([(10, 2)], [(4, 1)]) }]
  expect Distribution.quorum(2, replicas).answered == series([(10, 20)])
  expect Distribution.quorum(2, replicas).failed == series([(4, 7)])
  expect Distribution.quorum(3, replicas).failed == series([(4, 19)])
}

test "a settled quorum sends nothing more" {
  two_steps = service([(5, 1)]).then(service([(1, 1)]))
  either = Distribution.quorum(1, [
    Member { copies: 1, call: service([(5, 3), (6, 1)]) },
    Member { copies: 1, call: two_steps },
  ])

  expect either.first_calls == series([(0, 8), (5, 1)])
}
