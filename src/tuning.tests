import random
import ./helpers { call_of, goal_of }
import ./model { Group, Policy, Sample, Tree, coin, never_ms }
import ./plan

fn advice(request: Str, goal: Goal) -> Text {
  call = plan.parse("service db \{ 10ms: 90, 40ms: 7, 900ms: 3 } request {request}").request
  best = recommend(call, goal) else return "nothing fits"
  if best.delay is some(delay) { "{delay}ms" } else { "no backup" }
}

test "the allowance may be met exactly, but not exceeded" {
  expect advice("backup auto db", goal_of("99", "100")) == "0ms"
  expect advice("backup auto db", goal_of("99", "10")) == "10ms"
  expect advice("backup auto db", goal_of("99", "9.9999999999999999999")) == "40ms"
  expect advice("backup auto db", goal_of("99", "3")) == "40ms"
  expect advice("backup auto db", goal_of("99", each("2.9", "0"))) == "no backup"
}

test "a backup that doesn't help isn't recommended" {
  expect advice("backup auto db", goal_of(each("50", "100"), "100")) == "no backup"
}

test "when the percentile is out of reach, the failure odds decide" {
  expect advice("deadline 55ms backup auto db", goal_of("100", "3")) == "40ms"
}

test "faster answers don't win at the cost of more failures" {
  // With no backup, the answers are all quick only because the slow ones time out.
  call =
    plan.parse(`service a { 10ms: 90, 900ms: 10 } request deadline 500ms backup auto a`).request
  goal = goal_of("99.9", "10")
  expect measures.answered_percentile(call.distribution(none), goal.percentile.share) == 10
  expect measures.answered_percentile(call.distribution(10), goal.percentile.share) == 20
  expect recommend(call, goal)?.delay == 10
}

test "fixed backups count toward the allowance" {
  request = `sequence { backup 10ms db, backup auto db }`
  expect advice(request, goal_of("99", "10")) == "10ms"
  expect advice(request, goal_of("99", "6.5")) == "40ms"
  expect advice(request, goal_of("99", "5")) == "no backup"
  expect advice(request, goal_of("99", "4.9")) == "nothing fits"
}

test "delays are multiples of the step" {
  expect advice("backup auto db", goal_of("99", "5", step: 25)) == "50ms"
}

// Checks the recommendation against the model's best, and returns its delay.
// Nothing that the tree backs up may take as long as `longest` ms.
fn checked_delay(tree: Tree, percentile: Int, allowance: Int, longest: Int = 45) -> Size? {
  choices: List<Int?> = List.filled_by(longest + 1, at => if at == 0 { none } else { at - 1 })
  scores = choices.map(delay => model.score(tree, delay, percentile, allowance))
  allowed = scores.filter(score => score.is_allowed)
  best = allowed.min_by(score => {
    answered_time = if score.time == never_ms { score.answered_time } else { 0 }
    (score.time, score.failure, answered_time, score.delay is not none, score.traffic)
  })

  call = call_of(tree).prepared()
  actual = recommend(call, goal_of("{percentile}", "{allowance}"))
  expect (actual is none) == (best is none)
  expect actual?.delay == best?.delay
  actual?.delay
}

test "the recommendation is the best of all delays, each played out by the model" {
  set_time_limit(120s)
  var recommended = 0
  for seed in 0..3_000 {
    var rng = random.new(u64(seed))
    tree = model.random_tree(edit rng, 2 + seed % 5)
    percentile = [30, 50, 75, 90, 100][rng.below(5)]
    allowance = [0, 10, 30, 50, 80, 400][rng.below(6)]
    if checked_delay(tree, percentile, allowance) is not none { recommended += 1 }
  }

  expect recommended > 100
}

// No backup can rescue a request whose first step fails, so many delays tie on the failure odds.
test "the recommendation is the best of all delays when half of the requests fail at once" {
  set_time_limit(120s)
  var recommended = 0
  for seed in 0..1_000 {
    var rng = random.new(u64(seed))
    rest = model.random_tree(edit rng, 2 + seed % 4)
    tree = Tree.sequence(Group { trees: [(1, coin(1, 1, false)), (1, rest)] })
    percentile = [40, 51, 60, 75, 90][rng.below(5)]
    allowance = [10, 30, 400][rng.below(3)]
    if checked_delay(tree, percentile, allowance) is not none { recommended += 1 }
  }

  expect recommended > 50
}

test "inside another backup, a longer delay can win after a shorter one has done harm" {
  // A faster first step meets the second step's failure before the outer backup is due.
  steps = Tree.sequence(Group { trees: [(1, :backup(none, coin(2, 20))), (1, coin(1, 1, false))] })
  tree = Tree.quorum(2, Group { trees: [(1, :backup(6, steps)), (1, :backup(none, coin(8, 40)))] })
  call = call_of(tree)
  expect compare_help(call.distribution(0), call.distribution(none), goal_of("45", "400")) > 0
  expect checked_delay(tree, 45, 400) is not none
}

test "the recommendation is the best of all delays, with a backup inside or around a retry" {
  set_time_limit(120s)
  var recommended = 0, only_with_backup = 0
  for seed in 0..600 {
    var rng = random.new(u64(seed))
    policy = Policy { retries: 1, wait: rng.below(4) }
    call = model.random_tree(edit rng, 1)
    tree: Tree = match seed % 3 {
      0 => :retry(policy, :backup(none, call))
      1 => :backup(none, :retry(policy, call))
      else => :retry(policy, :deadline(10, :sequence(Group {
        trees: [(4, :service([Sample { ms: 1, is_answered: true }])), (1, :backup(none, call))],
      })))
    }

    (percentile, allowance) = (1 + rng.below(100), rng.below([50, 400][rng.below(2)]))
    if checked_delay(tree, percentile, allowance) is none { continue }
    recommended += 1
    if not model.score(tree, none, percentile, allowance).is_allowed { only_with_backup += 1 }
  }

  expect recommended > 50 and only_with_backup > 0
}

test "inside a retry, a longer delay can win after a shorter one has done harm" {
  // A backup at 1 ms makes the quick failure wait for it, and one at 2 ms doesn't.
  flaky = Tree.service([
    Sample { ms: 2, is_answered: false },
    Sample { ms: 3, is_answered: true },
    Sample { ms: 10, is_answered: false },
    Sample { ms: 20, is_answered: true },
  ])

  tree = Tree.retry(Policy { retries: 2 }, :backup(none, flaky))
  call = call_of(tree)
  expect compare_help(call.distribution(1), call.distribution(0), goal_of("49", "400")) > 0
  expect checked_delay(tree, 49, 400) == 2
}

test "the search goes on past its first batch of delays" {
  expect checked_delay(
    :backup(none, :service([
      Sample { ms: 1, is_answered: true },
      Sample { ms: each(15, 16, 17, 33), is_answered: true },
      Sample { ms: 44, is_answered: true },
    ])),
    75,
    34,
  ) is not none
}

test "the recommendation is the best of all delays, when whole ranges of them are ruled out" {
  set_time_limit(120s)
  var far = 0
  for seed in 0..500 {
    var rng = random.new(u64(seed))
    slow = model.stretched(model.random_tree(edit rng, 1), 9 + rng.below(12))
    other = model.stretched(model.random_tree(edit rng, 1), 1 + rng.below(20))
    tuned = Tree.backup(none, slow)
    var pair: List<(Int, Tree)> = [(1, tuned), (1, other)]
    rng.shuffle(edit pair)
    inner: Tree = match seed % 4 {
      0 => :sequence(Group { trees: pair })
      1 => :quorum(1 + rng.below(2), Group { trees: pair })
      2 => :retry(Policy { retries: 1, wait: rng.below(20) }, tuned)
      else => :backup(none, :sequence(Group { trees: [(1, coin(1, 2 + rng.below(9))), (1, slow)] }))
    }

    tree: Tree = if rng.below(3) == 0 { :deadline(60 + rng.below(140), inner) } else { inner }
    delay = checked_delay(tree, 50 + rng.below(50), 15 + rng.below(60), longest: 151)
    if (delay else 0) > 2 * batch_size { far += 1 }
  }

  expect far > 20
}

// Only delays up to 41 ms can matter, but the search looks ahead to 63 ms, where times overflow.
test "a delay that can't be worked out is no reason to refuse, if it couldn't have won" {
  call = plan.parse("service a \{ 40ms: 9, {(1 << 56) - 50}ms: 1 } request backup auto a").request
  expect recommend(call, goal_of("99", "10"))?.delay == 40
}

test "a time that gets too long during the search is refused, and not skipped" {
  request = each("backup auto a", `sequence { a, backup auto a }`)
  call = plan.parse("service a \{ 1ms: 9, {1 << 56}ms: 1 } request {request}").request
  expect recommend(call, goal_of("99", "100")) fails TooLong {}
}
