// The claims cover the advice, but not the sentence that gives it. This reads each sentence as a
// user would, and asks the model whether it's true.
import random
import ./helpers { call_of, goal_of }
import ./model { Group, Sample, Tree, coin, never_ms }

// Returns true if the advice was to send no backup, though one would have cut the failures.
fn expect_true_verdict(tree: Tree, percentile: Int, allowance: Int) -> Bool {
  goal = goal_of("{percentile}", "{allowance}")
  said = verdict(analysis.of(call_of(tree), goal)) else return false

  // Nothing that these tests back up takes as long as 22 ms.
  plain = model.score(tree, none, percentile, allowance)
  allowed = List
    .filled_by(22, delay => model.score(tree, delay, percentile, allowance))
    .filter(one => one.is_allowed)
  start = "Within {allowance}% extra traffic, no delay"

  if said.starts_with("Nothing can be recommended") {
    expect not plain.is_allowed and allowed.is_empty()
    expect said.contains("retries") == model.plan_text(tree).contains("retry")
    return false
  }

  chosen = if said.starts_with("Send no auto backup.") {
    plain
  } else {
    allowed.first_where(one => said.starts_with("Send the backup after {one.delay else 0} ms"))
      else panic("not an allowed delay: {said}")
  }

  if chosen.time == never_ms {
    expect said.ends_with(
      ". Within {allowance}% extra traffic, p{percentile} is never for every delay, "
        + "so the failure odds decide, and then p{percentile} of answered."
    )

    expect allowed.all(one => one.time == never_ms and one.failure >= chosen.failure)
    expect allowed.all(
      one => one.failure > chosen.failure or one.answered_time >= chosen.answered_time
    )
    return false
  }

  if chosen.delay is none {
    expect said.contains("{start} lowers p{percentile}, and ")
    expect allowed.all(one => one.time >= plain.time)
    expect said.ends_with("none lowers the failure odds without raising p{percentile}.")
    expect allowed.all(one => one.failure >= plain.failure or one.time > plain.time)
    return allowed.any(one => one.failure < plain.failure)
  }

  expect said.ends_with("{start} does more for p{percentile}.")
  expect allowed.all(one => one.time >= chosen.time)
  false
}

test "the verdict on a random tree is true" {
  for seed in 0..500 {
    var rng = random.new(u64(seed))
    tree = model.random_tree(edit rng, 2 + seed % 4)
    _ = expect_true_verdict(tree, 1 + rng.below(100), [0, 30, 80, 400][rng.below(4)])
  }
}

fn both(a: Tree, b: Tree) -> Group { Group { trees: [(1, a), (1, b)] } }

// Small random trees don't do this. A short delay here costs the quick route some answers, by
// meeting a failure before the outer backup is due, and saves more of them on the slow route.
test "the verdict is true where a delay trades the percentile for fewer failures" {
  var trades = 0
  for seed in 0..40 {
    var rng = random.new(u64(seed))
    lookup = Tree.backup(none, coin(1 + rng.below(3), 12 + rng.below(9)))
    quick = Tree.backup(5 + rng.below(4), :sequence(both(lookup, coin(1, 1, false))))
    login = Tree.backup(none, coin(1, 2 + rng.below(3), false))
    slow = Tree.sequence(both(login, :service([Sample { ms: 30, is_answered: true }])))
    tree = Tree.quorum(1, both(quick, slow))
    if expect_true_verdict(tree, 55 + rng.below(10), [50, 400][rng.below(2)]) { trades += 1 }
  }

  expect trades > 0
}
