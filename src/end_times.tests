import random
import ./helpers { call_of }
import ./model { Group, Policy, Tree }
import ./plan

fn model_times(tree: Tree, delay: Int?, is_answered: Bool) -> Times {
  runs = model.runs(tree, delay)
  Times.of(runs.filter(run => run.is_answered == is_answered).map(run => run.end))
}

test "the end times are those of every run, played out" {
  for seed in 0..3_000 {
    var rng = random.new(u64(seed))
    tree = model.random_tree(edit rng, 1 + seed % 7)
    delay: Size? = if seed % 5 == 0 { none } else { rng.below(8) }
    spans_to_keep = [0, 3, 1_000][rng.below(3)]
    counter = Counter { auto_delay: delay, most: max_end_times, unit: 1, spans_to_keep }
    ends = counter.ends_of(call_of(tree), last_ms)
    expect ends.answered == model_times(tree, delay, true)
    expect ends.failed == model_times(tree, delay, false)
  }
}

// Returns the most different times, through `limit`, at which the tree or a part of it can end.
fn most_ends(tree: Tree, delay: Int?, limit: Int) -> Int {
  ends = model.runs(tree, delay).map(run => run.end).filter(ms => ms <= limit)
  parts: List<Tree> = match tree {
    :service(_) => []
    :sequence(group) => {
      steps = group.trees.flat_map(((copies, step)) => List.filled(copies, (1, step)))
      before = Group { trees: copy steps[..steps.size - 1] }
      last = steps[steps.size - 1].1
      if steps.size == 1 { [last] } else { [:sequence(before), last] }
    }
    :quorum(_, group) => group.trees.map(((_, member)) => member)
    :deadline(_, inner) | :backup(_, inner) => [inner]
    :retry(policy, inner) if policy.retries == 1 => [inner]
    :retry(policy, inner) => [:retry(Policy { ..policy, retries: policy.retries - 1 }, inner)]
  }

  inner_limit = if tree is :deadline(own, _) { min(own, limit) } else { limit }
  max(Set.of(ends).size, parts.map(part => most_ends(part, delay, inner_limit)).max() else 0)
}

// Checks what the analysis does: the tree as it's written, and then a delay on the prepared one.
fn check_as_analyzed(call: Call, delay: Size?, most: Size) {
  check(call, none, most)
  check(call.prepared(), delay, most)
}

test "a request is refused just when a part has more end times than the limit" {
  set_time_limit(120s)
  for seed in 0..3_000 {
    var rng = random.new(u64(seed))
    var tree = model.random_tree(edit rng, 1 + seed % 6)
    if seed % 4 == 0 { tree = :deadline(1 + rng.below(12), tree) }
    unit = [1, 1, 10][rng.below(3)]
    tree = model.stretched(tree, unit)
    delay: Size? = if seed % 5 == 0 { none } else { rng.below(8) * [1, unit][rng.below(2)] }

    call = call_of(tree)
    most = most_ends(tree, delay, last_ms)
    check(call, delay, most)
    expect check(call, delay, most - 1) fails TooManyEnds {}

    overall = max(most, most_ends(tree, none, last_ms))
    check_as_analyzed(call, delay, overall)
    expect check_as_analyzed(call, delay, overall - 1) fails TooManyEnds {}
  }
}

test "every try counts toward the limit, even if the next one comes too late to end" {
  // The first two tries can fail at 13, 14 and 15 ms, and the request only at its deadline.
  call = plan.parse(
    `service a { 1ms: 1 failed, 2ms: 1 failed } request deadline 30ms retry 2 after 11ms doubling a`
  ).request

  check(call, none, 3)
  expect check(call, none, 2) fails TooManyEnds {}
}
