import random
import ./model { Tree }
import ./plan

fn goal_of(percentile: Int, allowance: Int, step: tuning.Step = 1) -> Goal {
  Goal { percentile: Percent.of("{percentile}"), allowance: Percent.of("{allowance}"), step }
}

fn advised_delay(tree: Tree, unit: tuning.Step) -> Int? {
  call = plan.parse(model.plan_text(model.stretched(tree, unit)))
  if of(call, goal_of(50, 400, step: unit)).advice is :send_after(delay, _) { delay } else { none }
}

// Work past a deadline changes no answer, so this makes it overflow instead. Only 16 of these units
// fit in a time, which is enough to add two that are within the deadline.
test "no part of the analysis runs on past a deadline" {
  unit = 1 << 52
  var recommended = 0
  for seed in 0..400 {
    var rng = random.new(u64(seed))
    tree = Tree.deadline(1 + rng.below(8), model.random_tree(edit rng, 8 + seed % 25))
    delay = advised_delay(tree, 1)
    expect advised_delay(tree, unit) == delay.map(ms => ms * unit)
    if delay is not none { recommended += 1 }
  }

  expect recommended > 20
}
