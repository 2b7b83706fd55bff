import random
import ./helpers { call_of, goal_of }
import ./model { Group, Tree }

fn advised_delay(tree: Tree, unit: tuning.Step) -> Int? {
  call = call_of(model.stretched(tree, unit))
  if of(call, goal_of("50", "400", step: unit)).advice is :send_after(delay, _) {
    delay
  } else {
    none
  }
}

// Work past a deadline changes no answer, so this makes it overflow instead. Only 16 of these units
// fit in a time, which is enough to add two that are within the deadline.
test "no part of the analysis runs on past a deadline" {
  unit = 1 << 52
  var recommended = 0
  for seed in 0..400 {
    var rng = random.new(u64(seed))
    tree = Tree.deadline(1 + rng.below(8), model.random_tree(edit rng, 8 + seed % 25))
    delay = advised_delay(tree, 1)
    expect advised_delay(tree, unit) == delay.map(ms => ms * unit)
    if delay is not none { recommended += 1 }
  }

  expect recommended > 20
}

// Here the deadline is so late that there's no room to add two times that are within it. Trees with
// a backup are left out, since that does look past the deadline, for just one more copy of its
// call.
test "no step of a sequence adds up times past a deadline" {
  for seed in 0..400 {
    var rng = random.new(u64(seed))
    tree = Tree.deadline(15, :sequence(Group { trees: [(3, model.random_tree(edit rng, 2))] }))
    if model.plan_text(tree).contains("backup") { continue }
    expect failure_odds(model.stretched(tree, 1 << 52)) == failure_odds(tree)
  }
}

fn failure_odds(tree: Tree) -> Text {
  measures.failure_odds(of(call_of(tree), goal_of("50", "5")).baseline).exact_text()
}
