import big { Nat }
import random
import ./helpers { service }
import ./model { Group, Tree }
import ./series { Series }

fn call_for(tree: Tree) -> Call {
  match tree {
    :service(samples) => :known(
      service(
        samples.filter(sample => sample.is_answered).map(sample => (Millis(sample.ms), u64(1))),
        samples.filter(sample => not sample.is_answered).map(sample => (Millis(sample.ms), u64(1))),
      )
    )
    :sequence(group) => :sequence(repeats_for(group))
    :quorum(needed, group) => :quorum(needed, repeats_for(group))
    :deadline(limit, inner) => :deadline(limit, call_for(inner))
    :backup(some(delay), inner) => :backup(:fixed(delay), call_for(inner))
    :backup(none, inner) => :backup(:auto, call_for(inner))
  }
}

fn repeats_for(group: Group) -> List<Repeat> {
  group.trees.map(((copies, tree)) => Repeat { copies, call: call_for(tree) })
}

// Lists each time once for every unit of its weight.
fn spelled_out(series: Series) -> List<Int> {
  series.points.flat_map(point => {
    List.filled(Int(point.weight.to_u64() else panic("too heavy")), Int(point.ms))
  })
}

fn expect_same_as_model(tree: Tree, auto_delay: Size?) {
  actual = call_for(tree).distribution(auto_delay)
  runs = model.runs(tree, auto_delay)
  sends = runs.flat_map(run => run.sends)
  expect actual.total == Nat.from_u64(u64(runs.size))
  expect spelled_out(actual.answered)
    == runs.filter(run => run.is_answered).map(run => run.end).sorted()
  expect spelled_out(actual.failed)
    == runs.filter(run => not run.is_answered).map(run => run.end).sorted()
  expect spelled_out(actual.first_calls)
    == sends.filter(send => not send.is_backup).map(send => send.ms).sorted()
  expect spelled_out(actual.backup_calls)
    == sends.filter(send => send.is_backup).map(send => send.ms).sorted()
}

test "outcomes and traffic match those of every run, played out" {
  for seed in 0..2_000 {
    var rng = random.new(u64(seed))
    tree = model.random_tree(edit rng, 1 + seed % 8)
    expect_same_as_model(tree, if seed % 5 == 0 { none } else { rng.below(8) })
  }
}
