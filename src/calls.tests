import big { Nat }
import random
import ./helpers { call_of }
import ./model { Tree }
import ./series { Series }

// Lists each time once for every unit of its weight.
fn spelled_out(series: Series) -> List<Int> {
  series.points.flat_map(point => {
    List.filled(Int(point.weight.to_u64() else panic("too heavy")), Int(point.ms))
  })
}

fn expect_same_as_model(tree: Tree, auto_delay: Size?) {
  call = call_of(tree)
  actual = call.distribution(auto_delay)
  expect call.prepared().distribution(auto_delay) == actual

  runs = model.runs(tree, auto_delay)
  sends = runs.flat_map(run => run.sends)
  expect actual.total == Nat.from_u64(u64(runs.size))
  expect spelled_out(actual.answered)
    == runs.filter(run => run.is_answered).map(run => run.end).sorted()
  expect spelled_out(actual.failed)
    == runs.filter(run => not run.is_answered).map(run => run.end).sorted()
  expect spelled_out(actual.first_calls)
    == sends.filter(send => send.kind is :first).map(send => send.ms).sorted()
  expect spelled_out(actual.backup_calls)
    == sends.filter(send => send.kind is :backup).map(send => send.ms).sorted()
  expect spelled_out(actual.retry_calls)
    == sends.filter(send => send.kind is :retry).map(send => send.ms).sorted()
}

test "outcomes and traffic match those of every run, played out" {
  for seed in 0..2_000 {
    var rng = random.new(u64(seed))
    tree = model.random_tree(edit rng, 1 + seed % 8)
    expect_same_as_model(tree, if seed % 5 == 0 { none } else { rng.below(8) })
  }
}
