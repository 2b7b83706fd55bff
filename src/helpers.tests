// Makes the program's own values for tests. The model is kept apart, in model.tests.

import big { Nat }
import ./calls { Call }
import ./distribution { Bucket, Distribution, Millis }
import ./fraction { Percent }
import ./model { Tree }
import ./plan
import ./series { Point, Series }
import ./tuning { Goal, Step }

pub fn series(pairs: [(Size, u64)]) -> Series {
  Series.of(pairs.map(((ms, weight)) => Point { ms, weight: Nat.from_u64(weight) }))
}

// Makes a service from the times and counts of its answers and of its failures.
pub fn service(answers: [(Millis, u64)], failures: [(Millis, u64)] = []) -> Distribution {
  buckets = answers.map(((ms, count)) => Bucket { ms, count: Nat.from_u64(count) })
    + failures.map(((ms, count)) => Bucket { ms, count: Nat.from_u64(count), is_failure: true })
  Distribution.from_histogram(buckets) else panic("the histogram has no samples")
}

// Returns what the program reads, when the model's tree is written as a plan.
pub fn call_of(tree: Tree) -> Call { plan.parse(model.plan_text(tree)).request }

pub fn goal_of(percentile: Str, allowance: Str, step: Step = 1) -> Goal {
  Goal { percentile: Percent.of(percentile), allowance: Percent.of(allowance), step }
}
