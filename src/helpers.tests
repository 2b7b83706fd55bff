import big { Nat }
import ./distribution { Bucket, Distribution, Millis }
import ./series { Point, Series }

pub fn series(pairs: [(Size, u64)]) -> Series {
  Series.of(pairs.map(((ms, weight)) => Point { ms, weight: Nat.from_u64(weight) }))
}

// Makes a service from the times and counts of its answers and of its failures.
pub fn service(answers: [(Millis, u64)], failures: [(Millis, u64)] = []) -> Distribution {
  buckets = answers.map(((ms, count)) => Bucket { ms, count: Nat.from_u64(count) })
    + failures.map(((ms, count)) => Bucket { ms, count: Nat.from_u64(count), is_failure: true })
  Distribution.from_histogram(buckets) else panic("the histogram has no samples")
}
