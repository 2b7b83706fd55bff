// Turns a cumulative histogram into buckets. Its answers and its failures are two separate series.

import big { Nat }
import ./distribution { Bucket, Millis, samples_through }

// `count` calls took `ms` or less, where none stands for `+Inf`. `start` is where the plan says so.
pub data Entry { start: Size, ms: Millis?, count: Nat, is_failure: Bool }

// Puts `+Inf` after every time.
fn Entry.rank(self) -> Int { @ms else Int.max_value() }

pub table Problem | message: Str {
  repeated        | "this cumulative series already has a count for that time"
  lower           | "a cumulative count can't be lower than that of an earlier time"
  untimed         | "`+Inf` counts calls that have no time: add one to this cumulative series"
}

pub data Mistake { start: Size, problem: Problem }

// The buckets have just as many calls of the entry's kind, by its time, as it says. For `+Inf`,
// that's all of them, so none is lost.
spec fn Entry.is_true_of(self, buckets: [Bucket]) -> Bool {
  @count.value() == match @ms {
    some(ms) => samples_through(buckets, @is_failure, ms)
    none =>
      buckets.sum(bucket => if bucket.is_failure == @is_failure { bucket.count.value() } else { 0 })
  }
}

spec fn has_entry_for(entries: [Entry], bucket: Bucket) -> Bool {
  any entry in entries {
    entry.ms == bucket.ms and entry.is_failure == bucket.is_failure
  }
}

// The entries may come in any order.
pub fn to_buckets(entries: [Entry]) -> List<Bucket> fails Mistake {
  claim if succeeds {
    every entry in entries { entry.is_true_of(result) }
  }

  claim if succeeds {
    every bucket in result { has_entry_for(entries, bucket) }
  }

  series_buckets(entries, false) + series_buckets(entries, true)
}

fn series_buckets(entries: [Entry], is_failure: Bool) -> List<Bucket> fails Mistake {
  claim if succeeds {
    every entry in entries {
      if entry.is_failure == is_failure { entry.is_true_of(result) }
    }
  }

  claim if succeeds {
    every bucket in result {
      bucket.is_failure == is_failure and has_entry_for(entries, bucket)
    }
  }

  // The sort is stable, so a repeat stays after the entry that it repeats.
  ordered = entries.filter(entry => entry.is_failure == is_failure).sorted_by(entry => entry.rank())
  var buckets = List<Bucket>(), before = Nat.zero()
  for at, entry in ordered {
    invariant before.value() == buckets.sum(bucket => bucket.count.value())
    invariant every bucket in buckets {
      bucket.is_failure == is_failure
        and has_entry_for(entries, bucket)
        and at > 0
        and bucket.ms <= ordered[at - 1].rank()
    }

    invariant every done in ordered[..at] { done.is_true_of(buckets) }

    start = entry.start
    if at > 0 and entry.ms == ordered[at - 1].ms { fail Mistake { start, problem: :repeated } }
    count = entry.count.checked_sub(before) else fail Mistake { start, problem: :lower }
    if entry.ms is some(ms) {
      buckets.push(Bucket { ms, count, is_failure })
    } else if not count.is_zero() {
      // These calls have no bucket, and leaving out the slowest would make the report look better.
      fail Mistake { start, problem: :untimed }
    }

    before = entry.count
  }

  buckets
}
