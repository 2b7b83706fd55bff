// Turns a cumulative histogram into buckets. Its answers and its failures are two separate series.

part cumulative_lemmas

import big { Nat }
import ./distribution { Bucket, Millis, samples_through }

// A histogram's entry, as it's written at `start` in the plan. An `ms` of none stands for `+Inf`.
// In a cumulative histogram, `count` calls took that long or less.
pub data Entry { start: Size, ms: Millis?, count: Nat, is_failure: Bool }

// Puts `+Inf` after every time.
fn Entry.rank(self) -> Int { @ms else Int.max_value() }

pub table Problem | message: Str {
  repeated        | "this cumulative series already has a count for that time"
  lower           | "a cumulative count can't be lower than that of an earlier time"
  untimed         | "`+Inf` counts calls slower than every time in its cumulative series: add their time"
}

pub data Mistake { start: Size, problem: Problem }

// The buckets have just as many calls of the entry's kind, by its time, as it says. For `+Inf`,
// that's all of them, so none is lost.
spec fn Entry.is_true_of(self, buckets: [Bucket]) -> Bool {
  @count.value() == match @ms {
    some(ms) => samples_through(buckets, @is_failure, ms)
    none =>
      buckets.sum(bucket => if bucket.is_failure == @is_failure { bucket.count.value() } else { 0 })
  }
}

spec fn has_entry_for(entries: [Entry], bucket: Bucket) -> Bool {
  any entry in entries {
    entry.ms == bucket.ms and entry.is_failure == bucket.is_failure
  }
}

spec fn series_of(entries: [Entry], is_failure: Bool) -> [Entry] {
  entries.filter(entry => entry.is_failure == is_failure)
}

spec fn Entry.repeats_in(self, series: [Entry]) -> Bool {
  series.count(other => other.ms == @ms) > 1
}

spec fn Entry.is_lower_in(self, series: [Entry]) -> Bool {
  any other in series {
    other.ms is some(earlier)
      and (if @ms is some(ms) { earlier < ms })
      and other.count.value() > @count.value()
  }
}

// The entry is a `+Inf` that counts more calls than any time does.
spec fn Entry.is_untimed_in(self, series: [Entry]) -> Bool {
  @ms is none
    and @count.value() > 0
    and every other in series { other.ms is none or other.count.value() < @count.value() }
}

spec fn Entry.has_problem(self, problem: Problem, series: [Entry]) -> Bool {
  match problem {
    :repeated => @repeats_in(series)
    :lower => @is_lower_in(series)
    :untimed => @is_untimed_in(series)
  }
}

spec fn Mistake.is_in(self, series: [Entry]) -> Bool {
  any entry in series {
    entry.start == @start and entry.has_problem(@problem, series)
  }
}

spec fn has_no_problem(series: [Entry]) -> Bool {
  every entry in series {
    not entry.repeats_in(series)
      and not entry.is_lower_in(series)
      and not entry.is_untimed_in(series)
  }
}

// The entries may come in any order.
pub fn to_buckets(entries: [Entry]) -> List<Bucket> fails Mistake {
  // It fails just when a series has a problem, and points to an entry that has it.
  claim if fails Mistake(mistake) {
    mistake.is_in(series_of(entries, false)) or mistake.is_in(series_of(entries, true))
  }

  claim if succeeds {
    has_no_problem(series_of(entries, false)) and has_no_problem(series_of(entries, true))
  }

  claim if succeeds {
    every entry in entries { entry.is_true_of(result) }
  }

  claim if succeeds {
    every bucket in result { has_entry_for(entries, bucket) }
  }

  series_buckets(entries, false) + series_buckets(entries, true)
}

fn series_buckets(entries: [Entry], is_failure: Bool) -> List<Bucket> fails Mistake {
  claim if fails Mistake(mistake) { mistake.is_in(series_of(entries, is_failure)) }
  claim if succeeds { has_no_problem(series_of(entries, is_failure)) }
  claim if succeeds {
    every entry in entries {
      if entry.is_failure == is_failure { entry.is_true_of(result) }
    }
  }

  claim if succeeds {
    every bucket in result {
      bucket.is_failure == is_failure and has_entry_for(entries, bucket)
    }
  }

  // The sort is stable, so a repeat stays after the entry that it repeats.
  ordered = entries.filter(entry => entry.is_failure == is_failure).sorted_by(entry => entry.rank())
  spec series = series_of(entries, is_failure)
  prove is_permutation(ordered, series)
  prove every j in 0..ordered.size {
    every i in 0..j { ordered[i].rank() <= ordered[j].rank() }
  }

  var buckets = List<Bucket>(), before = Nat.zero()
  for at, entry in ordered {
    invariant before.value() == buckets.sum(bucket => bucket.count.value())
    invariant every bucket in buckets {
      bucket.is_failure == is_failure
        and has_entry_for(entries, bucket)
        and at > 0
        and bucket.ms <= ordered[at - 1].rank()
    }

    invariant every done in ordered[..at] { done.is_true_of(buckets) }
    invariant before.value() == if at == 0 { 0 } else { ordered[at - 1].count.value() }
    invariant is_rising(ordered[..at])
    invariant every done in ordered[..at] { not done.is_untimed_in(ordered) }

    start = entry.start
    if at > 0 and entry.ms == ordered[at - 1].ms {
      proof tie_repeats(ordered, at)
      prove entry.repeats_in(series)
      fail Mistake { start, problem: :repeated }
    }

    count = entry.count.checked_sub(before) else {
      prove entry.is_lower_in(ordered)
      prove entry.is_lower_in(series)
      fail Mistake { start, problem: :lower }
    }

    if entry.ms is some(ms) {
      buckets.push(Bucket { ms, count, is_failure })
    } else if not count.is_zero() {
      prove entry.is_untimed_in(ordered)
      prove entry.is_untimed_in(series)

      // These calls have no bucket, and leaving out the slowest would make the report look better.
      fail Mistake { start, problem: :untimed }
    }

    before = entry.count
  }

  proof rising_has_no_problem(ordered, series)
  buckets
}
