// How a call ends, and what it sends on the way.
//
// Within one millisecond, replies arrive first, then deadlines pass, and then new calls are sent. A
// call that has ended sends nothing more, as if the work below it had been canceled.

part backup, bounds, bounds_lemmas, quorum, retry

import big { Nat }
import ./band { Band, Side }
import ./curve { Curve, last_ms }
import ./odds { Event, Group, Odds }
import ./ordering { is_behind, is_sound, rises }
import ./series {
  Point, Series, Wait, add_times, left_over, mass_of, mass_of_through, minus, weighted_mass,
}

// A length of time that can't be zero, so that a reply always comes after its call.
pub type Millis = Size where it >= 1

// Each series is over `total`. So the odds of an answer at some time are its weight in `answered`
// divided by `total`, and the same division gives the expected number of calls sent at that time.
pub type Distribution {
  pub readonly total: Nat,
  pub readonly answered: Series,
  pub readonly failed: Series,
  pub readonly first_calls: Series,
  pub readonly backup_calls: Series,
  pub readonly retry_calls: Series,
} where not total.is_zero()
  // All outcomes add up to exactly one.
  claim @answered.mass() + @failed.mass() == @total.value()
  // An answer always takes time.
  claim @answered.mass_through(0) == 0

pub spec fn Distribution.odds(self) -> Odds {
  Odds {
    total: @total.value(),
    answered: @answered.curve(),
    failed: @failed.curve(),
    first_calls: @first_calls.curve(),
    backup_calls: @backup_calls.curve(),
    retry_calls: @retry_calls.curve(),
  }
}

fn Distribution.series(self, event: Event) -> read Series {
  claim result.curve() == @odds().curve(event)

  match event {
    :answered => @answered
    :failed => @failed
    :first_calls => @first_calls
    :backup_calls => @backup_calls
    :retry_calls => @retry_calls
  }
}

spec fn Distribution.all_calls(self) -> Int {
  @first_calls.mass() + @backup_calls.mass() + @retry_calls.mass()
}

pub data Bucket { ms: Millis, count: Nat, is_failure: Bool = false }

// How many of a histogram's failures, or else of its answers, took at most `ms`.
pub spec fn samples_through(buckets: [Bucket], is_failure: Bool, ms: Int) -> Int {
  buckets.sum(bucket => {
    if bucket.is_failure == is_failure and bucket.ms <= ms { bucket.count.value() } else { 0 }
  })
}

// Returns the distribution of one call to a service, or none if its histogram has no samples.
pub fn Distribution.from_histogram(buckets: [Bucket]) -> Distribution? {
  claim if result is some(call) { call.is_single_call() }
  claim (result is none) == (buckets.sum(bucket => bucket.count.value()) == 0)
  claim if result is some(call) {
    every ms: Size {
      call.answered.mass_through(ms) == samples_through(buckets, false, ms)
        and call.failed.mass_through(ms) == samples_through(buckets, true, ms)
    }
  }

  var answers = List<Point>(), failures = List<Point>(), total = Nat.zero()
  for at, bucket in buckets {
    invariant mass_of(answers) + mass_of(failures) == total.value()
    invariant mass_of_through(answers, 0) == 0
    invariant every ms: Size {
      mass_of_through(answers, ms) == samples_through(buckets[..at], false, ms)
        and mass_of_through(failures, ms) == samples_through(buckets[..at], true, ms)
    }

    point = Point { ms: bucket.ms, weight: bucket.count }
    if bucket.is_failure { failures.push(point) } else { answers.push(point) }
    total = total.add(bucket.count)
  }

  if total.is_zero() { return none }

  Distribution {
    total,
    answered: Series.of(answers),
    failed: Series.of(failures),
    first_calls: Series.at(0, total),
    backup_calls: Series.empty(),
    retry_calls: Series.empty(),
  }
}

// Gives up at `limit`. Whatever would have ended later becomes a failure at that time.
pub fn Distribution.with_deadline(self, limit: Millis) -> Distribution {
  claim result.odds() == @odds().with_deadline(limit) by {
    result.odds().equals_by_values(@odds().with_deadline(limit))
  }

  claim result.total == @total
  claim result.answered.mass() == @answered.mass_through(limit)
  claim result.failed.mass() == @total.value() - @answered.mass_through(limit)
  claim every point in result.answered.points { point.ms <= limit }
  claim every point in result.retry_calls.points { point.ms < limit }

  timed_out = @answered.sum_after(limit).add(@failed.sum_after(limit))
  Distribution {
    total: @total,
    answered: @answered.through(limit),
    failed: @failed.through(limit).plus(Series.at(limit, timed_out)),
    first_calls: @first_calls.through(limit - 1),
    backup_calls: @backup_calls.through(limit - 1),
    retry_calls: @retry_calls.through(limit - 1),
  }
}

// Starts `next` when this call is answered. If this call fails, `next` is never sent. The odds are
// only right through `limit`, which is for a deadline that the caller goes on to apply.
pub fn Distribution.then(self, next: Distribution, limit: Size = last_ms) -> Distribution {
  claim if succeeds {
    result.odds().equals_through(@odds().then(next.odds()), limit)
  }

  claim if succeeds { result.total.value() == @total.value() * next.total.value() }
  claim if succeeds {
    result.answered.mass() == @answered.mass() * next.answered.mass()
  }

  answered = @answered.convolved(next.answered, limit)
  prove answered.mass_through(0) == 0

  Distribution {
    total: @total.mul(next.total),
    answered,
    failed: Series.in_either(@failed, next.total, @answered, next.failed, limit),
    first_calls: Series.in_either(@first_calls, next.total, @answered, next.first_calls, limit),
    backup_calls: Series.in_either(@backup_calls, next.total, @answered, next.backup_calls, limit),
    retry_calls: Series.in_either(@retry_calls, next.total, @answered, next.retry_calls, limit),
  }
}

// Returns the time by which the call has always ended, and sent all that it sends.
pub fn Distribution.longest(self) -> Size {
  claim @odds().is_over_by(result)
  claim every ms: Int {
    if ms >= result { @has_ended_by(ms) }
  }

  last_send = max(@first_calls.end(), max(@backup_calls.end(), @retry_calls.end()))
  max(max(@answered.end(), @failed.end()), last_send)
}

spec fn Distribution.has_ended_by(self, ms: Int) -> Bool {
  @answered.mass_through(ms) == @answered.mass() and @failed.mass_through(ms) == @failed.mass()
}
