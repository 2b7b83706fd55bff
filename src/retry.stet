// Further tries of a call, each sent after the one before it has failed.
part of distribution

pub const max_retries = 20

pub type RetryCount = Int where 1 <= it <= max_retries

pub data Retries { most: RetryCount, first_wait: Size = 0, is_doubling: Bool = false }

// Returns the wait before a retry, counting from 1. It can double past the latest time that a Size
// can hold, which is no mistake if that retry is never sent.
pub fn Retries.wait_before(self, retry: RetryCount) -> Wait {
  claim result == odds.nth_wait(retry, @first_wait, @is_doubling)

  if @is_doubling { i128(@first_wait) << (retry - 1) } else { @first_wait }
}

pub spec fn Retries.applied_to(self, call: Odds) -> Odds {
  call.with_retries(@most, @first_wait, @is_doubling)
}

// Ends at the first answer, or fails when the last try does. As with `then`, the odds are only
// right through `limit`.
pub fn Distribution.with_retries(self, retries: Retries, limit: Size = last_ms) -> Distribution {
  claim if succeeds {
    result.odds().equals_through(retries.applied_to(@odds()), limit)
  }

  // It fails only if every try that the plan allows does, and no more tries than those are sent.
  claim if succeeds {
    result.total.value() == @total.value().power(1 + retries.most)
  }

  claim if succeeds {
    result.failed.mass() == @failed.mass().power(1 + retries.most)
  }

  claim if succeeds { @sends_at_most(result, 1 + retries.most) }

  var so_far = self
  for done in 0..retries.most {
    spec meant = @odds().with_retries(done, retries.first_wait, retries.is_doubling)

    invariant so_far.odds().equals_through(meant, limit)
    invariant so_far.total.value() == @total.value().power(1 + done)
    invariant so_far.failed.mass() == @failed.mass().power(1 + done)
    invariant @sends_at_most(so_far, 1 + done)  // Each pass adds at most one try's calls.

    wait = retries.wait_before(done + 1)
    proof so_far.odds().retries_the_same(meant, wait, @odds(), limit)
    longer = so_far.or_else(wait, self, limit)
    proof @adds_try(so_far, longer, 1 + done)
    so_far = longer
  }

  so_far
}

// On average, `whole` sends no more calls than so many tries of this call do.
spec fn Distribution.sends_at_most(self, whole: Distribution, tries: Int) -> Bool {
  whole.all_calls() * @total.value() <= tries * @all_calls() * whole.total.value()
}

proof fn Distribution.adds_try(self, so_far: Distribution, longer: Distribution, tries: Int) {
  require @sends_at_most(so_far, tries),
    longer.total.value() == so_far.total.value() * @total.value()
  require longer.all_calls()
    == so_far.all_calls() * @total.value() + so_far.failed.mass() * @all_calls()
  claim @sends_at_most(longer, tries + 1)

  prove longer.all_calls() <= (tries + 1) * @all_calls() * so_far.total.value()
}

// Starts `next` when `wait` has passed since this call failed. If it's answered, `next` isn't sent.
fn Distribution.or_else(self, wait: Wait, next: Distribution, limit: Size) -> Distribution {
  claim if succeeds {
    result.odds().equals_through(@odds().or_else(wait, next.odds()), limit)
  }

  claim if succeeds { result.total.value() == @total.value() * next.total.value() }
  claim if succeeds { result.failed.mass() == @failed.mass() * next.failed.mass() }

  // Each call of `next` is counted once, with the odds of this failure, and never as a first call.
  claim if succeeds {
    result.all_calls() == @all_calls() * next.total.value() + @failed.mass() * next.all_calls()
      and result.first_calls.mass() == @first_calls.mass() * next.total.value()
  }

  // Until this call can have failed, and the wait has passed, no retry is added.
  claim every ms: Size {
    if succeeds and ms <= limit and @failed.mass_through(ms - wait) == 0 {
      result.retry_calls.mass_through(ms) == @retry_calls.mass_through(ms) * next.total.value()
    }
  } by {
    @waits_for_failure(wait, next.first_calls, ms)
    @waits_for_failure(wait, next.retry_calls, ms)
  }

  starts = @failed.later_by(wait, limit)
  answered = Series.in_either(@answered, next.total, starts, next.answered, limit)
  failed = starts.convolved(next.failed, limit)
  first_calls = @first_calls.scaled(next.total)
  backup_calls = Series.in_either(@backup_calls, next.total, starts, next.backup_calls, limit)
  retry_calls = Series.in_either(@retry_calls, next.total, starts, next.retry_calls, limit)
    .plus(starts.convolved(next.first_calls, limit))

  spec meant = @odds().or_else(wait, next.odds())
  proof @starts_next_try(wait, starts, next.answered, limit)
  proof @starts_next_try(wait, starts, next.failed, limit)
  proof @starts_next_try(wait, starts, next.first_calls, limit)
  proof @starts_next_try(wait, starts, next.backup_calls, limit)
  proof @starts_next_try(wait, starts, next.retry_calls, limit)
  prove every ms in 0..=limit { answered.curve().at(ms) == meant.answered.at(ms) } by {
    // An answer takes time, so a try that starts at `ms` adds none by then.
    failures = @odds().failed.later_by(wait)
    prove next.odds().answered_after(failures, ms)
      == failures.followed_by(next.answered.curve(), ms)
  }

  prove every ms in 0..=limit { failed.curve().at(ms) == meant.failed.at(ms) }
  prove every ms in 0..=limit { first_calls.curve().at(ms) == meant.first_calls.at(ms) }
  prove every ms in 0..=limit { backup_calls.curve().at(ms) == meant.backup_calls.at(ms) }
  prove every ms in 0..=limit { retry_calls.curve().at(ms) == meant.retry_calls.at(ms) }
  Distribution {
    total: @total.mul(next.total),
    answered,
    failed,
    first_calls,
    backup_calls,
    retry_calls,
  }
}

proof fn Distribution.waits_for_failure(self, wait: Wait, events: Series, ms: Size) {
  require @failed.mass_through(ms - wait) == 0

  spec starts = @odds().failed.later_by(wait)
  claim starts.followed_by(events.curve(), ms) == 0

  prove every time in 0..=ms { starts.at(time) == 0 } by {
    @failed.never_falls(time - wait, ms - wait)
  }

  starts.weighs_evenly(events.curve().by_start(ms), 0, ms)
}

// `starts` is only right through `limit`, but that's enough for what the next try does until then.
proof fn Distribution.starts_next_try(
  self,
  wait: Wait,
  starts: Series,
  events: Series,
  limit: Size,
) {
  require every ms: Int {
    if ms <= limit { starts.mass_through(ms) == @failed.mass_through(ms - wait) }
  }

  spec meant = @odds().failed.later_by(wait)
  claim every ms: Size {
    if ms <= limit {
      starts.curve().followed_by(events.curve(), ms) == meant.followed_by(events.curve(), ms)
    }
  } by {
    starts.curve().weighs_the_same(meant, events.curve().by_start(ms), ms)
  }
}
