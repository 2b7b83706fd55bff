// Further tries of a call, each sent after the one before it has failed.
part of distribution

pub const max_retries = 20

pub type RetryCount = Int where 1 <= it <= max_retries

pub data Retries { most: RetryCount, first_wait: Size = 0, is_doubling: Bool = false }

// Returns the wait before a retry, counting from 1. It can double past the latest time that a Size
// can hold, which is no mistake if that retry is never sent.
pub fn Retries.wait_before(self, retry: RetryCount) -> Wait {
  claim result == odds.nth_wait(retry, @first_wait, @is_doubling)

  if @is_doubling { i128(@first_wait) << (retry - 1) } else { @first_wait }
}

pub spec fn Retries.applied_to(self, call: Odds) -> Odds {
  call.with_retries(@most, @first_wait, @is_doubling)
}

// Ends at the first answer, or fails when the last try does. As with `then`, the odds are only
// right through `limit`.
pub fn Distribution.with_retries(self, retries: Retries, limit: Size = last_ms) -> Distribution {
  claim if succeeds {
    result.odds().equals_through(retries.applied_to(@odds()), limit)
  }

  var so_far = self
  for done in 0..retries.most {
    spec meant = @odds().with_retries(done, retries.first_wait, retries.is_doubling)

    invariant so_far.odds().equals_through(meant, limit)

    wait = retries.wait_before(done + 1)
    proof so_far.odds().retries_the_same(meant, wait, @odds(), limit)
    so_far = so_far.or_else(wait, self, limit)
  }

  so_far
}

// Starts `next` when `wait` has passed since this call failed. If it's answered, `next` isn't sent.
fn Distribution.or_else(self, wait: Wait, next: Distribution, limit: Size) -> Distribution {
  claim if succeeds {
    result.odds().equals_through(@odds().or_else(wait, next.odds()), limit)
  }

  answered = @in_either_try(@answered, wait, next.answered, next.total, limit)
  failed = @after_failure(wait, next.failed, limit)
  first_calls = @first_calls.scaled(next.total)
  backup_calls = @in_either_try(@backup_calls, wait, next.backup_calls, next.total, limit)
  retry_calls = @in_either_try(@retry_calls, wait, next.retry_calls, next.total, limit)
    .plus(@after_failure(wait, next.first_calls, limit))

  spec meant = @odds().or_else(wait, next.odds())
  prove every ms in 0..=limit { answered.curve().at(ms) == meant.answered.at(ms) }
  prove every ms in 0..=limit { failed.curve().at(ms) == meant.failed.at(ms) }
  prove every ms in 0..=limit { first_calls.curve().at(ms) == meant.first_calls.at(ms) }
  prove every ms in 0..=limit { backup_calls.curve().at(ms) == meant.backup_calls.at(ms) }
  prove every ms in 0..=limit { retry_calls.curve().at(ms) == meant.retry_calls.at(ms) }
  Distribution {
    total: @total.mul(next.total),
    answered,
    failed,
    first_calls,
    backup_calls,
    retry_calls,
  }
}

// Combines what happens during this call with what happens during the try that follows its failure.
fn Distribution.in_either_try(
  self,
  own: Series,
  wait: Wait,
  next: Series,
  next_total: Nat,
  limit: Size,
) -> Series {
  spec starts = @odds().failed.later_by(wait)
  claim if succeeds {
    result.mass() == own.mass() * next_total.value() + @failed.mass() * next.mass()
  }

  claim every ms: Size {
    if succeeds and ms <= limit {
      result.mass_through(ms)
        == own.mass_through(ms) * next_total.value() + starts.followed_by(next.curve(), ms)
    }
  }

  own.scaled(next_total).plus(@after_failure(wait, next, limit))
}

// Returns when these events of the next try happen, counting from the start of this call.
fn Distribution.after_failure(self, wait: Wait, events: Series, limit: Size) -> Series {
  spec meant = @odds().failed.later_by(wait)
  claim if succeeds { result.mass() == @failed.mass() * events.mass() }
  claim every ms: Size {
    if succeeds and ms <= limit {
      result.mass_through(ms) == meant.followed_by(events.curve(), ms)
    }
  }

  starts = @failed.later_by(wait, limit)
  prove every ms: Size {
    if ms <= limit {
      starts.curve().followed_by(events.curve(), ms) == meant.followed_by(events.curve(), ms)
    }
  } by {
    starts.curve().weighs_the_same(meant, events.curve().by_start(ms), ms)
  }

  starts.convolved(events, limit)
}
