// Further tries of a call, each sent after the one before it has failed.
part of distribution

pub const max_retries = 20

pub type RetryCount = Int where 1 <= it <= max_retries

pub data Retries { most: RetryCount, first_wait: Size = 0, is_doubling: Bool = false }

// Returns the wait before a retry, counting from 1. It can double past the latest time that a Size
// can hold, which is no mistake if that retry is never sent.
pub fn Retries.wait_before(self, retry: RetryCount) -> Wait {
  if @is_doubling { i128(@first_wait) << (retry - 1) } else { @first_wait }
}

pub spec fn Retries.applied_to(self, call: Odds) -> Odds {
  call.with_retries(@most, @first_wait, @is_doubling)
}

// Ends at the first answer, or fails when the last try does. As with `then`, the odds are only
// right through `limit`.
pub fn Distribution.with_retries(self, retries: Retries, limit: Size = last_ms) -> Distribution {
  claim if succeeds {
    result.odds().equals_through(retries.applied_to(@odds()), limit)
  }

  var so_far = self
  for retry in 1..=retries.most {
    so_far = so_far.or_else(retries.wait_before(retry), self, limit)
  }

  so_far
}

// Starts `next` when `wait` has passed since this call failed. If it's answered, `next` isn't sent.
fn Distribution.or_else(self, wait: Wait, next: Distribution, limit: Size) -> Distribution {
  claim if succeeds {
    result.odds().equals_through(@odds().or_else(wait, next.odds()), limit)
  }

  starts = @failed.later_by(wait, limit)
  resent = starts.convolved(next.first_calls.plus(next.retry_calls), limit)
  Distribution {
    total: @total.mul(next.total),
    answered: @answered.scaled(next.total).plus(starts.convolved(next.answered, limit)),
    failed: starts.convolved(next.failed, limit),
    first_calls: @first_calls.scaled(next.total),
    backup_calls: @backup_calls.scaled(next.total).plus(starts.convolved(next.backup_calls, limit)),
    retry_calls: @retry_calls.scaled(next.total).plus(resent),
  }
}
