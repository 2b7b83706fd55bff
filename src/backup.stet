// A duplicate of a call that's sent after a wait.
part of distribution

// Sends an independent duplicate after `delay`, unless the call has ended by then. The first answer
// wins, and the pair fails only when both have failed.
pub fn Distribution.with_backup(self, delay: Size) -> Distribution {
  claim if succeeds { result.total.value() == @total.value() * @total.value() }

  // A backup never costs an answer.
  claim if succeeds { result.answered.mass() >= @answered.mass() * @total.value() }

  end = add_times(@longest(), delay)
  prove @has_ended_by(end) and @has_ended_by(end - delay)

  answered = Series.from_running(
    times_of_both(@answered, delay),
    Point { ms: end, weight: @pair_answered_by(delay, end) },
    ms => @pair_answered_by(delay, ms),
  )

  failed = Series.from_running(
    times_of_both(@failed, delay),
    Point { ms: end, weight: @pair_failed_by(delay, end) },
    ms => @pair_failed_by(delay, ms),
  )

  // Everything that the duplicate sends is extra traffic, including its own first calls.
  duplicates = @first_calls.plus(@backup_calls).shifted(delay)
  Distribution {
    total: @total.mul(@total),
    answered,
    failed,
    first_calls: @until_backup_answers(@first_calls, delay),
    backup_calls: @until_backup_answers(@backup_calls, delay)
      .plus(duplicates.weighted(ms => @needs_backup(delay, ms))),
  }
}

fn Distribution.pair_answered_by(self, delay: Size, ms: Size) -> Nat {
  rescued = @needs_backup(delay, ms).mul(@answered.sum_through(ms - delay))
  @answered.sum_through(ms).mul(@total).add(rescued)
}

fn Distribution.pair_failed_by(self, delay: Size, ms: Size) -> Nat {
  failed_alone = @failed.sum_through(min(ms, delay))
  both_failed = minus(@failed.sum_through(ms), failed_alone).mul(@failed.sum_through(ms - delay))
  failed_alone.mul(@total).add(both_failed)
}

// Returns the weight with which the call hadn't ended at `delay`, and still has no answer at `ms`.
fn Distribution.needs_backup(self, delay: Size, ms: Size) -> Nat {
  @answered.sum_after(max(ms, delay)).add(@failed.sum_after(delay))
}

// The original goes on sending `calls` only while its duplicate hasn't answered.
fn Distribution.until_backup_answers(self, calls: Series, delay: Size) -> Series {
  calls.weighted(ms => minus(@total, @answered.sum_through(ms - delay)))
}

// Returns the times at which the original or its duplicate can have one of these outcomes.
fn times_of_both(outcomes: Series, delay: Size) -> List<Size> {
  outcomes.times() + outcomes.times().map(ms => add_times(ms, delay))
}
