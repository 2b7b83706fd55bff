// A duplicate of a call that's sent after a wait.
part of distribution

// Sends an independent duplicate after `delay`, unless the call has ended by then. The first answer
// wins, and the pair fails only when both have failed.
pub fn Distribution.with_backup(self, delay: Size) -> Distribution {
  claim if succeeds { result.odds() == @odds().with_backup(delay) }

  claim if succeeds { result.total.value() == @total.value() * @total.value() }

  // A backup never costs an answer.
  claim if succeeds { result.answered.mass() >= @answered.mass() * @total.value() }

  // A backup is counted only when the first call is still unanswered.
  claim if succeeds { @is_counted_fairly(result.backup_calls, delay) }

  end = add_times(@longest(), delay)

  first_calls = @until_backup_answers(@first_calls, delay)
  backup_calls = @pair_backup_calls(delay)
  retry_calls = @until_backup_answers(@retry_calls, delay)
  proof @pair_sends_exactly(delay, first_calls, backup_calls, retry_calls)

  Distribution {
    total: @total.mul(@total),
    answered: @pair_answers(delay, end),
    failed: @pair_failures(delay, end),
    first_calls,
    backup_calls,
    retry_calls,
  }
}

proof fn Distribution.pair_sends_exactly(
  self,
  delay: Size,
  first: Series,
  backup: Series,
  retry: Series,
) {
  spec pair = @odds().with_backup(delay)

  require every ms: Size { first.mass_through(ms) == pair.first_calls.at(ms) }
  require every ms: Size { backup.mass_through(ms) == pair.backup_calls.at(ms) }
  require every ms: Size { retry.mass_through(ms) == pair.retry_calls.at(ms) }

  claim first.curve() == pair.first_calls and backup.curve() == pair.backup_calls
  claim retry.curve() == pair.retry_calls

  first.curve().equals_by_values(pair.first_calls)
  backup.curve().equals_by_values(pair.backup_calls)
  retry.curve().equals_by_values(pair.retry_calls)
}

fn Distribution.pair_answers(self, delay: Size, end: Size) -> Series {
  proved require @has_ended_by(end - delay)
  spec expected = @odds().with_backup(delay).answered
  claim if succeeds { result.curve() == expected }
  claim if succeeds { result.mass() == @odds().pair_answered(delay, end) }
  claim if succeeds { result.mass_through(0) == 0 } by {
    prove result.curve().at(0) == expected.at(0)
  }

  times = times_of_both(@answered, delay)
  outcomes = Series.from_running(
    times,
    Point { ms: end, weight: @pair_answered_by(delay, end) },
    ms => @pair_answered_by(delay, ms),
  )

  prove every ms: Size { times.has(ms) or expected.at(ms) == expected.at(ms - 1) }
  prove every ms: Size {
    if ms >= end { expected.at(ms) == expected.at(end) }
  } by {
    prove @has_ended_by(end) and @has_ended_by(ms) and @has_ended_by(ms - delay)
  }

  proof outcomes.follows(expected, times, end)
  outcomes
}

fn Distribution.pair_failures(self, delay: Size, end: Size) -> Series {
  proved require @has_ended_by(end - delay)
  spec expected = @odds().with_backup(delay).failed
  claim if succeeds { result.curve() == expected }
  claim if succeeds { result.mass() == @odds().pair_failed(delay, end) }

  times = times_of_both(@failed, delay)
  outcomes = Series.from_running(
    times,
    Point { ms: end, weight: @pair_failed_by(delay, end) },
    ms => @pair_failed_by(delay, ms),
  )

  prove every ms: Size { times.has(ms) or expected.at(ms) == expected.at(ms - 1) }
  prove every ms: Size {
    if ms >= end { expected.at(ms) == expected.at(end) }
  } by {
    prove @has_ended_by(end) and @has_ended_by(ms) and @has_ended_by(ms - delay)
  }

  proof outcomes.follows(expected, times, end)
  outcomes
}

// Returns the original's own backup calls, and everything that the duplicate sends.
fn Distribution.pair_backup_calls(self, delay: Size) -> Series {
  claim if succeeds { @is_counted_fairly(result, delay) }
  claim if succeeds {
    every ms: Size {
      result.mass_through(ms) == @odds().with_backup(delay).backup_calls.at(ms)
    }
  }

  @until_backup_answers(@backup_calls, delay).plus(@all_duplicated(delay))
}

spec fn Distribution.duplicated_by(self, delay: Int, ms: Int) -> Int {
  @odds().sent_by_duplicate(@first_calls.curve(), delay, ms)
    + @odds().sent_by_duplicate(@backup_calls.curve(), delay, ms)
    + @odds().sent_by_duplicate(@retry_calls.curve(), delay, ms)
}

fn Distribution.all_duplicated(self, delay: Size) -> Series {
  claim if succeeds { result.mass() <= @all_calls() * @unanswered_at(delay) }
  claim if succeeds and @is_single_call() { result.mass() == @all_calls() * @unanswered_at(delay) }
  claim every ms: Size {
    if succeeds { result.mass_through(ms) == @duplicated_by(delay, ms) }
  }

  @duplicate_calls(@first_calls, delay)
    .plus(@duplicate_calls(@backup_calls, delay))
    .plus(@duplicate_calls(@retry_calls, delay))
}

// A single call is duplicated with exactly the odds that it's still unanswered at `delay`. Of a
// larger one, no more than that share of its calls is.
spec fn Distribution.is_counted_fairly(self, backup_calls: Series, delay: Int) -> Bool {
  most = @backup_calls.mass() * @total.value() + @all_calls() * @unanswered_at(delay)
  if @is_single_call() { backup_calls.mass() == most } else { backup_calls.mass() <= most }
}

spec fn Distribution.unanswered_at(self, ms: Int) -> Int {
  @total.value() - @answered.mass_through(ms) - @failed.mass_through(ms)
}

spec fn Distribution.is_single_call(self) -> Bool {
  @first_calls.is_all_at(0)
    and @first_calls.mass() == @total.value()
    and @backup_calls.mass() == 0
    and @retry_calls.mass() == 0
}

// Returns the duplicate's share of `calls`. All of those are backup calls, whatever they were.
fn Distribution.duplicate_calls(self, calls: Series, delay: Size) -> Series {
  claim if succeeds { result.mass() <= calls.mass() * @unanswered_at(delay) }
  claim if succeeds and calls.is_all_at(0) { result.mass() == calls.mass() * @unanswered_at(delay) }
  claim every time: Size {
    if succeeds {
      result.mass_through(time) == @odds().sent_by_duplicate(calls.curve(), delay, time)
    }
  } by {
    calls.weighs_like_curve(@odds().duplicate_wanted(delay), time - delay)
  }

  spec factor = @odds().duplicate_wanted(delay)
  var sent = List<Point>()
  for at, point in calls.points {
    invariant mass_of(sent) <= mass_of(calls.points[..at]) * @unanswered_at(delay)
    invariant if calls.is_all_at(0) {
      mass_of(sent) == mass_of(calls.points[..at]) * @unanswered_at(delay)
    }

    invariant every time: Size {
      mass_of_through(sent, time) == weighted_mass(calls.points[..at], factor, time - delay)
    }

    ms = add_times(point.ms, delay)
    sent.push(Point { ms, weight: point.weight.mul(@needs_backup(delay, ms)) })
  }

  Series.of(sent)
}

fn Distribution.pair_answered_by(self, delay: Size, ms: Size) -> Nat {
  claim result.value() == @odds().pair_answered(delay, ms)

  rescued = @needs_backup(delay, ms).mul(@answered.sum_through(ms - delay))
  @answered.sum_through(ms).mul(@total).add(rescued)
}

fn Distribution.pair_failed_by(self, delay: Size, ms: Size) -> Nat {
  claim result.value() == @odds().pair_failed(delay, ms)

  failed_alone = @failed.sum_through(min(ms, delay))
  both_failed = minus(@failed.sum_through(ms), failed_alone).mul(@failed.sum_through(ms - delay))
  failed_alone.mul(@total).add(both_failed)
}

// Returns the weight with which the call hadn't ended at `delay`, and still has no answer at `ms`.
fn Distribution.needs_backup(self, delay: Size, ms: Size) -> Nat {
  claim result.value()
    == @total.value() - @answered.mass_through(max(ms, delay)) - @failed.mass_through(delay)
  claim result.value() <= @unanswered_at(delay)

  @answered.sum_after(max(ms, delay)).add(@failed.sum_after(delay))
}

// The original goes on sending `calls` only while its duplicate hasn't answered.
fn Distribution.until_backup_answers(self, calls: Series, delay: Size) -> Series {
  claim result.mass() <= calls.mass() * @total.value()
  claim every ms: Size {
    result.mass_through(ms) == @odds().sent_by_original(calls.curve(), delay, ms)
  } by {
    calls.weighs_like_curve(@odds().original_wanted(delay), ms)
  }

  spec factor = @odds().original_wanted(delay)
  var sent = List<Point>()
  for at, point in calls.points {
    invariant mass_of(sent) <= mass_of(calls.points[..at]) * @total.value()
    invariant every ms: Size {
      mass_of_through(sent, ms) == weighted_mass(calls.points[..at], factor, ms)
    }

    wanted = minus(@total, @answered.sum_through(point.ms - delay))
    sent.push(Point { ms: point.ms, weight: point.weight.mul(wanted) })
  }

  Series.of(sent)
}

// Returns the times at which the original or its duplicate can have one of these outcomes.
fn times_of_both(outcomes: Series, delay: Size) -> List<Size> {
  claim every time: Size {
    if succeeds and not result.has(time) {
      outcomes.is_flat(time) and outcomes.is_flat(time - delay)
    }
  } by {
    outcomes.is_flat_at(time - delay)
  }

  outcomes.times() + outcomes.times().map(ms => add_times(ms, delay))
}
