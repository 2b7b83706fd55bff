// What each way of combining calls means, as formulas for every millisecond. Only claims use these.
// They have none of the program's shortcuts, and must share no code with it.

part odds_lemmas

import ./curve { Curve, last_ms }

// Each curve is the weight, out of `total`, that has been reached by each time.
pub spec data Odds {
  total: Int,
  answered: Curve,
  failed: Curve,
  first_calls: Curve,
  backup_calls: Curve,
  retry_calls: Curve,
}

pub type Event = answered | failed | first_calls | backup_calls | retry_calls

pub spec fn Odds.curve(self, event: Event) -> Curve {
  match event {
    :answered => @answered
    :failed => @failed
    :first_calls => @first_calls
    :backup_calls => @backup_calls
    :retry_calls => @retry_calls
  }
}

// All the calls that count as extra traffic.
pub spec fn Odds.extra_calls(self) -> Int { @backup_calls.at(last_ms) + @retry_calls.at(last_ms) }

// The call has always ended by `end`, and nothing happens after that.
pub spec fn Odds.is_over_by(self, end: Int) -> Bool {
  @answered.at(end) + @failed.at(end) == @total
    and @answered.is_flat_from(end)
    and @failed.is_flat_from(end)
    and @first_calls.is_flat_from(end)
    and @backup_calls.is_flat_from(end)
    and @retry_calls.is_flat_from(end)
}

pub spec fn Odds.equals_through(self, other: Odds, limit: Int) -> Bool {
  @total == other.total and every ms in 0..=limit {
    @answered.at(ms) == other.answered.at(ms)
      and @failed.at(ms) == other.failed.at(ms)
      and @first_calls.at(ms) == other.first_calls.at(ms)
      and @backup_calls.at(ms) == other.backup_calls.at(ms)
      and @retry_calls.at(ms) == other.retry_calls.at(ms)
  }
}

// From `limit` on, whatever wasn't answered by then has failed, and nothing more is sent.
pub spec fn Odds.with_deadline(self, limit: Int) -> Odds {
  Odds {
    total: @total,
    answered: Curve.of(ms => @answered.at(min(ms, limit))),
    failed: Curve.of(ms => if ms < limit { @failed.at(ms) } else { @total - @answered.at(limit) }),
    first_calls: Curve.of(ms => @first_calls.at(min(ms, limit - 1))),
    backup_calls: Curve.of(ms => @backup_calls.at(min(ms, limit - 1))),
    retry_calls: Curve.of(ms => @retry_calls.at(min(ms, limit - 1))),
  }
}

// `next` starts at this call's answer. A failure or a send can come from either of the two.
pub spec fn Odds.then(self, next: Odds) -> Odds {
  Odds {
    total: @total * next.total,
    answered: Curve.of(ms => @answered.followed_by(next.answered, ms)),
    failed: @in_either_step(@failed, next.failed, next.total),
    first_calls: @in_either_step(@first_calls, next.first_calls, next.total),
    backup_calls: @in_either_step(@backup_calls, next.backup_calls, next.total),
    retry_calls: @in_either_step(@retry_calls, next.retry_calls, next.total),
  }
}

spec fn Odds.in_either_step(self, own: Curve, next: Curve, next_total: Int) -> Curve {
  Curve.of(ms => own.at(ms) * next_total + @answered.followed_by(next, ms))
}

// A plan can't have an empty sequence, so it's given the odds of a call that does nothing.
pub spec fn Odds.sequence(steps: [Odds]) -> Odds {
  if steps.size > 1 {
    return Odds.sequence(steps[..steps.size - 1]).then(steps[steps.size - 1])
  }

  if steps.size == 1 { return steps[0] }
  zero = Curve.of(_ => 0)
  Odds {
    total: 1,
    answered: zero,
    failed: zero,
    first_calls: zero,
    backup_calls: zero,
    retry_calls: zero,
  }
}

// A duplicate starts at `delay`, unless the call has ended by then. The first answer ends both, and
// all that the duplicate sends is a backup call.
pub spec fn Odds.with_backup(self, delay: Int) -> Odds {
  Odds {
    total: @total * @total,
    answered: Curve.of(ms => @pair_answered(delay, ms)),
    failed: Curve.of(ms => @pair_failed(delay, ms)),
    first_calls: Curve.of(ms => @sent_by_original(@first_calls, delay, ms)),
    backup_calls: Curve.of(ms => {
      @sent_by_original(@backup_calls, delay, ms)
        + @sent_by_duplicate(@first_calls, delay, ms)
        + @sent_by_duplicate(@backup_calls, delay, ms)
        + @sent_by_duplicate(@retry_calls, delay, ms)
    }),
    retry_calls: Curve.of(ms => @sent_by_original(@retry_calls, delay, ms)),
  }
}

// Either the original has answered, or it needed its duplicate and that has.
pub spec fn Odds.pair_answered(self, delay: Int, ms: Int) -> Int {
  if ms <= delay { return @answered.at(ms) * @total }
  @answered.at(ms) * @total + @needs_duplicate(delay, ms) * @answered.at(ms - delay)
}

// Either the original failed before its duplicate was due, or both have failed.
pub spec fn Odds.pair_failed(self, delay: Int, ms: Int) -> Int {
  if ms <= delay { return @failed.at(ms) * @total }
  @failed.at(delay) * @total + (@failed.at(ms) - @failed.at(delay)) * @failed.at(ms - delay)
}

// The call hadn't ended at `delay`, and still has no answer at `ms`, which is no earlier.
pub spec fn Odds.needs_duplicate(self, delay: Int, ms: Int) -> Int {
  @total - @answered.at(ms) - @failed.at(delay)
}

pub spec fn Odds.sent_by_original(self, calls: Curve, delay: Int, ms: Int) -> Int {
  calls.weighted_through(@original_wanted(delay), ms)
}

pub spec fn Odds.sent_by_duplicate(self, calls: Curve, delay: Int, ms: Int) -> Int {
  calls.weighted_through(@duplicate_wanted(delay), ms - delay)
}

// The original goes on until its duplicate has answered.
pub spec fn Odds.original_wanted(self, delay: Int) -> Curve {
  Curve.of(ms => @total - @answered.at(ms - delay))
}

// The duplicate goes on until the original has answered. Its times count from its own start.
pub spec fn Odds.duplicate_wanted(self, delay: Int) -> Curve {
  Curve.of(ms => @needs_duplicate(delay, min(delay + ms, last_ms)))
}

// The call is tried again after each failure, at most `most` times.
pub spec fn Odds.with_retries(self, most: Int, first_wait: Size, is_doubling: Bool) -> Odds {
  if most <= 0 { return self }
  wait = nth_wait(most, first_wait, is_doubling)
  @with_retries(most - 1, first_wait, is_doubling).or_else(wait, self)
}

// The wait before the `n`th retry.
pub spec fn nth_wait(n: Int, first_wait: Size, is_doubling: Bool) -> Int {
  claim result >= first_wait

  if n > 1 and is_doubling { 2 * nth_wait(n - 1, first_wait, is_doubling) } else { first_wait }
}

// `next` starts `wait` after this call's failure, and the pair fails only when it does too. Its
// backup calls stay backup calls, and all else that it sends is a retry call.
pub spec fn Odds.or_else(self, wait: Int, next: Odds) -> Odds {
  starts = @failed.later_by(wait)
  Odds {
    total: @total * next.total,
    answered: Curve.of(ms => @answered.at(ms) * next.total + next.answered_after(starts, ms)),
    failed: Curve.of(ms => starts.followed_by(next.failed, ms)),
    first_calls: Curve.of(ms => @first_calls.at(ms) * next.total),
    backup_calls: Curve.of(ms => {
      @backup_calls.at(ms) * next.total + starts.followed_by(next.backup_calls, ms)
    }),
    retry_calls: Curve.of(ms => {
      @retry_calls.at(ms) * next.total
        + starts.followed_by(next.first_calls, ms)
        + starts.followed_by(next.retry_calls, ms)
    }),
  }
}

// An answer takes time, so only a call that starts before `ms` can have one by then.
pub spec fn Odds.answered_after(self, starts: Curve, ms: Int) -> Int {
  starts.weighted_through(@answered.by_start(ms), ms - 1)
}

// The calls start together. They're answered once `needed` of them are, and fail once too few are
// left for that. Each goes on sending until the others have settled the matter.
pub spec fn Odds.quorum(needed: Int, calls: [Odds]) -> Odds {
  Odds {
    total: product(calls),
    answered: Curve.of(ms => weight_of_some(needed, calls, :answered, ms)),
    failed: Curve.of(ms => weight_of_some(calls.size - needed + 1, calls, :failed, ms)),
    first_calls: Curve.of(ms => sent_by_members(calls.size, needed, calls, :first_calls, ms)),
    backup_calls: Curve.of(ms => sent_by_members(calls.size, needed, calls, :backup_calls, ms)),
    retry_calls: Curve.of(ms => sent_by_members(calls.size, needed, calls, :retry_calls, ms)),
  }
}

pub spec fn product(calls: [Odds]) -> Int {
  last = calls.last() else return 1
  product(calls[..calls.size - 1]) * last.total
}

// The weight with which at least `count` of the calls have had this event by `ms`.
pub spec fn weight_of_some(count: Int, calls: [Odds], event: Event, ms: Int) -> Int {
  claim if count <= 0 { result == product(calls) }

  last = calls.last() else return if count <= 0 { 1 } else { 0 }
  rest = calls[..calls.size - 1]
  weight_of_some(count, rest, event, ms) * (last.total - last.curve(event).at(ms))
    + weight_of_some(count - 1, rest, event, ms) * last.curve(event).at(ms)
}

// What the first `count` of a quorum's calls have sent by `ms`.
pub spec fn sent_by_members(count: Int, needed: Int, calls: [Odds], event: Event, ms: Int) -> Int {
  if count <= 0 or count > calls.size { return 0 }
  wanted = unsettled(calls.without(count - 1), needed, calls.size - needed + 1)
  sent_by_members(count - 1, needed, calls, event, ms)
    + calls[count - 1].curve(event).weighted_through(wanted, ms)
}

// The weight with which the calls have had neither `needed` answers nor `fatal` failures.
pub spec fn unsettled(calls: [Odds], needed: Int, fatal: Int) -> Curve {
  Curve.of(ms => {
    product(calls)
      - weight_of_some(needed, calls, :answered, ms)
      - weight_of_some(fatal, calls, :failed, ms)
  })
}

// Independent calls that all have the same odds.
pub spec data Group { copies: Int, odds: Odds }

// Lists each group's odds once for every copy.
pub spec fn each_copy(groups: [Group]) -> [Odds] {
  last = groups.last() else return []
  each_copy(groups[..groups.size - 1]) + repeated(last.odds, last.copies)
}

pub spec fn repeated(odds: Odds, copies: Int) -> [Odds] {
  claim result.size == max(copies, 0) and every one in result { one == odds }

  if copies <= 0 { [] } else { repeated(odds, copies - 1) + [odds] }
}
