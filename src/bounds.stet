// Limits on what a call does, whichever of a range of delays its `auto` backups have. They let the
// search rule out the whole range at once.
part of distribution

// Like a Distribution, with a band for each series. A side's outcomes needn't add up to one.
pub type Bounds {
  total: Nat,
  answered: Band,
  failed: Band,
  first_calls: Band,
  backup_calls: Band,
  retry_calls: Band,
} where not total.is_zero()
  claim @answered.low.mass_through(0) == 0 and @answered.high.mass_through(0) == 0

// The odds make sense, and stay within the bounds through `limit`.
pub spec fn Bounds.holds(self, actual: Odds, limit: Int) -> Bool {
  is_sound(actual)
    and actual.total == @total.value()
    and every ms in 0..=limit { @holds_at(actual, ms) }
}

spec fn Bounds.holds_at(self, actual: Odds, ms: Int) -> Bool {
  @answered.has(ms, actual.answered.at(ms))
    and @failed.has(ms, actual.failed.at(ms))
    and @first_calls.has(ms, actual.first_calls.at(ms))
    and @backup_calls.has(ms, actual.backup_calls.at(ms))
    and @retry_calls.has(ms, actual.retry_calls.at(ms))
}

fn Bounds.band(self, event: Event) -> read Band {
  match event {
    :answered => @answered
    :failed => @failed
    :first_calls => @first_calls
    :backup_calls => @backup_calls
    :retry_calls => @retry_calls
  }
}

pub fn Bounds.exactly(call: Distribution) -> Bounds {
  claim result.holds(call.odds(), last_ms)

  Bounds {
    total: call.total,
    answered: Band.exactly(call.answered),
    failed: Band.exactly(call.failed),
    first_calls: Band.exactly(call.first_calls),
    backup_calls: Band.exactly(call.backup_calls),
    retry_calls: Band.exactly(call.retry_calls),
  }
}

// Covers a backup of `call` with any delay from `earliest` to `latest`. The later the duplicate is
// due, the more is left to the original, and the less the duplicate has done by any time.
pub fn Bounds.of_backup(call: Distribution, earliest: Size, latest: Size) -> Bounds {
  claim every delay: Size {
    if succeeds and earliest <= delay <= latest {
      result.holds(call.odds().with_backup(delay), last_ms)
    }
  } by {
    call.moves_with_delay(earliest, delay, 0)
    prove every ms in 0..=last_ms { result.holds_at(call.odds().with_backup(delay), ms) } by {
      call.moves_with_delay(earliest, delay, ms)
      call.moves_with_delay(delay, latest, ms)
    }
  }

  (early, late) = (call.with_backup(earliest), call.with_backup(latest))
  Bounds {
    total: early.total,
    answered: Band { low: late.answered, high: early.answered },
    // A pair fails by its delay if the original does, and after it only if the duplicate does too.
    failed: Band {
      low: early.failed.through(earliest).plus(late.failed.after(latest)),
      high: late.failed.through(latest).plus(early.failed.after(earliest)),
    },
    first_calls: Band { low: early.first_calls, high: late.first_calls },
    backup_calls: Band {
      low: call.until_backup_answers(call.backup_calls, earliest).plus(call.all_duplicated(latest)),
      high: call.until_backup_answers(call.backup_calls, latest)
        .plus(call.all_duplicated(earliest)),
    },
    retry_calls: Band { low: early.retry_calls, high: late.retry_calls },
  }
}

pub fn Bounds.with_deadline(self, deadline: Millis) -> Bounds {
  claim every limit: Size {
    every actual: Odds {
      if @holds(actual, min(deadline, limit)) {
        result.holds(actual.with_deadline(deadline), limit)
      }
    }
  }

  Bounds {
    total: @total,
    answered: @answered.through(deadline),
    failed: Band { low: @with_timeouts(:low, deadline), high: @with_timeouts(:high, deadline) },
    first_calls: @first_calls.through(deadline - 1),
    backup_calls: @backup_calls.through(deadline - 1),
    retry_calls: @retry_calls.through(deadline - 1),
  }
}

spec fn Bounds.failed_by(self, side: Side, deadline: Int, ms: Int) -> Int {
  early = @failed.side(side).mass_through(min(ms, deadline - 1))
  if ms < deadline { return early }
  max(early, @total.value() - @answered.side(side.opposite()).mass_through(deadline))
}

// The more answers there are in time, the fewer timeouts.
fn Bounds.with_timeouts(self, side: Side, deadline: Millis) -> Series {
  claim every ms: Int { result.mass_through(ms) == @failed_by(side, deadline, ms) }

  failed = @failed.side(side).through(deadline - 1)
  ended = failed.sum().add(@answered.side(side.opposite()).sum_through(deadline))
  failed.plus(Series.at(deadline, left_over(@total, ended)))
}

pub fn Bounds.then(self, next: Bounds, limit: Size) -> Bounds {
  claim every a: Odds {
    every b: Odds {
      if succeeds and @holds(a, limit) and next.holds(b, limit) { result.holds(a.then(b), limit) }
    }
  } by {
    @holds_then(next, result, a, b, limit)
  }

  Bounds {
    total: @total.mul(next.total),
    answered: @answered.convolved(next.answered, limit),
    failed: Band.in_either(@failed, next.total, @answered, next.failed, limit),
    first_calls: Band.in_either(@first_calls, next.total, @answered, next.first_calls, limit),
    backup_calls: Band.in_either(@backup_calls, next.total, @answered, next.backup_calls, limit),
    retry_calls: Band.in_either(@retry_calls, next.total, @answered, next.retry_calls, limit),
  }
}

pub fn Bounds.with_retries(self, retries: Retries, limit: Size) -> Bounds {
  claim every actual: Odds {
    if succeeds and @holds(actual, limit) { result.holds(retries.applied_to(actual), limit) }
  }

  var so_far = self
  for done in 0..retries.most {
    invariant every actual: Odds {
      if @holds(actual, limit) {
        so_far.holds(actual.with_retries(done, retries.first_wait, retries.is_doubling), limit)
      }
    }

    so_far = so_far.or_else(retries.wait_before(done + 1), self, limit)
  }

  so_far
}

fn Bounds.or_else(self, wait: Wait, next: Bounds, limit: Size) -> Bounds {
  claim every a: Odds {
    every b: Odds {
      if succeeds and @holds(a, limit) and next.holds(b, limit) {
        result.holds(a.or_else(wait, b), limit)
      }
    }
  }

  starts = @failed.later_by(wait, limit)
  whole = Bounds {
    total: @total.mul(next.total),
    answered: Band.in_either(@answered, next.total, starts, next.answered, limit),
    failed: starts.convolved(next.failed, limit),
    first_calls: @first_calls.scaled(next.total),
    backup_calls: Band.in_either(@backup_calls, next.total, starts, next.backup_calls, limit),
    retry_calls: Band.in_either(@retry_calls, next.total, starts, next.retry_calls, limit)
      .plus(starts.convolved(next.first_calls, limit)),
  }

  prove every a: Odds {
    every b: Odds {
      if @holds(a, limit) and next.holds(b, limit) { whole.holds(a.or_else(wait, b), limit) }
    }
  } by {
    prove every ms in 0..=limit { whole.holds_at(a.or_else(wait, b), ms) } by {
      (failures, n) = (a.failed.later_by(wait), b.total)
      prove every time in 0..=ms { starts.has(time, failures.at(time)) } by {
        if time >= wait { prove @holds_at(a, time - wait) }
      }

      prove rises(failures)
      prove @holds_at(a, ms) and next.holds_at(b, 0)
      leads_within(starts, next, failures, b, ms)
      prove b.answered_after(failures, ms) == failures.followed_by(b.answered, ms)
      prove whole.answered.has(ms, a.answered.at(ms) * n + failures.followed_by(b.answered, ms))
      prove whole.failed.has(ms, failures.followed_by(b.failed, ms))
      prove whole.first_calls.has(ms, a.first_calls.at(ms) * n)
      prove whole.backup_calls.has(
        ms,
        a.backup_calls.at(ms) * n + failures.followed_by(b.backup_calls, ms),
      )
      prove whole.retry_calls.has(ms, a.or_else(wait, b).retry_calls.at(ms))
    }

    prove every ms in 0..=last_ms { ordering.is_sound_at(a.or_else(wait, b), ms) } by {
      ordering.or_else_is_sound(a, wait, b, ms)
    }
  }

  whole
}

pub data BoundedMember { copies: Copies, call: Bounds }

pub spec fn are_held(members: [BoundedMember], groups: [Group], limit: Int) -> Bool {
  members.size == groups.size and every i in 0..members.size {
    members[i].copies == groups[i].copies and members[i].call.holds(groups[i].odds, limit)
  }
}

pub fn Bounds.quorum(needed: Int, members: [BoundedMember]) -> Bounds {
  claim every limit: Size {
    every groups: [Group] {
      if are_held(members, groups, limit) {
        result.holds(Odds.quorum(needed, odds.each_copy(groups)), limit)
      }
    }
  }

  (low, high) = (Extreme.of(members, :low), Extreme.of(members, :high))
  fewest_answers = Distribution.quorum(needed, low.answers)
  whole = Bounds {
    total: fewest_answers.total,
    answered: Band {
      low: fewest_answers.answered,
      high: Distribution.quorum(needed, high.answers).answered,
    },
    failed: Band {
      low: Distribution.quorum(needed, low.failures).failed,
      high: Distribution.quorum(needed, high.failures).failed,
    },
    first_calls: sent_between(needed, :first_calls, members, low, high),
    backup_calls: sent_between(needed, :backup_calls, members, low, high),
    retry_calls: sent_between(needed, :retry_calls, members, low, high),
  }

  prove every limit: Size {
    every groups: [Group] {
      if are_held(members, groups, limit) {
        whole.holds(Odds.quorum(needed, odds.each_copy(groups)), limit)
      }
    }
  } by {
    calls = odds.each_copy(groups)
    copies_are_sound(groups)
    ordering.quorum_is_sound(needed, calls)
    low.limits_outcomes(:low, needed, members, groups, limit, 0)
    prove every ms in 0..=limit { whole.holds_at(Odds.quorum(needed, calls), ms) } by {
      low.limits_outcomes(:low, needed, members, groups, limit, ms)
      high.limits_outcomes(:high, needed, members, groups, limit, ms)
      sends_within(needed, :first_calls, members, low, high, groups, limit, ms)
      sends_within(needed, :backup_calls, members, low, high, groups, limit, ms)
      sends_within(needed, :retry_calls, members, low, high, groups, limit, ms)
    }
  }

  whole
}

// A quorum's members, with one side's answers and with the same side's failures. Those are kept
// apart, since together they may come to more than a distribution can hold.
data Extreme { answers: List<Member>, failures: List<Member> }

fn Extreme.of(members: [BoundedMember], side: Side) -> Extreme {
  claim result.is_at(side, members)

  Extreme {
    answers: each_only(members, :answered, side),
    failures: each_only(members, :failed, side),
  }
}

fn each_only(members: [BoundedMember], outcome: Event, side: Side) -> List<Member> {
  proved require outcome is :answered | :failed
  claim are_only(groups_of(result), members, outcome, side)

  members.map(member => Member { copies: member.copies, call: member.call.only(outcome, side) })
}

// Returns a call that has this outcome just as one side does, and sends nothing. Otherwise it has
// the other outcome, at a time that means nothing.
fn Bounds.only(self, outcome: Event, side: Side) -> Distribution {
  proved require outcome is :answered | :failed
  claim @is_only(result.odds(), outcome, side)

  kept = @band(outcome).side(side).capped(@total)
  rest = Series.at(1, minus(@total, kept.sum()))
  (answered, failed) = if outcome is :answered { (kept, rest) } else { (rest, kept) }
  Distribution {
    total: @total,
    answered,
    failed,
    first_calls: Series.empty(),
    backup_calls: Series.empty(),
    retry_calls: Series.empty(),
  }
}

// The sooner the other members can settle a quorum, the less each one sends.
fn sent_between(
  needed: Size,
  event: Event,
  members: [BoundedMember],
  low: Extreme,
  high: Extreme,
) -> Band {
  claim every ms: Size {
    result.low.mass_through(ms) == high.sent_by(members, needed, event, :low, ms)
      and result.high.mass_through(ms) == low.sent_by(members, needed, event, :high, ms)
  }

  Band {
    low: high.sent(needed, event, members, :low),
    high: low.sent(needed, event, members, :high),
  }
}

// Returns one side of what the members send, if their outcomes are at this extreme.
fn Extreme.sent(self, needed: Size, event: Event, members: [BoundedMember], side: Side) -> Series {
  claim every ms: Size {
    result.mass_through(ms) == @sent_by(members, needed, event, side, ms)
  }

  (answers, failures) = (each_call(@answers), each_call(@failures))
  fatal = answers.size - needed + 1
  var points = List<Point>(), own = 0
  for at, member in members {
    invariant own == members[..at].sum(one => one.copies)
    invariant every ms: Size {
      mass_of_through(points, ms) == @sent_by(members[..at], needed, event, side, ms)
    }

    answering = answers[..own] + answers[own + 1..]
    failing = failures[..own] + failures[own + 1..]
    prove odds_of(answering) == odds_of(answers).without(own)
    prove odds_of(failing) == odds_of(failures).without(own)
    sent = while_unsettled(member.call.band(event).side(side), answering, failing, needed, fatal)
    points.extend(sent.scaled(Nat.from_u64(u64(member.copies))).points)
    own += member.copies
  }

  Series.of(points)
}

pub spec fn is_best_case(best_case: Odds, actual: Odds) -> Bool {
  is_behind(actual, best_case)
    and 0 <= best_case.extra_calls() <= actual.extra_calls()
    and 0 < actual.first_calls.at(last_ms) <= best_case.first_calls.at(last_ms)
}

// Returns a request that's answered as soon as any within the bounds, with as little extra traffic.
// The time of its failures means nothing.
pub fn Bounds.best_case(self) -> Distribution {
  require not @first_calls.low.sum().is_zero()  // Every request sends a first call as it starts.
  claim every actual: Odds {
    if @holds(actual, last_ms) { is_best_case(result.odds(), actual) }
  } by {
    result.makes_sense()
  }

  Distribution {
    ..@only(:answered, :high),
    first_calls: @first_calls.high,
    backup_calls: @backup_calls.low,
    retry_calls: @retry_calls.low,
  }
}
