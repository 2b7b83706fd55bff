// Limits on what a call does, whichever of a range of delays its `auto` backups have. They let the
// search rule out the whole range at once.
part of distribution

// Like a Distribution, with a band in place of each series. A side's outcomes needn't add up to
// one.
pub type Bounds {
  total: Nat,
  answered: Band,
  failed: Band,
  first_calls: Band,
  backup_calls: Band,
  retry_calls: Band,
} where not total.is_zero()
  claim @answered.low.mass_through(0) == 0 and @answered.high.mass_through(0) == 0

pub fn Bounds.exactly(call: Distribution) -> Bounds {
  Bounds {
    total: call.total,
    answered: Band.exactly(call.answered),
    failed: Band.exactly(call.failed),
    first_calls: Band.exactly(call.first_calls),
    backup_calls: Band.exactly(call.backup_calls),
    retry_calls: Band.exactly(call.retry_calls),
  }
}

// Covers a backup of `call` with any delay from `earliest` to `latest`. The later the duplicate is
// due, the more is left to the original, and the less the duplicate has done by any time.
pub fn Bounds.of_backup(call: Distribution, earliest: Size, latest: Size) -> Bounds {
  (early, late) = (call.with_backup(earliest), call.with_backup(latest))
  Bounds {
    total: early.total,
    answered: Band { low: late.answered, high: early.answered },
    failed: Band {
      low: early.failed.through(earliest).plus(late.failed.after(latest)),
      high: late.failed.through(latest).plus(early.failed.after(earliest)),
    },
    first_calls: Band { low: early.first_calls, high: late.first_calls },
    backup_calls: Band {
      low: call.until_backup_answers(call.backup_calls, earliest).plus(call.all_duplicated(latest)),
      high: call.until_backup_answers(call.backup_calls, latest)
        .plus(call.all_duplicated(earliest)),
    },
    retry_calls: Band { low: early.retry_calls, high: late.retry_calls },
  }
}

pub fn Bounds.with_deadline(self, deadline: Millis) -> Bounds {
  Bounds {
    total: @total,
    answered: @answered.through(deadline),
    failed: Band { low: @with_timeouts(:low, deadline), high: @with_timeouts(:high, deadline) },
    first_calls: @first_calls.through(deadline - 1),
    backup_calls: @backup_calls.through(deadline - 1),
    retry_calls: @retry_calls.through(deadline - 1),
  }
}

// The more answers there are in time, the fewer timeouts.
fn Bounds.with_timeouts(self, side: Side, deadline: Millis) -> Series {
  failed = @failed.side(side).through(deadline - 1)
  ended = failed.sum().add(@answered.side(side.opposite()).sum_through(deadline))
  failed.plus(Series.at(deadline, left_over(@total, ended)))
}

// Upper limits can add up to more than the whole, and then nothing is sure to be left.
fn left_over(whole: Nat, used: Nat) -> Nat { whole.checked_sub(used) else Nat.zero() }

pub fn Bounds.then(self, next: Bounds, limit: Size) -> Bounds {
  Bounds {
    total: @total.mul(next.total),
    answered: @answered.convolved(next.answered, limit),
    failed: in_either(@failed, next.total, @answered, next.failed, limit),
    first_calls: in_either(@first_calls, next.total, @answered, next.first_calls, limit),
    backup_calls: in_either(@backup_calls, next.total, @answered, next.backup_calls, limit),
    retry_calls: in_either(@retry_calls, next.total, @answered, next.retry_calls, limit),
  }
}

// Combines what happens during one call with what happens during the next, from its `starts` on.
fn in_either(own: Band, next_total: Nat, starts: Band, next: Band, limit: Size) -> Band {
  own.scaled(next_total).plus(starts.convolved(next, limit))
}

pub fn Bounds.with_retries(self, retries: Retries, limit: Size) -> Bounds {
  var so_far = self
  for done in 0..retries.most {
    so_far = so_far.or_else(retries.wait_before(done + 1), self, limit)
  }

  so_far
}

fn Bounds.or_else(self, wait: Wait, next: Bounds, limit: Size) -> Bounds {
  starts = @failed.later_by(wait, limit)
  Bounds {
    total: @total.mul(next.total),
    answered: in_either(@answered, next.total, starts, next.answered, limit),
    failed: starts.convolved(next.failed, limit),
    first_calls: @first_calls.scaled(next.total),
    backup_calls: in_either(@backup_calls, next.total, starts, next.backup_calls, limit),
    retry_calls: in_either(@retry_calls, next.total, starts, next.retry_calls, limit)
      .plus(starts.convolved(next.first_calls, limit)),
  }
}

pub data BoundedMember { copies: Copies, call: Bounds }

pub fn Bounds.quorum(needed: Int, members: [BoundedMember]) -> Bounds {
  (low, high) = (Extreme.of(members, :low), Extreme.of(members, :high))
  fewest_answers = Distribution.quorum(needed, low.answers)
  Bounds {
    total: fewest_answers.total,
    answered: Band {
      low: fewest_answers.answered,
      high: Distribution.quorum(needed, high.answers).answered,
    },
    failed: Band {
      low: Distribution.quorum(needed, low.failures).failed,
      high: Distribution.quorum(needed, high.failures).failed,
    },
    first_calls: sent_between(needed, :first_calls, members, low, high),
    backup_calls: sent_between(needed, :backup_calls, members, low, high),
    retry_calls: sent_between(needed, :retry_calls, members, low, high),
  }
}

// A quorum's members, with one side's answers and with the same side's failures. Those are kept
// apart, since together they may come to more than a distribution can hold.
data Extreme { answers: List<Member>, failures: List<Member> }

fn Extreme.of(members: [BoundedMember], side: Side) -> Extreme {
  Extreme {
    answers: each_only(members, :answered, side),
    failures: each_only(members, :failed, side),
  }
}

fn each_only(members: [BoundedMember], outcome: Event, side: Side) -> List<Member> {
  members.map(member => Member { copies: member.copies, call: member.call.only(outcome, side) })
}

fn Bounds.band(self, event: Event) -> read Band {
  match event {
    :answered => @answered
    :failed => @failed
    :first_calls => @first_calls
    :backup_calls => @backup_calls
    :retry_calls => @retry_calls
  }
}

// Returns a call that has this outcome just as one side does, and sends nothing. Otherwise it has
// the other outcome, at a time that means nothing.
fn Bounds.only(self, outcome: Event, side: Side) -> Distribution {
  kept = @band(outcome).side(side).capped(@total)
  rest = Series.at(1, minus(@total, kept.sum()))
  (answered, failed) = if outcome is :answered { (kept, rest) } else { (rest, kept) }
  Distribution {
    total: @total,
    answered,
    failed,
    first_calls: Series.empty(),
    backup_calls: Series.empty(),
    retry_calls: Series.empty(),
  }
}

// The sooner the other members can settle a quorum, the less each one sends.
fn sent_between(
  needed: Size,
  event: Event,
  members: [BoundedMember],
  low: Extreme,
  high: Extreme,
) -> Band {
  Band {
    low: high.sent(needed, event, members, :low),
    high: low.sent(needed, event, members, :high),
  }
}

// Returns one side of what the members send, if their outcomes are at this extreme.
fn Extreme.sent(self, needed: Size, event: Event, members: [BoundedMember], side: Side) -> Series {
  (answers, failures) = (each_call(@answers), each_call(@failures))
  fatal = answers.size - needed + 1
  var points = List<Point>(), own = 0
  for member in members {
    answering = answers[..own] + answers[own + 1..]
    failing = failures[..own] + failures[own + 1..]
    sent = member.call.band(event).side(side).weighted(ms => {
      settled =
        reached_by(needed, answering, :answered, ms).add(reached_by(fatal, failing, :failed, ms))
      left_over(reached_by(0, answering, :answered, ms), settled)
    })

    points.extend(sent.scaled(Nat.from_u64(u64(member.copies))).points)
    own += member.copies
  }

  Series.of(points)
}

// Returns a request that's answered as soon as any within the bounds, with as little extra traffic.
// The time of its failures means nothing.
pub fn Bounds.best_case(self) -> Distribution {
  Distribution {
    ..@only(:answered, :high),
    first_calls: @first_calls.high,
    backup_calls: @backup_calls.low,
    retry_calls: @retry_calls.low,
  }
}
