// Lemmas about trees of calls.
part of calls

// Of two deadlines, it's enough to apply the earlier.
proof fn early_deadline(worked: Odds, meant: Odds, own: Size, limit: Int) {
  require is_like(worked, meant, min(own, limit)), worked.with_deadline(min(own, limit)) == worked
  claim is_like(worked, meant.with_deadline(own), limit)

  if own <= limit { likeness.with_deadline(worked, meant, own, limit) }
}

spec fn is_sequence(whole: Distribution, steps: [Odds], limit: Millis?) -> Bool {
  not steps.is_empty() and is_like(whole.odds(), Odds.sequence(steps), until(limit))
}

spec fn is_sequence_so_far(so_far: Distribution?, steps: [Odds], limit: Millis?) -> Bool {
  if so_far is some(start) { is_sequence(start, steps, limit) } else { steps.is_empty() }
}

proof fn adds_step(
  so_far: Distribution,
  steps: [Odds],
  next: Odds,
  longer: Distribution,
  limit: Millis?,
) {
  require is_sequence(so_far, steps, limit), next.total > 0
  require is_like(longer.odds(), so_far.odds().then(next), until(limit))
  claim is_sequence(longer, steps + [next], limit)

  likeness.then(so_far.odds(), Odds.sequence(steps), next, next, until(limit))
  likeness.chains(
    longer.odds(),
    so_far.odds().then(next),
    Odds.sequence(steps).then(next),
    until(limit),
  )
}

proof fn like_retries(a: Odds, b: Odds, retries: Retries, limit: Int) {
  require is_like(a, b, limit)
  claim is_like(retries.applied_to(a), retries.applied_to(b), limit)

  likeness.with_retries(a, b, retries.most, retries.first_wait, retries.is_doubling, limit)
}

proof fn Call.ignores_delay(self, delay: Size?) {
  require not @is_tunable()
  claim @odds(delay) == @odds(none)

  if self is :sequence(repeats) | :quorum(_, repeats) {
    prove every repeat in repeats { repeat.call.odds(delay) == repeat.call.odds(none) } by {
      repeat.call.ignores_delay(delay)
    }

    prove groups(repeats, delay) == groups(repeats, none)
  }

  if self is :deadline(_, inner) | :backup(_, inner) | :retry(_, inner) {
    inner.ignores_delay(delay)
  }
}

// The two calls differ only in their parts, and each part stands for the other's.
spec fn Call.is_built_like(self, other: Call, delay: Size?, limit: Millis?) -> Bool {
  match (self, other) {
    (:sequence(a), :sequence(b)) =>
      are_like_groups(groups(a, delay), groups(b, delay), until(limit))
    (:quorum(m, a), :quorum(n, b)) =>
      m == n and are_like_groups(groups(a, delay), groups(b, delay), until(limit))
    (:deadline(m, a), :deadline(n, b)) =>
      m == n and is_like(a.odds(delay), b.odds(delay), min(m, until(limit)))
    (:backup(m, a), :backup(n, b)) => m == n and a.stands_for(b, delay, limit)
    (:retry(m, a), :retry(n, b)) => m == n and a.stands_for(b, delay, limit)
    else => false
  }
}

proof fn Call.has_like_parts(self, other: Call, delay: Size?, limit: Millis?) {
  require @is_built_like(other, delay, limit)
  claim @stands_for(other, delay, limit)

  if (self, other) is (:sequence(a), :sequence(b)) {
    likeness.copies(groups(a, delay), groups(b, delay), until(limit))
    likeness.sequence(each_copy(groups(a, delay)), each_copy(groups(b, delay)), until(limit))
  }

  if (self, other) is (:quorum(needed, a), :quorum(_, b)) {
    likeness.quorum(needed, each_copy(groups(a, delay)), each_copy(groups(b, delay)), until(limit))
  }

  if (self, other) is (:deadline(own, a), :deadline(_, b)) {
    likeness.with_deadline(a.odds(delay), b.odds(delay), own, until(limit))
  }

  if (self, other) is (:backup(wait, a), :backup(_, b)) and wait.chosen(delay) is some(ms) {
    likeness.with_backup(a.odds(delay), b.odds(delay), ms, until(limit))
  }

  if (self, other) is (:retry(retries, a), :retry(_, b)) {
    like_retries(a.odds(delay), b.odds(delay), retries, until(limit))
  }
}

spec fn sequence_odds(steps: [Repeat], delay: Size?) -> Odds {
  Odds.sequence(each_copy(groups(steps, delay)))
}

// A sequence's first steps can be replaced by one step that stands for them all.
proof fn joins_start(
  start: Repeat,
  rest: [Repeat],
  steps: [Repeat],
  fixed: Int,
  delay: Size?,
  limit: Int,
) {
  require 1 <= fixed <= steps.size, start.copies == 1
  require is_like(start.call.odds(delay), sequence_odds(steps[..fixed], delay), limit)
  require are_like_groups(groups(rest, delay), groups(steps[fixed..], delay), limit)
  claim is_like(sequence_odds([start] + rest, delay), sequence_odds(steps, delay), limit)

  (early, late) = (groups(steps[..fixed], delay), groups(steps[fixed..], delay))
  prove groups(steps, delay) == early + late
  odds.each_copy_of_both(early, late)
  odds.sequence_nests(each_copy(early), each_copy(late))

  first = Group { copies: 1, odds: start.call.odds(delay) }
  prove groups([start] + rest, delay) == [first] + groups(rest, delay)
  odds.each_copy_of_both([first], groups(rest, delay))

  likeness.copies(groups(rest, delay), late, limit)
  likeness.sequence(
    [first.odds] + each_copy(groups(rest, delay)),
    [Odds.sequence(each_copy(early))] + each_copy(late),
    limit,
  )
}

spec fn Call.has_idle_parts(self, delay: Size, limit: Int) -> Bool {
  match self {
    :known(_) => true
    :sequence(repeats) | :quorum(_, repeats) => every repeat in repeats {
      repeat.call.is_idle(delay, limit)
    }
    :deadline(own, inner) => inner.is_idle(delay, min(own, limit))
    :backup(wait, inner) => wait is :fixed(_) and inner.is_idle(delay, limit)
    :retry(_, inner) => inner.is_idle(delay, limit)
  }
}

proof fn Call.is_idle_by_parts(self, delay: Size, limit: Int) {
  require @has_idle_parts(delay, limit)
  claim @is_idle(delay, limit)

  if self is :sequence(repeats) | :quorum(_, repeats) {
    (tuned, plain) = (groups(repeats, delay), groups(repeats, none))
    likeness.copies(tuned, plain, limit)
    likeness.sequence(each_copy(tuned), each_copy(plain), limit)
    if self is :quorum(needed, _) {
      likeness.quorum(needed, each_copy(tuned), each_copy(plain), limit)
    }
  }

  if self is :deadline(own, inner) {
    likeness.with_deadline(inner.odds(delay), inner.odds(none), own, limit)
  }

  if self is :backup(:fixed(ms), inner) {
    likeness.with_backup(inner.odds(delay), inner.odds(none), ms, limit)
  }

  if self is :retry(retries, inner) {
    like_retries(inner.odds(delay), inner.odds(none), retries, limit)
  }
}

proof fn Call.idles_with_parts(self, wait: Size, limit: Int) {
  require every delay: Size {
    if delay >= wait { @has_idle_parts(delay, limit) }
  }

  claim @is_idle_from(wait, limit)

  prove every delay: Size {
    if delay >= wait { @is_idle(delay, limit) }
  } by {
    @is_idle_by_parts(delay, limit)
  }
}

proof fn ends_before_backup(inner: Call, single: Distribution, end: Size, delay: Size, limit: Int) {
  require inner.is_idle(delay, limit), is_like(single.odds(), inner.odds(none), limit)
  require single.odds().is_over_by(end), end <= delay

  spec pair = inner.odds(delay).with_backup(delay)
  claim is_like(pair, inner.odds(none), limit)

  likeness.chains(inner.odds(delay), inner.odds(none), single.odds(), limit)
  likeness.with_backup(inner.odds(delay), single.odds(), delay, limit)
  likeness.needless_backup(single.odds(), end, delay)
}

// The odds of a sequence's steps before `at`, followed by so many copies of that one.
spec fn first_steps(steps: [Group], at: Int, copies: Int) -> Odds {
  if not (0 <= at < steps.size) { return Odds.sequence(each_copy(steps)) }
  Odds.sequence(each_copy(steps[..at]) + odds.repeated(steps[at].odds, copies))
}

spec fn holds_so_far(
  so_far: Bounds?,
  steps: [BoundedMember],
  at: Int,
  copies: Int,
  limit: Int,
) -> Bool {
  every actual: [Group] {
    if so_far is some(start) and distribution.are_held(steps, actual, limit) {
      start.holds(first_steps(actual, at, copies), limit)
    }
  }
}

proof fn takes_step(steps: [Group], at: Int, done: Int) {
  require 0 <= at < steps.size, done >= 0, done > 0 or (at > 0 and steps[at - 1].copies > 0)
  claim first_steps(steps, at, done + 1) == first_steps(steps, at, done).then(steps[at].odds)
}

// A longer `auto` delay never makes an answer come sooner, unless it's inside a backup or a retry.
pub proof fn Call.is_slower_when_later(self, late: Size, early: Size) {
  require early == late or (early < late and not @resends_auto())
  claim is_behind(@odds(late), @odds(early))

  if self is :sequence(repeats) | :quorum(_, repeats) {
    prove every repeat in repeats {
      is_behind(repeat.call.odds(late), repeat.call.odds(early))
    } by {
      repeat.call.is_slower_when_later(late, early)
    }

    (slow, fast) = (groups(repeats, late), groups(repeats, early))
    ordering.copies(slow, fast)
    ordering.sequence(each_copy(slow), each_copy(fast))
    if self is :quorum(needed, _) { ordering.quorum(needed, each_copy(slow), each_copy(fast)) }
  }

  if self is :deadline(limit, inner) {
    inner.is_slower_when_later(late, early)
    ordering.with_deadline(inner.odds(late), inner.odds(early), limit)
  }

  if self is :backup(wait, inner) {
    inner.is_slower_when_later(early, early)
    if early < late { inner.ignores_delay(early) }

    if wait is :fixed(ms) {
      ordering.with_backup(inner.odds(early), ms, ms)
    } else {
      ordering.with_backup(inner.odds(early), late, early)
    }
  }

  if self is :retry(retries, inner) {
    inner.is_slower_when_later(early, early)

    // The delay can't matter to a retry that has no `auto` backup inside it.
    if early < late {
      inner.ignores_delay(early)
      inner.ignores_delay(late)
    }

    ordering.retries_are_sound(
      inner.odds(early),
      retries.most,
      retries.first_wait,
      retries.is_doubling,
    )
  }
}
