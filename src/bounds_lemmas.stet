// Lemmas for the claims in bounds.stet.
part of distribution

proof fn Distribution.makes_sense(self) { claim is_sound(@odds()) }

proof fn grows_with_time(one: Curve, factor: Curve, early: Int, late: Int) {
  require early <= late <= last_ms, rises(one), every ms in 0..=late { factor.at(ms) >= 0 }
  claim one.weighted_through(factor, early) <= one.weighted_through(factor, late)
  decreases late - early

  if early < late { grows_with_time(one, factor, early, late - 1) }
}

// A later backup leaves more of these calls to the original, and has sent fewer of its own.
proof fn later_backup_sends(call: Odds, calls: Series, early: Size, late: Size, ms: Size) {
  require is_sound(call), early <= late

  spec sent = calls.curve()
  claim call.sent_by_original(sent, early, ms) <= call.sent_by_original(sent, late, ms)
  claim call.sent_by_duplicate(sent, late, ms) <= call.sent_by_duplicate(sent, early, ms)

  (cut_early, cut_late) = (call.original_wanted(early), call.original_wanted(late))
  prove every time in 0..=ms { 0 <= cut_early.at(time) <= cut_late.at(time) } by {
    ordering.is_sound_between(call, time - late, time - early)
  }

  ordering.grows_with_factor(sent, cut_early, cut_late, ms)

  (less, more) = (call.duplicate_wanted(late), call.duplicate_wanted(early))
  prove every time in 0..=ms { 0 <= less.at(time) <= more.at(time) } by {
    ordering.is_sound_between(call, early, late)
    ordering.is_sound_between(call, late, min(late + time, last_ms))
    ordering.is_sound_between(call, min(early + time, last_ms), min(late + time, last_ms))
  }

  ordering.grows_with_factor(sent, less, more, ms - late)
  grows_with_time(sent, more, ms - late, ms - early)
}

// The weight with which the original has failed before its duplicate was due.
spec fn failed_alone(call: Odds, delay: Int, ms: Int) -> Int {
  call.pair_failed(delay, min(ms, delay))
}

spec fn both_failed(call: Odds, delay: Int, ms: Int) -> Int {
  call.pair_failed(delay, ms) - failed_alone(call, delay, ms)
}

proof fn later_backup_fails(call: Odds, early: Size, late: Size, ms: Size) {
  require is_sound(call), early <= late
  claim failed_alone(call, early, ms) <= failed_alone(call, late, ms)
  claim both_failed(call, late, ms) <= both_failed(call, early, ms)

  ordering.is_sound_between(call, min(ms, early), min(ms, late))
  ordering.is_sound_between(call, min(ms, late), ms)
  ordering.is_sound_between(call, ms - late, ms - early)
}

// All that moves with a backup's delay, moves one way.
proof fn Distribution.moves_with_delay(self, early: Size, late: Size, ms: Size) {
  require early <= late

  spec call = @odds()
  spec a = call.with_backup(early)
  spec b = call.with_backup(late)
  claim is_sound(b) and b.answered.at(ms) <= a.answered.at(ms)
  claim failed_alone(call, early, ms) <= failed_alone(call, late, ms)
  claim both_failed(call, late, ms) <= both_failed(call, early, ms)
  claim a.first_calls.at(ms) <= b.first_calls.at(ms)
  claim a.retry_calls.at(ms) <= b.retry_calls.at(ms)
  claim call.sent_by_original(call.backup_calls, early, ms)
    <= call.sent_by_original(call.backup_calls, late, ms)
  claim @duplicated_by(late, ms) <= @duplicated_by(early, ms)

  ordering.with_backup(call, late, early)
  later_backup_fails(call, early, late, ms)
  later_backup_sends(call, @first_calls, early, late, ms)
  later_backup_sends(call, @backup_calls, early, late, ms)
  later_backup_sends(call, @retry_calls, early, late, ms)
}

// `follows_within`, for all that the next call does.
proof fn leads_within(first: Band, next: Bounds, starts: Curve, actual: Odds, ms: Size) {
  require rises(starts), first.holds(starts, ms), next.holds(actual, ms)
  claim first.is_followed_within(next.answered, starts, actual.answered, ms)
  claim first.is_followed_within(next.failed, starts, actual.failed, ms)
  claim first.is_followed_within(next.first_calls, starts, actual.first_calls, ms)
  claim first.is_followed_within(next.backup_calls, starts, actual.backup_calls, ms)
  claim first.is_followed_within(next.retry_calls, starts, actual.retry_calls, ms)

  first.follows_within(next.answered, starts, actual.answered, ms)
  first.follows_within(next.failed, starts, actual.failed, ms)
  first.follows_within(next.first_calls, starts, actual.first_calls, ms)
  first.follows_within(next.backup_calls, starts, actual.backup_calls, ms)
  first.follows_within(next.retry_calls, starts, actual.retry_calls, ms)
}

proof fn Bounds.holds_then(self, next: Bounds, both: Bounds, a: Odds, b: Odds, limit: Size) {
  require @holds(a, limit), next.holds(b, limit), both.total.value() == a.total * b.total
  require both.answered.is_convolution(@answered, next.answered, limit)
  require both.failed.is_in_either(@failed, b.total, @answered, next.failed, limit)
  require both.first_calls.is_in_either(@first_calls, b.total, @answered, next.first_calls, limit)
  require both.backup_calls.is_in_either(
    @backup_calls, b.total, @answered, next.backup_calls, limit,
  )
  require both.retry_calls.is_in_either(@retry_calls, b.total, @answered, next.retry_calls, limit)
  claim both.holds(a.then(b), limit)

  ordering.then_is_sound(a, b)
  prove every ms in 0..=limit { both.holds_at(a.then(b), ms) } by {
    leads_within(@answered, next, a.answered, b, ms)
    prove @holds_at(a, ms)
    prove both.failed.has(ms, a.then(b).failed.at(ms))
    prove both.first_calls.has(ms, a.then(b).first_calls.at(ms))
    prove both.backup_calls.has(ms, a.then(b).backup_calls.at(ms))
    prove both.retry_calls.has(ms, a.then(b).retry_calls.at(ms))
  }
}

spec fn Bounds.is_only(self, call: Odds, outcome: Event, side: Side) -> Bool {
  call.total == @total.value() and every ms: Size {
    call.curve(outcome).at(ms) == min(@band(outcome).side(side).mass_through(ms), call.total)
  }
}

spec fn are_only(calls: [Group], members: [BoundedMember], outcome: Event, side: Side) -> Bool {
  calls.size == members.size and every i in 0..calls.size {
    calls[i].copies == members[i].copies and members[i].call.is_only(calls[i].odds, outcome, side)
  }
}

spec fn Extreme.is_at(self, side: Side, members: [BoundedMember]) -> Bool {
  are_only(groups_of(@answers), members, :answered, side)
    and are_only(groups_of(@failures), members, :failed, side)
}

spec fn copies_of(members: [Member]) -> [Odds] { odds.each_copy(groups_of(members)) }

// What `Extreme.sent` adds up, for the quorum's first members.
spec fn Extreme.sent_by(
  self,
  members: [BoundedMember],
  needed: Int,
  event: Event,
  side: Side,
  ms: Int,
) -> Int {
  last = members.last() else return 0
  rest = members[..members.size - 1]
  (answers, failures, own) =
    (copies_of(@answers), copies_of(@failures), rest.sum(one => one.copies))
  if not (0 <= own < min(answers.size, failures.size)) { return 0 }
  wanted =
    unsettled_apart(answers.without(own), failures.without(own), needed, answers.size - needed + 1)
  @sent_by(rest, needed, event, side, ms)
    + last.call.band(event).side(side).curve().weighted_through(wanted, ms) * last.copies
}

proof fn copies_are_sound(groups: [Group]) {
  require every group in groups { is_sound(group.odds) }
  claim every call in odds.each_copy(groups) { is_sound(call) }

  if not groups.is_empty() { copies_are_sound(groups[..groups.size - 1]) }
}

spec fn are_at_side(side: Side, bounds: [Odds], calls: [Odds], outcome: Event, ms: Int) -> Bool {
  if side is :low {
    ordering.are_less_likely(bounds, ms, calls, ms, outcome)
  } else {
    ordering.are_less_likely(calls, ms, bounds, ms, outcome)
  }
}

proof fn only_is_at_side(
  side: Side,
  only: [Group],
  members: [BoundedMember],
  groups: [Group],
  outcome: Event,
  limit: Size,
  ms: Size,
) {
  require outcome is :answered | :failed, ms <= limit
  require are_only(only, members, outcome, side), are_held(members, groups, limit)
  claim are_at_side(side, odds.each_copy(only), odds.each_copy(groups), outcome, ms)

  n = members.size - 1
  if n >= 0 {
    only_is_at_side(side, only[..n], members[..n], groups[..n], outcome, limit, ms)
    prove members[n].call.holds_at(groups[n].odds, ms) and ordering.is_sound_at(groups[n].odds, ms)
    prove are_at_side(side, [only[n].odds], [groups[n].odds], outcome, ms)
  }
}

proof fn weighs_at_side(
  side: Side,
  count: Int,
  bounds: [Odds],
  calls: [Odds],
  outcome: Event,
  ms: Int,
) {
  require are_at_side(side, bounds, calls, outcome, ms)
  claim bounds.size == calls.size and odds.product(bounds) == odds.product(calls)
  claim side.admits(
    odds.weight_of_some(count, bounds, outcome, ms),
    odds.weight_of_some(count, calls, outcome, ms),
  )

  if side is :low {
    ordering.some_grow(count, bounds, ms, count, calls, ms, outcome)
  } else {
    ordering.some_grow(count, calls, ms, count, bounds, ms, outcome)
  }
}

proof fn Extreme.limits_outcomes(
  self,
  side: Side,
  needed: Int,
  members: [BoundedMember],
  groups: [Group],
  limit: Size,
  ms: Size,
) {
  require @is_at(side, members), are_held(members, groups, limit), ms <= limit

  spec actual = Odds.quorum(needed, odds.each_copy(groups))
  spec answers = Odds.quorum(needed, copies_of(@answers))
  spec failures = Odds.quorum(needed, copies_of(@failures))
  claim answers.total == actual.total
  claim side.admits(answers.answered.at(ms), actual.answered.at(ms))
  claim side.admits(failures.failed.at(ms), actual.failed.at(ms))

  calls = odds.each_copy(groups)
  only_is_at_side(side, groups_of(@answers), members, groups, :answered, limit, ms)
  only_is_at_side(side, groups_of(@failures), members, groups, :failed, limit, ms)
  weighs_at_side(side, needed, copies_of(@answers), calls, :answered, ms)
  weighs_at_side(side, calls.size - needed + 1, copies_of(@failures), calls, :failed, ms)
}

// As time passes, a quorum only gets less likely to be unsettled.
proof fn unsettled_falls(others: [Odds], needed: Int, fatal: Int, ms: Size) {
  require needed + fatal > others.size, every call in others { is_sound(call) }

  spec wanted = odds.unsettled(others, needed, fatal)
  claim 0 <= wanted.at(ms) and (ms == 0 or wanted.at(ms) <= wanted.at(ms - 1))

  ordering.outcomes_exclude(needed, fatal, others, ms)
  ordering.some_grow(needed, others, ms - 1, needed, others, ms, :answered)
  ordering.some_grow(fatal, others, ms - 1, fatal, others, ms, :failed)
}

proof fn Extreme.limits_wanted(
  self,
  side: Side,
  needed: Int,
  own: Int,
  members: [BoundedMember],
  groups: [Group],
  limit: Size,
  ms: Size,
) {
  require @is_at(side.opposite(), members), are_held(members, groups, limit), ms <= limit

  spec calls = odds.each_copy(groups)

  require 0 <= own < calls.size

  spec fatal = calls.size - needed + 1
  claim copies_of(@answers).size == calls.size and copies_of(@failures).size == calls.size
  claim side.admits(
    unsettled_apart(
      copies_of(@answers).without(own),
      copies_of(@failures).without(own),
      needed,
      fatal,
    ).at(ms),
    odds.unsettled(calls.without(own), needed, fatal).at(ms),
  )

  far = side.opposite()
  only_is_at_side(far, groups_of(@answers), members, groups, :answered, limit, ms)
  only_is_at_side(far, groups_of(@failures), members, groups, :failed, limit, ms)
  others = calls.without(own)
  weighs_at_side(far, needed, copies_of(@answers).without(own), others, :answered, ms)
  weighs_at_side(far, fatal, copies_of(@failures).without(own), others, :failed, ms)
  copies_are_sound(groups)
  unsettled_falls(others, needed, fatal, ms)
}

proof fn weighted_at_side(
  side: Side,
  bound: Series,
  open: Curve,
  sent: Curve,
  wanted: Curve,
  ms: Size,
) {
  require every time in 0..=ms { side.admits(bound.mass_through(time), sent.at(time)) }
  require every time in 0..=ms {
    open.at(time) >= 0 and side.admits(open.at(time), wanted.at(time))
  }

  require every time: Size {
    0 <= wanted.at(time) and (time == 0 or wanted.at(time) <= wanted.at(time - 1))
  }

  claim side.admits(bound.curve().weighted_through(open, ms), sent.weighted_through(wanted, ms))

  if side is :low {
    ordering.grows_with_factor(bound.curve(), open, wanted, ms)
    ordering.grows_with_curve(bound.curve(), sent, wanted, ms)
  } else {
    ordering.grows_with_curve(sent, bound.curve(), wanted, ms)
    ordering.grows_with_factor(bound.curve(), wanted, open, ms)
  }
}

proof fn counts_copies(members: [BoundedMember], groups: [Group], limit: Int) {
  require are_held(members, groups, limit)
  claim odds.each_copy(groups).size == members.sum(one => one.copies)

  n = members.size - 1
  if n >= 0 { counts_copies(members[..n], groups[..n], limit) }
}

// The first `count` members send no less than their low side says, and no more than their high one.
proof fn Extreme.limits_sends(
  self,
  side: Side,
  count: Int,
  needed: Int,
  event: Event,
  members: [BoundedMember],
  groups: [Group],
  limit: Size,
  ms: Size,
) {
  require @is_at(side.opposite(), members), are_held(members, groups, limit), ms <= limit
  require 0 <= count <= members.size

  spec calls = odds.each_copy(groups)
  claim side.admits(
    @sent_by(members[..count], needed, event, side, ms),
    odds.sent_by_members(odds.each_copy(groups[..count]).size, needed, calls, event, ms),
  )

  n = count - 1
  if n >= 0 {
    @limits_sends(side, n, needed, event, members, groups, limit, ms)
    counts_copies(members[..n], groups[..n], limit)
    own = odds.each_copy(groups[..n]).size
    odds.copies_are_adjacent(groups, n)
    odds.copies_send_alike(own, groups[n].copies, needed, calls, event, ms)
    @limits_wanted(side, needed, own, members, groups, limit, ms)

    fatal = calls.size - needed + 1
    open = unsettled_apart(
      copies_of(@answers).without(own),
      copies_of(@failures).without(own),
      needed,
      fatal,
    )
    wanted = odds.unsettled(calls.without(own), needed, fatal)
    prove every time in 0..=ms {
      open.at(time) >= 0 and side.admits(open.at(time), wanted.at(time))
    } by {
      @limits_wanted(side, needed, own, members, groups, limit, time)
    }

    copies_are_sound(groups)
    prove every time: Size {
      0 <= wanted.at(time) and (time == 0 or wanted.at(time) <= wanted.at(time - 1))
    } by {
      unsettled_falls(calls.without(own), needed, fatal, time)
    }

    (bound, sent) = (members[n].call.band(event).side(side), groups[n].odds.curve(event))

    weighted_at_side(side, bound, open, sent, wanted, ms)
    prove @sent_by(members[..count], needed, event, side, ms)
      == @sent_by(members[..n], needed, event, side, ms)
        + bound.curve().weighted_through(open, ms) * groups[n].copies
    prove odds.each_copy(groups[..count]).size == own + groups[n].copies
  }
}

proof fn sends_within(
  needed: Int,
  event: Event,
  members: [BoundedMember],
  low: Extreme,
  high: Extreme,
  groups: [Group],
  limit: Size,
  ms: Size,
) {
  require low.is_at(:low, members), high.is_at(:high, members)
  require are_held(members, groups, limit), ms <= limit

  spec calls = odds.each_copy(groups)
  claim high.sent_by(members, needed, event, :low, ms)
    <= odds.sent_by_members(calls.size, needed, calls, event, ms)
    <= low.sent_by(members, needed, event, :high, ms)

  high.limits_sends(:low, members.size, needed, event, members, groups, limit, ms)
  low.limits_sends(:high, members.size, needed, event, members, groups, limit, ms)
}
