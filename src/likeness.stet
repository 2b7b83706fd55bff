// When two calls have the same odds until some time, and proofs that either can then stand in for
// the other, in every way of combining calls.

import ./curve { Curve, last_ms }
import ./odds { Event, Group, Odds, each_copy, product, sent_by_members, unsettled, weight_of_some }

// A limit that leaves nothing out.
pub const no_limit = last_ms + 1

// The two have the same odds of all that a deadline at `limit` would let happen, though their
// totals may differ.
pub spec fn is_like(a: Odds, b: Odds, limit: Int) -> Bool {
  a.total > 0
    and b.total > 0
    and keep_ratio(a.answered, b.answered, a.total, b.total, limit)
    and keep_ratio(a.failed, b.failed, a.total, b.total, limit - 1)
    and keep_ratio(a.first_calls, b.first_calls, a.total, b.total, limit - 1)
    and keep_ratio(a.backup_calls, b.backup_calls, a.total, b.total, limit - 1)
    and keep_ratio(a.retry_calls, b.retry_calls, a.total, b.total, limit - 1)
}

pub spec fn are_alike(a: [Odds], b: [Odds], limit: Int) -> Bool {
  a.size == b.size and every i in 0..a.size { is_like(a[i], b[i], limit) }
}

pub spec fn keep_ratio(a: Curve, b: Curve, a_total: Int, b_total: Int, through: Int) -> Bool {
  every ms in 0..=last_ms {
    if ms <= through { same_share(a.at(ms), b.at(ms), a_total, b_total) }
  }
}

pub spec fn same_share(a: Int, b: Int, a_total: Int, b_total: Int) -> Bool {
  a * b_total == b * a_total
}

// If a/p = b/q and c/r = d/s, then their products are equal too.
proof fn shares_multiply(a: Int, b: Int, p: Int, q: Int, c: Int, d: Int, r: Int, s: Int) {
  require same_share(a, b, p, q), same_share(c, d, r, s)
  claim same_share(a * c, b * d, p * r, q * s)
}

pub proof fn chains(a: Odds, b: Odds, c: Odds, limit: Int) {
  require is_like(a, b, limit), is_like(b, c, limit)
  claim is_like(a, c, limit)
}

// Like `shares_multiply`, for curves and their factors.
proof fn weighs_alike(
  a: Curve,
  b: Curve,
  p: Int,
  q: Int,
  c: Curve,
  d: Curve,
  r: Int,
  s: Int,
  ms: Int,
) {
  require ms <= last_ms, keep_ratio(a, b, p, q, ms), keep_ratio(c, d, r, s, ms)
  claim same_share(a.weighted_through(c, ms), b.weighted_through(d, ms), p * r, q * s)

  if ms >= 0 { weighs_alike(a, b, p, q, c, d, r, s, ms - 1) }
}

pub proof fn before_deadline(a: Odds, b: Odds, deadline: Int, limit: Int) {
  require limit <= deadline, is_like(a, b, limit)
  claim is_like(a.with_deadline(deadline), b, limit)
  claim is_like(a, b.with_deadline(deadline), limit)
}

pub proof fn with_deadline(a: Odds, b: Odds, deadline: Size, limit: Int) {
  require is_like(a, b, min(deadline, limit))
  claim is_like(a.with_deadline(deadline), b.with_deadline(deadline), limit)
}

// One curve's part of `is_like`, at one time.
pub spec fn agree(a: Odds, b: Odds, limit: Int, event: Event, ms: Int) -> Bool {
  not is_in_time(event, ms, limit)
    or same_share(a.curve(event).at(ms), b.curve(event).at(ms), a.total, b.total)
}

spec fn is_in_time(event: Event, ms: Int, limit: Int) -> Bool {
  ms < limit or (ms == limit and event is :answered)
}

pub proof fn by_values(a: Odds, b: Odds, limit: Int) {
  require a.total > 0, b.total > 0
  require every ms: Size { all_agree(a, b, limit, ms) }
  claim is_like(a, b, limit)

  prove every ms in 0..=last_ms { all_agree(a, b, limit, ms) }
}

pub spec fn all_agree(a: Odds, b: Odds, limit: Int, ms: Int) -> Bool {
  agree(a, b, limit, :answered, ms)
    and agree(a, b, limit, :failed, ms)
    and agree(a, b, limit, :first_calls, ms)
    and agree(a, b, limit, :backup_calls, ms)
    and agree(a, b, limit, :retry_calls, ms)
}

pub proof fn then(a: Odds, b: Odds, next_a: Odds, next_b: Odds, limit: Int) {
  require is_like(a, b, limit), is_like(next_a, next_b, limit)
  claim is_like(a.then(next_a), b.then(next_b), limit)

  prove every ms: Size { all_agree(a.then(next_a), b.then(next_b), limit, ms) } by {
    then_agrees(a, b, next_a, next_b, limit, :answered, ms)
    then_agrees(a, b, next_a, next_b, limit, :failed, ms)
    then_agrees(a, b, next_a, next_b, limit, :first_calls, ms)
    then_agrees(a, b, next_a, next_b, limit, :backup_calls, ms)
    then_agrees(a, b, next_a, next_b, limit, :retry_calls, ms)
  }

  by_values(a.then(next_a), b.then(next_b), limit)
}

proof fn then_agrees(a: Odds, b: Odds, c: Odds, d: Odds, limit: Int, event: Event, ms: Size) {
  require is_like(a, b, limit), is_like(c, d, limit)
  claim agree(a.then(c), b.then(d), limit, event, ms)

  if is_in_time(event, ms, limit) {
    (p, q, r, s) = (a.total, b.total, c.total, d.total)
    after_a = c.curve(event).by_start(ms)
    after_b = d.curve(event).by_start(ms)
    weighs_alike(a.answered, b.answered, p, q, after_a, after_b, r, s, ms)
    shares_multiply(a.curve(event).at(ms), b.curve(event).at(ms), p, q, r, s, r, s)
    prove agree(a.then(c), b.then(d), limit, event, ms) by { cases event }
  }
}

pub proof fn with_backup(a: Odds, b: Odds, delay: Size, limit: Int) {
  require is_like(a, b, limit)
  claim is_like(a.with_backup(delay), b.with_backup(delay), limit)

  prove every ms: Size {
    all_agree(a.with_backup(delay), b.with_backup(delay), limit, ms)
  } by {
    if ms <= limit { pairs_answer_alike(a, b, delay, limit, ms) }
    if ms < limit {
      pairs_fail_alike(a, b, delay, limit, ms)
      pairs_send_alike(a, b, delay, limit, :first_calls, ms)
      pairs_send_alike(a, b, delay, limit, :backup_calls, ms)
      pairs_send_alike(a, b, delay, limit, :retry_calls, ms)
    }
  }

  by_values(a.with_backup(delay), b.with_backup(delay), limit)
}

proof fn pairs_answer_alike(a: Odds, b: Odds, delay: Size, limit: Int, ms: Size) {
  require is_like(a, b, limit), ms <= limit

  spec p = a.total
  spec q = b.total
  claim same_share(a.pair_answered(delay, ms), b.pair_answered(delay, ms), p * p, q * q)
}

proof fn pairs_fail_alike(a: Odds, b: Odds, delay: Size, limit: Int, ms: Size) {
  require is_like(a, b, limit), ms < limit

  spec p = a.total
  spec q = b.total
  claim same_share(a.pair_failed(delay, ms), b.pair_failed(delay, ms), p * p, q * q)
}

proof fn pairs_send_alike(a: Odds, b: Odds, delay: Size, limit: Int, event: Event, ms: Size) {
  require is_like(a, b, limit), ms < limit

  spec p = a.total
  spec q = b.total
  spec x = a.curve(event)
  spec y = b.curve(event)
  claim same_share(a.sent_by_original(x, delay, ms), b.sent_by_original(y, delay, ms), p * p, q * q)
  claim same_share(
    a.sent_by_duplicate(x, delay, ms),
    b.sent_by_duplicate(y, delay, ms),
    p * p,
    q * q,
  )

  weighs_alike(x, y, p, q, a.original_wanted(delay), b.original_wanted(delay), p, q, ms)
  weighs_alike(x, y, p, q, a.duplicate_wanted(delay), b.duplicate_wanted(delay), p, q, ms - delay)
}

// A backup that's due once the call is over changes nothing at all.
pub proof fn needless_backup(call: Odds, end: Size, delay: Size) {
  require call.total > 0, call.answered.at(0) == 0, call.is_over_by(end), end <= delay
  claim is_like(call.with_backup(delay), call, no_limit)

  prove every ms: Size { all_agree(call.with_backup(delay), call, no_limit, ms) } by {
    call.first_calls.weighs_evenly(call.original_wanted(delay), call.total, ms)
    call.backup_calls.weighs_evenly(call.original_wanted(delay), call.total, ms)
    call.retry_calls.weighs_evenly(call.original_wanted(delay), call.total, ms)
    call.first_calls.weighs_evenly(call.duplicate_wanted(delay), 0, ms - delay)
    call.backup_calls.weighs_evenly(call.duplicate_wanted(delay), 0, ms - delay)
    call.retry_calls.weighs_evenly(call.duplicate_wanted(delay), 0, ms - delay)
  }

  by_values(call.with_backup(delay), call, no_limit)
}

pub proof fn with_retries(
  a: Odds,
  b: Odds,
  most: Int,
  first_wait: Size,
  is_doubling: Bool,
  limit: Int,
) {
  require is_like(a, b, limit)
  claim is_like(
    a.with_retries(most, first_wait, is_doubling),
    b.with_retries(most, first_wait, is_doubling),
    limit,
  )

  if most > 0 {
    with_retries(a, b, most - 1, first_wait, is_doubling, limit)
    a_so_far = a.with_retries(most - 1, first_wait, is_doubling)
    b_so_far = b.with_retries(most - 1, first_wait, is_doubling)
    or_else(a_so_far, b_so_far, odds.nth_wait(most, first_wait, is_doubling), a, b, limit)
  }
}

proof fn or_else(a: Odds, b: Odds, wait: Int, next_a: Odds, next_b: Odds, limit: Int) {
  require wait >= 0, is_like(a, b, limit), is_like(next_a, next_b, limit)
  claim is_like(a.or_else(wait, next_a), b.or_else(wait, next_b), limit)

  prove every ms: Size {
    all_agree(a.or_else(wait, next_a), b.or_else(wait, next_b), limit, ms)
  } by {
    if ms <= limit { retries_answer_alike(a, b, wait, next_a, next_b, limit, ms) }
    if ms < limit {
      retries_go_alike(a, b, wait, next_a, next_b, limit, :failed, ms)
      retries_go_alike(a, b, wait, next_a, next_b, limit, :first_calls, ms)
      retries_go_alike(a, b, wait, next_a, next_b, limit, :backup_calls, ms)
      retries_go_alike(a, b, wait, next_a, next_b, limit, :retry_calls, ms)
    }
  }

  by_values(a.or_else(wait, next_a), b.or_else(wait, next_b), limit)
}

proof fn retries_answer_alike(a: Odds, b: Odds, wait: Int, c: Odds, d: Odds, limit: Int, ms: Size) {
  require wait >= 0, is_like(a, b, limit), is_like(c, d, limit), ms <= limit
  claim agree(a.or_else(wait, c), b.or_else(wait, d), limit, :answered, ms)

  (p, q, r, s) = (a.total, b.total, c.total, d.total)
  (a_starts, b_starts) = (a.failed.later_by(wait), b.failed.later_by(wait))
  weighs_alike(
    a_starts,
    b_starts,
    p,
    q,
    c.answered.by_start(ms),
    d.answered.by_start(ms),
    r,
    s,
    ms - 1,
  )
}

// Both the tries so far and the next one have this event alike.
proof fn retries_go_alike(
  a: Odds,
  b: Odds,
  wait: Int,
  c: Odds,
  d: Odds,
  limit: Int,
  event: Event,
  ms: Size,
) {
  require wait >= 0, is_like(a, b, limit), is_like(c, d, limit), ms < limit

  spec p = a.total * c.total
  spec q = b.total * d.total
  spec a_starts = a.failed.later_by(wait)
  spec b_starts = b.failed.later_by(wait)
  claim same_share(a.curve(event).at(ms) * c.total, b.curve(event).at(ms) * d.total, p, q)
  claim same_share(
    a_starts.followed_by(c.curve(event), ms),
    b_starts.followed_by(d.curve(event), ms),
    p,
    q,
  )

  (after_a, after_b) = (c.curve(event).by_start(ms), d.curve(event).by_start(ms))
  weighs_alike(a_starts, b_starts, a.total, b.total, after_a, after_b, c.total, d.total, ms)
  (r, s) = (c.total, d.total)
  shares_multiply(a.curve(event).at(ms), b.curve(event).at(ms), a.total, b.total, r, s, r, s)
}

pub proof fn quorum(needed: Int, a: [Odds], b: [Odds], limit: Int) {
  require are_alike(a, b, limit)
  claim is_like(Odds.quorum(needed, a), Odds.quorum(needed, b), limit)

  prove every ms: Size {
    all_agree(Odds.quorum(needed, a), Odds.quorum(needed, b), limit, ms)
  } by {
    if ms <= limit { settle_alike(needed, a, b, limit, :answered, ms) }
    if ms < limit {
      settle_alike(a.size - needed + 1, a, b, limit, :failed, ms)
      members_send_alike(a.size, needed, a, b, limit, :first_calls, ms)
      members_send_alike(a.size, needed, a, b, limit, :backup_calls, ms)
      members_send_alike(a.size, needed, a, b, limit, :retry_calls, ms)
    }
  }

  odds.product_is_positive(a)
  odds.product_is_positive(b)
  by_values(Odds.quorum(needed, a), Odds.quorum(needed, b), limit)
}

proof fn settle_alike(count: Int, a: [Odds], b: [Odds], limit: Int, event: Event, ms: Size) {
  require are_alike(a, b, limit), is_in_time(event, ms, limit)
  claim same_share(
    weight_of_some(count, a, event, ms),
    weight_of_some(count, b, event, ms),
    product(a),
    product(b),
  )

  n = a.size - 1
  if n >= 0 {
    (p, q, r, s) = (product(a[..n]), product(b[..n]), a[n].total, b[n].total)
    (x, y) = (a[n].curve(event).at(ms), b[n].curve(event).at(ms))
    prove same_share(x, y, r, s)

    settle_alike(count, a[..n], b[..n], limit, event, ms)
    a_enough = weight_of_some(count, a[..n], event, ms)
    b_enough = weight_of_some(count, b[..n], event, ms)
    shares_multiply(a_enough, b_enough, p, q, r - x, s - y, r, s)

    settle_alike(count - 1, a[..n], b[..n], limit, event, ms)
    a_nearly = weight_of_some(count - 1, a[..n], event, ms)
    b_nearly = weight_of_some(count - 1, b[..n], event, ms)
    shares_multiply(a_nearly, b_nearly, p, q, x, y, r, s)
  }
}

proof fn unsettled_alike(a: [Odds], b: [Odds], needed: Int, fatal: Int, limit: Int) {
  require are_alike(a, b, limit)

  spec x = unsettled(a, needed, fatal)
  spec y = unsettled(b, needed, fatal)
  claim keep_ratio(x, y, product(a), product(b), limit - 1)

  prove every ms in 0..=last_ms {
    if ms < limit { same_share(x.at(ms), y.at(ms), product(a), product(b)) }
  } by {
    settle_alike(needed, a, b, limit, :answered, ms)
    settle_alike(fatal, a, b, limit, :failed, ms)
  }
}

proof fn members_send_alike(
  count: Int,
  needed: Int,
  a: [Odds],
  b: [Odds],
  limit: Int,
  event: Event,
  ms: Size,
) {
  require are_alike(a, b, limit), ms < limit, count <= a.size
  claim same_share(
    sent_by_members(count, needed, a, event, ms),
    sent_by_members(count, needed, b, event, ms),
    product(a),
    product(b),
  )

  n = count - 1
  if n >= 0 {
    members_send_alike(n, needed, a, b, limit, event, ms)
    fatal = a.size - needed + 1
    (p, q, r, s) = (a[n].total, b[n].total, product(a.without(n)), product(b.without(n)))
    a_wanted = unsettled(a.without(n), needed, fatal)
    b_wanted = unsettled(b.without(n), needed, fatal)
    unsettled_alike(a.without(n), b.without(n), needed, fatal, limit)
    weighs_alike(a[n].curve(event), b[n].curve(event), p, q, a_wanted, b_wanted, r, s, ms)
    odds.product_without(a, n)
    odds.product_without(b, n)
  }
}

pub proof fn sequence(a: [Odds], b: [Odds], limit: Int) {
  require are_alike(a, b, limit)
  claim is_like(Odds.sequence(a), Odds.sequence(b), limit)

  n = a.size - 1
  if n > 0 {
    sequence(a[..n], b[..n], limit)
    then(Odds.sequence(a[..n]), Odds.sequence(b[..n]), a[n], b[n], limit)
  }
}

pub spec fn are_like_groups(a: [Group], b: [Group], limit: Int) -> Bool {
  a.size == b.size and every i in 0..a.size {
    a[i].copies == b[i].copies and is_like(a[i].odds, b[i].odds, limit)
  }
}

pub proof fn copies(a: [Group], b: [Group], limit: Int) {
  require are_like_groups(a, b, limit)
  claim are_alike(each_copy(a), each_copy(b), limit)

  n = a.size - 1
  if n >= 0 { copies(a[..n], b[..n], limit) }
}
