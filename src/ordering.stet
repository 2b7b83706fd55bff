// Proofs that every way of combining calls gives odds that make sense, and of when a call that
// answers sooner makes the whole do so.

import ./curve { Curve, last_ms }
import ./odds { Event, Group, Odds, each_copy, product, weight_of_some }

// No outcome has negative odds, and they never add up to more than one.
pub spec fn is_sound(call: Odds) -> Bool {
  call.total > 0 and every ms in 0..=last_ms { is_sound_at(call, ms) }
}

pub spec fn is_sound_at(call: Odds, ms: Int) -> Bool {
  rises_at(call.answered, ms)
    and rises_at(call.failed, ms)
    and call.answered.at(ms) + call.failed.at(ms) <= call.total
}

spec fn rises_at(one: Curve, ms: Int) -> Bool { 0 <= one.at(ms - 1) <= one.at(ms) }

pub spec fn rises(one: Curve) -> Bool {
  every ms in 0..=last_ms { rises_at(one, ms) }
}

spec fn is_below(low: Curve, high: Curve) -> Bool {
  every ms in 0..=last_ms { low.at(ms) <= high.at(ms) }
}

// By every time, `fast` is at least as likely to have been answered as `slow` is.
pub spec fn is_behind(slow: Odds, fast: Odds) -> Bool {
  is_sound(slow)
    and is_sound(fast)
    and slow.total == fast.total
    and is_below(slow.answered, fast.answered)
}

pub spec fn are_behind(slow: [Odds], fast: [Odds]) -> Bool {
  slow.size == fast.size and every i in 0..slow.size { is_behind(slow[i], fast[i]) }
}

proof fn product_grows(a: Int, b: Int, c: Int, d: Int) {
  require 0 <= a <= b, 0 <= c <= d
  claim 0 <= a * c <= b * d
}

pub proof fn grows_with_factor(one: Curve, low: Curve, high: Curve, ms: Int) {
  require ms <= last_ms, rises(one), every time in 0..=ms { 0 <= low.at(time) <= high.at(time) }
  claim 0 <= one.weighted_through(low, ms) <= one.weighted_through(high, ms)

  if ms >= 0 { grows_with_factor(one, low, high, ms - 1) }
}

// A factor that falls gives more to a curve that rises sooner.
pub proof fn grows_with_curve(low: Curve, high: Curve, factor: Curve, ms: Int) {
  require 0 <= ms <= last_ms, every time in 0..=ms { low.at(time) <= high.at(time) }
  require every time in 1..=last_ms { factor.at(time) <= factor.at(time - 1) }
  claim high.weighted_through(factor, ms) - low.weighted_through(factor, ms)
    >= (high.at(ms) - low.at(ms)) * factor.at(ms)

  if ms > 0 { grows_with_curve(low, high, factor, ms - 1) }
}

proof fn factors_add_up(one: Curve, a: Curve, b: Curve, most: Int, ms: Int) {
  require ms <= last_ms, rises(one), every time in 0..=last_ms { a.at(time) + b.at(time) <= most }
  claim one.weighted_through(a, ms) + one.weighted_through(b, ms) <= one.at(ms) * most

  if ms >= 0 { factors_add_up(one, a, b, most, ms - 1) }
}

proof fn follower_rises(first: Curve, next: Curve, ms: Int) {
  require 0 <= ms <= last_ms, rises(first), rises(next)
  claim 0 <= first.followed_by(next, ms - 1) <= first.followed_by(next, ms)

  (early, late) = (next.by_start(ms - 1), next.by_start(ms))

  grows_with_factor(first, early, late, ms)
}

pub proof fn then_is_sound(first: Odds, next: Odds) {
  require is_sound(first), is_sound(next)
  claim is_sound(first.then(next))

  prove every ms in 0..=last_ms { is_sound_at(first.then(next), ms) } by {
    follower_rises(first.answered, next.answered, ms)
    follower_rises(first.answered, next.failed, ms)
    factors_add_up(
      first.answered,
      next.answered.by_start(ms),
      next.failed.by_start(ms),
      next.total,
      ms,
    )
  }
}

proof fn then(slow: Odds, fast: Odds, next_slow: Odds, next_fast: Odds) {
  require is_behind(slow, fast), is_behind(next_slow, next_fast)
  claim is_behind(slow.then(next_slow), fast.then(next_fast))

  then_is_sound(slow, next_slow)
  prove every ms in 0..=last_ms {
    slow.answered.followed_by(next_slow.answered, ms)
      <= fast.answered.followed_by(next_fast.answered, ms)
  } by {
    follower_grows(slow.answered, fast.answered, next_slow.answered, next_fast.answered, ms)
  }
}

proof fn follower_grows(low: Curve, high: Curve, next_low: Curve, next_high: Curve, ms: Int) {
  require 0 <= ms <= last_ms, is_below(low, high), is_below(next_low, next_high)
  require rises(low), rises(next_low), rises(next_high)
  claim low.followed_by(next_low, ms) <= high.followed_by(next_high, ms)

  (less, more) = (next_low.by_start(ms), next_high.by_start(ms))

  grows_with_factor(low, less, more, ms)
  grows_with_curve(low, high, more, ms)
}

pub proof fn sequence(slow: [Odds], fast: [Odds]) {
  require are_behind(slow, fast)
  claim is_behind(Odds.sequence(slow), Odds.sequence(fast))

  n = slow.size - 1
  if n > 0 {
    sequence(slow[..n], fast[..n])
    then(Odds.sequence(slow[..n]), Odds.sequence(fast[..n]), slow[n], fast[n])
  }
}

pub proof fn with_deadline(slow: Odds, fast: Odds, limit: Size) {
  require is_behind(slow, fast)
  claim is_behind(slow.with_deadline(limit), fast.with_deadline(limit))
}

pub proof fn is_sound_between(call: Odds, early: Int, late: Int) {
  require is_sound(call), early <= late <= last_ms
  claim 0 <= call.answered.at(early) <= call.answered.at(late)
  claim 0 <= call.failed.at(early) <= call.failed.at(late)
  claim call.answered.at(late) + call.failed.at(late) <= call.total
}

proof fn backup_is_sound(call: Odds, delay: Size, ms: Int) {
  require is_sound(call), 0 <= ms <= last_ms
  claim is_sound_at(call.with_backup(delay), ms)

  (total, answered, failed) = (call.total, call.answered, call.failed)
  if ms > delay {
    age = ms - delay
    (waits, waited) = (call.needs_duplicate(delay, ms), call.needs_duplicate(delay, ms - 1))
    late = failed.at(ms) - failed.at(delay)
    product_grows(waits, waited, total - answered.at(age), total - answered.at(age - 1))
    product_grows(failed.at(ms - 1) - failed.at(delay), late, failed.at(age - 1), failed.at(age))
    product_grows(late, waits, failed.at(age), total - answered.at(age))
  }
}

// A later backup never makes a call's answer come sooner.
pub proof fn with_backup(call: Odds, late: Size, early: Size) {
  require is_sound(call), early <= late
  claim is_behind(call.with_backup(late), call.with_backup(early))

  prove every ms in 0..=last_ms { is_sound_at(call.with_backup(late), ms) } by {
    backup_is_sound(call, late, ms)
  }

  prove every ms in 0..=last_ms { is_sound_at(call.with_backup(early), ms) }

  prove every ms in 0..=last_ms {
    call.pair_answered(late, ms) <= call.pair_answered(early, ms)
  } by {
    if ms > early {
      is_sound_between(call, early, min(late, ms))
      is_sound_between(call, min(late, ms), ms)
      is_sound_between(call, ms - late, ms - early)
    }
  }
}

pub proof fn retries_are_sound(call: Odds, most: Int, first_wait: Size, is_doubling: Bool) {
  require is_sound(call)
  claim is_sound(call.with_retries(most, first_wait, is_doubling))

  if most > 0 {
    retries_are_sound(call, most - 1, first_wait, is_doubling)
    so_far = call.with_retries(most - 1, first_wait, is_doubling)
    wait = odds.nth_wait(most, first_wait, is_doubling)
    prove every ms in 0..=last_ms { is_sound_at(so_far.or_else(wait, call), ms) } by {
      or_else_is_sound(so_far, wait, call, ms)
    }
  }
}

pub proof fn or_else_is_sound(first: Odds, wait: Int, next: Odds, ms: Int) {
  require is_sound(first), is_sound(next), wait >= 0, 0 <= ms <= last_ms
  claim is_sound_at(first.or_else(wait, next), ms)

  starts = first.failed.later_by(wait)
  (answers, failures) = (next.answered.by_start(ms), next.failed.by_start(ms))
  follower_rises(starts, next.failed, ms)
  grows_with_factor(starts, next.answered.by_start(ms - 1), answers, ms - 2)
  prove 0 <= next.answered_after(starts, ms - 1) <= next.answered_after(starts, ms)
  factors_add_up(starts, answers, failures, next.total, ms)
  is_sound_between(first, ms - wait, ms)
  product_grows(first.answered.at(ms) + starts.at(ms), first.total, next.total, next.total)
}

// By `late`, each of `fast` is at least as likely to have had the event as each of `slow` by
// `early`.
pub spec fn are_less_likely(
  slow: [Odds],
  early: Int,
  fast: [Odds],
  late: Int,
  event: Event,
) -> Bool {
  slow.size == fast.size and every i in 0..slow.size {
    slow[i].total == fast[i].total
      and 0 <= slow[i].curve(event).at(early) <= fast[i].curve(event).at(late) <= fast[i].total
  }
}

// It's easier to find fewer events, among likelier ones.
pub proof fn some_grow(
  many: Int,
  slow: [Odds],
  early: Int,
  few: Int,
  fast: [Odds],
  late: Int,
  event: Event,
) {
  require few <= many, are_less_likely(slow, early, fast, late, event)
  claim 0 <= weight_of_some(many, slow, event, early) <= weight_of_some(few, fast, event, late)
  decreases fast.size

  n = slow.size - 1
  if n >= 0 {
    some_grow(many, slow[..n], early, few, fast[..n], late, event)
    some_grow(many - 1, slow[..n], early, few - 1, fast[..n], late, event)
    some_grow(few, fast[..n], late, few - 1, fast[..n], late, event)
    blend_grows(
      weight_of_some(many, slow[..n], event, early),
      weight_of_some(few, fast[..n], event, late),
      weight_of_some(many - 1, slow[..n], event, early),
      weight_of_some(few - 1, fast[..n], event, late),
      slow[n].curve(event).at(early),
      fast[n].curve(event).at(late),
      fast[n].total,
    )
  }
}

proof fn blend_grows(a: Int, b: Int, c: Int, d: Int, x: Int, y: Int, total: Int) {
  require 0 <= a <= b <= d, 0 <= c <= d, 0 <= x <= y <= total
  claim 0 <= a * (total - x) + c * x <= b * (total - y) + d * y
}

// There aren't enough calls for both `answers` and `failures`.
pub proof fn outcomes_exclude(answers: Int, failures: Int, calls: [Odds], ms: Int) {
  require answers + failures > calls.size, every call in calls { is_sound_at(call, ms) }
  claim weight_of_some(answers, calls, :answered, ms) + weight_of_some(failures, calls, :failed, ms)
    <= product(calls)

  if calls.last() is some(last) {
    rest = calls[..calls.size - 1]
    outcomes_exclude(answers, failures, rest, ms)
    outcomes_exclude(answers - 1, failures, rest, ms)
    outcomes_exclude(answers, failures - 1, rest, ms)
  }
}

pub proof fn quorum_is_sound(needed: Int, calls: [Odds]) {
  require every call in calls { is_sound(call) }
  claim is_sound(Odds.quorum(needed, calls))

  fatal = calls.size - needed + 1
  prove every ms in 0..=last_ms { is_sound_at(Odds.quorum(needed, calls), ms) } by {
    some_grow(needed, calls, ms - 1, needed, calls, ms, :answered)
    some_grow(fatal, calls, ms - 1, fatal, calls, ms, :failed)
    outcomes_exclude(needed, fatal, calls, ms)
  }
}

pub proof fn quorum(needed: Int, slow: [Odds], fast: [Odds]) {
  require are_behind(slow, fast)
  claim is_behind(Odds.quorum(needed, slow), Odds.quorum(needed, fast))

  quorum_is_sound(needed, slow)
  same_product(slow, fast)
  prove every ms in 0..=last_ms {
    weight_of_some(needed, slow, :answered, ms) <= weight_of_some(needed, fast, :answered, ms)
  } by {
    some_grow(needed, slow, ms, needed, fast, ms, :answered)
  }
}

proof fn same_product(a: [Odds], b: [Odds]) {
  require a.size == b.size, every i in 0..a.size { a[i].total == b[i].total }
  claim product(a) == product(b)

  if not a.is_empty() { same_product(a[..a.size - 1], b[..a.size - 1]) }
}

pub proof fn copies(slow: [Group], fast: [Group]) {
  require slow.size == fast.size
  require every i in 0..slow.size {
    slow[i].copies == fast[i].copies and is_behind(slow[i].odds, fast[i].odds)
  }

  claim are_behind(each_copy(slow), each_copy(fast))

  n = slow.size - 1
  if n >= 0 { copies(slow[..n], fast[..n]) }
}
