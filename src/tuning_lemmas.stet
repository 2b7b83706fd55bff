// Lemmas for the claims in tuning.stet.
part of tuning

// Two fractions compare with a third in the same way if a/p = b/q and c/p = d/q.
proof fn compares_alike(a: Int, b: Int, c: Int, d: Int, p: Int, q: Int, top: Int, bottom: Int) {
  require p > 0, q > 0, a * q == b * p, c * q == d * p
  claim (a * bottom <= top * c) == (b * bottom <= top * d)
  claim (a * bottom >= top * c) == (b * bottom >= top * d)
}

// Calls with the same odds are judged in the same way, by themselves and beside any other.
proof fn judged_alike(a: Odds, b: Odds, other: Odds, goal: Goal) {
  require is_like(a, b, no_limit)
  claim fits(a, goal.allowance) == fits(b, goal.allowance)
  claim sends_any(a) == sends_any(b)
  claim helps_as_much(a, other, goal) == helps_as_much(b, other, goal)
  claim helps_as_much(other, a, goal) == helps_as_much(other, b, goal)
  claim sends_no_more(a, other) == sends_no_more(b, other)
  claim sends_no_more(other, a) == sends_no_more(other, b)

  send_alike(a, b, other.extra_calls(), other.first_calls.at(last_ms))
  send_alike(a, b, goal.allowance.share.numerator.value(), goal.allowance.share.denominator.value())
  help_alike(a, b, other, goal)
}

proof fn send_alike(a: Odds, b: Odds, top: Int, bottom: Int) {
  require is_like(a, b, no_limit)

  spec a_over = a.extra_calls() * bottom - top * a.first_calls.at(last_ms)
  spec b_over = b.extra_calls() * bottom - top * b.first_calls.at(last_ms)
  claim (a_over <= 0) == (b_over <= 0) and (a_over >= 0) == (b_over >= 0)

  (a_extra, b_extra) = (a.extra_calls(), b.extra_calls())
  (a_first, b_first) = (a.first_calls.at(last_ms), b.first_calls.at(last_ms))
  compares_alike(a_extra, b_extra, a_first, b_first, a.total, b.total, top, bottom)
}

proof fn answer_alike(a: Odds, b: Odds, ms: Size, top: Int, bottom: Int) {
  require is_like(a, b, no_limit)

  spec a_over = a.answered.at(ms) * bottom - top * a.total
  spec b_over = b.answered.at(ms) * bottom - top * b.total
  claim (a_over <= 0) == (b_over <= 0) and (a_over >= 0) == (b_over >= 0)
}

proof fn help_alike(a: Odds, b: Odds, other: Odds, goal: Goal) {
  require is_like(a, b, no_limit)
  claim helps_as_much(a, other, goal) == helps_as_much(b, other, goal)
  claim helps_as_much(other, a, goal) == helps_as_much(other, b, goal)

  prove every ms: Size { has_reached(a, goal, ms) == has_reached(b, goal, ms) }
  prove every ms: Size {
    have_answers_reached(a, goal, ms) == have_answers_reached(b, goal, ms)
  }

  answer_alike(a, b, last_ms, other.answered.at(last_ms), other.total)
}

proof fn help_chains(a: Odds, b: Odds, c: Odds, goal: Goal) {
  require a.total > 0, b.total > 0, c.total > 0
  claim if helps_as_much(a, b, goal) and helps_as_much(b, c, goal) { helps_as_much(a, c, goal) }
}

spec fn sends_any(request: Odds) -> Bool { request.first_calls.at(last_ms) > 0 }

// The choice is to send no backup, or a delay that's shorter than `next`.
spec fn is_before(choice: Size?, next: Int) -> Bool {
  if choice is some(delay) { delay < next } else { true }
}

spec fn leads(best: Trial?, call: Call, other: Size?, goal: Goal) -> Bool {
  best is some(leader) and is_as_good(call, leader.delay, other, goal)
}

spec fn is_contender(call: Call, choice: Size?) -> Bool {
  call.odds(choice).total > 0 and sends_any(call.odds(choice))
}

// The choice is either over the allowance, or no better than `best`.
spec fn is_covered(best: Trial?, call: Call, other: Size?, goal: Goal) -> Bool {
  if is_allowed(call, other, goal) { is_contender(call, other) and leads(best, call, other, goal) }
}

// What the search knows once it's done with no backup, and `next` is the next delay to try.
spec fn is_best_before(best: Trial?, call: Call, next: Int, goal: Goal) -> Bool {
  opaque

  is_sound = if best is some(leader) {
    is_exact(leader, call)
      and is_allowed(call, leader.delay, goal)
      and is_contender(call, leader.delay)
  } else {
    true
  }

  is_sound and next >= 0 and next % goal.step == 0 and every other: Size? {
    if is_before(other, next) { is_covered(best, call, other, goal) }
  }
}

spec fn would_win(request: Distribution, delay: Size?, best: Trial?, goal: Goal) -> Bool {
  fits(request.odds(), goal.allowance)
    and if best is some(leader) {
      not is_preferred(leader.request.odds(), leader.delay, request.odds(), delay, goal)
    }
}

// What `consider` does.
spec fn is_considered(before: Trial?, trial: Trial, after: Trial?, goal: Goal) -> Bool {
  sends_any(trial.request.odds())
    and after
      == (if would_win(trial.request, trial.delay, before, goal) { some(trial) } else { before })
}

proof fn starts_search(untuned: Trial, best: Trial?, call: Call, goal: Goal) {
  require untuned.delay is none, is_exact(untuned, call), is_considered(none, untuned, best, goal)
  claim is_best_before(best, call, 0, goal)

  judged_alike(untuned.request.odds(), call.odds(none), call.odds(none), goal)
}

// Two trials compare as the tree's own odds for their delays do.
proof fn trials_compare(a: Trial, b: Trial, call: Call, goal: Goal) {
  require is_exact(a, call), is_exact(b, call)

  spec x = call.odds(a.delay)
  spec y = call.odds(b.delay)
  claim helps_as_much(a.request.odds(), b.request.odds(), goal) == helps_as_much(x, y, goal)
  claim helps_as_much(b.request.odds(), a.request.odds(), goal) == helps_as_much(y, x, goal)
  claim sends_no_more(a.request.odds(), b.request.odds()) == sends_no_more(x, y)
  claim sends_no_more(b.request.odds(), a.request.odds()) == sends_no_more(y, x)
  claim helps_as_much(x, y, goal) or helps_as_much(y, x, goal)

  judged_alike(a.request.odds(), x, b.request.odds(), goal)
  judged_alike(b.request.odds(), y, x, goal)
  one_helps_as_much(a.request, b.request, goal)
}

proof fn one_helps_as_much(a: Distribution, b: Distribution, goal: Goal) {
  claim helps_as_much(a.odds(), b.odds(), goal) or helps_as_much(b.odds(), a.odds(), goal)

  prove every ms: Size {
    if has_reached(a.odds(), goal, ms) and not has_reached(b.odds(), goal, ms) {
      is_as_fast(a.odds(), b.odds(), goal)
    }
  }

  prove every ms: Size {
    if have_answers_reached(a.odds(), goal, ms) and not have_answers_reached(b.odds(), goal, ms) {
      is_as_fast_when_answered(a.odds(), b.odds(), goal)
    }
  }
}

// Any delay may be considered at any point, even one that's far ahead.
proof fn goes_on(before: Trial?, trial: Trial, after: Trial?, call: Call, next: Int, goal: Goal) {
  require is_best_before(before, call, next, goal), is_considered(before, trial, after, goal)
  require is_exact(trial, call)
  require trial.delay is some(delay) and delay % goal.step == 0
  claim is_best_before(after, call, next, goal) and is_covered(after, call, trial.delay, goal)

  judged_alike(trial.request.odds(), call.odds(trial.delay), call.odds(none), goal)
  trials_compare(trial, trial, call, goal)
  if before is some(leader) { trials_compare(leader, trial, call, goal) }
  prove every other: Size? {
    if is_before(other, next) { is_covered(after, call, other, goal) }
  } by {
    if before is some(leader)
        and is_allowed(call, other, goal)
        and would_win(trial.request, trial.delay, before, goal) {
      (a, b, c) = (call.odds(trial.delay), call.odds(leader.delay), call.odds(other))
      preference_chains(a, trial.delay, b, leader.delay, c, other, goal)
    }
  }
}

proof fn preference_chains(a: Odds, x: Size?, b: Odds, y: Size?, c: Odds, z: Size?, goal: Goal) {
  require a.total > 0, b.total > 0, c.total > 0, sends_any(a), sends_any(b), sends_any(c)
  require is_preferred(a, x, b, y, goal), is_preferred(b, y, c, z, goal)
  claim is_preferred(a, x, c, z, goal)

  help_chains(b, c, a, goal)
  help_chains(c, a, b, goal)
}

// No delay between two multiples of the step is a choice, so the search can go on from the next.
proof fn covers_range(best: Trial?, call: Call, earliest: Int, latest: Int, goal: Goal) {
  require is_best_before(best, call, earliest, goal), latest >= 0, latest % goal.step == 0
  require every delay: Size {
    if earliest <= delay <= latest { is_covered(best, call, delay, goal) }
  }

  claim is_best_before(best, call, latest + goal.step, goal)
}

spec fn is_best_case_of(best_case: Distribution, call: Call, earliest: Int, latest: Int) -> Bool {
  every delay: Size {
    if earliest <= delay <= latest { is_best_case(best_case.odds(), call.odds(delay)) }
  }
}

proof fn best_case_is_preferred(
  best_case: Odds,
  early: Size,
  actual: Odds,
  late: Size,
  goal: Goal,
) {
  require is_best_case(best_case, actual), early <= late
  claim is_preferred(best_case, early, actual, late, goal)
  claim if fits(actual, goal.allowance) { fits(best_case, goal.allowance) }
}

// If a range's best case wouldn't win, even with its shortest delay, none of its delays would.
proof fn skips_range(
  best_case: Distribution,
  best: Trial?,
  call: Call,
  earliest: Size,
  latest: Size,
  goal: Goal,
) {
  require is_best_before(best, call, earliest, goal), not would_win(best_case, earliest, best, goal)
  require is_best_case_of(best_case, call, earliest, latest), latest % goal.step == 0
  claim is_best_before(best, call, latest + goal.step, goal)

  prove every delay: Size {
    if earliest <= delay <= latest { is_covered(best, call, delay, goal) }
  } by {
    actual = call.odds(delay)
    best_case_is_preferred(best_case.odds(), earliest, actual, delay, goal)
    if best is some(leader) and fits(actual, goal.allowance) {
      lead = leader.request.odds()
      judged_alike(lead, call.odds(leader.delay), actual, goal)
      preference_chains(lead, leader.delay, best_case.odds(), earliest, actual, delay, goal)
    }
  }
}

proof fn sooner_helps(slow: Odds, fast: Odds, goal: Goal) {
  require ordering.is_behind(slow, fast)
  claim helps_as_much(fast, slow, goal)
}

spec fn is_out_of_reach(best: Trial?, trial: Trial, call: Call, goal: Goal) -> Bool {
  leader = best else return false
  (ahead, behind) = (leader.request.odds(), trial.request.odds())
  not call.resends_auto()
    and helps_as_much(ahead, behind, goal)
    and (leader.delay is none or not helps_as_much(behind, ahead, goal))
}

// No delay from the trial's on helps more than it does, so none of them can take the lead.
proof fn stops_early(best: Trial?, trial: Trial, call: Call, last: Int, goal: Goal) {
  require is_best_before(best, call, last + goal.step, goal)
  require is_exact(trial, call), trial.delay is some(delay) and delay == last
  claim if is_out_of_reach(best, trial, call, goal) { is_recommendation(best, call, goal) }

  unfold is_best_before(best, call, last + goal.step, goal)
  if best is some(leader) and is_out_of_reach(best, trial, call, goal) {
    trials_compare(leader, trial, call, goal)
    prove every other: Size? {
      if is_allowed(call, other, goal) { is_as_good(call, leader.delay, other, goal) }
    } by {
      if other is some(late) and trial.delay is some(early) and early <= late {
        call.is_slower_when_later(late, early)
        sooner_helps(call.odds(late), call.odds(early), goal)
        help_chains(call.odds(leader.delay), call.odds(early), call.odds(late), goal)
      }
    }
  }
}

// The delays that weren't tried are no different from sending no backup.
proof fn ends_search(best: Trial?, call: Call, next: Int, goal: Goal) {
  require is_best_before(best, call, next, goal), call.is_idle_from(next, no_limit)
  claim is_recommendation(best, call, goal)

  prove every other: Size? {
    if is_allowed(call, other, goal) { leads(best, call, other, goal) }
  } by {
    if other is some(late) and late >= next {
      judged_alike(call.odds(late), call.odds(none), call.odds(best?.delay), goal)
      prove leads(best, call, none, goal)
    }
  }
}

spec fn is_percentile(request: Distribution, time: Size?, goal: Goal) -> Bool {
  every ms: Int {
    measures.has_answered(request, goal.percentile.share, ms) == (time is some(at) and at <= ms)
  }
}

spec fn is_no_later(a: Size?, b: Size?) -> Bool {
  if b is some(late) { a is some(early) and early <= late } else { true }
}

proof fn times_decide(a: Distribution, a_time: Size?, b: Distribution, b_time: Size?, goal: Goal) {
  require is_percentile(a, a_time, goal), is_percentile(b, b_time, goal)
  claim is_as_fast(a.odds(), b.odds(), goal) == is_no_later(a_time, b_time)
  claim has_reached(a.odds(), goal, last_ms) == (a_time is not none)

  prove every ms: Size {
    has_reached(a.odds(), goal, ms) == (a_time is some(at) and at <= ms)
  }

  prove every ms: Size {
    has_reached(b.odds(), goal, ms) == (b_time is some(at) and at <= ms)
  }
}

spec fn is_answered_percentile(request: Distribution, time: Size?, goal: Goal) -> Bool {
  every ms: Int {
    measures.has_share_of_answers(request, goal.percentile.share, ms)
      == (time is some(at) and at <= ms)
  }
}

proof fn answered_times_decide(
  a: Distribution,
  a_time: Size?,
  b: Distribution,
  b_time: Size?,
  goal: Goal,
) {
  require is_answered_percentile(a, a_time, goal), is_answered_percentile(b, b_time, goal)
  claim is_as_fast_when_answered(a.odds(), b.odds(), goal) == is_no_later(a_time, b_time)

  prove every ms: Size {
    have_answers_reached(a.odds(), goal, ms) == (a_time is some(at) and at <= ms)
  }

  prove every ms: Size {
    have_answers_reached(b.odds(), goal, ms) == (b_time is some(at) and at <= ms)
  }
}

// Two trees that have the same odds for every delay have the same best choice.
pub proof fn choose_alike(a: Call, b: Call, chosen: Size?, goal: Goal) {
  require every delay: Size? { a.stands_for(b, delay, none) }
  claim is_best(a, chosen, goal) == is_best(b, chosen, goal)
  claim is_none_allowed(a, goal) == is_none_allowed(b, goal)

  prove every other: Size? { is_allowed(a, other, goal) == is_allowed(b, other, goal) } by {
    judged_alike(a.odds(other), b.odds(other), a.odds(chosen), goal)
  }

  prove every other: Size? {
    is_as_good(a, chosen, other, goal) == is_as_good(b, chosen, other, goal)
  } by {
    judged_alike(a.odds(chosen), b.odds(chosen), b.odds(other), goal)
  }
}
