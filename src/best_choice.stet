// What it means for a choice of delay to be the best one. Only claims use this.
part of tuning

// All that `recommend` promises: the best choice with its exact figures, or none if no choice fits.
spec fn is_recommendation(best: Trial?, call: Call, goal: Goal) -> Bool {
  trial = best else return is_none_allowed(call, goal)
  is_exact(trial, call) and is_best(call, trial.delay, goal)
}

// That promise rules out these harms. They're stated without the rule for ranking choices, so that
// a slip in that rule can't bring them about.
pub proof fn does_no_harm(best: Trial?, call: Call, goal: Goal) {
  require is_recommendation(best, call, goal)

  // The figures that come with the advice are within the allowance.
  claim if best is some(trial) { fits(trial.request.odds(), goal.allowance) }

  // If the plan fits without its `auto` backups, there's advice, and taking it is never slower.
  claim if fits(call.odds(none), goal.allowance) {
    best is some(trial) and is_as_fast(trial.request.odds(), call.odds(none), goal)
  }

  // Faster answers are never bought with more failures, unless they lower the percentile itself.
  claim if best is some(trial) { fails_least(call, trial.delay, goal) }

  if best is some(trial) {
    judged_alike(trial.request.odds(), call.odds(trial.delay), call.odds(none), goal)
  }
}

// The trial is what the program works out for its delay, and has the odds that the formulas give.
spec fn is_exact(trial: Trial, call: Call) -> Bool {
  (call.distribution(trial.delay) returns request and request == trial.request)
    and is_like(trial.request.odds(), call.odds(trial.delay), no_limit)
}

// The choice is within the allowance, and no other that's within it is better. That covers every
// multiple of the step, and not just those that the search tries.
pub spec fn is_best(call: Call, chosen: Size?, goal: Goal) -> Bool {
  is_allowed(call, chosen, goal) and every other: Size? {
    if is_allowed(call, other, goal) { is_as_good(call, chosen, other, goal) }
  }
}

pub spec fn is_none_allowed(call: Call, goal: Goal) -> Bool {
  every choice: Size? { not is_allowed(call, choice, goal) }
}

// No allowed choice that reaches the percentile as soon has fewer failures.
spec fn fails_least(call: Call, chosen: Size?, goal: Goal) -> Bool {
  every other: Size? {
    if is_allowed(call, other, goal) and is_as_fast(call.odds(other), call.odds(chosen), goal) {
      answers_as_often(call.odds(chosen), call.odds(other))
    }
  }
}

spec fn is_allowed(call: Call, choice: Size?, goal: Goal) -> Bool {
  (choice else 0) % goal.step == 0 and fits(call.odds(choice), goal.allowance)
}

pub spec fn fits(request: Odds, allowance: Percent) -> Bool {
  request.extra_calls() * allowance.share.denominator.value()
    <= allowance.share.numerator.value() * request.first_calls.at(last_ms)
}

spec fn is_as_good(call: Call, chosen: Size?, other: Size?, goal: Goal) -> Bool {
  is_preferred(call.odds(chosen), chosen, call.odds(other), other, goal)
}

// Of two that help equally, no backup is best, then less traffic, and then a shorter wait.
spec fn is_preferred(a: Odds, chosen: Size?, b: Odds, other: Size?, goal: Goal) -> Bool {
  if not helps_as_much(a, b, goal) { return false }
  if not helps_as_much(b, a, goal) { return true }
  delay = chosen else return true
  other_delay = other else return false
  sends_no_more(a, b) and (delay <= other_delay or not sends_no_more(b, a))
}

// The percentile decides first, and then the odds of an answer at any time. Last, and only if the
// percentile is never reached, comes that of the answered requests.
spec fn helps_as_much(a: Odds, b: Odds, goal: Goal) -> Bool {
  opaque

  if not is_as_fast(a, b, goal) { return false }
  if not is_as_fast(b, a, goal) { return true }
  if not answers_as_often(a, b) { return false }
  if not answers_as_often(b, a) { return true }
  has_reached(a, goal, last_ms) or is_as_fast_when_answered(a, b, goal)
}

spec fn is_as_fast(a: Odds, b: Odds, goal: Goal) -> Bool {
  every ms: Size {
    if has_reached(b, goal, ms) { has_reached(a, goal, ms) }
  }
}

spec fn has_reached(request: Odds, goal: Goal, ms: Int) -> Bool {
  request.answered.at(ms) * goal.percentile.share.denominator.value()
    >= goal.percentile.share.numerator.value() * request.total
}

spec fn is_as_fast_when_answered(a: Odds, b: Odds, goal: Goal) -> Bool {
  every ms: Size {
    if have_answers_reached(b, goal, ms) { have_answers_reached(a, goal, ms) }
  }
}

// Of the requests that ever get an answer, the percentile's share have theirs by `ms`.
spec fn have_answers_reached(request: Odds, goal: Goal, ms: Int) -> Bool {
  ever = request.answered.at(last_ms)
  ever > 0
    and request.answered.at(ms) * goal.percentile.share.denominator.value()
      >= goal.percentile.share.numerator.value() * ever
}

spec fn answers_as_often(a: Odds, b: Odds) -> Bool {
  b.answered.at(last_ms) * a.total <= a.answered.at(last_ms) * b.total
}

spec fn sends_no_more(a: Odds, b: Odds) -> Bool {
  a.extra_calls() * b.first_calls.at(last_ms) <= b.extra_calls() * a.first_calls.at(last_ms)
}
