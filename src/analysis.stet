// All that's found out about a plan.

import ./calls { Call }
import ./distribution { Distribution }
import ./end_times
import ./fraction { Percent }
import ./likeness { is_like, no_limit }
import ./measures
import ./tuning { Goal }

// `baseline` is the request without its `auto` backups. `has_retry` is true if the plan has one,
// even if it's never sent, and `auto_count` is how many `auto` backups are written in it.
pub data Analysis {
  goal: Goal,
  baseline: Distribution,
  advice: Advice,
  has_retry: Bool,
  auto_count: Int,
}

pub type Advice =
  | not_asked  // The plan has no `auto` backup.
  | send_after(delay: Size, request: Distribution)
  | no_backup
  | over_allowance

// The figures are the odds of `call`, as it was written, and the advice is the best for it.
pub spec fn Analysis.is_right_for(self, call: Call) -> Bool {
  is_like(@baseline.odds(), call.odds(none), no_limit) and @advice.is_right_for(call, @goal)
}

spec fn Advice.is_right_for(self, call: Call, goal: Goal) -> Bool {
  if not call.is_tunable() { return self is :not_asked }

  match self {
    :not_asked => false
    :send_after(delay, request) => is_like(request.odds(), call.odds(delay), no_limit)
      and tuning.fits(request.odds(), goal.allowance)
      and tuning.is_best(call, delay, goal)
    :no_backup => tuning.is_best(call, none, goal)
    :over_allowance => tuning.is_none_allowed(call, goal)
  }
}

pub fn of(call: Call, goal: Goal) -> Analysis {
  claim if succeeds { result.goal == goal and result.is_right_for(call) }

  end_times.check(call, none)
  prepared = call.prepared()
  baseline = prepared.distribution(none)
  advice = advise(prepared, goal)
  proof likeness.chains(baseline.odds(), prepared.odds(none), call.odds(none), no_limit)
  proof advice.carries_over(prepared, call, goal)
  Analysis { goal, baseline, advice, has_retry: call.has_retry(), auto_count: call.count_autos() }
}

proof fn Advice.carries_over(self, prepared: Call, written: Call, goal: Goal) {
  require every delay: Size? { prepared.stands_for(written, delay, none) }
  require prepared.is_tunable() == written.is_tunable(), @is_right_for(prepared, goal)
  claim @is_right_for(written, goal)

  if self is :send_after(delay, request) {
    tuning.choose_alike(prepared, written, delay, goal)
    likeness.chains(request.odds(), prepared.odds(delay), written.odds(delay), no_limit)
  } else {
    tuning.choose_alike(prepared, written, none, goal)
  }
}

fn advise(call: Call, goal: Goal) -> Advice {
  claim if succeeds { result.is_right_for(call, goal) }

  if not call.has_auto() { return :not_asked }
  best = tuning.recommend(call, goal) else return :over_allowance
  if best.delay is some(delay) { :send_after(delay, best.request) } else { :no_backup }
}

// Returns the request as it would be if the advice were taken.
pub fn Analysis.advised(self) -> read Distribution {
  if @advice is :send_after(_, request) { request } else { @baseline }
}

// Returns true if the goal's percentile is never reached, even if the advice is taken. The reports
// then give that percentile of the answered requests too.
pub fn Analysis.is_percentile_never(self) -> Bool {
  measures.percentile(@advised(), @goal.percentile.share) is none
}

// Returns the percentiles to report, in order: the usual ones, and the goal's.
pub fn Analysis.percentiles(self) -> List<Percent> {
  var all = ["50", "90", "99", "99.9", "99.99"].map(digits => Percent.of(digits))
  all.retain(usual => usual.share.compare(@goal.percentile.share) != 0)
  all.push(@goal.percentile)
  all.sort_with((a, b) => a.share.compare(b.share) < 0)
  all
}
