// All that's found out about a plan.

import ./calls { Call }
import ./distribution { Distribution }
import ./fraction { Percent }
import ./tuning { Goal }

// `baseline` is the request without its `auto` backups.
pub data Analysis { goal: Goal, baseline: Distribution, advice: Advice }

pub type Advice =
  | not_asked  // The plan has no `auto` backup.
  | send_after(delay: Size, request: Distribution)
  | no_backup
  | over_allowance

pub fn of(call: Call, goal: Goal) -> Analysis {
  prepared = call.prepared()
  Analysis { goal, baseline: prepared.distribution(none), advice: advise(prepared, goal) }
}

fn advise(call: Call, goal: Goal) -> Advice {
  if not call.has_auto() { return :not_asked }
  best = tuning.recommend(call, goal) else return :over_allowance
  if best.delay is some(delay) { :send_after(delay, best.request) } else { :no_backup }
}

// Returns the request as it would be if the advice were taken.
pub fn Analysis.advised(self) -> read Distribution {
  if @advice is :send_after(_, request) { request } else { @baseline }
}

// Returns the percentiles to report, in order: the usual ones, and the goal's.
pub fn Analysis.percentiles(self) -> List<Percent> {
  var all = ["50", "90", "99", "99.9", "99.99"].map(digits => Percent.of(digits))
  all.retain(usual => usual.share.compare(@goal.percentile.share) != 0)
  all.push(@goal.percentile)
  all.sort_with((a, b) => a.share.compare(b.share) < 0)
  all
}
