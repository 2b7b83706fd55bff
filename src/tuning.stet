// Chooses the delay for a request's `auto` backups.

import parallel
import ./calls { Call }
import ./distribution { Distribution }
import ./fraction { Percent }
import ./measures

const batch_size = 16  // how many delays are tried side by side

pub type Step = Int where it >= 1

pub data Goal {
  percentile: Percent,  // the percentile to bring down
  allowance: Percent,   // the most extra traffic
  step: Step = 1,       // Delays are multiples of this.
}

// The request with one choice of delay. A delay of none leaves the `auto` backups out.
pub data Trial { delay: Size?, request: Distribution }

// Returns the best choice within the allowance, which may be to send no backup. It's none if the
// plan's fixed backups leave no choice within the allowance.
pub fn recommend(call: Call, goal: Goal) -> Trial? {
  var best: Trial? = none
  consider(edit best, try_delay(call, none), goal)

  is_sooner_faster = not call.has_auto_inside_backup()
  delay_count = call.longest_auto_wait().ceil_div(goal.step)
  for first in 0..delay_count by batch_size {
    trials = parallel.filled_by(min(batch_size, delay_count - first), at => {
      try_delay(call, (first + at) * goal.step)
    })

    for trial in trials {
      if is_sooner_faster and best is some(leader) and is_too_late(trial, leader, goal) {
        return best
      }

      consider(edit best, trial, goal)
    }
  }

  best
}

// Returns true if neither this trial nor any longer delay can beat the leader, given that a longer
// delay never makes an answer come sooner.
fn is_too_late(trial: Trial, leader: Trial, goal: Goal) -> Bool {
  order = compare_help(trial.request, leader.request, goal)
  order > 0 or (order == 0 and leader.delay is none)
}

fn try_delay(call: Call, delay: Size?) -> Trial {
  Trial { delay, request: call.distribution(delay) }
}

fn consider(edit best: Trial?, take trial: Trial, goal: Goal) {
  if measures.extra_traffic(trial.request).compare(goal.allowance.share) > 0 { return }
  if best is some(leader) and not is_better(trial, leader, goal) { return }
  best = trial
}

// Of two that help equally, one with no backup is better, and then the one with less traffic.
fn is_better(trial: Trial, leader: Trial, goal: Goal) -> Bool {
  order = compare_help(trial.request, leader.request, goal)
  if order != 0 { return order < 0 }
  leader.delay is not none
    and measures.extra_traffic(trial.request).compare(measures.extra_traffic(leader.request)) < 0
}

// Returns -1 if `a` helps more, 1 if `b` does and 0 for a tie. The percentile decides first, and
// then the failure odds.
fn compare_help(a: Distribution, b: Distribution, goal: Goal) -> Int {
  match (
    measures.percentile(a, goal.percentile.share),
    measures.percentile(b, goal.percentile.share),
  ) {
    (some(a_ms), some(b_ms)) if a_ms != b_ms => (a_ms - b_ms).sign()
    (some(_), none) => -1
    (none, some(_)) => 1
    else => measures.failure_odds(a).compare(measures.failure_odds(b))
  }
}
