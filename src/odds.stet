// What each way of combining calls means, as formulas for every millisecond. Only claims use these.
// They have none of the program's shortcuts, and must share no code with it.

import ./curve { Curve, last_ms }

// Each curve is the weight, out of `total`, that has been reached by each time.
pub spec data Odds {
  total: Int,
  answered: Curve,
  failed: Curve,
  first_calls: Curve,
  backup_calls: Curve,
}

// From `limit` on, whatever wasn't answered by then has failed, and nothing more is sent.
pub spec fn Odds.with_deadline(self, limit: Int) -> Odds {
  Odds {
    total: @total,
    answered: Curve.of(ms => @answered.at(min(ms, limit))),
    failed: Curve.of(ms => if ms < limit { @failed.at(ms) } else { @total - @answered.at(limit) }),
    first_calls: Curve.of(ms => @first_calls.at(min(ms, limit - 1))),
    backup_calls: Curve.of(ms => @backup_calls.at(min(ms, limit - 1))),
  }
}

// `next` starts at this call's answer. A failure or a send can come from either of the two.
pub spec fn Odds.then(self, next: Odds) -> Odds {
  Odds {
    total: @total * next.total,
    answered: Curve.of(ms => @answered.followed_by(next.answered, ms)),
    failed: @in_either_step(@failed, next.failed, next.total),
    first_calls: @in_either_step(@first_calls, next.first_calls, next.total),
    backup_calls: @in_either_step(@backup_calls, next.backup_calls, next.total),
  }
}

spec fn Odds.in_either_step(self, own: Curve, next: Curve, next_total: Int) -> Curve {
  Curve.of(ms => own.at(ms) * next_total + @answered.followed_by(next, ms))
}

pub proof fn Odds.equals_by_values(self, other: Odds) {
  require @total == other.total
  require every ms in 0..=last_ms { @answered.at(ms) == other.answered.at(ms) }
  require every ms in 0..=last_ms { @failed.at(ms) == other.failed.at(ms) }
  require every ms in 0..=last_ms { @first_calls.at(ms) == other.first_calls.at(ms) }
  require every ms in 0..=last_ms { @backup_calls.at(ms) == other.backup_calls.at(ms) }
  claim self == other

  @answered.equals_by_values(other.answered)
  @failed.equals_by_values(other.failed)
  @first_calls.equals_by_values(other.first_calls)
  @backup_calls.equals_by_values(other.backup_calls)
}
