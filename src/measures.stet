// The figures that are reported of a distribution.

import ./distribution { Distribution }
import ./fraction { Fraction }

// Returns the earliest time by which this share of all requests has been answered. Failed requests
// count as never answered, so it's none if there are too many of those.
pub fn percentile(request: Distribution, share: Fraction) -> Size? {
  require not share.numerator.is_zero()
  claim every ms: Int {
    has_answered(request, share, ms) == (result is some(time) and time <= ms)
  }

  request.answered.time_to_reach(share.numerator.mul(request.total), share.denominator)
}

// Returns true if this share of all requests, including those that fail, is answered by `ms`.
pub spec fn has_answered(request: Distribution, share: Fraction, ms: Int) -> Bool {
  request.answered.mass_through(ms) * share.denominator.value()
    >= share.numerator.value() * request.total.value()
}

// Returns the earliest time by which this share of the requests that ever get an answer have
// theirs. It's none if none does.
pub fn answered_percentile(request: Distribution, share: Fraction) -> Size? {
  require not share.numerator.is_zero()
  claim every ms: Int {
    has_share_of_answers(request, share, ms) == (result is some(time) and time <= ms)
  }

  ever = request.answered.sum()
  if ever.is_zero() { return none }
  request.answered.time_to_reach(share.numerator.mul(ever), share.denominator)
}

// Returns true if there are answers, and this share of them has come by `ms`.
pub spec fn has_share_of_answers(request: Distribution, share: Fraction, ms: Int) -> Bool {
  request.answered.mass() > 0
    and request.answered.mass_through(ms) * share.denominator.value()
      >= share.numerator.value() * request.answered.mass()
}

pub fn answer_odds(request: Distribution) -> Fraction {
  Fraction { numerator: request.answered.sum(), denominator: request.total }
}

pub fn failure_odds(request: Distribution) -> Fraction {
  Fraction { numerator: request.failed.sum(), denominator: request.total }
}

// Returns the expected number of calls to services in one request that aren't extra.
pub fn first_calls(request: Distribution) -> Fraction {
  Fraction { numerator: request.first_calls.sum(), denominator: request.total }
}

// Returns the expected number of calls to services that one request's backups make.
pub fn backup_calls(request: Distribution) -> Fraction {
  Fraction { numerator: request.backup_calls.sum(), denominator: request.total }
}

// Returns the expected number of calls to services that one request's retries make.
pub fn retry_calls(request: Distribution) -> Fraction {
  Fraction { numerator: request.retry_calls.sum(), denominator: request.total }
}

// Returns the backup and retry calls for each first call. Every request sends a first call as it
// starts.
pub fn extra_traffic(request: Distribution) -> Fraction {
  extra = request.backup_calls.sum().add(request.retry_calls.sum())
  Fraction { numerator: extra, denominator: request.first_calls.sum() }
}

pub data Outcome { ms: Size, answered: Fraction, failed: Fraction, answered_by_then: Fraction }

// Returns the odds for each time at which the request can end, in order.
pub fn outcomes(request: Distribution) -> List<Outcome> {
  denominator = request.total
  request.answered.plus(request.failed).times().map(ms => Outcome {
    ms,
    answered: Fraction { numerator: request.answered.weight_at(ms), denominator },
    failed: Fraction { numerator: request.failed.weight_at(ms), denominator },
    answered_by_then: Fraction { numerator: request.answered.sum_through(ms), denominator },
  })
}
