// The figures that are reported of a distribution.

import ./distribution { Distribution }
import ./fraction { Fraction }

// Returns the earliest time by which this share of all requests has been answered. Failed requests
// count as never answered, so it's none if there are too many of those.
pub fn percentile(request: Distribution, share: Fraction) -> Size? {
  for point in request.answered.points {
    reached = Fraction {
      numerator: request.answered.sum_through(point.ms),
      denominator: request.total,
    }

    if reached.compare(share) >= 0 { return point.ms }
  }

  none
}

pub fn answer_odds(request: Distribution) -> Fraction {
  Fraction { numerator: request.answered.sum(), denominator: request.total }
}

pub fn failure_odds(request: Distribution) -> Fraction {
  Fraction { numerator: request.failed.sum(), denominator: request.total }
}

// Returns the expected number of calls to services in one request, leaving out those of backups.
pub fn first_calls(request: Distribution) -> Fraction {
  Fraction { numerator: request.first_calls.sum(), denominator: request.total }
}

// Returns the expected number of calls to services that one request's backups make.
pub fn backup_calls(request: Distribution) -> Fraction {
  Fraction { numerator: request.backup_calls.sum(), denominator: request.total }
}

// Returns the backup calls for each first call. Every request sends a first call as it starts.
pub fn extra_traffic(request: Distribution) -> Fraction {
  Fraction { numerator: request.backup_calls.sum(), denominator: request.first_calls.sum() }
}
