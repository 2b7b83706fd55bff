// Two series, between which a third is known to stay.

import big { Nat }
import parallel
import ./curve { Curve, last_ms }
import ./ordering { rises }
import ./series { Series, Wait }

pub type Side = low | high

pub fn Side.opposite(self) -> Side {
  if self is :low { :high } else { :low }
}

// `bound` is on this side of `actual`.
pub spec fn Side.admits(self, bound: Int, actual: Int) -> Bool {
  if self is :low { bound <= actual } else { actual <= bound }
}

// By every time, the weight is at least that of `low`, and at most that of `high`.
pub data Band { low: Series, high: Series }

pub spec fn Band.has(self, ms: Int, weight: Int) -> Bool {
  @low.mass_through(ms) <= weight <= @high.mass_through(ms)
}

pub spec fn Band.holds(self, actual: Curve, limit: Int) -> Bool {
  every ms in 0..=limit { @has(ms, actual.at(ms)) }
}

pub fn Band.exactly(series: Series) -> Band { Band { low: series, high: series } }

pub fn Band.side(self, side: Side) -> read Series {
  if side is :low { @low } else { @high }
}

pub fn Band.plus(take self, other: Band) -> Band {
  Band { low: @low.plus(other.low), high: @high.plus(other.high) }
}

pub fn Band.scaled(self, factor: Nat) -> Band {
  Band { low: @low.scaled(factor), high: @high.scaled(factor) }
}

pub fn Band.through(self, ms: Int) -> Band {
  Band { low: @low.through(ms), high: @high.through(ms) }
}

pub fn Band.later_by(self, wait: Wait, limit: Size) -> Band {
  Band { low: @low.later_by(wait, limit), high: @high.later_by(wait, limit) }
}

pub fn Band.convolved(self, other: Band, limit: Size) -> Band {
  claim if succeeds { result.is_convolution(self, other, limit) }

  (low, high) = parallel.both_complete(
    () => @low.convolved(other.low, limit),
    () => @high.convolved(other.high, limit),
  )

  Band { low, high }
}

pub fn Band.in_either(own: Band, next_total: Nat, starts: Band, next: Band, limit: Size) -> Band {
  claim if succeeds {
    result.is_in_either(own, next_total.value(), starts, next, limit)
  }

  (low, high) = parallel.both_complete(
    () => Series.in_either(own.low, next_total, starts.low, next.low, limit),
    () => Series.in_either(own.high, next_total, starts.high, next.high, limit),
  )

  Band { low, high }
}

pub spec fn Band.is_convolution(self, a: Band, b: Band, limit: Size) -> Bool {
  every ms in 0..=limit {
    @low.mass_through(ms) == a.low.curve().followed_by(b.low.curve(), ms)
      and @high.mass_through(ms) == a.high.curve().followed_by(b.high.curve(), ms)
  }
}

// This band is `own`, scaled, plus the convolution of `starts` and `next`.
pub spec fn Band.is_in_either(
  self,
  own: Band,
  scale: Int,
  starts: Band,
  next: Band,
  limit: Size,
) -> Bool {
  every ms in 0..=limit {
    @low.mass_through(ms)
        == own.low.mass_through(ms) * scale + starts.low.curve().followed_by(next.low.curve(), ms)
      and @high.mass_through(ms)
        == own.high.mass_through(ms) * scale
          + starts.high.curve().followed_by(next.high.curve(), ms)
  }
}

pub proof fn series_rises(series: Series) { claim rises(series.curve()) }

pub spec fn Band.is_followed_within(
  self,
  next: Band,
  starts: Curve,
  events: Curve,
  ms: Int,
) -> Bool {
  @low.curve().followed_by(next.low.curve(), ms)
    <= starts.followed_by(events, ms)
    <= @high.curve().followed_by(next.high.curve(), ms)
}

// Starting sooner, or being quicker once started, never leaves less done.
pub proof fn Band.follows_within(self, next: Band, starts: Curve, events: Curve, ms: Size) {
  require rises(starts), @holds(starts, ms), next.holds(events, ms)
  claim @is_followed_within(next, starts, events, ms)

  (less, more) = (next.low.curve().by_start(ms), next.high.curve().by_start(ms))
  ordering.grows_with_curve(@low.curve(), starts, less, ms)
  ordering.grows_with_factor(starts, less, events.by_start(ms), ms)
  ordering.grows_with_factor(starts, events.by_start(ms), more, ms)
  ordering.grows_with_curve(starts, @high.curve(), more, ms)
}
