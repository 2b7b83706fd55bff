// Two series, between which a third is known to stay.

import big { Nat }
import parallel
import ./series { Series, Wait }

pub type Side = low | high

pub fn Side.opposite(self) -> Side {
  if self is :low { :high } else { :low }
}

// By every time, the weight is at least that of `low`, and at most that of `high`.
pub data Band { low: Series, high: Series }

pub fn Band.exactly(series: Series) -> Band { Band { low: series, high: series } }

pub fn Band.side(self, side: Side) -> read Series {
  if side is :low { @low } else { @high }
}

pub fn Band.plus(take self, other: Band) -> Band {
  Band { low: @low.plus(other.low), high: @high.plus(other.high) }
}

pub fn Band.scaled(self, factor: Nat) -> Band {
  Band { low: @low.scaled(factor), high: @high.scaled(factor) }
}

pub fn Band.through(self, ms: Int) -> Band {
  Band { low: @low.through(ms), high: @high.through(ms) }
}

pub fn Band.later_by(self, wait: Wait, limit: Size) -> Band {
  Band { low: @low.later_by(wait, limit), high: @high.later_by(wait, limit) }
}

pub fn Band.convolved(self, other: Band, limit: Size) -> Band {
  (low, high) = parallel.both_complete(
    () => @low.convolved(other.low, limit),
    () => @high.convolved(other.high, limit),
  )

  Band { low, high }
}
