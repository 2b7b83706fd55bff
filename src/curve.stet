// A number for every millisecond, such as the weight that has been reached by then. Only claims use
// curves, so they can be far longer than any list that the program could hold.

// The latest time that a Size can hold.
pub const last_ms = 1 << 56

pub spec data Curve { values: List<Int> } where values.size == last_ms + 1

pub spec fn Curve.of(value_at: fn(Int) -> Int) -> Curve {
  opaque

  claim every ms in 0..=last_ms { result.at(ms) == value_at(ms) }

  Curve { values: range_list(0, last_ms + 1).map(ms => value_at(ms)) }
}

pub spec fn Curve.at(self, ms: Int) -> Int {
  opaque

  claim if ms < 0 { result == 0 }

  @values.get(ms) else 0
}

pub spec fn Curve.is_flat_from(self, end: Int) -> Bool {
  every ms in end..=last_ms { @at(ms) == @at(end) }
}

pub spec fn Curve.later_by(self, wait: Int) -> Curve { Curve.of(ms => @at(ms - wait)) }

// Adds up the curve's rises through `ms`, each multiplied by the factor at its time.
pub spec fn Curve.weighted_through(self, factor: Curve, ms: Int) -> Int {
  if ms < 0 { return 0 }
  @weighted_through(factor, ms - 1) + (@at(ms) - @at(ms - 1)) * factor.at(ms)
}

// For each time at which this curve could start, how far it would have got by `ms`.
pub spec fn Curve.by_start(self, ms: Int) -> Curve { Curve.of(start => @at(ms - start)) }

// How far `next` has got by `ms`, if it starts each time that this curve rises.
pub spec fn Curve.followed_by(self, next: Curve, ms: Int) -> Int {
  @weighted_through(next.by_start(ms), ms)
}

pub proof fn Curve.equals_by_values(self, other: Curve) {
  require every ms in 0..=last_ms { @at(ms) == other.at(ms) }
  claim self == other
}

// A factor only matters where the curve moves.
pub proof fn Curve.weighs_evenly(self, factor: Curve, value: Int, ms: Int) {
  require every time in 0..=ms { factor.at(time) == value or @at(time) == @at(time - 1) }
  claim @weighted_through(factor, ms) == @at(ms) * value

  if ms >= 0 { @weighs_evenly(factor, value, ms - 1) }
}

// What a curve does after `ms` makes no difference until then.
pub proof fn Curve.weighs_the_same(self, other: Curve, factor: Curve, ms: Int) {
  require every time in 0..=ms { @at(time) == other.at(time) }
  claim @weighted_through(factor, ms) == other.weighted_through(factor, ms)

  if ms >= 0 { @weighs_the_same(other, factor, ms - 1) }
}
