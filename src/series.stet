// Whole-number weights spread over time. Odds and expected numbers of calls are both kept this way,
// over a denominator that's stored elsewhere, so that nothing is ever rounded.

import big { Nat }

pub data Point { ms: Size, weight: Nat }

pub type Series {
  pub readonly points: List<Point>,  // in order of time, with no time twice and no weight of zero
  running: List<Nat>,                // the weight of the first 0, 1, 2 … points
}

// Delays added up to more milliseconds than a Size can hold.
pub data TooLong {}

pub fn add_times(a: Size, b: Size) -> Size { Size.of(a + b) else fail TooLong {} }

// Takes a part away from the whole that it's known to belong to.
pub fn minus(whole: Nat, part: Nat) -> Nat {
  whole.checked_sub(part) else panic("a part outweighs its whole")
}

// The points may come in any order. Those at the same time are added together.
pub fn Series.of(points: [Point]) -> Series {
  var weights = Map<Size, Nat>()
  for point in points { add_weight(edit weights, point.ms, point.weight) }
  from_weights(weights)
}

pub fn Series.empty() -> Series { from_sorted([]) }

// Makes a series from the weight that it has reached by each time. That must never fall, and may
// rise only at `times`, which can come in any order.
pub fn Series.from_running(take times: List<Size>, reached_by: fn(Size) -> Nat) -> Series {
  times.sort()
  times.dedup()
  var points = List<Point>(), before = Nat.zero()
  for ms in times {
    reached = reached_by(ms)
    points.push(Point { ms, weight: minus(reached, before) })
    before = reached
  }

  from_sorted(points)
}

fn add_weight(edit weights: Map<Size, Nat>, ms: Size, weight: Nat) {
  edit sum = weights.get_or_insert(ms, Nat.zero())
  sum = sum.add(weight)
}

fn from_weights(weights: Map<Size, Nat>) -> Series {
  var points = weights.map((ms, weight) => Point { ms, weight })
  points.sort_by(point => point.ms)
  from_sorted(points)
}

fn from_sorted(take points: List<Point>) -> Series {
  points.retain(point => not point.weight.is_zero())
  var running: List<Nat> = [Nat.zero()]
  for at, point in points { running.push(running[at].add(point.weight)) }
  Series { points, running }
}

pub fn Series.times(self) -> List<Size> { @points.map(point => point.ms) }

pub fn Series.sum(self) -> Nat { @running[@points.size] }

// Returns the weight up to and including `ms`.
pub fn Series.sum_through(self, ms: Int) -> Nat {
  @running[@points.partition_point(point => point.ms <= ms)]
}

pub fn Series.sum_after(self, ms: Int) -> Nat { minus(@sum(), @sum_through(ms)) }

pub fn Series.weight_at(self, ms: Size) -> Nat { minus(@sum_through(ms), @sum_through(ms - 1)) }

// Returns the points up to and including `ms`.
pub fn Series.through(self, ms: Int) -> Series {
  from_sorted(@points.filter(point => point.ms <= ms))
}

pub fn Series.plus(self, other: Series) -> Series { Series.of(@points + other.points) }

pub fn Series.shifted(self, delay: Size) -> Series {
  from_sorted(@points.map(point => Point { ..point, ms: add_times(point.ms, delay) }))
}

pub fn Series.scaled(self, factor: Nat) -> Series {
  from_sorted(@points.map(point => Point { ms: point.ms, weight: point.weight.mul(factor) }))
}

// Multiplies each point by a factor that depends on its time.
pub fn Series.weighted(self, factor_at: fn(Size) -> Nat) -> Series {
  from_sorted(@points.map(point => Point {
    ..point,
    weight: point.weight.mul(factor_at(point.ms)),
  }))
}

// Pairs every point with every point of `other`, adding their times and multiplying their weights.
pub fn Series.convolved(self, other: Series) -> Series {
  var weights = Map<Size, Nat>()
  for first in @points {
    for second in other.points {
      add_weight(edit weights, add_times(first.ms, second.ms), first.weight.mul(second.weight))
    }
  }

  from_weights(weights)
}
