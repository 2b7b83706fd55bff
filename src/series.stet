// Whole-number weights spread over time. Odds and expected numbers of calls are both kept this way,
// over a denominator that's stored elsewhere, so that nothing is ever rounded.

part convolution, convolution_lemmas, series_lemmas

import big { Nat, power }
import ./curve { Curve, last_ms }

pub data Point { ms: Size, weight: Nat }

pub type Series {
  pub readonly points: List<Point>,  // in order of time, with no time twice and no weight of zero
  running: List<Nat>,                // the weight of the first 0, 1, 2 … points
}
  claim in_order(@points)
  claim @running.size == @points.size + 1
  claim every count in 0..=@points.size { @running[count].value() == mass_of(@points[..count]) }

spec fn in_order(points: [Point]) -> Bool {
  every j in 0..points.size {
    every i in 0..j { points[i].ms <= points[j].ms }
  }
}

pub spec fn mass_of(points: [Point]) -> Int { points.sum(point => point.weight.value()) }

pub spec fn mass_of_through(points: [Point], ms: Int) -> Int {
  points.sum(point => if point.ms <= ms { point.weight.value() } else { 0 })
}

// The whole weight, for claims.
pub spec fn Series.mass(self) -> Int {
  claim result >= 0

  mass_of(@points)
}

// The weight up to and including `ms`, for claims.
pub spec fn Series.mass_through(self, ms: Int) -> Int {
  claim 0 <= result <= @mass()
  claim result == mass_of_through(@points, ms)
  claim if ms < 0 { result == 0 }

  mass_of(@points.filter(point => point.ms <= ms))
}

pub spec fn Series.curve(self) -> Curve {
  opaque

  claim every ms: Int {
    if ms <= last_ms { result.at(ms) == @mass_through(ms) }
  }

  claim result.at(last_ms) == @mass()

  Curve.of(ms => @mass_through(ms))
}

// The weight up to and including `ms`, with each point's multiplied by the factor at its time.
pub spec fn weighted_mass(points: [Point], factor: Curve, ms: Int) -> Int {
  points.sum(point => if point.ms <= ms { point.weight.value() * factor.at(point.ms) } else { 0 })
}

pub spec fn Series.is_flat(self, ms: Int) -> Bool { @mass_through(ms) == @mass_through(ms - 1) }

pub spec fn Series.is_all_at(self, ms: Int) -> Bool {
  every point in @points { point.ms == ms }
}

// Delays added up to more milliseconds than a Size can hold.
pub data TooLong {}

pub fn add_times(a: Size, b: Size) -> Size { Size.of(a + b) else fail TooLong {} }

// Takes a part away from the whole that it's known to belong to.
pub fn minus(whole: Nat, part: Nat) -> Nat {
  claim result.value() == whole.value() - part.value()

  whole.checked_sub(part) else panic("a part outweighs its whole")
}

// Like `minus`, for upper limits. Those can add up to more than the whole, and then nothing is sure
// to be left.
pub fn left_over(whole: Nat, used: Nat) -> Nat { whole.checked_sub(used) else Nat.zero() }

// The points may come in any order. Those at the same time are added together.
pub fn Series.of(points: [Point]) -> Series {
  claim result.mass() == mass_of(points)
  claim every ms: Int { result.mass_through(ms) == mass_of_through(points, ms) }

  var weights = Map<Size, Nat>()
  for at, point in points {
    invariant every ms: Int {
      mass_in_through(weights, ms) == mass_of_through(points[..at], ms)
    }

    add_weight(edit weights, point.ms, point.weight)
  }

  from_weights(weights)
}

pub fn Series.empty() -> Series { from_sorted([]) }

pub fn Series.at(ms: Size, weight: Nat) -> Series { from_sorted([Point { ms, weight }]) }

// Makes a series from the weight that it has reached by each time. That must never fall, and may
// rise only at `times`, which can come in any order, and at `end`, which holds the whole weight.
pub fn Series.from_running(times: [Size], end: Point, reached_by: fn(Size) -> Nat) -> Series {
  claim result.mass() == end.weight.value()
  claim result.mass_through(end.ms) == end.weight.value()
  claim every expected: Curve {
    if every ms in times {
      if reached_by(ms) returns given { given.value() == expected.at(ms) }
    } {
      every ms in times {
        if ms < end.ms { result.mass_through(ms) == expected.at(ms) }
      }
    }
  }

  claim every point in result.points { point.ms == end.ms or times.has(point.ms) }

  ordered = times.filter(ms => ms < end.ms).sorted()
  var points = List<Point>(), before = Nat.zero()
  for at, ms in ordered {
    invariant in_order(points) and mass_of(points) == before.value()
    invariant every point in points { at > 0 and point.ms <= ordered[at - 1] }
    invariant every point in points { times.has(point.ms) }
    invariant every expected: Curve {
      if every time in times {
        if reached_by(time) returns given { given.value() == expected.at(time) }
      } {
        every done in ordered[..at] { mass_of_through(points, done) == expected.at(done) }
      }
    }

    if at > 0 and ms == ordered[at - 1] { continue }
    reached = reached_by(ms)
    points.push(Point { ms, weight: minus(reached, before) })
    before = reached
  }

  points.push(Point { ms: end.ms, weight: minus(end.weight, before) })
  from_sorted(points)
}

spec fn mass_in(weights: Map<Size, Nat>) -> Int { weights.values().sum(weight => weight.value()) }

spec fn mass_in_through(weights: Map<Size, Nat>, ms: Int) -> Int {
  weights.entry_list().sum(entry => if entry.key <= ms { entry.value.value() } else { 0 })
}

fn add_weight(edit weights: Map<Size, Nat>, ms: Size, weight: Nat) {
  claim mass_in(weights) == mass_in(old weights) + weight.value()
  claim every time: Int {
    mass_in_through(weights, time)
      == mass_in_through(old weights, time) + (if ms <= time { weight.value() } else { 0 })
  }

  edit sum = weights.get_or_insert(ms, Nat.zero())
  sum = sum.add(weight)
}

fn from_weights(weights: Map<Size, Nat>) -> Series {
  claim result.mass() == mass_in(weights)
  claim every ms: Int { result.mass_through(ms) == mass_in_through(weights, ms) }

  var points = weights.map((ms, weight) => Point { ms, weight })
  prove points.map(point => point.weight) == weights.values()
  points.sort_by(point => point.ms)
  from_sorted(points)
}

fn from_sorted(take points: List<Point>) -> Series {
  proved require in_order(points)
  claim result.mass() == mass_of(old points)
  claim every ms: Int { result.mass_through(ms) == mass_of_through(old points, ms) }
  claim result.points == (old points).filter(point => not point.weight.is_zero())

  points.retain(point => not point.weight.is_zero())
  var running: List<Nat> = [Nat.zero()]
  for at, point in points {
    invariant running.size == at + 1

    running.push(running[at].add(point.weight))
  }

  Series { points, running }
}

pub fn Series.times(self) -> List<Size> { @points.map(point => point.ms) }

// Returns the last time that has any weight, or 0 if none has.
pub fn Series.end(self) -> Size {
  claim every point in @points { point.ms <= result }
  claim every ms: Int {
    if ms >= result { @mass_through(ms) == @mass() }
  }

  @points.last()?.ms else 0
}

pub fn Series.sum(self) -> Nat {
  claim result.value() == @mass()

  @running[@points.size]
}

// Returns the weight up to and including `ms`.
pub fn Series.sum_through(self, ms: Int) -> Nat {
  claim result.value() == @mass_through(ms)

  @running[@points.partition_point(point => point.ms <= ms)]
}

// Returns the earliest time by which the weight, multiplied by `scale`, has reached `goal`.
pub fn Series.time_to_reach(self, goal: Nat, scale: Nat) -> Size? {
  require not goal.is_zero()
  claim every ms: Int {
    (@mass_through(ms) * scale.value() >= goal.value()) == (result is some(time) and time <= ms)
  }

  for at, point in @points {
    invariant @running[at].value() * scale.value() < goal.value()

    if @running[at + 1].mul(scale).compare(goal) >= 0 {
      prove every ms: Int {
        (@mass_through(ms) * scale.value() >= goal.value()) == (point.ms <= ms)
      } by {
        @splits_at(at, ms)
      }

      return point.ms
    }
  }

  none
}

proof fn Series.splits_at(self, at: Int, ms: Int) {
  require 0 <= at < @points.size
  claim if ms < @points[at].ms {
    @mass_through(ms) <= mass_of(@points[..at])
  } else {
    @mass_through(ms) >= mass_of(@points[..at + 1])
  }

  split = if ms < @points[at].ms { at } else { at + 1 }
  early = @points[..split]
  late = @points[split..]
  prove @mass_through(ms)
    == mass_of(early.filter(point => point.ms <= ms))
      + mass_of(late.filter(point => point.ms <= ms))
  prove mass_of(early.filter(point => point.ms <= ms)) <= mass_of(early)
}

pub fn Series.sum_after(self, ms: Int) -> Nat { minus(@sum(), @sum_through(ms)) }

pub fn Series.weight_at(self, ms: Size) -> Nat { minus(@sum_through(ms), @sum_through(ms - 1)) }

// Returns the points up to and including `ms`.
pub fn Series.through(self, ms: Int) -> Series {
  claim result.mass() == @mass_through(ms)
  claim every time: Int { result.mass_through(time) == @mass_through(min(time, ms)) }
  claim every point in result.points { point.ms <= ms }

  from_sorted(@points.filter(point => point.ms <= ms))
}

// Returns the points after `ms`.
pub fn Series.after(self, ms: Int) -> Series {
  claim every time: Int {
    result.mass_through(time) == @mass_through(time) - @mass_through(min(time, ms))
  }

  from_sorted(@points.filter(point => point.ms > ms))
}

// Leaves out whatever comes once the weight has reached `most`.
pub fn Series.capped(self, most: Nat) -> Series {
  claim result.mass() == min(@mass(), most.value())
  claim every ms: Int {
    result.mass_through(ms) == min(@mass_through(ms), most.value())
  }

  if @sum().compare(most) <= 0 { return self }
  if most.is_zero() { return Series.empty() }
  full = @time_to_reach(most, Nat.from_u64(1)) else panic("the weight never reaches its own sum")
  before = @through(full - 1)
  before.plus(Series.at(full, minus(most, before.sum())))
}

pub fn Series.plus(take self, other: Series) -> Series {
  claim result.mass() == @mass() + other.mass()
  claim every ms: Int {
    result.mass_through(ms) == @mass_through(ms) + other.mass_through(ms)
  }

  if other.points.is_empty() { return self }
  Series.of(@points + other.points)
}

pub fn Series.scaled(self, factor: Nat) -> Series {
  claim result.mass() == @mass() * factor.value()
  claim every ms: Int {
    result.mass_through(ms) == @mass_through(ms) * factor.value()
  }

  points = @points.map(point => Point { ms: point.ms, weight: point.weight.mul(factor) })
  proof mass_scales(@points, points, factor.value(), 0)
  prove every ms: Int {
    mass_of_through(points, ms) == @mass_through(ms) * factor.value()
  } by {
    mass_scales(@points, points, factor.value(), ms)
  }

  from_sorted(points)
}

// A length of time that may be too long for a Size.
pub type Wait = i128 where it >= 0

// Moves every point `wait` later. Those that then come after `limit` are put just after it.
pub fn Series.later_by(self, wait: Wait, limit: Size) -> Series {
  claim if succeeds { result.mass() == @mass() }
  claim every ms: Int {
    if succeeds and ms <= limit { result.mass_through(ms) == @mass_through(ms - wait) }
  }

  var moved = List<Point>()
  for at, point in @points {
    invariant every time: Int {
      if time <= limit {
        mass_of_through(moved, time) == mass_of_through(@points[..at], time - wait)
      }
    }

    ms = if wait <= limit - point.ms { point.ms + Int(wait) } else { add_times(limit, 1) }
    moved.push(Point { ms, weight: point.weight })
  }

  Series.of(moved)
}

// Multiplies each point by a factor that depends on its time.
pub fn Series.weighted(self, factor_at: fn(Size) -> Nat) -> Series {
  claim every factor: Curve {
    if every point in @points {
      if factor_at(point.ms) returns given { given.value() == factor.at(point.ms) }
    } {
      every ms: Size {
        result.mass_through(ms) == weighted_mass(@points, factor, ms)
      }
    }
  }

  var points = List<Point>()
  for at, point in @points {
    invariant points.size == at and every i in 0..at { points[i].ms == @points[i].ms }
    invariant every factor: Curve {
      if every one in @points {
        if factor_at(one.ms) returns given { given.value() == factor.at(one.ms) }
      } {
        every ms: Size {
          mass_of_through(points, ms) == weighted_mass(@points[..at], factor, ms)
        }
      }
    }

    points.push(Point { ..point, weight: point.weight.mul(factor_at(point.ms)) })
  }

  from_sorted(points)
}
