import random
import ./helpers { series }

test "points are sorted and merged, and zeros are dropped" {
  merged = series([(9, 1), (2, 3), (5, 0), (9, 4)])
  expect merged.times() == [2, 9]
  expect merged == series([(2, 3), (9, 5)])
  expect merged.sum() == Nat.from_u64(8)
  expect Series.empty().sum().is_zero()
}

test "the weight through a time includes that time" (pairs: List<(u8, u8)>, ms: u8) {
  all = series(pairs.map(((at, weight)) => (Size(at), u64(weight))))
  expected = Nat.from_u64(pairs.sum(((at, weight)) => if at <= ms { u64(weight) } else { 0 }))
  expect all.sum_through(ms) == expected
  expect all.through(ms).sum() == expected
  expect all.sum_after(ms).add(expected) == all.sum()
}

test "series are added and scaled" {
  expect series([(1, 1), (3, 2)]).plus(series([(2, 5), (3, 1)])) == series([(1, 1), (2, 5), (3, 3)])
  expect series([(1, 1), (3, 2)]).scaled(Nat.from_u64(4)) == series([(1, 4), (3, 8)])
}

test "a series is split at a time, or capped at a weight" {
  whole = series([(1, 2), (2, 3), (5, 4)])
  expect whole.after(1) == series([(2, 3), (5, 4)])
  expect whole.capped(Nat.from_u64(4)) == series([(1, 2), (2, 2)])
  expect whole.capped(Nat.from_u64(each(9, 10))) == whole
  expect whole.capped(Nat.zero()) == Series.empty()
}

test "convolving adds times and multiplies weights" {
  expect series([(1, 2), (2, 3)]).convolved(series([(10, 5), (11, 7)]))
    == series([(11, 10), (12, 29), (13, 21)])
}

test "convolving puts all that's too late just after the limit" {
  expect series([(1, 2), (2, 3), (50, 1)]).convolved(series([(10, 5), (11, 7), (30, 1)]), 12)
    == series([(11, 10), (12, 29), (13, 39)])
}

// Its points are in a few crowds, which may be thick or thin, and close together or far apart.
fn crowded_series(edit rng: random.Rng) -> Series {
  var points = List<Point>()
  for _ in 0..1 + rng.below(3) {
    start = rng.below([1, 500, 1 << 50][rng.below(3)])
    (width, bits) = ([150, 150, 5_000][rng.below(3)], rng.below(200))
    for _ in 0..rng.below(200) {
      weight = Nat.from_u64(u64(1 + rng.below(3))).shl(rng.below(bits + 1))
      points.push(Point { ms: start + rng.below(width), weight })
    }
  }

  Series.of(points)
}

test "convolving long series gives the same as listing every pair" {
  set_time_limit(120s)
  for seed in 0..60 {
    var rng = random.new(u64(seed))
    (a, b) = (crowded_series(edit rng), crowded_series(edit rng))
    limit = [last_ms, rng.below(600), a.end()][rng.below(3)]
    pairs = a.points.flat_map(first => b.points.map(second => Point {
      ms: min(first.ms + second.ms, limit + 1),
      weight: first.weight.mul(second.weight),
    }))

    expect a.convolved(b, limit) == Series.of(pairs)
  }
}

test "a series is moved later, with all that's too late just after the limit" {
  expect series([(1, 2), (2, 3), (3, 4), (50, 1)]).later_by(10, 12)
    == series([(11, 2), (12, 3), (13, 5)])
}

test "a time that's too long to count is refused" {
  long = series([(1 << 56, 1)])
  expect long.convolved(long) fails TooLong {}
}

test "a series is made from its running weight" {
  end = Point { ms: 3, weight: Nat.from_u64(9) }
  squares = Series.from_running([3, 1, 3, 2, 1], end, ms => Nat.from_u64(u64(ms * ms)))
  expect squares == series([(1, 1), (2, 3), (3, 5)])
  expect squares.weighted(ms => Nat.from_u64(u64(ms - 1))) == series([(2, 3), (3, 10)])
}
