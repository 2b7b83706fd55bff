// Lemmas about series.
part of series

// A sum over the points is the same as one over every millisecond.
pub proof fn Series.weighs_like_curve(self, factor: Curve, ms: Int) {
  require ms <= last_ms
  claim weighted_mass(@points, factor, ms) == @curve().weighted_through(factor, ms)

  if ms >= 0 {
    @weighs_like_curve(factor, ms - 1)
    weighs_one_ms(@points, factor, ms)
  }
}

proof fn weighs_one_ms(points: [Point], factor: Curve, ms: Int) {
  claim weighted_mass(points, factor, ms) - weighted_mass(points, factor, ms - 1)
    == (mass_of_through(points, ms) - mass_of_through(points, ms - 1)) * factor.at(ms)

  if not points.is_empty() { weighs_one_ms(points[..points.size - 1], factor, ms) }
}

// Two curves are the same if they agree at `times` and from `end` on, and move at no other time.
pub proof fn Series.follows(self, expected: Curve, times: [Size], end: Size) {
  require every point in @points { point.ms == end or times.has(point.ms) }
  require every ms in times {
    if ms < end { @mass_through(ms) == expected.at(ms) }
  }

  require every ms: Size { times.has(ms) or expected.at(ms) == expected.at(ms - 1) }
  require @mass_through(end) == @mass()
  require every ms: Size {
    if ms >= end { expected.at(ms) == @mass() }
  }

  claim @curve() == expected

  prove every ms: Size {
    if ms < end and not times.has(ms) { @is_flat(ms) }
  }

  prove every ms: Size { @mass_through(ms) == expected.at(ms) } by {
    @follows_through(expected, ms)
  }

  @curve().equals_by_values(expected)
}

spec fn Series.keeps_up(self, expected: Curve, ms: Int) -> Bool {
  @mass_through(ms) == expected.at(ms) or (@is_flat(ms) and expected.at(ms) == expected.at(ms - 1))
}

proof fn Series.follows_through(self, expected: Curve, ms: Int) {
  require ms <= last_ms, every time: Size { @keeps_up(expected, time) }
  claim @mass_through(ms) == expected.at(ms)

  if ms >= 0 { @follows_through(expected, ms - 1) }
}

pub proof fn Series.is_flat_at(self, ms: Int) {
  require every point in @points { point.ms != ms }
  claim @mass_through(ms) == @mass_through(ms - 1)
}

pub proof fn Series.never_falls(self, early: Int, late: Int) {
  about @mass_through(early), @mass_through(late)
  claim if early <= late { @mass_through(early) <= @mass_through(late) }
}

proof fn mass_scales(points: [Point], scaled: [Point], factor: Int, ms: Int) {
  require scaled.size == points.size
  require every i, point in points {
    scaled[i].ms == point.ms and scaled[i].weight.value() == point.weight.value() * factor
  }

  claim mass_of(scaled) == mass_of(points) * factor
  claim mass_of_through(scaled, ms) == mass_of_through(points, ms) * factor

  rest = points.size - 1
  if rest >= 0 { mass_scales(points[..rest], scaled[..rest], factor, ms) }
}
