import random
import ./helpers { call_of }
import ./model

fn expect_within(band: Band, series: Series, is_exact: Bool) {
  for ms in band.low.times() + band.high.times() + series.times() {
    (low, high) = (band.low.sum_through(ms), band.high.sum_through(ms))
    expect low.compare(series.sum_through(ms)) <= 0 and series.sum_through(ms).compare(high) <= 0
    if is_exact { expect low == high }
  }
}

// The claims allow bounds that are too loose to rule anything out, or none at all.
test "bounds hold for every delay in their range, and are exact for a range of one" {
  var bounded = 0
  for seed in 0..1_500 {
    var rng = random.new(u64(seed))
    call = call_of(model.random_tree(edit rng, 2 + seed % 9)).prepared()
    earliest = rng.below(8)
    latest = earliest + rng.below(5)
    bounds = call.bounds(earliest, latest) else {
      expect call.has_auto_inside(:backup)
      continue
    }

    if call.has_auto() { bounded += 1 }
    for delay in earliest..=latest {
      actual = call.distribution(delay)
      expect actual.total == bounds.total
      for event in Event.all {
        expect_within(bounds.band(event), actual.series(event), earliest == latest)
      }
    }
  }

  expect bounded > 300
}
