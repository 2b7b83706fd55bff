fn listed(times: Times) -> List<Int> {
  times.spans.flat_map(span => List.filled_by(span.last - span.first + 1, at => span.first + at))
}

fn in_order(times: [Int]) -> List<Int> { Set.of(times).keys().sorted() }

// These are small, so that many of them touch.
type Time = Int where 0 <= it <= 40

fn plain(times: [Time]) -> List<Int> { times.map(time => Int(time)) }

test "consecutive times take one span" {
  expect Times.of([4, 2, 9, 3, 2]).spans == [Span { first: 2, last: 4 }, Span { first: 9, last: 9 }]
}

test "a set behaves as the list of its times does" (
  a: List<Time>,
  b: List<Time>,
  x: Time,
  y: Time,
) {
  (set, all) = (Times.of(plain(a)), in_order(plain(a)))
  expect listed(set) == all and set.count() == all.size
  expect set.first() == all.min() and set.last() == all.max()
  expect listed(set.between(x, y)) == all.filter(time => x <= time <= y)
  expect listed(set.later_by(x)) == all.map(time => time + x)
  expect listed(Times.union([set, Times.of(plain(b))])) == in_order(plain(a + b))
}

test "sums stop at the limit, and are none just when there are too many" (
  a: List<Time>,
  b: List<Time>,
  limit: Time,
  most: Time,
) {
  all = in_order(a.flat_map(x => b.map(y => x + y)).filter(sum => sum <= 2 * limit))
  sums = Times.of(plain(a)).sums(Times.of(plain(b)), 2 * limit, most)
  expect sums == if all.size <= most { some(Times.of(all)) } else { none }
}
