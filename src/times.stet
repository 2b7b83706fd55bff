// Sets of times, with no weights. Consecutive times are kept as one span, since a long sequence can
// end at nearly every time in a wide range.

data Span { first: Int, last: Int }

pub type Times { spans: List<Span> }  // in order, with a gap after each

// The times may come in any order, and more than once.
pub fn Times.of(times: [Int]) -> Times {
  merged(times.map(time => Span { first: time, last: time }))
}

pub fn Times.union(sets: [Times]) -> Times { merged(sets.flat_map(set => set.spans)) }

fn merged(take spans: List<Span>) -> Times {
  spans.sort_by_int(span => span.first)
  var apart = List<Span>()
  for span in spans {
    if edit apart.last() is some(before) and span.first <= before.last + 1 {
      before.last = max(before.last, span.last)
    } else {
      apart.push(span)
    }
  }

  Times { spans: apart }
}

pub fn Times.count(self) -> Int { @spans.sum(span => span.last - span.first + 1) }

pub fn Times.span_count(self) -> Size { @spans.size }

pub fn Times.first(self) -> Int? { @spans.first()?.first }

pub fn Times.last(self) -> Int? { @spans.last()?.last }

pub fn Times.first_and_last(self) -> Times {
  Times.of([@first(), @last()].filter_map(time => time))
}

// Returns the times from `low` to `high`, both included.
pub fn Times.between(self, low: Int, high: Int) -> Times {
  clipped = @spans.map(span => Span { first: max(span.first, low), last: min(span.last, high) })
  Times { spans: clipped.filter(span => span.first <= span.last) }
}

pub fn Times.later_by(self, wait: Int) -> Times {
  Times { spans: @spans.map(span => Span { first: span.first + wait, last: span.last + wait }) }
}

// Returns the sums, through `limit`, of one of these times and one of `other`'s. It's none if there
// are more than `most`, and that's found out without holding many more.
pub fn Times.sums(self, other: Times, limit: Int, most: Int) -> Times? {
  var sums = List<Span>()
  for a in @spans {
    for b in other.spans {
      if a.first + b.first > limit { break }
      sums.push(Span { first: a.first + b.first, last: min(a.last + b.last, limit) })
    }

    if sums.size > 2 * most { sums = (try merged(sums).if_at_most(most)).spans }
  }

  merged(sums).if_at_most(most)
}

fn Times.if_at_most(take self, most: Int) -> Times? {
  if @count() <= most { self } else { none }
}
