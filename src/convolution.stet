// Adding two independent times, which takes most of the work in a sequence or a retry.
//
// Where two series have many points close together, each is written as one long number, with a
// digit for every millisecond. If the digits are so wide that nothing carries, those of the product
// are the weights of the sums. `Nat.mul` finds them in little more time than it takes to read them.
part of series

// These only affect speed and memory.
const few_points = 64             // So few are always quick to pair one by one.
const pairs_per_digit = 24        // A digit of a product takes about as long as so many pairs.
const max_product_bits = 1 << 28  // Multiplying needs several times the product's own memory.

// Pairs every point with every point of `other`, adding their times and multiplying their weights.
// The pairs that come after `limit` may be very many, so their weight is all put just after it.
pub fn Series.convolved(self, other: Series, limit: Size = last_ms) -> Series {
  claim if succeeds { result.mass() == @mass() * other.mass() }
  claim if succeeds {
    every ms: Size {
      if ms <= limit {
        result.mass_through(ms) == @curve().followed_by(other.curve(), ms)
      }
    }
  }

  whole = @sum().mul(other.sum())
  var weights = Map<Size, Nat>()
  add_pairs(edit weights, @points, other.points, limit, whole.bit_length())
  prove every ms: Size {
    mass_of_pairs(@points, other.points, ms) == @curve().followed_by(other.curve(), ms)
  } by {
    @pairs_like_curve(other, ms)
  }

  var late = whole
  for _, weight in weights { late = minus(late, weight) }
  if not late.is_zero() { add_weight(edit weights, add_times(limit, 1), late) }
  from_weights(weights)
}

// Adds what one call does, which is `own`, to what the next does from each of its `starts` on. The
// result is over the product of the two calls' totals, and is only right through `limit`.
pub fn Series.in_either(
  own: Series,
  next_total: Nat,
  starts: Series,
  next: Series,
  limit: Size,
) -> Series {
  claim if succeeds {
    result.mass() == own.mass() * next_total.value() + starts.mass() * next.mass()
  }

  claim every ms: Size {
    if succeeds and ms <= limit {
      result.mass_through(ms)
        == own.mass_through(ms) * next_total.value() + starts.curve().followed_by(next.curve(), ms)
    }
  }

  own.scaled(next_total).plus(starts.convolved(next, limit))
}

// The weight of the pairs of one of `a` and one of `b` whose times add up to at most `ms`.
spec fn mass_of_pairs(a: [Point], b: [Point], ms: Int) -> Int {
  a.sum(point => point.weight.value() * mass_of_through(b, ms - point.ms))
}

// Adds the pairs that come by `limit`.
fn add_pairs(edit weights: Map<Size, Nat>, a: [Point], b: [Point], limit: Size, digit_bits: Size) {
  proved require in_order(a) and in_order(b)
  proved require mass_of(a) * mass_of(b) < power(2, digit_bits)
  claim every ms: Int {
    mass_in_through(weights, ms)
      == mass_in_through(old weights, ms) + mass_of_pairs(a, b, min(ms, limit))
  }

  if a.size <= few_points or b.size <= few_points {
    for first in a { add_pairs_of(edit weights, first, b, limit) }
    return
  }

  start = a[0].ms + b[0].ms
  if start > limit {
    prove every ms: Int { mass_of_pairs(a, b, min(ms, limit)) == 0 } by {
      no_early_pairs(a, b, min(ms, limit))
    }

    return
  }

  digits = spread(a) + spread(b) + 1
  is_dense = i128(digits) * pairs_per_digit <= i128(a.size) * b.size
  if is_dense and i128(digits) * digit_bits <= max_product_bits {
    product = as_number(a, digit_bits).mul(as_number(b, digit_bits))
    spec base = power(2, digit_bits)
    proof product_has_pairs(a, b, base, a[0].ms, b[0].ms)
    prove every count: Int {
      digit_sum(product.value(), base, count) == mass_of_pairs(a, b, start + count - 1)
    }

    add_digits(edit weights, product, digit_bits, start, limit)
    return
  }

  // Halving leaves shorter numbers, and parts the crowds of points that lie far apart.
  if spread(a) >= spread(b) {
    half = first_half(a)
    add_pairs(edit weights, a[..half], b, limit, digit_bits)
    add_pairs(edit weights, a[half..], b, limit, digit_bits)
  } else {
    half = first_half(b)
    add_pairs(edit weights, a, b[..half], limit, digit_bits)
    add_pairs(edit weights, a, b[half..], limit, digit_bits)
    prove every ms: Int {
      mass_of_pairs(a, b, ms) == mass_of_pairs(a, b[..half], ms) + mass_of_pairs(a, b[half..], ms)
    } by {
      pairs_split(a, b, half, ms)
    }
  }
}

fn add_pairs_of(edit weights: Map<Size, Nat>, first: Point, others: [Point], limit: Size) {
  proved require in_order(others)
  claim every ms: Int {
    mass_in_through(weights, ms)
      == mass_in_through(old weights, ms)
        + first.weight.value() * mass_of_through(others, min(ms, limit) - first.ms)
  }

  for j, second in others {
    invariant every ms: Int {
      mass_in_through(weights, ms)
        == mass_in_through(old weights, ms)
          + first.weight.value() * mass_of_through(others[..j], min(ms, limit) - first.ms)
    }

    if first.ms + second.ms > limit { return }

    add_weight(edit weights, first.ms + second.ms, first.weight.mul(second.weight))
  }
}

fn spread(points: [Point]) -> Int { points[points.size - 1].ms - points[0].ms }

// Returns how many of the points are in the first half of their spread.
fn first_half(points: [Point]) -> Size {
  middle = points[0].ms + spread(points) / 2
  points.partition_point(point => point.ms <= middle)
}

// Returns the number whose digits are the weights at each millisecond, from the first point's on.
fn as_number(points: [Point], digit_bits: Size) -> Nat {
  proved require in_order(points) and not points.is_empty()
  spec base = power(2, digit_bits)
  claim result.value() == number_of(points, base, points[0].ms)

  if points.size == 1 { return points[0].weight }
  half = points.size / 2
  gap = points[half].ms - points[0].ms
  proof places_are_bits(digit_bits, gap)
  proof number_moves(points[half..], base, points[0].ms, points[half].ms)
  high = as_number(points[half..], digit_bits).shl(gap * digit_bits)
  as_number(points[..half], digit_bits).add(high)
}

// Adds the number's digits as the weights from `start` on, as far as `limit`.
fn add_digits(
  edit weights: Map<Size, Nat>,
  number: Nat,
  digit_bits: Size,
  start: Int,
  limit: Size,
) {
  spec base = power(2, digit_bits)
  proved require start >= 0
  claim every ms: Int {
    mass_in_through(weights, ms)
      == mass_in_through(old weights, ms)
        + digit_sum(number.value(), base, min(ms, limit) - start + 1)
  }

  if number.is_zero() or start > limit { return }
  digits = number.bit_length().ceil_div(digit_bits)
  if digits <= 1 {
    proof big.power_of_two_is_monotonic(number.bit_length(), digit_bits)
    add_weight(edit weights, start, number)
    return
  }

  half = digits / 2
  (low, high) = (number.low_bits(half * digit_bits), number.shr(half * digit_bits))
  proof places_are_bits(digit_bits, half)
  prove every count: Int {
    digit_sum(number.value(), base, count)
      == digit_sum(low.value(), base, count) + digit_sum(high.value(), base, count - half)
  } by {
    digits_split(low.value(), high.value(), base, half, count)
  }

  add_digits(edit weights, low, digit_bits, start, limit)
  add_digits(edit weights, high, digit_bits, start + half, limit)
}
