// Why multiplying two long numbers adds up every pair of points.
part of series

// The number whose digits are the weights at each millisecond from `start` on.
spec fn number_of(points: [Point], base: Int, start: Int) -> Int {
  points.sum(point => point.weight.value() * power(base, point.ms - start))
}

// The sum of the number's lowest `count` digits.
spec fn digit_sum(number: Int, base: Int, count: Int) -> Int {
  claim if number >= 0 { result >= 0 }
  claim if number == 0 { result == 0 }

  if count <= 0 or base <= 0 { return 0 }
  number % base + digit_sum(number / base, base, count - 1)
}

spec fn are_from(points: [Point], start: Int) -> Bool {
  every point in points { point.ms >= start }
}

proof fn places_are_bits(digit_bits: Int, place: Int) {
  require digit_bits >= 0, place >= 0
  claim power(2, place * digit_bits) == power(power(2, digit_bits), place)

  if place > 0 {
    places_are_bits(digit_bits, place - 1)
    big.exponents_add(2, digit_bits, (place - 1) * digit_bits)
  }
}

proof fn number_moves(points: [Point], base: Int, early: Int, late: Int) {
  require early <= late, are_from(points, late)
  claim number_of(points, base, early) == number_of(points, base, late) * power(base, late - early)

  if points.last() is some(last) {
    number_moves(points[..points.size - 1], base, early, late)
    big.exponents_add(base, last.ms - late, late - early)
  }
}

proof fn digits_split(low: Int, high: Int, base: Int, place: Int, count: Int) {
  require base > 0, place >= 0, 0 <= low < power(base, place), high >= 0
  claim digit_sum(low + high * power(base, place), base, count)
    == digit_sum(low, base, count) + digit_sum(high, base, count - place)
  decreases place

  if place > 0 and count > 0 { digits_split(low / base, high, base, place - 1, count - 1) }
}

// Nothing carries while all the digits add up to less than the base.
proof fn adds_to_digit(number: Int, weight: Int, base: Int, place: Int, count: Int) {
  require number >= 0, weight >= 0, place >= 0, digit_sum(number, base, place + 1) + weight < base
  claim digit_sum(number + weight * power(base, place), base, count)
    == digit_sum(number, base, count) + (if place < count { weight } else { 0 })
  decreases place

  sum = number + weight * power(base, place)
  if place > 0 {
    rest = number / base + weight * power(base, place - 1)
    big.division_is_unique(sum, base, rest, number % base)
    adds_to_digit(number / base, weight, base, place - 1, count - 1)
  }
}

// Adds the pairs of one point, which has this weight and is `place` digits along.
proof fn adds_row(
  number: Int,
  most: Int,
  weight: Int,
  place: Size,
  b: [Point],
  base: Int,
  start: Size,
) {
  require number >= 0, weight >= 0, base > 0, are_from(b, start)
  require most + weight * mass_of(b) < base
  require every count: Int { digit_sum(number, base, count) <= most }

  spec sum = number + weight * power(base, place) * number_of(b, base, start)
  claim sum >= 0
  claim every count: Int {
    digit_sum(sum, base, count)
      == digit_sum(number, base, count) + weight * mass_of_through(b, start + count - 1 - place)
  }

  if b.last() is some(last) {
    rest = b[..b.size - 1]
    adds_row(number, most, weight, place, rest, base, start)
    before = number + weight * power(base, place) * number_of(rest, base, start)
    (added, at) = (weight * last.weight.value(), place + last.ms - start)
    big.exponents_add(base, place, last.ms - start)
    prove sum == before + added * power(base, at)
    reached = mass_of_through(rest, start + (at + 1) - 1 - place)
    prove 0 <= reached <= mass_of(rest)
    prove every count: Int {
      digit_sum(sum, base, count)
        == digit_sum(before, base, count) + (if at < count { added } else { 0 })
    } by {
      adds_to_digit(before, added, base, at, count)
    }
  }
}

proof fn product_has_pairs(a: [Point], b: [Point], base: Int, a_start: Size, b_start: Size) {
  require are_from(a, a_start), are_from(b, b_start), mass_of(a) * mass_of(b) < base

  spec product = number_of(a, base, a_start) * number_of(b, base, b_start)
  claim product >= 0
  claim every count: Int {
    digit_sum(product, base, count) == mass_of_pairs(a, b, a_start + b_start + count - 1)
  }

  if a.last() is some(last) {
    rest = a[..a.size - 1]
    product_has_pairs(rest, b, base, a_start, b_start)
    before = number_of(rest, base, a_start) * number_of(b, base, b_start)
    most = mass_of(rest) * mass_of(b)
    prove every count: Int { digit_sum(before, base, count) <= most } by {
      pairs_are_limited(rest, b, a_start + b_start + count - 1)
    }

    adds_row(before, most, last.weight.value(), last.ms - a_start, b, base, b_start)
  }
}

proof fn pairs_are_limited(a: [Point], b: [Point], ms: Int) {
  claim mass_of_pairs(a, b, ms) <= mass_of(a) * mass_of(b)

  if a.last() is some(last) {
    pairs_are_limited(a[..a.size - 1], b, ms)
    prove mass_of_through(b, ms - last.ms) <= mass_of(b)
  }
}

proof fn pairs_split(a: [Point], b: [Point], at: Int, ms: Int) {
  require 0 <= at <= b.size
  claim mass_of_pairs(a, b, ms) == mass_of_pairs(a, b[..at], ms) + mass_of_pairs(a, b[at..], ms)

  if not a.is_empty() { pairs_split(a[..a.size - 1], b, at, ms) }
}

proof fn no_early_pairs(a: [Point], b: [Point], ms: Int) {
  require not a.is_empty(), not b.is_empty(), in_order(a), in_order(b), ms < a[0].ms + b[0].ms
  claim mass_of_pairs(a, b, ms) == 0
}

proof fn Series.pairs_like_curve(self, other: Series, ms: Size) {
  claim mass_of_pairs(@points, other.points, ms) == @curve().followed_by(other.curve(), ms)

  factor = other.curve().by_start(ms)
  @weighs_like_curve(factor, ms)
}
