// Exact fractions, and the percentages that people type and read.

import big { Nat }

// It needn't be in lowest terms, so compare two with `compare` and not with ==.
pub data Fraction { numerator: Nat, denominator: Nat } where not denominator.is_zero()

pub spec fn Fraction.is_at_most(self, other: Fraction) -> Bool {
  @numerator.value() * other.denominator.value() <= other.numerator.value() * @denominator.value()
}

// Returns -1, 0 or 1, as this fraction is less than, equal to or greater than `other`.
pub fn Fraction.compare(self, other: Fraction) -> Int {
  claim (result <= 0) == @is_at_most(other) and (result >= 0) == other.is_at_most(self)

  @numerator.mul(other.denominator).compare(other.numerator.mul(@denominator))
}

// Writes the fraction in lowest terms, as in 3/4 or 0/1.
pub fn Fraction.exact_text(self) -> Text {
  common = @numerator.gcd(@denominator)
  "{divide(@numerator, common)}/{divide(@denominator, common)}"
}

fn divide(number: Nat, divisor: Nat) -> Nat {
  number.div_rem(divisor)?.quotient else panic("divided by zero")
}

// Rounds to the nearest decimal of so many places. A tie goes to the even one, so that two odds
// which add up to one still do.
pub fn Fraction.to_fixed(self, places: Size) -> Text {
  scaled = @numerator.mul(power_of_ten(places)).to_integer()
  rounded = scaled.div_rounded(@denominator.to_integer(), :half_even) else panic("divided by zero")
  digits = rounded.decimal().pad_start(places + 1, '0')
  point = digits.size - places
  if places == 0 { digits } else { "{digits[..point]}.{digits[point..]}" }
}

const most_places = 12

// Writes a percentage with enough places to show three digits of its distance from 0% and 100%.
// Only exactly none and exactly all are written as those.
pub fn Fraction.percent_text(self) -> Text {
  percent = Fraction { ..self, numerator: @numerator.mul(Nat.from_u64(100)) }
  rest = @denominator.to_integer().sub(@numerator.to_integer()).magnitude
  is_near_zero = @numerator.compare(rest) < 0
  distance = Fraction { ..self, numerator: if is_near_zero { @numerator } else { rest } }
  if distance.numerator.is_zero() { return "{percent.to_fixed(0)}%" }

  // A percentage with so many places counts in units of 10^-(places + 2).
  if distance.is_below_decimal(most_places + 2) {
    if is_near_zero { return "<0.000000000001%" }
    return if @numerator.compare(@denominator) < 0 { ">99.999999999999%" } else { ">100%" }
  }

  var places = 2
  while places < most_places and distance.is_below_decimal(places) { places += 1 }
  "{percent.to_fixed(places)}%"
}

// Returns true if the fraction is below 10^-places.
fn Fraction.is_below_decimal(self, places: Size) -> Bool {
  @numerator.mul(power_of_ten(places)).compare(@denominator) < 0
}

fn power_of_ten(exponent: Size) -> Nat { Nat.from_u64(10).pow(exponent) }

// A percentage as it was typed, such as 99.9 or 5%.
pub type Percent { pub readonly digits: Text, pub readonly share: Fraction }

pub type Percentile = Percent
  where not it.share.numerator.is_zero() and it.share.numerator.compare(it.share.denominator) <= 0,
    "must be above 0 and at most 100"

// This is for percentages that are written in the program. For a user's, call `read`.
pub fn Percent.of(digits: Str) -> Percent {
  require Percent.read(digits) is not none

  Percent.read(digits) else panic("not a percentage")
}

pub Percent is Shown {
  fn text(self) -> Text { "{@digits}%" }
}

pub Percent is FromText {
  misfit = "must be a percentage, such as 5% or 99.9"

  fn read(text: Str) -> Percent? {
    digits = text.trim_suffix("%")
    (whole, after_point) = digits.cut('.')
    if whole.is_empty() or after_point == "" { return none }
    decimals = after_point else ""
    numerator = try Nat.parse_decimal("{whole}{decimals}")
    Percent { digits, share: Fraction { numerator, denominator: power_of_ten(decimals.size + 2) } }
  }
}
