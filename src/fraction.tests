fn fraction(numerator: u64, denominator: u64) -> Fraction {
  Fraction { numerator: Nat.from_u64(numerator), denominator: Nat.from_u64(denominator) }
}

test "fractions compare by value" {
  expect fraction(1, 3).compare(fraction(2, 6)) == 0
  expect fraction(1, 3).compare(fraction(1, 2)) == -1
  expect fraction(1, 3).compare(fraction(0, 2)) == 1
}

expect fraction(150, 200).exact_text() == "3/4"
expect fraction(0, 200).exact_text() == "0/1"

test "decimals round to the nearest, and ties to even" {
  expect fraction(2, 3).to_fixed(3) == "0.667"
  expect fraction(1, 8).to_fixed(2) == "0.12"
  expect fraction(7, 8).to_fixed(2) == "0.88"
  expect fraction(85, 2).to_fixed(0) == "42"
}

test "rare odds get more places, and are never shown as none or all" {
  expect fraction(0, 7).percent_text() == "0%"
  expect fraction(7, 7).percent_text() == "100%"
  expect fraction(1, 3).percent_text() == "33.33%"
  expect fraction(5, 2).percent_text() == "250.00%"
  expect fraction(1, 100).percent_text() == "1.00%"
  expect fraction(123, 10_000_000).percent_text() == "0.00123%"
  expect fraction(9_999_877, 10_000_000).percent_text() == "99.99877%"

  huge = u64(1_000_000_000_000_000)
  expect fraction(10, huge).percent_text() == "0.000000000001%"
  expect fraction(9, huge).percent_text() == "<0.000000000001%"
  expect fraction(huge - 9, huge).percent_text() == ">99.999999999999%"
  expect fraction(huge + 9, huge).percent_text() == ">100%"
}

test "odds and their opposite are shown adding up to 100%" (failed: u16, answered: u32) {
  total = u64(failed) + u64(answered)
  if total == 0 { return }
  a = Percent.of(fraction(failed, total).percent_text()).share
  b = Percent.of(fraction(answered, total).percent_text()).share
  expect a.denominator == b.denominator and a.numerator.add(b.numerator) == a.denominator
  expect a.numerator.is_zero() == (failed == 0)
}

test "percentages are read exactly" {
  expect Percent.of("99.9").share == fraction(999, 1000)
  expect Percent.of("5%").share == fraction(5, 100)
  expect "{Percent.of("0.25")}" == "0.25%"
  expect Percent.read(each("", "%", ".5", "5.", "-1", "+1", "1.2.3", "1e3", "5%%", "5 %")) is none
}
