// The limit on a request's size, which is checked as soon as the request has been read.

import ./calls { Call }

// The most bits that a request's exact odds may need. Every call needs at least one, so this limits
// the number of calls too.
pub const max_odds_bits = 10_000_000

type OddsBits = Int where 0 <= it <= max_odds_bits

pub fn is_too_large(request: Call) -> Bool { odds_bits(request) is none }

// The odds' denominator is the product of the sample counts of every call that could be made. This
// adds up their lengths, and returns none if that's over the limit.
fn odds_bits(call: Call) -> OddsBits? {
  match call {
    :known(service) => OddsBits.of(service.total.bit_length())
    :sequence(repeats) | :quorum(_, repeats) => {
      var bits: OddsBits = 0
      for repeat in repeats {
        each_copy = try odds_bits(repeat.call)
        bits = try OddsBits.of(bits + repeat.copies * each_copy)
      }

      bits
    }
    :deadline(_, inner) => odds_bits(inner)
    :backup(_, inner) => OddsBits.of(2 * (try odds_bits(inner)))
    :retry(retries, inner) => OddsBits.of((1 + retries.most) * (try odds_bits(inner)))
  }
}
