// Guesses whether a service's ordinary buckets were meant to be cumulative. The guess only leads to
// a warning, and never changes how they're read.

import big { Nat }
import ./distribution { Bucket }

// They look it if their answers have three or more times, and counts that never fall and end higher
// than they start.
pub fn looks_cumulative(buckets: [Bucket]) -> Bool {
  answers = buckets.filter(bucket => not bucket.is_failure).sorted_by(bucket => bucket.ms)
  var counts = List<Nat>()
  for at, bucket in answers {
    if at == 0 or bucket.ms != answers[at - 1].ms { counts.push(Nat.zero()) }
    edit count = counts[counts.size - 1]
    count = count.add(bucket.count)
  }

  for at in 1..counts.size {
    if counts[at].compare(counts[at - 1]) < 0 { return false }
  }

  counts.size >= 3 and counts[counts.size - 1].compare(counts[0]) > 0
}
