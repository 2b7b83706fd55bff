// Why it's enough to sort a series, and compare each entry with the one before it.
part of cumulative

spec fn is_rising(ordered: [Entry]) -> Bool {
  every j in 0..ordered.size {
    every i in 0..j {
      ordered[i].rank() < ordered[j].rank() and ordered[i].count.value() <= ordered[j].count.value()
    }
  }
}

proof fn tie_repeats(ordered: [Entry], at: Int) {
  require 0 < at < ordered.size, ordered[at].ms == ordered[at - 1].ms
  claim ordered[at].repeats_in(ordered)
}

proof fn rising_has_no_problem(ordered: [Entry], series: [Entry]) {
  require is_permutation(ordered, series), is_rising(ordered)
  require every entry in ordered { not entry.is_untimed_in(ordered) }
  claim has_no_problem(series)
}
