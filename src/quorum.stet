// Calls that start together, of which some number have to answer.
part of distribution

pub type Copies = Int where 1 <= it <= 0xffff_ffff

// Independent calls that all have the same distribution.
pub data Member { copies: Copies, call: Distribution }

// The weights with which something has and hasn't happened to one call.
data Chance { yes: Nat, no: Nat }

spec fn Chance.is_split(self, yes: Int, total: Int) -> Bool {
  @yes.value() == yes and @no.value() == total - yes
}

// Is answered once `needed` calls are, and fails once so many have failed that this can't happen.
pub fn Distribution.quorum(needed: Int, members: [Member]) -> Distribution {
  require 1 <= needed <= count_calls(members)

  var calls = List<read Distribution>()
  for at, member in members {
    invariant calls.size == members[..at].sum(earlier => earlier.copies)

    calls.grow_by(member.copies, member.call)
  }

  fatal = calls.size - needed + 1
  end = last_end(calls)
  all_answers = answers_by(calls, end)
  all_failures = failures_by(calls, end)
  proof always_settles(needed, all_answers, all_failures)

  answered = Series.from_running(
    members.flat_map(member => member.call.answered.times()),
    Point { ms: end, weight: at_least(needed, all_answers) },
    ms => at_least(needed, answers_by(calls, ms)),
  )

  failed = Series.from_running(
    members.flat_map(member => member.call.failed.times()),
    Point { ms: end, weight: at_least(fatal, all_failures) },
    ms => at_least(fatal, failures_by(calls, ms)),
  )

  var first_calls = List<Point>(), backup_calls = List<Point>(), own = 0
  for member in members {
    // A call that's sending hasn't ended, so it's wanted unless the others have settled the quorum.
    others = calls[..own] + calls[own + 1..]
    own += member.copies
    copies = Nat.from_u64(u64(member.copies))
    first_calls.extend(
      while_unsettled(member.call.first_calls.scaled(copies), others, needed, fatal).points
    )
    backup_calls.extend(
      while_unsettled(member.call.backup_calls.scaled(copies), others, needed, fatal).points
    )
  }

  Distribution {
    total: at_least(0, all_answers),
    answered,
    failed,
    first_calls: Series.of(first_calls),
    backup_calls: Series.of(backup_calls),
  }
}

fn count_calls(members: [Member]) -> Int { members.sum(member => member.copies) }

fn last_end(calls: [read Distribution]) -> Size {
  claim every call in calls { call.has_ended_by(result) }

  calls.map(call => call.longest()).max() else panic("a quorum has no members")
}

fn answers_by(calls: [read Distribution], ms: Size) -> List<Chance> {
  claim result.size == calls.size
  claim every i, call in calls {
    result[i].is_split(call.answered.mass_through(ms), call.total.value())
  }

  calls.map(call => chance(call.answered.sum_through(ms), call.total))
}

fn failures_by(calls: [read Distribution], ms: Size) -> List<Chance> {
  claim result.size == calls.size
  claim every i, call in calls {
    result[i].is_split(call.failed.mass_through(ms), call.total.value())
  }

  calls.map(call => chance(call.failed.sum_through(ms), call.total))
}

fn chance(take yes: Nat, total: Nat) -> Chance { Chance { no: minus(total, yes), yes } }

// Multiplies what's sent at each time by the weight with which the other calls have had neither
// `needed` answers nor `fatal` failures by then.
fn while_unsettled(sent: Series, others: [read Distribution], needed: Size, fatal: Size) -> Series {
  sent.weighted(ms => {
    answers = answers_by(others, ms)
    settled = at_least(needed, answers).add(at_least(fatal, failures_by(others, ms)))
    minus(at_least(0, answers), settled)
  })
}

// Returns the weight with which at least `needed` of these independent things happen.
fn at_least(needed: Size, events: [Chance]) -> Nat {
  claim result.value() == weight_of_at_least(needed, events)

  // ways[count] is the weight with which at least `count` of the events so far happen.
  var ways = List.filled(needed + 1, Nat.zero())
  ways[0] = Nat.from_u64(1)
  for done, event in events {
    invariant ways.size == needed + 1
    invariant every count in max(needed - (events.size - done), 0)..=needed {
      ways[count].value() == weight_of_at_least(count, events[..done])
    }

    // A count is skipped if it can't have been reached yet, or is too low to lead to `needed`.
    lowest = max(needed - (events.size - done - 1), 0)
    for count in reverse lowest..min(needed, done + 1) + 1 {
      invariant ways.size == needed + 1
      invariant every old_count in max(lowest - 1, 0)..count {
        ways[old_count].value() == weight_of_at_least(old_count, events[..done])
      }

      invariant every new_count in count..=needed {
        ways[new_count].value() == weight_of_at_least(new_count, events[..done + 1])
      }

      ways[count] = ways[count].mul(event.no).add(ways[max(count - 1, 0)].mul(event.yes))
    }

    // This count is never read again, and keeping them all would take gigabytes in a wide quorum.
    if lowest > 0 { ways[lowest - 1] = Nat.zero() }
  }

  ways[needed]
}

// The last event either doesn't happen, or leaves one fewer to find among the rest.
spec fn weight_of_at_least(needed: Int, events: [Chance]) -> Int {
  claim if needed > events.size { result == 0 }

  last = events.last() else return if needed <= 0 { 1 } else { 0 }
  rest = events[..events.size - 1]
  weight_of_at_least(needed, rest) * last.no.value()
    + weight_of_at_least(max(needed - 1, 0), rest) * last.yes.value()
}

spec fn are_opposites(a: [Chance], b: [Chance]) -> Bool {
  a.size == b.size and every i in 0..a.size {
    a[i].yes.value() == b[i].no.value() and a[i].no.value() == b[i].yes.value()
  }
}

// Once every call has ended, a quorum has either enough answers or too many failures.
proof fn always_settles(needed: Int, answers: [Chance], failures: [Chance]) {
  require are_opposites(answers, failures), 0 <= needed <= answers.size + 1
  claim weight_of_at_least(needed, answers)
      + weight_of_at_least(answers.size - needed + 1, failures)
    == weight_of_at_least(0, answers)

  if not answers.is_empty() {
    rest = answers.size - 1
    always_settles(min(needed, rest + 1), answers[..rest], failures[..rest])
    always_settles(max(needed - 1, 0), answers[..rest], failures[..rest])
  }
}
