// Calls that start together, of which some number have to answer.
part of distribution

pub type Copies = Int where 1 <= it <= 0xffff_ffff

// Independent calls that all have the same distribution.
pub data Member { copies: Copies, call: Distribution }

// The weights with which something has and hasn't happened to one call.
data Chance { yes: Nat, no: Nat }

spec fn Chance.is_split(self, yes: Int, total: Int) -> Bool {
  @yes.value() == yes and @no.value() == total - yes
}

// Is answered once `needed` calls are, and fails once so many have failed that this can't happen.
pub fn Distribution.quorum(needed: Int, members: [Member]) -> Distribution {
  require 1 <= needed <= count_calls(members)
  claim result.odds() == Odds.quorum(needed, odds.each_copy(groups_of(members)))

  calls = each_call(members)
  fatal = calls.size - needed + 1
  end = last_end(calls)
  all_answers = chances_by(calls, :answered, end)
  all_failures = chances_by(calls, :failed, end)
  proof always_settles(needed, all_answers, all_failures)
  proof chances_are_odds(0, all_answers, odds_of(calls), :answered, end)
  proof chances_are_odds(needed, all_answers, odds_of(calls), :answered, end)
  proof chances_are_odds(fatal, all_failures, odds_of(calls), :failed, end)
  proof odds.waits_for_members(needed, odds_of(calls), :answered, 0)

  whole = Distribution {
    total: at_least(0, all_answers),
    answered: settled_by(needed, :answered, members, calls, end),
    failed: settled_by(fatal, :failed, members, calls, end),
    first_calls: sent_by_all(needed, :first_calls, members, calls),
    backup_calls: sent_by_all(needed, :backup_calls, members, calls),
    retry_calls: sent_by_all(needed, :retry_calls, members, calls),
  }

  proof whole.odds().equals_by_values(Odds.quorum(needed, odds_of(calls)))
  whole
}

pub spec fn groups_of(members: [Member]) -> [Group] {
  members.map(member => Group { copies: member.copies, odds: member.call.odds() })
}

spec fn odds_of(calls: [read Distribution]) -> [Odds] { calls.map(call => call.odds()) }

fn each_call(members: [Member]) -> List<read Distribution> {
  claim result.size == members.sum(member => member.copies)
  claim odds_of(result) == odds.each_copy(groups_of(members))

  var calls = List<read Distribution>()
  for at, member in members {
    invariant odds_of(calls) == odds.each_copy(groups_of(members)[..at])

    calls.grow_by(member.copies, member.call)
  }

  calls
}

// Returns the times at which `count` of the calls have had this outcome. All have ended by `end`.
fn settled_by(
  count: Size,
  outcome: Event,
  members: [Member],
  calls: [read Distribution],
  end: Size,
) -> Series {
  spec all = odds_of(calls)
  proved require count >= 1 and all == odds.each_copy(groups_of(members))
  proved require outcome is :answered | :failed
  proved require every call in calls { call.has_ended_by(end) }
  claim every ms: Size {
    result.mass_through(ms) == odds.weight_of_some(count, all, outcome, ms)
  }

  claim result.mass() == odds.weight_of_some(count, all, outcome, end)

  times = times_of(members, outcome)
  settled = Series.from_running(
    times,
    Point { ms: end, weight: reached_by(count, calls, outcome, end) },
    ms => reached_by(count, calls, outcome, ms),
  )

  spec expected = Curve.of(ms => odds.weight_of_some(count, all, outcome, ms))
  prove every ms: Size {
    if not times.has(ms) { expected.at(ms) == expected.at(ms - 1) }
  } by {
    odds.moves_with_members(count, all, outcome, ms - 1, ms)
    odds.waits_for_members(count, all, outcome, -1)
  }

  prove every ms: Size {
    if ms >= end { expected.at(ms) == expected.at(end) }
  } by {
    prove every call in calls { call.has_ended_by(ms) }
    odds.moves_with_members(count, all, outcome, end, ms)
  }

  proof settled.follows(expected, times, end)
  settled
}

fn times_of(members: [Member], event: Event) -> List<Size> {
  claim every ms: Size {
    result.has(ms) or are_flat(odds.each_copy(groups_of(members)), event, ms)
  }

  var times = List<Size>()
  for at, member in members {
    invariant every ms: Size {
      times.has(ms) or are_flat(odds.each_copy(groups_of(members)[..at]), event, ms)
    }

    own = member.call.series(event)
    times.append(own.times())
  }

  times
}

spec fn are_flat(calls: [Odds], event: Event, ms: Int) -> Bool {
  every call in calls { call.curve(event).at(ms - 1) == call.curve(event).at(ms) }
}

// Returns what the members send before the quorum is settled. `calls` has each of their copies.
fn sent_by_all(
  needed: Size,
  event: Event,
  members: [Member],
  calls: [read Distribution],
) -> Series {
  spec all = odds_of(calls)
  proved require all == odds.each_copy(groups_of(members))
  claim every ms: Size {
    result.mass_through(ms) == odds.sent_by_members(all.size, needed, all, event, ms)
  }

  // Most plans have no retry calls, and listing the others would take long in a wide quorum.
  if times_of(members, event).is_empty() {
    prove every ms: Size { odds.sent_by_members(all.size, needed, all, event, ms) == 0 } by {
      odds.sends_none(all.size, needed, all, event, ms)
    }

    return Series.empty()
  }

  fatal = calls.size - needed + 1
  var points = List<Point>(), own = 0
  for at, member in members {
    invariant own == odds.each_copy(groups_of(members)[..at]).size
    invariant every ms: Size {
      mass_of_through(points, ms) == odds.sent_by_members(own, needed, all, event, ms)
    }

    // A call that's sending hasn't ended, so it's wanted unless the others have settled the quorum.
    others = calls[..own] + calls[own + 1..]
    prove odds_of(others) == all.without(own)
    prove every call in others { is_sound(call.odds()) } by { call.makes_sense() }
    proof unsettled_together(odds_of(others), needed, fatal)
    sent = while_unsettled(member.call.series(event), others, others, needed, fatal)
      .scaled(Nat.from_u64(u64(member.copies)))
    proof odds.copies_are_adjacent(groups_of(members), at)
    prove every ms: Size {
      odds.sent_by_members(own + member.copies, needed, all, event, ms)
        == odds.sent_by_members(own, needed, all, event, ms) + sent.mass_through(ms)
    } by {
      odds.copies_send_alike(own, member.copies, needed, all, event, ms)
    }

    points.extend(sent.points)
    own += member.copies
  }

  Series.of(points)
}

// Returns the weight with which at least `count` of the calls have had this outcome by `ms`.
fn reached_by(count: Size, calls: [read Distribution], outcome: Event, ms: Size) -> Nat {
  claim result.value() == odds.weight_of_some(count, odds_of(calls), outcome, ms)

  chances = chances_by(calls, outcome, ms)
  proof chances_are_odds(count, chances, odds_of(calls), outcome, ms)
  at_least(count, chances)
}

proof fn chances_are_odds(count: Int, chances: [Chance], calls: [Odds], event: Event, ms: Int) {
  require chances.size == calls.size
  require every i, call in calls { chances[i].is_split(call.curve(event).at(ms), call.total) }
  claim weight_of_at_least(count, chances) == odds.weight_of_some(count, calls, event, ms)

  rest = calls.size - 1
  if rest >= 0 {
    chances_are_odds(count, chances[..rest], calls[..rest], event, ms)
    chances_are_odds(max(count - 1, 0), chances[..rest], calls[..rest], event, ms)
  }
}

fn count_calls(members: [Member]) -> Int { members.sum(member => member.copies) }

fn last_end(calls: [read Distribution]) -> Size {
  claim every call in calls { call.has_ended_by(result) }

  calls.map(call => call.longest()).max() else panic("a quorum has no members")
}

fn chances_by(calls: [read Distribution], outcome: Event, ms: Size) -> List<Chance> {
  claim result.size == calls.size
  claim every i, call in calls {
    result[i].is_split(call.odds().curve(outcome).at(ms), call.total.value())
  }

  calls.map(call => chance(call.series(outcome).sum_through(ms), call.total))
}

fn chance(take yes: Nat, total: Nat) -> Chance { Chance { no: minus(total, yes), yes } }

// Multiplies what's sent at each time by the weight with which the other calls have had neither
// `needed` answers nor `fatal` failures by then. Those calls are given once for their answers and
// once for their failures, since bounds keep the two apart.
fn while_unsettled(
  sent: Series,
  answering: [read Distribution],
  failing: [read Distribution],
  needed: Size,
  fatal: Size,
) -> Series {
  spec wanted = unsettled_apart(odds_of(answering), odds_of(failing), needed, fatal)
  claim every ms: Size {
    result.mass_through(ms) == sent.curve().weighted_through(wanted, ms)
  } by {
    sent.weighs_like_curve(wanted, ms)
  }

  sent.weighted(ms => {
    answered = reached_by(needed, answering, :answered, ms)
    failed = reached_by(fatal, failing, :failed, ms)
    left_over(reached_by(0, answering, :answered, ms), answered.add(failed))
  })
}

spec fn unsettled_apart(answering: [Odds], failing: [Odds], needed: Int, fatal: Int) -> Curve {
  Curve.of(ms => {
    settled = odds.weight_of_some(needed, answering, :answered, ms)
      + odds.weight_of_some(fatal, failing, :failed, ms)
    max(odds.product(answering) - settled, 0)
  })
}

// Real calls are never settled both ways, so for them `left_over` drops nothing.
proof fn unsettled_together(others: [Odds], needed: Int, fatal: Int) {
  require needed + fatal > others.size, every call in others { is_sound(call) }

  spec apart = unsettled_apart(others, others, needed, fatal)
  spec unsettled = odds.unsettled(others, needed, fatal)
  claim apart == unsettled

  prove every ms in 0..=last_ms { apart.at(ms) == unsettled.at(ms) } by {
    ordering.outcomes_exclude(needed, fatal, others, ms)
  }
}

// Returns the weight with which at least `needed` of these independent things happen.
fn at_least(needed: Size, events: [Chance]) -> Nat {
  claim result.value() == weight_of_at_least(needed, events)

  // ways[count] is the weight with which at least `count` of the events so far happen.
  var ways = List.filled(needed + 1, Nat.zero())
  ways[0] = Nat.from_u64(1)
  for done, event in events {
    invariant ways.size == needed + 1
    invariant every count in max(needed - (events.size - done), 0)..=needed {
      ways[count].value() == weight_of_at_least(count, events[..done])
    }

    // A count is skipped if it can't have been reached yet, or is too low to lead to `needed`.
    lowest = max(needed - (events.size - done - 1), 0)
    for count in reverse lowest..min(needed, done + 1) + 1 {
      invariant ways.size == needed + 1
      invariant every old_count in max(lowest - 1, 0)..count {
        ways[old_count].value() == weight_of_at_least(old_count, events[..done])
      }

      invariant every new_count in count..=needed {
        ways[new_count].value() == weight_of_at_least(new_count, events[..done + 1])
      }

      ways[count] = ways[count].mul(event.no).add(ways[max(count - 1, 0)].mul(event.yes))
    }

    // This count is never read again, and keeping them all would take gigabytes in a wide quorum.
    if lowest > 0 { ways[lowest - 1] = Nat.zero() }
  }

  ways[needed]
}

// The last event either doesn't happen, or leaves one fewer to find among the rest.
spec fn weight_of_at_least(needed: Int, events: [Chance]) -> Int {
  claim if needed > events.size { result == 0 }

  last = events.last() else return if needed <= 0 { 1 } else { 0 }
  rest = events[..events.size - 1]
  weight_of_at_least(needed, rest) * last.no.value()
    + weight_of_at_least(max(needed - 1, 0), rest) * last.yes.value()
}

spec fn are_opposites(a: [Chance], b: [Chance]) -> Bool {
  a.size == b.size and every i in 0..a.size {
    a[i].yes.value() == b[i].no.value() and a[i].no.value() == b[i].yes.value()
  }
}

// Once every call has ended, a quorum has either enough answers or too many failures.
proof fn always_settles(needed: Int, answers: [Chance], failures: [Chance]) {
  require are_opposites(answers, failures), 0 <= needed <= answers.size + 1
  claim weight_of_at_least(needed, answers)
      + weight_of_at_least(answers.size - needed + 1, failures)
    == weight_of_at_least(0, answers)

  if not answers.is_empty() {
    rest = answers.size - 1
    always_settles(min(needed, rest + 1), answers[..rest], failures[..rest])
    always_settles(max(needed - 1, 0), answers[..rest], failures[..rest])
  }
}
