// Lemmas about the formulas in odds.stet.
part of odds

pub proof fn each_copy_of_both(a: [Group], b: [Group]) {
  claim each_copy(a + b) == each_copy(a) + each_copy(b)

  if not b.is_empty() { each_copy_of_both(a, b[..b.size - 1]) }
}

// A quorum's weight moves only when that of one of its calls does.
pub proof fn moves_with_members(count: Int, calls: [Odds], event: Event, early: Int, late: Int) {
  require every call in calls { call.curve(event).at(early) == call.curve(event).at(late) }
  claim weight_of_some(count, calls, event, early) == weight_of_some(count, calls, event, late)

  if not calls.is_empty() {
    moves_with_members(count, calls[..calls.size - 1], event, early, late)
    moves_with_members(count - 1, calls[..calls.size - 1], event, early, late)
  }
}

pub proof fn waits_for_members(count: Int, calls: [Odds], event: Event, ms: Int) {
  require count >= 1, every call in calls { call.curve(event).at(ms) == 0 }
  claim weight_of_some(count, calls, event, ms) == 0

  if not calls.is_empty() { waits_for_members(count, calls[..calls.size - 1], event, ms) }
}

pub proof fn Odds.equals_by_values(self, other: Odds) {
  require @total == other.total
  require every ms in 0..=last_ms { @answered.at(ms) == other.answered.at(ms) }
  require every ms in 0..=last_ms { @failed.at(ms) == other.failed.at(ms) }
  require every ms in 0..=last_ms { @first_calls.at(ms) == other.first_calls.at(ms) }
  require every ms in 0..=last_ms { @backup_calls.at(ms) == other.backup_calls.at(ms) }
  require every ms in 0..=last_ms { @retry_calls.at(ms) == other.retry_calls.at(ms) }
  claim self == other

  @answered.equals_by_values(other.answered)
  @failed.equals_by_values(other.failed)
  @first_calls.equals_by_values(other.first_calls)
  @backup_calls.equals_by_values(other.backup_calls)
  @retry_calls.equals_by_values(other.retry_calls)
}

pub proof fn copies_are_adjacent(groups: [Group], at: Int) {
  require 0 <= at < groups.size, groups[at].copies >= 1

  spec first = each_copy(groups[..at]).size
  claim first + groups[at].copies <= each_copy(groups).size
  claim every i in first..first + groups[at].copies { each_copy(groups)[i] == groups[at].odds }
}

// Each of some adjacent copies sends what the first of them does.
pub proof fn copies_send_alike(
  first: Int,
  copies: Int,
  needed: Int,
  calls: [Odds],
  event: Event,
  ms: Int,
) {
  require 0 <= first < calls.size, 0 <= copies <= calls.size - first
  require every i in first..first + copies { calls[i] == calls[first] }

  spec wanted = unsettled(calls.without(first), needed, calls.size - needed + 1)
  claim sent_by_members(first + copies, needed, calls, event, ms)
    == sent_by_members(first, needed, calls, event, ms)
      + calls[first].curve(event).weighted_through(wanted, ms) * copies

  if copies > 0 {
    copies_send_alike(first, copies - 1, needed, calls, event, ms)
  }
}

pub proof fn product_is_positive(calls: [Odds]) {
  require every call in calls { call.total > 0 }
  claim product(calls) > 0

  if not calls.is_empty() { product_is_positive(calls[..calls.size - 1]) }
}

pub proof fn product_without(calls: [Odds], at: Int) {
  require 0 <= at < calls.size
  claim product(calls) == calls[at].total * product(calls.without(at))

  rest = calls[..calls.size - 1]
  if at < rest.size { product_without(rest, at) }
}

pub proof fn sequence_nests(early: [Odds], late: [Odds]) {
  require not early.is_empty()
  claim Odds.sequence(early + late) == Odds.sequence([Odds.sequence(early)] + late)

  n = late.size - 1
  if n >= 0 { sequence_nests(early, late[..n]) }
}

// What a call does after `limit` makes no difference to its retry until then.
pub proof fn Odds.retries_the_same(self, other: Odds, wait: Int, next: Odds, limit: Size) {
  require wait >= 0, @equals_through(other, limit)
  claim @or_else(wait, next).equals_through(other.or_else(wait, next), limit)

  (a, b) = (@or_else(wait, next), other.or_else(wait, next))
  (a_starts, b_starts) = (@failed.later_by(wait), other.failed.later_by(wait))
  prove every ms in 0..=limit {
    a.answered.at(ms) == b.answered.at(ms)
      and a.failed.at(ms) == b.failed.at(ms)
      and a.backup_calls.at(ms) == b.backup_calls.at(ms)
      and a.retry_calls.at(ms) == b.retry_calls.at(ms)
  } by {
    a_starts.weighs_the_same(b_starts, next.answered.by_start(ms), ms - 1)
    a_starts.weighs_the_same(b_starts, next.failed.by_start(ms), ms)
    a_starts.weighs_the_same(b_starts, next.first_calls.by_start(ms), ms)
    a_starts.weighs_the_same(b_starts, next.backup_calls.by_start(ms), ms)
    a_starts.weighs_the_same(b_starts, next.retry_calls.by_start(ms), ms)
  }
}

// A quorum sends nothing of a kind that none of its calls does.
pub proof fn sends_none(count: Int, needed: Int, calls: [Odds], event: Event, ms: Size) {
  require every time: Size {
    every call in calls { call.curve(event).at(time - 1) == call.curve(event).at(time) }
  }

  claim sent_by_members(count, needed, calls, event, ms) == 0

  if 0 < count <= calls.size { sends_none(count - 1, needed, calls, event, ms) }
}
