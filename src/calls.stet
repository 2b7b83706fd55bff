// The tree of calls that makes up a request, and what can be read straight off it.

part call_bounds, call_distribution, call_lemmas, call_odds, call_preparation

import ./curve { last_ms }
import ./distribution {
  BoundedMember, Bounds, Copies, Distribution, Member, Millis, Retries, groups_of,
}
import ./likeness { are_like_groups, is_like, no_limit }
import ./odds { Group, Odds, each_copy }
import ./ordering { is_behind }

pub type Call =
  | known(Distribution)  // a service, or anything else that has been worked out already
  | sequence(List<Repeat>)
  | quorum(needed: Int, members: List<Repeat>)
  | deadline(limit: Millis, inner: Call)
  | backup(delay: Delay, inner: Call)
  | retry(retries: Retries, inner: Call)

pub data Repeat { copies: Copies, call: Call }

// An `auto` delay is left for the program to choose. All of those in a request share one value.
pub type Delay = fixed(Size) | auto

// Returns how long the backup waits, or none if it's never sent.
pub fn Delay.chosen(self, auto_delay: Size?) -> Size? {
  if self is :fixed(ms) { ms } else { auto_delay }
}

pub fn Call.has_auto(self) -> Bool {
  claim result == @is_tunable()

  match self {
    :known(_) => false
    :sequence(repeats) | :quorum(_, repeats) => repeats.any(repeat => repeat.call.has_auto())
    :backup(:auto, _) => true
    :deadline(_, inner) | :backup(:fixed(_), inner) | :retry(_, inner) => inner.has_auto()
  }
}

// Returns how many `auto` backups are written. The copies of one count once.
pub fn Call.count_autos(self) -> Int {
  match self {
    :known(_) => 0
    :sequence(repeats) | :quorum(_, repeats) => repeats.sum(repeat => repeat.call.count_autos())
    :backup(:auto, inner) => 1 + inner.count_autos()
    :deadline(_, inner) | :backup(:fixed(_), inner) | :retry(_, inner) => inner.count_autos()
  }
}

pub fn Call.has_retry(self) -> Bool {
  match self {
    :known(_) => false
    :sequence(repeats) | :quorum(_, repeats) => repeats.any(repeat => repeat.call.has_retry())
    :deadline(_, inner) | :backup(_, inner) => inner.has_retry()
    :retry(_, _) => true
  }
}

// Returns true if an `auto` backup is inside another backup or a retry. Only then can a shorter
// delay make an answer later, by moving a failure. An earlier failure can stop the outer backup
// from being sent, and a later one holds up the retry.
pub fn Call.has_resent_auto(self) -> Bool {
  claim result == @resends_auto()

  match self {
    :known(_) => false
    :sequence(repeats) | :quorum(_, repeats) => repeats.any(repeat => repeat.call.has_resent_auto())
    :deadline(_, inner) => inner.has_resent_auto()
    :backup(_, inner) | :retry(_, inner) => inner.has_auto()
  }
}

// Returns true if an `auto` backup is inside another backup. Such a call has no `bounds`.
pub fn Call.has_nested_auto(self) -> Bool {
  match self {
    :known(_) => false
    :sequence(repeats) | :quorum(_, repeats) => repeats.any(repeat => repeat.call.has_nested_auto())
    :deadline(_, inner) | :retry(_, inner) => inner.has_nested_auto()
    :backup(_, inner) => inner.has_auto()
  }
}
