// The tree of calls that makes up a request, and what can be read straight off it.
//
// Wherever a tree is walked, `limit` is a deadline on the whole call, or none if it has no
// deadline.

part call_bounds, call_distribution, call_lemmas, call_odds, call_preparation

import ./curve { last_ms }
import ./distribution {
  BoundedMember, Bounds, Copies, Distribution, Member, Millis, Retries, groups_of,
}
import ./likeness { are_like_groups, is_like, no_limit }
import ./odds { Group, Odds, each_copy }
import ./ordering { is_behind }

pub type Call =
  | known(Distribution)  // a service, or anything else that has been worked out already
  | sequence(List<Repeat>)
  | quorum(needed: Int, members: List<Repeat>)
  | deadline(limit: Millis, inner: Call)
  | backup(delay: Delay, inner: Call)
  | retry(retries: Retries, inner: Call)

pub data Repeat { copies: Copies, call: Call }

// An `auto` delay is left for the program to choose. All of those in a request share one value.
pub type Delay = fixed(Size) | auto

// Returns how long the backup waits, or none if it's never sent.
pub fn Delay.chosen(self, auto_delay: Size?) -> Size? {
  if self is :fixed(ms) { ms } else { auto_delay }
}

pub fn Call.has_auto(self) -> Bool {
  claim result == @is_tunable()

  @count_autos() > 0
}

// Returns how many `auto` backups are written. The copies of one count once.
pub fn Call.count_autos(self) -> Int {
  claim result >= 0 and (result > 0) == @is_tunable()

  match self {
    :known(_) => 0
    :sequence(repeats) | :quorum(_, repeats) => repeats.sum(repeat => repeat.call.count_autos())
    :backup(:auto, inner) => 1 + inner.count_autos()
    :deadline(_, inner) | :backup(:fixed(_), inner) | :retry(_, inner) => inner.count_autos()
  }
}

// The kinds of call that can send what's inside them more than once.
pub type Resender = backup | retry

// Returns true if an `auto` backup is inside a call of this kind, at any depth.
pub fn Call.has_auto_inside(self, outer: Resender) -> Bool {
  claim result == @is_tunable_inside(outer)

  match self {
    :known(_) => false
    :sequence(repeats) | :quorum(_, repeats) =>
      repeats.any(repeat => repeat.call.has_auto_inside(outer))
    :backup(_, inner) if outer is :backup => inner.has_auto()
    :retry(_, inner) if outer is :retry => inner.has_auto()
    :deadline(_, inner) | :backup(_, inner) | :retry(_, inner) => inner.has_auto_inside(outer)
  }
}

pub fn Call.has_retry(self) -> Bool {
  match self {
    :known(_) => false
    :sequence(repeats) | :quorum(_, repeats) => repeats.any(repeat => repeat.call.has_retry())
    :deadline(_, inner) | :backup(_, inner) => inner.has_retry()
    :retry(_, _) => true
  }
}
