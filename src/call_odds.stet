// What a tree of calls means. Only claims use this.
part of calls

// If `auto_delay` is none, the `auto` backups aren't sent at all.
pub spec fn Call.odds(self, auto_delay: Size?) -> Odds {
  match self {
    :known(known) => known.odds()
    :sequence(steps) => Odds.sequence(each_copy(groups(steps, auto_delay)))
    :quorum(needed, members) => Odds.quorum(needed, each_copy(groups(members, auto_delay)))
    :deadline(limit, inner) => inner.odds(auto_delay).with_deadline(limit)
    :backup(:fixed(delay), inner) => inner.odds(auto_delay).with_backup(delay)
    :backup(:auto, inner) => {
      single = inner.odds(auto_delay)
      if auto_delay is some(delay) { single.with_backup(delay) } else { single }
    }
    :retry(retries, inner) => retries.applied_to(inner.odds(auto_delay))
  }
}

spec fn groups(repeats: [Repeat], auto_delay: Size?) -> [Group] {
  repeats.map(repeat => Group { copies: repeat.copies, odds: repeat.call.odds(auto_delay) })
}

spec fn until(limit: Millis?) -> Int {
  if limit is some(ms) { ms } else { no_limit }
}

spec fn is_cut_off(call: Odds, limit: Millis?) -> Bool {
  if limit is some(ms) { call.with_deadline(ms) == call } else { true }
}

// This call has the same odds as the other, until any deadline.
pub spec fn Call.stands_for(self, other: Call, delay: Size?, limit: Millis?) -> Bool {
  is_like(@odds(delay), other.odds(delay), until(limit))
}

// The call has an `auto` backup.
pub spec fn Call.is_tunable(self) -> Bool {
  match self {
    :known(_) => false
    :sequence(repeats) | :quorum(_, repeats) => any repeat in repeats { repeat.call.is_tunable() }
    :deadline(_, inner) | :retry(_, inner) => inner.is_tunable()
    :backup(delay, inner) => delay is :auto or inner.is_tunable()
  }
}

pub spec fn Call.is_tunable_inside(self, outer: Resender) -> Bool {
  match self {
    :known(_) => false
    :sequence(repeats) | :quorum(_, repeats) => any repeat in repeats {
      repeat.call.is_tunable_inside(outer)
    }
    :deadline(_, inner) => inner.is_tunable_inside(outer)
    :backup(_, inner) => if outer is :backup {
      inner.is_tunable()
    } else {
      inner.is_tunable_inside(outer)
    }
    :retry(_, inner) => if outer is :retry {
      inner.is_tunable()
    } else {
      inner.is_tunable_inside(outer)
    }
  }
}

pub spec fn Call.resends_auto(self) -> Bool {
  @is_tunable_inside(:backup) or @is_tunable_inside(:retry)
}

// With any delay from `wait` on, the odds and the traffic until `limit` are as they are with no
// `auto` backup.
pub spec fn Call.is_idle_from(self, wait: Int, limit: Int) -> Bool {
  every delay: Size {
    if delay >= wait { @is_idle(delay, limit) }
  }
}

pub spec fn Call.is_idle(self, delay: Size, limit: Int) -> Bool {
  is_like(@odds(delay), @odds(none), limit)
}
