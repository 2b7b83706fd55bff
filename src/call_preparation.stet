// Works out in advance what no `auto` delay affects, so that a search does that only once.
part of calls

// Returns the same request, with the parts that no `auto` delay affects worked out in advance.
pub fn Call.prepared(self, limit: Millis? = none) -> Call {
  claim if succeeds { result.is_tunable() == @is_tunable() }
  claim if succeeds {
    every delay: Size? { result.stands_for(self, delay, limit) }
  }

  if not @has_auto() {
    prove every delay: Size? { @odds(delay) == @odds(none) } by { @ignores_delay(delay) }

    // It's cut off just after the deadline, so that its timeouts aren't counted as end times.
    return :known(@distribution(none, if limit is some(ms) { Millis.of(ms + 1) } else { none }))
  }

  match self {
    :known(_) => self
    :sequence(steps) => {
      fixed = steps.find_where(step => step.call.has_auto()) else steps.size
      if fixed == 0 {
        all = Call.sequence(prepare_each(steps, limit))
        prove every delay: Size? { all.stands_for(self, delay, limit) } by {
          all.has_like_parts(self, delay, limit)
        }

        return all
      }

      start = Repeat { copies: 1, call: Call.sequence(copy steps[..fixed]).prepared(limit) }
      rest = prepare_each(steps[fixed..], limit)
      prove every delay: Size? {
        is_like(sequence_odds([start] + rest, delay), sequence_odds(steps, delay), until(limit))
      } by {
        joins_start(start, rest, steps, fixed, delay, until(limit))
      }

      :sequence([start] + rest)
    }
    :quorum(needed, members) => :quorum(needed, prepare_each(members, limit))
    :deadline(own, inner) => :deadline(own, inner.prepared(earlier(own, limit)))
    :backup(wait, inner) => :backup(wait, inner.prepared(limit))
    :retry(retries, inner) => :retry(retries, inner.prepared(limit))
  }
}

fn prepare_each(repeats: [Repeat], limit: Millis?) -> List<Repeat> {
  claim if succeeds {
    result.size == repeats.size
      and every i, repeat in repeats { result[i].call.is_tunable() == repeat.call.is_tunable() }
  }

  claim if succeeds {
    every delay: Size? {
      are_like_groups(groups(result, delay), groups(repeats, delay), until(limit))
    }
  }

  repeats.map(repeat => Repeat { copies: repeat.copies, call: repeat.call.prepared(limit) })
}
