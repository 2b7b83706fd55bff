// Works out the distribution of a tree of calls, for one choice of delay.
part of calls

// The deadline at `limit` is applied to each part too, which changes nothing that happens before
// it, and saves working out what would have happened after it.
pub fn Call.distribution(self, auto_delay: Size?, limit: Millis? = none) -> Distribution {
  claim if succeeds { is_like(result.odds(), @odds(auto_delay), until(limit)) }
  claim if succeeds { is_cut_off(result.odds(), limit) }

  whole = match self {
    :known(known) => known
    :sequence(steps) => {
      parts = work_out(steps, auto_delay, limit)
      in_order = in_sequence(parts, limit)
      proof {
        (worked, meant) = (groups_of(parts), groups(steps, auto_delay))
        likeness.copies(worked, meant, until(limit))
        likeness.sequence(each_copy(worked), each_copy(meant), until(limit))
      }

      in_order
    }
    :quorum(needed, members) => {
      parts = work_out(members, auto_delay, limit)
      proof {
        (worked, meant) = (groups_of(parts), groups(members, auto_delay))
        likeness.quorum(needed, each_copy(worked), each_copy(meant), until(limit))
      }

      Distribution.quorum(needed, parts)
    }
    :deadline(own, inner) => {
      timed = inner.distribution(auto_delay, earlier(own, limit))
      proof early_deadline(timed.odds(), inner.odds(auto_delay), own, until(limit))
      timed
    }
    :backup(wait, inner) => {
      single = inner.distribution(auto_delay, limit)
      if wait.chosen(auto_delay) is some(delay) {
        proof likeness.with_backup(single.odds(), inner.odds(auto_delay), delay, until(limit))
        single.with_backup(delay)
      } else {
        single
      }
    }
    :retry(retries, inner) => {
      single = inner.distribution(auto_delay, limit)
      tried = single.with_retries(retries, limit else last_ms)
      proof {
        like_retries(single.odds(), inner.odds(auto_delay), retries, until(limit))
        likeness.chains(
          tried.odds(),
          retries.applied_to(single.odds()),
          @odds(auto_delay),
          until(limit),
        )
      }

      tried
    }
  }

  cut_off(whole, limit)
}

fn earlier(own: Millis, limit: Millis?) -> Millis { min(own, limit else own) }

fn cut_off(take call: Distribution, limit: Millis?) -> Distribution {
  claim is_like(result.odds(), call.odds(), until(limit)) and is_cut_off(result.odds(), limit)

  ms = limit else return call
  spec cut = call.odds().with_deadline(ms)
  if call.longest() < ms {
    proof cut.equals_by_values(call.odds())
    return call
  }

  proof cut.with_deadline(ms).equals_by_values(cut)
  proof likeness.before_deadline(call.odds(), call.odds(), ms, ms)
  call.with_deadline(ms)
}

fn work_out(repeats: [Repeat], auto_delay: Size?, limit: Millis?) -> List<Member> {
  claim if succeeds {
    are_like_groups(groups_of(result), groups(repeats, auto_delay), until(limit))
  }

  repeats.map(repeat => Member {
    copies: repeat.copies,
    call: repeat.call.distribution(auto_delay, limit),
  })
}

fn in_sequence(steps: [Member], limit: Millis?) -> Distribution {
  require not steps.is_empty()
  claim if succeeds { is_sequence(result, each_copy(groups_of(steps)), limit) }

  // No distribution stands for zero steps, since an answer always takes time.
  var so_far: Distribution? = none
  for at, step in steps {
    invariant is_sequence_so_far(so_far, each_copy(groups_of(steps)[..at]), limit)

    spec before = each_copy(groups_of(steps)[..at])
    for done in 0..step.copies {
      invariant is_sequence_so_far(so_far, before + odds.repeated(step.call.odds(), done), limit)

      if so_far is some(start) {
        longer = with_step(start, step.call, limit)
        proof adds_step(
          start,
          before + odds.repeated(step.call.odds(), done),
          step.call.odds(),
          longer,
          limit,
        )
        so_far = longer
      } else {
        so_far = step.call
      }
    }
  }

  so_far else panic("a sequence has no steps")
}

fn with_step(start: Distribution, next: Distribution, limit: Millis?) -> Distribution {
  claim if succeeds {
    is_like(result.odds(), start.odds().then(next.odds()), until(limit))
  }

  both = start.then(next, limit else last_ms)
  spec uncut = both.odds()
  longer = cut_off(both, limit)
  proof likeness.chains(longer.odds(), uncut, start.odds().then(next.odds()), until(limit))
  longer
}
