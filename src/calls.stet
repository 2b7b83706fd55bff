// The tree of calls that makes up a request.

part call_lemmas, call_odds

import ./curve { last_ms }
import ./distribution {
  BoundedMember, Bounds, Copies, Distribution, Member, Millis, Retries, groups_of,
}
import ./likeness { are_like_groups, is_like, no_limit }
import ./odds { Group, Odds, each_copy }
import ./ordering { is_behind }

pub type Call =
  | known(Distribution)  // a service, or anything else that has been worked out already
  | sequence(List<Repeat>)
  | quorum(needed: Int, members: List<Repeat>)
  | deadline(limit: Millis, inner: Call)
  | backup(delay: Delay, inner: Call)
  | retry(retries: Retries, inner: Call)

pub data Repeat { copies: Copies, call: Call }

// An `auto` delay is left for the program to choose. All of those in a request share one value.
pub type Delay = fixed(Size) | auto

// Returns how long the backup waits, or none if it's never sent.
pub fn Delay.chosen(self, auto_delay: Size?) -> Size? {
  if self is :fixed(ms) { ms } else { auto_delay }
}

// `limit` is a deadline on the whole call. It's applied to each part too, which changes nothing
// that happens before it, and saves working out what would have happened after it.
pub fn Call.distribution(self, auto_delay: Size?, limit: Millis? = none) -> Distribution {
  claim if succeeds { is_like(result.odds(), @odds(auto_delay), until(limit)) }
  claim if succeeds { is_cut_off(result.odds(), limit) }

  whole = match self {
    :known(known) => known
    :sequence(steps) => {
      parts = work_out(steps, auto_delay, limit)
      in_order = in_sequence(parts, limit)
      proof {
        (worked, meant) = (groups_of(parts), groups(steps, auto_delay))
        likeness.copies(worked, meant, until(limit))
        likeness.sequence(each_copy(worked), each_copy(meant), until(limit))
      }

      in_order
    }
    :quorum(needed, members) => {
      parts = work_out(members, auto_delay, limit)
      proof {
        (worked, meant) = (groups_of(parts), groups(members, auto_delay))
        likeness.quorum(needed, each_copy(worked), each_copy(meant), until(limit))
      }

      Distribution.quorum(needed, parts)
    }
    :deadline(own, inner) => {
      timed = inner.distribution(auto_delay, earlier(own, limit))
      proof early_deadline(timed.odds(), inner.odds(auto_delay), own, until(limit))
      timed
    }
    :backup(wait, inner) => {
      single = inner.distribution(auto_delay, limit)
      if wait.chosen(auto_delay) is some(delay) {
        proof likeness.with_backup(single.odds(), inner.odds(auto_delay), delay, until(limit))
        single.with_backup(delay)
      } else {
        single
      }
    }
    :retry(retries, inner) => {
      single = inner.distribution(auto_delay, limit)
      tried = single.with_retries(retries, limit else last_ms)
      proof {
        like_retries(single.odds(), inner.odds(auto_delay), retries, until(limit))
        likeness.chains(
          tried.odds(),
          retries.applied_to(single.odds()),
          @odds(auto_delay),
          until(limit),
        )
      }

      tried
    }
  }

  cut_off(whole, limit)
}

fn earlier(own: Millis, limit: Millis?) -> Millis { min(own, limit else own) }

fn cut_off(take call: Distribution, limit: Millis?) -> Distribution {
  claim is_like(result.odds(), call.odds(), until(limit)) and is_cut_off(result.odds(), limit)

  ms = limit else return call
  spec cut = call.odds().with_deadline(ms)
  if call.longest() < ms {
    proof cut.equals_by_values(call.odds())
    return call
  }

  proof cut.with_deadline(ms).equals_by_values(cut)
  proof likeness.before_deadline(call.odds(), call.odds(), ms, ms)
  call.with_deadline(ms)
}

fn work_out(repeats: [Repeat], auto_delay: Size?, limit: Millis?) -> List<Member> {
  claim if succeeds {
    are_like_groups(groups_of(result), groups(repeats, auto_delay), until(limit))
  }

  repeats.map(repeat => Member {
    copies: repeat.copies,
    call: repeat.call.distribution(auto_delay, limit),
  })
}

fn in_sequence(steps: [Member], limit: Millis?) -> Distribution {
  require not steps.is_empty()
  claim if succeeds { is_sequence(result, each_copy(groups_of(steps)), limit) }

  var so_far = steps[0].call
  for at, step in steps {
    invariant if at == 0 {
      so_far.odds() == steps[0].call.odds()
    } else {
      is_sequence(so_far, each_copy(groups_of(steps)[..at]), limit)
    }

    spec before = each_copy(groups_of(steps)[..at])
    included = if at == 0 { 1 } else { 0 }
    for done in included..step.copies {
      invariant is_sequence(so_far, before + odds.repeated(step.call.odds(), done), limit)

      both = so_far.then(step.call, limit else last_ms)
      spec uncut = both.odds()
      longer = cut_off(both, limit)
      proof likeness.chains(
        longer.odds(),
        uncut,
        so_far.odds().then(step.call.odds()),
        until(limit),
      )
      proof adds_step(
        so_far,
        before + odds.repeated(step.call.odds(), done),
        step.call.odds(),
        longer,
        limit,
      )
      so_far = longer
    }
  }

  so_far
}

// Returns the same request, with the parts that no `auto` delay affects worked out in advance.
pub fn Call.prepared(self, limit: Millis? = none) -> Call {
  claim if succeeds { result.is_tunable() == @is_tunable() }
  claim if succeeds {
    every delay: Size? { result.stands_for(self, delay, limit) }
  }

  if not @has_auto() {
    prove every delay: Size? { @odds(delay) == @odds(none) } by { @ignores_delay(delay) }

    // It's cut off just after the deadline, so that its timeouts aren't counted as end times.
    return :known(@distribution(none, if limit is some(ms) { Millis.of(ms + 1) } else { none }))
  }

  match self {
    :known(_) => self
    :sequence(steps) => {
      fixed = steps.find_where(step => step.call.has_auto()) else steps.size
      if fixed == 0 {
        all = Call.sequence(prepare_each(steps, limit))
        prove every delay: Size? { all.stands_for(self, delay, limit) } by {
          all.has_like_parts(self, delay, limit)
        }

        return all
      }

      start = Repeat { copies: 1, call: Call.sequence(copy steps[..fixed]).prepared(limit) }
      rest = prepare_each(steps[fixed..], limit)
      prove every delay: Size? {
        is_like(sequence_odds([start] + rest, delay), sequence_odds(steps, delay), until(limit))
      } by {
        joins_start(start, rest, steps, fixed, delay, until(limit))
      }

      :sequence([start] + rest)
    }
    :quorum(needed, members) => :quorum(needed, prepare_each(members, limit))
    :deadline(own, inner) => :deadline(own, inner.prepared(earlier(own, limit)))
    :backup(wait, inner) => :backup(wait, inner.prepared(limit))
    :retry(retries, inner) => :retry(retries, inner.prepared(limit))
  }
}

fn prepare_each(repeats: [Repeat], limit: Millis?) -> List<Repeat> {
  claim if succeeds {
    result.size == repeats.size
      and every i, repeat in repeats { result[i].call.is_tunable() == repeat.call.is_tunable() }
  }

  claim if succeeds {
    every delay: Size? {
      are_like_groups(groups(result, delay), groups(repeats, delay), until(limit))
    }
  }

  repeats.map(repeat => Repeat { copies: repeat.copies, call: repeat.call.prepared(limit) })
}

// Returns limits on what a prepared call does through `limit`, with any `auto` delay from
// `earliest` to `latest`. It's none if an `auto` backup is inside another backup.
pub fn Call.bounds(self, earliest: Size, latest: Size, limit: Size = last_ms) -> Bounds? {
  claim every delay: Size {
    if succeeds and result is some(bounds) and earliest <= delay <= latest {
      bounds.holds(@odds(delay), limit)
    }
  }

  match self {
    :known(known) => Bounds.exactly(known)
    :sequence(steps) => bounds_in_sequence(try bound_each(steps, earliest, latest, limit), limit)
    :quorum(needed, members) =>
      Bounds.quorum(needed, try bound_each(members, earliest, latest, limit))
    :deadline(own, inner) =>
      (try inner.bounds(earliest, latest, min(own, limit))).with_deadline(own)
    :backup(:auto, :known(single)) => Bounds.of_backup(single, earliest, latest)
    :backup(_, _) => none
    :retry(retries, inner) =>
      (try inner.bounds(earliest, latest, limit)).with_retries(retries, limit)
  }
}

fn bound_each(
  repeats: [Repeat],
  earliest: Size,
  latest: Size,
  limit: Size,
) -> List<BoundedMember>? {
  claim every delay: Size {
    if succeeds and result is some(all) and earliest <= delay <= latest {
      distribution.are_held(all, groups(repeats, delay), limit)
    }
  }

  var members = List<BoundedMember>()
  for repeat in repeats {
    call = try repeat.call.bounds(earliest, latest, limit)
    members.push(BoundedMember { copies: repeat.copies, call })
  }

  members
}

fn bounds_in_sequence(steps: [BoundedMember], limit: Size) -> Bounds {
  require not steps.is_empty()
  claim every actual: [Group] {
    if succeeds and distribution.are_held(steps, actual, limit) {
      result.holds(Odds.sequence(each_copy(actual)), limit)
    }
  }

  var so_far = steps[0].call
  for at, step in steps {
    invariant every actual: [Group] {
      if distribution.are_held(steps, actual, limit) {
        so_far.holds(first_steps(actual, at, if at == 0 { 1 } else { 0 }), limit)
      }
    }

    included = if at == 0 { 1 } else { 0 }
    for done in included..step.copies {
      invariant every actual: [Group] {
        if distribution.are_held(steps, actual, limit) {
          so_far.holds(first_steps(actual, at, done), limit)
        }
      }

      so_far = so_far.then(step.call, limit)
      prove every actual: [Group] {
        if distribution.are_held(steps, actual, limit) {
          so_far.holds(first_steps(actual, at, done + 1), limit)
        }
      } by {
        takes_step(actual, at, done)
      }
    }
  }

  so_far
}

pub fn Call.has_auto(self) -> Bool {
  claim result == @is_tunable()

  match self {
    :known(_) => false
    :sequence(repeats) | :quorum(_, repeats) => repeats.any(repeat => repeat.call.has_auto())
    :backup(:auto, _) => true
    :deadline(_, inner) | :backup(:fixed(_), inner) | :retry(_, inner) => inner.has_auto()
  }
}

// Returns how many `auto` backups are written. The copies of one count once.
pub fn Call.count_autos(self) -> Int {
  match self {
    :known(_) => 0
    :sequence(repeats) | :quorum(_, repeats) => repeats.sum(repeat => repeat.call.count_autos())
    :backup(:auto, inner) => 1 + inner.count_autos()
    :deadline(_, inner) | :backup(:fixed(_), inner) | :retry(_, inner) => inner.count_autos()
  }
}

pub fn Call.has_retry(self) -> Bool {
  match self {
    :known(_) => false
    :sequence(repeats) | :quorum(_, repeats) => repeats.any(repeat => repeat.call.has_retry())
    :deadline(_, inner) | :backup(_, inner) => inner.has_retry()
    :retry(_, _) => true
  }
}

// Returns a delay from which on no `auto` backup would ever be sent. `limit` is a deadline on the
// whole call.
pub fn Call.longest_auto_wait(self, limit: Millis? = none) -> Size {
  claim if succeeds { @is_idle_from(result, until(limit)) }

  match self {
    :known(_) => 0
    :sequence(repeats) | :quorum(_, repeats) => {
      var longest: Size = 0
      for repeat in repeats { longest = max(longest, repeat.call.longest_auto_wait(limit)) }

      proof @idles_with_parts(longest, until(limit))
      longest
    }
    :deadline(own, inner) => inner.longest_auto_wait(earlier(own, limit))
    :backup(:fixed(_), inner) | :retry(_, inner) => inner.longest_auto_wait(limit)
    :backup(:auto, inner) => {
      single = inner.distribution(none, limit)
      end = single.longest()
      wait = max(end, inner.longest_auto_wait(limit))
      prove every delay: Size {
        if delay >= wait { @is_idle(delay, until(limit)) }
      } by {
        ends_before_backup(inner, single, end, delay, until(limit))
      }

      wait
    }
  }
}

// Returns true if an `auto` backup is inside another backup or a retry. Only then can a shorter
// delay make an answer later, by moving a failure. An earlier failure can stop the outer backup
// from being sent, and a later one holds up the retry.
pub fn Call.has_resent_auto(self) -> Bool {
  claim result == @resends_auto()

  match self {
    :known(_) => false
    :sequence(repeats) | :quorum(_, repeats) => repeats.any(repeat => repeat.call.has_resent_auto())
    :deadline(_, inner) => inner.has_resent_auto()
    :backup(_, inner) | :retry(_, inner) => inner.has_auto()
  }
}

// Returns true if an `auto` backup is inside another backup. Such a call has no `bounds`.
pub fn Call.has_nested_auto(self) -> Bool {
  match self {
    :known(_) => false
    :sequence(repeats) | :quorum(_, repeats) => repeats.any(repeat => repeat.call.has_nested_auto())
    :deadline(_, inner) | :retry(_, inner) => inner.has_nested_auto()
    :backup(_, inner) => inner.has_auto()
  }
}
