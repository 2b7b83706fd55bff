// What spares a search from trying every delay: the longest one that can matter, and limits on what
// a whole range of them can do.
part of calls

// Returns a delay from which on no `auto` backup would ever be sent.
pub fn Call.longest_auto_wait(self, limit: Millis? = none) -> Size {
  claim if succeeds { @is_idle_from(result, until(limit)) }

  match self {
    :known(_) => 0
    :sequence(repeats) | :quorum(_, repeats) => {
      var longest: Size = 0
      for repeat in repeats { longest = max(longest, repeat.call.longest_auto_wait(limit)) }

      proof @idles_with_parts(longest, until(limit))
      longest
    }
    :deadline(own, inner) => inner.longest_auto_wait(earlier(own, limit))
    :backup(:fixed(_), inner) | :retry(_, inner) => inner.longest_auto_wait(limit)
    :backup(:auto, inner) => {
      single = inner.distribution(none, limit)
      end = single.longest()
      wait = max(end, inner.longest_auto_wait(limit))
      prove every delay: Size {
        if delay >= wait { @is_idle(delay, until(limit)) }
      } by {
        ends_before_backup(inner, single, end, delay, until(limit))
      }

      wait
    }
  }
}

// Returns limits on what a prepared call does with any `auto` delay from `earliest` to `latest`, up
// to a deadline at `limit`. It's none if an `auto` backup is inside another backup.
pub fn Call.bounds(self, earliest: Size, latest: Size, limit: Millis? = none) -> Bounds? {
  claim every delay: Size {
    if succeeds and result is some(bounds) and earliest <= delay <= latest {
      bounds.holds(@odds(delay), limit else last_ms)
    }
  }

  match self {
    :known(known) => Bounds.exactly(known)
    :sequence(steps) =>
      bounds_in_sequence(try bound_each(steps, earliest, latest, limit), limit else last_ms)
    :quorum(needed, members) =>
      Bounds.quorum(needed, try bound_each(members, earliest, latest, limit))
    :deadline(own, inner) =>
      (try inner.bounds(earliest, latest, earlier(own, limit))).with_deadline(own)
    :backup(:auto, :known(single)) => Bounds.of_backup(single, earliest, latest)
    :backup(_, _) => none
    :retry(retries, inner) =>
      (try inner.bounds(earliest, latest, limit)).with_retries(retries, limit else last_ms)
  }
}

fn bound_each(
  repeats: [Repeat],
  earliest: Size,
  latest: Size,
  limit: Millis?,
) -> List<BoundedMember>? {
  claim every delay: Size {
    if succeeds and result is some(all) and earliest <= delay <= latest {
      distribution.are_held(all, groups(repeats, delay), limit else last_ms)
    }
  }

  var members = List<BoundedMember>()
  for repeat in repeats {
    call = try repeat.call.bounds(earliest, latest, limit)
    members.push(BoundedMember { copies: repeat.copies, call })
  }

  members
}

fn bounds_in_sequence(steps: [BoundedMember], limit: Size) -> Bounds {
  require not steps.is_empty()
  claim every actual: [Group] {
    if succeeds and distribution.are_held(steps, actual, limit) {
      result.holds(Odds.sequence(each_copy(actual)), limit)
    }
  }

  // No bounds stand for zero steps, since an answer always takes time.
  var so_far: Bounds? = none
  for at, step in steps {
    invariant (so_far is none) == (at == 0)
    invariant holds_so_far(so_far, steps, at, 0, limit)

    for done in 0..step.copies {
      invariant (so_far is none) == (at == 0 and done == 0)
      invariant holds_so_far(so_far, steps, at, done, limit)

      longer = if so_far is some(start) { start.then(step.call, limit) } else { step.call }
      prove every actual: [Group] {
        if distribution.are_held(steps, actual, limit) {
          longer.holds(first_steps(actual, at, done + 1), limit)
        }
      } by {
        if at > 0 or done > 0 { takes_step(actual, at, done) }
      }

      so_far = longer
    }
  }

  so_far else panic("a sequence has no steps")
}
