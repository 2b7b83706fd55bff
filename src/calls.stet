// The tree of calls that makes up a request.

import ./distribution { Copies, Distribution, Member, Millis }

pub type Call =
  | known(Distribution)  // a service, or anything else that has been worked out already
  | sequence(List<Repeat>)
  | quorum(needed: Int, members: List<Repeat>)
  | deadline(limit: Millis, inner: Call)
  | backup(delay: Delay, inner: Call)

pub data Repeat { copies: Copies, call: Call }

// An `auto` delay is left for the program to choose. All of those in a request share one value.
pub type Delay = fixed(Size) | auto

// If `auto_delay` is none, the `auto` backups aren't sent at all.
//
// `limit` is a deadline on the whole call. It's applied to each part too, which changes nothing
// that happens before it, and saves working out what would have happened after it.
pub fn Call.distribution(self, auto_delay: Size?, limit: Millis? = none) -> Distribution {
  whole = match self {
    :known(known) => known
    :sequence(steps) => in_sequence(work_out(steps, auto_delay, limit), limit)
    :quorum(needed, members) => Distribution.quorum(needed, work_out(members, auto_delay, limit))
    :deadline(own, inner) => inner.distribution(auto_delay, earlier(own, limit))
    :backup(:fixed(delay), inner) => inner.distribution(auto_delay, limit).with_backup(delay)
    :backup(:auto, inner) => {
      single = inner.distribution(auto_delay, limit)
      if auto_delay is some(delay) { single.with_backup(delay) } else { single }
    }
  }

  cut_off(whole, limit)
}

fn earlier(own: Millis, limit: Millis?) -> Millis { min(own, limit else own) }

fn cut_off(take call: Distribution, limit: Millis?) -> Distribution {
  if limit is some(ms) and call.longest() > ms { call.with_deadline(ms) } else { call }
}

fn work_out(repeats: [Repeat], auto_delay: Size?, limit: Millis?) -> List<Member> {
  repeats.map(repeat => Member {
    copies: repeat.copies,
    call: repeat.call.distribution(auto_delay, limit),
  })
}

fn in_sequence(steps: [Member], limit: Millis?) -> Distribution {
  require not steps.is_empty()

  var so_far = steps[0].call
  for at, step in steps {
    remaining = if at == 0 { step.copies - 1 } else { step.copies }
    for _ in 0..remaining { so_far = cut_off(so_far.then(step.call), limit) }
  }

  so_far
}

// Returns the same request, with the parts that no `auto` delay affects worked out in advance.
pub fn Call.prepared(self, limit: Millis? = none) -> Call {
  if not @has_auto() { return :known(@distribution(none, limit)) }

  match self {
    :known(_) => self
    :sequence(steps) => {
      fixed = steps.find_where(step => step.call.has_auto()) else steps.size
      if fixed == 0 { return :sequence(prepare_each(steps, limit)) }
      start = Repeat { copies: 1, call: Call.sequence(copy steps[..fixed]).prepared(limit) }
      :sequence([start] + prepare_each(steps[fixed..], limit))
    }
    :quorum(needed, members) => :quorum(needed, prepare_each(members, limit))
    :deadline(own, inner) => :deadline(own, inner.prepared(earlier(own, limit)))
    :backup(delay, inner) => :backup(delay, inner.prepared(limit))
  }
}

fn prepare_each(repeats: [Repeat], limit: Millis?) -> List<Repeat> {
  repeats.map(repeat => Repeat { copies: repeat.copies, call: repeat.call.prepared(limit) })
}

pub fn Call.has_auto(self) -> Bool {
  match self {
    :known(_) => false
    :sequence(repeats) | :quorum(_, repeats) => repeats.any(repeat => repeat.call.has_auto())
    :backup(:auto, _) => true
    :deadline(_, inner) | :backup(:fixed(_), inner) => inner.has_auto()
  }
}

// Returns a delay from which on no `auto` backup would ever be sent.
pub fn Call.longest_auto_wait(self) -> Size {
  match self {
    :known(_) => 0
    :sequence(repeats) | :quorum(_, repeats) => {
      var longest: Size = 0
      for repeat in repeats { longest = max(longest, repeat.call.longest_auto_wait()) }
      longest
    }
    :deadline(limit, inner) => min(limit, inner.longest_auto_wait())
    :backup(:fixed(_), inner) => inner.longest_auto_wait()
    :backup(:auto, inner) => max(inner.distribution(none).longest(), inner.longest_auto_wait())
  }
}

// Without one of these, a shorter `auto` delay never makes an answer later. With one it can, since
// the inner backup may lead to an earlier failure, which stops the outer backup from being sent.
pub fn Call.has_auto_inside_backup(self) -> Bool {
  match self {
    :known(_) => false
    :sequence(repeats) | :quorum(_, repeats) =>
      repeats.any(repeat => repeat.call.has_auto_inside_backup())
    :deadline(_, inner) => inner.has_auto_inside_backup()
    :backup(_, inner) => inner.has_auto()
  }
}
