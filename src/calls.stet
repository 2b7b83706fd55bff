// The tree of calls that makes up a request.

import ./distribution { Copies, Distribution, Member, Millis }

pub type Call =
  | known(Distribution)  // a service, or anything else that has been worked out already
  | sequence(List<Repeat>)
  | quorum(needed: Int, members: List<Repeat>)
  | deadline(limit: Millis, inner: Call)
  | backup(delay: Delay, inner: Call)

pub data Repeat { copies: Copies, call: Call }

// An `auto` delay is left for the program to choose. All of those in a request share one value.
pub type Delay = fixed(Size) | auto

// If `auto_delay` is none, the `auto` backups aren't sent at all.
pub fn Call.distribution(self, auto_delay: Size?) -> Distribution {
  match self {
    :known(known) => known
    :sequence(steps) => in_sequence(work_out(steps, auto_delay))
    :quorum(needed, members) => Distribution.quorum(needed, work_out(members, auto_delay))
    :deadline(limit, inner) => inner.distribution(auto_delay).with_deadline(limit)
    :backup(:fixed(delay), inner) => inner.distribution(auto_delay).with_backup(delay)
    :backup(:auto, inner) => {
      single = inner.distribution(auto_delay)
      if auto_delay is some(delay) { single.with_backup(delay) } else { single }
    }
  }
}

fn work_out(repeats: [Repeat], auto_delay: Size?) -> List<Member> {
  repeats.map(repeat => Member {
    copies: repeat.copies,
    call: repeat.call.distribution(auto_delay),
  })
}

fn in_sequence(steps: [Member]) -> Distribution {
  require not steps.is_empty()

  var so_far = steps[0].call
  for at, step in steps {
    remaining = if at == 0 { step.copies - 1 } else { step.copies }
    for _ in 0..remaining { so_far = so_far.then(step.call) }
  }

  so_far
}

pub fn Call.has_auto(self) -> Bool {
  match self {
    :known(_) => false
    :sequence(repeats) | :quorum(_, repeats) => repeats.any(repeat => repeat.call.has_auto())
    :backup(:auto, _) => true
    :deadline(_, inner) | :backup(:fixed(_), inner) => inner.has_auto()
  }
}

// Returns a delay from which on no `auto` backup would ever be sent.
pub fn Call.longest_auto_wait(self) -> Size {
  match self {
    :known(_) => 0
    :sequence(repeats) | :quorum(_, repeats) => {
      var longest: Size = 0
      for repeat in repeats { longest = max(longest, repeat.call.longest_auto_wait()) }
      longest
    }
    :deadline(limit, inner) => min(limit, inner.longest_auto_wait())
    :backup(:fixed(_), inner) => inner.longest_auto_wait()
    :backup(:auto, inner) => max(inner.distribution(none).longest(), inner.longest_auto_wait())
  }
}
