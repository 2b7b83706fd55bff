// Calls that start together, of which some number have to answer.
part of distribution

pub type Copies = Int where 1 <= it <= 0xffff_ffff

// Independent calls that all have the same distribution.
pub data Member { copies: Copies, call: Distribution }

// The weights with which something has and hasn't happened to one call.
data Chance { yes: Nat, no: Nat }

// Is answered once `needed` calls are, and fails once so many have failed that this can't happen.
pub fn Distribution.quorum(needed: Int, members: [Member]) -> Distribution {
  require 1 <= needed <= count_calls(members)

  fatal = count_calls(members) - needed + 1
  answered = Series.from_running(
    members.flat_map(member => member.call.answered.times()),
    ms => at_least(needed, chances(members, call => call.answered.sum_through(ms))),
  )

  failed = Series.from_running(
    members.flat_map(member => member.call.failed.times()),
    ms => at_least(fatal, chances(members, call => call.failed.sum_through(ms))),
  )

  var first_calls = List<Point>(), backup_calls = List<Point>()
  for at, member in members {
    call = member.call
    first_calls.extend(call.first_calls.weighted(ms => senders(needed, members, at, ms)).points)
    backup_calls.extend(call.backup_calls.weighted(ms => senders(needed, members, at, ms)).points)
  }

  Distribution {
    total: joint_total(members),
    answered,
    failed,
    first_calls: Series.of(first_calls),
    backup_calls: Series.of(backup_calls),
  }
}

fn count_calls(members: [Member]) -> Int { members.sum(member => member.copies) }

fn joint_total(members: [Member]) -> Nat {
  var total = Nat.from_u64(1)
  for member in members { total = total.mul(member.call.total.pow(member.copies)) }
  total
}

// Returns a Chance for each call, with the copies of a member side by side.
fn chances(members: [Member], weight_of: fn(Distribution) -> Nat) -> List<Chance> {
  var all = List<Chance>()
  for member in members {
    yes = weight_of(member.call)
    all.grow_by(member.copies, Chance { yes, no: minus(member.call.total, yes) })
  }

  all
}

// Returns how many copies of one member are expected to be still wanted at `ms`, over the joint
// total of the other calls. A call that's sending hasn't ended, so it's wanted unless the others
// have settled the quorum without it.
fn senders(needed: Int, members: [Member], at: Size, ms: Size) -> Nat {
  fatal = count_calls(members) - needed + 1
  var answers = chances(members, call => call.answered.sum_through(ms))
  var failures = chances(members, call => call.failed.sum_through(ms))
  own = count_calls(members[..at])
  _ = answers.swap_remove(own)
  _ = failures.swap_remove(own)
  settled = at_least(needed, answers).add(at_least(fatal, failures))
  minus(at_least(0, answers), settled).mul(Nat.from_u64(u64(members[at].copies)))
}

// Returns the weight with which at least `needed` of these independent things happen.
fn at_least(needed: Size, events: [Chance]) -> Nat {
  // ways[count] is the weight with which at least `count` of the events so far happen.
  var ways = List.filled(needed + 1, Nat.zero())
  ways[0] = Nat.from_u64(1)
  for done, event in events {
    // A count is skipped if it can't have been reached yet, or is too low to lead to `needed`.
    lowest = max(needed - (events.size - done - 1), 0)
    for count in reverse lowest..min(needed, done + 1) + 1 {
      ways[count] = ways[count].mul(event.no).add(ways[max(count - 1, 0)].mul(event.yes))
    }
  }

  ways[needed]
}
