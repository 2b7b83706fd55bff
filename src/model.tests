// A slow, obvious model that plays out every combination of samples, one run at a time, and small
// random trees to try it on. It shares nothing with the program's own arithmetic.

import random

pub data Sample { ms: Int, is_answered: Bool }

pub type Tree =
  | service(List<Sample>)
  | sequence(Group)
  | quorum(Int, Group)
  | deadline(Int, Tree)
  | backup(Int?, Tree)  // A delay of none stands for `auto`.
  | retry(Policy, Tree)

pub data Policy { retries: Int, wait: Int = 0, is_doubling: Bool = false }

// Each tree comes with its number of copies.
pub data Group { trees: List<(Int, Tree)> }

pub type Kind = first | backup | retry

pub data Send { ms: Int, kind: Kind }

// One way that a call can go. All of a tree's runs are equally likely.
pub data Run { end: Int, is_answered: Bool, sends: List<Send> }

pub fn runs(tree: Tree, auto_delay: Int?) -> List<Run> {
  match tree {
    :service(samples) => samples.map(sample => Run {
      end: sample.ms,
      is_answered: sample.is_answered,
      sends: [Send { ms: 0, kind: :first }],
    })
    :sequence(group) => combinations(group, auto_delay).map(steps => one_by_one(steps))
    :quorum(needed, group) => combinations(group, auto_delay).map(all => race(needed, all))
    :deadline(limit, inner) => runs(inner, auto_delay).map(run => {
      if run.end <= limit { run } else { ended(limit, false, run.sends) }
    })
    :backup(fixed_delay, inner) => {
      delay = (fixed_delay else auto_delay) else return runs(inner, auto_delay)
      combinations(Group { trees: [(2, inner)] }, auto_delay).map(pair => {
        if pair[0].end <= delay {
          pair[0]
        } else {
          race(1, [pair[0], later(pair[1], delay, :backup)])
        }
      })
    }
    :retry(policy, inner) => {
      every_try = Group { trees: [(1 + policy.retries, inner)] }
      combinations(every_try, auto_delay).map(tries => until_answered(policy, tries))
    }
  }
}

// Returns how many calls of one kind these runs send in all.
pub fn count_sent(all: [Run], kind: Kind) -> Int {
  all.sum(run => run.sends.count(send => send.kind == kind))
}

fn count_extra(all: [Run]) -> Int { count_sent(all, :backup) + count_sent(all, :retry) }

pub const never_ms = Int.max_value()

// How one choice of delay turns out. The counts are small enough for floats to order their
// quotients exactly.
pub data Score {
  delay: Int?,
  is_allowed: Bool,
  time: Int,           // the percentile of all requests
  answered_time: Int,  // the same percentile, of those that are answered
  failure: F64,
  traffic: F64,
}

pub fn score(tree: Tree, delay: Int?, percentile: Int, allowance: Int) -> Score {
  all = runs(tree, delay)
  answered = all.filter(run => run.is_answered)
  Score {
    delay,
    is_allowed: is_affordable(all, allowance),
    time: percentile_time(all, percentile),
    answered_time: percentile_time(answered, percentile),
    failure: F64(all.size - answered.size) / F64(all.size),
    traffic: F64(count_extra(all)) / F64(count_sent(all, :first)),
  }
}

pub fn is_affordable(all: [Run], allowance: Int) -> Bool {
  count_extra(all) * 100 <= count_sent(all, :first) * allowance
}

// Returns the percentile of these runs, of which those that fail are never answered.
fn percentile_time(all: [Run], percentile: Int) -> Int {
  if all.is_empty() { return never_ms }
  times = all.map(run => if run.is_answered { run.end } else { never_ms }).sorted()
  times[(all.size * percentile).ceil_div(100) - 1]
}

fn combinations(group: Group, auto_delay: Int?) -> List<List<Run>> {
  var all: List<List<Run>> = [[]]
  for (copies, tree) in group.trees {
    choices = runs(tree, auto_delay)
    for _ in 0..copies {
      all = all.flat_map(before => choices.map(run => before + [run]))
    }
  }

  all
}

fn ended(end: Int, is_answered: Bool, sends: [Send]) -> Run {
  Run { end, is_answered, sends: sends.filter(send => send.ms < end) }
}

// What a call counts as, if it's made by a duplicate, by a later try, or by neither.
table kind_within(outer: Kind, own: Kind) -> Kind {
  :backup | _       => :backup
  _       | :backup => :backup
  :retry  | _       => :retry
  _       | :retry  => :retry
  :first  | :first  => :first
}

fn later(run: Run, wait: Int, kind: Kind) -> Run {
  sends = run.sends.map(send => Send { ms: send.ms + wait, kind: kind_within(kind, send.kind) })
  Run { end: run.end + wait, is_answered: run.is_answered, sends }
}

fn one_by_one(steps: [Run]) -> Run {
  var whole = Run { end: 0, is_answered: true, sends: [] }
  for step in steps {
    if not whole.is_answered { break }
    next = later(step, whole.end, :first)
    whole = Run { ..next, sends: whole.sends + next.sends }
  }

  whole
}

fn until_answered(policy: Policy, tries: [Run]) -> Run {
  var whole = tries[0], wait = policy.wait
  for one_try in tries[1..] {
    if whole.is_answered { break }
    next = later(one_try, whole.end + wait, :retry)
    whole = Run { ..next, sends: whole.sends + next.sends }
    if policy.is_doubling { wait *= 2 }
  }

  whole
}

fn race(needed: Int, all: [Run]) -> Run {
  var now = 0
  loop {
    answers = all.count(run => run.end <= now and run.is_answered)
    pending = all.count(run => run.end > now)
    if answers >= needed or answers + pending < needed {
      return ended(now, answers >= needed, all.flat_map(run => run.sends))
    }

    now += 1
  }
}

// Returns a service with two equally likely samples, of which the first is an answer.
pub fn coin(heads_ms: Int, tails_ms: Int, is_tails_answered: Bool = true) -> Tree {
  :service([
    Sample { ms: heads_ms, is_answered: true },
    Sample { ms: tails_ms, is_answered: is_tails_answered },
  ])
}

// Returns a tree that makes at most `budget` calls. Its times are short, so that many of them tie.
pub fn random_tree(edit rng: random.Rng, budget: Int) -> Tree {
  if rng.below(5) == 0 {
    return :deadline(1 + rng.below(12), random_tree(edit rng, budget))
  }

  if budget == 1 {
    return :service(List.filled_by(1 + rng.below(3), _ => {
      Sample { ms: 1 + rng.below(7), is_answered: rng.below(5) > 0 }
    }))
  }

  match rng.below(5) {
    0 => :sequence(random_group(edit rng, budget))
    1 => {
      group = random_group(edit rng, budget)
      :quorum(1 + rng.below(group.trees.sum(((copies, _)) => copies)), group)
    }
    2 => :backup(rng.below(7), random_tree(edit rng, budget / 2))
    3 => :backup(none, random_tree(edit rng, budget / 2))
    else => {
      retries = 1 + rng.below(min(budget - 1, 1 + rng.below(4)))
      policy = Policy { retries, wait: rng.below(4), is_doubling: rng.below(2) == 0 }
      :retry(policy, random_tree(edit rng, budget / (1 + retries)))
    }
  }
}

fn random_group(edit rng: random.Rng, budget: Int) -> Group {
  var trees = List<(Int, Tree)>(), left = budget
  while left > 0 {
    share = 1 + rng.below(min(left, budget - 1))
    copies = 1 + rng.below(left / share)
    trees.push((copies, random_tree(edit rng, share)))
    left -= copies * share
  }

  Group { trees }
}

// Multiplies every time in the tree by `unit`.
pub fn stretched(tree: Tree, unit: Int) -> Tree {
  match tree {
    :service(samples) => :service(samples.map(sample => Sample { ..sample, ms: sample.ms * unit }))
    :sequence(group) => :sequence(stretched_group(group, unit))
    :quorum(needed, group) => :quorum(needed, stretched_group(group, unit))
    :deadline(limit, inner) => :deadline(limit * unit, stretched(inner, unit))
    :backup(delay, inner) => :backup(delay.map(ms => ms * unit), stretched(inner, unit))
    :retry(policy, inner) =>
      :retry(Policy { ..policy, wait: policy.wait * unit }, stretched(inner, unit))
  }
}

fn stretched_group(group: Group, unit: Int) -> Group {
  Group { trees: group.trees.map(((copies, tree)) => (copies, stretched(tree, unit))) }
}

// Writes a tree as a user would.
pub fn plan_text(tree: Tree) -> Text { plan_text_with(tree, samples => histogram_text(samples)) }

// The same, with most of its services written as cumulative histograms.
pub fn cumulative_plan_text(edit rng: random.Rng, tree: Tree) -> Text {
  plan_text_with(tree, samples => {
    if rng.below(4) == 0 { histogram_text(samples) } else { cumulative_text(edit rng, samples) }
  })
}

fn plan_text_with(tree: Tree, write_histogram: fn([Sample]) -> Text) -> Text {
  var services = List<List<Sample>>(), text = ""
  request = call_text(tree, edit services)
  for number, samples in services { text.add("service s{number} {write_histogram(samples)}\n") }
  "{text}request {request}"
}

fn histogram_text(samples: [Sample]) -> Text {
  buckets = samples.map(one => "{one.ms}ms: 1{if one.is_answered { "" } else { " failed" }}")
  "\{ {buckets.join(", ")} }"
}

// Counts the calls that took each time or less. There may be times that no call took, and a `+Inf`.
fn cumulative_text(edit rng: random.Rng, samples: [Sample]) -> Text {
  var entries = List<Text>()
  for (is_answered, mark) in [(true, ""), (false, " failed")] {
    taken = samples.filter(one => one.is_answered == is_answered).map(one => one.ms)
    var times = Set.of(taken)
    for _ in 0..rng.below(4) { times.add(1 + rng.below(20)) }
    for time in times {
      entries.push("{time}ms: {taken.count(ms => ms <= time)}{mark}")
    }

    if rng.below(2) == 0 { entries.push("+Inf: {taken.size}{mark}") }
  }

  rng.shuffle(edit entries)
  "cumulative \{ {entries.join(", ")} }"
}

fn call_text(tree: Tree, edit services: List<List<Sample>>) -> Text {
  match tree {
    :service(samples) => {
      services.push(samples)
      "s{services.size - 1}"
    }
    :sequence(group) => "sequence {group_text(group, edit services)}"
    :quorum(needed, group) => "quorum {needed} {group_text(group, edit services)}"
    :deadline(limit, inner) => "deadline {limit}ms {call_text(inner, edit services)}"
    :backup(some(delay), inner) => "backup {delay}ms {call_text(inner, edit services)}"
    :backup(none, inner) => "backup auto {call_text(inner, edit services)}"
    :retry(policy, inner) => {
      doubling = if policy.is_doubling { " doubling" } else { "" }
      "retry {policy.retries} after {policy.wait}ms{doubling} {call_text(inner, edit services)}"
    }
  }
}

fn group_text(group: Group, edit services: List<List<Sample>>) -> Text {
  items = group.trees.map(((copies, tree)) => "{copies} x {call_text(tree, edit services)}")
  "\{ {items.join(", ")} }"
}
