// Refuses a request that can end at too many different times.
//
// The times are found before any odds are, since the odds of a million times can fill the memory
// before it's known that there are more.

import ./calls { Call, Repeat }
import ./curve { last_ms }
import ./distribution { Retries }
import ./times { Times }

pub const max_end_times = 1_000_000

pub data TooManyEnds {}

// Fails if the request, or a part of it, can end at more than `most` times. A part's times count
// from its own start, and those after an enclosing deadline are left out.
pub fn check(request: Call, auto_delay: Size?, most: Size = max_end_times) {
  claim if request is :deadline(limit, _) and limit <= most { succeeds }

  if latest_end(request, auto_delay, most + 1) <= most { return }
  unit = common_unit(request, auto_delay)
  _ = Counter { auto_delay, most, unit }.ends_of(request, last_ms / unit)
}

// Returns a time after which no part of the call ends, or `cap` if that's earlier.
fn latest_end(call: Call, auto_delay: Size?, cap: Int) -> Int {
  claim if call is :deadline(limit, _) { result <= limit }

  latest: i128 = match call {
    :known(known) => known.longest()
    :sequence(steps) =>
      steps.sum(step => i128(step.copies) * latest_end(step.call, auto_delay, cap))
    :quorum(_, members) => members.map(member => latest_end(member.call, auto_delay, cap)).max()
      else panic("a quorum has no members")
    :deadline(limit, inner) => min(limit, latest_end(inner, auto_delay, cap))
    :backup(wait, inner) => latest_end(inner, auto_delay, cap) + (wait.chosen(auto_delay) else 0)
    :retry(retries, inner) => {
      one_try = latest_end(inner, auto_delay, cap)
      var all_tries: i128 = one_try
      for retry in 1..=retries.most { all_tries += retries.wait_before(retry) + one_try }
      all_tries
    }
  }

  Int(min(latest, cap))
}

// Returns the longest unit that divides every time in the call. Counting in it makes times such as
// 10, 20 and 30 ms consecutive, which is far quicker.
fn common_unit(call: Call, auto_delay: Size?) -> Int {
  match call {
    :known(known) => gcd_of(known.answered.times() + known.failed.times())
    :sequence(repeats) | :quorum(_, repeats) =>
      gcd_of(repeats.map(repeat => common_unit(repeat.call, auto_delay)))
    :deadline(limit, inner) => common_unit(inner, auto_delay).gcd(limit)
    :backup(wait, inner) => common_unit(inner, auto_delay).gcd(wait.chosen(auto_delay) else 0)
    :retry(retries, inner) => common_unit(inner, auto_delay).gcd(retries.first_wait)
  }
}

fn gcd_of(numbers: [Int]) -> Int {
  var common = 0
  for number in numbers { common = common.gcd(number) }
  common
}

// The times at which a call can be answered, and those at which it can fail.
data Ends { answered: Times, failed: Times }

// Its times and limits are all in units of `unit` ms.
data Counter {
  auto_delay: Size?,
  most: Size,
  unit: Int,
  spans_to_keep: Int = 8_000_000,  // for one quorum, which is 128 MB
}

// Whatever ends after `limit` is given as a failure just after it.
fn Counter.ends_of(self, call: Call, limit: Int) -> Ends {
  ends = match call {
    :known(known) => Ends {
      answered: Times.of(known.answered.times().map(ms => ms / @unit)),
      failed: Times.of(known.failed.times().map(ms => ms / @unit)),
    }
    :sequence(steps) => @sequence(steps, limit)
    :quorum(needed, members) => @quorum(needed, members, limit)
    :deadline(ms, inner) => {
      own = ms / @unit
      @ends_of(inner, min(own, limit)).cut(own, own)
    }
    :backup(wait, inner) => {
      single = @ends_of(inner, limit)
      if wait.chosen(@auto_delay) is some(ms) { single.with_backup(ms / @unit) } else { single }
    }
    :retry(retries, inner) => @retry(retries, @ends_of(inner, limit), limit)
  }

  @counted(ends, limit)
}

fn Counter.counted(self, ends: Ends, limit: Int) -> Ends {
  if ends.all().between(0, limit).count() > @most { fail TooManyEnds {} }
  ends.cut(limit, limit + 1)
}

// The steps so far count as a part, each time that one is added.
fn Counter.sequence(self, steps: [Repeat], limit: Int) -> Ends {
  var so_far = Ends { answered: Times.of([0]), failed: Times.of([]) }
  for step in steps {
    next = @ends_of(step.call, limit)
    if fewest_answers(so_far, next, step.copies, limit) > @most { fail TooManyEnds {} }
    for _ in 0..step.copies { so_far = @counted(@then(so_far, next, limit), limit) }
  }

  so_far
}

// Returns a number of answer times that's sure to be reached as the copies are added. It saves
// adding a million of them one by one.
fn fewest_answers(first: Ends, next: Ends, copies: Int, limit: Int) -> Int {
  (some(start), some(slowest)) = (first.answered.last(), next.answered.last()) else return 0

  // Any copy that's always in time adds all of its answer times but one.
  in_time = min(copies, (limit - start) / slowest)
  first.answered.count() + in_time * (next.answered.count() - 1)
}

fn Counter.then(self, take first: Ends, next: Ends, limit: Int) -> Ends {
  if first.answered.last() is none { return first }
  second = @started_at(first.answered, next, limit)
  Ends { answered: second.answered, failed: Times.union([first.failed, second.failed]) }
}

// The tries so far count as a part, each time that one is added.
fn Counter.retry(self, retries: Retries, one_try: Ends, limit: Int) -> Ends {
  var so_far = one_try
  for retry in 1..=retries.most {
    // A wait as long as the limit already puts the whole try past it.
    wait = Int(min(retries.wait_before(retry) / @unit, limit))
    next = @started_at(so_far.failed.later_by(wait), one_try, limit)
    answered = Times.union([so_far.answered, next.answered])
    so_far = @counted(Ends { answered, failed: next.failed }, limit)
  }

  so_far
}

// Returns when `next` can end, if it starts at one of these times.
fn Counter.started_at(self, starts: Times, next: Ends, limit: Int) -> Ends {
  start = starts.last() else return Ends { answered: Times.of([]), failed: Times.of([]) }
  answered = starts.sums(next.answered, limit, @most) else fail TooManyEnds {}
  failed = starts.sums(next.failed, limit, @most) else fail TooManyEnds {}

  // The sums leave out what's past the limit, so the last of those stands for them all.
  last = start + next.last()
  overrun = if last > limit { Times.of([last]) } else { Times.of([]) }
  Ends { answered, failed: Times.union([failed, overrun]) }
}

fn Ends.all(self) -> Times { Times.union([@answered, @failed]) }

fn Ends.last(self) -> Int { max(@answered.last() else 0, @failed.last() else 0) }

// Turns whatever ends after `limit` into a failure at `fails_at`.
fn Ends.cut(self, limit: Int, fails_at: Int) -> Ends {
  if @last() <= limit { return self }

  Ends {
    answered: @answered.between(0, limit),
    failed: Times.union([@failed.between(0, limit), Times.of([fails_at])]),
  }
}

// A time that's after all others.
const endless = Int.max_value()

// The original can still end at each of its own times, except that a failure after `delay` has to
// wait for the duplicate's.
fn Ends.with_backup(self, delay: Int) -> Ends {
  late_failures = @failed.between(delay + 1, endless)
  needed_until = if late_failures.first() is none { @answered.last() else 0 } else { endless }
  duplicate_failures = @failed.later_by(delay)
  Ends {
    answered: Times.union([@answered, @answered.later_by(delay).between(0, needed_until)]),
    failed: Times.union([
      @failed.between(0, delay),
      late_failures.between(duplicate_failures.first() else endless, endless),
      duplicate_failures.between(late_failures.first() else endless, endless),
    ]),
  }
}

// `outline` has just the first and last times of the member's answers, and of its failures.
data MemberEnds { copies: Int, outline: Ends, kept: Ends? }

// Which of the members' times can settle a quorum is known only once all have been seen. Those that
// there's no room to keep until then are found again.
fn Counter.quorum(self, needed: Int, members: [Repeat], limit: Int) -> Ends {
  var seen = List<MemberEnds>(), spans = 0
  for member in members {
    ends = @ends_of(member.call, limit)
    spans += ends.answered.span_count() + ends.failed.span_count()
    seen.push(MemberEnds {
      copies: member.copies,
      outline: Ends {
        answered: ends.answered.first_and_last(),
        failed: ends.failed.first_and_last(),
      },
      kept: if spans <= @spans_to_keep { ends } else { none },
    })
  }

  fatal = members.sum(member => member.copies) - needed + 1
  (first_answer, last_answer) = settling_range(needed, seen, :answered)
  (first_failure, last_failure) = settling_range(fatal, seen, :failed)
  var whole = Ends { answered: Times.of([]), failed: Times.of([]) }
  for at, member in take seen {
    ends = member.kept else @ends_of(members[at].call, limit)
    answered = Times.union([whole.answered, ends.answered.between(first_answer, last_answer)])
    failed = Times.union([whole.failed, ends.failed.between(first_failure, last_failure)])
    whole = @counted(Ends { answered, failed }, limit)
  }

  whole
}

type Outcome = answered | failed

fn Ends.times(self, outcome: Outcome) -> read Times {
  if outcome is :answered { @answered } else { @failed }
}

// Returns when `count` of the members can first have had this outcome, and when so many must have.
// Any member's own time in that range can be the one that settles the quorum.
fn settling_range(count: Int, members: [MemberEnds], outcome: Outcome) -> (Int, Int) {
  other: Outcome = if outcome is :answered { :failed } else { :answered }
  from = nth_time(count, members, ends => ends.times(outcome).first())
  until = nth_time(count, members, ends => {
    if ends.times(other).first() is none { ends.last() } else { none }
  })

  (from, until)
}

// Returns the `n`th earliest of the times that the members have, counting each copy.
fn nth_time(n: Int, members: [MemberEnds], time_of: fn(Ends) -> Int?) -> Int {
  var left = n
  times = members.map(member => (time_of(member.outline) else endless, member.copies))
  for (time, copies) in times.sorted() {
    left -= copies
    if left <= 0 { return time }
  }

  panic("a quorum needs more members than it has")
}
