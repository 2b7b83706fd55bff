// Chooses the delay for a request's `auto` backups.

part best_choice, tuning_lemmas

import parallel
import ./calls { Call }
import ./curve { last_ms }
import ./distribution { Distribution, is_best_case }
import ./end_times { TooManyEnds }
import ./fraction { Percent, Percentile }
import ./likeness { is_like, no_limit }
import ./measures
import ./odds { Odds }
import ./ordering
import ./series { TooLong }

const batch_size = 16  // how many delays are tried side by side

pub type Step = Int where it >= 1

pub data Goal {
  percentile: Percentile,  // the percentile to bring down
  allowance: Percent,      // the most extra traffic
  step: Step = 1,          // Delays are multiples of this.
}

// The request with one choice of delay. A delay of none leaves the `auto` backups out.
pub data Trial { delay: Size?, request: Distribution }

// A range of `count` delays, which are `step` apart. The delays and the step are in milliseconds.
data Delays { earliest: Size, step: Step, count: Int } where count >= 1

fn Delays.at(self, position: Int) -> Int { @earliest + position * @step }

fn Delays.latest(self) -> Size { @at(@count - 1) }

// Returns the first delay after the range.
fn Delays.next(self) -> Int { @at(@count) }

fn Delays.halves(self) -> (Delays, Delays) {
  early = Delays { ..self, count: @count / 2 }
  (early, Delays { ..self, earliest: early.next(), count: @count - early.count })
}

// A search is finished once no longer delay can be better than the best so far.
type Progress = finished | unfinished

// Returns the best choice within the allowance, which may be to send no backup. It's none if the
// plan's retries and fixed backups leave no choice within the allowance.
pub fn recommend(call: Call, goal: Goal) -> Trial? {
  claim if succeeds { is_recommendation(result, call, goal) }

  untuned = try_delay(call, none).trial()
  var best: Trial? = none
  consider(edit best, untuned, goal)
  proof starts_search(untuned, best, call, goal)

  // The ranges double in length, so a search that ends early never looks far ahead.
  idle_from = call.longest_auto_wait()
  var earliest = 0
  while earliest < idle_from {
    invariant is_best_before(best, call, earliest, goal)  // No shorter delay beats `best`.

    (done, left) = (earliest / goal.step, (idle_from - earliest).ceil_div(goal.step))
    delays = Delays { earliest, step: goal.step, count: min(max(done, batch_size), left) }
    if search(edit best, call, delays, goal) is :finished { return best }
    earliest = delays.next()
  }

  proof ends_search(best, call, earliest, goal)
  best
}

// Finds any better choice among these delays, which come next after those already searched.
fn search(edit best: Trial?, call: Call, delays: Delays, goal: Goal) -> Progress {
  proved require delays.step == goal.step and is_best_before(best, call, delays.earliest, goal)
  claim if succeeds and result is :finished { is_recommendation(best, call, goal) }
  claim if succeeds and result is :unfinished { is_best_before(best, call, delays.next(), goal) }

  if delays.count <= batch_size { return try_each(edit best, call, delays, goal) }

  // A range is ruled out if not even its best case would win. Trying its last delay helps with that
  // where the later delays are the better ones, and shows whether the search is over.
  (earliest, latest) = (delays.earliest, delays.latest())
  has_bounds = not call.has_auto_inside(:backup)
  if has_bounds {
    outlook = parallel.both_complete(
      () => best_case_of(call, earliest, latest),
      () => try_delay(call, latest),
    )

    if outlook is (some(best_case), :done(last)) {
      spec before = best
      consider(edit best, last, goal)
      proof goes_on(before, last, best, call, earliest, goal)
      if not wins(best_case, earliest, best, goal) {
        proof skips_range(best_case, best, call, earliest, latest, goal)
        proof stops_early(best, last, call, latest, goal)
        return if is_too_late(last, best, call, goal) { :finished } else { :unfinished }
      }
    }
  }

  (early, late) = delays.halves()
  if search(edit best, call, early, goal) is :finished { return :finished }
  search(edit best, call, late, goal)
}

// Like `search`, but rules nothing out.
fn try_each(edit best: Trial?, call: Call, delays: Delays, goal: Goal) -> Progress {
  proved require delays.step == goal.step and is_best_before(best, call, delays.earliest, goal)
  claim if succeeds and result is :finished { is_recommendation(best, call, goal) }
  claim if succeeds and result is :unfinished { is_best_before(best, call, delays.next(), goal) }

  attempts = parallel.filled_by(delays.count, at => try_delay(call, delays.at(at)))
  for at, attempt in attempts {
    spec delay = delays.earliest + at * goal.step

    invariant is_best_before(best, call, delay, goal)

    trial = attempt.trial()
    spec before = best
    consider(edit best, trial, goal)
    proof goes_on(before, trial, best, call, delay, goal)
    proof covers_range(best, call, delay, delay, goal)
    proof stops_early(best, trial, call, delay, goal)
    if is_too_late(trial, best, call, goal) { return :finished }
  }

  :unfinished
}

// Returns an imaginary request that no delay in the range beats, or none if that can't be worked
// out. No one delay need give it, so it's only ever used to rule the range out.
fn best_case_of(call: Call, earliest: Size, latest: Size) -> Distribution? {
  claim if result is some(best_case) { is_best_case_of(best_case, call, earliest, latest) }

  // The bounds have the end times of both these delays, which could fill the memory.
  for delay in [earliest, latest] {
    end_times.check(call, delay) catch TooManyEnds(_) { return none }
  }

  bounds = call.bounds(earliest, latest) catch TooLong(_) { return none }
  (try bounds).best_case()
}

// Returns true if neither this trial nor any longer delay can beat the leader. That's only known
// where a longer delay never makes an answer come sooner.
fn is_too_late(trial: Trial, best: Trial?, call: Call, goal: Goal) -> Bool {
  claim result == is_out_of_reach(best, trial, call, goal)

  leader = best else return false

  // Here a shorter delay can make an answer later, by moving a failure. An earlier failure can stop
  // the outer backup from being sent, and a later one holds up the retry.
  if call.has_auto_inside(:backup) or call.has_auto_inside(:retry) { return false }

  order = compare_help(trial.request, leader.request, goal)
  order > 0 or (order == 0 and leader.delay is none)
}

// A delay that can't be worked out matters only if the search has to try it.
type Attempt = done(Trial) | too_long | too_many_ends

fn Attempt.trial(self) -> read Trial {
  match self {
    :done(trial) => trial
    :too_long => fail TooLong {}
    :too_many_ends => fail TooManyEnds {}
  }
}

fn try_delay(call: Call, delay: Size?) -> Attempt {
  claim if result is :done(trial) { trial.delay == delay and is_exact(trial, call) }

  end_times.check(call, delay) catch TooManyEnds(_) { return :too_many_ends }
  request = call.distribution(delay) catch TooLong(_) { return :too_long }
  :done(Trial { delay, request })
}

fn consider(edit best: Trial?, trial: Trial, goal: Goal) {
  claim is_considered(old best, trial, best, goal)

  if wins(trial.request, trial.delay, best, goal) { best = trial }
}

// Returns true if this request, with this delay, is within the allowance and better than `best`. Of
// two that help equally, one with no backup is better, then the one with less traffic, and then the
// one with the shorter wait.
fn wins(request: Distribution, delay: Size?, best: Trial?, goal: Goal) -> Bool {
  claim sends_any(request.odds()) and result == would_win(request, delay, best, goal)

  traffic = measures.extra_traffic(request)
  if traffic.compare(goal.allowance.share) > 0 { return false }
  leader = best else return true
  order = compare_help(request, leader.request, goal)
  if order != 0 { return order < 0 }
  leader_wait = leader.delay else return false
  wait = delay else return true
  by_traffic = traffic.compare(measures.extra_traffic(leader.request))
  by_traffic < 0 or (by_traffic == 0 and wait < leader_wait)
}

// Returns -1 if `a` helps more, 1 if `b` does and 0 for a tie. The percentile decides first, then
// the failure odds, and then, if the percentile is never reached, that of the answered requests.
fn compare_help(a: Distribution, b: Distribution, goal: Goal) -> Int {
  claim (result <= 0) == helps_as_much(a.odds(), b.odds(), goal)
  claim (result >= 0) == helps_as_much(b.odds(), a.odds(), goal)

  a_time = measures.percentile(a, goal.percentile.share)
  b_time = measures.percentile(b, goal.percentile.share)
  proof times_decide(a, a_time, b, b_time, goal)
  proof times_decide(b, b_time, a, a_time, goal)
  if a_time != b_time { return compare_times(a_time, b_time) }

  by_failures = measures.failure_odds(a).compare(measures.failure_odds(b))
  if by_failures != 0 or a_time is not none { return by_failures }

  a_answered = measures.answered_percentile(a, goal.percentile.share)
  b_answered = measures.answered_percentile(b, goal.percentile.share)
  proof answered_times_decide(a, a_answered, b, b_answered, goal)
  proof answered_times_decide(b, b_answered, a, a_answered, goal)  // one for each claim
  compare_times(a_answered, b_answered)
}

// A time of none is never, which comes after all others.
fn compare_times(a: Size?, b: Size?) -> Int {
  match (a, b) {
    (some(a_ms), some(b_ms)) => (a_ms - b_ms).sign()
    (some(_), none) => -1
    (none, some(_)) => 1
    (none, none) => 0
  }
}
