# Notes

## Open questions about the spec
None.

## Rules that must always hold
1. All outcomes add up to exactly one. A request that times out stays in the totals, as a failure.
2. The odds are exact. They're what you'd get by playing out every combination of delays. A plan
   with too many end times gets a refusal, and never a crash or rounded odds.
3. A backup is counted only when the first call is still unanswered.
4. A retry is sent, and counted, only after the try before it has failed and while its answer is
   still needed, and never more often than the plan allows.
5. Each call is counted as exactly one kind: a first call, a backup call or a retry call.
6. The recommended delay never exceeds the allowance for expected extra traffic, retries included.
7. No choice within the allowance is better than the recommended one, by README.md's rule. So a
   lower percentile of answered never wins at the cost of more failures.
8. The ordinary percentiles count every request, so failures never make one look better. Rounding
   never hides a rare failure.
9. A cumulative histogram gives exactly the reports of the same calls written bucket by bucket. So
   a `+Inf` above its series' last count is refused, and the slowest calls are never dropped.
10. A warning never changes the report or the exit code.

## Other rules
### Calls
- Within one millisecond, replies come first, then deadlines, and then new calls. So an answer on
  the deadline is in time, and a backup or a retry that's due just as the answer or the deadline
  comes isn't sent.
- Every call that a duplicate makes is a backup call. Any other call made by a second or later try
  is a retry call.
- A retry runs all of its call again from the start. `after 0ms doubling` is allowed, and never
  waits.
- A call that's waiting to retry hasn't ended. So a sequence, a `parallel` or a quorum doesn't yet
  count it as failed, a backup around it is still sent, and a deadline around it fails at its own
  time, even if no further try could have been sent by then.
- A delay whose traffic equals the allowance is within it. That's decided before any rounding. A
  backup can prevent retries, so a delay may fit the allowance when sending no backup doesn't.

### Reports
- Timeouts and errors are one kind of failure. `--distribution` shows when they happen.
- The row `retry calls`, and the JSON's `retry_calls`, appear just when a retry is written in the
  plan, even if it can never be sent.
- The percentile of answered is that of `--percentile`, and is `never` if no request gets an answer.
  In the JSON, it's `answered_percentiles_ms`.
- The line on shared delays comes directly after the advice, only in the text report, and only if
  `backup auto` is written more than once. `3 x backup auto a` counts as one.
- A percentage is shown with 2 to 12 places, enough for three digits of its distance from 0% or
  100%. Anything closer is shown with `<` or `>`.
- `--percentile` is named as it was typed, in place of a usual one of the same value. So with
  `--percentile 99.0`, the JSON has `"99.0"` and no `"99"`.

### Services
- A service's name starts with an ASCII letter, and may also have digits, `_`, `-` and `.`. It
  can't be `service`, `request`, `after`, `doubling` or a word that starts a call, such as `retry`.
  It can be `cumulative`.
- A service needs at least one sample. Its buckets may come in any order, and those with the same
  time are added together, unless the service is `cumulative`.
- In a cumulative series, `1s` and `1000ms` are the same time, and the one that's written second is
  the repeat. `+Inf` comes after every time, so a second one is a mistake, and so is a lower count.
  In a series with no times, it has to be 0.
- If a cumulative service's counts have several mistakes, the one at the earliest time is reported,
  looking at the answers before the failures.
- In guessing whether a service looks cumulative, buckets at the same time are added first, and
  empty ones count. A service gets its warning even if the request never calls it.
- Warnings go to standard error in the order declared, just before any report, text or JSON. A plan
  that's refused gets none.

### Limits
- A call has at most 2^32 - 1 copies, and a number has at most 5,000 digits.
- A retry's waits count toward the limit on time only if its call can fail, and only up to an
  enclosing deadline.
- The limit on calls is that a request's exact odds can't need over 10,000,000 bits. Each call that
  it could make needs the bits of its service's number of samples, which is 14 for 10,000 samples.
- For the limit on end times, a time counts once, whether it has answers, failures or both, and not
  at all if it's after an enclosing deadline. A part is any call in the plan, the first steps of a
  sequence, or the first tries of a retry. Its times count from its own start, and so does an
  enclosing deadline, even if the part starts late or is never reached.
- End times are counted before any odds are worked out, which can take many minutes if one step of a
  sequence has 100,000 copies or more.
- The limits on end times and on time apply with no `auto` backup, and with each delay that the
  search can't rule out. A delay that it only looks ahead to never gets the plan refused.
