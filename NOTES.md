# Notes

## Open questions about the spec
None.

## Rules that must always hold
1. All outcomes add up to exactly one. A request that times out stays in the totals, as a failure.
2. The odds are exact. They're what you'd get by playing out every combination of delays. A plan
   with too many end times gets a refusal, and never a crash or rounded odds.
3. A backup is counted only when the first call is still unanswered.
4. A retry is sent, and counted, only after the try before it has failed and while its answer is
   still needed, and never more often than the plan allows.
5. Each call is counted as exactly one kind: a first call, a backup call or a retry call.
6. The recommended delay never exceeds the allowance for expected extra traffic, retries included.
7. No choice within the allowance is better than the recommended one, by README.md's rule. So a
   lower percentile of answered never wins at the cost of more failures.
8. The ordinary percentiles count every request, so failures never make one look better. Rounding
   never hides a rare failure.
9. A cumulative histogram gives exactly the reports of the same calls written bucket by bucket. So
   a `+Inf` above its series' last count is refused, and the slowest calls are never dropped.
10. A warning never changes the report or the exit code.

## Other rules
- Within one millisecond, replies come first, then deadlines, and then new calls. So an answer on
  the deadline is in time, and a backup or a retry that's due just as the answer or the deadline
  comes isn't sent.
- Timeouts and errors are one kind of failure. `--distribution` shows when they happen.
- A plan has a retry if one is written in it, even if it can never be sent.
- `after 0ms doubling` is allowed, and never waits.
- A delay whose traffic equals the allowance is within it. That's decided before any rounding.
- A percentage is shown with 2 to 12 places, enough for three digits of its distance from 0% or
  100%. Anything closer is shown with `<` or `>`.
- `--percentile` is named as it was typed, in place of a usual one of the same value. So with
  `--percentile 99.0`, the JSON has `"99.0"` and no `"99"`.
- The `%` of an option may be left out, so `--allowance 0.05` means 0.05%.
- Buckets may come in any order. Those with the same time are added together, unless the service is
  `cumulative`.
- In a cumulative series, `1s` and `1000ms` are the same time, and the one that's written second is
  the repeat. `+Inf` comes after every time, so a second one is a mistake, and so is a lower count.
  In a series with no times, it has to be 0.
- If a cumulative service's counts have several mistakes, the one at the earliest time is reported,
  looking at the answers before the failures.
- A service that looks cumulative gets its warning even if the request never calls it. The warnings
  come just before the report, and a plan that's refused gets none.
- A service's name starts with an ASCII letter, and may also have digits, `_`, `-` and `.`. It
  can't be `service`, `request`, `after`, `doubling` or a word that starts a call, such as `retry`.
- The search looks ahead to delays that it may never need. If one of those has too many end times,
  or times that are too long, that alone doesn't get the plan refused.
- Calls nest at most 1,000 deep, a call has at most 2^32 - 1 copies, a number has at most 5,000
  digits, and times add up to at most 2^56 ms. A plan beyond those is refused. A retry's waits count
  toward that time only if its call can fail, and only up to an enclosing deadline.
- So is a request whose exact odds could need over 10,000,000 bits. Each call that it could make,
  counting copies, backups and every try, needs the bits of its service's number of samples. That's
  14 for 10,000 samples, which allows about 700,000 calls.
- For the limit on end times, a time counts once, whether it has answers, failures or both. A part
  is any call in the plan, the first steps of a sequence, or the first tries of a retry. Its times
  count from its own start, and so does an enclosing deadline, even if the part starts late or is
  never reached.
