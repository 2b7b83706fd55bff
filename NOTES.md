# Notes

## Open questions about the spec
- **What does "helps most" mean?** We take the lowest 99th percentile, or another that the user
  names, and then the lowest failure odds. No other percentile counts. So where p99 is `never` for
  every delay, the least traffic can decide: one plan is told to wait 10 s, for a p50 of 10 s, though
  a wait of 250 ms also fits and gives a p50 under a second. Should lower percentiles break that tie?
- **What is the traffic allowance a share of?** We take expected backup calls over expected first
  calls, in the whole request. So one service among forty may see its traffic doubled, as 2.5%. The
  later calls of a request that a backup rescues are first calls, so all calls together may also
  rise by more than the allowance: by 4% within an allowance of 0.5%, in one plan. Should it apply
  to each service, or to the rise in all calls?
- **Are calls canceled once nobody needs them?** We assume so. A client that goes on sending after a
  deadline or a quorum has the same response times, but more traffic than we report. That can be
  50% where we report 1%, for a slow call in a quorum that a quick one usually settles.
- **Is an error an answer?** For a backup, yes: a call that has already failed isn't sent again.
- **May the command trade exactness for time or memory?** We assume not, so the search can be slow
  and a huge sequence can run out of memory, as README.md says. The alternatives are a coarser
  default `--step`, and a limit on the number of different end times.

## Rules that must always hold
1. All outcomes add up to exactly one. A request that times out stays in the totals, as a failure.
2. The odds are exact. They're what you'd get by playing out every combination of delays.
3. A backup is counted only when the first call is still unanswered.
4. The recommended delay never exceeds the allowance for expected extra traffic.
5. No other delay within the allowance helps more than the recommended one.
6. Failures never make a percentile look better, and rounding never hides a rare failure.

## Other rules
- Within one millisecond, replies come first, then deadlines, and then new calls. So an answer on
  the deadline is in time, and a backup that's due just as the answer or the deadline comes isn't sent.
- Timeouts and errors are one kind of failure. `--distribution` shows when they happen.
- Every call that a duplicate makes is a backup call, however many services it covers.
- A delay whose traffic equals the allowance is within it. That's decided before any rounding.
- A percentage is shown with 2 to 12 places, enough for three digits of its distance from 0% or
  100%. Anything closer is shown with `<` or `>`.
- `--percentile` is named as it was typed, in place of a usual one of the same value. So with
  `--percentile 99.0`, the JSON has `"99.0"` and no `"99"`.
- The `%` of an option may be left out, so `--allowance 0.05` means 0.05%.
- Buckets may come in any order, and those with the same time are added together.
- A service's name starts with an ASCII letter, and may also have digits, `_`, `-` and `.`.
- Calls nest at most 1,000 deep, a call has at most 2^32 - 1 copies, a number has at most 5,000
  digits, and times add up to at most 2^56 ms. A plan beyond those is refused.
- So is a request whose exact odds could need over 10,000,000 bits. Each call that it could make,
  counting copies and backups, needs the bits of its service's number of samples. That's 14 for
  10,000 samples, which allows about 700,000 calls.
