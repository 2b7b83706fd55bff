# Notes

## Open questions about the spec
- **What does "helps most" mean?** We take the lowest 99th percentile, or another that the user
  names, and then the lowest failure odds.
- **What is the traffic allowance a share of?** We take expected backup calls over expected first
  calls, in the whole request. So one service among forty may see far more than the allowance.
- **Are calls canceled once nobody needs them?** We assume so. A client that goes on sending after a
  deadline or a quorum has the same response times, but more traffic than we report.
- **Is an error an answer?** For a backup, yes: a call that has already failed isn't sent again.

## Rules that must always hold
1. All outcomes add up to exactly one. A request that times out stays in the totals, as a failure.
2. The odds are exact. They're what you'd get by playing out every combination of delays.
3. A backup is counted only when the first call is still unanswered.
4. The recommended delay never exceeds the allowance for expected extra traffic.
5. No other delay within the allowance helps more than the recommended one.
6. Failures never make a percentile look better, and rounding never hides a rare failure.
