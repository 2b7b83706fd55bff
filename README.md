# Slowest of Many Calls

One page may wait on forty services, which makes rare delays common. This command takes each
service's response-time histogram and a tree of calls, and works out the request's exact
distribution. It reports percentiles, failure odds and extra traffic, and picks the moment to send a
backup request that helps most within a traffic allowance.

## An example
A plan declares its services, and then one request. This is examples/search.plan:

    # A search page. Each bucket is a response time and the number of calls that took that long.
    service auth    { 2ms: 9000, 5ms: 950, 30ms: 49, 200ms: 1 }
    service shard   { 10ms: 7000, 15ms: 2000, 20ms: 700, 40ms: 200, 250ms: 95, 1s: 5 }
    service profile { 4ms: 900, 12ms: 90, 300ms: 8, 3ms: 2 failed }
    service render  { 8ms: 95, 20ms: 5 }

    request deadline 400ms sequence {
      auth
      parallel {
        40 x backup auto shard
        quorum 2 { 3 x profile }
      }
      render
    }

Build the command, and run it on that plan:

    $ stet build
    $ tmp/main examples/search.plan --allowance 5%
                         no auto backup  backup after 20 ms
    p50                           50 ms               40 ms
    p90                          260 ms               50 ms
    p99                           never               70 ms
    p99.9                         never              263 ms
    p99.99                        never              310 ms
    answered                     98.02%           99.99776%
    failed or timed out           1.98%            0.00224%
    first calls                  44.980              45.000
    backup calls                  0.000               1.200
    extra traffic                    0%               2.67%

    Send the backup after 20 ms. Within 5% extra traffic, no delay does more for p99.

Percentiles count every request, and a failed one is never answered. So with 1.98% failures, p99 is
`never`. If it's `never` in the last column, a row `p99 of answered` gives the p99 of just the
requests that get an answer.

The numbers of calls are the averages for one request. Extra traffic is backup and retry calls over
first calls, across all services together, and that's what the allowance limits. So one service
among forty may see its traffic doubled, as 2.5%. The later calls of a rescued request are first
calls, so all calls together can rise by more than the allowance.

The report rests on two assumptions.
- **Calls are independent.** Real failures often come together, as when a service is down, so
  retries may help less than is reported.
- **Calls are canceled once nobody needs them.** A client that goes on sending has the same response
  times, but can have far more traffic.

## Writing a plan
A bucket is a time and a count, with `failed` after it if those calls ended in an error or a
timeout. Times are whole numbers of `ms` or `s`, and only a backup's delay and a retry's wait can be
zero. Commas are optional, and `#` starts a comment.

All of a bucket's calls take exactly its time. For answers, a bucket's upper edge is usually the
cautious choice. **For failures it isn't, so give the time at which they really come.** With
`a { 10ms: 96, 1s: 4 failed }`, `backup auto a` cuts failures from 4% to 0.16%. If those errors
really come at 2 ms, before the backup is due, they stay at 4%.

| A call | What it does |
|-|-|
| `NAME` | Calls a service. Each mention is independent of the others. |
| `sequence { … }` | Runs calls one after another, and fails at the first failure. |
| `parallel { … }` | Starts calls together, waits for them all, and fails at the first failure. |
| `quorum 2 { … }` | Starts calls together, waits for 2 answers, and fails once that's out of reach. |
| `deadline 400ms CALL` | Fails at 400 ms, unless the call has ended by then. |
| `backup 20ms CALL` | Sends a duplicate at 20 ms, unless the call has been answered or has failed by then. The first answer wins, and it fails only if both do. |
| `backup auto CALL` | The same, with a delay for the command to choose. All of a plan's `auto` backups share one. |
| `retry 2 CALL` | Tries again after an error or a timeout, at most twice, so it makes up to three tries. It ends at the first answer, or fails when the last try does. The number is from 1 to 20. |
| `retry 2 after 10ms CALL` | The same, but waits 10 ms from each failure to the next try. |
| `retry 3 after 10ms doubling CALL` | The same, with waits of 10, 20 and 40 ms. |
| `40 x CALL` | Inside braces, stands for 40 independent copies. |

A deadline inside a retry is for each try, as in `retry 1 deadline 300ms shard`. One outside covers
all tries and waits. One delay may not suit several `auto` backups, and the report says when they
share one. To tune one at a time, give the others a fixed delay or leave them out.

### Cumulative histograms
If each count is of the calls that took that long or less, as in Prometheus, write `cumulative`
after the service's name. This is the same `shard` as above:

    service shard cumulative {
      10ms: 7000, 15ms: 9000, 20ms: 9700, 40ms: 9900, 250ms: 9995, 1s: 10000, +Inf: 10000
    }

Buckets marked `failed` are a second series, with their own times. A series can't give a time twice,
or have a count that falls. Only a cumulative series may have a `+Inf`, which has to equal the count
of its last time, or the slowest calls would have no time. If you know that no call takes over 30 s,
change `1s: 96, +Inf: 100` to `1s: 96, 30s: 100, +Inf: 100`.

If you forget the word `cumulative`, the report is wrong. So you get a warning for each ordinary
service whose answers have three or more different times, with counts that never fall and that end
higher than they start. That's only a guess, and it can be wrong both ways.

## Options
The plan is a file, or `-` for standard input.

| Option | What it does |
|-|-|
| `--allowance 5%` | Limits the advice's extra traffic, including that of retries and fixed backups. The default is 5%. |
| `--percentile 99.9` | Sets the percentile that backups should bring down. The default is 99. |
| `--step 10` | Tries only multiples of 10 ms, which is quicker. The default is every millisecond. |
| `--distribution` | Also lists the odds of each time at which the request can end, with the recommended backup if there is one. |
| `--json` | Prints JSON, with exact fractions such as `"99/100"`. Its `advice` is `send_after`, `no_backup`, `over_allowance`, or `not_asked` if the plan has no `auto` backup. |

**The first two are percentages, with or without the `%`.** So `--percentile 0.99` means p0.99 and
not p99, and `--allowance 0.05` means 0.05% and not 5%.

**`--allowance` has no effect on a plan with no `auto` backup.** The report shows that plan's extra
traffic, but doesn't say whether it's too much.

The best choice within the allowance has the lowest percentile, and then the lowest failure odds.
Next, only if the percentile is `never`, it has the lowest percentile of answered. Any tie after
that goes to no backup, then to the least traffic, and then to the shortest wait.

The exit code is 0 with any report, 1 for a plan that has a mistake or is too large, 2 for a bad
option or an unreadable file, and 3 if output was lost. If memory runs out, it's 102, unless the
system kills the program first.

## Limits and speed
The odds are always exact, so a plan that's too large is refused, and never rounded.
- The request, and each part of it, can end at no more than 1,000,000 different times. A deadline of
  1,000 s or less on the request is always enough to keep within that.
- A request can make about 700,000 calls if each service has 10,000 samples, and fewer if they have
  more. That counts every copy, backup and try.
- Calls nest at most 1,000 deep, and times add up to at most 2^56 ms.

A plan of a few dozen calls usually takes seconds or less, but these can take minutes:
- An `auto` backup inside another backup makes the search try every millisecond up to the slowest
  bucket or the deadline. With a retry's doubling waits, the last delay can be hours away.
- An `auto` backup inside a retry is slow to tune if its service can take many seconds.
- Sequences of many dozens of calls are slow, above all when they're tuned.
- Very wide groups are slow. Time grows with the square of the copies in a `parallel`, and with the
  cube for a majority quorum or for calls that are listed one by one.

A shorter deadline helps with the first three, and a larger `--step` helps with any search. A short
deadline also saves memory, which can run out even within the limits if a plan has many end times
and many calls, or can send calls at far more times than it can end.

## What's proved, and what's tested
The proofs start once the plan and the options have been read, and end before the results are laid
out and printed. They're about the formulas in src/odds.stet, which say what each kind of call does.

These things are proved for every run that gets as far as a report:
- The odds of all answers and failures add up to exactly one.
- A service's odds are those of its histogram's buckets. Turning cumulative counts into buckets
  loses no call and adds none, and is refused just for a repeated time, a count that falls, or calls
  that only `+Inf` counts.
- At every millisecond, the odds of an answer and of a failure, and the expected first, backup and
  retry calls, are what the formulas give, both with the recommended backup and without it.
- A deadline keeps the answers that come in time and turns all the rest into failures. No call is
  counted from the deadline on.
- A backup of one service's call is counted with exactly the odds that the call hasn't ended at the
  delay, unless the call around it ends first. For a group of calls, those odds are an upper limit.
- A retried call fails with just the odds that all its tries do, unless a deadline ends it first,
  and on average sends no more calls than all its tries would. A retry isn't counted until the try
  before it can have failed and the wait has passed, and each of its calls is counted once, never as
  a first call.
- A percentile is the earliest time by which that share of all requests has been answered. A
  percentile of answered is the same, for the requests that get an answer.
- The recommended choice is within your allowance, and is the best of those that are, by the rule
  under Options. The choices are no backup and every multiple of `--step`, even those that the
  search skips. There's no recommendation only if no choice fits, or the plan has no `auto` backup.
- If the plan fits the allowance without its `auto` backups, the advice never raises your
  percentile. No choice within the allowance has both as low a percentile and lower failure odds.
  One with a higher percentile may fail less often, and that can be sending no backup.

These things are only tested:
- The formulas describe real runs. On thousands of small random plans, the program is compared with
  a model that plays out every combination of delays, and two large plans are checked in Python.
- Plans and options are read correctly, and a cumulative histogram gives the same reports as its
  calls written bucket by bucket. The right services get a warning that they look cumulative.
- A plan that's too large or has a mistake is refused, and any other gets a report and not a crash.
- The reports show the right figure in each place, rounding never hides a rare failure, and the
  sentences of advice are true.
- About twenty plans with long tails each get their report within ten seconds. Nothing is proved
  about time or memory.

Every run also checks that no odds or numbers of calls are negative, and that the request sends a
first call. NOTES.md has the finer rules, and AGENTS.md has a map of the code.
