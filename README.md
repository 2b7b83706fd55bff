# Slowest of Many Calls

One page may wait on forty services, which makes rare delays common. This command takes
response-time histograms and a tree of calls, and works out the request's exact distribution,
assuming independent delays. It reports percentiles, failure odds and extra traffic, and picks the
backup delay that helps most within a traffic allowance.

Build it with `stet build`, which writes tmp/main. Here is examples/search.plan:

    # A search page. Each bucket is a response time and the number of calls that took that long.
    service auth    { 2ms: 9000, 5ms: 950, 30ms: 49, 200ms: 1 }
    service shard   { 10ms: 7000, 15ms: 2000, 20ms: 700, 40ms: 200, 250ms: 95, 1s: 5 }
    service profile { 4ms: 900, 12ms: 90, 300ms: 8, 3ms: 2 failed }
    service render  { 8ms: 95, 20ms: 5 }

    request deadline 400ms sequence {
      auth
      parallel {
        40 x backup auto shard
        quorum 2 { 3 x profile }
      }
      render
    }

And its report:

    $ tmp/main examples/search.plan --allowance 5%
                         no auto backup  backup after 20 ms
    p50                           50 ms               40 ms
    p90                          260 ms               50 ms
    p99                           never               70 ms
    p99.9                         never              263 ms
    p99.99                        never              310 ms
    answered                     98.02%           99.99776%
    failed or timed out           1.98%            0.00224%
    first calls                  44.980              45.000
    backup calls                  0.000               1.200
    extra traffic                    0%               2.67%

    Send the backup after 20 ms. Within 5% extra traffic, no delay does more for p99.

Percentiles are of all requests, and a failed one is never answered. So with 1.98% failures, p99 is
`never`. When it's `never` in the last column, the table also has a row `p99 of answered`. That's the
earliest time by which 99% of the requests that ever get an answer have theirs, or `never` if none
does. In the JSON, it's `answered_percentiles_ms`. With `--percentile`, that one takes p99's place.

First calls and backup calls are the expected numbers in one request, as are retry calls if the plan
has a retry. Extra traffic is backup and retry calls over first calls, across all services together,
and that's what the allowance limits. So one service among forty may see its traffic doubled, as
2.5%. The later calls of a request that a backup or a retry rescues are first calls, so all calls
together can rise by more than the allowance.

The traffic assumes that calls are canceled once nobody needs them. A client that goes on sending
after a deadline, a quorum or a backup's answer has the same response times, but can have far more
traffic than is reported.

## Plans
A plan declares its services, and then one request. Commas are optional, and `#` starts a comment.

A bucket is a time and a count, with `failed` after it if those calls ended in an error or a timeout.
Counts aren't cumulative unless the service says so, and all of a bucket's calls take exactly its
time, so give its upper edge to be cautious. Times are whole numbers of `ms` or `s`. Only a backup's
delay and a retry's wait can be zero.

| A call | What it does |
|-|-|
| `NAME` | Calls a service. Each mention is independent of the others. |
| `sequence { … }` | Runs calls one after another, and fails at the first failure. |
| `parallel { … }` | Starts calls together, waits for them all, and fails at the first failure. |
| `quorum 2 { … }` | Starts calls together, waits for 2 answers, and fails once that's out of reach. |
| `deadline 400ms CALL` | Fails at 400 ms, unless the call has ended by then. |
| `backup 20ms CALL` | Sends a duplicate at 20 ms, unless the call has been answered or has failed by then. The first answer wins, and it fails only if both do. |
| `backup auto CALL` | The same, with a delay for the command to choose. All of a plan's `auto` backups share one. |
| `retry 2 CALL` | Tries again after an error or a timeout, at most twice, so it makes up to three tries. It ends at the first answer, or fails when the last try does. The number is from 1 to 20. |
| `retry 2 after 10ms CALL` | The same, but waits 10 ms from each failure to the next try. |
| `retry 3 after 10ms doubling CALL` | The same, with waits of 10, 20 and 40 ms. |
| `40 x CALL` | Inside braces, stands for 40 independent copies. |

One delay may not suit several `auto` backups, so a second one can turn good advice into none. If
`backup auto` is written more than once, the text report says so, directly after its advice:

    The plan's 2 auto backups share one delay. Tuning one at a time may do better.

That counts how many are written, so `3 x backup auto a` is one. To tune one at a time, give the
others a fixed delay or leave them out.

## Cumulative histograms
If each count is of the calls that took that long or less, as in Prometheus, write `cumulative` after
the service's name. Anywhere else it's an ordinary name, and a plan may have services of both kinds.
This is the same `shard` as above:

    service shard cumulative {
      10ms: 7000, 15ms: 9000, 20ms: 9700, 40ms: 9900, 250ms: 9995, 1s: 10000, +Inf: 10000
    }

- A bucket holds its count less that of the time before it, so equal counts leave it empty. Buckets
  may come in any order.
- Those marked `failed` are a second series, apart from the answered ones, and may have other times.
- Within a series, it's a mistake to give a time twice, or a count that's lower than that of an
  earlier time.
- A series may have a `+Inf` entry, which adds no bucket. It's a mistake in an ordinary service.
- **`+Inf` has to equal the count of its series' last time.** If it's higher, the slowest calls have
  no time, and the plan is refused, since leaving them out would make the report look better than
  the truth. Give them one: `1s: 96, +Inf: 100` becomes `1s: 96, 30s: 100, +Inf: 100`, if you know
  that no call takes over 30 s.

If you forget the word, the counts are read as ordinary buckets, and the report is wrong. So with any
report, text or JSON, standard error has one warning for each ordinary service that looks cumulative,
in the order declared. A service looks cumulative if its answered buckets have three or more
different times, the counts never fall from one time to the next, and the last is above the first.
Buckets at the same time are added first, empty ones count, and `failed` ones play no part.

**That's a guess, and it can be wrong both ways.** Ordinary counts that really do rise get the
warning, and running totals with only two times, or that are all equal, don't. A warning never
changes the report or the exit code.

## Retries
A retry runs all of its call again from the start, independently of the earlier tries. **Real
failures often come together,** as when a service is down or overloaded, so retries may help less
than is reported.

- A deadline inside a retry is for each try, as in `retry 1 deadline 300ms shard`. One outside covers
  all tries and waits, and fails at its own time, even if no further try could have been sent by then.
- A call that's waiting to retry hasn't ended. So a sequence, a `parallel` or a quorum doesn't yet
  count it as failed, and a backup around it is still sent. A retry that nobody needs isn't sent.
- Every call that a duplicate makes is a backup call. Any other call made by a second or later try is
  a retry call. Just when the plan has a retry, the table has a row `retry calls`, and the JSON has
  `retry_calls`.
- Retries use up the allowance too. A backup can prevent retries, so a delay may fit the allowance
  when sending no backup doesn't.

## Options
The plan is a file, or `-` for standard input.

| Option | Meaning |
|-|-|
| `--allowance 5%` | The most extra traffic, including that of retries and fixed backups. The default is 5%. |
| `--percentile 99.9` | The percentile that backups should bring down. The default is 99. |
| `--step 10` | Tries only multiples of 10 ms, which is quicker. The default is every millisecond. |
| `--distribution` | Also lists the odds of each time at which the request can end, with the recommended backup if there is one. |
| `--json` | Prints JSON, with exact fractions such as `"99/100"`. Its `advice` is `send_after`, `no_backup`, `over_allowance`, or `not_asked` if the plan has no `auto` backup. |

The best choice within the allowance has the lowest percentile, and then the lowest failure odds.
Next, only if the percentile is `never`, it has the lowest percentile of answered. Any tie after that
goes to no backup, then to the least traffic, and then to the shortest wait. The odds are always
exact, however long they take to work out.

The exit code is 0 with any report, 1 for a plan that has a mistake or is too large, 2 for a bad
option or an unreadable file, and 3 if output was lost. If memory runs out, it's 102 with a stack
trace, unless the system kills the program first.

On four cores, tuning forty different services in parallel, between two more in sequence, took under
a second with 30 buckets each and 10 s with 1,000. Tuning five calls in a row, of which one takes up
to 120 s, took under 2 s, since the search rules out whole ranges of delays at once.

Grouping a sequence's steps costs little. With a 14-bucket `db` that can take 8 s, twenty calls took
under a second, in a row or in two groups, and so did `retry 2 sequence { 8 x db, deadline 1s api }`.
Ten rounds of `sequence { db, api, db }` took 2 s.

These are still slow. A shorter deadline helps with them all, and a larger `--step` with any search.
- **An `auto` backup inside another backup.** The search then tries every millisecond up to the
  slowest bucket or the deadline. Forty services with 12 buckets and 30 s timeouts took 10 s, and a
  sequence with a 120 s service can take minutes. In such a plan, a retry's doubling waits can put
  the last delay hours away.
- **Tuning with retries,** which add end times and lengthen the odds. Five calls with an `auto` backup
  of the 120 s service inside a retry mostly took under 5 s, but some took over 20 s. Forty shards
  with 20 retries each took 2 s.
- **Long sequences,** above all when they're tuned, since a search works the request out dozens of
  times. Twenty rounds of `sequence { db, api, db }` took 12 s and 800 MB. Forty backed-up calls in a
  row, with 30 buckets each and a 3 s deadline, have taken from 4 to 45 s.

Time grows with the square of a `parallel` fan-out: 50,000 copies of a small histogram took 2 s, and
150,000 took 17 s. It grows with the cube for a majority quorum, where 4,000 copies took 15 s, and
for calls that are listed one by one, where 2,000 took 5 s. A request with too many calls is refused,
counting every try, and NOTES.md has that limit.

A plan is also refused if the request, or a part of it, can end at more than 1,000,000 different
times, with no `auto` backup or with a delay that the search can't rule out. Times after an
enclosing deadline don't count, so a request under a deadline of 1,000 s or less is never refused
for this. The times are counted before any odds are worked out, which usually takes under a second.
It can take many minutes if one step of a sequence has 100,000 copies or more.

A plan within the limits can still run out of memory, if it has many end times and very long odds,
or if its calls can be sent at far more times than it can end. A short deadline prevents both.

## What's proved, and what's tested
The proofs start once the counts, the calls and the options have been read, and end before the
results are laid out and printed. They're about the formulas in src/odds.stet, which say what each
kind of call does. Those assume that calls are independent, and are canceled once nobody needs them.

Proved, for every run that gets as far as a report:
- The odds of all answers and failures add up to exactly one.
- A service's odds are those of its histogram's buckets.
- Turning cumulative counts into buckets loses no call and adds none. The buckets are only at the
  times that were given, and add up to each count again, for answers and failures apart, `+Inf`
  included.
- Cumulative counts can be turned into buckets unless a series repeats a time or `+Inf`, has a count
  that falls, or has calls that only `+Inf` counts. Those are always refused.
- At every millisecond, the odds of an answer and of a failure, and the expected first, backup and
  retry calls, are what the formulas give for the whole request. That holds both with the recommended
  backup and without it.
- A deadline keeps the odds of an answer in time, and turns all the rest into failures. No call is
  counted from the deadline on.
- A backup of one service's call is counted with exactly the odds that the call hasn't ended at the
  delay, unless the call around it ends first. For a group of calls, those odds are an upper limit on
  the share that's duplicated.
- A retried call fails with just the odds that all its tries do, unless a deadline ends it first. On
  average, it sends no more calls than all the tries that the plan allows would.
- A retry isn't counted until the try before it can have failed and the wait has passed. Each of its
  calls is counted once, and never as a first call.
- A percentile is the earliest time by which that share of all requests, including those that fail,
  has been answered. A percentile of answered is the same, for the requests that get an answer.
- The recommended choice is within your allowance, counting retries. Of the choices that are, it's
  the best for your percentile, by the rule under Options, ties included. The choices are no backup
  and every multiple of `--step`, even those that the search skips.
- The command makes no recommendation only if no choice fits, or the plan has no `auto` backup.
- No choice within the allowance has both as low a percentile and lower failure odds. One with a
  higher percentile may fail less often, and that can be sending no backup.

Only tested:
- That the formulas describe real runs, including that a retry stops once a quorum or a backup has
  no need of it. On thousands of small random plans, the program is compared with a model that plays
  out every combination of delays. Two plans of forty services, one with 20 retries, are compared
  with calculations in Python.
- Reading plans and options, including giving each call its own service's histogram.
- Refusing a plan that's too large, or a service with no samples. The count of end times is compared
  with the model's on thousands of small plans, and tried on both sides of 1,000,000.
- That a cumulative histogram gives the same reports as its calls written bucket by bucket. That's
  compared on 300 random plans, and on a histogram of 1,000,000 times.
- Which services get a warning that they look cumulative, on 700 random plans.
- That a valid plan gets a report, and not a refusal or a crash, and that times past a deadline aren't
  worked out.
- That grouped sequences, retried ones and short tuned ones get their reports within ten seconds, on
  about twenty plans. Nothing is proved about how long a report takes.
- That the reports show the right figure in each place, and round it so that a rare failure is never
  hidden. On 600 random plans, every figure in the JSON is compared with the model's, including
  whether the percentile of answered and the retry calls are shown. What the sentence of advice
  says is checked against the model too, and the line on shared delays against the plan's text.

Checked on every run: no odds or numbers of calls are negative, and the request sends a first call.
