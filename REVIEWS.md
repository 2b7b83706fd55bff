# Reviews

## 2027-01-09, at 1a65ca6
One bug was found, and it's about speed. No wrong figure, wrong advice or panic was seen.

### Bug: tuning five calls takes over three minutes, if one service answers in seconds
With no options, on four cores:

    service db cumulative {
      1ms: 500, 2ms: 2100, 3ms: 4000, 4ms: 5500, 5ms: 6600, 6ms: 7400, 8ms: 8400, 10ms: 8950,
      13ms: 9350, 16ms: 9570, 20ms: 9730, 25ms: 9830, 30ms: 9880, 40ms: 9930, 50ms: 9955,
      65ms: 9970, 80ms: 9980, 100ms: 9987, 130ms: 9991, 160ms: 9994, 200ms: 9996, 250ms: 9997,
      500ms: 9999, 1s: 10000
    }
    service model cumulative {
      1s: 100, 2s: 600, 3s: 1500, 4s: 2600, 5s: 3700, 6s: 4700, 8s: 6200, 10s: 7200, 15s: 8500,
      20s: 9100, 25s: 9400, 30s: 9600, 45s: 9820, 60s: 9890, 90s: 9950, 120s: 10000
    }
    request sequence { db, backup auto model, db, db, db }

- **The right answer** is "Send the backup after 15000 ms", within seconds. The plan is small and
  ordinary, and it's none of the cases in which README.md warns of a long search: a delay fits the
  allowance, it lowers p99 from 90 s to 30 s, there's no retry or outer backup, and no service has
  over 24 buckets. With `--step 1000`, the program gives that same delay in 0.5 s.
- **What it did:** it gave that answer after 202 s (567 s of processor time), and printed nothing
  until then. With `sequence { db, db, backup auto model, db }` it took 62 s.

### For the owner to decide
README.md or NOTES.md allows each of these, but they could hurt a user. All were tried.
1. **Forgetting `cumulative` still gives a wrong report with no warning,** unless there's a `+Inf`.
   `service a { 10ms: 7000, 15ms: 9000, 1s: 10000 }` has a p90 of 1000 ms, where 15 ms was meant.
2. **A real export is refused if any call outlasted its top bucket,** as in `1s: 96, +Inf: 100`. The
   ticket says to accept `+Inf`. This is the open question in NOTES.md, and refusing is the safer way.
3. **The allowance doesn't protect any one service.** With `a { 10ms: 90, 100ms: 10 }`, `b { 1ms: 1 }`
   and `parallel { backup auto a, 39 x b }`, the advice is a backup after 0 ms, at "2.50%" extra
   traffic. That doubles the load on `a`.
4. **`--allowance` is ignored if the plan has no `auto` backup.** `backup 0ms a` with `--allowance 1`
   shows 100% extra traffic, and says nothing of the allowance.
5. **The advice can raise the failure odds,** and its sentence doesn't say so. With
   `a { 5ms: 95, 15ms: 1, 50ms: 5, 5ms: 2 failed }`, `backup 15ms sequence { backup auto a, a }` and
   `--allowance 50 --percentile 90`, they go from 3.74% to 3.84%.
6. **Traffic assumes that the client cancels.** With `a { 10ms: 90, 100ms: 10 failed }`,
   `deadline 50ms retry 3 a` shows 0%. A client that goes on retrying would send 11.1% more.
7. **Long sequences are costly.** With the example's `shard`, `sequence { 500 x shard }` took 64 s and
   1 GB. `sequence { backup auto shard, 40 x shard }` took 35 s, but under 5 s with the forty first, or
   inside a `sequence` of their own. Even `deadline 1s sequence { 10000 x shard }` took 8 s.
8. **A plan within the limits can fill the memory.** A contrived sequence with 524,288 end times,
   whose last step was 10,000 calls in parallel, reached 4 GB in 6 s, and was stopped by hand.

### What was tried
- About 160,000 small random plans, against a new model in Python that plays out every run and every
  delay. They mixed all the kinds of call, both kinds of histogram, empty buckets, ties and options.
  The advice and the JSON's figures all matched.
- Odd text: services named `cumulative`, `auto`, `failed` and `x`, counts such as `7,000` and `1e3`,
  CRLF, a byte order mark, and badly written options.
- The limits on nesting, copies and time, and fan-outs of up to 50,000 calls.
- The example cut short at every byte, given twice, read through a link and a pipe, and its report
  piped back in. Also a folder, a missing file and a full disk.

## 2027-01-09, a second review, at 9040f6b
One new bug was found, and it's about speed too. No wrong figure, wrong advice or panic was seen.
The code hasn't changed since the review above, so its bug and its gaps still stand.

### Bug: twenty calls in a row take minutes, if they're written as two groups
With no options:

    service db cumulative {
      1ms: 500, 2ms: 2100, 4ms: 5500, 8ms: 8400, 16ms: 9570, 32ms: 9880, 64ms: 9970, 128ms: 9991,
      256ms: 9995, 512ms: 9996, 1024ms: 9997, 2048ms: 9998, 4096ms: 9999, 8192ms: 10000
    }
    request sequence { sequence { 10 x db }, sequence { 10 x db } }

- **The right answer** is a p99 of 586 ms, within seconds. `sequence { 20 x db }` is the same
  request, and takes 0.8 s. Unlike the bug above, this has no backup and no search, so `--step` is no
  help. README.md warns of long sequences, but not that grouping the steps of a short one can make
  it 200 times slower.
- **What it did:** it gave the right answer after 159 s, and printed nothing until then. Its
  `--json --distribution` output was the same as the ungrouped plan's, byte for byte.
- **A loop is slow too,** and a group is the natural way to write one. Add this service:

      service api cumulative {
        5ms: 1204, 10ms: 3892, 25ms: 7021, 50ms: 8610, 100ms: 9305, 250ms: 9700, 500ms: 9900,
        1s: 9970, 2500ms: 9990, 5s: 9998, 10s: 10000
      }

  Then `sequence { 10 x sequence { db, api, db } }` took 53 s, and its thirty calls written out in
  one sequence took 3 s. With twenty rounds, it was 304 s against 17 s.

### For the owner to decide
README.md or NOTES.md allows each of these, but they could hurt a user. All were tried.

9. **A bucket's upper edge isn't cautious for failures,** though README.md says to give it "to be
   cautious". With `a { 10ms: 96, 1s: 4 failed }` and `backup auto a`, the advice is a backup after
   10 ms, which cuts failures from 4% to 0.16%. If those errors really come at 2 ms, that backup is
   never sent, and failures stay at 4%. It can hide traffic too. `deadline 100ms retry 3 a` shows 0%
   with `a { 10ms: 50, 100ms: 50 failed }`, and 87.5% if the errors really come at 20 ms.
10. **The advice can raise all traffic by far more than the allowance,** since a rescued request's
    later calls are first calls. With `a { 10ms: 80, 1s: 20 }`, `b { 1ms: 1 }` and
    `sequence { backup auto deadline 100ms a, parallel { 40 x b } }`, it shows "2.54%" within 5%.
    The calls in a request go from 33 to 40.4, which is 22% more.
11. **A second `auto` backup can turn good advice into none,** since they share one delay, and the
    report doesn't say so. With `a { 5ms: 96, 200ms: 4 }` and `b { 500ms: 999, 600ms: 1 }`,
    `sequence { backup auto a, b }` lowers p99 from 700 ms to 510 ms, at 2% extra traffic. With
    `backup auto b` there as well, it says "Send no auto backup", as "no delay lowers p99".
12. **`--percentile 0.99`, as Prometheus writes p99, means p0.99,** and `--allowance 0.05` means
    0.05%. With `a { 10ms: 96, 500ms: 4 }` and `backup auto a`, either one turns a backup after 10 ms
    into "Send no auto backup". The report does name the value that it used.
13. **Retrying a short sequence can take minutes, with no search.** With the services above,
    `retry 2 sequence { 8 x db, deadline 1s api }` was stopped after 300 s. The longest time that
    README.md gives for retries is 36 s, for forty services.

### What was tried
- The text report, which the first review didn't compare. On about 120,000 random plans with counts
  up to 10^14, every cell of both tables matched the JSON's fractions, rounded in Python by NOTES.md.
- The same plans rewritten in ways that should change nothing: copies written out, members shuffled,
  steps regrouped, counts scaled, and deadlines and backups that never come. The JSON was identical.
- About 410,000 plans with times up to 2^56 ms, steps up to 2^63 - 1, or one word spoiled. Each got
  a report or a refusal, and none crashed or hung. Their figures weren't checked.
- 253 random pages with Prometheus's usual buckets, for time. Sixteen were stopped after 12 s, and
  weren't followed up. All sixteen had an `auto` backup, and fourteen had one inside a retry.
- `--json` and `--distribution` on fan-outs of up to 50,000 calls and outputs of up to 95 MB. They
  added two seconds at most.
- The line and column of cumulative mistakes after tabs, CRLF and a byte order mark. Repeated
  options, odd file names, UTF-16, a plan that arrives in pieces, and closed input and output.
