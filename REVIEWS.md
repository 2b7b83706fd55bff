# Reviews

## 2027-01-09, at 1a65ca6
One bug was found, and it's about speed. No wrong figure, wrong advice or panic was seen.

### Bug: tuning five calls takes over three minutes, if one service answers in seconds
With no options, on four cores:

    service db cumulative {
      1ms: 500, 2ms: 2100, 3ms: 4000, 4ms: 5500, 5ms: 6600, 6ms: 7400, 8ms: 8400, 10ms: 8950,
      13ms: 9350, 16ms: 9570, 20ms: 9730, 25ms: 9830, 30ms: 9880, 40ms: 9930, 50ms: 9955,
      65ms: 9970, 80ms: 9980, 100ms: 9987, 130ms: 9991, 160ms: 9994, 200ms: 9996, 250ms: 9997,
      500ms: 9999, 1s: 10000
    }
    service model cumulative {
      1s: 100, 2s: 600, 3s: 1500, 4s: 2600, 5s: 3700, 6s: 4700, 8s: 6200, 10s: 7200, 15s: 8500,
      20s: 9100, 25s: 9400, 30s: 9600, 45s: 9820, 60s: 9890, 90s: 9950, 120s: 10000
    }
    request sequence { db, backup auto model, db, db, db }

- **The right answer** is "Send the backup after 15000 ms", within seconds. The plan is small and
  ordinary, and it's none of the cases in which README.md warns of a long search: a delay fits the
  allowance, it lowers p99 from 90 s to 30 s, there's no retry or outer backup, and no service has
  over 24 buckets. With `--step 1000`, the program gives that same delay in 0.5 s.
- **What it did:** it gave that answer after 202 s (567 s of processor time), and printed nothing
  until then. With `sequence { db, db, backup auto model, db }` it took 62 s.

### For the owner to decide
README.md or NOTES.md allows each of these, but they could hurt a user. All were tried.
1. **Forgetting `cumulative` still gives a wrong report with no warning,** unless there's a `+Inf`.
   `service a { 10ms: 7000, 15ms: 9000, 1s: 10000 }` has a p90 of 1000 ms, where 15 ms was meant.
2. **A real export is refused if any call outlasted its top bucket,** as in `1s: 96, +Inf: 100`. The
   ticket says to accept `+Inf`. This is the open question in NOTES.md, and refusing is the safer way.
3. **The allowance doesn't protect any one service.** With `a { 10ms: 90, 100ms: 10 }`, `b { 1ms: 1 }`
   and `parallel { backup auto a, 39 x b }`, the advice is a backup after 0 ms, at "2.50%" extra
   traffic. That doubles the load on `a`.
4. **`--allowance` is ignored if the plan has no `auto` backup.** `backup 0ms a` with `--allowance 1`
   shows 100% extra traffic, and says nothing of the allowance.
5. **The advice can raise the failure odds,** and its sentence doesn't say so. With
   `a { 5ms: 95, 15ms: 1, 50ms: 5, 5ms: 2 failed }`, `backup 15ms sequence { backup auto a, a }` and
   `--allowance 50 --percentile 90`, they go from 3.74% to 3.84%.
6. **Traffic assumes that the client cancels.** With `a { 10ms: 90, 100ms: 10 failed }`,
   `deadline 50ms retry 3 a` shows 0%. A client that goes on retrying would send 11.1% more.
7. **Long sequences are costly.** With the example's `shard`, `sequence { 500 x shard }` took 64 s and
   1 GB. `sequence { backup auto shard, 40 x shard }` took 35 s, but under 5 s with the forty first, or
   inside a `sequence` of their own. Even `deadline 1s sequence { 10000 x shard }` took 8 s.
8. **A plan within the limits can fill the memory.** A contrived sequence with 524,288 end times,
   whose last step was 10,000 calls in parallel, reached 4 GB in 6 s, and was stopped by hand.

### What was tried
- About 160,000 small random plans, against a new model in Python that plays out every run and every
  delay. They mixed all the kinds of call, both kinds of histogram, empty buckets, ties and options.
  The advice and the JSON's figures all matched.
- Odd text: services named `cumulative`, `auto`, `failed` and `x`, counts such as `7,000` and `1e3`,
  CRLF, a byte order mark, and badly written options.
- The limits on nesting, copies and time, and fan-outs of up to 50,000 calls.
- The example cut short at every byte, given twice, read through a link and a pipe, and its report
  piped back in. Also a folder, a missing file and a full disk.
