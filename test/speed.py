#!/usr/bin/env python3
"""Runs small plans with long tails, each of which has to get its report within ten seconds."""
import json
import random
from fractions import Fraction

import program

SECONDS = 10

DB = """service db cumulative {
  1ms: 500, 2ms: 2100, 4ms: 5500, 8ms: 8400, 16ms: 9570, 32ms: 9880, 64ms: 9970, 128ms: 9991,
  256ms: 9995, 512ms: 9996, 1024ms: 9997, 2048ms: 9998, 4096ms: 9999, 8192ms: 10000
}
"""
API = """service api cumulative {
  5ms: 1204, 10ms: 3892, 25ms: 7021, 50ms: 8610, 100ms: 9305, 250ms: 9700, 500ms: 9900,
  1s: 9970, 2500ms: 9990, 5s: 9998, 10s: 10000
}
"""
FINE_DB = """service db cumulative {
  1ms: 500, 2ms: 2100, 3ms: 4000, 4ms: 5500, 5ms: 6600, 6ms: 7400, 8ms: 8400, 10ms: 8950,
  13ms: 9350, 16ms: 9570, 20ms: 9730, 25ms: 9830, 30ms: 9880, 40ms: 9930, 50ms: 9955,
  65ms: 9970, 80ms: 9980, 100ms: 9987, 130ms: 9991, 160ms: 9994, 200ms: 9996, 250ms: 9997,
  500ms: 9999, 1s: 10000
}
"""
MODEL = """service model cumulative {
  1s: 100, 2s: 600, 3s: 1500, 4s: 2600, 5s: 3700, 6s: 4700, 8s: 6200, 10s: 7200, 15s: 8500,
  20s: 9100, 25s: 9400, 30s: 9600, 45s: 9820, 60s: 9890, 90s: 9950, 120s: 10000
}
"""


def report(services, request, *options):
    """The limit is on processor time, since other scripts share the cores. Only tuning uses all four."""
    limit = SECONDS * (4 if "auto" in request else 1)
    return program.output(f"{services}request {request}\n", *options, processor_seconds=limit)


assert report(DB, "sequence { sequence { 10 x db }, sequence { 10 x db } }") == """\
                     as planned
p50                      147 ms
p90                      221 ms
p99                      586 ms
p99.9                   8332 ms
p99.99                  8440 ms
answered                   100%
failed or timed out          0%
first calls              20.000
backup calls              0.000
extra traffic                0%
"""

assert report(DB + API, "sequence { 10 x sequence { db, api, db } }") == """\
                     as planned
p50                      591 ms
p90                     1384 ms
p99                     5410 ms
p99.9                  10568 ms
p99.99                 11971 ms
answered                   100%
failed or timed out          0%
first calls              30.000
backup calls              0.000
extra traffic                0%
"""

assert report(DB + API, "retry 1 sequence { 8 x db, deadline 1s api }") == """\
                     as planned
p50                       85 ms
p90                      184 ms
p99                     1053 ms
p99.9                   4208 ms
p99.99                  8354 ms
answered             99.999100%
failed or timed out   0.000900%
first calls               9.000
backup calls              0.000
retry calls               0.027
extra traffic            0.300%
"""


def grouped(rng, steps):
    """Puts the steps in a random tree of groups, some inside a call that changes nothing."""
    if len(steps) == 1:
        return steps[0]
    cut = rng.randint(max(len(steps) // 3, 1), len(steps) * 2 // 3)
    group = f"sequence {{ {grouped(rng, steps[:cut])}, {grouped(rng, steps[cut:])} }}"
    return rng.choice(["{}", "{}", "deadline 900s {}", "parallel {{ {} }}"]).format(group)


# However a sequence's steps are grouped, it's the same request, and it's quick. So is retrying it.
rng = random.Random(1)
for _ in range(4):
    steps = rng.choices(["db", "db", "api", "deadline 1s api"], k=rng.randint(16, 22))
    flat = report(DB + API, f"sequence {{ {', '.join(steps)} }}", "--json")
    assert report(DB + API, grouped(rng, steps), "--json") == flat, steps

for retries in ["1", "2", "2 after 100ms", "3 after 1s doubling"]:
    steps = rng.sample(8 * ["db"] + ["deadline 1s api"], k=9)
    request = f"retry {retries} {grouped(rng, steps)}"
    failed = json.loads(report(DB + API, request, "--json"))["baseline"]["failed"]
    assert Fraction(failed) == Fraction(30, 10_000) ** (1 + int(retries[0])), request

TUNED = """\
                     no auto backup  backup after 15000 ms
p50                         8015 ms                8015 ms
p90                        20033 ms               20015 ms
p99                        90014 ms               30024 ms
p99.9                     120031 ms               45033 ms
p99.99                    120074 ms               90017 ms
answered                       100%                   100%
failed or timed out              0%                     0%
first calls                   5.000                  5.000
backup calls                  0.000                  0.150
extra traffic                    0%                  3.00%

Send the backup after 15000 ms. Within 5% extra traffic, no delay does more for p99.
"""
assert report(FINE_DB + MODEL, "sequence { db, backup auto model, db, db, db }") == TUNED
assert report(FINE_DB + MODEL, "sequence { 4 x db, backup auto model }") == TUNED

# Tuning a few calls is quick wherever the slow one is, and whatever is around it. That includes
# the searches in which no delay fits, or thousands tie. The best of every millisecond has to be
# within the allowance, and at least as good as the best of every second.
FLAKY = MODEL.replace("model", "flaky").replace("}", "50ms: 20 failed, 30s: 50 failed }")
SLOW_STEPS = [
    "backup auto {}",
    "backup auto deadline 100s {}",
    "backup auto sequence {{ db, {} }}",
    "deadline 70s backup auto {}",
    "parallel {{ db, 2 x backup auto {} }}",
    "quorum 2 {{ 3 x backup auto {} }}",
    "retry 1 deadline 50s backup auto {}",
]


def advised(request, percentile, *options):
    found = json.loads(report(FINE_DB + MODEL + FLAKY, request, "--json", "--percentile", percentile, *options))
    if found["advice"] == "over_allowance":
        return None
    figures = found.get("with_backup", found["baseline"])
    return figures["percentiles_ms"][percentile] or float("inf"), Fraction(figures["failed"]), figures


for slow_step in SLOW_STEPS:
    steps = rng.sample(["db", "db", slow_step.format(rng.choice(["model", "flaky"]))], k=3)
    request = rng.choice(["{}", "deadline 110s {}"]).format(f"sequence {{ {', '.join(steps)} }}")
    percentile, allowance = rng.choice(["90", "99", "99.9"]), rng.choice(["0.1", "2", "5", "10"])
    fine = advised(request, percentile, "--allowance", allowance)
    coarse = advised(request, percentile, "--allowance", allowance, "--step", "1000")
    assert coarse is None or fine[:2] <= coarse[:2], request
    assert fine is None or Fraction(fine[2]["extra_traffic"]) * 100 <= Fraction(allowance), request
