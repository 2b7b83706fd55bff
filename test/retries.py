#!/usr/bin/env python3
"""Gives forty shards the most retries, and checks the result with Python's own fractions."""
import sys
from collections import Counter
from fractions import Fraction

import program

sys.set_int_max_str_digits(0)

SHARDS, RETRIES, WAIT, TIMEOUT = 40, 20, 10, 300
ANSWERS = {10: 6000, 15: 600, 40: 100, 250: 70, 1000: 730}
FAILURES = {3: 2500}

# Follows one shard from try to try. `starts` has the odds that this try is sent at each time.
answered, sent, starts = Counter(), Counter(), {0: Fraction(1)}
for done in range(RETRIES + 1):
    failed = Counter()
    for start, odds in starts.items():
        sent[start] += odds
        for ms, count in [*ANSWERS.items(), *FAILURES.items()]:
            ends = answered if ms in ANSWERS and ms <= TIMEOUT else failed
            ends[start + min(ms, TIMEOUT)] += odds * Fraction(count, 10_000)
    starts = {ms + WAIT * 2**done: odds for ms, odds in failed.items()}


def through(odds_at, ms):
    return sum(odds for at, odds in odds_at.items() if at <= ms)


buckets = [f"{ms}ms: {count}" for ms, count in ANSWERS.items()]
buckets += [f"{ms}ms: {count} failed" for ms, count in FAILURES.items()]
call = f"retry {RETRIES} after {WAIT}ms doubling deadline {TIMEOUT}ms shard"
plan = f"service shard {{ {', '.join(buckets)} }} request parallel {{ {SHARDS} x {call} }}"

figures = program.json_report(plan)["baseline"]
p99 = figures["percentiles_ms"]["99"]
assert through(answered, p99 - 1) ** SHARDS < Fraction(99, 100) <= through(answered, p99) ** SHARDS
assert Fraction(figures["answered"]) == sum(answered.values()) ** SHARDS
assert Fraction(figures["answered"]) + Fraction(figures["failed"]) == 1

# A shard's retry is canceled once any other shard has run out of tries.
needed = [odds * (1 - through(failed, ms)) ** (SHARDS - 1) for ms, odds in sent.items() if ms > 0]
assert Fraction(figures["retry_calls"]) == SHARDS * sum(needed)
assert Fraction(figures["extra_traffic"]) == sum(needed)
