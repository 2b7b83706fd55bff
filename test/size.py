#!/usr/bin/env python3
"""Tunes a page of forty different services, and checks the result with Python's own fractions."""
import time
from fractions import Fraction
from itertools import accumulate
from math import prod

import program

BUCKETS = 1000
DEADLINE = 600


def histogram(median):
    """Returns the counts at 0, 1, 2 … ms of about a hundred million calls, with a long tail."""
    slower = [1 / (1 + (ms / median) ** 2.5) for ms in range(BUCKETS + 1)]
    return [0] + [1 + int((slower[ms] - slower[ms + 1]) * 1e8) for ms in range(BUCKETS)]


histograms = [histogram(10 + n) for n in range(40)]
reached = [list(accumulate(counts)) for counts in histograms]


def slower_than(running, ms):
    return 1 - Fraction(running[max(ms, 0)], running[-1])


def answered_by(ms, delay):
    return prod(1 - slower_than(one, ms) * slower_than(one, ms - delay) for one in reached)


def extra_traffic(delay):
    return sum(slower_than(one, delay) for one in reached) / 40


plan = ""
for n, counts in enumerate(histograms):
    buckets = ", ".join(f"{ms}ms: {count}" for ms, count in enumerate(counts) if ms > 0)
    plan += f"service s{n} {{ {buckets} }}\n"
calls = " ".join(f"backup auto s{n}" for n in range(40))
plan += f"request deadline {DEADLINE}ms parallel {{ {calls} }}\n"

start = time.monotonic()
report = program.json_report(plan, "--distribution")
print(f"40 services of {BUCKETS} buckets took {time.monotonic() - start:.1f} s")

delay, tuned = report["delay_ms"], report["with_backup"]
p99 = tuned["percentiles_ms"]["99"]
assert sum(Fraction(one["answered"]) + Fraction(one["failed"]) for one in tuned["outcomes"]) == 1
assert Fraction(tuned["failed"]) == 1 - answered_by(DEADLINE, delay)
assert answered_by(p99 - 1, delay) < Fraction(99, 100) <= answered_by(p99, delay)
assert Fraction(tuned["extra_traffic"]) == extra_traffic(delay)
assert extra_traffic(delay) <= Fraction(5, 100) < extra_traffic(delay - 1)
