#!/usr/bin/env python3
"""Reads a shuffled cumulative histogram with the most times that a request may end at."""
import random
import time
from itertools import accumulate

import program

TIMES = 1_000_000

rng = random.Random(1)
counts = [1 + rng.randrange(1000) for _ in range(TIMES)]


def report(kind, entries):
    plan = f"service a {kind} {{ {', '.join(entries)} }} request a"
    start = time.monotonic()
    output = program.output(plan, "--json")
    print(f"{len(entries)} {kind or 'ordinary'} buckets took {time.monotonic() - start:.1f} s")
    return output


ordinary = [f"{ms}ms: {count}" for ms, count in enumerate(counts, 1)]
cumulative = [f"{ms}ms: {count}" for ms, count in enumerate(accumulate(counts), 1)]
cumulative.append(f"+Inf: {sum(counts)}")
rng.shuffle(cumulative)
assert report("cumulative", cumulative) == report("", ordinary)
