#!/usr/bin/env python3
"""Runs plans that should be cheap, and checks the most memory that the program held."""
import json
import os
import resource
import subprocess

MOST_MB = 300


def run(plan, *options):
    command = [os.environ["PROGRAM"], "-", "--json", *options]
    done = subprocess.run(command, input=plan.encode(), stdout=subprocess.PIPE, check=True, timeout=120)
    peak_mb = resource.getrusage(resource.RUSAGE_CHILDREN).ru_maxrss // 1024
    assert peak_mb <= MOST_MB, f"{peak_mb} MB for: {plan}"
    return json.loads(done.stdout)


wide = run("service a { 10ms: 9000, 20ms: 900, 100ms: 90, 1s: 10 } request parallel { 40000 x a }")
assert wide["baseline"]["first_calls"] == "40000/1"

# Nothing past the deadline is worked out, even for an `auto` backup around others.
long = run(
    "service a { 1ms: 9000, 7ms: 900, 90ms: 99, 1s: 1 }"
    " request deadline 1s backup auto sequence { 200 x backup auto a }",
    "--step",
    "500",
)
assert long["advice"] == "no_backup"
