#!/usr/bin/env python3
"""Runs plans that should be cheap, and checks the most memory that the program held."""
import program

MOST_MB = 300
SECONDS = 120

wide = "service a { 10ms: 9000, 20ms: 900, 100ms: 90, 1s: 10 } request parallel { 40000 x a }"
assert program.json_report(wide, seconds=SECONDS)["baseline"]["first_calls"] == "40000/1"
program.expect_peak_below(MOST_MB)

# Nothing past the deadline is worked out, even for an `auto` backup around others.
long = (
    "service a { 1ms: 9000, 7ms: 900, 90ms: 99, 1s: 1 }"
    " request deadline 1s backup auto sequence { 200 x backup auto a }"
)
assert program.json_report(long, "--step", "500", seconds=SECONDS)["advice"] == "no_backup"
program.expect_peak_below(MOST_MB)
