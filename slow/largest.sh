#!/bin/sh
# Runs the widest fan-outs that a plan may have. It takes about ten minutes and 2.5 GB.
# After `stet build`, run it as: PROGRAM=tmp/main slow/largest.sh
set -eu

expect_calls() {
  echo "service a { $2 } request parallel { $1 x a }" | "$PROGRAM" - | grep "^first calls  *$1.000"
}

expect_calls 10000000 '1ms: 1'
expect_calls 714285 '10ms: 9000, 20ms: 900, 100ms: 90, 1s: 10'
