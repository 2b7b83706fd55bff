#!/bin/sh
# Runs the built program on a file, a pipe and a full disk, and checks its exit codes.
set -eu

expect_exit() {
  expected=$1
  shift
  code=0
  "$@" > out 2> err || code=$?
  [ "$code" = "$expected" ] || { echo "$*: exit code $code, not $expected: $(cat err)"; exit 1; }
}

expect_text() {
  grep -qF -- "$2" "$1" || { echo "expected '$2' in $1, but got: $(cat "$1")"; exit 1; }
}

echo 'service db { 10ms: 96, 500ms: 4 } request backup auto db' > plan
expect_exit 0 "$PROGRAM" plan
expect_text out 'Send the backup after 10 ms.'
expect_exit 0 sh -c 'cat plan | "$PROGRAM" - --json'
expect_text out '"extra_traffic":"1/25"'

echo 'request db' > bad
expect_exit 1 "$PROGRAM" bad
expect_text err 'bad:1:9: no service named'
expect_exit 2 "$PROGRAM" absent
expect_exit 2 "$PROGRAM" plan --percentile 101
[ ! -c /dev/full ] || expect_exit 3 sh -c '"$PROGRAM" plan > /dev/full'

# A warning that can't be written changes nothing.
echo 'service db { 10ms: 1, 20ms: 2, 30ms: 3 } request db' > rising
expect_exit 0 "$PROGRAM" rising
expect_text err 'warning: the counts of `db`'
mv out warned
expect_exit 0 sh -c '"$PROGRAM" rising 2>&-'
cmp out warned
[ ! -c /dev/full ] || expect_exit 0 sh -c '"$PROGRAM" rising 2> /dev/full'
cmp out warned
expect_exit 0 python3 -c '
import os, subprocess, sys
unread, written = os.pipe()
os.close(unread)
sys.exit(subprocess.call([os.environ["PROGRAM"], "rising"], stderr=written))'
cmp out warned

# The deepest nesting that's allowed fits on the stack, on every core.
awk 'BEGIN {
  print "service db { 100ms: 96, 500ms: 4 } request"
  for (n = 0; n < 998; n++) print "sequence {"
  print "backup auto db"
  for (n = 0; n < 998; n++) print "}"
}' > deep
expect_exit 0 "$PROGRAM" deep
expect_text out 'Send the backup after 100 ms.'

# A huge fan-out is refused at once.
service='service a { 10ms: 9000, 20ms: 900, 100ms: 90, 1s: 10 }'
echo "$service request parallel { 4294967295 x a }" > huge
expect_exit 1 "$PROGRAM" huge
expect_text err 'huge:1:64: this request makes too many calls'
