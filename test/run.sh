#!/bin/sh
# Tests the output and exit codes of the built program, $PROGRAM. It runs in an empty folder.
set -eu

# Runs a command, saves what it prints in the files out and err, and checks its exit code.
expect_exit() {
  expected_code=$1
  shift
  code=0
  "$@" > out 2> err || code=$?
  if [ "$code" != "$expected_code" ]; then
    echo "$*: expected exit code $expected_code, but got $code: $(cat err)"
    exit 1
  fi
}

expect_text() {
  grep -qF -- "$2" "$1" || { echo "expected '$2' in $1, but got: $(cat "$1")"; exit 1; }
}

tram="$(dirname "$0")/../examples/tram.net"
checked="$(dirname "$0")/../examples/tram_checked.net"

expect_exit 0 "$PROGRAM" size "$tram"
expect_text out 'front->cab'

sed 's/rate=20Mbit/rate=60Mbit/' "$tram" > overloaded.net
expect_exit 1 "$PROGRAM" size overloaded.net
expect_text err 'link middle->front is overloaded'

expect_exit 0 "$PROGRAM" check "$checked"
expect_text out 'passed: 0 of 5 memories and 0 of 13 deadlines exceeded'
expect_exit 0 "$PROGRAM" simulate "$checked"

# Without `smallest`, each byte may take a whole cell.
sed 's/smallest=[0-9]*B//' "$checked" > wasteful.net
expect_exit 5 "$PROGRAM" check wasteful.net
expect_text out 'FAILED: 4 of 5 memories and 0 of 13 deadlines exceeded'

expect_exit 2 "$PROGRAM" size missing
expect_text err 'no such file or folder'

expect_exit 4 "$PROGRAM" simulate "$tram" --packets 20000 --shrink-to 50
expect_text out 'FAILED: 20,000 packets sent'

# This burst is the most that a round can hold, and it fills its queue, so all of it came at once.
printf '%s\n' 'priorities p' 'link a -> b rate=1Gbit/s latency=0s' \
  'flow f priority=p packet=1B burst=4194304B rate=1bit/s route=a,b' > burst.net
expect_exit 0 "$PROGRAM" simulate burst.net --packets 50331648
expect_text out '4,194,305  4,194,304'
[ "$(tail -n 1 out)" = 'passed: 50,331,648 packets sent, 0 dropped, 0 late' ]

# Every write to /dev/full fails.
for command in size simulate; do
  expect_exit 3 sh -c '"$@" > /dev/full' - "$PROGRAM" $command "$tram"
  expect_text err 'the output is incomplete'
done

expect_exit 3 sh -c '"$@" > /dev/full' - "$PROGRAM" check "$checked"
expect_text err 'the output is incomplete'
