#!/bin/sh
# Times the load that tramq is tuned for: sh slow/load.sh tmp/tramq
# Each part prints a checksum of its output, so that two builds can be compared.
set -eu

program=${1:-$PROGRAM}
tram="$(dirname "$0")/../examples/tram.net"
folder=$(mktemp -d)
trap 'rm -r "$folder"' EXIT

# 5,000 flows between random devices on a line of 12 switches. The busiest link is 70% loaded.
awk "$(cat "$(dirname "$0")/../test/switch_line.awk")"'
BEGIN {
  all = switches * devices
  for (f = 0; f < 5000; f++) {
    sender = below(all); receiver = (sender + 1 + below(all - 1)) % all
    from = int(sender / devices); to = int(receiver / devices)
    route = route_between(from, sender % devices, to, receiver % devices)
    class = 1 + below(4); packet = 84 + below(1455)
    burst = packet * (1 + below(4)); rate = 50 + below(990)
    print_flow(f, class, packet, burst, rate, route)
  }
}' > "$folder/line.net"

measure() {
  label=$1
  shift
  /usr/bin/time -o "$folder/time" -f '%e s, %M kB' "$@" > "$folder/out"
  echo "$label: $(cat "$folder/time"), output $(cksum < "$folder/out")"
}

measure 'size, 200 times' \
  sh -ec 'for run in $(seq 199); do "$@" > /dev/null; done; "$@"' - "$program" size "$folder/line.net"
measure 'line, 30 million packets' "$program" simulate "$folder/line.net" --packets 30000000
measure 'tram, 50 million packets' "$program" simulate "$tram" --packets 50000000
