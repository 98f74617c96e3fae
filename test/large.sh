#!/bin/sh
# Runs the built program at full size: 5,000 flows over a line of 12 switches, and 5 million packets.
set -eu

awk "$(cat "$(dirname "$0")/switch_line.awk")"'
BEGIN {
  for (f = 0; f < 5000; f++) {
    from = below(switches); to = below(switches)
    sender = below(devices); receiver = (sender + 1 + below(devices - 1)) % devices
    class = 1 + below(4); packet = 84 + below(class == 4 ? 1455 : 100 * class)
    burst = packet * (1 + below(4)); rate = 10 + below(450 * class)
    print_flow(f, class, packet, burst, rate, route_between(from, sender, to, receiver))
  }
}' > large.net

started=$(date +%s)
"$PROGRAM" size large.net > sizes
[ "$(grep -c '^f[0-9]' sizes)" = 5000 ]

"$PROGRAM" simulate large.net --packets 5000000 > results
[ "$(tail -n 1 results)" = 'passed: 5,000,000 packets sent, 0 dropped, 0 late' ]

# The same with a range on every link, which only the event simulator takes.
sed 's/latency=[0-9]*us/&..2ms/' large.net > ranges.net
"$PROGRAM" simulate ranges.net --packets 5000000 > results
[ "$(tail -n 1 results)" = 'passed: 5,000,000 packets sent, 0 dropped, 0 late' ]

# The same with cells and a memory at every node, and a deadline for every flow.
sed '/^flow/s/$/ smallest=84B deadline=10s/' large.net > cells.net
awk '$1 == "link" { print $2; print $4 }' large.net | sort -u |
  sed 's/.*/node & cell=128B memory=1000MB/' >> cells.net
"$PROGRAM" simulate cells.net --packets 5000000 > results
[ "$(tail -n 1 results)" = 'passed: 5,000,000 packets sent, 0 dropped, 0 late' ]
"$PROGRAM" check cells.net > results
[ "$(tail -n 1 results)" = 'passed: 0 of 108 memories and 0 of 5,000 deadlines exceeded' ]

# One switch's rows are those that can be picked out of each whole report. s1 isn't s10 or s11.
for command in size simulate check; do
  "$PROGRAM" $command cells.net > whole
  "$PROGRAM" $command cells.net --node s1 > part
  awk 'NR == FNR { if (/[=,]s1,/) mine[$2] = 1; next } $1 in mine || $1 ~ /^s1(->|$)/' cells.net whole |
    tr -s ' ' > picked
  [ "$(wc -l < picked)" -gt 1000 ]
  grep '^[dfs][0-9]' part | tr -s ' ' | cmp - picked
done

# Rows that are over and not shown are counted, however many there are.
sed 's/deadline=10s/deadline=1ns/' cells.net > late.net
"$PROGRAM" check late.net --node d0_0 > part && exit 1
shown=$(grep -c OVER part)
hidden=$(echo $((5000 - shown)) | sed 's/...$/,&/')
[ "$(tail -n 1 part)" = \
  "FAILED: 0 of 1 memories and $shown of $shown deadlines exceeded (and $hidden more in rows not shown)" ]

# 5,000 bursts meet at a third size of cell, where each takes 1,280B in packets of 129B. This is the
# shortest run with no remark.
awk 'BEGIN {
  print "priorities p\nlink c -> d rate=10Mbit/s latency=1us\nnode c cell=128B"
  for (f = 0; f < 5000; f++) {
    print "link a" f " -> b" f " rate=1Gbit/s latency=1us\nlink b" f " -> c rate=1Gbit/s latency=1us"
    print "node a" f " cell=512B\nnode b" f " cell=256B"
    print "flow f" f " priority=p packet=256B burst=645B smallest=84B rate=1kbit/s route=a" f ",b" f ",c,d"
  }
}' > three.net
"$PROGRAM" simulate three.net --packets 1440000 > results
[ "$(tail -n 1 results)" = 'passed: 1,440,000 packets sent, 0 dropped, 0 late' ]
[ "$(awk '$1 == "c->d" { print $4 }' results)" = 6,400,000 ]

seconds=$(($(date +%s) - started))
[ "$seconds" -le 30 ] || { echo "it took $seconds seconds"; exit 1; }
