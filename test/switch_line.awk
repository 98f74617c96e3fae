# Writes a description of a line of 12 switches, each with 8 devices. This part writes the links.
# test/large.sh and slow/load.sh each add a BEGIN block that draws its own flows.
BEGIN {
  switches = 12; devices = 8; seed = 1
  split("brake traction door video", priority)
  print "priorities brake traction door video"
  for (s = 0; s < switches; s++) {
    if (s > 0) print "link s" (s - 1) " <-> s" s " rate=1Gbit/s latency=3us"
    for (d = 0; d < devices; d++) print "link d" s "_" d " <-> s" s " rate=100Mbit/s latency=2us"
  }
}

# Every awk draws the same numbers, which its own rand() wouldn't.
function below(n) { seed = seed * 16807 % 2147483647; return seed % n }

# From a device of one switch to a device of another, or of the same one.
function route_between(from, sender, to, receiver,    route, s) {
  route = "d" from "_" sender ",s" from
  for (s = from; s != to; ) { s += (to > from ? 1 : -1); route = route ",s" s }
  return route ",d" to "_" receiver
}

# The class is from 1 to 4, with the most urgent first. Sizes are in bytes, and the rate in kbit/s.
function print_flow(id, class, packet, burst, rate, route) {
  print "flow f" id " priority=" priority[class] " packet=" packet "B burst=" burst "B" \
    " rate=" rate "kbit/s route=" route
}
