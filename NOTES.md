# Notes

## Open questions
- **Should the remark on short runs count the packets that a range bunches up?** It only counts bursts,
  as the ticket says. A round is made long enough for a bunch, but still has at most a twelfth of the
  packets. So with the usual million, a queue behind 0s to 1s of latency, with 200,000 packets a second,
  only fills to 42%, with no remark. The alternative is to add those packets to W, below.

## Rules that must always hold
1. Traffic that keeps to its buckets never overflows a queue of the size that I was given, even
   though packets arrive and leave whole, and however the latencies vary within their ranges.
2. No such packet takes longer than its flow's delay bound, even if it has to wait behind a less
   urgent one that has already begun, and however the latencies vary.
3. Every rounding is towards safety, from the description that I write to the figures that I read.
4. An overloaded link, a circular dependency or a malformed description gets me a reason, and never
   a size.
5. The simulator's traffic keeps to its buckets, a simulated link keeps to its range and to its
   packets' order, and every overflow or late packet is reported.
6. A few thousand flows and several million packets take seconds, even with a range on every link.
7. A simulation with no remark on its last line has sent every flow's whole burst at once.

## Other rules
- Sizes are in bytes, and a packet keeps all of its room until its last bit has been sent.
- Bounds may be generous, and they grow quickly along a long, busy line. With 40 switches at 88% load,
  the least urgent queues get hundreds of megabytes. With 60 at 98%, the bounds pass 10 days, and the
  network is refused.
- A description needs no end mark. So a file that's cut short after a line, or after a node of its last
  route, gets sizes for the traffic that's left in it.
- A latency may be a range, `SHORTEST..LONGEST`. Equal ends are a fixed latency, in a simulation too. A
  range that's backwards, or has a missing or malformed end, is refused.
- A link whose ends differ by J may deliver, in any span of time, whatever it could have sent in a span
  that's J longer. That goes for each flow, and for the link as a whole. Delay bounds count the longest
  latency.
- A source's own outgoing link has queues too, and they're sized like a switch's.
- A dependency is only circular if queues of one priority feed each other in a circle. A ring of
  cables is fine otherwise. A route can't visit a node twice.
- A number that isn't a whole count of bytes, bits per second or picoseconds is refused, not rounded.
- A name is any word without `,`, `=`, `<`, `>`, `#` or control characters.
- Only a description's first fault is reported, but bytes that aren't UTF-8 come before any other. A
  description with no flows is refused.
- A network is only refused as too slow if a queue's wait or a flow's delay bound would be over 10 days.
- An exactly full link is accepted, unless its rate has to be rounded down. A byte's time is rounded up
  to a picosecond, so 1.5Mbit/s counts as 1.499999Mbit/s, and 999Gbit/s as 889Gbit/s. 10M, 100M and
  1Gbit/s are exact.
- Printed times are rounded up to a nanosecond and percentages to a tenth, so a queue that's shown as
  100.0% full may have a few bytes left. Only the `dropped` column means an overflow.
- If a packet arrives just as another finishes, both count against the queue.
- A simulation sends exactly the packets that were asked for, and its seed decides the result, with
  the latencies. If they're too few to reach every flow, its last line says so.
- Some rounds draw the latencies at random, some bunch packets up on purpose, and some give every packet
  the longest time. A range on a link that no flow crosses changes nothing.
- A round has at most a twelfth of the packets, and at most 4,194,304. Let W be the packets in all of
  the flows' bursts, each rounded up. If W is over 4,194,304, the last line ends `(bursts were cut
  short)`. Otherwise, with fewer than 12 × W packets, it also says to try that many. That goes for
  `FAILED` too, but if a flow sent nothing, that remark stands alone.
