# Notes

## Open questions
- **Does a switch always take the same time to forward a packet?** The spec doesn't say. A link's
  `latency` is taken to be fixed. If it varies, packets bunch up more than the bounds allow for, even
  if the longest time is given. A 200B queue behind a latency of 0 to 100us can need 700B. The
  alternative is a field for how much it varies.
- **Should a description have to mark its end?** A file that's cut short after a line, or after a node
  of its last route, is still valid, so it gets sizes that leave some traffic out. The alternative is
  to require a last line such as `end`.
- **Should a simulation say when it cut bursts short?** It doesn't, and only `filled` shows it. With
  the usual million packets, a 20MB burst of 84B packets passes with its queue at half of its size.
  The alternatives are a warning on the last line, or longer rounds.
- **How generous may a bound be?** Bounds grow quickly along a long, busy line. With 40 switches at
  88% load, the least urgent queues get hundreds of megabytes, and the simulator fills 0.1% of that.
  With 60 at 98%, the bounds pass 10 days, and the network is refused. The alternative is a tighter
  and slower analysis.
- **Is a link that's exactly full overloaded?** It's accepted, since its bounds are still finite.
  But it's refused if its rate has to be rounded, as 1.5Mbit/s does (see below). Rounding costs most
  on the fastest links: 999Gbit/s counts as 889Gbit/s. The alternative is a finer clock.
- **Is a queue's size in bytes or in packets?** It's in bytes, and a packet keeps all of its room
  until its last bit has been sent.

## Rules that must always hold
1. Traffic that keeps to its buckets never overflows a queue of the size that I was given, even
   though packets arrive and leave whole.
2. No such packet takes longer than its flow's delay bound, even if it has to wait behind a less
   urgent one that has already begun.
3. Every rounding is towards safety, from the description that I write to the figures that I read.
4. An overloaded link, a circular dependency or a malformed description gets me a reason, and never
   a size.
5. The simulator's traffic keeps to its buckets, and every overflow or late packet is reported.
6. A few thousand flows and several million packets take seconds.

## Other rules
- A source's own outgoing link has queues too, and they're sized like a switch's.
- A dependency is only circular if queues of one priority feed each other in a circle. A ring of
  cables is fine otherwise. A route can't visit a node twice.
- A number that isn't a whole count of bytes, bits per second or picoseconds is refused, not rounded.
- A name is any word without `,`, `=`, `<`, `>`, `#` or control characters.
- Only a description's first fault is reported, but bytes that aren't UTF-8 come before any other. A
  description with no flows is refused.
- A network is only refused as too slow if a queue's wait or a flow's delay bound would be over 10 days.
- A byte's time on a link is rounded up to a picosecond. So a 1.5Mbit/s link counts as carrying
  1.499999Mbit/s, and flows that need all 1.5Mbit/s overload it. 10M, 100M and 1Gbit/s are exact.
- Printed times are rounded up to a nanosecond and percentages to a tenth, so a queue that's shown as
  100.0% full may have a few bytes left. Only the `dropped` column means an overflow.
- If a packet arrives just as another finishes, both count against the queue.
- A simulation sends exactly the packets that were asked for, and its seed decides the result. If
  they're too few to reach every flow, its last line says so.
- A round has at most a twelfth of the packets, and at most about 4 million. Bursts that add up to
  more than that are cut short.
