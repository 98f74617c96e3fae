# Notes

## Open questions
- **Does a switch always take the same time to forward a packet?** The spec doesn't say. A link's
  `latency` is taken to be fixed. If it varies, packets bunch up more than the bounds allow for.
- **Is a link that's exactly full overloaded?** It's accepted, since its bounds are still finite.
- **Is a queue's size in bytes or in packets?** It's in bytes, and a packet keeps all of its room
  until its last bit has been sent.

## Rules that must always hold
1. Traffic that keeps to its buckets never overflows a queue of the size that I was given, even
   though packets arrive and leave whole.
2. No such packet takes longer than its flow's delay bound, even if it has to wait behind a less
   urgent one that has already begun.
3. Every rounding is towards safety, from the description that I write to the figures that I read.
4. An overloaded link, a circular dependency or a malformed description gets me a reason, and never
   a size.
5. The simulator's traffic keeps to its buckets, and every overflow or late packet is reported.
6. A few thousand flows and several million packets take seconds.

## Other rules
- A source's own outgoing link has queues too, and they're sized like a switch's.
- A dependency is only circular if queues of one priority feed each other in a circle. A ring of
  cables is fine otherwise. A route can't visit a node twice.
- A number that isn't a whole count of bytes, bits per second or picoseconds is refused, not rounded.
- A name is any word without `,`, `=`, `<`, `>`, `#` or control characters.
- Only a description's first fault is reported, and a description with no flows is refused.
- A byte's time on a link is rounded up to a picosecond. So a 1.5Mbit/s link counts as carrying
  1.499999Mbit/s, and flows that need all 1.5Mbit/s overload it. 10M, 100M and 1Gbit/s are exact.
- Printed times are rounded up to a nanosecond and percentages to a tenth, so a queue that's shown as
  100.0% full may have a few bytes left. Only the `dropped` column means an overflow.
- If a packet arrives just as another finishes, both count against the queue.
- A simulation sends exactly the packets that were asked for, and its seed decides the result. If
  they're too few to reach every flow, its last line says so.
- A round has at most a twelfth of the packets, and at most about 4 million. Bursts that add up to
  more than that are cut short.
