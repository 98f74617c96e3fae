# Notes

## Open questions
- **Does a switch always take the same time to forward a packet?** The spec doesn't say. A link's
  `latency` is taken to be fixed. If it varies, packets bunch up more than the bounds allow for.
- **Is a link that's exactly full overloaded?** It's accepted, since its bounds are still finite.
- **Is a queue's size in bytes or in packets?** It's in bytes, and a packet keeps all of its room
  until its last bit has been sent.

## Rules that must always hold
1. Traffic that keeps to its buckets never overflows a queue of the size that I was given, even
   though packets arrive and leave whole.
2. No such packet takes longer than its flow's delay bound, even if it has to wait behind a less
   urgent one that has already begun.
3. Every rounding is towards safety, from the description that I write to the figures that I read.
4. An overloaded link, a circular dependency or a malformed description gets me a reason, and never
   a size.
5. The simulator's traffic keeps to its buckets, and every overflow or late packet is reported.
6. A few thousand flows and several million packets take seconds.
