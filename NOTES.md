# Notes

## Open questions
None.

## Rules that must always hold
1. Traffic that keeps to its buckets never overflows a queue of the size that I was given, even
   though packets arrive and leave whole, and however the latencies vary within their ranges. That
   goes for a queue of cells too, whatever the mix of lengths from each flow's `smallest` to its `packet`.
2. No such packet takes longer than its flow's delay bound, even if it has to wait behind a less
   urgent one that has already begun, and however the latencies vary.
3. Every rounding is towards safety, from the description that I write to the figures that I read.
4. An overloaded link, a circular dependency or a malformed description gets me a reason, and never
   a size.
5. The simulator's traffic keeps to its buckets and its packets' lengths, a simulated link keeps to its
   range and to its packets' order, and every overflow or late packet is reported.
6. A few thousand flows and several million packets take seconds, even with a range on every link, or
   cells at every node.
7. With any seed, a simulation with no remark on its last line has sent every flow's whole burst at
   once, and has also sent bursts of it at the costliest length for each size of cell on its route.
8. `check` only exits with 0 if every given memory holds all of its node's safe queues at once, and no
   packet can miss a given deadline.
9. A description with no `node`, `smallest` or `deadline` pays nothing for them, in its figures or in
   speed.
10. With `--node`, every figure in a printed row is the one that the whole report gives for that row,
    with the same seed and other options. A run without `--node` pays nothing for it.

## Other rules
- Sizes are in bytes, and a packet keeps all of its room until its last bit has been sent.
- Bounds may be generous, and they grow quickly along a long, busy line. With 40 switches at 88% load,
  the least urgent queues get hundreds of megabytes. With 60 at 98%, the bounds pass 10 days, and the
  network is refused.
- A description needs no end mark. So a file that's cut short after a line, or after a node of its last
  route, gets sizes for the traffic that's left in it.
- A latency may be a range, `SHORTEST..LONGEST`. Equal ends are a fixed latency, in a simulation too. A
  range that's backwards, or has a missing or malformed end, is refused.
- A link whose ends differ by J may deliver, in any span of time, whatever it could have sent in a span
  that's J longer. That goes for each flow, and for the link as a whole. Delay bounds count the longest
  latency.
- A source's own outgoing link has queues too, and they're sized like a switch's.
- A dependency is only circular if queues of one priority feed each other in a circle. A ring of
  cables is fine otherwise. A route can't visit a node twice.
- A number that isn't a whole count of bytes, bits per second or picoseconds is refused, not rounded.
- A name is any word without `,`, `=`, `<`, `>`, `#`, control characters, or blank or invisible ones. A
  reason gives the first blank or invisible one, even where the name is only mentioned, as in a route.
- Only a description's first fault is reported, but bytes that aren't UTF-8 come before any other. A
  description with no flows is refused.
- A network is only refused as too slow if a queue's wait or a flow's delay bound would be over 10 days.
- An exactly full link is accepted, unless its rate has to be rounded down. A byte's time is rounded up
  to a picosecond, so 1.5Mbit/s counts as 1.499999Mbit/s, and 999Gbit/s as 889Gbit/s. 10M, 100M and
  1Gbit/s are exact.
- Printed times are rounded up to a nanosecond and percentages to a tenth, so a queue that's shown as
  100.0% full may have a few bytes left. Only the `dropped` column means an overflow.
- If a packet arrives just as another finishes, both count against the queue.
- A simulation sends exactly the packets that were asked for, and its seed decides the result, with
  the latencies. If they're too few to reach every flow, its last line says so.
- Some rounds draw the latencies at random, some bunch packets up on purpose, and some give every packet
  the longest time. A range on a link that no flow crosses changes nothing.
- A round has at most a twelfth of the packets, and at most 4,194,304. Let W be the packets in all of
  the flows' bunches, each rounded up. A bunch is a flow's burst, and what its rate sends in the summed
  widths of the ranges on its route, apart from the last link's. It's divided by `smallest` if the flow
  has any queue with cells of over 1B, and otherwise by `packet`.
- Let C be the most different sizes of cell over 1B that any one flow's queues have, or 1 if there are
  none. If W is over 4,194,304, the last line ends `(bursts were cut short)`. Otherwise, with fewer than
  12 × W × C packets, it also says to try that many. That goes for `FAILED` too, but if a flow sent
  nothing, that remark stands alone.
- A `node` line goes anywhere below a link that names the node, once at most, with a `cell`, a `memory`
  or both. It covers every link that leaves the node, even one that's declared further down.
- A `memory` of over 1000MB is refused, like any other size, though a node's queues may need more.
- `smallest` is from 1B to the flow's `packet`. A `deadline` is whole nanoseconds, from 1ns to 10 days.
- A queue that needs S bytes gets the whole part of S × K cells, where K is the most cells per byte that
  any packet of its flows can take. Cells change no wait or delay bound.
- Every command refuses a node that has a `node` line and whose queues need over 10^15 bytes in all.
- Simulated peaks and drops count whole cells, and `--shrink-to` rounds up to a whole cell.
- A whole burst is the most bytes, up to `burst`, that packets from `smallest` to `packet` can add up to.
  It goes in as few packets as it can, the longest first: 1500B in packets of 600B to 1000B is 900B and
  600B. The less urgent packet that a converging round puts in the way is still a full one.
- Where cells are over 1B, half of the aligned and converging rounds' packets go to rounds that send
  bursts at the length that takes the most cells per byte. A flow that meets several sizes of cell takes
  their lengths in turn. In another quarter of the aligned rounds' packets, the flows that meet cells keep
  to full packets, which can take more cells than a whole burst. Both kinds of round leave a remainder
  that's shorter than `smallest` unsent.
- Only `check` judges memories and deadlines. A need or a bound that equals its limit is `ok`. A
  deadline's `used` is worked out from the bound as it's printed, in whole nanoseconds.
- `check` only says that there's `nothing to check` if `size` would have accepted the description.
- `--node NAME` keeps the queues of the links that leave NAME, or in `check` its memory, and the flows
  whose routes name it anywhere. Names match whole. Rows keep their order, columns are as wide as the
  printed rows need, and a table with no rows is left out, with its blank line.
- Any second `--node` is a wrong command line, even with the same name, and the file isn't read. If
  `--packets`, `--seed` or `--shrink-to` is repeated, its last value counts.
- With `--node`, `simulate` sends the same packets, and its last line and exit code are the whole run's.
  So they count drops and late packets in rows that aren't printed.
- With `--node`, the last line of `check` counts the printed rows, but `passed` or `FAILED` and the exit
  code are the whole network's. If N other rows are `OVER`, memories and deadlines together, the line ends
  `(and N more in rows not shown)`, with commas in N as in its other counts. If only other rows are `OVER`,
  standard error says so too.
- A description that `size` refuses is refused first. Next, a NAME that's on no flow's route exits with
  2, even if it has a link or a `node` line. Then `check` has `nothing to check` if it has no row for
  NAME, whatever the other rows would say.
