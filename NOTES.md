# Notes

## Open questions
None.

## Rules that must always hold
1. Traffic that keeps to its buckets never overflows a queue of the size that I was given, even
   though packets arrive and leave whole, and however the latencies vary within their ranges. That
   goes for a queue of cells too, whatever the mix of lengths from each flow's `smallest` to its `packet`.
2. No such packet takes longer than its flow's delay bound, even if it has to wait behind a less
   urgent one that has already begun, and however the latencies vary.
3. Every rounding is towards safety, from the description that I write to the figures that I read.
4. An overloaded link, a circular dependency or a malformed description gets me a reason, and never
   a size.
5. The simulator's traffic keeps to its buckets and its packets' lengths, a simulated link keeps to its
   range and to its packets' order, and every overflow or late packet is reported.
6. A few thousand flows and several million packets take seconds, even with a range on every link, or
   cells at every node.
7. With any seed, a simulation with no remark on its last line has sent every flow's whole burst at
   once, and has also sent bursts of it at the costliest length for each size of cell on its route.
8. `check` only exits with 0 if every given memory holds all of its node's safe queues at once, and no
   packet can miss a given deadline.
9. With `--node`, every figure in a printed row is the one that the whole report gives for that row,
   with the same seed and other options.

## Other rules
These are the rules that neither SPEC.md nor README.md gives.

### Descriptions
- A name is any word without `,`, `=`, `<`, `>`, `#`, control characters, or blank or invisible ones. A
  reason gives the first blank or invisible one, even where the name is only mentioned, as in a route.
- A number that isn't a whole count of bytes, bits per second or picoseconds is refused, not rounded.
- A latency range with equal ends is a fixed latency, in a simulation too, and a range on a link that no
  flow crosses changes nothing. A range that's backwards, or has a missing or malformed end, is refused.
- A node has one `node` line at most, which also covers links that are declared further down.
- A flow's `smallest` can't be over its `packet`, its `deadline` is at least 1ns, and its route can't
  visit a node twice. A description with no flows is refused.
- Only the first fault is reported. Bytes that aren't UTF-8 come first, and then whatever else `size`
  refuses. Next is a `--node` that's on no flow's route, even if it has a link or a `node` line. Last,
  `check` has `nothing to check` if it has no row to print, whatever the rows of other nodes would say.

### Sizes and bounds
- A dependency is only circular if queues of one priority feed each other in a circle. A ring of
  cables is fine otherwise.
- An exactly full link is accepted, unless its rate has to be rounded down. A byte's time is rounded up
  to a picosecond, so 1.5Mbit/s counts as 1.499999Mbit/s, and 999Gbit/s as 889Gbit/s. 10M, 100M and
  1Gbit/s are exact.
- If a packet arrives just as another finishes, both count against the queue.

### Simulations
- Simulated peaks and drops count whole cells, and `--shrink-to` rounds up to a whole cell.
- A whole burst goes in as few packets as it can, the longest first: 1500B in packets of 600B to 1000B is
  900B and 600B. The less urgent packet that a converging round puts in the way is still a full one.
- Where cells are over 1B, half of the aligned and converging rounds' packets go to the rounds that take
  the most cells per byte. A flow that meets several sizes of cell takes their lengths one after another.
  In another quarter of the aligned rounds' packets, the flows that meet cells keep to full packets, which
  can take more cells than a whole burst. Both kinds of round leave a remainder that's shorter than
  `smallest` unsent.
- A round has at most a twelfth of the packets, and at most 4,194,304. So the last line, whether it says
  `passed` or `FAILED`, has the first of these remarks that applies:
  1. If any flows sent nothing, it says how many.
  2. If W is over 4,194,304, it ends `(bursts were cut short)`.
  3. With fewer than 12 × W × C packets, it says that too, and to try that many.

  W is the packets in all of the flows' bunches, each rounded up. A bunch is a flow's burst, and what its
  rate sends in the summed widths of the ranges on its route, apart from the last link's. It's divided by
  `smallest` if the flow has any queue with cells of over 1B, and otherwise by `packet`. C is the most
  different sizes of cell over 1B that any one flow's queues have, or 1 if there are none.

### Reports and options
- In `check`, a need or a bound that equals its limit is `ok`. A deadline's `used` is worked out from the
  bound as it's printed, in whole nanoseconds.
- `--node` matches whole names. Rows keep their order, columns are as wide as the printed rows need, and a
  table with no rows is left out, with its blank line.
- The count of rows that `check --node` doesn't show adds memories and deadlines together, and has commas
  like the line's other counts. If only such rows are `OVER`, standard error says so too.
- A second `--node` is refused even with the same name, and the file isn't read. If `--packets`, `--seed`
  or `--shrink-to` is repeated, its last value counts.
