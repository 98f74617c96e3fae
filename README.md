# tramq

Calculates safe queue sizes and delay bounds for a tram's control network, and then tests them with
simulated bursts. Build it with `stet build -o tmp/tramq`, and try the sample tram:

    tmp/tramq size examples/tram.net
    tmp/tramq simulate examples/tram.net --packets 5000000 --seed 7
    tmp/tramq simulate examples/tram.net --shrink-to 90    # smaller queues, which overflow

`size` prints each queue's size in bytes and each flow's delay bound. `simulate` sends packets through
queues of those sizes, and prints how full each got and how near each flow came to its bound. A file
named `-` is standard input. On four cores, 5,000 flows take about 5 ms to size, and 30 million of
their packets take a little over a second to simulate. `sh slow/load.sh tmp/tramq` times that.

| Exit code | Meaning |
|-|-|
| 0 | All is well |
| 1 | Refused, with a reason: malformed, overloaded, circular, or a delay of over 10 days |
| 2 | A wrong command line, or a file that can't be read |
| 3 | The output couldn't be written |
| 4 | A simulated packet was dropped or late |
| 141 | The output's reader stopped early, as `head` does |

## Describing a network

    priorities brake video    # the most urgent first
    link cab <-> switch  rate=100Mbit/s latency=4us
    link switch -> bogie rate=10Mbit/s  latency=4us
    flow stop priority=brake packet=84B burst=168B rate=134.4kbit/s route=cab,switch,bogie

- A **link** has a first-in, first-out queue for each priority at its sending end. It always starts on
  the most urgent packet that's waiting, and never interrupts one. The whole packet reaches the next
  queue `latency` after its last bit was sent. `<->` declares a link each way.
- A **flow** sends packets of at most `packet`, counting all that they take on the wire. In any span of
  time it sends at most `burst` plus `rate` times that span.
- Every field is required, in any order. Declare priorities and links above the flows that use them.
- Sizes are in `B`, `kB` or `MB` (powers of 1,000), up to 1000MB. Rates are in `bit/s`, `kbit/s`,
  `Mbit/s` or `Gbit/s`, up to 1000Gbit/s. Times are in `ns`, `us`, `ms` or `s`, up to 10 days.

## How it works

Each queue is analysed after those that it depends on, in exact integers.

1. Its service curve is what the link has left after more urgent traffic and the largest less urgent
   packet, delayed by one of its own packets, since a packet keeps its room until it has all gone.
2. Its arrival curve is the sum of its flows' buckets, convolved with the links that bring them. The
   greatest vertical and horizontal distances between the curves are its size and its wait.
3. Deconvolving a flow's bucket by its share of the queue gives its bucket at the next hop. Its delay
   bound is the lower of the sum of its waits, and its delay through the convolution of its shares.

The bounds can be generous. In the sample, the simulator fills most queues to over 90%. At the lowest
priority of a long, busy line of switches it reaches about 10%.

The simulator gives a third of its packets to each strategy. In *aligned* rounds every flow fires at
once. In *converging* rounds the bursts are timed to meet at one queue, just behind the largest less
urgent packet. In *scattered* rounds the times, sizes and pauses are random.

There are two simulators, which give the same results. The *sweep* (src/sweep.stet) takes thousands of
packets through one link at a time, and only counts the packets of a round that it has run before. It
gives up if a packet is dropped or late, and the *event simulator* (src/simulator.stet), which is about
four times slower, starts that part of the run again. So a run that `--shrink-to` makes overflow is
slower. The event simulator also takes what doesn't suit a sweep: links that feed each other in a
circle, over 16 priorities on a link, packets of over 65,535 bytes, huge bursts, and very slow links or
very long times.

## What's proved, and what's tested

**Proved,** for every input on which they return a result: each operation on curves (src/curves.stet
and src/shaping.stet) meets its min-plus definition or errs on the safe side of it, at every whole
picosecond up to 10 days. That covers convolution, deconvolution, backlog, delay, what's left for a
priority, a flow's share of a queue, and shaping by a link. Turning a backlog into bytes rounds up, and
rounding a link's rate never raises it.

**Only tested:**
- That those operations are put together rightly, so that no packet is dropped or late. The tests work
  cases by hand, simulate random networks loaded to as much as 100%, try the ends of every range, and
  sweep the timing of one small network.
- That the event simulator matches a plain picosecond-by-picosecond model, that the sweep matches the
  event simulator, and that the traffic keeps to its buckets.
- That the quick ways to read a description, find and bound its queues, make traffic and write tables
  give the same answers as plain versions, which are kept in the tests.
- Reading descriptions, each refusal, rounding up the printed figures, and speed.

**Checked at run time:** arithmetic and indexes that aren't proved stop the program if they go out of
range. Only hashes, and the tricks that read eight bytes of text at once, are meant to wrap.
