# tramq

Calculates safe queue sizes and delay bounds for a tram's control network, and then tests them with
simulated bursts. Build it with `stet build -o tmp/tramq`, and try the sample tram:

    tmp/tramq size examples/tram.net
    tmp/tramq simulate examples/tram.net --packets 5000000 --seed 7
    tmp/tramq simulate examples/tram.net --shrink-to 90    # smaller queues, which overflow
    tmp/tramq check examples/tram_checked.net              # with cells, memories and deadlines
    tmp/tramq size examples/tram.net --node front          # just one node's rows

`size` prints each queue's size in bytes and each flow's delay bound. `simulate` sends packets through
queues of those sizes, and prints how full each got and how near each flow came to its bound.
`check` compares each node's queues with its memory, and each flow's delay bound with its deadline. A
file named `-` is standard input.

**The simulator doesn't try all legal traffic.** So neither a pass with `--shrink-to`, nor a low `filled`
or `reached`, makes a smaller figure safe. Only the sizes and bounds that `size` prints are.

With `--node NAME`, any of the three prints only that node's part of its report, with the same figures:
the queues of the links that leave it, or in `check` its memory, and the flows whose routes name it. It
needs no `node` line. `simulate` sends the same packets, and its last line is the whole run's. The last
line of `check` counts the rows that it printed. **The verdict and the exit code are still the whole
network's,** so `check --node` fails if a row that it leaves out is `OVER`. The last line then ends with
their count, as in `(and 2 more in rows not shown)`.

On four cores, 5,000 flows take about 5 ms to size, and 30 million of their packets take a little over a
second to simulate. `sh slow/load.sh tmp/tramq` times that. If latencies vary or queues have cells,
5 million packets take about as long.

| Exit code | Meaning |
|-|-|
| 0 | All is well |
| 1 | Refused, with a reason: malformed, overloaded, circular, a bound of over 10 days, a described node that needs over 10^15 bytes, or nothing to check |
| 2 | A wrong command line, such as a second `--node` or one that's on no flow's route, or a file that can't be read |
| 3 | The output couldn't be written |
| 4 | A simulated packet was dropped or late |
| 5 | `check` found a memory or a deadline `OVER`, even one that `--node` leaves out |
| 141 | The output's reader stopped early, as `head` does |

## Describing a network

    priorities brake video    # the most urgent first
    link cab <-> switch  rate=100Mbit/s latency=4us
    link switch -> bogie rate=10Mbit/s  latency=2.5us..40us
    node switch cell=128B memory=32kB
    flow stop priority=brake packet=84B smallest=84B burst=168B rate=134.4kbit/s route=cab,switch,bogie deadline=2ms

- A **link** has a first-in, first-out queue for each priority at its sending end. It always starts on
  the most urgent packet that's waiting, and never interrupts one. The whole packet reaches the next
  queue `latency` after its last bit was sent. `<->` declares a link each way.
- A `latency` that varies is written `SHORTEST..LONGEST`, each with its unit. Each packet may take any
  time in the range, but a link's packets arrive in the order in which they were sent, and several may
  arrive at once. Giving just the longest time isn't safe, since it leaves out that bunching.
- A **flow** sends packets of at most `packet`, counting all that they take on the wire. In any span of
  time it sends at most `burst` plus `rate` times that span. It may give its `smallest` packet, which is
  otherwise 1B, and a `deadline` in whole nanoseconds.
- A **node** line is optional, and covers the queues of every link that leaves that node. It gives a
  `cell`, a `memory` or both. Each packet takes whole cells, which are otherwise 1B. Only `check` judges
  memories and deadlines.
- **Leaving out `smallest` makes queues of cells very large,** since each byte could then be a packet
  with a cell to itself. With cells of 128B, one such flow makes a queue 128 times its size in bytes.
- Every other field is required, and they go in any order. Declare priorities and links above the flows
  that use them, and put a `node` line below a link that names it.
- A **name** may have letters such as `ü`, but no blank or invisible character, which pasted text can
  leave behind. Any with Unicode's White_Space or Default_Ignorable_Code_Point property is refused, with
  its line and its number, such as `U+00A0`. **Letters that merely look alike still make different names,**
  as a Latin and a Cyrillic `a` do, or `ü` as one character and as two.
- Lines end with LF or CR LF. A `#` begins a comment, which is refused if it goes on after any other
  kind of line break.
- Sizes are in `B`, `kB` or `MB` (powers of 1,000), up to 1000MB. Rates are in `bit/s`, `kbit/s`,
  `Mbit/s` or `Gbit/s`, up to 1000Gbit/s. Times are in `ns`, `us`, `ms` or `s`, up to 10 days.

## How it works

Each queue is analysed after those that it depends on, in exact integers.

1. Its service curve is what the link has left after more urgent traffic and the largest less urgent
   packet, delayed by one of its own packets, since a packet keeps its room until it has all gone.
2. Its arrival curve is the sum of its flows' buckets, convolved with the links that bring them. The
   greatest vertical and horizontal distances between the curves are its size and its wait.
3. Deconvolving a flow's bucket by its share of the queue gives its bucket at the next hop. Its delay
   bound is the lower of the sum of its waits, and its delay through the convolution of its shares.
4. A link whose latencies differ by J may deliver in any span what it could have sent in one that's J
   longer. That adds to each flow's bucket, and to the link's own curve. Delays count the longest latency.
5. A queue of S bytes gets the whole part of S × K cells, where K is the most cells per byte that any
   packet of its flows can take. That's at `smallest`, or at the first length that spills into one more
   cell. Sizes are always printed in bytes.

The bounds can be generous. In the sample, the simulator fills most queues to over 90%. At the lowest
priority of a busy line of 12 switches it fills some to only 2%, and on a longer line far less.

The simulator gives a third of its packets to each strategy. In *aligned* rounds every flow fires at
once. In *converging* rounds the bursts are timed to meet at one queue, just behind the largest less
urgent packet. In *scattered* rounds the times, sizes and pauses are random. A *whole* burst is the most
bytes, up to `burst`, that packets from `smallest` to `packet` can add up to. Where there are cells, some
aligned and converging rounds send their bursts at the length that takes the most cells per byte, and may
leave a remainder unsent. If a run is too short to be sure of sending every flow's burst whole, and at that
length for each size of cell on its route, its last line says that bursts were cut short, and how many
packets would be enough, if any would.

Each round also chooses how latencies vary. They're drawn at random, or all the longest, or *bunched*: each
link holds its first packet for the longest time and hurries those behind it, once or again and again.

There are two simulators, which give the same results. The *sweep* (src/simulation/sweep/sweep.stet) takes thousands of
packets through one link at a time, and only counts the packets of a round that it has run before. It
gives up if a packet is dropped or late, and the *event simulator* (src/simulation/simulator.stet), which is about
four times slower, starts that part of the run again. So a run that `--shrink-to` makes overflow is
slower. The event simulator also takes what doesn't suit a sweep: cells, latencies that vary, links that
feed each other in a circle, over 16 priorities on a link, packets of over 65,535 bytes, huge bursts, and
very slow links or very long times.

## What's proved, and what's tested

A proof covers every input on which the code returns a result. None says that it will return, and not
stop at a run-time check. The proofs start once the description has been read, and end before the figures
are printed. A *tally* is a simulation's record of peaks, delays, and dropped or late packets.

### Proved

- **An overloaded or circular network gets no sizes,** and no simulation (src/sizing/layout.stet). Each flow
  keeps the name and the route that it was added with, and no route is empty (src/network.stet).
- **Every hop of every route is counted,** in the queue of its link and priority.
- **Each queue's size and wait allow for** all that its flows can bring, however earlier latencies
  vary, the largest less urgent packet, all more urgent traffic, and a packet keeping its room until it
  has all gone. **Each flow's delay bound allows for** every queue on its route, and each link's longest
  latency. These are the inequalities of network calculus, in src/sizing/safety.stet, for every span of whole
  picoseconds up to 106 days. `size` only prints bounds that meet them, or that did before they were
  turned into cells.
- **A queue of cells holds any mix of its flows' packets** that its size in bytes would, at every length
  from `smallest` to `packet`. Cells change no wait or delay bound, and no size at a node that isn't
  described (src/sizing/cells.stet).
- **`check` only exits with 0** if each memory holds the sum of its node's safe sizes, and no delay bound
  is over its deadline. It only exits with 5 if such a sum or bound is over its limit, though real traffic
  might never reach it (src/reporting/check.stet). That covers the whole network, even with `--node`.
- **The rows chosen for a node** in `size` and `simulate` are just the queues of the links that leave it
  and the flows that cross a link to or from it. A name is refused if, and only if, there's no such flow
  (src/reporting/selection.stet). Each row that `check` keeps for a node is one of the whole report's. That it keeps
  the right ones is only tested.
- **No queue's size in bytes is too small** for one of its packets, for any one burst that starts there,
  or for what the links before it can bunch up of any one flow. That's the size before it's turned into
  cells. No delay bound is missed by a lone packet that finds the largest less urgent one just begun on
  each link, and takes the longest latencies.
- **A flow is only refused as too slow** at a queue where both of its delay bounds, from step 3 above,
  are over 10 days. Refusing a queue for its own wait is only tested.
- **Each operation on curves** meets its min-plus definition or errs on the safe side of it
  (src/sizing/curves.stet and src/sizing/shaping.stet).
- **Rounding is towards safety** for a link's rate and a queue's bytes, and in the functions that give a
  report its nanoseconds and percentages.
- **The simulated sources keep to their buckets.** In each round, the releases are in order of time, no
  packet is too short or too long, and no flow sends more than it may in any span of time
  (src/simulation/traffic/buckets.stet). Handing the buckets to the sources, and their releases to a simulator, is only
  tested.
- **No packets that a bucket allows at once add up to more** than the whole burst that's worked out for
  it (src/simulation/traffic/buckets.stet). That a run sends all of that burst is only tested.
- **A simulated latency that varies keeps to its range,** and gives no packet an earlier arrival than the
  one sent before it (src/simulation/pacing.stet). That the event simulator uses those times, and keeps the order of
  packets that arrive together, is only tested.
- **A simulation only exits with 0** if its tally has no dropped packet, and no delay over its bound.
  That holds for either simulator, with whatever sizes and bounds it's given. No peak in a tally is over
  its queue's size, but only because that's checked on every run: a packet that doesn't fit is dropped.
- **Parts of the sweep.** Packing a packet's details into two numbers loses none of them, and crossing a
  link adds just its latency. Given a queue's packets in order, the quick search for its peak finds the
  true one. A round only counts as a repeat if an earlier one had the same record: its flows, their
  starting times, how they cut up their bursts, and their counts of packets.

### Only tested

- **That bounds which meet those inequalities hold for real packets.** That step is the theorems of
  network calculus, which are taken on trust. The tests work cases by hand, simulate random networks
  loaded to as much as 100%, with cells and with fixed and varying latencies, try the ends of every
  range, and sweep the timing of one small network.
- That the bounds aren't needlessly large, that a sound network is accepted, that the sources send as
  much as they may, and that the links bunch packets up.
- That a queue gets no more than the whole part of S × K cells, and when a node needs too much or
  there's nothing to check.
- That `--node` prints the chosen rows, in order and with the whole report's figures, and that `check`
  counts the others that are `OVER`. Random networks' reports are compared with rows picked out of the
  whole ones.
- That a simulation with no remark on its last line has sent every flow's whole burst at once, and bursts
  at the costliest length for each size of cell on its route.
- That `simulate` tries the delay bounds and sizes that `size` prints, or the share of the sizes that was
  asked for, and sends as many packets as were asked for.
- That a tally is what really happened. The event simulator is compared with a plain
  picosecond-by-picosecond model. The sweep is compared with the event simulator, with packets of up to
  65,535 bytes, over a thousand links, and the longest times that it accepts. So its merging, its choice
  of the next packet, its windows, and what it hands to the search for a peak are only tested.
- That rounds with equal records have equal tallies, so that a repeat can be skipped.
- That the quick ways to read a description, find and bound its queues, make traffic and write tables
  give the same answers as plain versions, which are kept in the tests.
- Reading descriptions, refusing malformed ones, the reason and exit code of each refusal, laying out the
  report, and speed.

### Checked at run time

Arithmetic and indexes that aren't proved stop the program if they go out of range. So does a number
that's too large for the sweep to pack, or a source that would start before time 0. Only
hashes, and the tricks that read eight bytes of text at once, are meant to wrap.

## Finding your way round

| Where | What's there |
|-|-|
| src/main.stet | The command line, and all input and output |
| src/network.stet, src/units.stet | A network and its quantities, which every other part uses |
| src/reading/ | Reading a description |
| src/sizing/ | Finding the queues (layout.stet), bounding them (analysis.stet) and allotting their cells |
| src/simulation/ | A run (trial.stet), what each of its lanes sends, and the event simulator |
| src/simulation/traffic/ | The bursts and the sources that send them, for either simulator |
| src/simulation/sweep/ | The sweep, and all that only it needs |
| src/reporting/ | Choosing rows, judging memories and deadlines, and writing tables |
| src/command_tests/ | Tests of the whole command, with a file for each command or rule |
| test/, slow/ | Scripts that try the built program at full size, and time it |

A module's tests are beside it, in a `.tests` file, and its longer proofs are in `proofs/`. The
`plain_*.tests` files are slow, simple models that the real code has to match, so they're kept apart from
it. To check a change, run `stet prove --thorough` and then `stet test --thorough --scripts`. NOTES.md has
the rules that must always hold, and the finer ones that this page leaves out.
