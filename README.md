# tramq

The switches in a tram carry brake, door and traction messages through queues of fixed size, and an
engineer has to choose those sizes. You give tramq a description of the tram's links and of the traffic on
them. It tells you how large each queue has to be so that it never overflows, and the longest that each
message can take. It can also try those figures against simulated bursts, and check them against your
switches' memories and your deadlines.

## Sizing a network

Run these commands in this folder. They build the program, describe a small network and size it. In this
network, brake messages and a camera's video meet at a switch, and share a slow link to the rear.

```sh
stet build -o tmp/tramq
cat > tmp/small.net <<'END'
priorities brake video    # the most urgent first
link cab -> switch     rate=100Mbit/s latency=4us
link camera -> switch  rate=100Mbit/s latency=4us
link switch -> rear    rate=10Mbit/s  latency=4us
node switch memory=8kB
flow stop priority=brake packet=100B burst=200B rate=80kbit/s route=cab,switch,rear deadline=2ms
flow view priority=video packet=1000B burst=4000B rate=2Mbit/s route=camera,switch,rear
END
tmp/tramq size tmp/small.net
```

The last command prints this:

```
link            priority  flows  link load  wait (us)  size (B)
cab->switch     brake         1       0.1%     16.000       201
camera->switch  video         1       2.0%    320.000     4,020
switch->rear    brake         1      20.8%    952.116       209
switch->rear    video         1      20.8%  3,206.464     4,261

flow  priority  hops  delay bound (us)
stop  brake        2           976.116
view  video        2         3,534.464
```

The first table has a row for each queue. A link has one for each priority that crosses it.

- `flows` is how many flows use the queue. A *flow* is one stream of packets along one route.
- `link load` is the share of the link's rate that all of its flows need, whatever their priorities.
- `wait (us)` is the most microseconds that a packet can spend in the queue, until its last bit is sent.
- `size (B)` is how many bytes to give the queue.

The second table has a row for each flow. `hops` is how many links it crosses, and `delay bound (us)` is
the longest that one of its packets can take from end to end. So the switch needs 209 bytes for brake
messages, and each of them arrives within 976.116 microseconds.

Every report rounds times up to a nanosecond, and percentages up to a tenth. A file named `-` is standard
input. There's a larger sample in examples/tram.net, and examples/tram_checked.net adds cells, memories and
deadlines to it.

## Trying the sizes

`tmp/tramq simulate tmp/small.net` sends bursts of packets through queues of those sizes, and prints this:

```
link            priority  size (B)  peak (B)  filled  dropped
cab->switch     brake          201       200   99.6%        0
camera->switch  video        4,020     4,020  100.0%        0
switch->rear    brake          209       208   99.6%        0
switch->rear    video        4,261     4,241   99.6%        0

flow  priority  packets  bound (us)  worst (us)  reached  late
stop  brake     319,356     976.116     976.000   100.0%     0
view  video     680,644   3,534.464   3,466.400    98.1%     0

passed: 1,000,000 packets sent, 0 dropped, 0 late
```

- `peak (B)` is the most that the queue held, and `filled` is that as a share of its size. A queue that's
  shown as 100.0% full may have a few bytes left.
- `dropped` counts the packets that didn't fit. Only this column means an overflow.
- `packets` is how many the flow sent.
- `worst (us)` is the longest that any of them took, and `reached` is that as a share of the flow's bound.
- `late` counts the packets that took longer than the bound.

A run sends exactly a million packets, or as many as you ask for with `--packets`. The same `--seed` always
gives the same result, and it's 1 unless you choose another. With `--shrink-to 90`, each queue gets only 90%
of its safe size, so that you can see it overflow.

**The simulator doesn't try all legal traffic.** So neither a pass with `--shrink-to`, nor a low `filled`
or `reached`, makes a smaller figure safe. Only the sizes and bounds that `size` prints are.

## Checking memories and deadlines

`tmp/tramq check tmp/small.net` has a row for each node that gives a `memory`, and for each flow that gives
a `deadline`:

```
node    queues  needs (B)  memory (B)   used  verdict
switch       2      4,470       8,000  55.9%       ok

flow  priority  delay bound (us)  deadline (us)   used  verdict
stop  brake              976.116      2,000.000  48.9%       ok

passed: 0 of 1 memories and 0 of 1 deadlines exceeded
```

`queues` counts the queues of the links that leave the node, and `needs (B)` adds up their sizes. `used` is
the need as a share of the memory, or the bound as a share of the deadline. The `verdict` is `ok` or `OVER`.

**A file that's cut short can still be accepted,** since a description has no end mark. It then gets sizes
for just the traffic that's left in it. It can lose a `deadline` or a `memory` as well, so that `check`
passes where the whole file would fail.

## Printing one node's rows

With `--node NAME`, any of the three commands prints only that node's part of its report, with the same
figures. That's the queues of the links that leave it, or in `check` its memory, and the flows whose routes
name it. The node doesn't need a `node` line. `simulate` sends the same packets, and its last line and exit
code are the whole run's. The last line of `check` counts the rows that it printed. **Whether it passes, and
its exit code, are still the whole network's,** so `check --node` fails if a row that it leaves out is
`OVER`. The last line then ends with their count, as in `(and 2 more in rows not shown)`.

## Exit codes

| Exit code | Meaning |
|-|-|
| 0 | All is well. |
| 1 | The description is refused, with a reason. It's malformed, a link is overloaded, queues feed each other in a circle, a queue's wait or a flow's delay bound is over 10 days, a node with a `node` line needs over 10^15 bytes, or `check` has nothing to check. |
| 2 | The file can't be read, or the command line is wrong, as with a second `--node` or one that's on no flow's route. |
| 3 | The output couldn't be written. |
| 4 | A simulated packet was dropped or late. |
| 5 | `check` found a memory or a deadline `OVER`, even one that `--node` leaves out. |
| 141 | The output's reader stopped early, as `head` does. |

## Describing a network

A description has four kinds of line:

    priorities brake video    # the most urgent first
    link cab <-> switch  rate=100Mbit/s latency=4us
    link switch -> bogie rate=10Mbit/s  latency=2.5us..40us
    node switch cell=128B memory=32kB
    flow stop priority=brake packet=84B smallest=84B burst=168B rate=134.4kbit/s route=cab,switch,bogie deadline=2ms

- A **link** has a first-in, first-out queue for each priority at its sending end, even if that's where a
  flow starts. It always starts on the most urgent packet that's waiting, and never interrupts one. The
  whole packet reaches the next queue `latency` after its last bit was sent. `<->` declares a link each way.
- A `latency` that varies is written `SHORTEST..LONGEST`, each with its unit. Each packet may take any
  time in the range, but a link's packets arrive in the order in which they were sent, and several may
  arrive at once. Giving just the longest time isn't safe, since it leaves out that bunching.
- A **flow** sends packets of at most `packet`, counting all that they take on the wire. In any span of
  time it sends at most `burst` plus `rate` times that span, and that limit is called its *bucket*. It may
  give its `smallest` packet, which is otherwise 1B, and a `deadline` in whole nanoseconds.
- A **node** line is optional, and covers the queues of every link that leaves that node. It gives a
  `cell`, a `memory` or both. A *cell* is the unit in which the node hands out its memory. Each packet
  takes whole cells, which are otherwise 1B. Only `check` judges memories and deadlines.
- **Leaving out `smallest` makes queues of cells very large,** since each byte could then be a packet
  with a cell to itself. With cells of 128B, one such flow makes a queue 128 times its size in bytes.
- Every other field is required, and they go in any order. Declare priorities and links above the flows
  that use them, and put a `node` line below a link that names it.
- A **name** may have letters such as `ü`, but no blank or invisible character, which pasted text can
  leave behind. Any with Unicode's White_Space or Default_Ignorable_Code_Point property is refused, with
  its line and its number, such as `U+00A0`. **Letters that merely look alike still make different names,**
  as a Latin and a Cyrillic `a` do, or `ü` as one character and as two.
- Lines end with LF or CR LF. A `#` begins a comment, which is refused if it goes on after any other
  kind of line break.
- Sizes are in `B`, `kB` or `MB` (powers of 1,000), up to 1000MB. Rates are in `bit/s`, `kbit/s`,
  `Mbit/s` or `Gbit/s`, up to 1000Gbit/s. Times are in `ns`, `us`, `ms` or `s`, up to 10 days.

## How it works

The sizes come from *network calculus*, which compares the most traffic that can arrive in any span of
time, the *arrival curve*, with the least that's sure to be sent, the *service curve*. Each queue is
analysed after those that it depends on, in exact integers.

1. Its service curve is what the link has left after more urgent traffic and the largest less urgent
   packet, delayed by one of its own packets, since a packet keeps its room until it has all gone.
2. Its arrival curve is the sum of its flows' buckets, convolved with the links that bring them. The
   greatest vertical and horizontal distances between the curves are its size and its wait.
3. Deconvolving a flow's bucket by its share of the queue gives its bucket at the next hop. Its delay
   bound is the lower of the sum of its waits, and its delay through the convolution of its shares.
4. A link whose latencies differ by J may deliver in any span what it could have sent in one that's J
   longer. That adds to each flow's bucket, and to the link's own curve. Delays count the longest latency.
5. A queue of S bytes gets the whole part of S × K cells, where K is the most cells per byte that any
   packet of its flows can take. That's at `smallest`, or at the first length that spills into one more
   cell. Sizes are always printed in bytes.

The bounds can be generous. In the sample, the simulator fills most queues to over 90%. At the lowest
priority of a busy line of 12 switches it fills some to only 2%, and on a longer line far less. With 40
switches at 88% load, the least urgent queues get hundreds of megabytes. With 60 at 98%, the bounds pass 10
days, and the network is refused.

The simulator gives a third of its packets to each strategy. In *aligned* rounds every flow fires at
once. In *converging* rounds the bursts are timed to meet at one queue, just behind the largest less
urgent packet. In *scattered* rounds the times, sizes and pauses are random. A *whole* burst is the most
bytes, up to `burst`, that packets from `smallest` to `packet` can add up to. Where there are cells, some
aligned and converging rounds send their bursts at the length that takes the most cells per byte, and may
leave a remainder unsent. If a run is too short to be sure of sending every flow's burst whole, and at that
length for each size of cell on its route, its last line says that bursts were cut short, and how many
packets would be enough, if any would.

Each round also chooses how latencies vary. They're drawn at random, or all the longest, or *bunched*: each
link holds its first packet for the longest time and hurries those behind it, once or again and again.

There are two simulators, which give the same results. The *sweep* takes thousands of packets through one
link at a time, and only counts the packets of a round that it has run before. It gives up if a packet is
dropped or late, and the *event simulator*, which is about four times slower, starts that part of the run
again. So a run that `--shrink-to` makes overflow is slower. The event simulator also takes what doesn't
suit a sweep: cells, latencies that vary, links that feed each other in a circle, over 16 priorities on a
link, packets of over 65,535 bytes, huge bursts, and very slow links or very long times.

On four cores, 5,000 flows take about 5 ms to size, and 30 million of their packets take a little over a
second to simulate. `sh slow/load.sh tmp/tramq` times that. If latencies vary or queues have cells,
5 million packets take about as long.

## What's proved, and what's only tested

In short, it's proved that the sizes and delay bounds meet the conditions of network calculus. That those
conditions keep real packets safe is that theory's result, which is taken on trust and tested by simulation.

A proof holds for every input on which the program gives an answer. It doesn't promise an answer, since the
program could still stop at one of the checks that it makes while it runs. The proofs start once the
description has been read, and end before the figures are printed.

### Proved of the sizes and bounds

- An overloaded or circular network gets no sizes and no simulation.
- Once a flow has been read, it keeps its name and its route. The route isn't empty, and every link of it
  is counted, in the queue for the flow's priority.
- Each queue's size and wait allow for all that its flows can bring, however earlier latencies vary. They
  also allow for all more urgent traffic, for the largest less urgent packet having just begun, and for a
  packet keeping its room until it has all gone. Each flow's delay bound allows for every queue on its
  route, and each link's longest latency. These conditions are written out in src/sizing/safety.stet, and
  cover every span of whole picoseconds up to 106 days. `size` only prints figures that meet them, or that
  did before they were turned into cells.
- Before it's turned into cells, a queue has room for any one of its packets, for any one burst that starts
  there, and for what the links before it can bunch up of any one flow.
- A lone packet arrives within its delay bound, even if every link takes its longest time and has just
  begun the largest less urgent packet.
- A queue of cells holds any mix of its flows' packets that its size in bytes would, at every length from
  `smallest` to `packet`. Cells change no wait or delay bound, and no size at a node with no `node` line.
- A flow is only refused as too slow if both ways of bounding its delay, in step 3 above, give over 10 days.
- Each operation on curves is exact, or errs on the safe side. Links' rates, queues' bytes, and the
  nanoseconds and percentages that are worked out for a report are all rounded towards safety.

### Proved of `check` and `--node`

- `check` only exits with 0 if each memory holds the sum of its node's safe sizes, and no delay bound is
  over its deadline. It only exits with 5 if such a sum or bound is over its limit, though real traffic
  might never reach it. That covers the whole network, even with `--node`.
- For `size` and `simulate`, `--node` chooses just the queues of the links that leave the node, and the
  flows that cross a link to or from it. A name is refused if, and only if, there's no such flow.
- Each row that `check` keeps for a node is one of the whole report's. That it keeps the right ones is only
  tested.

### Proved of the simulator

- Within each round, a simulated source sends in order of time, sends no packet that's too short or too
  long, and never sends more than its bucket allows. That each source is given the right bucket, and that
  its packets reach the simulator, is only tested.
- No packets that a flow may send at once add up to more than what's worked out as its whole burst.
- A latency that varies stays within its range, and gives no packet an earlier arrival than the one sent
  before it. That the simulator uses those times, and keeps the order of packets that arrive together, is
  only tested.
- `simulate` only exits with 0 if it recorded no dropped packet, and no delay over its bound. No recorded
  peak is over its queue's size, but only because that's checked on every run: a packet that doesn't fit is
  dropped.
- The sweep loses none of a packet's details when it stores them compactly, and crossing a link adds just
  that link's latency. Given a queue's packets in order, it finds the true peak. It only skips a round if an
  earlier one had the same flows, starting times, ways of cutting up bursts, and counts of packets.

### Only tested

- Real packets keep within the sizes and bounds. The tests work cases by hand, simulate random networks
  loaded to as much as 100%, with cells and with fixed and varying latencies, try the ends of every range,
  and try the timings of one small network picosecond by picosecond.
- Descriptions are read correctly, a sound network is accepted, and a malformed one is refused. Each refusal
  has the right reason and exit code. That includes a queue whose own wait is too long, a node that needs
  too much, and having nothing to check.
- The bounds aren't needlessly large, and a queue gets no more cells than step 5 above says.
- `--node` prints the chosen rows in order, with the whole report's figures, and `check` counts the others
  that are `OVER`. The tests compare this with rows picked out of random networks' whole reports.
- `simulate` tries the sizes and bounds that `size` prints, or the share of the sizes that you asked for,
  and sends as many packets as you asked for. Its sources send as much as they may, and its links bunch
  packets up.
- A simulation with no remark on its last line has sent every flow's whole burst at once, and has sent
  bursts at the length that takes the most cells, for each size of cell on the flow's route.
- A simulation reports what really happened in it. The event simulator is compared with a simple model that
  looks at every picosecond. The sweep is compared with the event simulator, with packets of up to 65,535
  bytes, over a thousand links, and the longest times that it accepts. That comparison is all that covers
  the rest of the sweep, such as which packet it sends next, and that a skipped round would have ended alike.
- The quick ways to read a description, size it, make traffic and write tables give the same answers as
  slow, simple versions.
- The reports are laid out as shown here, and a large network takes seconds.

### Checked while it runs

The program stops if a sum or an index that isn't proved goes out of range, if a number is too large for the
sweep to store, or if a source would start before time 0. Only hashes, and the code that reads eight bytes
of text at once, are meant to wrap round.

## Finding your way round

| Where | What's there |
|-|-|
| src/main.stet | The command line, and all input and output |
| src/network.stet, src/units.stet | A network and its quantities, which every other part uses |
| src/reading/ | Reading a description |
| src/sizing/ | Finding the queues (layout.stet), bounding them (analysis.stet) and allotting their cells |
| src/simulation/ | A run (trial.stet), what each of its lanes sends, and the event simulator |
| src/simulation/traffic/ | The bursts and the sources that send them, for either simulator |
| src/simulation/sweep/ | The sweep, and all that only it needs |
| src/reporting/ | Choosing rows, judging memories and deadlines, and writing tables |
| src/command_tests/ | Tests of the whole command, with a file for each command or rule |
| test/, slow/ | Scripts that try the built program at full size, and time it |

A module's tests are beside it, in a `.tests` file, and its longer proofs are in `proofs/`. The
`plain_*.tests` files are slow, simple models that the real code has to match, so they're kept apart from
it. To check a change, run `stet prove --thorough` and then `stet test --thorough --scripts`. NOTES.md has
the rules that must always hold, and the finer ones that this page leaves out.
