# Reviews

## 2027-01-06, of 48e8c25: no bug found

### What I tried
- About 39,000 random descriptions, with numbers out to the ends of every range. The 27,000 that were
  accepted went through all three commands, with and without `--node`. None panicked, took over 2 s, or
  had a dropped or late packet at full size. Every `--node` report had just the right rows of the whole one.
- A separate simulator in exact fractions, written from README.md's model, on 1,320 small networks with
  cells, latency ranges and rounded rates. No printed size or delay bound was exceeded, and `check`'s exit
  code always agreed with the figures from `size`.
- 28 networks of 5,000 flows: lines, stars and fans, with up to 5,000 priorities, ranges, cells, long
  bursts, and one fast flow among slow ones. Sizing took at most 0.04 s, and 5 million packets 3.6 s.
- 15,000 damaged copies of the sample, which the quick and the plain reader treated alike.
- A byte order mark, CR LF, lone CRs, UTF-16, odd names, a doubled file, a file cut at every byte, a link,
  a pipe, a report as input, full and closed outputs, and limits that are a byte or a nanosecond too small.

### Gaps for the owner to decide
Each follows README.md or NOTES.md, but could hurt a user. The worst is first.

1. **`simulate` can pass a shrunk queue that one legal burst overflows, with no remark.** Take this, with
   20 such flows:

       priorities p
       link a -> b rate=8Mbit/s latency=1us
       flow f0 priority=p packet=1000B burst=1500B rate=8kbit/s route=a,b smallest=600B

   Each may send two packets of 750B at once, which is 30,000B in all. `simulate --shrink-to 70` gives the
   queue 21,014B, peaks at 20,000B and says `passed`, even with 20 million packets. Without `smallest`, it
   fails. NOTES.md counts a burst as whole when a short remainder is left unsent, but here that's a third
   of it, and rule 7 reads as promising more. The size that `size` prints is safe. Should such a burst be
   sent in full, or the run get a remark?
2. **A file that's cut short can turn `check` from `FAILED` to `passed`.** With just the one flow above,
   put `node a memory=2kB` before it and `deadline=1us` at its end, and `check` exits with 5. Cut the file
   just before `deadline`, and it exits with 0. NOTES.md names lost lines and hops, but not lost limits.
   Should a description be able to mark its end?
3. **Names that look the same can be different nodes.** A name may have a no-break or zero-width space, as
   pasted text can. Give `a` a memory of 2kB, and that flow on each of two links, to `b` and to `c`. It needs
   3,002B, and `check` fails. Put U+00A0 or U+200B after `a` in the second link and its route, and `check`
   passes with 1,501B. Should such names be refused?
4. **A long, busy line gets sizes too large to use, or none.** I put 5,000 flows with 2,000B bursts, in
   four priorities, between random switches on a one-way line of 1Gbit/s links. With 12 switches at 88% load,
   the largest queue gets 35MB and peaks at 1.2MB. With 40, it gets 6GB, which is more than any `memory` may
   be, and peaks at 155kB. With 60 at 98%, the network is refused. SPEC.md allows generous bounds. Are
   these too generous?
5. **`check --node` can end `FAILED: 0 of 1 memories and 0 of 0 deadlines exceeded`,** when a flow
   elsewhere misses its deadline. Only standard error says why, so a saved report doesn't. This is the open
   question in NOTES.md.

## 2027-01-06, of 2e5c9f1: one bug, in `simulate`

### Bug: with three sizes of cell on a route, a run with no remark can skip the costliest burst
    priorities p
    link a -> b rate=1Gbit/s latency=1us
    link b -> c rate=1Gbit/s latency=1us
    link c -> d rate=10Mbit/s latency=1us
    node a cell=512B
    node b cell=256B
    node c cell=128B
    flow f priority=p packet=256B burst=258B smallest=84B rate=8kbit/s route=a,b,c,d

Run `simulate --shrink-to 75 --packets 48`, which is the count that a shorter run tells you to try.

- **The right answer** is `FAILED`, or at least a remark. c->d gets three cells, and one burst, sent as two
  packets of 129B, takes four. README.md says that a run with no remark has sent every flow's whole burst,
  in some rounds at the length that takes the most cells. There's no remainder, so this isn't gap 1 above.
- **The program** prints `passed: 48 packets sent, 0 dropped, 0 late`, and exits with 0. So do 6 of the
  seeds from 1 to 12. With a million packets, it drops 7,969.
- **It happens with the default packets and seed too.** Take 5,000 such flows, each from its own `a` and `b`,
  with `burst=645B rate=1kbit/s`. `--shrink-to 86` gives c->d 5,504,256B, and their bursts take 6,400,000B in
  packets of 129B. It peaks at 4,480,000B and says `passed`, with no remark. Of the 12 seeds, 8 pass.

The sizes that `size` prints are safe in both cases.

### What I tried
- 12,000 random networks of up to 2,000 flows, many with ties, against a build with the sweep turned off.
  A quarter also ran on one core, and a quarter through the build from before `--node`. Every output was
  the same, with the count of packets that was asked for. With 5,000 flows, the older build is no faster.
- 20,000 random meshes, against a separate judge of overloads and circles, and S × K found by trying every
  length. Each link or circle that a refusal named was a true one. Shuffling lines and fields, and writing
  numbers in other units, changed no figure.
- 4,000 networks with one flow removed, or one packet, burst, rate or range made smaller. No figure grew.
- Rings, latencies of 500 ms, cells with no `smallest`, and 100,000 flows, at full size and overflowing.
  Five million packets took at most 2 s and about 300MB.
- Whether the bursts fill a queue when sources are far apart, or a fast flow runs beside a slow one.
- Node names that look like commands or options, 13,687 characters in a name, the ends of the options'
  ranges, odd file names, a named pipe, a closed input, and input that comes a byte at a time.

### Gaps for the owner to decide
1. **`filled` and `reached` can be far below what legal traffic does, with no remark.** Take this:

       priorities hi lo
       link a -> b rate=100Mbit/s latency=1us
       flow h priority=hi packet=100B burst=100kB rate=99Mbit/s route=a,b
       flow l priority=lo packet=100B burst=100B rate=80kbit/s route=a,b

   By default, the `lo` queue is 30.9% full and `l` reaches 31.5% of its bound. With 50 million packets,
   those are 98.8% and 99.9%. And the sample's rear->middle door queue falls from 96.8% to 49.5% when the
   file also has 5,000 flows that share no link with it. README.md only explains a low figure as a generous
   bound, so a user might trim that queue. Should it, or the report, warn against that?
2. **`--node front --node rear` prints just the rows of `rear`,** and says nothing of `front`. Should a
   second `--node` be refused?
