// A quick simulator for runs in which nothing goes wrong. It gives the same tally as `Simulator`,
// or else gives up. Like that one, it uses no curves.
//
// It has no list of events. It collects a *window* of releases, and takes them through one link at
// a time, each after those that feed it. A packet that wouldn't reach its next queue within the
// window is held for the next one. Rounds follow each other on one clock, far enough apart that
// only a late packet could meet the next round.
import /src/simulation/simulator { FlowTally, QueueTally, Release, Tally }
import /src/sizing/analysis { Bounds }
import ./packets {
  ByteTime, Crossing, Key, Packets, RankBits, Run, Ticks, far, release_of, slack, tag_of,
}
import ./sending { Line }
import ./streams { Streams }
import ./wiring { Wiring, delivered }

// A packet was dropped or late, or the times or the backlog don't suit a sweep.
pub data GaveUp {}

pub type Sweep {
  wiring: read Wiring,
  window: Int,        // how many releases to collect
  max_releases: Int,  // A larger burst or backlog would take less memory in the simulator.
  credit: Int,        // This runs out if windows keep ending less than an eighth full.
  rank_bits: RankBits,
  max_clock: Int,   // Four times this fits in a key.
  round_gap: Int,   // longer than any delay bound
  offset: Int = 0,  // from the round's times to the clock
  clock: Int = 0,   // when the latest release was

  // With their times on the clock: the held packets' releases, and from `first_new` the window's
  released: List<Release> = [],
  first_new: Size = 0,
  free_times: List<Key>,  // for each stage
  streams: Streams,

  // The packets that are left from the last window, and those for the next, link by link
  held: Packets,
  held_taken: Int = 0,
  held_counts: List<Int>,  // for each queue
  holding: Packets,
  holding_count: Int = 0,
  held_releases: List<Release> = [],

  // Space for the link in hand
  busy_queues: List<(Size, Run)> = [],
  heads: List<Size> = [],
  times: List<Ticks> = [],

  peaks: List<Int>,
  sent: List<Int>,
  worst_delays: List<Int>,
}
  claim @wiring.link_count + 2 <= 1 << @rank_bits
  claim @peaks.size == @wiring.junctions.size
  claim every queue, peak in @peaks { peak <= max(@wiring.junctions[queue].size, 0) }

// Enough releases to outweigh the cost of visiting every stream, but few enough to stay in cache.
// A packet takes more room if its route is long.
pub fn usual_window(wiring: Wiring) -> Int {
  flows = wiring.entrances.size
  room_each = max(wiring.next_hops.size / flows, 10)
  max(flows, max(16_384, 20 * wiring.stream_count) / room_each)
}

pub fn Sweep.new(wiring: Wiring, window: Int) -> Sweep {
  // A link's releases have ranks 0 and 1, and what comes from link n has n + 2.
  rank_bits = u64(wiring.link_count + 1).bit_width()
  max_clock = (far >> rank_bits) / 4
  round_gap = (wiring.delay_bounds.max() else 0) + 1
  if round_gap > max_clock { fail GaveUp {} }
  for stage in wiring.stages {
    if stage.latency > max_clock or stage.byte_time >= (1 << 42) >> rank_bits { fail GaveUp {} }
  }

  var sweep = Sweep {
    wiring,
    window,
    max_releases: (16 * window).clamp(1 << 16, packets.max_tag_release),
    credit: 32 * window,
    rank_bits,
    max_clock,
    round_gap,
    free_times: List<Key>.filled(wiring.stages.size, 0),
    streams: Streams(wiring, reserved: 32 * window),
    held: Packets(reserved: 8 * window),
    holding: Packets(reserved: 8 * window),
    held_counts: List.filled(wiring.junctions.size, 0),
    peaks: List.filled(wiring.junctions.size, 0),
    sent: List.filled(wiring.entrances.size, 0),
    worst_delays: List.filled(wiring.entrances.size, 0),
  }

  sweep.released.reserve(8 * window)
  sweep.held_releases.reserve(8 * window)
  sweep.times.reserve(8 * window)
  sweep
}

// The round begins with empty queues, and its first release is at `start`.
pub fn Sweep.begin_round(edit self, start: Int) {
  if @clock > @max_clock / 2 {
    @drain()
    @clock = 0
    @free_times.fill(0)
  }

  @offset = @clock + @round_gap - start
}

// A round's releases have to be in order of time, and no larger than their flows' packets.
pub fn Sweep.release(edit self, releases: [Release]) {
  // A window can't end in the middle of an instant.
  var taken = (@window - (@released.size - @first_new)).clamp(0, releases.size)
  @collect(releases[..taken])
  while taken < releases.size and releases[taken].time + @offset == @clock {
    if @released.size > @max_releases { fail GaveUp {} }
    @collect(releases[taken..taken + 1])
    taken += 1
  }

  if taken < releases.size {
    @sweep_until(releases[taken].time + @offset)
    @release(releases[taken..])
  }
}

inline fn Sweep.collect(edit self, releases: [Release]) {
  first = @released.size
  @released.extend(releases)
  for edit release in @released[first..] { release.time += @offset }
  if releases.last() is some(last) { @clock = last.time + @offset }
}

// Counts packets from a round that it has run before.
pub fn Sweep.count_repeated(edit self, flow: Size, count: Int) { @sent[flow] += count }

// What has happened in all of the rounds.
pub fn Sweep.finish(edit self) -> Tally {
  claim every bounds: Bounds {
    if succeeds and @wiring.has_limits_of(bounds) { result.agrees_with(bounds) }
  }

  @drain()
  for flow, worst_delay in @worst_delays {
    if worst_delay > @wiring.delay_bounds[flow] { fail GaveUp {} }
  }

  Tally {
    queues: @peaks.map(peak => QueueTally { peak }),
    flows: List.filled_by(@sent.size, flow => FlowTally {
      sent: @sent[flow],
      worst_delay: @worst_delays[flow],
    }),
  }
}

fn Sweep.drain(edit self) {
  @sweep_until(@clock + @round_gap)
  if not @released.is_empty() { fail GaveUp {} }
}

// Moves every packet as far as it gets before `end`.
fn Sweep.sweep_until(edit self, end: Int) {
  if end > 3 * @max_clock or @released.size > @max_releases { fail GaveUp {} }

  // Each window visits every stream, which doesn't pay if the clock keeps cutting windows short.
  @credit += 8 * (@released.size - @first_new) - @window
  if @credit < 0 { fail GaveUp {} }

  @streams.begin_window(@wiring, @released, @first_new, @rank_bits, edit @sent)
  for id in 0..@wiring.stages.size { @run_stage(id, end) }
  @carry_over()
}

// Keeps the packets that are being held, and only their releases, for the next window.
fn Sweep.carry_over(edit self) {
  @held_releases.clear()
  for at, edit tag in @holding.tags[..@holding_count] {
    @held_releases.push(@released[release_of(tag)])
    tag = tag_of(packets.hop_of(tag), at, packets.bytes_of(tag))
  }

  @released.clear()
  @released.extend(@held_releases)
  @first_new = @released.size
  swap(edit @held, edit @holding)
  (@held_taken, @holding_count) = (0, 0)

  // Or a long backlog would be copied from window to window too often.
  @window = max(@window, @first_new / 2)
}

fn Sweep.run_stage(edit self, id: Int, end: Int) {
  stage = @wiring.stages[id]
  var size = 0
  @busy_queues.clear()
  for queue in stage.first_queue..stage.end_queue {
    count = @held_counts[queue] + @streams.count_into(@wiring.junctions[queue])
    if count == 0 { continue }

    @busy_queues.push((queue, Run { start: size, end: size + count }))
    size += (count + slack).round_up(8)
  }

  if size == 0 { return }

  // The link's queues are laid out above all of the room that its own streams could need.
  base = @streams.used.round_up(8) + size
  @gather(base, size)

  last_rank = (1 << @rank_bits) - 1
  limit = max(end - stage.latency, 0) << @rank_bits
  var line = Line { last_rank, free: @free_times[id], limit }
  byte_time = ByteTime(stage.byte_time << @rank_bits)
  @streams.packets.note_durations(Run { start: base, end: base + size }, byte_time, edit @times)
  sending.serve(
    @streams.packets.keys[base..base + size],
    edit @times[..size],
    edit @heads,
    edit line,
  )
  @free_times[id] = line.free

  crossing = Crossing(stage.latency, rank: stage.link + 2, @rank_bits)
  for at in 0..@busy_queues.size {
    (queue, run) = @busy_queues[at]
    sent = Run { start: base + run.start, end: base + @heads[at] }
    @note_peak(queue, sent, end: base + run.end, first_time: run.start)
    @hold(queue, Run { start: sent.end, end: base + run.end })
    @pass_on(queue, sent, first_time: run.start, crossing)
  }
}

// Lays out each busy queue's packets in order of arrival, with those that were held first.
inline fn Sweep.gather(edit self, base: Int, size: Int) {
  @streams.packets.make_room(base + size)
  if @times.size < size { @times.grow_to(size, 0) }

  @heads.clear()
  for (queue, run) in @busy_queues {
    held = Run { start: @held_taken, end: @held_taken + @held_counts[queue] }
    if held.size() > 0 { @streams.packets.copy_in(@held, held, to: base + run.start) }
    @held_taken = held.end

    to = base + run.start + held.size()
    @streams.take_into(@wiring.junctions[queue], to, spare: base + size)
    @streams.packets.keys[base + run.end] = far
    @heads.push(run.start)
  }
}

// The queue's packets stop at `end`, and their finishes are in `times` from `first_time`.
inline fn Sweep.note_peak(edit self, queue: Size, sent: Run, end: Int, first_time: Int) {
  junction = @wiring.junctions[queue]
  if (end - sent.start) * junction.largest_packet <= @peaks[queue] { return }

  peak = sending.peak(
    @streams.packets.keys[sent.start..end + 1],
    @streams.packets.tags[sent.start..end + 1],
    @times[first_time..first_time + sent.size()],
    junction.largest_packet,
    known: @peaks[queue],
  )
  if peak > junction.size { fail GaveUp {} }
  @peaks[queue] = peak
}

inline fn Sweep.hold(edit self, queue: Size, unsent: Run) {
  @held_counts[queue] = unsent.size()
  if unsent.size() == 0 { return }

  @holding.make_room(@holding_count + unsent.size())
  @holding.copy_in(@streams.packets, unsent, to: @holding_count)
  @holding_count += unsent.size()
}

inline fn Sweep.pass_on(edit self, queue: Size, sent: Run, first_time: Int, crossing: Crossing) {
  junction = @wiring.junctions[queue]
  if junction.only_output() == delivered {
    finishes = @times[first_time..first_time + sent.size()]
    tags = @streams.packets.tags[sent.start..sent.end]
    return deliver(
      tags,
      at => crossing.key_after(finishes[at]) >> @rank_bits,
      @released,
      edit @worst_delays,
    )
  }

  @streams.pass_on(@wiring, junction, sent, @times[first_time..], crossing)
  if junction.delivers {
    Run { start, end } = @streams.runs[delivered]
    (keys, tags) = (@streams.packets.keys[start..end], @streams.packets.tags[start..end])
    deliver(tags, at => keys[at] >> @rank_bits, @released, edit @worst_delays)
  }
}

simd fn deliver(
  tags: [u64],
  arrival: fn(Size) -> Int,
  released: [Release],
  edit worst_delays: [Int],
) {
  for at, tag in tags {
    release = released[release_of(tag)]
    delay = arrival(at) - release.time
    if delay > worst_delays[release.flow] { worst_delays[release.flow] = delay }
  }
}
