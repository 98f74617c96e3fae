// A quick simulator for runs in which nothing goes wrong. It gives the same tally as `Simulator`,
// or else gives up. Like that one, it uses no curves.
//
// It has no list of events. It collects a *window* of releases, and takes them through one link at
// a time, each after those that feed it. A packet that wouldn't reach its next queue within the
// window is held for the next one. Rounds follow each other on one clock, far enough apart that
// only a late packet could meet the next round.
import hint
import ./packets { Key, Line, Packet, Run, far, never_arrives }
import ./simulator { FlowTally, QueueTally, Release, Tally }
import ./wiring { Junction, Stage, Wiring, delivered }

// A packet was dropped or late, or a time is too large for a key.
pub data GaveUp {}

pub type Sweep {
  wiring: read Wiring,
  window: Int,  // how many releases to collect
  rank_bits: Int where 0 <= it <= 60,
  max_clock: Int,   // Twice this fits in a key.
  round_gap: Int,   // longer than any delay bound
  offset: Int = 0,  // from the round's times to the clock
  clock: Int = 0,   // when the latest release was

  released: List<Packet> = [],
  last_releases: List<Int>,  // for each link

  // All of the window's streams, and then the packets of the link in hand
  arena: List<Packet> = [],
  arena_used: Size = 0,
  streams: List<Run>,
  counts: List<Size>,  // for each stream, and all 0 between uses

  // The packets that are left from the last window, and those for the next, link by link
  held: List<Packet> = [],
  held_taken: Size = 0,
  holding: List<Packet> = [],
  held_counts: List<Size>,  // for each queue
  free_times: List<Key>,    // for each stage

  // Space for the link in hand
  busy_queues: List<(Size, Run)> = [],
  heads: List<Size> = [],
  finishes: List<Key> = [],
  inputs: List<Run> = [],

  peaks: List<Int>,
  sent: List<Int>,
  worst_delays: List<Int>,
}

// Enough releases to outweigh the cost of visiting every stream, but few enough to stay in cache.
pub fn usual_window(wiring: Wiring) -> Int { max(2048, 3 * wiring.stream_count) }

pub fn Sweep.new(wiring: Wiring, window: Int) -> Sweep {
  // A link's releases have ranks 0 and 1, and what comes from link n has n + 2.
  rank_bits = u64(wiring.link_count + 1).bit_width()
  max_clock = (far >> rank_bits) / 4
  round_gap = (wiring.delay_bounds.max() else 0) + 1
  if round_gap > max_clock { fail GaveUp {} }
  for stage in wiring.stages {
    for junction in wiring.junctions[stage.first_queue..stage.end_queue] {
      if i128(stage.byte_time) * junction.largest_packet + stage.latency > max_clock {
        fail GaveUp {}
      }
    }
  }

  Sweep {
    wiring,
    window,
    rank_bits,
    max_clock,
    round_gap,
    last_releases: List.filled(wiring.link_count, -1),
    streams: List.filled(wiring.stream_count, Run { start: 0, end: 0 }),
    counts: List.filled(wiring.stream_count, 0),
    held_counts: List.filled(wiring.junctions.size, 0),
    free_times: List.filled(wiring.stages.size, -1),
    peaks: List.filled(wiring.junctions.size, 0),
    sent: List.filled(wiring.entrances.size, 0),
    worst_delays: List.filled(wiring.entrances.size, 0),
  }
}

// The round begins with empty queues, and its first release is at `start`.
pub fn Sweep.begin_round(edit self, start: Int) {
  if @clock > @max_clock / 8 {
    @drain()
    @clock = 0
    @last_releases.fill(-1)
    @free_times.fill(-1)
  }

  @offset = @clock + @round_gap - start
}

// A round's releases have to be in order of time, and no larger than their flows' packets.
pub inline fn Sweep.release(edit self, release: Release) {
  now = release.time + @offset
  if now > 2 * @max_clock { fail GaveUp {} }
  if @released.size >= @window and now > @clock { @sweep_until(now) }

  // An idle link starts on the first release of an instant, and the order of the rest only matters
  // within a queue.
  entrance = @wiring.entrances[release.flow]
  rank = Int(replace(edit @last_releases[entrance.link], now) == now)
  key = (now << @rank_bits) + rank
  @released.push(Packet { key, released: now, hop: entrance.hop, bytes: release.bytes })
  @counts[@wiring.routes[entrance.hop]] += 1
  @sent[release.flow] += 1
  @clock = now
}

// What has happened in all of the rounds.
pub fn Sweep.finish(edit self) -> Tally {
  @drain()
  for flow, worst_delay in @worst_delays {
    if worst_delay > @wiring.delay_bounds[flow] { fail GaveUp {} }
  }

  Tally {
    queues: @peaks.map(peak => QueueTally { peak }),
    flows: List.filled_by(@sent.size, flow => FlowTally {
      sent: @sent[flow],
      worst_delay: @worst_delays[flow],
    }),
  }
}

fn Sweep.drain(edit self) {
  @sweep_until(@clock + @round_gap)
  if not @held.is_empty() { fail GaveUp {} }
}

// Moves every packet as far as it gets before `end`.
fn Sweep.sweep_until(edit self, end: Int) {
  hint.no_inline()
  @arena_used = 0
  @make_room(@released.size + 2 * @wiring.source_streams.size)
  @place_streams(@wiring.source_streams)
  for packet in @released {
    edit stream = @streams[@wiring.routes[packet.hop]]
    @arena[stream.end] = Packet { ..packet, hop: packet.hop + 1 }
    stream.end += 1
  }

  @released.clear()
  for id in 0..@wiring.stages.size { @run_stage(id, end) }

  swap(edit @held, edit @holding)
  @holding.clear()
  @held_taken = 0

  // Or a long backlog would be copied from window to window too often.
  @window = max(@window, @held.size / 2)
}

// Gives each of these streams an empty run, with room for its count and a spare place on each side.
inline fn Sweep.place_streams(edit self, streams: [u32]) {
  var used = @arena_used
  for stream in streams {
    @streams[stream] = Run { start: used + 1, end: used + 1 }
    used += replace(edit @counts[stream], 0) + 2
  }

  @arena_used = used
}

inline fn Sweep.make_room(edit self, size: Int) {
  if @arena.size < size { @arena.grow_to(size, never_arrives) }
}

fn Sweep.run_stage(edit self, id: Int, end: Int) {
  stage = @wiring.stages[id]

  // The link's packets are laid out above all of the room that its own streams could need.
  var packet_count = 0, output_count = 0
  @busy_queues.clear()
  for queue in stage.first_queue..stage.end_queue {
    junction = @wiring.junctions[queue]
    var count = @held_counts[queue]
    for stream in @streams[junction.first_input..junction.end_input] { count += stream.size() }
    if count == 0 { continue }

    start = packet_count + @busy_queues.size
    @busy_queues.push((queue, Run { start, end: start + count }))
    packet_count += count
    output_count += junction.outputs.size
  }

  if packet_count == 0 { return }

  base = @arena_used + packet_count + 2 * output_count
  size = packet_count + @busy_queues.size
  @make_room(base + size)
  if @finishes.size < size { @finishes.grow_to(size, 0) }

  @heads.clear()
  for at in 0..@busy_queues.size {
    (queue, run) = @busy_queues[at]
    @gather(queue, to: base + run.start, spare: base + size)
    @arena[base + run.end] = never_arrives
    @heads.push(run.start)
  }

  last_rank = (1 << @rank_bits) - 1
  var line = Line {
    byte_time: stage.byte_time << @rank_bits,
    last_rank,
    free: @free_times[id],
    limit: max(end - stage.latency, 0) << @rank_bits,
  }

  packets.serve(@arena[base..base + size], edit @finishes[..size], edit @heads, edit line)
  @free_times[id] = line.free

  // This turns a packet's finish into its key at the next link.
  crossing = (stage.latency << @rank_bits) - last_rank + stage.link + 2
  for at in 0..@busy_queues.size {
    (queue, run) = @busy_queues[at]
    unsent = @heads[at]
    junction = @wiring.junctions[queue]
    @peaks[queue] = packets.peak(
      @arena[base + run.start..base + run.end + 1],
      @finishes[run.start..unsent],
      junction.largest_packet,
      known: @peaks[queue],
    )
    if @peaks[queue] > junction.size { fail GaveUp {} }

    @holding.extend(@arena[base + unsent..base + run.end])
    @held_counts[queue] = run.end - unsent
    @pass_on(junction, base, Run { start: run.start, end: unsent }, crossing)
  }
}

// Puts all of a queue's packets in order of arrival, starting at `to`, and empties its streams.
fn Sweep.gather(edit self, queue: Size, to: Size, spare: Size) {
  held = @held[@held_taken..@held_taken + @held_counts[queue]]
  @arena[to..to + held.size].copy_from(held)
  @held_taken += held.size
  after_held = to + held.size

  junction = @wiring.junctions[queue]
  @inputs.clear()
  for edit stream in @streams[junction.first_input..junction.end_input] {
    if stream.size() > 0 { @inputs.push(stream) }
    stream.end = stream.start
  }

  if @inputs is [only] { @arena.copy_items(only.start, after_held, only.size()) }

  // As in Huffman's method, the two shortest runs are merged each time. The streams are roughly in
  // order of length, and so are the merged runs that follow them.
  stream_count = @inputs.size
  var next_stream = 0, next_merged = stream_count, free = spare
  for merges_left in reverse 1..stream_count {
    var pair = [Run { start: 0, end: 0 }; 2]
    for edit run in pair {
      is_stream = next_merged == @inputs.size
        or (next_stream < stream_count
          and @inputs[next_stream].size() < @inputs[next_merged].size())
      run = @inputs[if is_stream { next_stream } else { next_merged }]
      next_stream += Int(is_stream)
      next_merged += Int(not is_stream)
    }

    var start = after_held
    if merges_left > 1 {
      merged = Run { start: free + 1, end: free + 1 + pair[0].size() + pair[1].size() }
      (start, free) = (merged.start, merged.end + 1)
      @make_room(free)
      @inputs.push(merged)
    }

    packets.merge(edit @arena, pair[0], pair[1], start)
  }
}

// Deals out the packets that a queue has sent, which are at `base` plus `sent`, to its streams.
fn Sweep.pass_on(edit self, junction: Junction, base: Size, sent: Run, crossing: Int) {
  finishes = @finishes[sent.start..sent.end]
  first = base + sent.start
  routes = @wiring.routes
  if junction.outputs == [delivered] {
    for at, packet in @arena[first..first + finishes.size] {
      edit worst = @worst_delays[routes[packet.hop + 1]]
      worst = max(worst, ((finishes[at] + crossing) >> @rank_bits) - packet.released)
    }

    return
  }

  if junction.outputs is [only] {
    @counts[only] = finishes.size
  } else {
    for packet in @arena[first..first + finishes.size] { @counts[routes[packet.hop]] += 1 }
  }

  @place_streams(junction.outputs)
  for at, finish in @finishes[sent.start..sent.end] {
    packet = @arena[first + at]
    edit stream = @streams[routes[packet.hop]]
    @arena[stream.end] = Packet { ..packet, key: finish + crossing, hop: packet.hop + 1 }
    stream.end += 1
  }

  if junction.outputs[0] == delivered {
    for packet in @arena[@streams[delivered].start..@streams[delivered].end] {
      edit worst = @worst_delays[routes[packet.hop]]
      worst = max(worst, (packet.key >> @rank_bits) - packet.released)
    }
  }
}
