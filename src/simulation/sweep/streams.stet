// The packets that are between one queue and the next, during one window of a sweep.
import /src/simulation/simulator { Release }
import ./packets {
  Crossing, Key, Packets, RankBits, Run, Ticks, hop_of, key_of, max_tag_release, tag_of,
}
import ./wiring { Junction, Wiring }

const nothing = Run { start: 0, end: 0 }

pub type Streams {
  // The streams are below `used`, and the rest is free for the link in hand.
  pub packets: Packets,
  pub readonly used: Int = 0,
  pub readonly runs: List<Run>,  // for each stream

  counts: List<Int>,         // for each stream, and all 0 between uses
  last_releases: List<Int>,  // for each link
  ids: List<u32> = [],
  merging: List<Run>,
}

pub fn Streams.new(wiring: Wiring, reserved: Int) -> Streams {
  most_inputs = wiring.junctions.map(each => each.end_input - each.first_input).max() else 0
  Streams {
    packets: Packets(reserved),
    runs: List.filled(wiring.stream_count, nothing),
    counts: List.filled(wiring.stream_count, 0),
    last_releases: List.filled(wiring.link_count, -1),
    merging: List.filled(2 * most_inputs, nothing),
  }
}

// Fills the sources' streams with the releases from `first` on, and adds those to each flow's count
// in `sent`. Every stream has to have been taken.
pub simd fn Streams.begin_window(
  edit self,
  wiring: Wiring,
  released: [Release],
  first: Size,
  rank_bits: RankBits,
  edit sent: [Int],
) {
  require first <= released.size <= max_tag_release
  proved require rank_bits >= 1

  // Each stream's count is how much its flows' counts grow.
  entrances = wiring.entrances[..]
  for flow, entrance in entrances { @counts[entrance.stream] -= sent[flow] }
  for release in released[first..] { sent[release.flow] += 1 }
  for flow, entrance in entrances { @counts[entrance.stream] += sent[flow] }

  @used = 0
  @place(wiring.source_streams)
  @packets.make_room(@used)
  @last_releases.fill(-1)
  var last_time = -1, last_flow: u32 = 0, rank = 0
  for at in first..released.size {
    Release { time, flow, bytes } = released[at]
    entrance = entrances[flow]

    // An idle link starts on its first release of an instant, so that flow has the rank 0. The
    // order of the rest only matters within a queue.
    is_tie = time == last_time
    rank &= Int(is_tie)
    if is_tie & (flow != last_flow) {
      @last_releases[entrances[last_flow].link] = time
      rank = Int(@last_releases[entrance.link] == time)
    }

    @push(entrance.stream, key_of(time, rank, rank_bits), tag_of(entrance.hop, at, bytes))
    (last_time, last_flow) = (time, flow)
  }
}

// Gives each of these streams an empty run, with room for its count.
inline fn Streams.place(edit self, streams: [u32]) {
  var used = @used
  for stream in streams {
    @runs[stream] = Run { start: used, end: used }
    used += replace(edit @counts[stream], 0)
  }

  @used = used
}

inline fn Streams.push(edit self, stream: u32, key: Key, tag: u64) {
  to = @runs[stream].end
  @packets.keys[to] = key
  @packets.tags[to] = tag
  @runs[stream].end = to + 1
}

// How many packets are on their way to a queue.
pub inline fn Streams.count_into(self, junction: Junction) -> Int {
  @runs[junction.first_input..junction.end_input].sum(run => run.size())
}

// Takes all that are on their way to a queue, and puts them at `to` in order of arrival. It may
// write over anything from `spare` on.
pub fn Streams.take_into(edit self, junction: Junction, to: Int, spare: Int) {
  var count = 0
  for edit run in @runs[junction.first_input..junction.end_input] {
    @merging[count] = run
    count += Int(run.size() > 0)
    run = nothing
  }

  if count == 1 { return @packets.copy_run(@merging[0], to) }

  // As in Huffman's method, the two shortest runs are merged each time. The streams are roughly in
  // order of length, and so are the merged runs that follow them.
  var next_stream = 0, next_merged = count, end_merged = count, free = spare
  for merges_left in reverse 1..count {
    var pair = [nothing; 2]
    for edit run in pair {
      is_shorter = @merging[next_stream].size() < @merging[next_merged].size()
      is_stream = (next_merged == end_merged) | ((next_stream < count) & is_shorter)
      run = @merging[if is_stream { next_stream } else { next_merged }]
      next_stream += Int(is_stream)
      next_merged += Int(not is_stream)
    }

    var start = to
    if merges_left > 1 {
      (start, free) = (free, free + pair[0].size() + pair[1].size())
      @packets.make_room(free)
      @merging[end_merged] = Run { start, end: free }
      end_merged += 1
    }

    @packets.merge(pair[0], pair[1], start)
  }
}

// Shares out what a queue has sent among the streams that leave it.
pub fn Streams.pass_on(
  edit self,
  wiring: Wiring,
  junction: Junction,
  sent: Run,
  finishes: [Ticks],
  crossing: Crossing,
) {
  if junction.only_output() is some(stream) {
    @packets.cross(sent, finishes, crossing, wiring.next_hops, to: @used)
    return @claim_run(stream, sent.size())
  }

  @packets.cross(sent, finishes, crossing, wiring.next_hops, to: sent.start)
  var rest = sent
  for output in junction.thick_outputs {
    count = @packets.peel(rest, output.first_hop, output.end_hop, to: @used)
    @claim_run(output.stream, count)
    rest.end -= count
  }

  if junction.thin_outputs is [stream] {
    @packets.copy_run(rest, to: @used)
    return @claim_run(stream, rest.size())
  }

  @deal(wiring, rest, junction.thin_outputs)
}

// The next `count` packets are this stream's.
inline fn Streams.claim_run(edit self, stream: u32, count: Int) {
  @runs[stream] = Run { start: @used, end: @used + count }
  @used += count
}

// Shares out a run's packets one at a time. `outputs` has every stream that leads to their hops.
fn Streams.deal(edit self, wiring: Wiring, run: Run, outputs: [u32]) {
  // This is a loop of its own, since a store whose address is slow to come holds up later loads.
  @ids.grow_to(run.size(), 0)
  edit ids = @ids[..run.size()]
  for at, tag in @packets.tags[run.start..run.end] { ids[at] = wiring.streams_into[hop_of(tag)] }
  for id in ids { @counts[id] += 1 }

  @place(outputs)
  for at in 0..run.size() {
    @push(@ids[at], @packets.keys[run.start + at], @packets.tags[run.start + at])
  }
}
