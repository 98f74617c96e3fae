// Where a sweep keeps its packets, and the loops that move them about, eight at a time.
import cpu/simd
import cpu/simd512

// A time and a rank in one number, so that one comparison orders two arrivals at a link. The rank
// is in the low bits, and says which comes first at one instant. A merge uses four more bits.
pub type Key = Int where 0 <= it < 1 << 59

pub type RankBits = Int where 0 <= it <= 40

pub inline fn key_of(time: Int, rank: Int, rank_bits: RankBits) -> Key {
  proved require 0 <= rank < 1 << rank_bits

  // Keys compare by their times, and then by their ranks.
  claim result >> rank_bits == time and result & ((1 << rank_bits) - 1) == rank

  time * (1 << rank_bits) + rank
}

// No packet arrives this late.
pub const far = 1 << 58

// A tag has a packet's hop, above its position in a list of releases, above its size in bytes.
pub const max_tag_hop = (1 << 24) - 1
pub const max_tag_release = (1 << 24) - 1
pub const max_tag_bytes = (1 << 16) - 1

pub type Hop = u32 where it <= max_tag_hop

pub inline fn tag_of(hop: Int, release: Int, bytes: Int) -> u64 {
  require 0 <= hop <= max_tag_hop, 0 <= release <= max_tag_release, 0 <= bytes <= max_tag_bytes
  claim hop_of(result) == hop and release_of(result) == release and bytes_of(result) == bytes

  (u64(hop) << 40) | (u64(release) << 16) | u64(bytes)
}

pub inline fn hop_of(tag: u64) -> Int { Int(tag >> 40) }
pub inline fn release_of(tag: u64) -> Int { Int((tag >> 16) & max_tag_release) }
pub inline fn bytes_of(tag: u64) -> Int { Int(tag & max_tag_bytes) }

// The time of a byte on a link, in the steps of a key. That of any packet is then a `Ticks`.
pub type ByteTime = Int where 0 <= it < 1 << 42
pub type Ticks = Int where 0 <= it < far

// The loops here may read and write this many places beyond the end of a run.
pub const slack = 8

// Positions in a Packets.
pub data Run { start: Int, end: Int }

pub inline fn Run.size(self) -> Int { @end - @start }

// A packet is a key, which says when it reaches its next queue, and a tag.
pub data Packets { keys: List<Key> = [], tags: List<u64> = [] } where tags.size == keys.size

// Room that's only reserved costs no memory, and saves moving the lists as they grow.
pub fn Packets.new(reserved: Int) -> Packets {
  var packets = Packets {}
  packets.keys.reserve(reserved)
  packets.tags.reserve(reserved)
  packets
}

pub inline fn Packets.make_room(edit self, size: Int) {
  if @keys.size < size + slack { @grow(size + slack) }
}

fn Packets.grow(edit self, size: Int) {
  @keys.grow_to(size, 0)
  @tags.grow_to(size, 0)
}

inline fn row<T: Plain>(items: [T], at: Int) -> [T; 8] {
  part = items[at..at + 8]
  var loaded = [part[0]; 8]
  for k in 0..8 { loaded[k] = part[k] }
  loaded
}

inline fn store<T: Plain>(edit items: [T], at: Int, values: [T; 8]) {
  edit part = items[at..at + 8]
  for k in 0..8 { part[k] = values[k] }
}

pub simd fn Packets.copy_in(edit self, from: Packets, run: Run, to: Int) {
  simd512.enable()
  for at in 0..run.size() by 8 {
    store(edit @keys, to + at, row(from.keys, run.start + at))
    store(edit @tags, to + at, row(from.tags, run.start + at))
  }
}

pub simd fn Packets.copy_run(edit self, run: Run, to: Int) {
  simd512.enable()
  for at in 0..run.size() by 8 {
    (keys, tags) = (row(@keys, run.start + at), row(@tags, run.start + at))
    store(edit @keys, to + at, keys)
    store(edit @tags, to + at, tags)
  }
}

// Merges two runs that are in order and have no key in common. Equal keys keep their order.
//
// Of eight from `a` and eight from `b` reversed, the lower of each pair are the eight that come
// next. They rise and then fall, so three rounds of exchanges sort them.
pub simd fn Packets.merge(edit self, a: Run, b: Run, to: Int) {
  simd512.enable()
  var at_a = a.start, at_b = b.start
  for at in to..to + a.size() + b.size() by 8 {
    from_a = numbered(row(@keys, at_a), first: 0, count: a.end - at_a)
    from_b = numbered(row(@keys, at_b), first: 8, count: b.end - at_b)
    var lower: [Numbered; 8] = [0; 8], is_from_a: u8 = 0
    for k in 0..8 {
      lower[k] = min(from_a[k], from_b[7 - k])
      is_from_a |= if from_a[k] < from_b[7 - k] { u8(1) << k } else { 0 }
    }

    order = exchanged(exchanged(exchanged(lower, 4), 2), 1)
    var keys: [Key; 8] = [0; 8]
    for k in 0..8 { keys[k] = order[k] >> 4 }
    tags = picked(row(@tags, at_a), row(@tags, at_b), order)
    store(edit @keys, at, keys)
    store(edit @tags, at, tags)
    at_a += is_from_a.count_ones()
    at_b += 8 - is_from_a.count_ones()
  }
}

// A key with a number from 0 to 15 below it.
type Numbered = Int where 0 <= it

// Numbers the first `count` keys from `first`, and makes the others come last.
inline fn numbered(keys: [Key; 8], first: Int, count: Int) -> [Numbered; 8] {
  require 0 <= first <= 8

  var out: [Numbered; 8] = [0; 8]
  for k in 0..8 {
    out[k] = if k < count { (keys[k] << 4) + first + k } else { Int.max_value() }
  }

  out
}

inline fn exchanged(values: [Numbered; 8], distance: Int) -> [Numbered; 8] {
  var out = values
  for k in 0..8 {
    other = values[(k ^ distance) & 7]
    out[k] = if k & distance == 0 { min(values[k], other) } else { max(values[k], other) }
  }

  out
}

// The tags of two rows, in the order of their numbers.
inline fn picked(first: [u64; 8], second: [u64; 8], order: [Numbered; 8]) -> [u64; 8] {
  var out = first
  for k in 0..8 {
    out[k] = if order[k] & 8 == 0 { first[order[k] & 7] } else { second[order[k] & 7] }
  }

  out
}

// Moves the packets of a run whose hops are in `first_hop..end_hop` to `to`, and closes up the
// rest. Returns how many it moved.
pub simd fn Packets.peel(edit self, run: Run, first_hop: Int, end_hop: Int, to: Int) -> Int {
  simd512.enable()
  var moved_end = to, kept_end = run.start
  for at in run.start..run.end by 8 {
    (keys, tags) = (row(@keys, at), row(@tags, at))
    var matching: u8 = 0
    for k in 0..8 {
      hop = hop_of(tags[k])
      matching |= if (first_hop <= hop) & (hop < end_hop) { u8(1) << k } else { 0 }
    }

    present = u8((1 << min(run.end - at, 8)) - 1)
    (moved, kept) = (present & matching, present & ~matching)
    store(edit @keys, moved_end, packed(keys, moved))
    store(edit @tags, moved_end, packed(tags, moved))
    moved_end += moved.count_ones()

    store(edit @keys, kept_end, packed(keys, kept))
    store(edit @tags, kept_end, packed(tags, kept))
    kept_end += kept.count_ones()
  }

  moved_end - to
}

// Brings the values whose bits are set to the front.
inline fn packed<T: Plain>(values: [T; 8], bits: u8) -> [T; 8] {
  var order = [0; 8], out = values
  for k in 0..8 { order[k] = set_bits[bits][k] }
  for k in 0..8 { out[k] = values[order[k] & 7] }
  out
}

// For each byte, the positions of its set bits.
const set_bits: [[u8; 8]; 256] = positions_of_set_bits()

fn positions_of_set_bits() -> [[u8; 8]; 256] {
  var all = [[u8(0); 8]; 256]
  for bits in 0..256 {
    var count = 0
    for position in 0..8 {
      if (bits >> position) & 1 == 1 {
        all[bits][count] = u8(position)
        count += 1
      }
    }
  }

  all
}

// Notes how long each packet of a run takes to send.
pub simd fn Packets.note_durations(self, run: Run, byte_time: ByteTime, edit durations: [Ticks]) {
  simd512.enable()
  for at in 0..run.size() by 8 {
    var times: [Ticks; 8] = [0; 8]
    tags = row(@tags, run.start + at)
    for k in 0..8 { times[k] = bytes_of(tags[k]) * byte_time }
    store(edit durations, at, times)
  }
}

// What a packet's key gains between its finish on a link and its next queue.
pub data Crossing { last_rank: Ticks, latency_and_rank: Ticks }

pub inline fn Crossing.new(latency: Int, rank: Int, rank_bits: RankBits) -> Crossing {
  // Ranks 0 and 1 are for releases.
  proved require 2 <= rank < 1 << rank_bits

  // The packet arrives `latency` later with this rank, whatever rank its finish had.
  claim every finish: Ticks {
    result.key_after(finish) == ((finish >> rank_bits) + latency) * (1 << rank_bits) + rank
  }

  Crossing { last_rank: (1 << rank_bits) - 1, latency_and_rank: key_of(latency, rank, rank_bits) }
}

pub inline fn Crossing.key_after(self, finish: Ticks) -> Key {
  (finish & ~@last_rank) + @latency_and_rank
}

// Readies packets that have been sent for their next hops, and puts them at `to`.
pub simd fn Packets.cross(
  edit self,
  run: Run,
  finishes: [Ticks],
  crossing: Crossing,
  next_hops: [Hop],
  to: Int,
) {
  simd512.enable()
  simd.enable_gathers()
  for at in 0..run.size() by 8 {
    var keys: [Key; 8] = [0; 8], tags = row(@tags, run.start + at), hops: [Hop; 8] = [0; 8]
    times = row(finishes, at)
    for k in 0..8 { keys[k] = crossing.key_after(times[k]) }
    for k in 0..8 { hops[k] = next_hops[hop_of(tags[k])] }
    for k in 0..8 {
      tags[k] = tag_of(hops[k], release_of(tags[k]), bytes_of(tags[k]))
    }

    store(edit @keys, to + at, keys)
    store(edit @tags, to + at, tags)
  }
}
