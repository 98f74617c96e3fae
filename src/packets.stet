// The inner loops of a sweep. Each takes runs of packets that are in order of arrival, and avoids
// the branches that bursty traffic would make unpredictable.
import hint

// A time and a rank in one number, so that one comparison orders two arrivals at a link. The rank
// is in the low bits, and says which comes first at one instant.
pub type Key = Int where -1 <= it <= far
pub const far = 1 << 61

// `key` is when it reaches its next queue, and `hop` is a position in `Wiring.routes`.
pub data Packet { key: Key, released: Int, hop: u32, bytes: u32 }

// This marks the end of a run.
pub const never_arrives = Packet { key: far, released: 0, hop: 0, bytes: 0 }

// Positions in a list of packets.
pub data Run { start: Size, end: Size } where start <= end

pub fn Run.size(self) -> Size { @end - @start }

// Merges two runs that have no key in common, and have a spare place on either side. It works from
// both ends, since each step has to wait for the one before it.
pub fn merge(edit packets: [Packet], a: Run, b: Run, to: Size) {
  hint.no_inline()
  packets[a.start - 1].key = -1
  packets[b.start - 1].key = -1
  packets[a.end].key = far
  packets[b.end].key = far

  var a_front = Int(a.start), b_front = Int(b.start), a_back = a.end - 1, b_back = b.end - 1
  var front = Int(to), back = to + a.size() + b.size() - 1
  while front <= back {
    is_a_first = packets[a_front].key < packets[b_front].key
    packets[front] = packets[if is_a_first { a_front } else { b_front }]
    a_front += Int(is_a_first)
    b_front += 1 - Int(is_a_first)
    front += 1

    is_a_last = packets[a_back].key > packets[b_back].key
    packets[back] = packets[if is_a_last { a_back } else { b_back }]
    a_back -= Int(is_a_last)
    b_back -= 1 - Int(is_a_last)
    back -= 1
  }
}

// A link, with its times as keys.
pub data Line {
  byte_time: Key,
  last_rank: Key,  // all of a rank's bits
  free: Key,       // when it finished its latest packet, with the last rank
  limit: Key,      // It leaves a packet for later if it wouldn't finish before this.
}

// Sends packets until the line's limit, and notes when each finishes. `heads` has each queue's next
// packet, the most urgent first, and each queue ends with `never_arrives`.
//
// Packets that have arrived are all ready when the link is free, and the most urgent wins that tie.
// If none has, the first to arrive is ready first.
pub fn serve(packets: [Packet], edit finishes: [Key], edit heads: [Size], edit line: Line) {
  require finishes.size == packets.size

  hint.no_inline()
  match heads.size {
    1 => serve_few(1, packets, edit finishes, edit heads, edit line)
    2 => serve_few(2, packets, edit finishes, edit heads, edit line)
    3 => serve_few(3, packets, edit finishes, edit heads, edit line)
    4 => serve_few(4, packets, edit finishes, edit heads, edit line)
    else => serve_many(packets, edit finishes, edit heads, edit line)
  }
}

fn serve_many(packets: [Packet], edit finishes: [Key], edit heads: [Size], edit line: Line) {
  loop {
    var queue = 0, start = far
    for at, head in heads {
      ready = max(packets[head].key, line.free)
      queue = if ready < start { at } else { queue }
      start = min(start, ready)
    }

    chosen = heads[queue]
    finish = (start | line.last_rank) + line.byte_time * packets[chosen].bytes
    if finish >= line.limit { return }

    finishes[chosen] = finish
    line.free = finish
    heads[queue] += 1
  }
}

// The same for up to four queues, with their heads in registers. `count` has to be a literal.
inline fn serve_few(
  count: Int,
  packets: [Packet],
  edit finishes: [Key],
  edit heads: [Size],
  edit line: Line,
) {
  require finishes.size == packets.size, heads.size == count, count >= 1

  var a = heads[0], b = heads[min(1, count - 1)]
  var c = heads[min(2, count - 1)], d = heads[count - 1]
  Line { byte_time, last_rank, limit, .. } = line
  var free = line.free
  loop {
    var best = (a, max(packets[a].key, free))
    if count >= 2 { best = sooner(best, (b, max(packets[b].key, free))) }
    if count >= 3 {
      var rest = (c, max(packets[c].key, free))
      if count >= 4 { rest = sooner(rest, (d, max(packets[d].key, free))) }
      best = sooner(best, rest)
    }

    (chosen, start) = best
    finish = (start | last_rank) + byte_time * packets[chosen].bytes
    if finish >= limit { break }

    finishes[chosen] = finish
    free = finish
    next = chosen + 1
    a = if count == 1 or a == chosen { next } else { a }
    if count >= 2 {
      b = if b == chosen { next } else { b }
    }

    if count >= 3 {
      c = if c == chosen { next } else { c }
    }

    if count >= 4 {
      d = if d == chosen { next } else { d }
    }
  }

  line.free = free
  heads[0] = a
  if count >= 2 { heads[1] = b }
  if count >= 3 { heads[2] = c }
  if count >= 4 { heads[3] = d }
}

// Of two packets and when they're ready, the one that goes first.
inline fn sooner(urgent: (Size, Key), other: (Size, Key)) -> (Size, Key) {
  if other.1 < urgent.1 { other } else { urgent }
}

// The most that one queue held as any of its sent packets finished, or `known` if that's more.
// `packets` ends with `never_arrives`, and `finishes` has the times of those that were sent.
pub fn peak(packets: [Packet], finishes: [Key], largest_packet: Int, known: Int) -> Int {
  require largest_packet >= 1

  hint.no_inline()
  var most = known, few = known / largest_packet, at = 0

  // Packets `first..end` add up to `held`, which is within `most`.
  var first = 0, end = 0, held = 0
  loop {
    // So few packets can't beat the peak, whatever their sizes.
    stop = min(finishes.size, packets.size - few)
    while at < stop and packets[at + few].key > finishes[at] { at += 1 }
    if at >= stop { return most }

    if end <= at { (first, end, held) = (at, at, 0) }
    for gone in packets[first..at] { held -= gone.bytes }
    first = at

    while end < packets.size - 1 and held + packets[end].bytes <= most {
      held += packets[end].bytes
      end += 1
    }

    while packets[end].key <= finishes[at] {
      held += packets[end].bytes
      end += 1
    }

    if held > most { (most, few) = (held, held / largest_packet) }

    // Nothing can beat it until the next packet has arrived.
    while at < finishes.size and finishes[at] < packets[end].key { at += 1 }
  }
}
