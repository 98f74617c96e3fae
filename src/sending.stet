// How a sweep sends one link's packets, and finds how full its queues got. Each queue's packets are
// a run in order of arrival, and the run ends with the key `far`.
import cpu/simd512
import ./packets { Key, Ticks, bytes_of, far }

// A link, with its times as keys.
pub data Line {
  last_rank: Key,  // all of a rank's bits
  free: Key,       // when it finished its latest packet, with the last rank
  limit: Ticks,    // It leaves a packet for later if it wouldn't finish before this.
}

// Sends packets until the line's limit. `times` has how long each takes, which becomes when it
// finished. `heads` has each queue's next packet, the most urgent first.
//
// Packets that have arrived are all ready when the link is free, and the most urgent wins that tie.
// If none has, the first to arrive is ready first.
pub simd fn serve(keys: [Key], edit times: [Ticks], edit heads: [Size], edit line: Line) {
  require times.size == keys.size

  match heads.size {
    1 => serve_few(1, keys, edit times, edit heads, edit line)
    2 => serve_few(2, keys, edit times, edit heads, edit line)
    3 => serve_few(3, keys, edit times, edit heads, edit line)
    4 => serve_few(4, keys, edit times, edit heads, edit line)
    else => serve_many(keys, edit times, edit heads, edit line)
  }
}

fn serve_many(keys: [Key], edit times: [Ticks], edit heads: [Size], edit line: Line) {
  loop {
    var queue = 0, start = far
    for at, head in heads {
      ready = max(keys[head], line.free)
      queue = if ready < start { at } else { queue }
      start = min(start, ready)
    }

    finish = (start | line.last_rank) + times[heads[queue]]
    if finish >= line.limit { return }

    times[heads[queue]] = finish
    line.free = finish
    heads[queue] += 1
  }
}

// The same for up to four queues, with their heads in registers and no branch that depends on the
// traffic. `count` has to be a literal.
inline fn serve_few(
  count: Int,
  keys: [Key],
  edit times: [Ticks],
  edit heads: [Size],
  edit line: Line,
) {
  require times.size == keys.size, heads.size == count, count >= 1

  var a = heads[0], b = heads[min(1, count - 1)]
  var c = heads[min(2, count - 1)], d = heads[count - 1]

  // With each head tested as it's set, the loop has one test of an index and not five.
  if a >= keys.size or b >= keys.size or c >= keys.size or d >= keys.size {
    panic("a run has an end")
  }

  Line { last_rank, limit, .. } = line
  var free = line.free
  loop {
    var best = if count == 1 { (a, max(keys[a], free)) } else { first_ready(keys, a, b, free) }
    if count >= 3 {
      rest = if count == 3 { (c, max(keys[c], free)) } else { first_ready(keys, c, d, free) }
      best = if rest.1 < best.1 { rest } else { best }
    }

    (chosen, start) = best
    finish = (start | last_rank) + times[chosen]
    if finish >= limit { break }

    times[chosen] = finish
    free = finish
    next = chosen + 1
    if next >= keys.size { panic("the end of a run is never sent") }

    a = if count == 1 or a == chosen { next } else { a }
    if count >= 2 {
      b = if b == chosen { next } else { b }
    }

    if count >= 3 {
      c = if c == chosen { next } else { c }
    }

    if count >= 4 {
      d = if d == chosen { next } else { d }
    }
  }

  line.free = free
  heads[0] = a
  if count >= 2 { heads[1] = b }
  if count >= 3 { heads[2] = c }
  if count >= 4 { heads[3] = d }
}

// Of two packets, the one that goes first, and when it's ready.
inline fn first_ready(keys: [Key], urgent: Size, other: Size, free: Key) -> (Size, Key) {
  claim result.0 == urgent or result.0 == other

  ready = max(min(keys[urgent], keys[other]), free)
  (if keys[urgent] <= ready { urgent } else { other }, ready)
}

// The most that one queue held as any of its sent packets finished, or `known` if that's more.
// `finishes` has the times of those that were sent.
pub simd fn peak(
  keys: [Key],
  tags: [u64],
  finishes: [Ticks],
  largest_packet: Int,
  known: Int,
) -> Int {
  require largest_packet >= 1, tags.size == keys.size

  simd512.enable()
  var most = known, few = known / largest_packet, at = 0

  // Packets `first..end` add up to `held`, which is within `most`.
  var first = 0, end = 0, held = 0
  loop {
    // So few packets can't beat the peak, whatever their sizes.
    stop = min(finishes.size, keys.size - few)
    at = first_not_later(keys[min(few, keys.size)..], finishes, at, stop)
    if at >= stop { return most }

    if end <= at { (first, end, held) = (at, at, 0) }
    for tag in tags[first..at] { held -= bytes_of(tag) }
    first = at

    while end < keys.size - 1 and held + bytes_of(tags[end]) <= most {
      held += bytes_of(tags[end])
      end += 1
    }

    while keys[end] <= finishes[at] {
      held += bytes_of(tags[end])
      end += 1
    }

    if held > most { (most, few) = (held, held / largest_packet) }

    // Nothing can beat it until the next packet has arrived.
    while at < finishes.size and finishes[at] < keys[end] { at += 1 }
  }
}

// The first position from `start` whose key isn't after its finish, or else `stop` or more.
inline fn first_not_later(keys: [Key], finishes: [Ticks], start: Int, stop: Int) -> Int {
  var at = start
  while at + 8 <= stop {
    (some_keys, some_finishes) = (keys[at..at + 8], finishes[at..at + 8])
    var found: u8 = 0
    for k in 0..8 {
      found |= if some_keys[k] <= some_finishes[k] { u8(1) << k } else { 0 }
    }

    if found != 0 { return at + found.trailing_zeros() }
    at += 8
  }

  while at < stop and keys[at] > finishes[at] { at += 1 }
  at
}
