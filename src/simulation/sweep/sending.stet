// How a sweep sends one link's packets, and finds how full its queues got. Each queue's packets are
// a run in order of arrival, and the run ends with the key `far`.
part proofs/sending

import cpu/simd512
import ./packets { Key, Ticks, bytes_of, far }

// A link, with its times as keys.
pub data Line {
  last_rank: Key,  // all of a rank's bits
  free: Key,       // when it finished its latest packet, with the last rank
  limit: Ticks,    // It leaves a packet for later if it wouldn't finish before this.
}

// Sends packets until the line's limit. `times` has how long each takes, which becomes when it
// finished. `heads` has each queue's next packet, the most urgent first.
//
// Packets that have arrived are all ready when the link is free, and the most urgent wins that tie.
// If none has, the first to arrive is ready first.
pub simd fn serve(keys: [Key], edit times: [Ticks], edit heads: [Size], edit line: Line) {
  require times.size == keys.size

  match heads.size {
    1 => serve_few(1, keys, edit times, edit heads, edit line)
    2 => serve_few(2, keys, edit times, edit heads, edit line)
    3 => serve_few(3, keys, edit times, edit heads, edit line)
    4 => serve_few(4, keys, edit times, edit heads, edit line)
    else => serve_many(keys, edit times, edit heads, edit line)
  }
}

fn serve_many(keys: [Key], edit times: [Ticks], edit heads: [Size], edit line: Line) {
  loop {
    var queue = 0, start = far
    for at, head in heads {
      ready = max(keys[head], line.free)
      queue = if ready < start { at } else { queue }
      start = min(start, ready)
    }

    finish = (start | line.last_rank) + times[heads[queue]]
    if finish >= line.limit { return }

    times[heads[queue]] = finish
    line.free = finish
    heads[queue] += 1
  }
}

// The same for up to four queues, with their heads in registers and no branch that depends on the
// traffic. `count` has to be a literal.
inline fn serve_few(
  count: Int,
  keys: [Key],
  edit times: [Ticks],
  edit heads: [Size],
  edit line: Line,
) {
  require times.size == keys.size, heads.size == count, count >= 1

  var a = heads[0], b = heads[min(1, count - 1)]
  var c = heads[min(2, count - 1)], d = heads[count - 1]

  // With each head tested as it's set, the loop has one test of an index and not five.
  if a >= keys.size or b >= keys.size or c >= keys.size or d >= keys.size {
    panic("a run has an end")
  }

  Line { last_rank, limit, .. } = line
  var free = line.free
  loop {
    var best = if count == 1 { (a, max(keys[a], free)) } else { first_ready(keys, a, b, free) }
    if count >= 3 {
      rest = if count == 3 { (c, max(keys[c], free)) } else { first_ready(keys, c, d, free) }
      best = if rest.1 < best.1 { rest } else { best }
    }

    (chosen, start) = best
    finish = (start | last_rank) + times[chosen]
    if finish >= limit { break }

    times[chosen] = finish
    free = finish
    next = chosen + 1
    if next >= keys.size { panic("the end of a run is never sent") }

    a = if count == 1 or a == chosen { next } else { a }
    if count >= 2 {
      b = if b == chosen { next } else { b }
    }

    if count >= 3 {
      c = if c == chosen { next } else { c }
    }

    if count >= 4 {
      d = if d == chosen { next } else { d }
    }
  }

  line.free = free
  heads[0] = a
  if count >= 2 { heads[1] = b }
  if count >= 3 { heads[2] = c }
  if count >= 4 { heads[3] = d }
}

// Of two packets, the one that goes first, and when it's ready.
inline fn first_ready(keys: [Key], urgent: Size, other: Size, free: Key) -> (Size, Key) {
  claim result.0 == urgent or result.0 == other

  ready = max(min(keys[urgent], keys[other]), free)
  (if keys[urgent] <= ready { urgent } else { other }, ready)
}

// A queue's packets, in order of arrival, and then the place that ends their run.
spec fn is_run(keys: [Key], tags: [u64], largest_packet: Int) -> Bool {
  (every later in 0..keys.size {
    every at in 0..later { keys[at] <= keys[later] }
  }) and every at in 0..tags.size - 1 { tags[at] & 0xffff <= largest_packet }
}

// As any of the first `count` packets finishes, it and those that have come since are within
// `most`.
spec fn stays_within(most: Int, keys: [Key], tags: [u64], finishes: [Ticks], count: Int) -> Bool {
  every at in 0..min(count, finishes.size) {
    every last in at..keys.size - 1 {
      if keys[last] <= finishes[at] { total(tags, last + 1) - total(tags, at) <= most }
    }
  }
}

spec fn reaches(most: Int, keys: [Key], tags: [u64], finishes: [Ticks]) -> Bool {
  any at in 0..finishes.size {
    any last in at..keys.size - 1 {
      keys[last] <= finishes[at] and total(tags, last + 1) - total(tags, at) == most
    }
  }
}

// The most that one queue held as any of its sent packets finished, or `known` if that's more.
// `finishes` has the times of those that were sent.
pub simd fn peak(
  keys: [Key],
  tags: [u64],
  finishes: [Ticks],
  largest_packet: Int,
  known: Int,
) -> Int {
  require largest_packet >= 1, tags.size == keys.size

  spec is_sound = known >= 0 and is_run(keys, tags, largest_packet)
  claim result >= known
  claim if is_sound { stays_within(result, keys, tags, finishes, finishes.size) }
  claim if is_sound { result == known or reaches(result, keys, tags, finishes) }

  proof if is_sound { totals_grow(tags, largest_packet) }
  simd512.enable()
  var most = known, few = known / largest_packet, at = 0

  // Packets `first..end` add up to `held`, which is within `most`.
  var first = 0, end = 0, held = 0
  loop {
    invariant most >= known and 0 <= first <= at
    invariant if is_sound {
      0 <= few
        and few * largest_packet <= most
        and first <= end <= max(keys.size - 1, 0)
        and held == total(tags, end) - total(tags, first) <= most
        and stays_within(most, keys, tags, finishes, at)
        and (most == known or reaches(most, keys, tags, finishes))
    }

    // So few packets can't beat the peak, whatever their sizes.
    stop = min(finishes.size, keys.size - few)
    at = first_not_later(keys[min(few, keys.size)..], finishes, at, stop)
    prove if is_sound { stays_within(most, keys, tags, finishes, at) }
    if at >= stop { return most }

    if end <= at { (first, end, held) = (at, at, 0) }
    for done, tag in tags[first..at] {
      invariant if is_sound { held == total(tags, end) - total(tags, first + done) }

      held -= bytes_of(tag)
    }

    first = at

    while end < keys.size - 1 and held + bytes_of(tags[end]) <= most {
      invariant if is_sound {
        at <= end < keys.size and held == total(tags, end) - total(tags, at) <= most
      }

      held += bytes_of(tags[end])
      end += 1
    }

    while keys[end] <= finishes[at] {
      invariant if is_sound {
        at <= end <= keys.size
          and held == total(tags, end) - total(tags, at)
          and (held <= most or (end > at and keys[end - 1] <= finishes[at]))
      }

      held += bytes_of(tags[end])
      end += 1
    }

    if held > most { (most, few) = (held, held / largest_packet) }

    // Nothing can beat it until the next packet has arrived.
    while at < finishes.size and finishes[at] < keys[end] {
      invariant first <= at and if is_sound { stays_within(most, keys, tags, finishes, at) }

      at += 1
    }
  }
}

// The first position from `start` whose key isn't after its finish, or else `stop` or more.
inline fn first_not_later(keys: [Key], finishes: [Ticks], start: Int, stop: Int) -> Int {
  claim result >= start and every at in start..result {
    0 <= at < min(keys.size, finishes.size) and keys[at] > finishes[at]
  }

  var at = start
  while at + 8 <= stop {
    (some_keys, some_finishes) = (keys[at..at + 8], finishes[at..at + 8])
    var found: u8 = 0
    for k in 0..8 {
      found |= if some_keys[k] <= some_finishes[k] { u8(1) << k } else { 0 }
    }

    if found != 0 { return at + found.trailing_zeros() }
    at += 8
  }

  while at < stop and keys[at] > finishes[at] { at += 1 }
  at
}
