// Why `peak` may skip most packets.
part of sending

// The bytes of the first `count` packets.
spec fn total(tags: [u64], count: Int) -> Int {
  tags[..count.clamp(0, tags.size)].sum(tag => Int(tag & 0xffff))
}

proof fn total_grows(tags: [u64], largest_packet: Int, first: Int, end: Int) {
  require 0 <= first <= end < tags.size
  require every at in 0..tags.size - 1 { tags[at] & 0xffff <= largest_packet }
  decreases end
  claim 0 <= total(tags, end) - total(tags, first) <= (end - first) * largest_packet

  if first < end { total_grows(tags, largest_packet, first, end - 1) }
}

proof fn totals_grow(tags: [u64], largest_packet: Int) {
  require every at in 0..tags.size - 1 { tags[at] & 0xffff <= largest_packet }
  claim every end in 0..tags.size {
    every first in 0..=end {
      0 <= total(tags, end) - total(tags, first) <= (end - first) * largest_packet
    }
  }

  prove every end in 0..tags.size {
    every first in 0..=end {
      0 <= total(tags, end) - total(tags, first) <= (end - first) * largest_packet
    }
  } by {
    total_grows(tags, largest_packet, first, end)
  }
}
