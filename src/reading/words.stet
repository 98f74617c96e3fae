// Looks at eight bytes of text at once, in a word whose lowest byte is the first.

const ones: u64 = 0x0101_0101_0101_0101
const top_bits: u64 = 0x80 * ones

// How many bytes come before the first that's below `-`, as spaces, `#` and `,` are.
pub inline fn name_size(word: u64) -> Int {
  ((word -% ones * 0x2d) & ~word & top_bits).trailing_zeros() >> 3
}

// The number that the leading digits make, and how many there are.
pub inline fn leading_number(word: u64) -> (Int, Int) {
  values = word ^ (ones * 0x30)
  count = (((values +% ones * 0x76) | values) & top_bits).trailing_zeros() >> 3
  if count == 0 { return (0, 0) }

  // Each step joins neighbours, and drops the bits that it has no more use for.
  digits = values <<% (64 - 8 * count)
  pairs = ((digits *% (1 + (10 << 8))) >> 8) & 0x00ff_00ff_00ff_00ff
  fours = ((pairs *% (1 + (100 << 16))) >> 16) & 0x0000_ffff_0000_ffff
  (Int((fours *% (1 + (10_000 << 32))) >> 32), count)
}
