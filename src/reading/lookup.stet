// Tables for the tens of thousands of short names in a description, which a Map is too slow for.

const multiplier: u64 = 0x9e37_79b9_7f4a_7c15

type Slot { key: u64, id: u32 }

const free = Slot { key: 0, id: 0 }

// Maps numbers other than 0 to ids. It's kept sparse, so that a search seldom takes a second step.
pub type Table {
  slots: List<Slot> = List.filled(64, free),
  shift: Int where 1 <= it <= 58 = 58,  // This leaves as many bits as a position has.
  count: Size = 0,
}

pub fn Table.new() -> Table { Table {} }

// Where the key is, or else where it belongs.
inline fn Table.position(self, key: u64) -> Int {
  var at = Int((key *% multiplier) >> @shift)
  while @slots[at].key != key and @slots[at].key != 0 { at = (at + 1) & (@slots.size - 1) }
  at
}

pub inline fn Table.get(self, key: u64) -> u32? {
  var at = Int((key *% multiplier) >> @shift)
  if @slots[at].key != key { at = @position(key) }
  if @slots[at].key == 0 { none } else { @slots[at].id }
}

// The key has to be new.
pub fn Table.add(edit self, key: u64, id: u32) {
  require key != 0

  @count += 1
  if @count * 8 > @slots.size {
    @shift -= 1
    for slot in replace(edit @slots, List.filled(2 * @slots.size, free)) {
      if slot.key != 0 { @slots[@position(slot.key)] = slot }
    }
  }

  @slots[@position(key)] = Slot { key, id }
}

// Numbers names in the order that they're added.
pub type Names { short: Table = Table(), long: Map<Text, u32> = Map() }

pub fn Names.new() -> Names { Names {} }

pub fn Names.count(self) -> Int { @short.count + @long.size }

pub fn Names.get(self, name: Str) -> u32? {
  if name.size < 8 { @get_short(name.bytes.load_le64_padded(), name.size) } else { @long.get(name) }
}

// Finds the name that's the first `size` bytes of `word`.
pub inline fn Names.get_short(self, word: u64, size: Int) -> u32? {
  require 0 <= size < 8

  @short.get(short_key(word, size))
}

pub fn Names.get_or_add(edit self, name: Str) -> u32 {
  if @get(name) is some(known) { return known }

  id = u32(@count())
  if name.size < 8 {
    @short.add(short_key(name.bytes.load_le64_padded(), name.size), id)
  } else {
    @long[name] = id
  }

  id
}

// The bytes, with a 1 above them to mark their end.
pub inline fn short_key(word: u64, size: Int) -> u64 {
  require 0 <= size < 8

  end = u64(1) << (8 * size)
  (word & (end - 1)) | end
}

// Mixes all of a name's bytes into 32 bits.
pub inline fn hash(name: [u8]) -> Int {
  var mixed: u64 = 0, at = 0
  while at + 8 < name.size {
    mixed = ((mixed ^ name.load_le64(at)) *% multiplier).rotate_left(32)
    at += 8
  }

  last = mixed ^ name[at..].load_le64_padded()
  Int(u32.wrap(last.mul_high(multiplier) ^ ((last *% multiplier) >> 32)))
}
