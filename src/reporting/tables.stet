// Writes tables a few rows at a time. Each has one or two columns of names and then some of
// numbers, with two spaces between columns.
import unicode

// How a number is written.
pub type Style =
  | count
  | microseconds  // given in nanoseconds
  | percent       // given in tenths
  | verdict       // 0 is ok, and 1 is OVER

pub data Column { title: Str, style: Style }

// The numbers can't be negative.
pub data Row<n> { name: Str, priority: Str = "", numbers: [Int; n] }

const piece_bytes = 16 * 1024

// `row_at` is called twice for each row: to measure it, and to write it.
pub inline fn write<n, E>(
  name_title: Str,
  columns: [Column; n],
  row_count: Size,
  row_at: fn(Size) -> Row<n>,
  add: fn([u8]) fails E,
  has_priorities: Bool = true,
) {
  (priority_title, gap) = if has_priorities { ("priority", "  ") } else { ("", "") }
  var name_width = name_title.size, priority_width = priority_title.size, largest = [0; n]
  for id in 0..row_count {
    row = row_at(id)
    name_width = max(name_width, width_of(row.name))
    priority_width = max(priority_width, width_of(row.priority))
    for at in 0..n { largest[at] = max(largest[at], row.numbers[at]) }
  }

  var heading = "{name_title.pad_end(name_width)}{gap}{priority_title.pad_end(priority_width)}"
  var ends = [0; n], numbers_width = 0
  for at, column in columns {
    width = max(column.title.size, column.style.text(largest[at]).size)
    heading.add("  {column.title.pad_start(width)}")
    numbers_width += 2 + width
    ends[at] = numbers_width
  }

  add("{heading}\n")
  var piece = List<u8>.filled(piece_bytes, ' '), used = 0
  for id in 0..row_count {
    row = row_at(id)
    priority_start = row.name.size + name_width - width_of(row.name) + gap.size
    numbers_start = priority_start + row.priority.size + priority_width - width_of(row.priority)
    size = numbers_start + numbers_width + 1
    if used + size > piece.size {
      add(piece[..replace(edit used, 0)])
      piece.fill(' ')
      piece.grow_to(size, ' ')
    }

    edit line = piece[used..used + size]
    line[..row.name.size].copy_from(row.name)
    line[priority_start..priority_start + row.priority.size].copy_from(row.priority)
    for at in 0..n {
      columns[at].style.write(row.numbers[at], edit line[..numbers_start + ends[at]])
    }

    line[size - 1] = '\n'
    used += size
  }

  add(piece[..used])
}

inline fn width_of(name: Str) -> Int {
  if name.is_ascii() { name.size } else { unicode.display_width(name) }
}

pub fn Style.text(self, number: Int) -> Text {
  var room = [u8(' '); 32]
  @write(number, edit room)
  room.trim().utf8_lossy()
}

const triples: List<[u8; 3]> =
  List.filled_by(1000, n => [u8('0' + n / 100), u8('0' + n / 10 % 10), u8('0' + n % 10)])

// Writes a number at the end of `room`.
inline fn Style.write(self, number: Int, edit room: [u8]) {
  require number >= 0

  var rest = u64(number), end = room.size
  match self {
    :count => {}
    :verdict => return room[end - 4..].copy_from(if number == 0 { "  ok" } else { "OVER" })
    :microseconds => {
      room[end - 3..end].copy_from(triples[Int(rest % 1000)])
      room[end - 4] = '.'
      (rest, end) = (rest / 1000, end - 4)
    }
    :percent => {
      room[end - 3..end].copy_from(['.', u8('0' + rest % 10), '%'])
      (rest, end) = (rest / 10, end - 3)
    }
  }

  while rest >= 1000 {
    room[end - 3..end].copy_from(triples[Int(rest % 1000)])
    (rest, end) = (rest / 1000, end - 3)
    if self is not :percent {
      end -= 1
      room[end] = ','
    }
  }

  // There are always at least two spaces before a number.
  digits = triples[Int(rest)]
  room[end - 3] = if rest >= 100 { digits[0] } else { ' ' }
  room[end - 2] = if rest >= 10 { digits[1] } else { ' ' }
  room[end - 1] = digits[2]
}
