// Sizes, rates and times as whole numbers, and how people write them.
//
// The ranges are far beyond any tram's. They're here so that the product of a rate and a time
// always fits in an i128, and the sum of a few times in an Int.
import ./reading/lookup
import ./reading/words

pub const max_bytes = 1_000_000_000
pub const max_rate = 1_000_000_000_000
pub const picoseconds_per_second = 1_000_000_000_000
pub const max_time = 10 * 24 * 3600 * picoseconds_per_second

pub type ByteCount = Int where 1 <= it <= max_bytes
pub type Rate = Int where 1 <= it <= max_rate             // in bits per second
pub type Time = Int where 0 <= it <= max_time             // in picoseconds
pub type Deadline = Int where 1 <= it <= max_time / 1000  // in nanoseconds

pub table Quantity | step: Str     | range: Str {
  size             | "bytes"       | "1B to 1000MB"
  rate             | "bit/s"       | "1bit/s to 1000Gbit/s"
  time             | "picoseconds" | "0s to 10 days"
  deadline         | "nanoseconds" | "1ns to 10 days"
}

// A unit is 10 to the power `places` of its quantity's step.
table Unit | symbol: Str | quantity: Quantity | places: Size {
  byte     | "B"         | :size              | 0
  kilobyte | "kB"        | :size              | 3
  megabyte | "MB"        | :size              | 6
  bit      | "bit/s"     | :rate              | 0
  kilobit  | "kbit/s"    | :rate              | 3
  megabit  | "Mbit/s"    | :rate              | 6
  gigabit  | "Gbit/s"    | :rate              | 9
  nano     | "ns"        | :time              | 3
  micro    | "us"        | :time              | 6
  milli    | "ms"        | :time              | 9
  second   | "s"         | :time              | 12
}

pub type Problem = not_a_number(Quantity) | not_whole(Quantity) | out_of_range(Quantity)

pub fn Problem.reason(self) -> Text {
  match self {
    :not_a_number(quantity) => {
      symbols = Unit.all.filter(unit => unit.quantity == quantity).map(unit => unit.symbol)
      "has to be a number followed by one of {symbols.join(", ")}"
    }
    :not_whole(quantity) => "has to be a whole number of {quantity.step}"
    :out_of_range(quantity) => "has to be from {quantity.range}"
  }
}

pub fn parse_size(text: Str) -> ByteCount {
  ByteCount.of(parse(text, :size)) else fail Problem.out_of_range(:size)
}

pub fn parse_rate(text: Str) -> Rate {
  Rate.of(parse(text, :rate)) else fail Problem.out_of_range(:rate)
}

pub fn parse_time(text: Str) -> Time {
  Time.of(parse(text, :time)) else fail Problem.out_of_range(:time)
}

pub fn parse_deadline(text: Str) -> Deadline {
  picoseconds = parse(text, :time) catch problem {
    fail match problem {
      :not_a_number(_) => problem
      :not_whole(_) => Problem.not_whole(:deadline)
      :out_of_range(_) => Problem.out_of_range(:deadline)
    }
  }

  if picoseconds % 1000 != 0 { fail Problem.not_whole(:deadline) }
  Deadline.of(picoseconds / 1000) else fail Problem.out_of_range(:deadline)
}

const number_bytes = ascii_set("0123456789.")

// Reads text such as "1.5kB" exactly. What isn't a whole number of steps is refused and not
// rounded, since the safe direction depends on what the number is for.
fn parse(text: Str, quantity: Quantity) -> Int {
  number_end = text.bytes.skip(0, number_bytes)
  symbol = text[number_end..]
  unit = Unit.all.first_where(unit => unit.quantity == quantity and unit.symbol == symbol)
    else fail Problem.not_a_number(quantity)

  (whole, after_point) = text[..number_end].cut('.')
  fraction = after_point else "0"
  if whole.is_empty() or fraction.is_empty() or fraction.has('.') {
    fail Problem.not_a_number(quantity)
  }

  padded = fraction.pad_end(unit.places, '0')
  if padded[unit.places..].bytes.any(digit => digit != '0') { fail Problem.not_whole(quantity) }
  "{whole}{padded[..unit.places]}".to_int() else fail Problem.out_of_range(quantity)
}

const unit_keys: List<u64> =
  Unit.all.map(unit => lookup.short_key(unit.symbol.bytes.load_le64_padded(), unit.symbol.size))

const powers_of_ten: List<Int> = List.filled_by(13, places => Int(10).pow(places))

// A quicker `parse`, for a number at `at` that has up to seven digits on each side of any point.
// Returns its value and where its unit ends, or none if `parse` has to decide.
pub inline fn read_short(bytes: [u8], at: Int, quantity: Quantity) -> (Int, Int)? {
  (whole, whole_size) = words.leading_number(try bytes.le64(at))
  if not 1 <= whole_size <= 7 { return none }

  var end = at + whole_size, fraction = 0, fraction_size = 0
  if bytes[end] == '.' {
    (fraction, fraction_size) = words.leading_number(try bytes.le64(end + 1))
    if not 1 <= fraction_size <= 7 { return none }
    end += 1 + fraction_size
  }

  symbol = try bytes.le64(end)
  symbol_size = words.name_size(symbol)
  if symbol_size == 8 { return none }

  unit = Unit.all[try unit_keys.find(lookup.short_key(symbol, symbol_size))]
  if unit.quantity != quantity or fraction_size > unit.places { return none }

  value = whole * powers_of_ten[unit.places] + fraction * powers_of_ten[unit.places - fraction_size]
  (value, end + symbol_size)
}

// Writes a rate exactly, in the largest unit that it reaches.
pub fn rate_text(rate: Int) -> Text {
  require rate >= 1

  unit = Unit.all.last_where(unit => unit.quantity == :rate and Int(10).pow(unit.places) <= rate)
    else panic("every rate reaches 1bit/s")
  scale = Int(10).pow(unit.places)
  var number = "{rate / scale}.{(rate % scale).zero_pad(unit.places)}"
  while number.ends_with("0") { _ = number.pop() }
  "{number.trim_suffix(".")}{unit.symbol}"
}

pub fn to_nanoseconds(picoseconds: Int) -> Int {
  claim (result - 1) * 1000 < picoseconds <= result * 1000

  picoseconds.ceil_div(1000)
}

pub fn to_tenths_of_percent(part: Int, whole: Int) -> Int {
  require whole >= 1
  claim if part >= 0 { (result - 1) * whole < part * 1000 <= result * whole }

  Int((i128(part) * 1000 + whole - 1) / whole)
}
