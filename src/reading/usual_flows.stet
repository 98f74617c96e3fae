// A quick way to read a flow that has just the five required fields. It never refuses a line, but
// leaves whatever is wrong or unusual to `declare`, which is slower. That includes every flow with
// a `smallest` or a `deadline`, so a description that gives those throughout gains nothing here.
part of description

const name_bytes = ascii_set_where(byte => byte is '-'..=';' | '?'..='~')

// If the line at `start` is a flow that it can vouch for, this declares the flow and returns where
// the next line begins.
fn Parser.read_usual_flow(edit self, text: Str, start: Int) -> Int? {
  bytes = text.bytes
  if not bytes[start..].starts_with("flow ") { return none }

  name_start = skip_spaces(bytes, start + 5)
  var at = bytes.skip(name_start, name_bytes)
  name = text[name_start..at]
  if name.is_empty() { return none }

  // This reads five fields, so if no required one is missing then none is repeated. An optional
  // one isn't recognised here, and nor is anything but a comment after the fifth.
  var priority: u32? = none, packet = 0, burst = 0, rate = 0, hops = 0
  for _ in 0..5 {
    if bytes.get(at) != ' ' { return none }
    at = skip_spaces(bytes, at + 1)
    word = try bytes.le64(at)
    if begins_with(word, "priority") and bytes.get(at + 8) == '=' {
      (id, end) = try find_name(@priorities, text, at + 9)
      (priority, at) = (id, end)
    } else if begins_with(word, "packet=") {
      (packet, at) = try units.read_short(bytes, at + 7, :size)
    } else if begins_with(word, "burst=") {
      (burst, at) = try units.read_short(bytes, at + 6, :size)
    } else if begins_with(word, "rate=") {
      (rate, at) = try units.read_short(bytes, at + 5, :rate)
    } else if begins_with(word, "route=") {
      (hops, at) = try read_route(
        text,
        at + 6,
        @nodes,
        @link_between,
        @line_count,
        edit @last_visits,
        edit @route,
      )
    } else {
      return none
    }
  }

  if bytes.get(at) != '\n' { at = try end_of_statement(text, at) }
  if burst < packet or hops == 0 { return none }

  flow = Flow {
    priority: try priority,
    packet: try units.ByteCount.of(packet),
    burst: try units.ByteCount.of(burst),
    rate: try units.Rate.of(rate),
  }

  slot = @flow_slot(name)
  if @flow_slots[slot] != 0 { return none }

  @network.add_flow(name, flow, @route[..hops])
  @index_last_flow(slot)
  at + 1
}

inline fn skip_spaces(bytes: [u8], start: Int) -> Int {
  var at = start
  while at < bytes.size and bytes[at] == ' ' { at += 1 }
  at
}

inline fn begins_with(word: u64, prefix: [u8]) -> Bool {
  word <<% (64 - 8 * prefix.size) == prefix.load_le64_padded() <<% (64 - 8 * prefix.size)
}

// Where the line ends, if it has nothing more but spaces and a comment.
fn end_of_statement(text: Str, at: Int) -> Int? {
  (rest, _) = text[at..].cut('\n')
  statement = try without_comment(rest)
  if statement.trim().is_empty() { at + rest.size } else { none }
}

// Returns the number of the name at `at`, and where it ends.
inline fn find_name(names: Names, text: Str, at: Int) -> (u32, Int)? {
  word = try text.bytes.le64(at)
  size = words.name_size(word)
  if size < 8 { return (try names.get_short(word, size), at + size) }

  var end = at + 8
  while end < text.size and text[end] >= '-' { end += 1 }
  (try names.get(text[at..end]), end)
}

// Puts the route's links in `route`, and returns how many there are and where it ends. It notes
// the line's number in `last_visits`, for each node that it passes.
simd fn read_route(
  text: Str,
  start: Int,
  nodes: Names,
  link_between: Table,
  line: Int,
  edit last_visits: [Int],
  edit route: [u32],
) -> (Size, Int)? {
  (first, first_end) = try find_name(nodes, text, start)
  last_visits[first] = line
  var from = first, at = first_end, hops = 0
  while text.get(at) == ',' {
    (to, end) = try find_name(nodes, text, at + 1)
    if replace(edit last_visits[to], line) == line { return none }

    route[hops] = try link_between.get(link_key(from, to))
    (from, at, hops) = (to, end, hops + 1)
  }

  (hops, at)
}
