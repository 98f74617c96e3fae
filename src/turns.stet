// Says whose time is soonest among many sources, or which is the first of several that tie.
import ./buckets { horizon }

// A tournament, where node n has the lower of nodes 2n and 2n + 1. Each turn is one number, with
// its time since `base` above its source. A time that's `reach` or more after `base` counts as just
// that, and is kept in `far_times` until the others have caught up with it.
pub type Turns {
  nodes: List<Int>,
  bits: Int where 0 <= it <= 40,
  base: Int = 0,
  reach: Int = 0,
  winner: Int = 0,  // node 1
  far_times: List<Int>,
}

pub fn Turns.new(take times: List<Int>) -> Turns {
  require times.size >= 1

  bits = u64(times.size - 1).bit_width()
  Turns { nodes: List.filled(2 << bits, Int.max_value()), bits, far_times: times }
}

// The soonest source and its time, or none if it's time to catch up.
pub inline fn Turns.first(self) -> (Int, Int)? {
  since = @winner >> @bits
  if since < @reach { (@winner & ((1 << @bits) - 1), @base + since) } else { none }
}

// Makes sure that there's a first turn. Returns false if every time is beyond the horizon.
pub fn Turns.catch_up(edit self) -> Bool {
  if @first() is not none { return true }

  @base = @far_times.min() else panic("there's a source")
  @reach = min(Int.max_value() >> @bits, horizon + 1 - @base)
  if @reach <= 0 { return false }

  leaves = 1 << @bits
  for source, time in @far_times { @nodes[leaves + source] = @turn(source, time) }
  for node in reverse 1..leaves { @nodes[node] = min(@nodes[2 * node], @nodes[2 * node + 1]) }
  @winner = @nodes[1]
  true
}

inline fn Turns.turn(self, source: Int, time: Int) -> Int {
  (min(time - @base, @reach) << @bits) | source
}

// Gives the first source a later time.
pub inline fn Turns.move_first(edit self, source: Int, to: Int) {
  if to - @base >= @reach { @far_times[source] = to }

  var turn = @turn(source, to), node = (1 << @bits) + source
  if node | 1 >= @nodes.size { panic("every source has a leaf") }

  while node > 1 {
    invariant node | 1 < @nodes.size

    @nodes[node] = turn
    turn = min(turn, @nodes[node ^ 1])
    node >>= 1
  }

  @winner = turn
}
