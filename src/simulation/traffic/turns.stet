// Says whose time is soonest among many sources, or which is the first of several that tie.
part proofs/turns

import ./buckets { horizon }

pub type Bits = Int where 0 <= it <= 40

// A tournament, where node n has the lower of nodes 2n and 2n + 1. Each turn is one number, with
// its time since `base` above its source. A time that's `reach` or more after `base` counts as just
// that, and is kept in `far_times` until the others have caught up with it.
pub type Turns {
  nodes: List<Int>,
  bits: Bits,
  base: Int = 0,
  reach: Int = 0,
  winner: Int = 0,  // node 1
  far_times: List<Int>,
  pub readonly times: ProofOnly<List<Int>>,  // for each source
}
  claim @far_times.size == @times.size and 1 <= @times.size <= 1 << @bits
  claim @nodes.size == 2 << @bits and @winner >= 0 and every turn in @nodes { turn >= 0 }
  claim every node in (1 << @bits) + @times.size..@nodes.size { @nodes[node] == Int.max_value() }
  claim if @reach <= 0 { @far_times == @times } else { @is_tournament() }

pub fn Turns.new(take times: List<Int>) -> Turns {
  require times.size >= 1
  claim result.times == times

  spec given = times
  bits = u64(times.size - 1).bit_width()
  Turns {
    nodes: List.filled(2 << bits, Int.max_value()),
    bits,
    far_times: times,
    times: proof_only(given),
  }
}

// The soonest source and its time, or none if it's time to catch up.
pub inline fn Turns.first(self) -> (Int, Int)? {
  claim if result is some((source, time)) {
    0 <= source < @times.size
      and time == @times[source]
      and time <= horizon
      and every other in @times { time <= other }
  }

  claim if result is none { @far_times == @times }

  proof winner_is_soonest(self)
  since = @winner >> @bits
  if since < @reach { (@winner & ((1 << @bits) - 1), @base + since) } else { none }
}

// Makes sure that there's a first turn. Returns false if every time is beyond the horizon.
pub fn Turns.catch_up(edit self) -> Bool {
  claim @times == old @times

  if @first() is not none { return true }

  @base = @far_times.min() else panic("there's a source")
  @reach = min(Int.max_value() >> @bits, horizon + 1 - @base)
  if @reach <= 0 { return false }

  leaves = 1 << @bits
  for source, time in @far_times {
    invariant every turn in @nodes { turn >= 0 }
    invariant every done in 0..source {
      @nodes[leaves + done] == spec_turn(done, @times[done], @base, @reach, @bits)
    }

    @nodes[leaves + source] = turn_of(source, time - @base, @reach, @bits)
  }

  for node in reverse 1..leaves {
    invariant every turn in @nodes { turn >= 0 }
    invariant every done in node..leaves {
      @nodes[done] == min(@nodes[2 * done], @nodes[2 * done + 1])
    }

    @nodes[node] = min(@nodes[2 * node], @nodes[2 * node + 1])
  }

  @winner = @nodes[1]
  true
}

inline fn turn_of(source: Int, since: Int, reach: Int, bits: Bits) -> Int {
  claim if 0 <= source < 1 << bits and 0 <= min(since, reach) {
    result == min(since, reach) * (1 << bits) + source
  }

  (min(since, reach) << bits) | source
}

// Gives the first source a later time.
pub inline fn Turns.move_first(edit self, source: Int, to: Int) {
  proved require @first() is some((first, time)) and source == first and to >= time
  claim @times == (old @times).with_item_at(source, to)

  @times = proof_only(@times.with_item_at(source, to))
  if to - @base >= @reach { @far_times[source] = to }

  var turn = turn_of(source, to - @base, @reach, @bits), node = (1 << @bits) + source
  if node | 1 >= @nodes.size { panic("every source has a leaf") }

  spec leaves = 1 << @bits
  while node > 1 {
    invariant node | 1 < @nodes.size
    invariant 1 <= node and turn >= 0 and every other in @nodes { other >= 0 }
    invariant has_leaves(@nodes.with_item_at(node, turn), @times, @base, @reach, @bits)
    invariant every parent in 1..leaves {
      parent == node / 2
        or (parent == 1 and node > 1)
        or is_lower_child(@nodes.with_item_at(node, turn), parent)
    }

    @nodes[node] = turn
    prove node ^ 1 == if node % 2 == 0 { node + 1 } else { node - 1 }
    turn = min(turn, @nodes[node ^ 1])
    node >>= 1
  }

  @winner = turn
}
