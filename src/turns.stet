// Lets many sources take turns in order of time.
import hint
import ./units { max_time }

// No source sends later than this, which leaves an Int plenty of room for the packets' journeys.
pub const horizon = 4 * max_time

// Calls `send(source, now)` for the source whose time is soonest, or for the first of several that
// tie. That returns the source's next time. It stops after `limit` calls, or when every time is
// beyond the horizon, and returns the number of calls.
//
// The turns are in a tournament, where node n has the lower of nodes 2n and 2n + 1. Each is one
// number, with its time since `base` above its source. A time that doesn't fit counts as `far`, and
// is kept in `times` until the others have caught up with it.
pub inline fn run<E>(take times: List<Int>, limit: Int, send: fn(Size, Int) -> Int fails E) -> Int {
  require times.size >= 1

  bits = u64(times.size - 1).bit_width()
  leaves = 1 << bits
  far = Int.max_value() >> bits
  var nodes = List.filled(2 * leaves, far << bits), count = 0
  while count < limit and times.min() is some(base) and base <= horizon {
    reach = min(far, horizon + 1 - base)
    for source, time in times {
      nodes[leaves + source] = (min(time - base, reach) << bits) + source
    }

    for node in reverse 1..leaves { nodes[node] = min(nodes[2 * node], nodes[2 * node + 1]) }

    var turn = nodes[1]
    while count < limit and turn >> bits < reach {
      (source, now) = (turn & (leaves - 1), base + (turn >> bits))
      next = send(source, now)
      count += 1
      if next == now { continue }

      if next - base >= reach {
        hint.cold_path()
        times[source] = next
      }

      turn = (min(next - base, reach) << bits) + source
      var node = leaves + source
      while node > 1 {
        nodes[node] = turn
        turn = min(turn, nodes[node ^ 1])
        node >>= 1
      }
    }
  }

  count
}
