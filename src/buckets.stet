// What the two kinds of source have in common. Each begins with a full bucket, and keeps to it.
import ./curves { from_bytes }
import ./network { Flow }
import ./units { Rate, Time, max_time }

// No source sends later than this, which leaves an Int plenty of room for the packets' journeys.
pub const horizon = 4 * max_time

// Sources pass on their releases this many at a time.
pub const batch_size = 512

// When a flow begins. If two begin together, the one that's listed first goes first.
pub data Start { flow: Size, time: Int where 0 <= it }

// A span of time. Any that's longer than the horizon counts as just longer.
pub type Wait = Int where 0 <= it <= horizon + 1

// What's worked out once for each flow.
pub data Bucket {
  packet: u32,
  burst: u32,
  packets_per_burst: u32,
  rate: Rate,
  refill_time: Time,
  // A full packet costs the tokens that are earned in `period`, less `change` picobits.
  period: Wait,
  change: Int,
}

pub fn Bucket.new(flow: Flow) -> Bucket {
  cost = from_bytes(flow.packet)
  period = curves.divide_up(cost, flow.rate)
  Bucket {
    packet: u32(flow.packet),
    burst: u32(flow.burst),
    packets_per_burst: u32(flow.burst.ceil_div(flow.packet)),
    rate: flow.rate,
    refill_time: Int(min(from_bytes(flow.burst) / flow.rate, max_time)),
    period: Int(min(period, horizon + 1)),
    // A bucket that only holds one packet has no room for change.
    change: if flow.burst > flow.packet and period <= horizon {
      Int(period * flow.rate - cost)
    } else {
      0
    },
  }
}
