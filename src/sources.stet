// The two kinds of source. Each begins with a full bucket, and keeps to it.
import random
import ./curves { from_bytes, picobits_per_byte }
import ./network { Flow }
import ./simulator { Release }
import ./turns { horizon }
import ./units { Rate, Time, max_time }

// A span of time. Any that's longer than the horizon counts as just longer.
type Wait = Int where 0 <= it <= horizon + 1

// What's worked out once for each flow.
pub type Bucket {
  packet: u32,
  burst: u32,
  pub readonly packets_per_burst: u32,
  rate: Rate,
  refill_time: Time,
  // A full packet costs the tokens that are earned in `period`, less `change` picobits.
  period: Wait,
  change: Int,
}

pub fn Bucket.new(flow: Flow) -> Bucket {
  cost = from_bytes(flow.packet)
  period = curves.divide_up(cost, flow.rate)
  Bucket {
    packet: u32(flow.packet),
    burst: u32(flow.burst),
    packets_per_burst: u32(flow.burst.ceil_div(flow.packet)),
    rate: flow.rate,
    refill_time: Int(min(from_bytes(flow.burst) / flow.rate, max_time)),
    period: Int(min(period, horizon + 1)),
    // A bucket that only holds one packet has no room for change.
    change: if flow.burst > flow.packet and period <= horizon {
      Int(period * flow.rate - cost)
    } else {
      0
    },
  }
}

// It empties its bucket, and then sends a full packet whenever it has the tokens.
pub type Greedy {
  flow: u32,
  packet: u32,
  unsent: Int,     // what's left of its first burst, in bytes
  saved: Int = 0,  // the change that it has, which is less than a picosecond's worth
  rate: Rate,
  period: Wait,
  change: Int,
}

pub fn Greedy.new(flow: Size, bucket: Bucket) -> Greedy {
  Bucket { packet, burst, rate, period, change, .. } = bucket
  Greedy { flow: u32(flow), packet, unsent: burst, rate, period, change }
}

// Sends a packet, and returns the time to send the next one.
pub inline fn Greedy.send<E>(edit self, now: Int, add: fn(Release) fails E) -> Int {
  var bytes = @packet
  if @unsent > 0 {
    // A burst that isn't a whole number of packets ends with a short one.
    bytes = u32(min(@unsent, @packet))
    @unsent -= bytes
  }

  add(Release { time: now, flow: @flow, bytes })
  if @unsent > 0 { return now }

  saved = @saved + @change
  is_early = saved >= @rate
  @saved = if is_early { saved - @rate } else { saved }
  now + @period - Int(is_early)
}

// It sends packets of any size, and pauses now and then. At time t, its bucket holds
// `rate * t - spent` picobits, or its burst if that's less.
pub type Erratic {
  flow: u32,
  packet: u32,
  burst: u32,
  packets_per_burst: u32,
  next_bytes: u32,
  rate: Rate,
  refill_time: Time,
  spent: Tokens,
}

type Tokens = i128 where -(1 << 110) <= it <= 1 << 110

pub fn Erratic.new(flow: Size, bucket: Bucket, start: Int) -> Erratic {
  Bucket { packet, burst, packets_per_burst, rate, refill_time, .. } = bucket
  Erratic {
    flow: u32(flow),
    packet,
    burst,
    packets_per_burst,
    next_bytes: packet,
    rate,
    refill_time,
    spent: i128(rate) * start - from_bytes(burst),
  }
}

// Sends a packet, chooses the next one, and returns the time to send that.
pub inline fn Erratic.send<E>(
  edit self,
  now: Int,
  edit rng: random.Rng,
  add: fn(Release) fails E,
) -> Int {
  add(Release { time: now, flow: @flow, bytes: @next_bytes })

  earned = i128(@rate) * now
  @spent = max(@spent, earned - from_bytes(@burst)) + from_bytes(@next_bytes)
  @next_bytes = if rng.below(2) == 0 { u32(rng.between(1, @packet)) } else { @packet }
  pause = if rng.below(2 * Int(@packets_per_burst)) == 0 {
    rng.between(0, 2 * @refill_time)
  } else {
    0
  }

  shortfall = from_bytes(@next_bytes) - (earned - @spent)
  now + max(pause, time_to_earn(shortfall, @rate))
}

inline fn time_to_earn(shortfall: i128, rate: Rate) -> Wait {
  if shortfall > 1 << 62 {
    return Int(min(curves.divide_up(shortfall, rate), horizon + 1))
  }

  min((max(Int(max(shortfall, 0)), 0) + rate - 1) / rate, horizon + 1)
}
