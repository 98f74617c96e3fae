// What the two kinds of source have in common. Each begins with a full bucket, and keeps to it.
part proofs/buckets

import /src/network { Flow }
import /src/simulation/simulator { Release }
import /src/sizing/curves { from_bytes }
import /src/units { ByteCount, Rate, Time, max_time }

// No source sends later than this, which leaves an Int plenty of room for the packets' journeys.
pub const horizon = 4 * max_time

// Sources pass on their releases this many at a time.
pub const batch_size = 512

// How a greedy source cuts up its burst.
pub type Cut =
  | whole            // It sends all that it can, even if that takes shorter packets.
  | at(length: u32)  // It keeps to this length, and does without a remainder that's too short.

// When a flow begins, and its cut if it's greedy. If two begin together, the one that's listed
// first goes first.
pub data Start { flow: u32, cut: Cut, time: Int where 0 <= it }

// A span of time. Any that's longer than the horizon counts as just longer.
pub type Wait = Int where 0 <= it <= horizon + 1

// What's worked out once for each flow.
pub type Bucket {
  pub readonly smallest: u32,
  pub readonly packet: u32,
  pub readonly burst: u32,
  pub readonly packets_per_burst: u32,
  pub readonly rate: Rate,
  pub readonly refill_time: Time,
  // A full packet costs the tokens that are earned in `period`, less `change` picobits.
  pub readonly period: Wait,
  pub readonly change: Int,
}
  claim 1 <= @smallest <= @packet <= @burst and @period >= 1
  claim @packets_per_burst == Int(@burst).ceil_div(@packet)
  claim 0 <= @change < @rate and (@change == 0 or @burst > @packet)
  claim @period > horizon or @period * @rate - @change >= picobits(@packet)

pub spec fn Bucket.is_of(self, flow: Flow) -> Bool {
  @smallest == flow.smallest
    and @packet == flow.packet
    and @burst == flow.burst
    and @rate == flow.rate
}

pub fn Bucket.new(flow: Flow) -> Bucket {
  claim result.is_of(flow)

  Bucket.of(flow.smallest, flow.packet, flow.burst, flow.rate)
}

fn Bucket.of(smallest: ByteCount, packet: ByteCount, burst: ByteCount, rate: Rate) -> Bucket {
  require smallest <= packet <= burst

  cost = from_bytes(packet)
  period = curves.divide_up(cost, rate)
  Bucket {
    smallest: u32(smallest),
    packet: u32(packet),
    burst: u32(burst),
    packets_per_burst: u32(burst.ceil_div(packet)),
    rate,
    refill_time: Int(min(from_bytes(burst) / rate, max_time)),
    period: Int(min(period, horizon + 1)),
    // A bucket that only holds one packet has no room for change.
    change: if burst > packet and period <= horizon { Int(period * rate - cost) } else { 0 },
  }
}

// Whatever keeps to this bucket keeps to the other.
pub spec fn Bucket.is_within(self, other: Bucket) -> Bool {
  @smallest == other.smallest
    and @packet <= other.packet
    and @burst <= other.burst
    and @rate == other.rate
}

// This many packets from `smallest` to `packet` can add up to just these bytes.
pub spec fn Bucket.can_split(self, bytes: Int, count: Int) -> Bool {
  count * @smallest <= bytes <= count * @packet
}

// The bucket of a greedy source, whose burst is just what it sends at once.
pub inline fn Bucket.as_cut(self, cut: Cut) -> Bucket {
  claim result.is_within(self) and result.can_split(result.burst, result.packets_per_burst)
  claim if cut is :at(length) {
    result.packet == length and @burst - result.burst < @smallest
  }

  // No packets that the bucket allows at once add up to more than a whole burst.
  claim if cut is :whole {
    every count: Size {
      if count * @smallest <= @burst { min(count * @packet, @burst) <= result.burst }
    }
  }

  match cut {
    // If the burst has room for `smallest` in each of its packets, shortening some sends all of it.
    // Otherwise one packet has to go, and the most that the others can send is to be full.
    :whole => if @packets_per_burst * @smallest <= @burst { self } else { @cut_to(@packet) }

    // This is only a shortcut past the divisions. If the packets stay full, and no remainder can be
    // too short, `cut_to` would give this same bucket.
    :at(length) => if length == @packet and @smallest == 1 { self } else { @cut_to(length) }
  }
}

// A bucket for packets of this length, whose burst leaves out a remainder that's too short to send.
fn Bucket.cut_to(self, length: u32) -> Bucket {
  require @smallest <= length <= @packet

  remainder = @burst % length
  burst = if remainder < @smallest { @burst - remainder } else { @burst }
  Bucket.of(@smallest, packet: length, burst, @rate)
}

// The next packet of a burst is as long as it can be, while leaving `smallest` for each later one.
pub inline fn next_length(unsent: u32, later: u32, smallest: u32, packet: u32) -> u32 {
  min(packet, unsent - later * smallest)
}

pub fn Bucket.first_length(self, cut: Cut) -> u32 {
  match cut {
    :whole => {
      sent = @as_cut(cut)
      next_length(sent.burst, sent.packets_per_burst - 1, @smallest, @packet)
    }
    :at(length) => length
  }
}

pub spec fn picobits(bytes: Int) -> Int { bytes * 8_000_000_000_000 }

// What a flow sends from one time to another, including both.
spec fn bytes_in(releases: [Release], flow: Int, from: Int, to: Int) -> Int {
  releases.sum(each => if each.flow == flow and from <= each.time <= to {
    Int(each.bytes)
  } else {
    0
  })
}

spec fn span_keeps_to(releases: [Release], flow: Int, bucket: Bucket, from: Int, to: Int) -> Bool {
  if from <= to {
    picobits(bytes_in(releases, flow, from, to))
      <= picobits(bucket.burst) + bucket.rate * (to - from)
  }
}

spec fn are_packets(releases: [Release], buckets: [Bucket]) -> Bool {
  every each in releases {
    each.flow < buckets.size
      and buckets[each.flow].smallest <= each.bytes <= buckets[each.flow].packet
  }
}

// No packet is too short or too long, and in no span of time does a flow send more than its bucket
// allows.
pub spec fn keep_to(releases: [Release], buckets: [Bucket]) -> Bool {
  are_packets(releases, buckets) and every flow in 0..buckets.size {
    every from: Int {
      every to: Int { span_keeps_to(releases, flow, buckets[flow], from, to) }
    }
  }
}

pub spec fn are_in_order(releases: [Release]) -> Bool {
  every at in 1..releases.size { releases[at - 1].time <= releases[at].time }
}

// Every release of a round leaves its source through here. `sent` has those that already have.
pub inline fn pass_on<E>(
  batch: [Release],
  buckets: [Bucket],
  edit sent: ProofOnly<List<Release>>,
  add: fn([Release]) fails E,
) {
  proved require are_in_order(sent + batch) and keep_to(sent + batch, buckets)
  claim if succeeds { sent == old sent + batch }

  add(batch)
  sent = proof_only(sent + batch)
}
