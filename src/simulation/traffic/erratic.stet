// Sources that send packets of any length that their flows allow, and pause now and then.
//
// They share one generator, so they have to take their turns strictly in order of time.
part proofs/erratic

import random
import /src/simulation/simulator { Release }
import /src/sizing/curves { Amount, from_bytes, picobits_per_byte }
import /src/units { Rate, Time }
import ./buckets {
  Bucket, Start, Wait, are_paid_for, batch_size, full_at, horizon, pass_on, paying_keeps_to_buckets,
  picobits,
}
import ./turns { Turns }

// Passes on up to `limit` releases, in order of time, and returns how many there were.
pub fn send<E>(
  starts: [Start],
  buckets: [Bucket],
  limit: Int,
  edit rng: random.Rng,
  add: fn([Release]) fails E,
) -> Int {
  proved require starts.all_distinct(start => start.flow)

  var sent: ProofOnly<List<Release>> = proof_only([])
  var sources = starts.map(start => Source(start.flow, buckets[start.flow]))
  var turns = Turns(starts.map(start => start.time)), count = 0
  var batch = List.filled(min(limit, batch_size), Release { time: 0, flow: 0, bytes: 0 })
  while count < limit and turns.catch_up() {
    made = fill(
      edit batch[..min(limit - count, batch.size)],
      edit sources,
      edit turns,
      edit rng,
      sent,
      proof_only(buckets.list()),
    )
    proof paying_keeps_to_buckets(sent + batch[..made], buckets)
    pass_on(batch[..made], buckets, edit sent, add)
    count += made
  }

  count
}

// Returns how many releases it made.
simd fn fill(
  edit batch: [Release],
  edit sources: [Source],
  edit turns: Turns,
  edit shared_rng: random.Rng,
  sent: ProofOnly<List<Release>>,
  buckets: ProofOnly<List<Bucket>>,
) -> Int {
  proved require are_paid_for(sent, buckets) and are_ready(sources, turns.times, sent, buckets)
  claim 0 <= result <= batch.size and are_paid_for(sent + batch[..result], buckets)
  claim are_ready(sources, turns.times, sent + batch[..result], buckets)

  var rng = shared_rng, made = 0
  while made < batch.size and turns.first() is some((at, now)) {
    // Each source will have the tokens for its next packet when its turn comes.
    invariant are_ready(sources, turns.times, sent + batch[..made], buckets)

    spec (earlier, before, times) = (sent + batch[..made], sources.list(), turns.times)
    edit source = sources[at]
    batch[made] = Release { time: now, flow: source.flow, bytes: source.next_bytes }
    made += 1
    wait = source.pay(edit rng)
    if wait > 0 { turns.move_first(at, to: now + wait) }
    proof turn_is_paid_for(before, times, earlier, buckets, at, sources[at], wait, batch[made - 1])
  }

  shared_rng = rng
  made
}

// Three times a bucket of this many bytes fits in an Int, as picobits.
const small_burst = 300_000

type Source {
  flow: u32,
  smallest: u32,
  packet: u32,
  burst: u32,
  packets_per_burst: u32,
  next_bytes: u32,
  rate: Rate,
  refill_time: Time,
  tokens: Amount,  // what its bucket will hold when its next packet is due
}

fn Source.new(flow: Size, bucket: Bucket) -> Source {
  Bucket { smallest, packet, burst, packets_per_burst, rate, refill_time, .. } = bucket
  Source {
    flow: u32(flow),
    smallest,
    packet,
    burst,
    packets_per_burst,
    next_bytes: packet,
    rate,
    refill_time,
    tokens: from_bytes(burst),
  }
}

// Pays for the packet that's sent now, chooses the next one, and returns how long that has to wait.
inline fn Source.pay(edit self, edit rng: random.Rng) -> Int {
  proved require @can_pay()
  claim @follows(old self, wait: result)

  sent = @next_bytes
  @next_bytes = if rng.below(2) == 0 { u32(rng.between(@smallest, @packet)) } else { @packet }
  is_pausing = rng.below(2 * Int(@packets_per_burst)) == 0
  pause = if is_pausing { rng.between(0, 2 * @refill_time) } else { 0 }
  if @burst > small_burst { return @wait_with_large_bucket(sent, pause) }

  left = Int(@tokens) - Int(sent) * picobits_per_byte
  shortfall = max(Int(@next_bytes) * picobits_per_byte - left, 0)
  wait = max(pause, Int((u64(shortfall) + u64(@rate - 1)) / u64(@rate)))
  @tokens = min(left + @rate * wait, Int(@burst) * picobits_per_byte)
  wait
}

fn Source.wait_with_large_bucket(edit self, sent: u32, pause: Int) -> Wait {
  left = @tokens - from_bytes(sent)
  wait = max(pause, curves.divide_up(max(from_bytes(@next_bytes) - left, 0), @rate))
  @tokens = min(left + wait * @rate, from_bytes(@burst))
  Int(min(wait, horizon + 1))
}
