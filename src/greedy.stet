// Sources that empty their buckets, and then send a full packet whenever they have the tokens.
//
// None depends on another, so each lists its times for a while ahead, and those are then sorted.
import sorted/numbers
import ./buckets { Bucket, Start, Wait, batch_size, horizon }
import ./simulator { Release }
import ./units { Rate }

type Source {
  time: Int,       // the first that hasn't been listed
  saved: Int = 0,  // the change that it has, which is less than a picosecond's worth
  change: Int,
  rate: Rate,
  period: Wait,
}

// What a source has yet to send at its next turn. At first that's its whole burst.
type Sender { flow: u32, packet: u32, unsent: u32 }

// The turns of a span of time. Each is a time since `base`, above the position of its source.
type Schedule {
  turns: List<Int> = [],
  taken: Size = 0,
  base: Int = 0,
  bits: Int where 0 <= it <= 40,
}

// Passes on up to `limit` releases, in order of time, and returns how many there were.
pub fn send<E>(starts: [Start], buckets: [Bucket], limit: Int, add: fn([Release]) fails E) -> Int {
  var sources = List<Source>(), senders = List<Sender>()
  var soonest = Int.max_value(), last_start = 0, frequency = 0.0, extra_in_bursts = 0
  sources.reserve(starts.size)
  senders.reserve(starts.size)
  for start in starts {
    Bucket { packet, burst, packets_per_burst, rate, period, change, .. } = buckets[start.flow]
    sources.push(Source { time: start.time, change, rate, period })
    senders.push(Sender { flow: u32(start.flow), packet, unsent: burst })
    (soonest, last_start) = (min(soonest, start.time), max(last_start, start.time))
    frequency += 1.0 / F64(period)
    extra_in_bursts += packets_per_burst - 1
  }

  var schedule = Schedule { bits: u64(starts.size - 1).bit_width() }, count = 0
  var batch = List.filled(min(limit, batch_size), Release { time: 0, flow: 0, bytes: 0 })
  while count < limit and soonest <= horizon {
    // A poor guess at the span only costs time.
    wanted = (limit - count - replace(edit extra_in_bursts, 0)).clamp(1, max(1024, 2 * starts.size))
    var span = F64(wanted) / frequency
    while span < F64(last_start - soonest)
        and turns_within(2.0 * span, sources, soonest) < F64(wanted) {
      span *= 2.0
    }

    reach = min(Int.max_value() >> schedule.bits, horizon + 1 - soonest)
    soonest = schedule.list(edit sources, from: soonest, span.to_int_clamped(1, reach))
    while count < limit and schedule.taken < schedule.turns.size {
      made = schedule.fill(edit batch[..min(limit - count, batch.size)], edit senders)
      add(batch[..made])
      count += made
    }
  }

  count
}

// A rough count, which allows for sources that haven't begun.
fn turns_within(span: F64, sources: [Source], base: Int) -> F64 {
  sources.sum(source => max(span - F64(source.time - base), 0.0) / F64(source.period))
}

// Lists the turns in a span, and returns the time of the first that comes after it.
simd fn Schedule.list(edit self, edit sources: [Source], from: Int, span: Int) -> Int {
  @turns.clear()
  @turns.reserve(4 * sources.size + 32)
  (@taken, @base) = (0, from)
  var soonest = Int.max_value()
  for at, edit source in sources {
    var since = source.time - from, saved = source.saved
    while since < span {
      @turns.push((since << @bits) | at)
      saved += source.change
      is_early = saved >= source.rate
      saved = if is_early { saved - source.rate } else { saved }
      since += source.period - Int(is_early)
    }

    (source.time, source.saved) = (from + since, saved)
    soonest = min(soonest, source.time)
  }

  numbers.sort_ints(edit @turns)
  soonest
}

// Makes releases of the next turns, and returns how many it made.
simd fn Schedule.fill(edit self, edit batch: [Release], edit senders: [Sender]) -> Int {
  var made = 0, taken = @taken
  for turn in @turns[taken..] {
    if made == batch.size { break }

    edit sender = senders[turn & ((1 << @bits) - 1)]
    time = @base + (turn >> @bits)
    while sender.unsent > sender.packet {
      batch[made] = Release { time, flow: sender.flow, bytes: sender.packet }
      sender.unsent -= sender.packet
      made += 1
      if made == batch.size {
        @taken = taken
        return made
      }
    }

    // A burst that isn't a whole number of packets ends with a short one.
    bytes = replace(edit sender.unsent, sender.packet)
    batch[made] = Release { time, flow: sender.flow, bytes }
    made += 1
    taken += 1
  }

  @taken = taken
  made
}
