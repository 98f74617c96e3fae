// Sources that empty their buckets, and then send a full packet whenever they have the tokens.
//
// None depends on another, so each lists its times for a while ahead, and those are then sorted.
part proofs/greedy

import sorted/numbers
import /src/simulation/simulator { Release }
import /src/units { Rate }
import ./buckets {
  Bucket, Start, Wait, are_paid_for, batch_size, full_at, horizon, next_length, pass_on,
  paying_keeps_to_buckets, picobits,
}
import ./turns { Bits, turn_comes_apart }

type Source {
  time: Int,       // the first that hasn't been listed
  saved: Int = 0,  // the change that it has, which is less than a picosecond's worth
  change: Int,
  rate: Rate,
  period: Wait,
}

// What a source has yet to send at its next turn. At first that's its whole burst.
type Sender {
  flow: u32,
  smallest: u32,
  packet: u32,
  unsent: u32,
  later: u32,                             // how many packets of that turn come after the next one
  last: ProofOnly<Int> = proof_only(-1),  // the time of its latest turn that's over
}

// The turns of a span of time. Each is a time since `base`, above the position of its source.
type Schedule { turns: List<Int> = [], taken: Size = 0, base: Int = 0, bits: Bits }

// Passes on up to `limit` releases, in order of time, and returns how many there were.
pub fn send<E>(starts: [Start], buckets: [Bucket], limit: Int, add: fn([Release]) fails E) -> Int {
  proved require starts.all_distinct(start => start.flow)

  spec var courses = List<Course>()
  var sent: ProofOnly<List<Release>> = proof_only([])
  var sources = List<Source>(), senders = List<Sender>()
  var soonest = Int.max_value(), last_start = 0, frequency = 0.0, extra_in_bursts = 0
  sources.reserve(starts.size)
  senders.reserve(starts.size)
  for start in starts {
    invariant are_courses_in(courses, buckets)
    invariant soonest >= 0 and are_at_rest(senders, sources, courses, [], soonest)

    bucket = buckets[start.flow].as_cut(start.cut)
    Bucket { smallest, packet, burst, packets_per_burst, rate, period, change, .. } = bucket
    spec courses = courses + [Course { flow: start.flow, start: start.time, bucket }]
    sources.push(Source { time: start.time, change, rate, period })
    later = packets_per_burst - 1
    senders.push(Sender { flow: start.flow, smallest, packet, unsent: burst, later })
    (soonest, last_start) = (min(soonest, start.time), max(last_start, start.time))
    frequency += 1.0 / F64(period)
    extra_in_bursts += later
  }

  var schedule = Schedule { bits: u64(starts.size - 1).bit_width() }, count = 0
  var batch = List.filled(min(limit, batch_size), Release { time: 0, flow: 0, bytes: 0 })
  while count < limit and soonest <= horizon {
    invariant count >= limit
      or (are_paid_for(sent, buckets) and are_at_rest(senders, sources, courses, sent, soonest))

    // A poor guess at the span only costs time.
    wanted = (limit - count - replace(edit extra_in_bursts, 0)).clamp(1, max(1024, 2 * starts.size))
    var span = F64(wanted) / frequency
    while span < F64(last_start - soonest)
        and turns_within(2.0 * span, sources, soonest) < F64(wanted) {
      span *= 2.0
    }

    reach = min(Int.max_value() >> schedule.bits, horizon + 1 - soonest)
    length = span.to_int_clamped(1, reach)
    spec listed = Span { end: soonest + length, sources, courses, buckets: buckets.list() }
    soonest = schedule.list(edit sources, from: soonest, span: length, proof_only(courses))
    while count < limit and schedule.taken < schedule.turns.size {
      invariant schedule.is_under_way(schedule.taken, senders, listed, sent)

      made = schedule.fill(
        edit batch[..min(limit - count, batch.size)],
        edit senders,
        proof_only(listed),
        sent,
      )
      proof paying_keeps_to_buckets(sent + batch[..made], buckets)
      pass_on(batch[..made], buckets, edit sent, add)
      count += made
    }
  }

  count
}

// A rough count, which allows for sources that haven't begun.
fn turns_within(span: F64, sources: [Source], base: Int) -> F64 {
  sources.sum(source => max(span - F64(source.time - base), 0.0) / F64(source.period))
}

// Lists the turns in a span, and returns the time of the first that comes after it.
simd fn Schedule.list(
  edit self,
  edit sources: [Source],
  from: Int,
  span: Int,
  courses: ProofOnly<List<Course>>,
) -> Int {
  proved require all_follow(sources, courses, from) and sources.size <= 1 << @bits
  proved require 1 <= span <= Int.max_value() >> @bits and from + span <= horizon + 1
  proved require every course in courses { course.start >= 0 }
  claim @bits == old @bits and @taken == 0 and @lists(from + span, old sources, courses)
  claim result >= from + span and all_follow(sources, courses, result)
  claim every at, source in old sources {
    source.time < from + span or sources[at].time == source.time
  }

  spec before = sources.list()
  @turns.clear()
  @turns.reserve(4 * sources.size + 32)
  (@taken, @base) = (0, from)
  var soonest = Int.max_value()
  for at, edit source in sources {
    invariant soonest >= from + span and @turns.all_distinct(turn => turn)
    invariant every turn in @turns {
      source_of(turn, @bits) < at and is_listed(turn, from, @bits, from + span, before, courses)
    }

    invariant every done in 0..at {
      sources[done].follows(courses[done])
        and sources[done].time >= soonest
        and if before[done].time < from + span {
          has_turn(@turns, from, @bits, done, before[done].time)
        } else {
          sources[done].time == before[done].time
        }
    }

    spec (course, earlier) = (courses[at], @turns)
    var since = source.time - from, saved = source.saved
    while since < span {
      invariant from + since >= source.time and course.is_on(from + since, saved)
      invariant @turns.size >= earlier.size and @turns[..earlier.size] == earlier
      invariant from + since == source.time
        or (source.time < from + span and has_turn(@turns, from, @bits, at, source.time))
      invariant every turn in @turns {
        is_listed(turn, from, @bits, from + span, before, courses)
          and (source_of(turn, @bits) < at
            or (source_of(turn, @bits) == at and turn >> @bits < since))
      }

      proof turn_comes_apart(since, at, @bits)
      prove (since << @bits) | at == since * (1 << @bits) + at
      proof if source.period <= horizon {
        next_is_a_turn(
          course.bucket,
          from + since - course.start,
          saved + source.change >= source.rate,
        )
      }

      @turns.push((since << @bits) | at)
      saved += source.change
      is_early = saved >= source.rate
      saved = if is_early { saved - source.rate } else { saved }
      since += source.period - Int(is_early)
    }

    (source.time, source.saved) = (from + since, saved)
    soonest = min(soonest, source.time)
  }

  spec unsorted = @turns
  numbers.sort_ints(edit @turns)
  proof permutation_distinct(@turns, unsorted, turn => turn)
  soonest
}

// Makes releases of the next turns, and returns how many it made.
simd fn Schedule.fill(
  edit self,
  edit batch: [Release],
  edit senders: [Sender],
  span: ProofOnly<Span>,
  sent: ProofOnly<List<Release>>,
) -> Int {
  proved require @is_under_way(@taken, senders, span, sent)
  claim 0 <= result <= batch.size and @bits == old @bits
  claim @is_under_way(@taken, senders, span, sent + batch[..result])

  var made = 0, taken = @taken
  for done, turn in @turns[taken..] {
    invariant taken == @taken + done and 0 <= made <= batch.size

    if made == batch.size { break }

    at = turn & ((1 << @bits) - 1)
    edit sender = senders[at]
    time = @base + (turn >> @bits)
    while sender.later > 0 {
      spec (before, earlier) = (senders.list(), sent + batch[..made])
      length = next_length(sender.unsent, sender.later, sender.smallest, sender.packet)
      batch[made] = Release { time, flow: sender.flow, bytes: length }
      sender.unsent -= length
      sender.later -= 1
      proof release_is_paid_for(self, taken, before, span, earlier, sender, batch[made])
      made += 1
      if made == batch.size {
        @taken = taken
        return made
      }
    }

    spec (before, earlier) = (senders.list(), sent + batch[..made])
    sender.last = proof_only(time)

    // A burst that isn't a whole number of packets ends with a short one.
    bytes = replace(edit sender.unsent, sender.packet)
    batch[made] = Release { time, flow: sender.flow, bytes }
    proof release_is_paid_for(self, taken, before, span, earlier, sender, batch[made])
    made += 1
    taken += 1
  }

  @taken = taken
  made
}
