// Why a greedy source always has the tokens for its turns, though they're listed ahead and sorted.
part of greedy

// What a source gives for a full packet, which is at least its size.
spec fn price(bucket: Bucket) -> Int {
  max(bucket.period * bucket.rate - bucket.change, picobits(bucket.packet))
}

// The change that a source has, this long after it began.
spec fn saved_at(bucket: Bucket, since: Int) -> Int {
  opaque

  claim (since < 0 or result >= 0) and (since != 0 or result == 0)

  since * bucket.rate % price(bucket)
}

// A source's turns are the moments when it has only just earned another packet.
spec fn is_turn(bucket: Bucket, since: Int) -> Bool {
  since >= 0
    and saved_at(bucket, since) < bucket.rate
    and (saved_at(bucket, since) == 0 or bucket.burst > bucket.packet)
}

proof fn next_is_a_turn(bucket: Bucket, since: Int, is_early: Bool) {
  require is_turn(bucket, since), bucket.period <= horizon
  require is_early == (saved_at(bucket, since) + bucket.change >= bucket.rate)

  spec next = since + bucket.period - Int(is_early)
  spec saved = saved_at(bucket, since) + bucket.change - Int(is_early) * bucket.rate
  claim saved_at(bucket, next) == saved by {
    unfold saved_at(bucket, since)

    // It has earned the price of just one more packet.
    prove next * bucket.rate == (since * bucket.rate / price(bucket) + 1) * price(bucket) + saved
  }
}

proof fn turns_are_apart(bucket: Bucket, since: Int, later: Int) {
  require is_turn(bucket, since), is_turn(bucket, later), since < later
  claim (later - since) * bucket.rate + saved_at(bucket, since) - saved_at(bucket, later)
    >= picobits(bucket.packet)
}

// What a source is given, and never changes.
spec data Course { flow: Int, start: Int, bucket: Bucket }

spec fn are_courses_in(courses: [Course], buckets: [Bucket]) -> Bool {
  courses.all_distinct(course => course.flow) and every course in courses {
    0 <= course.flow < buckets.size
      and course.start >= 0
      and course.bucket.is_within(buckets[course.flow])
  }
}

spec fn Course.is_on(self, time: Int, saved: Int) -> Bool {
  time >= @start
    and (time > horizon
      or (is_turn(@bucket, time - @start) and saved == saved_at(@bucket, time - @start)))
}

spec fn Source.follows(self, course: Course) -> Bool {
  (@change, @rate, @period) == (course.bucket.change, course.bucket.rate, course.bucket.period)
    and course.is_on(@time, @saved)
}

spec fn all_follow(sources: [Source], courses: [Course], from: Int) -> Bool {
  sources.size == courses.size
    and every at, source in sources { source.follows(courses[at]) and source.time >= from }
}

spec fn source_of(turn: Int, bits: Bits) -> Int { turn & ((1 << bits) - 1) }
spec fn time_of(turn: Int, base: Int, bits: Bits) -> Int { base + (turn >> bits) }

// The turn is one of its source's, and wasn't listed before.
spec fn is_listed(
  turn: Int,
  base: Int,
  bits: Bits,
  end: Int,
  sources: [Source],
  courses: [Course],
) -> Bool {
  (at, time) = (source_of(turn, bits), time_of(turn, base, bits))
  0 <= at < min(sources.size, courses.size)
    and sources[at].time <= time < end
    and is_turn(courses[at].bucket, time - courses[at].start)
}

spec fn has_turn(turns: [Int], base: Int, bits: Bits, at: Int, time: Int) -> Bool {
  any turn in turns {
    source_of(turn, bits) == at and time_of(turn, base, bits) == time
  }
}

spec fn is_rising(turns: [Int]) -> Bool {
  every later in 0..turns.size {
    every at in 0..later { turns[at] < turns[later] }
  }
}

// It has the turns that the sources had before `end`, in order, and none is there twice.
spec fn Schedule.lists(self, end: Int, sources: [Source], courses: [Course]) -> Bool {
  is_rising(@turns)
    and (every turn in @turns { is_listed(turn, @base, @bits, end, sources, courses) })
    and every at, source in sources {
      source.time >= end or has_turn(@turns, @base, @bits, at, source.time)
    }
}

// Until its first turn is over a source has the tokens for the rest of its burst. After that it has
// at least its change.
spec fn Sender.can_pay(self, course: Course, sent: [Release]) -> Bool {
  bucket = course.bucket
  owed = full_at(sent, course.flow, bucket.rate) - picobits(bucket.burst)
  @flow == course.flow
    and @smallest == bucket.smallest
    and @packet == bucket.packet
    and if @last < course.start {
      1 <= @unsent <= bucket.burst
        and bucket.can_split(@unsent, @later + 1)
        and owed + picobits(@unsent) <= bucket.rate * course.start
    } else {
      @unsent == @packet
        and @later == 0
        and is_turn(bucket, @last - course.start)
        and owed + saved_at(bucket, @last - course.start) <= bucket.rate * @last
    }
}

// Between two spans. No turn before `end` is left.
spec fn are_at_rest(
  senders: [Sender],
  sources: [Source],
  courses: [Course],
  sent: [Release],
  end: Int,
) -> Bool {
  senders.size == courses.size
    and all_follow(sources, courses, end)
    and (if sent.last() is some(last) { last.time < end })
    and every at, sender in senders {
      sender.can_pay(courses[at], sent)
        and sender.last < end
        and if sender.last < courses[at].start { sources[at].time == courses[at].start }
    }
}

// A span, and its sources as they were before it was listed.
spec data Span { end: Int, sources: List<Source>, courses: List<Course>, buckets: List<Bucket> }

// Partway through a span, when `taken` of its turns are over.
spec fn Schedule.is_under_way(
  self,
  taken: Int,
  senders: [Sender],
  span: Span,
  sent: [Release],
) -> Bool {
  are_courses_in(span.courses, span.buckets)
    and are_paid_for(sent, span.buckets)
    and @lists(span.end, span.sources, span.courses)
    and 0 <= taken <= @turns.size
    and senders.size == span.courses.size == span.sources.size
    and (if sent.last() is some(last) {
      last.time < span.end
        and every next in taken..@turns.size { last.time <= time_of(@turns[next], @base, @bits) }
    })
    and (every next in taken..@turns.size {
      senders[source_of(@turns[next], @bits)].last < time_of(@turns[next], @base, @bits)
    })
    and every at, sender in senders {
      start = span.courses[at].start
      sender.can_pay(span.courses[at], sent)
        and sender.last < span.end
        and if sender.last < start {
          span.sources[at].time == start
            and (start >= span.end or any next in taken..@turns.size {
              source_of(@turns[next], @bits) == at and time_of(@turns[next], @base, @bits) == start
            })
        }
    }
}

// The next turn sends a packet, which is either part of a burst or the last of that turn.
proof fn release_is_paid_for(
  schedule: Schedule,
  taken: Int,
  senders: [Sender],
  span: Span,
  sent: [Release],
  after: Sender,
  release: Release,
) {
  require schedule.is_under_way(taken, senders, span, sent), taken < schedule.turns.size

  spec turn = schedule.turns[taken]
  spec (at, time) = (source_of(turn, schedule.bits), time_of(turn, schedule.base, schedule.bits))
  spec (sender, is_over) = (senders[at], senders[at].later == 0)

  require (release.time, release.flow, release.bytes)
    == (time, sender.flow, next_length(sender.unsent, sender.later, sender.smallest, sender.packet))
  require after.flow == sender.flow,
    after.smallest == sender.smallest,
    after.packet == sender.packet
  require if is_over {
    after.unsent == sender.packet and after.later == 0 and after.last == time
  } else {
    after.unsent == sender.unsent - release.bytes
      and after.later == sender.later - 1
      and after.last == sender.last
  }

  claim schedule.is_under_way(
    taken + Int(is_over),
    senders.with_item_at(at, after),
    span,
    sent + [release],
  )

  prove every next in taken + 1..schedule.turns.size {
    time <= time_of(schedule.turns[next], schedule.base, schedule.bits)
      and if source_of(schedule.turns[next], schedule.bits) == at {
        time < time_of(schedule.turns[next], schedule.base, schedule.bits)
      }
  }

  course = span.courses[at]
  if sender.last < course.start {
    // Its first turn was listed, and no other of its turns can be sorted ahead of that.
    prove time == course.start
  } else {
    turns_are_apart(course.bucket, sender.last - course.start, time - course.start)
  }
}
