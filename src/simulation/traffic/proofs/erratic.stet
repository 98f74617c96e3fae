// Why an erratic source always has the tokens for its next packet.
part of erratic

spec fn Source.can_pay(self) -> Bool {
  1 <= @smallest <= @next_bytes <= @packet <= @burst
    and picobits(@next_bytes) <= @tokens <= picobits(@burst)
}

// It has paid for a packet, and earned no more than its wait allows. A wait may be cut short if it
// ends beyond the horizon anyway.
spec fn Source.follows(self, before: Source, wait: Int) -> Bool {
  (@flow, @packet, @burst, @rate) == (before.flow, before.packet, before.burst, before.rate)
    and @smallest == before.smallest
    and @can_pay()
    and wait >= 0
    and (wait > horizon or @tokens <= before.tokens - picobits(before.next_bytes) + @rate * wait)
}

spec fn Source.is_ready(self, time: Int, sent: [Release], buckets: [Bucket]) -> Bool {
  @flow < buckets.size
    and (@packet, @burst, @rate)
      == (buckets[@flow].packet, buckets[@flow].burst, buckets[@flow].rate)
    and @smallest == buckets[@flow].smallest
    and @can_pay()
    and 0 <= time
    and (if sent.last() is some(last) { last.time <= time })
    and (time > horizon or full_at(sent, @flow, @rate) + @tokens <= @rate * time + picobits(@burst))
}

spec fn are_ready(sources: [Source], times: [Int], sent: [Release], buckets: [Bucket]) -> Bool {
  times.size == sources.size
    and sources.all_distinct(source => source.flow)
    and every at, source in sources { source.is_ready(times[at], sent, buckets) }
}

proof fn turn_is_paid_for(
  sources: [Source],
  times: [Int],
  sent: [Release],
  buckets: [Bucket],
  at: Int,
  after: Source,
  wait: Int,
  release: Release,
) {
  require are_paid_for(sent, buckets), are_ready(sources, times, sent, buckets)
  require 0 <= at < sources.size, after.follows(sources[at], wait)
  require release.time == times[at] <= horizon, every time in times { release.time <= time }
  require release.flow == sources[at].flow, release.bytes == sources[at].next_bytes
  claim are_paid_for(sent + [release], buckets)
  claim are_ready(
    sources.with_item_at(at, after),
    times.with_item_at(at, release.time + wait),
    sent + [release],
    buckets,
  )
}
