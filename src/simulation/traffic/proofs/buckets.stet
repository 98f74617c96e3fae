// One number for each flow is enough to show that it keeps to its bucket in every span of time.
part of buckets

// When a flow's bucket will be full again, multiplied by its rate.
pub spec fn full_at(releases: [Release], flow: Int, rate: Int) -> Int {
  last = releases.last() else return 0
  before = full_at(releases[..releases.size - 1], flow, rate)
  if last.flow == flow { max(before, rate * last.time) + picobits(last.bytes) } else { before }
}

// The release comes after these, and its bucket has the tokens for it.
pub spec fn may_follow(release: Release, earlier: [Release], buckets: [Bucket]) -> Bool {
  if release.flow >= buckets.size { return false }

  bucket = buckets[release.flow]
  bucket.smallest <= release.bytes <= bucket.packet <= bucket.burst
    and 0 <= release.time
    and (if earlier.last() is some(last) { last.time <= release.time })
    and full_at(earlier, release.flow, bucket.rate) + picobits(release.bytes)
      <= bucket.rate * release.time + picobits(bucket.burst)
}

pub spec fn are_paid_for(releases: [Release], buckets: [Bucket]) -> Bool {
  last = releases.last() else return true
  earlier = releases[..releases.size - 1]
  are_paid_for(earlier, buckets) and may_follow(last, earlier, buckets)
}

proof fn span_is_paid_for(releases: [Release], buckets: [Bucket], flow: Int, from: Int, to: Int) {
  require are_paid_for(releases, buckets), 0 <= flow < buckets.size, from <= to
  decreases releases.size

  spec (rate, bytes) = (buckets[flow].rate, bytes_in(releases, flow, from, to))
  claim bytes == 0 or rate * from + picobits(bytes) <= full_at(releases, flow, rate)
  claim picobits(bytes) <= picobits(buckets[flow].burst) + rate * (to - from)

  if releases.last() is some(last) {
    earlier = releases[..releases.size - 1]
    span_is_paid_for(earlier, buckets, flow, from, to)
  }
}

proof fn each_is_paid_for(releases: [Release], buckets: [Bucket]) {
  require are_paid_for(releases, buckets)
  decreases releases.size
  claim are_in_order(releases) and are_packets(releases, buckets)

  if releases.size > 0 { each_is_paid_for(releases[..releases.size - 1], buckets) }
}

pub proof fn paying_keeps_to_buckets(releases: [Release], buckets: [Bucket]) {
  require are_paid_for(releases, buckets)
  claim are_in_order(releases) and keep_to(releases, buckets)

  each_is_paid_for(releases, buckets)
  prove every flow in 0..buckets.size {
    every from: Int {
      every to: Int { span_keeps_to(releases, flow, buckets[flow], from, to) }
    }
  } by {
    if from <= to { span_is_paid_for(releases, buckets, flow, from, to) }
  }
}
