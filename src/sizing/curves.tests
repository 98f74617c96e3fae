// The claims say that each result is safe. These tests say that it's no looser than it has to be.

const bucket = Arrival { burst: 100, rate: 2 }
const server = Service { rate: 8, latency: 5 }

expect convolve(server, Service { rate: 3, latency: 4 }) == Service { rate: 3, latency: 9 }
expect deconvolve(bucket, server) == Arrival { burst: 110, rate: 2 }
expect backlog(bucket, server) == 110

test "a division rounds towards more delay, and only if it has to" {
  expect delay(bucket, server) == 5 + 13
  expect delay(Arrival { burst: 96, rate: 8 }, server) == 5 + 12
  expect leftover(8, bucket, blocking: 21) == Service { rate: 6, latency: 21 }
  expect leftover(8, bucket, blocking: 20) == Service { rate: 6, latency: 20 }
  expect fifo_share(server, bucket) == Service { rate: 6, latency: 18 }
  expect [from_bytes(3), from_bytes(3) + 1].map(amount => to_bytes(amount)) == [3, 4]
}

test "a time is exact however long it is" {
  slowest = Service { rate: 1, latency: units.max_time }
  expect delay(silence, slowest) == units.max_time
  expect delay(Arrival { burst: 1, rate: 1 }, slowest) == units.max_time + 1
  expect convolve(slowest, server) == Service { rate: 1, latency: units.max_time + 5 }

  // These are on each side of what one division instruction can give.
  time = (i128(1) << 64) + each(-1, 0, 1)
  expect delay(Arrival { burst: 8 * time - each(0, 7), rate: 1 }, server) == 5 + time
}
