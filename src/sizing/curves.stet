// Arrival and service curves, and the min-plus algebra on them.
//
// Data is counted in picobits, so that a rate in bits per second times a time in picoseconds is
// exact. Only a division rounds. Each claim gives an operation's definition as an inequality, in
// the direction that's safe, so none of them can round the wrong way.
//
// No operation can fail. A curve may lag by far more than the longest time that's reported, and yet
// do no harm, since another way of bounding the same thing is lower.
import /src/units { Rate, max_rate, picoseconds_per_second }

pub const picobits_per_byte = 8 * picoseconds_per_second

pub type Amount = i128 where 0 <= it            // in picobits
pub type Lag = i128 where 0 <= it               // in picoseconds
pub type Slope = Int where 0 <= it <= max_rate  // a Rate, or 0

// The claims hold for any span of picoseconds that an Int can count, which is up to 106 days.
pub type Span = Int where 0 <= it

// A token bucket: no span of time t, including both of its ends, brings more than `at(t)`.
pub data Arrival { burst: Amount, rate: Slope }

// A rate-latency curve: the output is at least the input's convolution with `at`.
pub data Service { rate: Rate, latency: Lag }

pub const silence = Arrival { burst: 0, rate: 0 }

pub spec fn Arrival.at(self, t: Int) -> Int { @burst + @rate * t }
pub spec fn Service.at(self, t: Int) -> Int { @rate * max(t - @latency, 0) }

pub fn from_bytes(bytes: Size) -> Amount {
  claim result == bytes * 8_000_000_000_000

  i128(bytes) * picobits_per_byte
}

pub fn to_bytes(amount: Amount) -> Int {
  claim (result - 1) * 8_000_000_000_000 < amount <= result * 8_000_000_000_000

  Int(divide_up(amount, picobits_per_byte))
}

pub fn divide_up(amount: Amount, divisor: Int) -> Amount {
  require divisor >= 1
  claim (result - 1) * divisor < amount <= result * divisor

  (amount + divisor - 1) / divisor
}

// `divide_up(amount, rate)`, with one division instruction unless that's over 200 days.
inline fn time_to_send(amount: Amount, rate: Rate) -> Lag {
  claim (result - 1) * rate < amount <= result * rate

  high = u64(amount >> 64)
  if high >= rate { return divide_up(amount, rate) }
  (quotient, rest) = high.div_wide(u64.wrap(amount), u64(rate))
  i128(quotient) + Int(rest > 0)
}

// Two flows together.
pub fn Arrival.plus(self, other: Arrival) -> Arrival {
  require @rate <= max_rate - other.rate
  claim every t: Span { result.at(t) == @at(t) + other.at(t) }

  Arrival { burst: @burst + other.burst, rate: @rate + other.rate }
}

// What's left of a sum without one of its flows.
pub fn Arrival.minus(self, part: Arrival) -> Arrival {
  require part.burst <= @burst, part.rate <= @rate
  claim every t: Span { result.at(t) == @at(t) - part.at(t) }

  Arrival { burst: @burst - part.burst, rate: @rate - part.rate }
}

// Min-plus convolution: the service of two servers, one after the other.
pub fn convolve(first: Service, second: Service) -> Service {
  claim every s: Span {
    every u: Span { result.at(s + u) <= first.at(s) + second.at(u) }
  }

  Service { rate: min(first.rate, second.rate), latency: first.latency + second.latency }
}

// Convolution with a pure delay: the service if the output can be held back that long.
pub fn Service.delayed(self, delay: Lag) -> Service {
  claim every t: Span { result.at(t) == @at(t - delay) }

  Service { rate: @rate, latency: @latency + delay }
}

// Min-plus deconvolution: what can leave a server. Its burst is also the most that can be inside.
pub fn deconvolve(input: Arrival, service: Service) -> Arrival {
  require input.rate <= service.rate
  claim every t: Span {
    every u: Span { input.at(t + u) - service.at(u) <= result.at(t) }
  }

  claim result.rate == input.rate

  input.delayed(service.latency)
}

// Deconvolution by a pure delay: what can leave a server that keeps nothing longer than that.
pub fn Arrival.delayed(self, delay: Lag) -> Arrival {
  claim every t: Span { result.at(t) == @at(t + delay) }

  Arrival { burst: @burst + i128(@rate) * delay, rate: @rate }
}

// The greatest vertical distance between the curves.
pub fn backlog(input: Arrival, service: Service) -> Amount {
  require input.rate <= service.rate
  claim every t: Span { input.at(t) - service.at(t) <= result }
  claim result == input.at(service.latency) - service.at(service.latency)

  deconvolve(input, service).burst
}

// The greatest horizontal distance between the curves.
pub fn delay(input: Arrival, service: Service) -> Lag {
  require input.rate <= service.rate
  claim every t: Span { input.at(t) <= service.at(t + result) }

  claim if input.burst > 0 { input.at(0) > service.at(result - 1) }

  service.latency + time_to_send(input.burst, service.rate)
}

// What a link has left for one priority. It first finishes a less urgent packet of `blocking`, and
// gives way to everything that's more urgent.
pub fn leftover(link_rate: Rate, urgent: Arrival, blocking: Amount) -> Service {
  require urgent.rate < link_rate
  claim every t: Span {
    result.at(t) <= max(link_rate * t - urgent.at(t) - blocking, 0)
  }

  rate = link_rate - urgent.rate
  Service { rate, latency: time_to_send(urgent.burst + blocking, rate) }
}

// What one flow gets of a first-in, first-out queue that it shares with `others`. This is
// proposition 6.2.1 of Le Boudec and Thiran's Network Calculus, where θ is the result's latency.
pub fn fifo_share(queue: Service, others: Arrival) -> Service {
  require others.rate < queue.rate
  claim every t: Span {
    if t > result.latency { result.at(t) <= queue.at(t) - others.at(t - result.latency) }
  }

  Service { rate: queue.rate - others.rate, latency: delay(others, queue) }
}
