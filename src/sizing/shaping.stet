// Traffic that comes in over a link can't come faster than the link. Without allowing for that, a
// burst would count in full at every hop, and bounds would balloon along a long route.
import /src/units { Rate }
import ./curves { Arrival, Lag, Span }

// The min-plus convolution of two token buckets, which is the lower of them at each moment. `line`
// is lower at first: one whole packet, and then the link's rate. `bucket` is lower in the long run.
pub data Shaped { line: Arrival, bucket: Arrival }
  where line.burst <= bucket.burst and line.rate >= bucket.rate

pub spec fn Shaped.at(self, t: Int) -> Int { min(@line.at(t), @bucket.at(t)) }

// Returns one token bucket, no steeper than `rate`, that covers the sum of the inputs. Of all
// those, it's the closest to a service of that rate that begins at `start`. So it gives the bounds
// that the sum itself would, or slightly larger ones if a knee falls between two picoseconds.
pub fn envelope(inputs: [Shaped], rate: Rate, start: Lag) -> Arrival {
  require inputs.sum(input => input.bucket.rate) <= rate
  claim result.rate <= rate
  claim every t: Span { inputs.sum(input => input.at(t)) <= result.at(t) }

  // Each bit per second that an input is tilted by takes `knee` off its burst, so the spare rate
  // goes to the latest knees first.
  by_knee = inputs.sorted_by(input => -input.knee())
  var spare = rate - inputs.sum(input => input.bucket.rate)
  var total = curves.silence
  for done, input in by_knee {
    invariant spare >= 0
    invariant total.rate + spare + by_knee[done..].sum(each => each.bucket.rate) == rate
    invariant every t: Span { by_knee[..done].sum(each => each.at(t)) <= total.at(t) }

    tilt = if input.knee() >= start { min(spare, input.headroom()) } else { 0 }
    spare -= tilt
    total = total.plus(input.tilted(tilt))
  }

  total
}

fn Shaped.headroom(self) -> Int { @line.rate - @bucket.rate }

// The time at which the two buckets cross. It only guides a choice, so its rounding can't be
// unsafe.
fn Shaped.knee(self) -> i128 {
  if @headroom() == 0 { 0 } else { (@bucket.burst - @line.burst) / @headroom() }
}

// Turns `bucket` about its knee, to be steeper by `tilt`. Flows that fill their link have no knee,
// since `line` is always the lower.
fn Shaped.tilted(self, tilt: Int) -> Arrival {
  require 0 <= tilt <= @headroom()
  claim result.rate == @bucket.rate + tilt
  claim every t: Span { @at(t) <= result.at(t) }

  if @headroom() == 0 { return @line }
  if tilt == 0 { return @bucket }
  saving = (@bucket.burst - @line.burst).mul_div(tilt, @headroom(), :floor)
    else panic("a share of a burst fits where the burst does")
  prove every t: Span { @at(t) <= @bucket.at(t) + tilt * t - saving } by {
    saving_is_safe(@bucket.burst - @line.burst, @headroom(), tilt, saving, t)
  }

  Arrival { burst: @bucket.burst - saving, rate: @bucket.rate + tilt }
}

// Heights are measured from `bucket`, so `line` starts `gap` below and climbs at `headroom`.
proof fn saving_is_safe(gap: Int, headroom: Int, tilt: Int, saving: Int, t: Int) {
  require 0 < tilt <= headroom, saving * headroom <= gap * tilt
  claim min(headroom * t - gap, 0) <= tilt * t - saving
}
