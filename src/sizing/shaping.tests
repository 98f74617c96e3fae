import ./curves { Service }

// An input whose knee is at a whole time, so that nothing has to be rounded. If its flows fill
// their link exactly, it has no headroom, and its bucket stays `knee` above its line for ever.
data Sample { packet: u8, rate: u8, headroom: u8, knee: u8, fills_link: Bool }

fn Sample.shaped(self) -> Shaped {
  (headroom, gap) = if @fills_link {
    (0, Int(@knee))
  } else {
    (Int(@headroom), Int(@headroom) * @knee)
  }

  Shaped {
    line: Arrival { burst: @packet, rate: Int(@rate) + headroom },
    bucket: Arrival { burst: gap + @packet, rate: @rate },
  }
}

fn Sample.brings(self, t: Int) -> Int {
  Shaped { line, bucket } = @shaped()
  Int(min(line.burst + line.rate * t, bucket.burst + bucket.rate * t))
}

test "the envelope gives exactly the backlog of the sum, if its knees are at whole times" (
  samples: List<Sample>,
  spare: u8,
  latency: u8,
) {
  rate = max(samples.sum(sample => Int(sample.rate)) + spare, 1)
  var worst = 0
  for t in 0..=256 {
    worst = max(worst, samples.sum(sample => sample.brings(t)) - rate * max(t - latency, 0))
  }

  covering = envelope(samples.map(sample => sample.shaped()), rate, start: latency)
  expect curves.backlog(covering, Service { rate, latency }) == worst
}

test "a knee between two picoseconds rounds towards a larger burst" {
  input = Shaped { line: Arrival { burst: 10, rate: 4 }, bucket: Arrival { burst: 21, rate: 1 } }
  expect envelope([input], 2, start: 0) == Arrival { burst: 18, rate: 2 }  // from 17 1/3
  expect envelope([input], 4, start: 0) == input.line
}
