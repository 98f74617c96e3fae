// How long a simulated link takes over each packet, when its latency is a range.
import random
import /src/network { Latency }
import /src/units { Time }

// What every link does for one round.
pub type Pacing =
  | longest                  // Every packet takes the longest time.
  | bunched(period: Period)  // It holds the first of every `period` packets, and hurries the rest.
  | drawn(seed: u64)         // Each packet's time is random.

type Period = Int where 1 <= it

// Choices 0 to 3 each give a different kind of round.
pub const choices = 4

pub fn Pacing.choose(choice: Int, edit rng: random.Rng) -> Pacing {
  match choice {
    0 => :bunched(Int.max_value())  // Only the first is held, which is hardest on the next queue.
    1 => :bunched(2 + rng.below(1 << rng.below(12)))
    2 => :drawn(rng.next())
    else => :longest
  }
}

// The time that a link's packet takes, unless it has to stay behind an earlier one. `count` is how
// many the link has sent before it in the round.
pub fn Pacing.time(self, latency: Latency, link: Size, count: Size) -> Time {
  claim latency.shortest <= result <= latency.longest

  match self {
    :longest => latency.longest
    :bunched(period) => if count % period == 0 { latency.longest } else { latency.shortest }
    :drawn(seed) => {
      var rng = random.stream(seed, (link << 32) + count)
      rng.between(latency.shortest, latency.longest)
    }
  }
}

// The part of a link between its sender and the next queue.
pub type Wire {
  pub readonly latency: Latency,
  link: Size,
  count: Size = 0,
  // When the round's latest packet had been sent, and when it arrives:
  pub readonly finish: Int = 0,
  pub readonly arrival: Int = 0,
}
  claim @arrival <= @finish + @latency.longest

pub fn Wire.new(latency: Latency, link: Size) -> Wire {
  claim result.latency == latency

  Wire { latency, link }
}

pub inline fn Wire.begin_round(edit self) {
  claim @latency == old @latency

  (@count, @finish, @arrival) = (0, 0, 0)
}

// Returns when a packet arrives, if its last bit is sent at `finish`.
pub fn Wire.carry(edit self, finish: Int, pacing: Pacing) -> Int {
  require finish >= @finish

  // It keeps to the range, and doesn't overtake.
  claim @latency == old @latency and @latency.shortest <= result - finish <= @latency.longest
  claim result >= old @arrival and @arrival == result

  time = pacing.time(@latency, @link, @count)
  (@count, @finish, @arrival) = (@count + 1, finish, max(finish + time, @arrival))
  @arrival
}
