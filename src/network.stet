// A network as its description gives it. Priorities, links and flows are known by their positions.
import ./units { ByteCount, Rate, Time }

// One direction of a cable. Its sender has a first-in, first-out queue for each priority, always
// starts on the most urgent packet that's waiting, and never interrupts one. A packet reaches the
// next queue, whole, `latency` after its last bit was sent.
pub data Link { from: Text, to: Text, rate: Rate, latency: Time }

// In any span of time, a flow sends at most `burst` plus `rate` times that span, in packets of at
// most `packet` bytes.
pub data Flow {
  name: Text,
  priority: Size,  // 0 is the most urgent.
  packet: ByteCount,
  burst: ByteCount,
  rate: Rate,
  route: List<Size>,  // the links that it crosses, in order
} where packet <= burst and route.size > 0

pub data Network { priorities: List<Text>, links: List<Link>, flows: List<Flow> }

// Why a description gets no sizes.
pub data Refusal { reason: Text }

pub fn Link.name(self) -> Text { "{@from}->{@to}" }
