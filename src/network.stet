// A network as its description gives it. Priorities, links and flows are known by their positions.
import ./sizing/curves { picobits_per_byte }
import ./units { ByteCount, Deadline, Rate, Time }

// One direction of a cable. Its sender has a first-in, first-out queue for each priority, always
// starts on the most urgent packet that's waiting, and never interrupts one. A packet reaches the
// next queue, whole, `latency` after its last bit was sent.
pub data Link { from: Text, to: Text, rate: Rate, latency: Latency }

// Each packet may take any time in the range, but none arrives before one that its link sent
// earlier.
pub data Latency { shortest: Time, longest: Time } where shortest <= longest

pub fn Latency.fixed(time: Time) -> Latency { Latency { shortest: time, longest: time } }

// How much closer together two packets can arrive than they were sent.
pub fn Latency.jitter(self) -> Time { @longest - @shortest }

// In any span of time, a flow sends at most `burst` plus `rate` times that span, in packets of
// `smallest` to `packet` bytes.
pub data Flow {
  priority: Size,  // 0 is the most urgent.
  packet: ByteCount,
  burst: ByteCount,
  rate: Rate,
  smallest: ByteCount = 1,
  deadline: Deadline? = none,
} where smallest <= packet <= burst

// The queues of the links that leave a node share its memory, which is allotted in whole cells.
pub data Node { cell: ByteCount, memory: ByteCount? = none }

// The flows' names and routes are kept end to end, since thousands of small lists are slow to make.
// The offsets say where each begins, and where the last one ends.
pub type Network {
  pub priorities: List<Text>,
  pub links: List<Link>,
  pub nodes: Map<Text, Node> = Map(),  // only those that are described, in that order
  pub readonly flows: List<Flow> = [],
  names: Text = "",
  name_offsets: List<Size> = [0],
  routes: List<u32> = [],
  route_offsets: List<Size> = [0],
}
  // Each flow has a name and a route, and nothing is left over.
  claim @name_offsets.size == @flows.size + 1 and @name_offsets[@flows.size] == @names.size
  claim @route_offsets.size == @flows.size + 1 and @route_offsets[@flows.size] == @routes.size
  claim @name_offsets[0] == 0 and @route_offsets[0] == 0
  claim every id in 0..@flows.size { @name_offsets[id] <= @name_offsets[id + 1] <= @names.size }
  claim every offset in @name_offsets { @names.is_boundary(offset) }
  // No route is empty.
  claim every id in 0..@flows.size { @route_offsets[id] < @route_offsets[id + 1] <= @routes.size }

pub fn Network.new(take priorities: List<Text>, take links: List<Link>) -> Network {
  Network { priorities, links }
}

// Makes room, which costs nothing until it's used, so that the lists needn't move as they grow.
pub fn Network.reserve(edit self, flows: Size, hops: Size) {
  @flows.reserve(flows)
  @name_offsets.reserve(flows)
  @route_offsets.reserve(flows)
  @routes.reserve(hops)
}

pub fn Network.add_flow(edit self, name: Str, flow: Flow, route: [u32]) {
  // The program's callers have to prove this, so no description can make it fail. Tests build
  // networks too, and aren't proved, so the plain `require` checks theirs when they run.
  require route.size > 0
  proved require route.size > 0

  // The new flow reads back as it was given, and the earlier ones are as they were.
  spec id = old @flows.size
  claim @flows == old @flows + [flow] and @flow_name(id) == name and @route(id) == route
  claim every earlier in 0..id {
    @flow_name(earlier) == (old self).flow_name(earlier)
      and @route(earlier) == (old self).route(earlier)
  }

  @flows.push(flow)
  @names.add(name)
  @name_offsets.push(@names.size)
  @routes.extend(route)
  @route_offsets.push(@routes.size)
}

pub fn Network.flow_name(self, flow: Size) -> Str {
  require flow < @flows.size

  @names[@name_offsets[flow]..@name_offsets[flow + 1]]
}

// The links that a flow crosses, in order.
pub fn Network.route(self, flow: Size) -> [u32] {
  require flow < @flows.size
  claim result.size > 0

  @routes[@route_offsets[flow]..@route_offsets[flow + 1]]
}

// Whether a node is at the start, in the middle or at the end of a flow's route.
pub fn Network.route_names(self, flow: Size, node: Str) -> Bool {
  @route(flow).any(link => @links[link].from == node or @links[link].to == node)
}

// The cell of a link's queues, which are at its sending end.
pub fn Network.cell_of(self, link: Size) -> ByteCount { @nodes.get(@links[link].from)?.cell else 1 }

// How much closer together the links before its last queue can bring a flow's packets.
pub fn Network.jitter_of(self, flow: Size) -> Int {
  route = @route(flow)
  route[..route.size - 1].sum(link => @links[link].latency.jitter())
}

// The different sizes of cell that a flow's queues have, apart from 1B.
pub fn Network.cells_along(self, flow: Size) -> List<ByteCount> {
  var cells = List<ByteCount>()
  for link in @route(flow) {
    cell = @cell_of(link)
    if cell > 1 { cells.push_unique(cell) }
  }

  cells
}

// How many times a flow crosses a link.
pub spec fn Network.crossings(self, flow: Int, link: Int) -> Int {
  if 0 <= flow < @flows.size { @route(flow).count(each => each == link) } else { 0 }
}

pub spec fn Network.crosses(self, flow: Int, link: Int) -> Bool { @crossings(flow, link) > 0 }

// The traffic on a link, in bits per second, from the first `count` flows.
pub spec fn Network.load_of_first(self, count: Int, link: Int) -> Int {
  require 0 <= count <= @flows.size

  range_list(0, count).sum(id => @flows[id].rate * @crossings(id, link))
}

pub spec fn Network.load(self, link: Int) -> Int { @load_of_first(@flows.size, link) }

pub spec fn Network.is_overloaded(self) -> Bool {
  any id, link in @links { @load(id) > link.rate }
}

// A flow of this priority goes straight from one link to the other.
pub spec fn Network.feeds(self, priority: Int, from: Int, to: Int) -> Bool {
  any id, flow in @flows {
    flow.priority == priority
      and any hop in 1..@route(id).size { @route(id)[hop - 1] == from and @route(id)[hop] == to }
  }
}

// At this priority each link feeds the next, and the last is the first again.
pub spec fn Network.has_circle(self, priority: Int, links: [u32]) -> Bool {
  links.size >= 2
    and links[0] == links[links.size - 1]
    and every at in 1..links.size { @feeds(priority, links[at - 1], links[at]) }
}

pub spec fn Network.has_no_circle(self) -> Bool {
  every priority: Size {
    every links: List<u32> { not @has_circle(priority, links) }
  }
}

pub spec fn Network.may_be_sized(self) -> Bool { not @is_overloaded() and @has_no_circle() }

// Why a description gets no sizes.
pub data Refusal { reason: Text }

pub fn Link.name(self) -> Text { "{@from}->{@to}" }

// The picoseconds that a byte takes. Where that isn't whole, the link counts as a little slower.
pub fn Link.byte_time(self) -> Int {
  claim (result - 1) * @rate < picobits_per_byte <= result * @rate

  picobits_per_byte.ceil_div(@rate)
}

// The rate that the link can be relied on for, whether it runs at `rate` or at `byte_time`.
pub fn Link.usable_rate(self) -> Rate {
  claim result <= @rate
  claim result * @byte_time() <= picobits_per_byte < (result + 1) * @byte_time()

  picobits_per_byte / @byte_time()
}

test "a rate is only rounded if a byte doesn't take a whole number of picoseconds" {
  (rate, usable) = each((1, 1), (100_000_000, 100_000_000), (1_500_000, 1_499_999))
  expect Link { from: "a", to: "b", rate, latency: Latency.fixed(0) }.usable_rate() == usable
}
