import /src/network { Flow, Latency, Link }
import /src/reading/description

const ring = """
  priorities high middle low
  link a -> b rate=1Mbit/s latency=0s
  link b -> c rate=1Mbit/s latency=0s
  link c -> a rate=1Mbit/s latency=0s
  """

fn flow(name: Str, priority: Str, route: Str, packet: Int = 100, rate: Str = "1kbit/s") -> Text {
  "flow {name} priority={priority} packet={packet}B burst=1kB rate={rate} route={route}"
}

fn ring_with(flows: [Text]) -> Network { description.parse("{ring}\n{flows.join("\n")}") }
fn on_ring(flows: [Text]) -> Layout { Layout(ring_with(flows)) }

test "each priority on a link has a queue, blocked by the largest packet of any below it" {
  network = ring_with([
    flow("w", "low", "a,b", packet: 900),
    flow("x", "middle", "a,b,c", packet: 200),
    flow("y", "middle", "a,b", packet: 100),
    flow("z", "high", "a,b", packet: 950),
  ])
  layout = Layout(network)

  expect layout.queues.map(
    queue => (queue.link, queue.priority, queue.largest_packet, queue.blocking)
  ) == [(0, 0, 950, 900), (0, 1, 200, 900), (0, 2, 900, 0), (1, 1, 200, 0)]
  expect List.filled_by(4, id => layout.path(network, id)) == [[2], [1, 3], [1], [0]]
  expect layout.loads == [4000, 1000, 0]
}

test "a link may be full, but not one bit per second more" {
  half = flow("x", "high", "a,b,c", rate: "500kbit/s")
  expect on_ring([half, flow("y", "low", "b,c", rate: "500kbit/s")]).loads[1] == 1_000_000
  expect on_ring([half, flow("y", "low", "b,c", rate: "500001bit/s")]) fails Refusal {
    reason: "link b->c is overloaded: its flows need 1.000001Mbit/s, but it carries 1Mbit/s",
  }
}

// No route that's read crosses a link twice, but this is quicker than making 9 million flows.
test "a load that's too large to add up is refused" {
  fastest = 1_000_000_000_000
  link = Link { from: "a", to: "b", rate: fastest, latency: Latency.fixed(0) }
  var network = Network(["only"], [link])
  route = List.filled(Int.max_value() / fastest + 1, u32(0))
  network.add_flow("f", Flow { priority: 0, packet: 1, burst: 1, rate: fastest }, route)
  expect Layout(network) fails Refusal { reason: "link a->b is overloaded a million times over" }
}

test "queues that feed each other in a circle are refused, with the flows that join them" {
  flows = [flow("x", "low", "a,b,c"), flow("y", "low", "b,c,a"), flow("z", "low", "c,a,b")]
  expect on_ring(flows + [flow("w", "high", "a,b,c")]) fails Refusal {
    reason: "circular dependency at priority low: b->c feeds c->a (flow y), "
      + "c->a feeds a->b (flow z), a->b feeds b->c (flow x)",
  }
}

test "a ring is accepted if no one priority goes all the way round" {
  layout =
    on_ring([flow("x", "low", "a,b,c"), flow("y", "low", "b,c,a"), flow("z", "high", "c,a,b")])
  expect layout.order.map(id => (layout.queues[id].link, layout.queues[id].priority))
    == [(2, 0), (0, 0), (0, 2), (1, 2), (2, 2)]
}
