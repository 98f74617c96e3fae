// Finds a network's queues, and an order in which they can be analysed.
part census, placing, ordering

import graph
import /src/network { Network, Refusal }
import /src/units { ByteCount, rate_text }

// A flow's visit to a queue. `input` is the way that it comes in, as a position in `feeders`.
pub data Visit { flow: u32, input: u32 }

// A link has a queue for each priority that crosses it.
pub data Queue {
  link: Size,
  priority: Size,
  largest_packet: ByteCount,
  blocking: Size = 0,  // the largest less urgent packet on the link
}

// The queues are in order, and each allows for the packets of its own flows, and for those of every
// less urgent flow that crosses its link.
pub spec fn are_queues_of(network: Network, queues: [Queue]) -> Bool {
  are_in_order(queues) and every queue in queues {
    every id, flow in network.flows {
      if network.crosses(id, queue.link) {
        (if flow.priority == queue.priority { flow.packet <= queue.largest_packet })
          and (if flow.priority > queue.priority { flow.packet <= queue.blocking })
      }
    }
  }
}

// By link, and then with the most urgent first.
pub spec fn are_in_order(queues: [Queue]) -> Bool {
  every later in 0..queues.size {
    every id in 0..later { queues[id].is_before(queues[later]) }
  }
}

pub spec fn Queue.is_before(self, other: Queue) -> Bool {
  @link < other.link or (@link == other.link and @priority < other.priority)
}

// Every queue's visits are kept end to end, and so are its feeders. The offsets say where each
// queue's begin, and where the last one's end.
pub type Layout {
  pub readonly queues: List<Queue>,    // by link, and then with the most urgent first
  pub readonly loads: List<Int>,       // each link's traffic, in bits per second
  pub readonly order: List<u32> = [],  // each queue, after all that it depends on
  all_visits: List<Visit>,
  visit_offsets: List<Size>,
  all_feeders: List<u32>,
  feeder_offsets: List<Size>,
  pub readonly paths: ProofOnly<List<List<Place>>>,  // for each flow and hop
}
  claim cuts_up(@visit_offsets, @queues.size, @all_visits.size)
  claim cuts_up(@feeder_offsets, @queues.size, @all_feeders.size)

// Which of a queue's visits is a given hop of a flow.
pub spec data Place { queue: Int, slot: Int }

pub spec fn queue_before(path: [Place], hop: Int) -> Int {
  if 0 < hop <= path.size { path[hop - 1].queue } else { sources }
}

// Each hop of each route is a visit to the queue of that link and priority, and comes from the
// queue of the hop before. There are no other visits.
pub spec fn Layout.follows_routes(self, network: Network) -> Bool {
  @paths.size == network.flows.size
    and (every flow, path in @paths {
      path.size == network.route(flow).size and every hop, place in path {
        0 <= place.queue < @queues.size
          and @queues[place.queue].link == network.route(flow)[hop]
          and @queues[place.queue].priority == network.flows[flow].priority
          and 0 <= place.slot < @visits(place.queue).size
          and @visits(place.queue)[place.slot].flow == flow
          and @visits(place.queue)[place.slot].input < @feeders(place.queue).size
          and @feeders(place.queue)[@visits(place.queue)[place.slot].input]
            == queue_before(path, hop)
      }
    })
    and every queue in 0..@queues.size {
      every slot, visit in @visits(queue) {
        visit.flow < @paths.size and @paths[visit.flow].has(Place { queue, slot })
      }
    }
}

spec fn cuts_up(offsets: [Size], pieces: Int, size: Int) -> Bool {
  offsets.size == pieces + 1 and every at in 0..pieces { offsets[at] <= offsets[at + 1] <= size }
}

// In place of a queue, this stands for the sources that hand their packets straight to one.
pub const sources = u32.max_value()

// A queue's *ordinal* is its position in `order`.
pub spec fn ordinal_in(order: [u32], queue: Int) -> Int {
  order.find_where(each => each == queue) else -1
}

pub spec fn Layout.ordinal(self, queue: Int) -> Int { ordinal_in(@order, queue) }

pub spec fn Layout.has_safe_order(self) -> Bool { @is_safe_order(@order) }

// Each queue has one ordinal, which is after those of its feeders and the more urgent on its link.
pub spec fn Layout.is_safe_order(self, order: [u32]) -> Bool {
  order.size == @queues.size
    and @queues.size <= sources
    and (every ordinal, queue in order {
      queue < @queues.size and ordinal_in(order, queue) == ordinal
    })
    and every queue in 0..@queues.size {
      0 <= ordinal_in(order, queue)
        and (if queue > 0 and @queues[queue - 1].link == @queues[queue].link {
          ordinal_in(order, queue - 1) < ordinal_in(order, queue)
        })
        and every feeder in @feeders(queue) {
          feeder == sources or 0 <= ordinal_in(order, feeder) < ordinal_in(order, queue)
        }
    }
}

pub spec fn Layout.fits(self, network: Network) -> Bool {
  are_queues_of(network, @queues) and @follows_routes(network) and @has_safe_order()
}

// Refuses a network whose queues have no bounds, or none that can be worked out hop by hop.
pub fn Layout.new(network: Network) -> Layout {
  claim if succeeds { network.may_be_sized() and result.fits(network) }

  loads = add_up_loads(network)
  check_loads(network, loads)
  by_priority = flows_by_priority(network)
  (queues, visit_offsets) = find_queues(network, by_priority)
  var placing = place_visits(network, by_priority, queues, visit_offsets)
  (all_feeders, feeder_offsets) = find_feeders(edit placing.visits, visit_offsets)
  var layout = Layout {
    queues,
    loads,
    all_visits: take placing.visits,
    visit_offsets,
    all_feeders,
    feeder_offsets,
    paths: placing.paths,
  }

  prove layout.follows_routes(network)
  layout.order = layout.dependency_order(network)
  proof order_rules_out_circles(layout, network)
  layout
}

// In the order of their flows.
pub fn Layout.visits(self, queue: Size) -> [Visit] {
  require queue < @queues.size

  @all_visits[@visit_offsets[queue]..@visit_offsets[queue + 1]]
}

// The queues that a queue's packets come from, which may include `sources`, in the order of their
// first visits.
pub fn Layout.feeders(self, queue: Size) -> [u32] {
  require queue < @queues.size

  @all_feeders[@feeder_offsets[queue]..@feeder_offsets[queue + 1]]
}

// The queues that a flow passes through.
pub fn Layout.path(self, network: Network, flow: Size) -> List<Size> {
  priority = network.flows[flow].priority
  network.route(flow).map(
    link => @queues.partition_point(queue => (queue.link, queue.priority) < (Size(link), priority))
  )
}

// The queue on the same link that's served just ahead of this one.
pub fn Layout.next_more_urgent(self, id: Size) -> Size? {
  if id > 0 and @queues[id - 1].link == @queues[id].link { id - 1 } else { none }
}

fn add_up_loads(network: Network) -> List<Int> {
  claim if succeeds { result.size == network.links.size }
  claim if succeeds {
    every link, load in result { load == network.load(link) }
  }

  var loads = List.filled(network.links.size, 0)
  for id, flow in network.flows {
    invariant every link, load in loads { load == network.load_of_first(id, link) }

    route = network.route(id)
    for hop, crossed in route {
      invariant every link, load in loads {
        load
          == network.load_of_first(id, link) + flow.rate * route[..hop].count(each => each == link)
      }

      loads[crossed] = loads[crossed].checked_add(flow.rate) else fail Refusal {
        reason: "link {network.links[crossed].name()} is overloaded a million times over",
      }
    }
  }

  loads
}

fn check_loads(network: Network, loads: [Int]) {
  require loads.size == network.links.size
  claim succeeds == every id, link in network.links { loads[id] <= link.usable_rate() }

  for id, link in network.links {
    if loads[id] > link.usable_rate() {
      rates =
        "its flows need {rate_text(loads[id])}, but it carries {rate_text(link.usable_rate())}"
      fail Refusal { reason: "link {link.name()} is overloaded: {rates}" }
    }
  }
}
