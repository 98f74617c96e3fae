// Lists each queue's visits, and the queues that feed it.
part of layout

// The visits, as far as they've been placed. For now, a visit's `input` is the queue that it comes
// from.
type Placing {
  // For each link, the queue that's being filled and where its next visit goes
  cursors: List<(Int, Int)>,
  visits: List<Visit>,
  filled: ProofOnly<List<Int>>,  // for each queue
  paths: ProofOnly<List<List<Place>>>,
}

spec fn room(offsets: [Size], queue: Int) -> Int { offsets[queue + 1] - offsets[queue] }

spec fn are_rising(offsets: [Size]) -> Bool {
  every later in 0..offsets.size {
    every at in 0..later { offsets[at] < offsets[later] }
  }
}

// Each link's cursor is in the first of its queues that isn't full.
spec fn Placing.has_cursors(self, queues: [Queue], offsets: [Size]) -> Bool {
  offsets.size == queues.size + 1 and @filled.size == queues.size and every id, queue in queues {
    is_first =
      id == 0 or queues[id - 1].link != queue.link or @filled[id - 1] == room(offsets, id - 1)
    queue.link < @cursors.size
      and 0 <= @filled[id] <= room(offsets, id)
      and if is_first and @filled[id] < room(offsets, id) {
        @cursors[queue.link] == (id, offsets[id] + @filled[id])
      }
  }
}

// The places in the paths are the ones that have been filled, and each has its own visit.
spec fn Placing.matches_paths(self, offsets: [Size]) -> Bool {
  offsets.size == @filled.size + 1
    and (every id, count in @filled { offsets[id] + count <= @visits.size })
    and (every flow, path in @paths {
      every hop, place in path {
        0 <= place.queue < @filled.size
          and 0 <= place.slot < @filled[place.queue]
          and @visits[offsets[place.queue] + place.slot].flow == flow
          and @visits[offsets[place.queue] + place.slot].input == queue_before(path, hop)
      }
    })
    and every queue, count in @filled {
      every slot in 0..count {
        flow = @visits[offsets[queue] + slot].flow
        flow < @paths.size and @paths[flow].has(Place { queue, slot })
      }
    }
}

fn Placing.new(network: Network, queues: [Queue], offsets: [Size]) -> Placing {
  proved require offsets.size == queues.size + 1 and are_rising(offsets) and are_in_order(queues)
  claim result.has_cursors(queues, offsets) and result.matches_paths(offsets)
  claim result.cursors.size == network.links.size and result.visits.size == offsets[queues.size]
  claim every count in result.filled { count == 0 }
  claim result.paths.size == network.flows.size and every path in result.paths { path.size == 0 }

  var cursors = List.filled(network.links.size, (0, 0))
  for id, queue in reverse queues { cursors[queue.link] = (id, offsets[id]) }

  Placing {
    cursors,
    visits: List.filled(offsets[queues.size], Visit { flow: 0, input: 0 }),
    filled: proof_only(queues.map(_ => 0)),
    paths: proof_only(network.flows.map(_ => List<Place>())),
  }
}

// Places a flow's next visit, and returns its queue, which is `target`. A link's queues fill one
// after another, since the flows come in order of priority.
inline fn Placing.put(
  edit self,
  target: ProofOnly<Int>,
  visit: Visit,
  link: u32,
  queues: [Queue],
  offsets: [Size],
) -> u32 {
  proved require are_rising(offsets) and are_in_order(queues)
  proved require @has_cursors(queues, offsets) and @matches_paths(offsets)
  proved require 0 <= target < queues.size and queues[target].link == link
  proved require @filled[target] < room(offsets, target)
  proved require every id, queue in queues {
    if queue.link == link and id != target {
      @filled[id] == if id < target { room(offsets, id) } else { 0 }
    }
  }

  proved require visit.flow < @paths.size
  proved require visit.input == queue_before(@paths[visit.flow], @paths[visit.flow].size)
  claim @has_cursors(queues, offsets)
  claim @matches_paths(offsets)
  claim result == target and @cursors.size == old @cursors.size and @visits.size == old @visits.size
  spec place = Place { queue: target, slot: (old @filled)[target] }
  claim @filled == (old @filled).with_item_at(target, place.slot + 1)
  claim @paths == (old @paths).with_item_at(visit.flow, (old @paths)[visit.flow] + [place])

  (queue, at) = @cursors[link]

  // The cursor is at its queue's first free place.
  prove queue == target and at == offsets[target] + place.slot
  @visits[at] = visit
  @cursors[link] = (queue + Int(at + 1 == offsets[queue + 1]), at + 1)
  @filled = proof_only(@filled.with_item_at(target, place.slot + 1))
  @paths = proof_only(@paths.with_item_at(visit.flow, @paths[visit.flow] + [place]))
  u32(queue)
}

// The path has the queues of the route's first links.
spec fn starts_route(network: Network, queues: [Queue], flow: Int, path: [Place]) -> Bool {
  0 <= flow < network.flows.size
    and path.size <= network.route(flow).size
    and every hop, place in path {
      0 <= place.queue < queues.size
        and queues[place.queue].link == network.route(flow)[hop]
        and queues[place.queue].priority == network.flows[flow].priority
    }
}

// Places the visits of the flow `ids[at]`.
inline fn Placing.add_flow(
  edit self,
  network: Network,
  ids: [u32],
  at: Size,
  queues: [Queue],
  offsets: [Size],
) {
  proved require is_by_priority(network, ids) and at < ids.size
  proved require are_in_order(queues) and has_every_queue(network, queues)
  proved require has_room(network, ids, queues, offsets) and are_rising(offsets)
  proved require @has_cursors(queues, offsets) and @matches_paths(offsets)
  proved require @cursors.size == network.links.size
  proved require @paths.size == network.flows.size and @paths[ids[at]].size == 0
  proved require every id, queue in queues {
    @filled[id] == visit_count(network, ids[..at], queue.link, queue.priority)
  }

  claim @has_cursors(queues, offsets) and @matches_paths(offsets)
  claim @cursors.size == old @cursors.size and @visits.size == old @visits.size
  claim every id, queue in queues {
    @filled[id] == visit_count(network, ids[..at + 1], queue.link, queue.priority)
  }

  claim @paths.size == old @paths.size
    and every other, path in @paths { other == ids[at] or path == (old @paths)[other] }

  claim @paths[ids[at]].size == network.route(ids[at]).size
  claim starts_route(network, queues, ids[at], @paths[ids[at]])

  flow = ids[at]
  route = network.route(flow)
  spec priority = priority_of(network, flow)
  var from = sources
  for hop, link in route {
    invariant @has_cursors(queues, offsets) and @matches_paths(offsets)

    invariant @paths[flow].size == hop and from == queue_before(@paths[flow], hop)
    invariant every id, queue in queues {
      @filled[id]
        == visit_count(network, ids[..at], queue.link, queue.priority)
          + if queue.priority == priority {
            route[..hop].count(each => each == queue.link)
          } else {
            0
          }
    }

    if link >= @cursors.size { panic("a route's links are declared") }
    prove route[..hop].count(each => each == link) < network.crossings(flow, link)
    spec target =
      queues.find_where(queue => queue.link == link and queue.priority == priority) else -1
    prove target >= 0
    prove every queue in queues { counts_so_far(network, ids, at, queue.link, queue.priority) } by {
      counts_are_so_far(network, ids, at, queue.link, queue.priority)
    }

    from = @put(proof_only(target), Visit { flow, input: from }, link, queues, offsets)
  }
}

// When a flow is placed, the more urgent queues have had all of their visits, the less urgent
// have had none, and its own have room for it.
spec fn counts_so_far(network: Network, ids: [u32], at: Int, link: Int, priority: Int) -> Bool {
  (so_far, all) =
    (visit_count(network, ids[..at], link, priority), visit_count(network, ids, link, priority))
  own = priority_of(network, ids[at])
  if priority < own {
    so_far == all
  } else if priority > own {
    so_far == 0
  } else {
    so_far + network.crossings(ids[at], link) <= all
  }
}

proof fn counts_are_so_far(network: Network, ids: [u32], at: Int, link: Int, priority: Int) {
  require is_by_priority(network, ids), 0 <= at < ids.size
  claim counts_so_far(network, ids, at, link, priority)
}

fn place_visits(network: Network, ids: [u32], queues: [Queue], offsets: [Size]) -> Placing {
  proved require is_by_priority(network, ids)
  proved require are_in_order(queues) and has_every_queue(network, queues)
  proved require has_room(network, ids, queues, offsets)
  claim result.matches_paths(offsets)
    and are_rising(offsets)
    and result.visits.size == offsets[queues.size]
  claim result.filled.size == queues.size
    and every id, count in result.filled { count == room(offsets, id) }
  claim result.paths.size == network.flows.size and every flow, path in result.paths {
    path.size == network.route(flow).size and starts_route(network, queues, flow, path)
  }

  var placing = Placing(network, queues, offsets)
  for at in 0..ids.size {
    invariant every later in at..ids.size { placing.paths[ids[later]].size == 0 }
    invariant every flow in ids[..at] {
      placing.paths[flow].size == network.route(flow).size
        and starts_route(network, queues, flow, placing.paths[flow])
    }

    placing.add_flow(network, ids, at, queues, offsets)
  }

  placing
}

// The visit's `input` is the position of `from` among the feeders from `first` to `end`.
spec fn Visit.comes_from(self, from: Int, feeders: [u32], first: Int, end: Int) -> Bool {
  0 <= first and first + @input < end <= feeders.size and feeders[first + @input] == from
}

// Turns each visit's `input` from a queue into a position among its own queue's feeders. Returns
// all of the feeders, and the offsets at which each queue's begin and end.
fn find_feeders(edit visits: [Visit], offsets: [Size]) -> (List<u32>, List<Size>) {
  proved require offsets.size >= 1 and are_rising(offsets)
  spec count = offsets.size - 1
  proved require offsets[count] == visits.size
  proved require every queue in 0..count {
    every at in offsets[queue]..offsets[queue + 1] {
      visits[at].input < count or visits[at].input == sources
    }
  }

  claim cuts_up(result.1, count, result.0.size)
  claim every at, visit in visits { visit.flow == (old visits)[at].flow }
  claim every queue in 0..count {
    every at in offsets[queue]..offsets[queue + 1] {
      visits[at].comes_from((old visits)[at].input, result.0, result.1[queue], result.1[queue + 1])
    }
  }

  queue_count = offsets.size - 1
  var feeders = List<u32>(), feeder_offsets: List<Size> = [0]

  // Where each queue, and then the sources, was last put in `feeders`
  var positions = List.filled(queue_count + 1, -1)
  for queue in 0..queue_count {
    invariant cuts_up(feeder_offsets, queue, feeders.size) and feeder_offsets[queue] == feeders.size

    number_inputs(edit visits[offsets[queue]..offsets[queue + 1]], edit feeders, edit positions)
    feeder_offsets.push(feeders.size)
  }

  (feeders, feeder_offsets)
}

spec fn are_positions(positions: [Int], feeders: [u32], count: Int) -> Bool {
  positions.size == count + 1 and every from, position in positions {
    position == -1
      or (0 <= position < feeders.size
        and feeders[position] == if from < count { from } else { sources })
  }
}

// Does that for one queue's visits.
inline fn number_inputs(edit visits: [Visit], edit feeders: List<u32>, edit positions: [Int]) {
  spec count = positions.size - 1
  proved require are_positions(positions, feeders, count)
  proved require every visit in visits { visit.input < count or visit.input == sources }
  claim are_positions(positions, feeders, count) and (old feeders).is_prefix_of(feeders)
  claim every at, visit in visits {
    visit.flow == (old visits)[at].flow
      and visit.comes_from((old visits)[at].input, feeders, old feeders.size, feeders.size)
  }

  first = feeders.size
  for edit visit in visits {
    edit position = positions[min(Int(visit.input), positions.size - 1)]
    if position < first {
      position = feeders.size
      feeders.push(visit.input)
    }

    visit.input = u32(position - first)
  }
}
