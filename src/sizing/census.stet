// Finds a network's queues, and counts each one's visits.
part of layout

// `ids` has each flow once, with the most urgent first.
spec fn is_by_priority(network: Network, ids: [u32]) -> Bool {
  (every id in ids { id < network.flows.size })
    and (every flow in 0..network.flows.size {
      any id in ids { id == flow }
    })
    and every later in 0..ids.size {
      every at in 0..later {
        ids[at] != ids[later] and priority_of(network, ids[at]) <= priority_of(network, ids[later])
      }
    }
}

spec fn priority_of(network: Network, flow: Int) -> Int {
  if 0 <= flow < network.flows.size { network.flows[flow].priority } else { -1 }
}

// How often these flows visit the queue of one link and priority.
spec fn visit_count(network: Network, ids: [u32], link: Int, priority: Int) -> Int {
  claim result >= 0

  ids.sum(id => if priority_of(network, id) == priority { network.crossings(id, link) } else { 0 })
}

fn flows_by_priority(network: Network) -> List<u32> {
  claim is_by_priority(network, result)

  var ids = List.filled_by(network.flows.size, id => u32(id))
  ids.sort_by_int(id => network.flows[id].priority)
  ids
}

// What has been seen of one link's traffic, at the priority in hand.
type Count { visits: Size = 0, largest_packet: Size = 0 }

type Census { counts: List<Count>, crossed: List<u32> = [] }
  claim every link in @crossed { link < @counts.size and @counts[link].visits > 0 }
  claim every link, count in @counts {
    count.visits == 0 or any each in @crossed { each == link }
  }
  claim @crossed.all_distinct(link => link)

inline fn Census.add(edit self, route: [u32], packet: ByteCount) {
  claim @counts.size == old @counts.size
  claim every link in route { link < @counts.size }
  claim every link, count in @counts {
    crossings = route.count(each => each == link)
    count.visits == (old @counts)[link].visits + crossings
      and count.largest_packet >= (old @counts)[link].largest_packet
      and (crossings == 0 or count.largest_packet >= packet)
  }

  for link in route {
    edit seen = @counts[link]
    if seen.visits == 0 { @crossed.push(link) }
    seen.visits += 1
    seen.largest_packet = max(seen.largest_packet, packet)
  }
}

data Found { queue: Queue, visits: Size }

// Returns a queue for each link that was crossed, and begins again.
fn Census.take_queues(edit self, priority: Size) -> List<Found> {
  spec counts = old @counts
  claim @counts.size == counts.size and every count in @counts { count.visits == 0 }
  claim every found in result {
    found.queue.link < counts.size
      and found.queue.priority == priority
      and found.visits == counts[found.queue.link].visits
      and found.visits > 0
      and found.queue.largest_packet == counts[found.queue.link].largest_packet
  }

  claim every link, count in counts {
    count.visits == 0 or any found in result { found.queue.link == link }
  }

  claim result.all_distinct(found => found.queue.link)

  queues = @crossed.map(link => Found {
    queue: Queue { link, priority, largest_packet: @counts[link].largest_packet },
    visits: @counts[link].visits,
  })

  for at, link in @crossed {
    invariant every each in @crossed[..at] { @counts[each].visits == 0 }

    @counts[link] = Count {}
  }

  @crossed.clear()
  queues
}

// The queue has these flows' visits, and allows for their packets.
spec fn Found.is_right(self, network: Network, ids: [u32]) -> Bool {
  @visits == visit_count(network, ids, @queue.link, @queue.priority)
    and @visits > 0
    and @queue.link < network.links.size
    and every id in ids {
      if priority_of(network, id) == @queue.priority and network.crosses(id, @queue.link) {
        network.flows[id].packet <= @queue.largest_packet
      }
    }
}

// Each of these flows has a queue at each of its links.
spec fn has_queues(network: Network, ids: [u32], all: [Found]) -> Bool {
  every id in ids {
    every link in 0..network.links.size {
      if network.crosses(id, link) {
        any found in all {
          found.queue.link == link and found.queue.priority == priority_of(network, id)
        }
      }
    }
  }
}

// The queues of some flows that have one priority.
fn Census.count(edit self, network: Network, ids: [u32], priority: Size) -> List<Found> {
  proved require @counts.size == network.links.size and every count in @counts { count.visits == 0 }
  proved require every id in ids { priority_of(network, id) == priority }
  claim @counts.size == network.links.size and every count in @counts { count.visits == 0 }
  claim every found in result {
    found.queue.priority == priority and found.is_right(network, ids)
  }

  claim has_queues(network, ids, result) and result.all_distinct(found => found.queue.link)

  for at, id in ids {
    invariant every link, count in @counts {
      count.visits == visit_count(network, ids[..at], link, priority)
    }

    invariant every link, count in @counts {
      every done in ids[..at] {
        if network.crosses(done, link) {
          count.visits > 0 and network.flows[done].packet <= count.largest_packet
        }
      }
    }

    @add(network.route(id), network.flows[id].packet)
  }

  @take_queues(priority)
}

// The queues, with the most urgent first.
fn count_by_priority(network: Network, ids: [u32]) -> List<Found> {
  proved require is_by_priority(network, ids)
  claim every found in result { found.is_right(network, ids) }
  claim has_queues(network, ids, result)
  claim are_by_priority(result)

  var census = Census { counts: List.filled(network.links.size, Count {}) }
  var all = List<Found>(), start: Size = 0
  while start < ids.size {
    invariant start == ids.size or every at in 0..start {
      priority_of(network, ids[at]) < priority_of(network, ids[start])
    }

    invariant start == ids.size
      or every found in all { found.queue.priority < priority_of(network, ids[start]) }

    priority = network.flows[ids[start]].priority
    var end = start + 1
    while end < ids.size and network.flows[ids[end]].priority == priority { end += 1 }

    queues = census.count(network, ids[start..end], priority)
    prove every found in queues { found.is_right(network, ids) } by {
      others_do_not_count(network, ids, start, end, found)
    }

    all.extend(queues)
    start = end
  }

  all
}

spec fn are_by_priority(all: [Found]) -> Bool {
  every later in 0..all.size {
    every at in 0..later {
      all[at].queue.link != all[later].queue.link
        or all[at].queue.priority < all[later].queue.priority
    }
  }
}

proof fn others_do_not_count(network: Network, ids: [u32], start: Int, end: Int, found: Found) {
  require 0 <= start <= end <= ids.size, found.is_right(network, ids[start..end])
  require every at in 0..ids.size {
    start <= at < end or priority_of(network, ids[at]) != found.queue.priority
  }

  claim found.is_right(network, ids)
}

// Each queue has room for its visits, from its own offset to the next one's.
spec fn has_room(network: Network, ids: [u32], queues: [Queue], offsets: [Size]) -> Bool {
  offsets.size == queues.size + 1 and offsets[0] == 0 and every id, queue in queues {
    offsets[id + 1] > offsets[id]
      and offsets[id + 1] - offsets[id] == visit_count(network, ids, queue.link, queue.priority)
  }
}

spec fn has_every_queue(network: Network, queues: [Queue]) -> Bool {
  every id, flow in network.flows {
    every link in 0..network.links.size {
      if network.crosses(id, link) {
        any queue in queues { queue.link == link and queue.priority == flow.priority }
      }
    }
  }
}

// Returns the queues, and the offsets at which their visits begin and end.
fn find_queues(network: Network, ids: [u32]) -> (List<Queue>, List<Size>) {
  proved require is_by_priority(network, ids)
  claim are_queues_of(network, result.0) and has_every_queue(network, result.0)
  claim has_room(network, ids, result.0, result.1)

  var all = count_by_priority(network, ids)
  all.sort_by_int(found => found.queue.link)
  prove every found in all { found.is_right(network, ids) }
  prove has_queues(network, ids, all)
  var queues = all.map(found => found.queue), offsets: List<Size> = [0]
  prove has_every_queue(network, queues)
  for id, found in all { offsets.push(offsets[id] + found.visits) }

  note_blocking(edit queues)
  prove every id, queue in queues {
    queue.link == all[id].queue.link and queue.priority == all[id].queue.priority
  }

  prove has_every_queue(network, queues)
  prove every queue in queues {
    queue.link < network.links.size and every id, flow in network.flows {
      if network.crosses(id, queue.link) and flow.priority == queue.priority {
        flow.packet <= queue.largest_packet
      }
    }
  }

  (queues, offsets)
}

fn note_blocking(edit queues: [Queue]) {
  proved require are_in_order(queues)
  claim every id, queue in queues {
    queue == Queue { ..(old queues)[id], blocking: queue.blocking }
  }

  claim every later in 0..queues.size {
    every id in 0..later {
      if queues[id].link == queues[later].link {
        queues[later].largest_packet <= queues[id].blocking
      }
    }
  }

  for id in reverse 1..queues.size {
    // Each queue that's done allows for all of the later ones on its link.
    invariant every later in 0..queues.size {
      every at in max(id - 1, 0)..later {
        if queues[at].link == queues[later].link {
          queues[later].largest_packet <= queues[at].blocking
        }
      }
    }

    if queues[id - 1].link == queues[id].link {
      queues[id - 1].blocking = max(queues[id].blocking, queues[id].largest_packet)
    }
  }
}
