// In a small network, the same greedy round comes up again and again. A repeat can't raise a peak
// or a delay, and nothing in it is dropped or late if nothing was the first time. So a sweep, which
// gives up at either, only has to count its packets.
import /src/simulation/simulator { Release }
import /src/simulation/traffic/buckets { Cut, Start }
import /src/simulation/traffic/traffic { Plan }
import ./wiring { Wiring }

// A round with more flows or packets than these is unlikely to come up twice.
const max_flows = 24
const max_packets = 8192

// A shorter round is quicker to sweep than to look up.
const min_packets = 8

// How many parts are remembered in all, which bounds the memory.
const max_parts = 8192

// What one flow does in a round. Its bucket decides the rest.
pub data Part { flow: u32, cut: Cut, packets: u32, start: Int }

spec fn packets_of(flow: Int, releases: [Release]) -> Int {
  releases.count(release => release.flow == flow)
}

spec fn Part.is_of(self, start: Start, releases: [Release]) -> Bool {
  @flow == start.flow
    and @cut == start.cut
    and @start == start.time
    and @packets == packets_of(start.flow, releases)
}

pub type Repeats {
  wiring: read Wiring,
  seen: Set<List<Part>> = Set(),
  remembered_parts: Int = 0,
  counts: List<u32>,  // for each flow, and all 0 between uses
}

pub fn Repeats.new(wiring: Wiring) -> Repeats {
  Repeats { wiring, counts: List.filled(wiring.entrances.size, u32(0)) }
}

pub fn may_repeat(plan: Plan) -> Bool {
  plan.manner is :tight
    and plan.starts.size <= max_flows
    and min_packets <= plan.length <= max_packets
}

// All that decides a greedy round. The order of two flows only matters if they share a first link.
pub fn Repeats.parts_of(edit self, starts: [Start], releases: [Release]) -> List<Part> {
  proved require starts.all_distinct(start => start.flow)

  // Each flow has its part, which counts just its own packets.
  spec is_clear = every count in old @counts { count == 0 }
  claim result.size == starts.size
  claim if is_clear {
    every start in starts {
      any part in result { part.is_of(start, releases) }
    }
  }

  claim if is_clear
      and (every release in releases {
        any start in starts { start.flow == release.flow }
      }) {
    every count in @counts { count == 0 }
  }

  for at, release in releases {
    invariant @counts.size == (old @counts).size and every flow, count in @counts {
      count == (old @counts)[flow] + packets_of(flow, releases[..at])
    }

    @counts[release.flow] += 1
  }

  spec counted = @counts
  var parts = List<Part>()
  parts.reserve(starts.size)
  for at, start in starts {
    invariant every flow, count in @counts {
      count == if any done in 0..at { starts[done].flow == flow } { 0 } else { counted[flow] }
    }

    packets = replace(edit @counts[start.flow], 0)
    parts.push(Part { flow: start.flow, cut: start.cut, packets, start: start.time })
  }

  parts.sort_by_int(part => @wiring.entrances[part.flow].link)
  parts
}

// Whether this round has come up before. If it hasn't, it's remembered while there's room.
pub fn Repeats.has_seen(edit self, parts: [Part]) -> Bool {
  claim result == (old @seen).has(parts)
  claim every round in @seen { round == parts or (old @seen).has(round) }

  if @seen.has(parts) { return true }

  if @remembered_parts < max_parts {
    @seen.add(parts.list())
    @remembered_parts += parts.size
  }

  false
}
