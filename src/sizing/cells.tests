import random
import /src/reading/description
import /src/samples

// This tries every length of every flow.
fn plain_size(bytes: Int, flows: [Flow], cell: Int) -> Int {
  var most = 0
  for flow in flows {
    for length in flow.smallest..=flow.packet {
      most = max(most, bytes * ((length + cell - 1) / cell) / length)
    }
  }

  most * cell
}

test "a queue gets the whole part of S × K cells, and no time changes" (seed: u32) {
  var rng = random.new(seed)
  network = samples.with_cells(samples.mesh(edit rng, samples.fast_rates, 100), edit rng)
  layout = Layout(network)
  in_bytes = analysis.analyse(network, layout)
  var expected = copy in_bytes
  for id, edit queue in expected.queues {
    flows = layout.visits(id).map(visit => network.flows[visit.flow])
    queue.size = plain_size(queue.size, flows, network.cell_of(layout.queues[id].link))
  }

  expect allot(network, layout, in_bytes) == expected
}

// The sizes of b's one queue and a's two, given their sizes in bytes.
fn allotted(node: Str, sizes: [Int]) -> List<Int> {
  network = description.parse("""
    priorities only
    link b -> a rate=1Gbit/s latency=0s
    node a {node}
    link a -> b rate=1Gbit/s latency=0s
    link a -> c rate=1Gbit/s latency=0s
    flow f priority=only packet=1B burst=1B rate=1bit/s route=b,a,c
    flow g priority=only packet=1B burst=1B rate=1bit/s route=a,b
    """)
  bounds = Bounds { queues: sizes.map(size => QueueBound { size, wait: 0 }), delays: [0, 0] }
  allot(network, Layout(network), bounds).queues.map(queue => queue.size)
}

test "a node covers the links that leave it, even those declared below it" {
  expect allotted("cell=64B", [5, 6, 7]) == [5, 6 * 64, 7 * 64]
}

test "a described node may need 10^15 bytes in all, and no more" {
  (half, reason) = (500_000_000_000_000, "the queues of node `a` need over 10^15 bytes in all")
  expect allotted("memory=1B", [9 * half, half, half]) == [9 * half, half, half]
  expect allotted("memory=1B", [1, half, half + 1]) fails Refusal { reason }
  expect allotted("cell=1000MB", [1, 500_000, 500_000]) == [1, half, half]
  expect allotted("cell=1000MB", [1, 500_000, each(500_001, half)]) fails Refusal { reason }
}
