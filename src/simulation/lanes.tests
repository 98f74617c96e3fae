import /src/reading/description

test "the lanes each have their own number, and share out every packet" (packets: u32) {
  expect Lane.all.map(lane => Int(lane.number)).sorted() == List.filled_by(12, number => number)
  expect Lane.all.sum(lane => lane.share_of(packets)) == packets
}

// The flow sends a byte in each millisecond.
test "the packets for every burst count bunches, and the shortest packets where there are cells" {
  (first, second, last, node, in_bunch) = each(
    ("0s", "0s", "0s..9s", "", 2),
    ("0s..0.001ns", "0s", "0s", "", 3),
    ("1s..1.1s", "0s..200ms", "0s", "", 5),
    ("0s", "0s", "0s", "node a cell=1B\nnode d cell=64B", 2),
    ("0s", "0s", "0s", "node c cell=2B", 7),
    ("0s..100ms", "0s", "0s", "node a cell=64B", 10),
  )
  network = description.parse("""
    priorities only
    link a -> b rate=8Mbit/s latency={first}
    link b -> c rate=8Mbit/s latency={second}
    link c -> d rate=8Mbit/s latency={last}
    flow f priority=only packet=100B smallest=30B burst=200B rate=8kbit/s route=a,b,c,d
    {node}
    """)
  expect packets_for_every_burst(network) == 12 * in_bunch
}

// The last node has no queue, and flow g's cell isn't on f's route.
test "the packets for every burst count the most sizes of cell on any one route" {
  (nodes, sizes) = each(
    ("node a cell=64B\nnode b cell=64B\nnode c cell=1B\nnode d cell=32B", 1),
    ("node a cell=64B\nnode b cell=32B\nnode c cell=64B", 2),
    ("node a cell=64B\nnode b cell=32B\nnode c cell=16B", 3),
  )
  network = description.parse("""
    priorities only
    link a -> b rate=8Mbit/s latency=0s
    link b -> c rate=8Mbit/s latency=0s
    link c -> d rate=8Mbit/s latency=0s
    link e -> d rate=8Mbit/s latency=0s
    flow f priority=only packet=100B smallest=30B burst=200B rate=8kbit/s route=a,b,c,d
    flow g priority=only packet=100B smallest=1B burst=4194297B rate=8kbit/s route=e,d
    node e cell=8B
    {nodes}
    """)

  // Only one round's packets are held against the most that a round can have.
  expect packets_for_every_burst(network) == 12 * 4_194_304 * sizes
}

test "bunches of more packets than an Int can count are too many for a round" {
  var text = "priorities p\n"
  for id in 0..100 {
    text.add("link a -> b{id} rate=1000Gbit/s latency=0s..863000s\n")
    text.add("link b{id} -> c rate=1000Gbit/s latency=0s\n")
    text.add("flow f{id} priority=p packet=1B burst=1B rate=1000Gbit/s route=a,b{id},c\n")
  }

  expect packets_for_every_burst(description.parse(text)) is none
}
