// Runs the real main on a simulated machine, for the tests in command_tests/. It also has the
// descriptions and helpers that several of those share.
import server/scenarios

const tram: Str = embed "../examples/tram.net"

pub const two_flows = """
  priorities brake video
  link a -> b rate=8Mbit/s latency=3us
  flow stop priority=brake packet=100B burst=100B rate=4Mbit/s route=a,b
  flow view priority=video packet=1000B burst=2000B rate=800kbit/s route=a,b
  """

// Six of its packets can reach b at once.
pub const bunching = """
  priorities brake
  link a -> b rate=8Mbit/s latency=0us..1ms
  link b -> c rate=8Mbit/s latency=0us
  flow stop priority=brake packet=100B burst=100B rate=4Mbit/s route=a,b,c
  """

// Each packet takes two cells, and a burst has 50B left over.
pub const door = """
  priorities door
  link a -> b rate=8Mbit/s latency=0us
  node a cell=64B
  flow open priority=door packet=100B smallest=100B burst=450B rate=8kbit/s route=a,b
  """

// Node a is within its memory. Node c isn't, and its flow misses its deadline.
pub const over_elsewhere = """
  priorities p
  link a -> b rate=8Mbit/s latency=1us
  link c -> d rate=8Mbit/s latency=1us
  node a memory=2kB
  node c memory=1kB
  flow f priority=p packet=1000B burst=1500B rate=8kbit/s route=a,b
  flow g priority=p packet=1000B burst=1500B rate=8kbit/s route=c,d deadline=1ms
  """

pub fn with_tool(scene: fn()) {
  with_files([("tram.net", tram), ("two.net", two_flows)], scene)
}

pub fn with_files(files: [(Str, [u8])], scene: fn()) {
  scenarios.run(main, autostart: false, files: files, scene)
}

// The numbers under one heading of a report's table of queues.
pub fn queue_column(report: Str, heading: Str) -> List<Int> {
  (queues, _) = report.cut_text("\n\n")
  rows = queues.lines().map(line => cells_in(line))
  column = rows[0].find_where(cell => cell == heading) else panic("the table has that heading")
  rows[1..].map(row => row[column].replace(",", "").to_int() else panic("it's a number"))
}

// Columns are at least two spaces apart.
pub fn cells_in(line: Str) -> List<Text> {
  line.split_text("  ").filter(cell => not cell.is_blank()).map(cell => "{cell.trim()}")
}
