import /src/reading/description

// The flow sends a byte in each millisecond.
fn flow_with(burst: Int, jitter_ms: Int) -> Network {
  description.parse("""
    priorities only
    link a -> b rate=8Mbit/s latency=0s..{jitter_ms}ms
    link b -> c rate=8Mbit/s latency=0s
    flow f priority=only packet=100B burst={burst}B rate=8kbit/s route=a,b,c
    """)
}

test "a packet that's only partly earned is allowed for, but isn't sent" {
  (burst, jitter_ms, sent, allowed) =
    each((200, 0, 2, 2), (200, 99, 2, 3), (200, 100, 3, 3), (250, 50, 3, 3), (250, 51, 3, 4))
  network = flow_with(burst, jitter_ms)
  expect packets_sent(network, flow: 0, length: 100) == sent
  expect packets_allowed(network, flow: 0, length: 100) == allowed
}

test "a run allows for the packets that are sent, or one more" (extra: u16, jitter_ms: u16) {
  (network, length) = (flow_with(burst: 100 + Int(extra), jitter_ms), each(1, 7, 100))
  expect packets_allowed(network, 0, length) - packets_sent(network, 0, length) is 0 | 1
}
