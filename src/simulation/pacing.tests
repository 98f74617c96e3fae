fn arrivals(pacing: Pacing, finishes: [Int], link: Size = 0) -> List<Int> {
  var wire = Wire(Latency { shortest: 2, longest: 12 }, link)
  finishes.map(finish => wire.carry(finish, pacing))
}

test "packets catch up with one that's held, and never overtake it" {
  finishes = [0, 4, 8, 12, 16, 20, 24]
  expect arrivals(:bunched(100), finishes) == [12, 12, 12, 14, 18, 22, 26]
  expect arrivals(:bunched(4), finishes) == [12, 12, 12, 14, 28, 28, 28]
  expect arrivals(:longest, finishes) == [12, 16, 20, 24, 28, 32, 36]
}

test "drawn times cover the range, and differ from link to link and from seed to seed" {
  finishes = List.filled_by(200, count => 100 * count)
  drawn = arrivals(:drawn(1), finishes)
  expect Set.of(drawn.map(arrival => arrival % 100)) == Set.of(List.filled_by(11, at => 2 + at))
  expect drawn != arrivals(:drawn(2), finishes) and drawn != arrivals(:drawn(1), finishes, link: 1)
}
