test "names are numbered as a Map would number them" (words: List<Text>) {
  var names = Names(), model = Map<Text, u32>()
  for word in words + words.map(word => word + "\u{0}") + words {
    expect names.get(word) == model.get(word)
    next = u32(model.size)
    expect names.get_or_add(word) == model.get_or_insert(word, next)
  }
}

test "a table keeps its keys as it grows" {
  var table = Table()
  for id in 0..1000 { table.add(u64(id + 1) << 32, u32(id)) }
  for id in 0..1000 { expect table.get(u64(id + 1) << 32) == u32(id) }
  expect table.get(1) is none and table.get(0) is none
}
