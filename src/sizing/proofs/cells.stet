// Why no length costs more than the costliest, and so no mix of lengths does.
part of cells

// A packet either takes as many cells as the shortest, or has spilled into more.
proof fn two_lengths_are_enough(length: Int, smallest: ByteCount, cell: ByteCount) {
  require length >= smallest

  spec first_spill = cells_of(smallest, cell) * cell + 1
  claim costs_no_more(length, if length < first_spill { smallest } else { first_spill }, cell)

  (few, many) = (cells_of(smallest, cell), cells_of(length, cell))

  // Of the packets that take `many` cells, the costliest has one byte in its last.
  if length >= first_spill { prove many >= few + 1 and length >= (many - 1) * cell + 1 }
}

proof fn mix_costs_no_more(lengths: [Int], costliest: Int, cell: ByteCount) {
  require every length in lengths { costs_no_more(length, costliest, cell) }
  decreases lengths.size
  claim cells_in(lengths, cell) * costliest <= cells_of(costliest, cell) * lengths.sum()

  if lengths.size > 0 {
    mix_costs_no_more(lengths[..lengths.size - 1], costliest, cell)
  }
}
