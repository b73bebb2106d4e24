// Why the meter's energies and rises are the model's.

part of meter

pub proof fn new_meter_remembers(input: [i16], size: Int) {
  require size > 0
  claim Meter().remembers(input, size, 0)

  prove every n in -past_blocks..0 {
    level_at(input, size, n) == 0 and edge_at(input, size, n) == 0
  } by {
    prove piece(input, n * size, size).size == 0
  }
}

pub proof fn memory_is_kept(meter: Meter, input: [i16], longer: [i16], size: Int, next: Int) {
  require input.is_prefix_of(longer), size > 0, 0 <= next * size <= input.size
  require meter.remembers(input, size, next)
  claim meter.remembers(longer, size, next)

  energies_are_kept(input, longer, size, next)
}

spec fn Meter.has_rise(self, i: Int, floor: Int) -> Bool {
  rises_at(@levels, past_blocks + i, floor) or rises_at(@edges, past_blocks + i, floor)
}

spec fn rises_at(energies: [Int], at: Int, floor: Int) -> Bool {
  opaque

  past_blocks <= at < energies.size
    and energies[at] > floor
    and every past in at - 1 - memory_blocks..at - 1 { energies[at] > rise_factor * energies[past] }
}

proof fn block_of_batch(input: [i16], size: Int, first: Int, count: Int, i: Int) {
  require size > 0, 0 <= i < count, piece(input, first * size, count * size).size == count * size

  spec block = piece(piece(input, first * size, count * size), i * size, size)
  claim level_of(block) == level_at(input, size, first + i)
    and edge_of(block) == edge_at(input, size, first + i)

  prove block == piece(input, (first + i) * size, size)
}

proof fn rise_is_seen(meter: Meter, input: [i16], size: Int, next: Int, count: Int, i: Int) {
  require meter.holds(input, size, next, count), 0 <= i < count
  claim meter.has_rise(i, faint * size) == is_rise(input, size, next + i)

  prove every n in next - past_blocks..next + count {
    level_at(input, size, n) == meter.levels[n - next + past_blocks]
      and edge_at(input, size, n) == meter.edges[n - next + past_blocks]
  }

  unfold is_rise(input, size, next + i)
  unfold rises_at(meter.levels, past_blocks + i, faint * size)
  unfold rises_at(meter.edges, past_blocks + i, faint * size)
}

proof fn edge_by_dots(block: [i16]) {
  require block.size >= 1

  spec (first, last) = (block[0], block[block.size - 1])
  claim edge_of(block)
    == 2 * level_of(block) - first * first - last * last - 2 * dot(block, 0, block, -1, block.size)

  distance_by_dots(block, 1, block, 0, block.size - 1)
  dots_join(block, 0, block, 0, 1, block.size - 1)
  dots_join(block, 0, block, -1, 1, block.size - 1)
}
