// Why the meter's energies and rises are the model's.

part of meter

spec fn Meter.has_rise(self, i: Int, floor: Int) -> Bool {
  at = past_blocks + i
  rises_at(@levels, @levels, rise_factor, at, floor)
    or (rises_at(@edges, @edges, rise_factor, at, floor)
      and rises_at(@edges, @full_edges, full_edge_factor, at, floor))
}

spec fn rises_at(energies: [Int], past: [Int], factor: Int, at: Int, floor: Int) -> Bool {
  opaque

  past_blocks <= at < energies.size == past.size
    and energies[at] > floor
    and every k in at - 1 - memory_blocks..at - 1 { energies[at] > factor * past[k] }
}

proof fn edge_by_dots(block: [i16]) {
  require block.size >= 1

  spec (first, last) = (block[0], block[block.size - 1])
  claim edge_of(block)
    == 2 * level_of(block) - first * first - last * last - 2 * dot(block, 0, block, -1, block.size)

  distance_by_dots(block, 1, block, 0, block.size - 1)
  dots_join(block, 0, block, 0, 1, block.size - 1)
  dots_join(block, 0, block, -1, 1, block.size - 1)
}
