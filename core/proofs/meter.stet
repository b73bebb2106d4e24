// Why the meter's energies and rises are the model's.

part of meter

// The model's measure of block `n` of an input.
spec fn energy_at(measure: Measure, input: [i16], size: Int, n: Int) -> Int {
  match measure {
    :level => level_at(input, size, n)
    :edge => edge_at(input, size, n)
    :full_edge => full_edge_at(input, size, n)
  }
}

// The same for a block by itself, given the step into it.
spec fn energy_of(measure: Measure, block: [i16], step: Int) -> Int {
  match measure {
    :level => level_of(block)
    :edge => edge_of(block)
    :full_edge => edge_of(block) + step * step
  }
}

spec fn Meter.has_rise(self, i: Int, floor: Int) -> Bool {
  at = past_blocks + i
  @passes(:louder, at, floor)
    or (@passes(:sharper, at, floor) and @passes(:not_a_repeat, at, floor))
}

spec fn Meter.passes(self, comparison: Comparison, at: Int, floor: Int) -> Bool {
  exceeds(@by(comparison.own), @by(comparison.past), comparison.factor, at, floor)
}

spec fn exceeds(energies: [Int], past: [Int], factor: Int, at: Int, floor: Int) -> Bool {
  opaque

  past_blocks <= at < energies.size == past.size
    and energies[at] > floor
    and every k in at - 1 - memory_blocks..at - 1 { energies[at] > factor * past[k] }
}

proof fn edge_by_dots(block: [i16]) {
  require block.size >= 1

  spec (first, last) = (block[0], block[block.size - 1])
  claim edge_of(block)
    == 2 * level_of(block) - first * first - last * last - 2 * dot(block, 0, block, -1, block.size)

  distance_by_dots(block, 1, block, 0, block.size - 1)
  dots_join(block, 0, block, 0, 1, block.size - 1)
  dots_join(block, 0, block, -1, 1, block.size - 1)
}
