// Which parts of a recording are transients, worked out a block at a time. Blocks are numbered from
// 0, and those before the first are silent.

part proofs/detecting

import ../core/scale { Scale }
import ./sound { distance, energy, piece, repeats, sample }

// The sum of a block's squared samples, and that of its squared steps from sample to sample.
pub spec fn level_of(block: [i16]) -> Int { energy(block, 0, block.size) }
pub spec fn edge_of(block: [i16]) -> Int { distance(block, 1, block, 0, block.size - 1) }

pub spec fn level_at(input: [i16], size: Int, n: Int) -> Int {
  opaque

  level_of(piece(input, n * size, size))
}

pub spec fn edge_at(input: [i16], size: Int, n: Int) -> Int {
  opaque

  edge_of(piece(input, n * size, size))
}

// A block's edge, along with the squared step into it from the block before.
pub spec fn full_edge_at(input: [i16], size: Int, n: Int) -> Int {
  opaque

  step = sample(input, n * size) - sample(input, n * size - 1)
  edge_at(input, size, n) + step * step
}

// Whether a block isn't faint, and has over four times the level, or the edge, of each of the ten
// that come before the block just before it. An edge also has to be over twice their full edges.
pub spec fn is_rise(input: [i16], size: Int, n: Int) -> Bool {
  opaque

  (level_at(input, size, n) > 64 * size and every past in n - 11..n - 1 {
    level_at(input, size, n) > 4 * level_at(input, size, past)
  })
    or (edge_at(input, size, n) > 64 * size and every past in n - 11..n - 1 {
      edge_at(input, size, n) > 4 * edge_at(input, size, past)
        and edge_at(input, size, n) > 2 * full_edge_at(input, size, past)
    })
}

// The samples from `start` up to, but not including, `end`.
pub spec data Part { start: Int, end: Int }

// The transients that are known so far. A later rise could still join the one that's open.
pub spec data Detection { closed: List<Part>, open: Part? }

// What's known once the first `count` blocks have been examined.
pub spec fn detected(input: [i16], scale: Scale, count: Int) -> Detection {
  decreases count

  if count <= 0 { return Detection { closed: [], open: none } }
  before = detected(input, scale, count - 1)
  before.then(with_block(input, scale, before.open, count - 1), scale, count)
}

// What's known once `count` blocks have left this part open. A transient is closed when the next
// one starts, or a whole gap has followed it.
pub spec fn Detection.then(self, open: Part?, scale: Scale, count: Int) -> Detection {
  part = open else return self
  if @open is some(earlier) and earlier.start != part.start {
    Detection { closed: @closed + [Part { ..earlier, end: min(earlier.end, part.start) }], open }
  } else if has_gap_after(part, scale, count) {
    Detection { closed: @closed + [part], open: none }
  } else {
    Detection { closed: @closed, open }
  }
}

// A rise marks the 2 blocks before it and the 10 after it. It joins the transient that's open,
// unless that would then be over 100 blocks long, and otherwise starts a new one.
pub spec fn with_block(input: [i16], scale: Scale, open: Part?, n: Int) -> Part? {
  size = scale.block()
  if not is_rise(input, size, n) { return open }
  rise = Part { start: max(0, (n - 2) * size), end: (n + 11) * size }
  if open is some(part) and rise.end - part.start <= 100 * size {
    Part { start: part.start, end: rise.end }
  } else {
    rise
  }
}

// Whether a rise in block `n`, or after it, would leave a whole gap after a transient.
pub spec fn has_gap_after(part: Part, scale: Scale, n: Int) -> Bool {
  (n - 2) * scale.block() >= part.end + scale.gap()
}

// No transient that isn't closed yet starts before this.
pub spec fn horizon(input: [i16], scale: Scale, count: Int) -> Int {
  detected(input, scale, count).open?.start else max(0, (count - 2) * scale.block())
}

// What's known after all of the input's whole blocks.
pub spec fn detection(input: [i16], scale: Scale) -> Detection {
  detected(input, scale, input.size / scale.block())
}

// A recording's transients, in order.
pub spec fn transients(input: [i16], scale: Scale) -> [Part] {
  found = detection(input, scale)
  last = found.open else return found.closed
  found.closed + [Part { start: last.start, end: min(last.end, input.size) }]
}

// Whether each part ends by the start of the next one, and the last by `end`.
pub spec fn are_in_order(parts: [Part], end: Int) -> Bool {
  decreases parts.size

  last = parts.last() else return end >= 0
  last.start < last.end <= end and are_in_order(parts[..parts.size - 1], last.start)
}
