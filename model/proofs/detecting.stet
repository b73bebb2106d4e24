// Why transients keep in order and leave no rise out, and why more input doesn't change those that
// were found.

part of detecting

pub proof fn transients_are_in_order(input: [i16], scale: Scale, count: Int) {
  require count >= 0

  spec (found, size) = (detected(input, scale, count), scale.block())
  claim are_in_order(found.closed, horizon(input, scale, count))
  claim every part in found.closed { 11 * size <= part.end }
  claim if found.open is none and found.closed.last() is some(last) { is_due(last, scale, count) }
  claim 0 <= horizon(input, scale, count) <= max(0, (count - 2) * size)
  claim if found.open is some(part) {
    11 * size <= part.end <= (count + 10) * size
      and part.start < min(part.end, count * size)
      and part.end <= part.start + 100 * size
      and not is_due(part, scale, count)
  }

  decreases count

  if count > 0 { transients_are_in_order(input, scale, count - 1) }
}

// A transient only lacks a gap after it if it was too long for the next rise to join.
pub proof fn short_transients_have_gaps(input: [i16], scale: Scale, count: Int) {
  require count >= 0

  spec closed = detected(input, scale, count).closed
  claim every i, part in closed {
    next = closed.get(i + 1)?.start else horizon(input, scale, count)
    part.end + scale.gap() <= next or part.start + 87 * scale.block() < next
  }

  decreases count

  if count > 0 { short_transients_have_gaps(input, scale, count - 1) }
}

pub proof fn rise_stays_marked(input: [i16], scale: Scale, count: Int, n: Int, at: Int) {
  spec (found, size) = (detected(input, scale, count), scale.block())

  require 0 <= n < count, is_rise(input, size, n), max(0, (n - 2) * size) <= at < (n + 11) * size

  claim found.closed.any(part => part.start <= at < part.end)
    or (found.open is some(part) and part.start <= at < part.end)

  decreases count

  transients_are_in_order(input, scale, count - 1)
  if n < count - 1 { rise_stays_marked(input, scale, count - 1, n, at) }
}

// More input changes nothing about the blocks that were already whole.
pub proof fn energies_are_kept(input: [i16], longer: [i16], size: Int, count: Int) {
  require input.is_prefix_of(longer), size > 0, count * size <= input.size
  claim every n in -16..count {
    level_at(longer, size, n) == level_at(input, size, n)
      and edge_at(longer, size, n) == edge_at(input, size, n)
  }
}

pub proof fn detection_is_kept(input: [i16], longer: [i16], scale: Scale, count: Int) {
  require input.is_prefix_of(longer), count * scale.block() <= input.size
  claim detected(longer, scale, count) == detected(input, scale, count)
  decreases count

  if count > 0 {
    detection_is_kept(input, longer, scale, count - 1)
    energies_are_kept(input, longer, scale.block(), count)
    prove is_rise(longer, scale.block(), count - 1) == is_rise(input, scale.block(), count - 1)
  }
}
