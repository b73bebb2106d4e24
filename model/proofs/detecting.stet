// Why transients keep in order and leave no rise out, and why more input doesn't change those that
// were found.

part of detecting

pub proof fn transients_are_in_order(input: [i16], scale: Scale, count: Int) {
  require count >= 0

  spec (found, size) = (detected(input, scale, count), scale.block())
  claim are_in_order(found.closed, horizon(input, scale, count))
  claim every part in found.closed { 11 * size <= part.end }
  claim if found.open is none and found.closed.last() is some(last) {
    has_gap_after(last, scale, count)
  }

  claim 0 <= horizon(input, scale, count) <= max(0, (count - 2) * size)
  claim if found.open is some(part) {
    11 * size <= part.end <= (count + 10) * size
      and part.start < min(part.end, count * size)
      and part.end <= part.start + 100 * size
      and not has_gap_after(part, scale, count)
  }

  decreases count

  if count > 0 { transients_are_in_order(input, scale, count - 1) }
}

// A transient only lacks a gap after it if it was too long for the next rise to join.
pub proof fn short_transients_have_gaps(input: [i16], scale: Scale, count: Int) {
  require count >= 0

  spec closed = detected(input, scale, count).closed
  claim every i, part in closed {
    next = closed.get(i + 1)?.start else horizon(input, scale, count)
    part.end + scale.gap() <= next or part.start + 87 * scale.block() < next
  }

  decreases count

  if count > 0 { short_transients_have_gaps(input, scale, count - 1) }
}

pub proof fn rise_stays_marked(input: [i16], scale: Scale, count: Int, n: Int, at: Int) {
  spec (found, size) = (detected(input, scale, count), scale.block())

  require 0 <= n < count, is_rise(input, size, n), max(0, (n - 2) * size) <= at < (n + 11) * size

  claim found.closed.any(part => part.start <= at < part.end)
    or (found.open is some(part) and part.start <= at < part.end)

  decreases count

  transients_are_in_order(input, scale, count - 1)
  if n < count - 1 { rise_stays_marked(input, scale, count - 1, n, at) }
}

// More input changes nothing about the blocks that were already whole.
pub proof fn energies_are_kept(input: [i16], longer: [i16], size: Int, count: Int) {
  require input.is_prefix_of(longer), size > 0, count * size <= input.size
  claim every n in -16..count {
    level_at(longer, size, n) == level_at(input, size, n)
      and edge_at(longer, size, n) == edge_at(input, size, n)
      and full_edge_at(longer, size, n) == full_edge_at(input, size, n)
  }
}

pub proof fn detection_is_kept(input: [i16], longer: [i16], scale: Scale, count: Int) {
  require input.is_prefix_of(longer), count * scale.block() <= input.size
  claim detected(longer, scale, count) == detected(input, scale, count)
  decreases count

  if count > 0 {
    detection_is_kept(input, longer, scale, count - 1)
    energies_are_kept(input, longer, scale.block(), count)
    prove is_rise(longer, scale.block(), count - 1) == is_rise(input, scale.block(), count - 1)
  }
}

pub proof fn buzz_has_one_transient(input: [i16], scale: Scale, period: Int, count: Int) {
  spec (found, size) = (detected(input, scale, count), scale.block())

  require period <= 8 * size, repeats(input, period), 0 <= count * size <= input.size

  claim found.closed.size + (if found.open is none { 0 } else { 1 }) <= 1
  claim every part in found.closed { part.end <= 19 * size and count > 9 }
  claim if found.open is some(part) { part.end <= 19 * size }

  decreases count

  if count > 0 {
    buzz_has_one_transient(input, scale, period, count - 1)
    transients_are_in_order(input, scale, count - 1)
    if count > 9 { buzz_has_no_rise(input, size, period, count - 1) }
  }
}

// A period earlier, the same samples lay in two blocks, which can't both be so much fainter.
proof fn buzz_has_no_rise(input: [i16], size: Int, period: Int, n: Int) {
  require period <= 8 * size, repeats(input, period), n >= 9, (n + 1) * size <= input.size
  claim not is_rise(input, size, n)
  decreases 2 * size - period

  if period < 2 * size {
    // The block just before isn't compared with, so this needs a longer period.
    prove repeats(input, 2 * period)
    buzz_has_no_rise(input, size, 2 * period, n)
  } else {
    spec (start, past) = (n * size - period, (n * size - period - 1) / size)
    prove n - 9 <= past <= n - 3

    // The block is a copy of samples that lie in block `past` and the next.
    prove piece(input, n * size, size) == piece(input, start, size)
    two_blocks_hold_it(input, size, past, start)
  }
}

proof fn two_blocks_hold_it(input: [i16], size: Int, n: Int, start: Int) {
  require size > 0, 0 <= n * size <= start <= (n + 1) * size, (n + 2) * size <= input.size

  spec part = piece(input, start, size)
  claim level_of(part) <= level_at(input, size, n) + level_at(input, size, n + 1)
  claim edge_of(part) <= edge_at(input, size, n) + full_edge_at(input, size, n + 1)

  spec (first, second) = (n * size, (n + 1) * size)
  sound.piece_has_its_sums(input, start, size)
  sound.piece_has_its_sums(input, first, size)
  sound.piece_has_its_sums(input, second, size)
  sound.sums_grow(input, first, start)
  sound.sums_grow(input, start + size - 1, second + size - 1)
}
