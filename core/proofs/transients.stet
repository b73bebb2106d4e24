// Why a batch of blocks leaves the detector where one block at a time would.

part of transients

pub proof fn detector_keeps_track(detector: Detector, input: [i16], longer: [i16]) {
  require input.is_prefix_of(longer), detector.position <= input.size, detector.tracks(input)
  claim detector.tracks(longer) and detector.model(longer) == detector.model(input)

  detecting.detection_is_kept(input, longer, detector.scale, detector.blocks)
}

// The transient that's open after `count` blocks from `first` on, if none is closed on the way.
spec fn marked(input: [i16], scale: Scale, open: Part?, first: Int, count: Int) -> Part? {
  decreases count

  if count <= 0 { return open }
  with_block(input, scale, marked(input, scale, open, first, count - 1), first + count - 1)
}

proof fn quiet_blocks_mark_nothing(
  input: [i16],
  scale: Scale,
  open: Part?,
  first: Int,
  from: Int,
  to: Int,
) {
  require 0 <= from <= to, every i in from..to { not is_rise(input, scale.block(), first + i) }
  claim marked(input, scale, open, first, to) == marked(input, scale, open, first, from)
  decreases to

  if to > from {
    quiet_blocks_mark_nothing(input, scale, open, first, from, to - 1)
  }
}

// In a batch that ends by the time the open transient has a gap after it or is full, only the last
// block can close one.
proof fn batch_closes_last(input: [i16], scale: Scale, first: Int, count: Int) {
  spec (before, size) = (detected(input, scale, first), scale.block())
  spec open = marked(input, scale, before.open, first, count)

  require first >= 0, 1 <= count <= batch_blocks
  require if before.open is some(part) {
    count == 1 or not has_gap_after(part, scale, first + count - 1)
  }

  require if before.open is some(part) { count == 1 or has_room(part, scale, first + count) }
  require if before.open is some(part) { part.end <= (first + hold_blocks) * size }

  claim detected(input, scale, first + count) == before.then(open, scale, first + count)
  claim if open is some(part) { part.end >= (before.open?.end else (first + 11) * size) }
  claim if before.open is some(part) {
    open is some(later) and if has_room(part, scale, first + count) { later.start == part.start }
  } else if open is some(part) {
    part.start >= (first - lead_blocks) * size
  }

  decreases count

  if count > 1 { batch_closes_last(input, scale, first, count - 1) }
}

// Whether a rise in any block before block `n` could join a transient.
spec fn has_room(part: Part, scale: Scale, n: Int) -> Bool {
  (n + hold_blocks) * scale.block() - part.start <= longest_blocks * scale.block()
}
