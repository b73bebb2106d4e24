// Why the kept copy gives the same answer as a fresh one.

part of search

proof fn mean_of_piece(input: [i16], start: Int, part: [i16], i: Int, unit: Int) {
  require part == piece(input, start, part.size), i >= 0, unit > 0, (i + 1) * unit <= part.size
  claim mean(part, i * unit, unit) == mean(input, start + i * unit, unit)
}

// What the kept copy holds after the sound's own means makes no difference.
proof fn coarse_stage_is_right(
  target: [i16],
  sound: [i16],
  unit: Int,
  small_target: [i16],
  small: [i16],
  at: Int,
) {
  require unit > 0, target.size == frame_units * unit, small_target.size == frame_units

  spec last = sound.size / unit - frame_units

  require 0 <= last <= small.size - frame_units, is_nearest(small_target, small, last, at)
  require is_reduced(small_target, target, 0, unit)
  require every i in 0..last + frame_units { small[i] == mean(sound, i * unit, unit) }

  claim reduced(target, unit).size == frame_units
  claim at == matching.nearest(reduced(target, unit), reduced(sound, unit), last)

  prove reduced(target, unit) == small_target
  prove every other in 0..=last {
    distance(small_target, 0, small, other, frame_units)
      == distance(small_target, 0, reduced(sound, unit), other, frame_units)
  } by {
    distances_agree(small_target, small, reduced(sound, unit), other, frame_units)
  }
}
