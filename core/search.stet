// Finds the frame of input that is most like another, first in a copy at a rate of about 4 kHz, and
// then at the full rate around the best candidate.

must not panic

import ./coarse
import ./refine { refine }
import ./scale { Scale, Unit, frame_units, max_unit, reach_units }

// Returns where in `sound` the frame that is most like `target` starts. Ties go to the earliest.
pub fn best_match(target: [i16], sound: [i16], scale: Scale) -> Int {
  require target.size == scale.frame()
  require scale.frame() <= sound.size <= scale.frame() + scale.reach()
  claim 0 <= result <= sound.size - scale.frame()

  refine(target, sound, coarse_match(target, sound, scale.unit), scale.unit)
}

// Tries one candidate in each unit, at the reduced rate.
simd fn coarse_match(target: [i16], sound: [i16], unit: Unit) -> Int {
  require target.size == frame_units * unit
  require target.size <= sound.size <= target.size + reach_units * unit
  claim 0 <= result <= sound.size - target.size

  last = (sound.size - target.size) / unit
  var small_target = [i16(0); frame_units], small_sound = [i16(0); frame_units + reach_units]
  reduce(target, unit, edit small_target)
  reduce(sound, unit, edit small_sound[..last + frame_units])
  coarse.nearest(coarse.Target(small_target), small_sound, last) * unit
}

// Writes the mean of each unit of samples, which also filters out most of what would alias.
inline fn reduce(sound: [i16], unit: Unit, edit small: [i16]) {
  require small.size * unit <= sound.size

  for i in 0..small.size { small[i] = mean(sound[i * unit..i * unit + unit]) }
}

inline fn mean(samples: [i16]) -> i16 {
  require 1 <= samples.size <= max_unit

  var total: i32 = 0
  for sample in samples { total += sample }

  i16(total / i32(samples.size))
}
