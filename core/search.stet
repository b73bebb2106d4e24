// Finds the frame of input that is most like another, first in a copy at a rate of about 4 kHz, and
// then at the full rate around the best candidate.

must not panic

import cpu/simd512
import ./coarse
import ./reduce { reduce }
import ./refine { refine }
import ./scale { Scale, Unit, frame_units, reach_units }

// Returns where in `sound` the frame that is most like `target` starts. Ties go to the earliest.
pub fn best_match(target: [i16], sound: [i16], scale: Scale) -> Int {
  require target.size == scale.frame()
  require scale.frame() <= sound.size <= scale.frame() + scale.reach()
  claim 0 <= result <= sound.size - scale.frame()

  refine(target, sound, coarse_match(target, sound, scale.unit), scale.unit)
}

// Tries one candidate in each unit, at the reduced rate.
simd fn coarse_match(target: [i16], sound: [i16], unit: Unit) -> Int {
  require target.size == frame_units * unit
  require target.size <= sound.size <= target.size + reach_units * unit
  claim 0 <= result <= sound.size - target.size

  simd512.enable()
  last = (sound.size - target.size) / unit
  var small_target = [i16(0); frame_units], small_sound = [i16(0); frame_units + reach_units]
  reduce(target, unit, edit small_target)
  reduce(sound, unit, edit small_sound[..last + frame_units])
  coarse.nearest(coarse.Target(small_target), small_sound, last) * unit
}
