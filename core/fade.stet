// The overlap-add of two frames. The window's halves are a smoothstep curve and its mirror image,
// which are within 1% of a Hann window's, and add up to exactly one.

must not panic

import ./scale { Scale }

const one = 1 << 15

// A share of the incoming frame, in 32,768ths.
pub type Weight = i32 where 0 <= it <= one

// The rising half of the window, which is a hop long.
pub fn rising_weights(scale: Scale) -> List<Weight> {
  claim result.size == scale.hop()

  hop = scale.hop()
  var weights = List<Weight>()
  for i in 0..hop { weights.push(smoothstep((2 * i + 1) * (one / 2) / hop)) }
  weights
}

// 3x² - 2x³, where x and the result are in 32,768ths.
fn smoothstep(x: Int) -> Weight {
  require 0 <= x <= one

  i32(x * x * (3 * one - 2 * x) / (one * one))
}

// Whether each sample of a sound lies between the samples of two others.
pub spec fn is_blend(sound: [i16], a: [i16], b: [i16]) -> Bool {
  every i in 0..sound.size {
    i < a.size and i < b.size and min(a[i], b[i]) <= sound[i] <= max(a[i], b[i])
  }
}

// Writes a fade from one piece of sound to another.
pub simd fn cross_fade(from: [i16], to: [i16], weights: [Weight], edit out: [i16]) {
  require from.size == out.size, to.size == out.size, weights.size == out.size
  claim is_blend(out, from, to)

  for i in 0..out.size { out[i] = mix(from[i], to[i], weights[i]) }
}

// The weighted mean of two samples, rounded to the nearest.
inline fn mix(from: i16, to: i16, weight: Weight) -> i16 {
  // A fade is never louder than the louder of its two sounds, so there's nothing to clip.
  claim min(from, to) <= result <= max(from, to)

  i16((i32(from) * (one - weight) + i32(to) * weight + one / 2) >> 15)
}
