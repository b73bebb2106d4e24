// Blends one frame into another, by overlap-add. The window's halves are a smoothstep curve and its
// mirror image, which are within 1% of a Hann window's, and add up to exactly one.

must not panic

import cpu/simd512
import ../model/mixing { mixed }
import ./scale { Scale }

const one = 1 << 15

// How much of the incoming frame is heard, in 32,768ths. It's never quite all.
pub type Weight = i16 where 0 <= it

pub spec fn is_window(weights: [Weight]) -> Bool {
  every i in 0..weights.size { weights[i] == mixing.weight(i, weights.size) }
}

// The rising half of the window, which is a hop long.
pub fn rising_weights(scale: Scale) -> List<Weight> {
  claim result.size == scale.hop()
  claim is_window(result)

  hop = scale.hop()
  var weights = List<Weight>()
  weights.reserve_exact(hop)
  for i in 0..hop {
    invariant weights.size == i and every k in 0..i { weights[k] == mixing.weight(k, hop) }

    weights.push(smoothstep((2 * i + 1) * (one / 2) / hop))
  }

  weights
}

// 3x² - 2x³, where x and the result are in 32,768ths.
fn smoothstep(x: Int) -> Weight {
  require 0 <= x < one

  i16(x * x * (3 * one - 2 * x) / (one * one))
}

// Whether each sample of a sound lies between the samples of two others.
pub spec fn is_blend(sound: [i16], a: [i16], b: [i16]) -> Bool {
  every i in 0..sound.size {
    i < a.size and i < b.size and min(a[i], b[i]) <= sound[i] <= max(a[i], b[i])
  }
}

// Writes a blend from one piece of sound to another.
pub simd fn blend_into(from: [i16], to: [i16], weights: [Weight], edit out: [i16]) {
  require from.size == out.size, to.size == out.size, weights.size == out.size
  claim is_blend(out, from, to)
  claim every i in 0..out.size { out[i] == mix(from[i], to[i], weights[i]) }
  claim every i in 0..out.size { out[i] == mixed(from[i], to[i], weights[i]) }

  simd512.enable()

  // The two sounds were chosen for being alike, so their differences nearly always fit in 16 bits,
  // and a vector then takes twice as many samples. If one didn't fit, the blend is redone.
  var missed: i16 = 0
  for i in 0..out.size {
    invariant if missed == 0 {
      every k in 0..i { out[k] == mix(from[k], to[k], weights[k]) }
    }

    difference = to[i].saturating_sub(from[i])
    reached = from[i] + difference
    prove ((missed | (reached ^ to[i])) == 0) == (missed == 0 and reached == to[i]) by bits
    missed |= reached ^ to[i]
    out[i] = from[i] + weighted(difference, weights[i])
  }

  if missed == 0 { return }
  for i in 0..out.size { out[i] = mix(from[i], to[i], weights[i]) }
}

// A part of a difference, rounded to the nearest.
inline fn weighted(difference: i16, weight: Weight) -> i16 {
  claim min(0, difference) <= result <= max(0, difference)

  i16((i32(difference) * i32(weight) + one / 2) >> 15)
}

// The weighted mean of two samples, rounded to the nearest.
inline fn mix(from: i16, to: i16, weight: Weight) -> i16 {
  // A blend is never louder than the louder of its two sounds, so there's nothing to clip.
  claim min(from, to) <= result <= max(from, to)
  claim result == mixed(from, to, weight)

  i16((i32(from) * (one - i32(weight)) + i32(to) * i32(weight) + one / 2) >> 15)
}
