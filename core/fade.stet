// The fade that ends a slowed clip, which is a straight line.

must not panic

import ../model/mixing
import ./scale { Scale }

// Fades a sound out, on a slope that takes 4 ms to get down to zero.
pub fn fade_out(edit sound: [i16], scale: Scale) {
  require sound.size <= scale.fade_out()
  claim every i in 0..sound.size {
    sound[i] == mixing.scaled((old sound)[i], sound.size - 1 - i, scale.fade_out())
  }

  for i in 0..sound.size {
    sound[i] = scaled(sound[i], sound.size - 1 - i, scale.fade_out())
  }
}

// A sample times k / `length`, rounded towards zero.
inline fn scaled(sample: i16, k: Int, length: Int) -> i16 {
  require 0 <= k < length <= 32_768
  claim result == mixing.scaled(sample, k, length)

  i16(i32(sample) * i32(k) / i32(length))
}
