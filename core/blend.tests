import math { pi }

test mix {
  100, 200, 0             => 100
  100, 200, 32_767        => 200
  100, 200, 8192          => 125
  -32_768, 32_767, 16_384 => 0
  32_767, 32_767, 12_345  => 32_767
  -32_768, -32_768, 1     => -32_768
}

test "the window is close to a Hann window" {
  weights = rising_weights(Scale(each(8000, 44_100, 384_000)))
  expect weights.is_sorted()
  for i, weight in weights {
    hann = 0.5 - 0.5 * (pi * (F64(i) + 0.5) / F64(weights.size)).cos()
    expect (F64(weight) / 32_768.0 - hann).abs() < 0.0101
  }
}

test "a blend starts on one sound and ends on the other" {
  var out = [i16(0); 80]
  blend_into([i16(-1000); 80], [i16(1000); 80], rising_weights(Scale(8000)), edit out)
  expect out[0] == -1000 and out[79] == 1000 and out.is_sorted()
}

test "a blend from a sound to itself changes nothing" (sound: [i16; 80]) {
  var out = [i16(0); 80]
  blend_into(sound, sound, rising_weights(Scale(8000)), edit out)
  expect out == sound
}

test "a blend is the mix of its sounds, however far apart they are" (level: i16, at: u8) {
  weights = rising_weights(Scale(8000))
  var from = [level; 80], to = [level / 2; 80], out = [i16(0); 80]
  for (low, high) in [(0, 32_766), (0, 32_767), (-1, 32_767), (-32_768, 0), (-32_768, 32_767)] {
    for (a, b) in [(low, high), (high, low)] {
      (from[at % 80], to[at % 80]) = (i16(a), i16(b))
      blend_into(from, to, weights, edit out)
      for i in 0..80 { expect out[i] == mix(from[i], to[i], weights[i]) }
    }
  }
}
