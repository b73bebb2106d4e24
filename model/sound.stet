// Measures of sound, for claims to use. Nothing in this folder is compiled.

part proofs/sound

// The `size` samples from `start` on, or none if the sound doesn't have them all.
pub spec fn piece(sound: [i16], start: Int, size: Int) -> [i16] {
  if 0 <= start and 0 <= size <= sound.size - start { sound[start..start + size] } else { [] }
}

// The mean of such a piece, rounded towards zero.
pub spec fn mean(sound: [i16], start: Int, size: Int) -> Int {
  if size > 0 { piece(sound, start, size).sum() / size } else { 0 }
}

// Whether `small` is a reduced-rate copy of the sound from `start` on, with a mean for each unit.
pub spec fn is_reduced(small: [i16], sound: [i16], start: Int, unit: Int) -> Bool {
  every i in 0..small.size { small[i] == mean(sound, start + i * unit, unit) }
}

// The sample at a position. There's silence on both sides of a sound.
pub spec fn sample(sound: [Int], at: Int) -> Int {
  if 0 <= at < sound.size { sound[at] } else { 0 }
}

// The sum of the products of `size` samples of two sounds, from `i` in one and `j` in the other.
pub spec fn dot(a: [Int], i: Int, b: [Int], j: Int, size: Int) -> Int {
  decreases size

  last = size - 1
  if size <= 0 {
    0
  } else {
    dot(a, i, b, j, last) + sample(a, i + last) * sample(b, j + last)
  }
}

// The same for their squared differences.
pub spec fn distance(a: [Int], i: Int, b: [Int], j: Int, size: Int) -> Int {
  decreases size

  if size <= 0 { return 0 }
  difference = sample(a, i + size - 1) - sample(b, j + size - 1)
  distance(a, i, b, j, size - 1) + difference * difference
}

// The sum of the squares of `size` samples.
pub spec fn energy(sound: [Int], start: Int, size: Int) -> Int {
  dot(sound, start, sound, start, size)
}

// Whether a sound is the same in every period.
pub spec fn repeats(sound: [i16], period: Int) -> Bool {
  period > 0 and every i in period..sound.size { sound[i] == sound[i - period] }
}

// How far a sound's highest sample is above its lowest.
pub spec fn swing_of(sound: [i16]) -> Int { (sound.max() else 0) - (sound.min() else 0) }
