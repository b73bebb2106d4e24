// Measures of sound, for claims to use. Nothing in this folder is compiled.

// The `size` samples from `start` on, or none if the sound doesn't have them all.
pub spec fn piece(sound: [i16], start: Int, size: Int) -> [i16] {
  if 0 <= start and 0 <= size <= sound.size - start { sound[start..start + size] } else { [] }
}

// The mean of such a piece, rounded towards zero.
pub spec fn mean(sound: [i16], start: Int, size: Int) -> Int {
  if size > 0 { piece(sound, start, size).sum() / size } else { 0 }
}

// Whether `small` is a reduced-rate copy of the sound from `start` on, with a mean for each unit.
pub spec fn is_reduced(small: [i16], sound: [i16], start: Int, unit: Int) -> Bool {
  every i in 0..small.size { small[i] == mean(sound, start + i * unit, unit) }
}
