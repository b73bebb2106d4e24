// Makes the reduced-rate copy that the search starts with.

must not panic

import cpu/simd512
import ../model/sound { is_reduced, mean, piece }
import ./rows { load }
import ./scale { Unit }

// The vector code makes this many at a time.
pub const least_means = 16

// Writes the mean of each unit of samples, which also filters out most of what would alias.
pub simd fn reduce(sound: [i16], unit: Unit, edit small: [i16]) {
  require least_means <= small.size and small.size * unit <= sound.size
  claim is_reduced(small, sound, 0, unit)

  simd512.enable()

  // Vector code needs a constant unit, so each of the usual rates has a copy of its own.
  match unit {
    2 => means(sound, 2, edit small)            // 8 kHz
    3 => means(sound, 3, edit small)            // 11.025 and 12 kHz
    4 => means_by_rows(sound, 4, edit small)    // 16 kHz
    6 => means_by_rows(sound, 6, edit small)    // 22.05 and 24 kHz
    8 => means_by_rows(sound, 8, edit small)    // 32 kHz
    12 => means_by_rows(sound, 12, edit small)  // 44.1 and 48 kHz
    24 => means(sound, 24, edit small)          // 96 kHz
    else => means(sound, unit, edit small)
  }
}

inline fn means(sound: [i16], unit: Unit, edit small: [i16]) {
  proved require small.size * unit <= sound.size
  claim is_reduced(small, sound, 0, unit)

  for i in 0..small.size {
    var total: i32 = 0
    for k in 0..unit { total += sound[i * unit + k] }

    small[i] = i16(total / i32(unit))
  }
}

// Writes 16 means at a time. The last 16 may overlap those before them.
inline fn means_by_rows(sound: [i16], unit: Unit, edit small: [i16]) {
  proved require 16 <= small.size and small.size * unit <= sound.size
  proved require unit is 4 | 6 | 8 | 12
  claim is_reduced(small, sound, 0, unit)

  for i in 0..small.size.ceil_div(16) {
    invariant every k in 0..min(16 * i, small.size) { small[k] == mean(sound, k * unit, unit) }

    at = min(16 * i, small.size - 16)
    runs = runs_of(sound[at * unit..][..16 * unit], unit)
    for k in 0..16 { small[at + k] = i16(runs.sums[k] / i32(unit)) }
  }
}

// The sums of 16 runs of samples that follow each other.
data Runs { sums: [i32; 16], length: Unit }
  where sums.all(sum => -32_768 * length <= sum <= 32_767 * length)

// Whether these are the runs of a sound from `start` on. Written as differences, the sums of runs
// that follow each other plainly add up to that of a longer run.
spec fn Runs.are_of(self, sound: [i16], start: Int, length: Int) -> Bool {
  @length == length and every k in 0..16 {
    @sums[k] == sum_before(sound, start + (k + 1) * length) - sum_before(sound, start + k * length)
  }
}

spec fn sum_before(sound: [i16], end: Int) -> Int {
  opaque

  piece(sound, 0, end).sum()
}

// The unit is a constant wherever this is inlined, so only one arm is compiled.
inline fn runs_of(sound: [i16], unit: Unit) -> Runs {
  proved require unit is 4 | 6 | 8 | 12 and sound.size >= 16 * unit
  claim result.length == unit
  claim every k in 0..16 { result.sums[k] == piece(sound, k * unit, unit).sum() }

  prove every k in 0..16 {
    piece(sound, k * unit, unit).sum()
      == sum_before(sound, (k + 1) * unit) - sum_before(sound, k * unit)
  }

  match unit {
    4 => runs_of_4(sound, 0)
    6 => runs_of_6(sound, 0)
    8 => runs_of_8(sound, 0)
    else => runs_of_12(sound, 0)
  }
}

inline fn runs_of_2(sound: [i16], at: Size) -> Runs {
  proved require at + 16 * 2 <= sound.size
  claim result.are_of(sound, at, 2)

  row = load(sound, at)
  var sums = [i32(0); 16]
  for k in 0..16 { sums[k] = i32(row[2 * k]) + i32(row[2 * k + 1]) }
  Runs { sums, length: 2 }
}

inline fn runs_of_4(sound: [i16], at: Size) -> Runs {
  proved require at + 16 * 4 <= sound.size
  claim result.are_of(sound, at, 4)

  in_twos(runs_of_2(sound, at), runs_of_2(sound, at + 32))
}

inline fn runs_of_6(sound: [i16], at: Size) -> Runs {
  proved require at + 16 * 6 <= sound.size
  claim result.are_of(sound, at, 6)

  in_threes(runs_of_2(sound, at), runs_of_2(sound, at + 32), runs_of_2(sound, at + 64))
}

inline fn runs_of_8(sound: [i16], at: Size) -> Runs {
  proved require at + 16 * 8 <= sound.size
  claim result.are_of(sound, at, 8)

  in_twos(runs_of_4(sound, at), runs_of_4(sound, at + 64))
}

inline fn runs_of_12(sound: [i16], at: Size) -> Runs {
  proved require at + 16 * 12 <= sound.size
  claim result.are_of(sound, at, 12)

  in_threes(runs_of_4(sound, at), runs_of_4(sound, at + 64), runs_of_4(sound, at + 128))
}

// Joins 32 runs into 16 that are twice as long.
inline fn in_twos(a: Runs, b: Runs) -> Runs {
  proved require a.length == b.length and a.length <= 32

  spec all = a.sums + b.sums
  claim result.length == 2 * a.length
  claim every k in 0..16 { result.sums[k] == all[2 * k] + all[2 * k + 1] }

  var short = [i32(0); 32], sums = [i32(0); 16]
  for k in 0..16 { (short[k], short[16 + k]) = (a.sums[k], b.sums[k]) }
  for k in 0..16 { sums[k] = short[2 * k] + short[2 * k + 1] }
  Runs { sums, length: 2 * a.length }
}

// Joins 48 runs into 16 that are three times as long.
inline fn in_threes(a: Runs, b: Runs, c: Runs) -> Runs {
  proved require a.length == b.length == c.length and a.length <= 32

  spec all = a.sums + b.sums + c.sums
  claim result.length == 3 * a.length
  claim every k in 0..16 {
    result.sums[k] == all[3 * k] + all[3 * k + 1] + all[3 * k + 2]
  }

  var short = [i32(0); 48], sums = [i32(0); 16]
  for k in 0..16 {
    (short[k], short[16 + k], short[32 + k]) = (a.sums[k], b.sums[k], c.sums[k])
  }

  for k in 0..16 { sums[k] = short[3 * k] + short[3 * k + 1] + short[3 * k + 2] }
  Runs { sums, length: 3 * a.length }
}
