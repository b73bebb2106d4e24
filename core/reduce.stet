// Makes the reduced-rate copy that the search starts with.

must not panic

import cpu/simd512
import ./rows { load }
import ./scale { Unit }

// The vector code makes this many at a time.
pub const least_means = 16

// Writes the mean of each unit of samples, which also filters out most of what would alias.
pub simd fn reduce(sound: [i16], unit: Unit, edit small: [i16]) {
  require least_means <= small.size and small.size * unit <= sound.size

  simd512.enable()

  // Vector code needs a constant unit, so each of the usual rates has a copy of its own.
  match unit {
    2 => means(sound, 2, edit small)                                      // 8 kHz
    3 => means(sound, 3, edit small)                                      // 11.025 and 12 kHz
    4 => means_by_rows(sound, 4, part => runs_of_4(part), edit small)     // 16 kHz
    6 => means_by_rows(sound, 6, part => runs_of_6(part), edit small)     // 22.05 and 24 kHz
    8 => means_by_rows(sound, 8, part => runs_of_8(part), edit small)     // 32 kHz
    12 => means_by_rows(sound, 12, part => runs_of_12(part), edit small)  // 44.1 and 48 kHz
    24 => means(sound, 24, edit small)                                    // 96 kHz
    else => means(sound, unit, edit small)
  }
}

inline fn means(sound: [i16], unit: Unit, edit small: [i16]) {
  proved require small.size * unit <= sound.size

  for i in 0..small.size {
    var total: i32 = 0
    for k in 0..unit { total += sound[i * unit + k] }

    small[i] = i16(total / i32(unit))
  }
}

// Writes 16 means at a time. The last 16 may overlap those before them.
inline fn means_by_rows(sound: [i16], unit: Unit, runs_of: fn([i16]) -> Runs, edit small: [i16]) {
  proved require 16 <= small.size and small.size * unit <= sound.size

  for i in 0..small.size.ceil_div(16) {
    at = min(16 * i, small.size - 16)
    runs = runs_of(sound[at * unit..][..16 * unit])
    for k in 0..16 { small[at + k] = i16(runs.sums[k] / i32(unit)) }
  }
}

// The sums of 16 runs of samples that follow each other.
data Runs { sums: [i32; 16], length: Unit }
  where sums.all(sum => -32_768 * length <= sum <= 32_767 * length)

inline fn runs_of_2(sound: [i16]) -> Runs {
  proved require sound.size >= 16 * 2

  row = load(sound, 0)
  var sums = [i32(0); 16]
  for k in 0..16 { sums[k] = i32(row[2 * k]) + i32(row[2 * k + 1]) }
  Runs { sums, length: 2 }
}

inline fn runs_of_4(sound: [i16]) -> Runs {
  proved require sound.size >= 16 * 4

  in_twos(runs_of_2(sound), runs_of_2(sound[32..]))
}

inline fn runs_of_6(sound: [i16]) -> Runs {
  proved require sound.size >= 16 * 6

  in_threes(runs_of_2(sound), runs_of_2(sound[32..]), runs_of_2(sound[64..]))
}

inline fn runs_of_8(sound: [i16]) -> Runs {
  proved require sound.size >= 16 * 8

  in_twos(runs_of_4(sound), runs_of_4(sound[64..]))
}

inline fn runs_of_12(sound: [i16]) -> Runs {
  proved require sound.size >= 16 * 12

  in_threes(runs_of_4(sound), runs_of_4(sound[64..]), runs_of_4(sound[128..]))
}

// Joins 32 runs into 16 that are twice as long.
inline fn in_twos(a: Runs, b: Runs) -> Runs {
  proved require a.length == b.length and a.length <= 32

  var short = [i32(0); 32], sums = [i32(0); 16]
  for k in 0..16 { (short[k], short[16 + k]) = (a.sums[k], b.sums[k]) }
  for k in 0..16 { sums[k] = short[2 * k] + short[2 * k + 1] }
  Runs { sums, length: 2 * a.length }
}

// Joins 48 runs into 16 that are three times as long.
inline fn in_threes(a: Runs, b: Runs, c: Runs) -> Runs {
  proved require a.length == b.length == c.length and a.length <= 32

  var short = [i32(0); 48], sums = [i32(0); 16]
  for k in 0..16 {
    (short[k], short[16 + k], short[32 + k]) = (a.sums[k], b.sums[k], c.sums[k])
  }

  for k in 0..16 { sums[k] = short[3 * k] + short[3 * k + 1] + short[3 * k + 2] }
  Runs { sums, length: 3 * a.length }
}
