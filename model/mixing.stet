// Where each sample of the output comes from, and what it then is.

import ./sound { sample }

// Two positions in the input, and the second one's weight in 32,768ths.
pub spec data Source { from: Int, to: Int, weight: Int }

pub spec fn copy_of(at: Int) -> Source { Source { from: at, to: at, weight: 0 } }

// The input from `start` up to `end`, as it is.
pub spec fn copied(start: Int, end: Int) -> [Source] {
  opaque

  claim result.size == max(0, end - start)
  claim every i in 0..result.size { result[i] == copy_of(start + i) }

  range_list(start, end).map(at => copy_of(at))
}

// A blend of the input at one position into that at another.
pub spec fn blended(from: Int, to: Int, size: Int) -> [Source] {
  opaque

  claim result.size == max(0, size)
  claim every i in 0..size {
    result[i] == Source { from: from + i, to: to + i, weight: weight(i, size) }
  }

  range_list(0, size).map(i => Source { from: from + i, to: to + i, weight: weight(i, size) })
}

// 3x² - 2x³, in the middle of a blend's sample `i`.
pub spec fn weight(i: Int, size: Int) -> Int {
  opaque

  x = (2 * i + 1) * 16_384 / max(size, 1)
  x * x * (3 * 32_768 - 2 * x) / (32_768 * 32_768)
}

// The weighted mean of two samples, rounded to the nearest.
pub spec fn mixed(from: Int, to: Int, weight: Int) -> Int {
  opaque

  claim if weight == 0 { result == from }

  (from * (32_768 - weight) + to * weight + 16_384).floor_div(32_768)
}

pub spec fn Source.value(self, input: [i16]) -> Int {
  mixed(sample(input, @from), sample(input, @to), @weight)
}

// The sound that these sources make.
pub spec fn render(input: [i16], sources: [Source]) -> [Int] {
  opaque

  claim result.size == sources.size
    and every i in 0..sources.size { result[i] == sources[i].value(input) }

  sources.map(source => source.value(input))
}

// A sound whose last `count` samples fade out. One that has k more after it is multiplied by
// k / `length`, and rounded towards zero.
pub spec fn faded_out(sound: [Int], count: Int, length: Int) -> [Int] {
  opaque

  claim result.size == sound.size
  claim every i in 0..sound.size {
    result[i]
      == if i < sound.size - count {
        sound[i]
      } else {
        scaled(sound[i], sound.size - 1 - i, length)
      }
  }

  range_list(0, sound.size).map(i => {
    if i < sound.size - count { sound[i] } else { scaled(sound[i], sound.size - 1 - i, length) }
  })
}

pub spec fn scaled(value: Int, k: Int, length: Int) -> Int {
  opaque

  claim if 0 <= k <= length { min(0, value) <= result <= max(0, value) }

  value * k / max(length, 1)
}

pub spec fn silence(size: Int) -> [Int] {
  opaque

  claim result.size == max(0, size) and every i in 0..size { result[i] == 0 }

  range_list(0, size).map(_ => 0)
}

// Whether a list still holds what it did, and has gained just what a sound has gained.
pub spec fn gains_alike(list: [i16], old_list: [i16], sound: [Int], old_sound: [Int]) -> Bool {
  old_list.is_prefix_of(list) and sound == old_sound + list[old_list.size..]
}

pub proof fn renders_join(input: [i16], a: [Source], b: [Source]) {
  about render(input, a + b)
  claim render(input, a + b) == render(input, a) + render(input, b)
}
