// The search's second stage, at the full rate.
//
// The squared distance between two frames is the sum of their energies, less twice the sum of their
// products. Frames that are a few samples apart have all but those samples in common, so only the
// products take a pass over the frame.

must not panic

part proofs/refine

import cpu/simd512
import ../model/matching { nearest_of_three, refined }
import ../model/sound {
  distance, dot, dot_gains_row, dot_of_rows, dots_join, energy, energy_slides,
}
import ./rows { Sums, Total, keep_first, load, split }
import ./scale { Unit, frame_units, max_unit }

// Where a frame starts, and the sum of its products with the target.
data Candidate { at: Size, product: Product }
type Product = Int where -5 * (1 << 43) <= it <= 5 * (1 << 43)

spec fn Candidate.is_in(self, target: [Int], sound: [Int]) -> Bool {
  @product == dot(target, 0, sound, @at, target.size)
}

// Moves to whichever neighbour is better, in steps that halve from half a unit down to one sample.
pub simd fn refine(target: [i16], sound: [i16], start: Int, unit: Unit) -> Int {
  require target.size == frame_units * unit, 0 <= start <= sound.size - target.size
  claim 0 <= result <= sound.size - target.size
  claim result == refined(target, sound, start, unit)

  simd512.enable()

  // 16 kHz, and 44.1 and 48 kHz, have copies of their own, in which every size is a constant.
  match unit {
    4 => {
      best = best_of_three(target[..320], sound, start, none, 2)
      best_of_three(target[..320], sound, best.at, best.product, 1).at
    }
    12 => {
      prove target[..960] == target
      proof unfold refined(target, sound, start, 12) 5
      var best = best_of_three(target[..960], sound, start, none, 6)
      best = best_of_three(target[..960], sound, best.at, best.product, 3)
      best = best_of_three(target[..960], sound, best.at, best.product, 2)
      best_of_three(target[..960], sound, best.at, best.product, 1).at
    }
    else => {
      var step = (unit + 1) / 2
      var best = first_step(target, sound, start, step)
      while step > 1 {
        invariant refined(target, sound, best.at, step) == refined(target, sound, start, unit)

        step = (step + 1) / 2
        best = later_step(target, sound, best, step)
      }

      best.at
    }
  }
}

// These two aren't inlined. With so much in one function, a program that imports this package would
// stop short of proving the guards in their vector code, and run several times slower.
simd fn first_step(target: [i16], sound: [i16], centre: Size, step: Int) -> Candidate {
  require 64 <= target.size <= frame_units * max_unit, target.size % 5 == 0
  require centre <= sound.size - target.size, 1 <= step <= max_unit
  claim result.at <= sound.size - target.size
  claim result.at == nearest_of_three(target, sound, centre, step) and result.is_in(target, sound)

  simd512.enable()
  best_of_three(target, sound, centre, none, step)
}

simd fn later_step(target: [i16], sound: [i16], centre: Candidate, step: Int) -> Candidate {
  require 64 <= target.size <= frame_units * max_unit, target.size % 5 == 0
  require centre.at <= sound.size - target.size, 1 <= step <= max_unit
  proved require centre.is_in(target, sound)
  claim result.at <= sound.size - target.size
  claim result.at == nearest_of_three(target, sound, centre.at, step)
    and result.is_in(target, sound)

  simd512.enable()
  best_of_three(target, sound, centre.at, centre.product, step)
}

// Compares a frame with those that are a step to each side. Ties go to the centre, and then to the
// left. The centre's product is worked out if it isn't given.
inline fn best_of_three(
  target: [i16],
  sound: [i16],
  centre: Size,
  known: Product?,
  step: Int,
) -> Candidate {
  proved require 64 <= target.size <= frame_units * max_unit and target.size % 5 == 0
  proved require centre <= sound.size - target.size and 1 <= step <= max_unit
  proved require if known is some(product) { product == dot(target, 0, sound, centre, target.size) }
  claim result.at <= sound.size - target.size
  claim result.at == nearest_of_three(target, sound, centre, step) and result.is_in(target, sound)

  // A neighbour that's out of range is replaced by the centre, which can't beat itself.
  size = target.size
  has_left = centre >= step
  has_right = centre + step <= sound.size - size
  left = if has_left { centre - step } else { centre }
  right = if has_right { centre + step } else { centre }
  left_energy = if has_left { -energy_gained(sound, left, size, step) } else { 0 }
  right_energy = if has_right { energy_gained(sound, centre, size, step) } else { 0 }

  (left_product, measured, right_product) =
    products(target, sound[left..][..size], sound[centre..][..size], sound[right..][..size])
  centre_product = known else measured
  proof frame_is_scored(target, sound, left, centre, left_product, left_energy)
  proof frame_is_scored(target, sound, centre, centre, measured, 0)
  proof frame_is_scored(target, sound, right, centre, right_product, right_energy)

  // The distances, less the energies of the target and the centre.
  to_left = left_energy - 2 * left_product
  to_right = right_energy - 2 * right_product
  side = if to_right < to_left {
    Candidate { at: right, product: right_product }
  } else {
    Candidate { at: left, product: left_product }
  }

  if min(to_left, to_right) < -2 * centre_product {
    side
  } else {
    Candidate { at: centre, product: centre_product }
  }
}

// How much more energy a frame has if it starts a step after `start`.
inline fn energy_gained(sound: [i16], start: Size, size: Size, step: Int) -> Total {
  proved require 0 <= step <= max_unit and start + size + step <= sound.size
  claim result == energy(sound, start + step, size) - energy(sound, start, size)

  rest = sound[start..]
  var total = 0
  for i in 0..step {
    // The frame has slid along by i samples.
    invariant total == energy(sound, start + i, size) - energy(sound, start, size)

    proof energy_slides(sound, start + i, size)
    total += Int(rest[size + i]) * rest[size + i] - Int(rest[i]) * rest[i]
  }

  total
}

// The lanes have room for a frame of this size, and a longer one is taken in five parts.
const longest_pass = 64 * rows.max_rows

// The sums of a target's products with three frames. One that's unused is compiled away.
inline fn products(target: [i16], a: [i16], b: [i16], c: [i16]) -> (Product, Product, Product) {
  proved require 64 <= target.size <= frame_units * max_unit and target.size % 5 == 0
  proved require a.size == target.size and b.size == target.size and c.size == target.size
  claim result == dots(target, a, b, c, target.size)

  (parts, size) = if target.size <= longest_pass { (1, target.size) } else { (5, target.size / 5) }
  var total_a = 0, total_b = 0, total_c = 0
  for i in 0..parts {
    invariant (total_a, total_b, total_c) == dots(target, a, b, c, i * size)

    at = i * size
    (more_a, more_b, more_c) = pass(target[at..][..size], a[at..], b[at..], c[at..])

    // A part's sum carries on from those of the parts before it.
    proof {
      part_is_added(target, a, at, size)
      part_is_added(target, b, at, size)
      part_is_added(target, c, at, size)
    }

    (total_a, total_b, total_c) = (total_a + more_a, total_b + more_b, total_c + more_c)
  }

  (total_a, total_b, total_c)
}

// Takes two rows at a time, each with its own sums, so that no addition waits for the last.
inline fn pass(target: [i16], a: [i16], b: [i16], c: [i16]) -> (Total, Total, Total) {
  proved require 64 <= target.size <= longest_pass
  proved require a.size >= target.size and b.size >= target.size and c.size >= target.size
  claim result == dots(target, a, b, c, target.size)

  // The first two rows only count up to where the whole pairs of rows start.
  rest = (target.size - 1) / 64
  head = target.size - 64 * rest
  var first = Three {}.plus(keep_first(load(target, 0), i16(head)), a, b, c, 0)
  var second = Three {}.plus(keep_first(load(target, 32), i16(head - 32)), a, b, c, 32)
  proof head_is_added(target, a, head)
  proof head_is_added(target, b, head)
  proof head_is_added(target, c, head)
  for i in 0..rest {
    invariant first.fits(i + 1) and second.fits(i + 1)
    invariant first.added_to(second) == dots(target, a, b, c, head + 64 * i)

    at = head + 64 * i
    first = first.plus(load(target, at), a, b, c, at)
    second = second.plus(load(target, at + 32), a, b, c, at + 32)
    proof rows_are_added(target, a, at)
    proof rows_are_added(target, b, at)
    proof rows_are_added(target, c, at)
  }

  (rows.total(first.a, second.a), rows.total(first.b, second.b), rows.total(first.c, second.c))
}

// The sums for each of three frames.
data Three { a: Sums = Sums {}, b: Sums = Sums {}, c: Sums = Sums {} }

spec fn Three.fits(self, rows: Int) -> Bool { @a.fits(rows) and @b.fits(rows) and @c.fits(rows) }

inline fn Three.plus(self, target: rows.Row, a: [i16], b: [i16], c: [i16], at: Size) -> Three {
  proved require @fits(rows.max_rows - 1) and at + 32 <= min(a.size, min(b.size, c.size))
  claim every count in 0..rows.max_rows {
    if @fits(count) { result.fits(count + 1) }
  }

  claim result.a.value() == @a.value() + dot(target, 0, load(a, at), 0, 32)
  claim result.b.value() == @b.value() + dot(target, 0, load(b, at), 0, 32)
  claim result.c.value() == @c.value() + dot(target, 0, load(c, at), 0, 32)

  bytes = split(target)
  Three {
    a: @a.plus(bytes, load(a, at)),
    b: @b.plus(bytes, load(b, at)),
    c: @c.plus(bytes, load(c, at)),
  }
}

// The sums of the products of a target's first samples with those of three frames.
spec fn dots(target: [Int], a: [Int], b: [Int], c: [Int], size: Int) -> (Int, Int, Int) {
  (dot(target, 0, a, 0, size), dot(target, 0, b, 0, size), dot(target, 0, c, 0, size))
}
