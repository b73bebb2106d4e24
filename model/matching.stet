// Which frame of a sound the search takes to be most like a target.

import ./sound { distance, mean }

// The search tries every unit in a copy at a reduced rate, and refines the best at the full rate.
pub spec fn best_match(target: [i16], sound: [i16], unit: Int) -> Int {
  opaque

  claim if unit > 0 and target.size % unit == 0 and target.size <= sound.size {
    0 <= result <= sound.size - target.size
  }

  (small_target, small) = (reduced(target, unit), reduced(sound, unit))
  refined(target, sound, unit * nearest(small_target, small, small.size - small_target.size), unit)
}

// The mean of each whole unit of samples.
pub spec fn reduced(sound: [i16], unit: Int) -> [Int] {
  claim if unit > 0 { result.size == sound.size / unit }
  claim every i in 0..result.size { result[i] == mean(sound, i * unit, unit) }

  if unit > 0 {
    range_list(0, sound.size / unit).map(i => mean(sound, i * unit, unit))
  } else {
    []
  }
}

pub spec fn nearest(target: [Int], sound: [Int], last: Int) -> Int {
  decreases last
  claim if last >= 0 { is_nearest(target, sound, last, result) }

  if last <= 0 {
    0
  } else {
    nearer(target, sound, nearest(target, sound, last - 1), last)
  }
}

// Whether no frame up to `last` is nearer the target than the one at `at`, or as near and earlier.
pub spec fn is_nearest(target: [Int], sound: [Int], last: Int, at: Int) -> Bool {
  least = distance(target, 0, sound, at, target.size)
  0 <= at <= last and every other in 0..=last {
    if other < at {
      distance(target, 0, sound, other, target.size) > least
    } else {
      distance(target, 0, sound, other, target.size) >= least
    }
  }
}

// Moves from a frame to whichever neighbour is nearer, in steps that halve down to one sample.
pub spec fn refined(target: [Int], sound: [Int], centre: Int, last_step: Int) -> Int {
  decreases last_step
  claim if 0 <= centre <= sound.size - target.size { 0 <= result <= sound.size - target.size }

  if last_step <= 1 { return centre }
  step = (last_step + 1) / 2
  refined(target, sound, nearest_of_three(target, sound, centre, step), step)
}

// Ties go to the centre, and then to the left. A neighbour has to lie within the sound.
pub spec fn nearest_of_three(target: [Int], sound: [Int], centre: Int, step: Int) -> Int {
  opaque

  best = if centre >= step { nearer(target, sound, centre, centre - step) } else { centre }
  if centre + step <= sound.size - target.size {
    nearer(target, sound, best, centre + step)
  } else {
    best
  }
}

// Which of two frames is nearer the target. A tie goes to the first.
pub spec fn nearer(target: [Int], sound: [Int], first: Int, second: Int) -> Int {
  size = target.size
  if distance(target, 0, sound, second, size) < distance(target, 0, sound, first, size) {
    second
  } else {
    first
  }
}
