// Which frame of a sound the search takes to be most like a target.

import ./sound { distance }

// Whether no frame up to `last` is nearer the target than the one at `at`, or as near and earlier.
pub spec fn is_nearest(target: [Int], sound: [Int], last: Int, at: Int) -> Bool {
  least = distance(target, 0, sound, at, target.size)
  0 <= at <= last and every other in 0..=last {
    if other < at {
      distance(target, 0, sound, other, target.size) > least
    } else {
      distance(target, 0, sound, other, target.size) >= least
    }
  }
}
