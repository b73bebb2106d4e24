// When each sample of the input is due in the output, given the speed of every sample.

import ../core/speeds { Change, Speed }

// What one sample asks for, in 2^64ths of a sample, rounded up.
pub spec fn share(speed: Speed) -> Int {
  opaque

  claim (1 << 64) <= result <= (2 << 64) and (speed < 100 or result == (1 << 64))

  (100 * (1 << 64) + speed - 1) / speed
}

// The sum of the shares of the samples before a position. Any that have no speed aren't slowed.
pub spec fn shares(speeds: [Speed], position: Int) -> Int {
  opaque

  decreases position

  if position <= 0 { return 0 }
  shares(speeds, position - 1) + share(speeds.get(position - 1) else 100)
}

// The length that the input before a position becomes.
pub spec fn due(speeds: [Speed], position: Int) -> Int { shares(speeds, position) / (1 << 64) }

// The speed of one sample: that of the last change that's at it or before it, if there is one.
pub spec fn speed_at(speed: Speed, changes: [Change], position: Int) -> Speed {
  decreases changes.size

  last = changes.last() else return speed
  if last.position <= position {
    last.speed
  } else {
    speed_at(speed, changes[..changes.size - 1], position)
  }
}

// The speed of each of `size` samples.
pub spec fn speeds_of(speed: Speed, changes: [Change], size: Int) -> [Speed] {
  opaque

  claim result.size == max(0, size)
  claim every i in 0..size { result[i] == speed_at(speed, changes, i) }

  range_list(0, size).map(i => speed_at(speed, changes, i))
}
