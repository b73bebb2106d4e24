// When each sample of the input is due in the output, given the speed of every sample.

part proofs/pacing

import ../core/scale { Scale }
import ../core/speeds { Change, Speed }

// What one sample asks for, in 2^64ths of a sample, rounded up.
pub spec fn share(speed: Speed) -> Int {
  opaque

  claim (1 << 64) <= result <= (2 << 64) and (speed < 100 or result == (1 << 64)) by { cases speed }

  (100 * (1 << 64) + speed - 1) / speed
}

// The sum of the shares of the samples before a position. Any that have no speed aren't slowed.
pub spec fn shares(speeds: [Speed], position: Int) -> Int {
  opaque

  decreases position
  claim max(0, position) * (1 << 64) <= result <= max(0, position) * (2 << 64)

  if position <= 0 { return 0 }
  shares(speeds, position - 1) + share(speeds.get(position - 1) else 100)
}

// The length that the input before a position becomes.
pub spec fn due(speeds: [Speed], position: Int) -> Int { shares(speeds, position) / (1 << 64) }

// How many samples longer that is than the input.
pub spec fn owed(speeds: [Speed], position: Int) -> Int {
  opaque

  claim 0 <= result <= max(0, position)
  claim if position >= 0 { position + result == due(speeds, position) }

  due(speeds, position) - max(0, position)
}

// The speed of one sample: that of the last change that's at it or before it, if there is one.
pub spec fn speed_at(speed: Speed, changes: [Change], position: Int) -> Speed {
  decreases changes.size

  last = changes.last() else return speed
  if last.position <= position {
    last.speed
  } else {
    speed_at(speed, changes[..changes.size - 1], position)
  }
}

// The speed of each of `size` samples.
pub spec fn speeds_of(speed: Speed, changes: [Change], size: Int) -> [Speed] {
  opaque

  claim result.size == max(0, size)
  claim every i in 0..size { result[i] == speed_at(speed, changes, i) }

  range_list(0, size).map(i => speed_at(speed, changes, i))
}

// The speeds of `size` samples that all have the same one.
pub spec fn all_at(speed: Speed, size: Int) -> [Speed] {
  opaque

  claim result.size == max(0, size) and every i in 0..size { result[i] == speed }

  range_list(0, size).map(_ => speed)
}

// Whether the samples before a position all have the first one's speed.
pub spec fn is_even(speeds: [Speed], position: Int) -> Bool {
  every i in 0..min(position, speeds.size) { speeds[i] == speeds[0] }
}

// The input that should be playing once so many samples are written. It only matters between
// `earliest` and `limit`, and it's never past the limit.
//
// Until a gap before the first change, the speed says where that is. After that, the output should
// be longer by what's owed at the end of the block that's due then.
pub spec fn steady(speeds: [Speed], scale: Scale, written: Int, earliest: Int, limit: Int) -> Int {
  opaque

  claim result <= limit

  if limit <= earliest { return limit }
  if is_even(speeds, limit + scale.gap()) {
    return min(limit, written * (speeds.first() else 100) / 100)
  }

  block = scale.block()
  blocks = blocks_due(speeds, block, written, earliest / block + 1, limit)
  min(limit, written - owed(speeds, blocks * block))
}

// The fewest blocks, from `count` up, that ask for `written` samples or else reach the limit.
pub spec fn blocks_due(speeds: [Speed], block: Int, written: Int, count: Int, limit: Int) -> Int {
  decreases limit - count * block

  end = count * block
  if block <= 0 or end >= limit or end + owed(speeds, end) >= written { return count }
  blocks_due(speeds, block, written, count + 1, limit)
}
