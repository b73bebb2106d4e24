// Speeds, changes of speed, and where they make each position of the input due in the output.

import ../model/pacing { due, passage_after, passage_has_one_speed, shares, speeds_of }

// A percentage of the original speed.
pub type Speed = Int where 50 <= it <= 100

// A position in the input, and the speed from that sample on.
pub data Change { position: Size, speed: Speed }

pub type Changes = List<Change> where every i in 1..it.size { it[i - 1].position <= it[i].position }

// How many samples longer the given number of samples become, rounded down.
pub fn added_length(size: Size, speed: Speed) -> Size {
  claim result <= size and size + result == size * 100 / speed

  size * (100 - speed) / speed
}

// Lengths are added up in 2^64ths of a sample, and each sample's share is rounded up. Even 2^56
// samples then gain no more than 1/256 of one. At one speed, a length that isn't whole is at least
// 1/100 short of the next that is, so rounding the sum down gives just what exact fractions would.
pub const one_sample: i128 = 0x1_0000_0000_0000_0000

// The length that one sample asks for.
pub fn share(speed: Speed) -> i128 {
  claim result == pacing.share(speed)

  (100 * one_sample + speed - 1) / speed
}

pub fn output_position(position: Size, speed: Speed, changes: Changes) -> Int {
  claim result == due(speeds_of(speed, changes, position), position)

  spec speeds = speeds_of(speed, changes, position)
  var passage = Change { position: 0, speed }, length: i128 = 0
  for i, change in changes {
    invariant passage == passage_after(speed, changes, i) and passage.position <= position
    invariant length == shares(speeds, passage.position)

    proof passage_has_one_speed(speed, changes, i, min(change.position, position), position)
    if change.position >= position { return Int(passage.extend(length, position) / one_sample) }
    length = passage.extend(length, change.position)
    passage = change
  }

  proof passage_has_one_speed(speed, changes, changes.size, position, position)
  Int(passage.extend(length, position) / one_sample)
}

// Adds the passage from a change up to `end` to the length of what came before.
fn Change.extend(self, length: i128, end: Size) -> i128 {
  proved require @position <= end and 0 <= length <= 2 * one_sample * @position
  claim result == length + pacing.share(@speed) * (end - @position)
  claim 0 <= result <= 2 * one_sample * end

  length + share(@speed) * (end - @position)
}

pub fn input_position(position: Size, speed: Speed, changes: Changes) -> Size {
  spec speeds = speeds_of(speed, changes, position + 1)
  claim due(speeds, result) <= position < due(speeds, result + 1)

  // The longest length that rounds down to the position.
  longest = one_sample * (position + 1) - 1
  var passage = Change { position: 0, speed }, length: i128 = 0, passed = 0
  while passed < changes.size and passage.extend(length, changes[passed].position) <= longest {
    invariant 0 <= passed <= changes.size and passage == passage_after(speed, changes, passed)
    invariant passage.position <= position and length == shares(speeds, passage.position) <= longest
    decreases changes.size - passed

    proof passage_has_one_speed(
      speed,
      changes,
      passed,
      min(changes[passed].position, position + 1),
      position + 1,
    )
    length = passage.extend(length, changes[passed].position)
    (passage, passed) = (changes[passed], passed + 1)
  }

  found = passage.position + passage.samples_in(longest - length)
  proof passage_has_one_speed(speed, changes, passed, found + 1, position + 1)
  found
}

// How many samples at a change's speed fit in a length.
fn Change.samples_in(self, length: i128) -> Size {
  proved require 0 <= length < one_sample * ((1 << 56) + 1)
  claim pacing.share(@speed) * result <= length < pacing.share(@speed) * (result + 1)
  claim one_sample * result <= length

  Int(length / share(@speed))
}
