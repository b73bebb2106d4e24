// Speeds, changes of speed, and where they make each position of the input due in the output.

import ../model/pacing { due, speeds_of }

// A percentage of the original speed.
pub type Speed = Int where 50 <= it <= 100

// A position in the input, and the speed from that sample on.
pub data Change { position: Size, speed: Speed }

pub type Changes = List<Change> where every i in 1..it.size { it[i - 1].position <= it[i].position }

// How many samples longer the given number of samples become, rounded down.
pub fn added_length(size: Size, speed: Speed) -> Size {
  claim result <= size and size + result == size * 100 / speed

  size * (100 - speed) / speed
}

pub proof fn added_length_grows(less: Size, more: Size, speed: Speed) {
  require less <= more
  claim added_length(less, speed) <= added_length(more, speed)
}

// Lengths are added up in 2^64ths of a sample, and each sample's share is rounded up. Even 2^56
// samples then gain no more than 1/256 of one. At one speed, a length that isn't whole is at least
// 1/100 short of the next that is, so rounding the sum down gives just what exact fractions would.
pub const one_sample: i128 = 0x1_0000_0000_0000_0000

// The length that one sample asks for.
pub fn share(speed: Speed) -> i128 {
  claim result == pacing.share(speed)

  (100 * one_sample + speed - 1) / speed
}

pub fn output_position(position: Size, speed: Speed, changes: Changes) -> Int {
  claim result == due(speeds_of(speed, changes, position), position)

  var passage = Change { position: 0, speed }, length: i128 = 0
  for change in changes {
    if change.position >= position { break }
    length += share(passage.speed) * (change.position - passage.position)
    passage = change
  }

  Int((length + share(passage.speed) * (position - passage.position)) / one_sample)
}

pub fn input_position(position: Size, speed: Speed, changes: Changes) -> Size {
  spec speeds = speeds_of(speed, changes, position + 1)
  claim due(speeds, result) <= position < due(speeds, result + 1)

  // The longest length that rounds down to the position.
  var passage = Change { position: 0, speed }, room = one_sample * (position + 1) - 1
  for change in changes {
    length = share(passage.speed) * (change.position - passage.position)
    if length > room { break }
    room -= length
    passage = change
  }

  passage.position + Int(room / share(passage.speed))
}
