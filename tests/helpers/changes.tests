// Lists of changes, and streams that follow them, for the other tests to share.

import slowspeech { Change, Changes, Speed, Stretcher }

pub fn changes_at(pairs: [(Int, Int)]) -> Changes {
  pairs.map(((position, speed)) => Change { position, speed })
}

// How far on the next change is, and its speed. The two ends of the range come up often.
pub type Distance = same_place | next_sample | near(u8) | far(u8)
pub type Choice = slowest | full | other(Speed)
pub type Moves = List<(Distance, Choice)> where it.size <= 30

pub fn changes_of(moves: Moves) -> Changes {
  var changes = List<Change>(), position = 0
  for (distance, choice) in moves {
    position += match distance {
      :same_place => 0
      :next_sample => 1
      :near(samples) => Int(samples)
      :far(samples) => 7 * Int(samples)
    }

    speed = match choice {
      :slowest => 50
      :full => 100
      :other(other) => other
    }

    changes.push(Change { position, speed })
  }

  changes
}

// A change at every sample, to each of some speeds in turn.
pub fn by_turns(speeds: [Speed], size: Int) -> Changes {
  List.filled_by(size, position => Change { position, speed: speeds[position % speeds.size] })
}

// The speed of each sample.
pub fn each_speed(size: Int, speed: Speed, changes: Changes) -> List<Speed> {
  var speeds = List<Speed>(), current = speed
  for change in changes {
    speeds.grow_to(min(change.position, size), current)
    current = change.speed
  }

  speeds.grow_to(size, current)
  speeds
}

// Pushes chunks of one size, cut short at each change, and sets the speed before every one.
pub fn push_in_chunks(
  edit stretcher: Stretcher,
  input: [i16],
  speeds: [Speed],
  size: Int,
  edit out: List<i16>,
) {
  var at = 0
  while at < input.size {
    ahead = speeds[at..].first_items(size)
    count = ahead.find_where(speed => speed != speeds[at]) else ahead.size
    stretcher.set_speed(speeds[at])
    stretcher.push(input[at..][..count], edit out)
    at += count
  }
}

pub fn streamed(input: [i16], rate: Int, speed: Speed, changes: Changes, size: Int) -> List<i16> {
  var stretcher = Stretcher(rate, speed), out = List<i16>()
  push_in_chunks(edit stretcher, input, each_speed(input.size, speed, changes), size, edit out)
  stretcher.finish(edit out)
  out
}
