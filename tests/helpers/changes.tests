// Lists of changes, for the other tests to share.

import slowspeech { Change, Changes, Speed }

pub fn changes_at(pairs: [(Int, Int)]) -> Changes {
  pairs.map(((position, speed)) => Change { position, speed })
}

// How far on the next change is, and its speed. The two ends of the range come up often.
pub type Distance = same_place | next_sample | near(u8) | far(u8)
pub type Choice = slowest | full | other(Speed)
pub type Moves = List<(Distance, Choice)> where it.size <= 30

pub fn changes_of(moves: Moves) -> Changes {
  var changes = List<Change>(), position = 0
  for (distance, choice) in moves {
    position += match distance {
      :same_place => 0
      :next_sample => 1
      :near(samples) => Int(samples)
      :far(samples) => 7 * Int(samples)
    }

    speed = match choice {
      :slowest => 50
      :full => 100
      :other(other) => other
    }

    changes.push(Change { position, speed })
  }

  changes
}

// A change at every sample, to each of some speeds in turn.
pub fn by_turns(speeds: [Speed], size: Int) -> Changes {
  List.filled_by(size, position => Change { position, speed: speeds[position % speeds.size] })
}

// The speed of each sample.
pub fn each_speed(size: Int, speed: Speed, changes: Changes) -> List<Speed> {
  var speeds = List<Speed>(), current = speed
  for change in changes {
    speeds.grow_to(min(change.position, size), current)
    current = change.speed
  }

  speeds.grow_to(size, current)
  speeds
}
