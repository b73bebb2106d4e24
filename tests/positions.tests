// Where positions are due when the speed changes.

import slowspeech { Change, Changes, Speed, input_position, output_position, stretched_size }
import ./helpers/changes { Moves, by_turns, changes_at, changes_of, each_speed }

test "positions are found both ways" {
  changes = changes_at([(16_000, 50), (24_000, 75)])
  expect [0, 8000, 20_000, 30_000, 36_000].map(at => output_position(at, 100, changes))
    == [0, 8000, 24_000, 40_000, 48_000]
  expect [8000, 24_000, 24_001, 40_000].map(at => input_position(at, 100, changes))
    == [8000, 20_000, 20_000, 30_000]
}

test "the last change at a position counts, even at 0, and the last speed goes on" {
  changes = changes_at([(0, 100), (4000, 60), (4000, 50), (9000, 90)])
  expect output_position(8000, 75, changes) == 12_000
  expect output_position(9_009_000, 75, changes) == 10_014_000
  expect input_position(10_014_000, 75, changes) == 9_009_000
}

test "a list that goes backwards is refused" {
  (first, earlier) = (Change { position: 4000, speed: 50 }, Change { position: 3999, speed: 60 })
  expect Changes.of([first, earlier]) is none
  expect Changes.of([earlier, first, first]) is not none
}

test "at one speed, a position is due at its stretched size" (position: Size, speed: Speed) {
  expect output_position(position, speed, []) == stretched_size(position, speed)
  expect input_position(position, speed, []) == ((position + 1) * speed - 1) / 100
}

test "at one speed, the largest positions are due at their stretched sizes" {
  speed = each(50..=100)
  for position in (1 << 56) - 100..=1 << 56 {
    expect output_position(position, speed, []) == position * 100 / speed
    expect input_position(position, speed, []) == ((position + 1) * speed - 1) / 100
  }
}

test "a position is due at the exact sum, rounded down" (speed: Speed, moves: Moves) {
  changes = changes_of(moves)
  var sum = 0.0
  for position, current in each_speed(2000, speed, changes) {
    expect -1e-6 < sum - F64(output_position(position, speed, changes)) < 1.0 + 1e-6
    sum += 100.0 / F64(current)
  }
}

test "rounding doesn't pile up with a change at every sample" {
  expect output_position(114_000, 75, by_turns([75, 76], 114_000)) == 151_000
}

test "passages that ask for whole numbers add up exactly" (passages: List<(Speed, u32)>) {
  var changes = List<Change>(), position = 0, length = 0
  for (speed, hundreds) in passages {
    changes.push(Change { position, speed })
    position += speed * hundreds
    length += 100 * Int(hundreds)
  }

  expect output_position(position, 100, changes) == length
}

test "an input position is the last that's due by then" (speed: Speed, moves: Moves) {
  changes = changes_of(moves)
  for at in 0..2000 {
    found = input_position(at, speed, changes)
    expect output_position(found, speed, changes) <= at < output_position(found + 1, speed, changes)
  }
}
