import ../tests/helpers/changes { Moves, changes_of }
import ./speeds { output_position }

test "what's owed is known for the end, and for each recent block" (speed: Speed, moves: Moves) {
  changes = changes_of(moves)
  var schedule = Schedule(Scale(8000)), current = speed
  for change in changes {
    schedule.add(change.position - schedule.end, current)
    current = change.speed

    end = schedule.end
    expect end + schedule.owed(end) == output_position(end, speed, changes)
    for n in max(0, end / 16 - 255)..=end / 16 {
      expect 16 * n + schedule.owed(16 * n) == output_position(16 * n, speed, changes)
    }
  }
}

test "the steady position follows one speed exactly, and later ones to within a block" {
  var schedule = Schedule(Scale(8000))
  schedule.add(1000, 80)
  schedule.add(1000, 50)
  schedule.add(1000, 100)
  expect schedule.steady(501, 300, 500) == 400
  expect 1500 - 16 < schedule.steady(2250, 1400, 1600) <= 1500
  expect schedule.steady(3750, 2400, 2600) == 2500
  expect schedule.steady(3750, 2400, 2450) == 2450
}

test "the last speed is that of the last sample" {
  var schedule = Schedule(Scale(8000))
  expect schedule.last_speed == 100
  for (count, speed, last) in [
    (5, 80, 80),
    (0, 100, 80),
    (1, 100, 100),
    (0, 50, 100),
    (1, 80, 80),
  ] {
    schedule.add(count, speed)
    expect schedule.last_speed == last
  }
}
