// A steady buzz is slowed like any other steady sound.

import random
import slowspeech { Speed, find_transients, stretch }
import ./helpers/measures { scaled_ms }

fn sawtooth(size: Int, period: Int, start: Int) -> List<i16> {
  List.filled_by(size, i => i16((i + start) % period * 20_000 / period))
}

// The output goes on repeating until its last 4 ms fade, and at most 16 ms of silence follow.
fn expect_slowed(buzz: [i16], period: Int, rate: Int, speed: Speed) {
  spans = find_transients(buzz, rate)
  expect spans.size == 1 and spans[0].start == 0 and spans[0].end <= 46 * rate / 1000

  out = stretch(buzz, rate, speed)
  expect out.size == buzz.size * 100 / speed
  steady = out[..out.size - 20 * rate / 1000]
  expect steady.chunks(period).all(cycle => buzz.starts_with(cycle))
}

test "an 80 Hz sawtooth is slowed, wherever in its period it starts" {
  expect_slowed(sawtooth(16_000, 200, each(0..200)), 200, 16_000, 50)
}

test "an 80 Hz sawtooth is slowed at several rates and speeds" {
  rate = each(8000, 16_000, 48_000)
  expect_slowed(sawtooth(rate, rate / 80, 0), rate / 80, rate, each(50, 75))
}

test "a buzz of any shape from 62.5 Hz up is slowed, at any rate" (seed: u32, speed: Speed) {
  var rng = random.new(seed)
  rate = [8000, 16_000, rng.between(8000, 48_000)][rng.below(3)]
  period = rng.between(rate / 200, 2 * rate / 125)

  // A few straight lines, with a step between each and the next.
  var cycle = List<i16>()
  while cycle.size < period {
    (size, from, to) = (rng.between(1, 2 * period), rng.below(30_000), rng.below(30_000))
    for i in 0..size { cycle.push(i16(from + (to - from) * i / size)) }
  }

  buzz = List.filled_by(rate / 4, i => cycle[i % period] | 1)
  spans = find_transients(buzz, rate)
  ms = scaled_ms(rate)
  expect spans.size == 1 and spans[0].end <= 38 * ms

  out = stretch(buzz, rate, speed)
  expect out[..out.size - 20 * ms].last_items(ms).any(sample => sample != 0)
}

test "a sawtooth that doesn't repeat exactly has no transient after its start" (seed: u32) {
  var rng = random.new(seed)
  rate = rng.between(8000, 48_000)
  (tenths_of_hz, start, noise) = (rng.between(625, 2000), rng.below(rate), rng.below(500))
  buzz = List.filled_by(rate / 4, i => {
    i16((i + start) * tenths_of_hz % (10 * rate) * 2000 / rate + rng.between(-noise, noise))
  })

  spans = find_transients(buzz, rate)
  expect spans.size == 1 and spans[0].end <= 38 * scaled_ms(rate)
}
