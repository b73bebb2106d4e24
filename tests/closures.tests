// What becomes of a vowel that a stop follows, however short the closure between them is.

import slowspeech { Speed, find_transients, stretch }
import ../demo/speech { Speech }

// Where a burst is in the output, having checked that it's marked, and heard once.
fn place_of_burst(input: [i16], burst: Int, out: [i16], rate: Int) -> Int {
  expect find_transients(input, rate).any(span => span.start <= burst < span.end)

  sound = input[burst..][..rate / 100]
  places = List.filled_by(out.size, at => at).filter(at => out[at..].starts_with(sound))
  expect places.size == 1
  places[0]
}

// Where the first 2.5 ms of zeros start, and where the last sound ends.
fn first_hole_and_end(sound: [i16], rate: Int) -> (Int, Int) {
  var hole = 0
  while not sound[hole..].first_items(rate / 400).all(sample => sample == 0) { hole += 1 }
  (hole, 1 + (sound.find_last_where(sample => sample != 0) else -1))
}

// A vowel that stops dead, a closure of digital silence, a t and another vowel.
fn ee_t_ee(closure: Int) -> List<i16> {
  var first = Speech(16_000), rest = Speech(16_000)
  first.vowel(:ee, 500, 150.0, 150.0)
  rest.stop(:t)
  rest.vowel(:ee, 200, 150.0, 150.0)
  first.samples[..4800].list() + List.filled(closure, i16(0)) + rest.samples[960..].list()
}

test "a vowel that has stopped doesn't start again before a t" {
  closure = each(160, 224, 288, 320, 400, 480, 960)
  speed: Speed = each(50, 75)
  input = ee_t_ee(closure)
  out = stretch(input, 16_000, speed)
  expect out.size == (8480 + closure) * 100 / speed

  burst = place_of_burst(input, 4800 + closure, out, 16_000)
  (hole, end) = first_hole_and_end(out[..burst], 16_000)
  expect end <= hole + 480
}

test "a closure of 60 ms makes up the time itself" {
  input = ee_t_ee(960)
  out = stretch(input, 16_000, 50)
  burst = place_of_burst(input, 5760, out, 16_000)
  (_, end) = first_hole_and_end(out[..burst], 16_000)
  expect end <= 9600 and burst - end >= 1920
}

test "a vowel that fades out 10 ms before a t keeps its pitch" {
  var speech = Speech(16_000)
  speech.vowel(:ah, 300, 115.0, 115.0)
  speech.stop(:t)
  speech.vowel(:ah, 200, 115.0, 115.0)
  input = speech.samples[..4800].list() + speech.samples[5600..].list()
  out = stretch(input, 16_000, 50)

  vowel = out[..place_of_burst(input, 4960, out, 16_000)]
  pulses = List.filled_by(vowel.size, at => at).filter(at => {
    vowel[at] > 1000 and vowel[max(0, at - 100)..].first_items(200).max() == vowel[at]
  })

  expect pulses.size >= 64
  for i in 1..pulses.size { expect 135 <= pulses[i] - pulses[i - 1] <= 143 }
}
