// What becomes of a vowel that a stop follows, however short the closure between them is.

import random
import slowspeech { Speed, find_transients, stretch }
import ../demo/speech { Speech, Vowel }
import ./helpers/measures { covers, place_of, scaled_ms, zeros_at_end }
import ./helpers/sounds { buzz }

// Where a burst is in the output, having checked that it's marked, and heard once.
fn place_of_burst(input: [i16], burst: Int, out: [i16], rate: Int) -> Int {
  expect covers(find_transients(input, rate), burst, burst + 1)
  place_of(input[burst..][..rate / 100], out)
}

// Where the first 2.5 ms of zeros start.
fn first_hole(sound: [i16], rate: Int) -> Int {
  var hole = 0
  while not sound[hole..].first_items(rate / 400).all(sample => sample == 0) { hole += 1 }
  hole
}

// A vowel that stops dead, a closure of digital silence, a t and another vowel.
fn ee_t_ee(closure: Int) -> List<i16> {
  var first = Speech(16_000), rest = Speech(16_000)
  first.vowel(:ee, 500, 150.0, 150.0)
  rest.stop(:t)
  rest.vowel(:ee, 200, 150.0, 150.0)
  first.samples[..4800].list() + List.filled(closure, i16(0)) + rest.samples[960..].list()
}

test "a vowel that has stopped doesn't start again before a t" {
  closure = each(160, 224, 288, 320, 400, 480, 960)
  speed: Speed = each(50, 75)
  input = ee_t_ee(closure)
  out = stretch(input, 16_000, speed)
  expect out.size == (8480 + closure) * 100 / speed

  burst = place_of_burst(input, 4800 + closure, out, 16_000)
  expect burst - zeros_at_end(out[..burst]) <= first_hole(out[..burst], 16_000) + 480
}

test "a closure of 60 ms makes up the time itself" {
  input = ee_t_ee(960)
  out = stretch(input, 16_000, 50)
  burst = place_of_burst(input, 5760, out, 16_000)
  silence = zeros_at_end(out[..burst])
  expect burst - silence <= 9600 and silence >= 1920
}

test "a buzz makes up a click's time before a short closure, and a long closure does so itself" {
  (closure, place, silence) = each((320, 9152, 320), (960, 10_368, 2688))
  input = buzz(4096) + List.filled(closure, i16(0)) + [32_000] + List.filled(3999, i16(0))
  out = stretch(input, 16_000, 50)
  expect out.count(sample => sample == 32_000) == 1 and out[place] == 32_000
  expect zeros_at_end(out[..place]) == silence
}

test "a vowel that fades out 10 ms before a t keeps its pitch" {
  var speech = Speech(16_000)
  speech.vowel(:ah, 300, 115.0, 115.0)
  speech.stop(:t)
  speech.vowel(:ah, 200, 115.0, 115.0)
  input = speech.samples[..4800].list() + speech.samples[5600..].list()
  out = stretch(input, 16_000, 50)

  vowel = out[..place_of_burst(input, 4960, out, 16_000)]
  pulses = List.filled_by(vowel.size, at => at).filter(at => {
    vowel[at] > 1000 and vowel[max(0, at - 100)..].first_items(200).max() == vowel[at]
  })

  expect pulses.size >= 64
  for i in 1..pulses.size { expect 135 <= pulses[i] - pulses[i - 1] <= 143 }
}

// A vowel whose periods are all alike until it fades. None of its samples is zero.
fn steady_vowel(vowel: Vowel, rate: Int, period: Int, size: Int, fade: Int) -> List<i16> {
  var speech = Speech(rate)
  hz = F64(rate) / F64(period)
  speech.vowel(vowel, 150, hz, hz)
  cycle = speech.samples[rate / 10..]
  List.filled_by(size, i => i16(Int(cycle[i % period]) * min(fade, size - i) / fade) | 1)
}

// The vowel is heard in one piece, and has the sign that it had a period earlier wherever it's
// loud. Only its last `echo` samples may differ.
fn expect_one_vowel(sound: [i16], rate: Int, period: Int, echo: Int) {
  end = sound.size - zeros_at_end(sound)
  expect end <= first_hole(sound, rate) + echo

  // The search may settle for a match that's a sample or so from the best, so this allows 0.25 ms.
  slack = rate / 4000
  for at in period + slack..end - echo {
    if sound[at].abs() <= 2000 { continue }
    expect sound[at - period - slack..=at - period + slack].any(earlier => {
      earlier.sign() == sound[at].sign()
    })
  }
}

test "any steady vowel is heard in one piece at its own pitch, before any closure" (seed: u32) {
  var rng = random.new(seed)
  rate = [8000, 16_000, rng.between(8000, 48_000)][rng.below(3)]
  (ms, speed) = (rate / 1000, [50, rng.between(50, 100)][rng.below(2)])
  period = rng.between(rate / 400, 2 * rate / 125)
  fade = [1, rng.between(1, 50 * ms)][rng.below(2)]
  size = rng.between(150 * ms, 200 * ms)
  vowel = steady_vowel(Vowel.all[rng.below(3)], rate, period, size, fade)
  closure = rng.below([30, 100][rng.below(2)] * ms)

  var stop = Speech(rate)
  stop.stop(:t)
  stop.pause(rng.below(80))
  input = vowel + List.filled(closure, i16(0)) + stop.samples[60 * rate / 1000..].list()

  // The rule is for a marked burst, and README.md says that one so near a vowel may be missed.
  spans = find_transients(input, rate)
  if closure < 22 * ms and not covers(spans, size + closure, size + closure + 1) { return }

  out = stretch(input, rate, speed)
  burst = place_of_burst(input, size + closure, out, rate)
  expect_one_vowel(out[..burst], rate, period, if closure < 30 * ms { 0 } else { 30 * ms })

  // A long closure is slowed too, unless the vowel's sudden end has joined the stop's transient.
  is_joined = spans.any(span => span.start < size + 1 < span.end)
  if closure >= 60 * scaled_ms(rate) and not is_joined {
    expect zeros_at_end(out[..burst]) >= closure * 100 / speed - 30 * ms
  }
}

test "a short closure is found in a quiet recording, and on top of a DC offset" {
  (divisor, offset): (i16, i16) = each((100, 0), (1, 8000))
  input = ee_t_ee(320).map(sample => sample / divisor + offset)
  out = stretch(input, 16_000, 50)
  burst = place_of_burst(input, 5120, out, 16_000)
  expect out[burst - 800..burst] == input[4320..5120]
}

test "a vowel is heard in one piece if it ends just before the clip does" {
  period = each(36, 53, 70, 115)
  vowel = steady_vowel(each(Vowel.all), 8000, period, 1600, each(1, 200))
  out = stretch(vowel + List.filled(each(80, 160, 200), i16(0)), 8000, 50)
  expect_one_vowel(out, 8000, period, 0)
}
