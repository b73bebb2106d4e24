// Pitch and length, as a user of the package sees them.

import slowspeech { Speed, stretch, stretched_size }
import ../demo/speech { Speech, Vowel }
import ./helpers/measures { energy, pitch, zeros_at_end }
import ./helpers/sounds { Pieces, render, tone }

test stretched_size {
  0, 50    => 0
  1, 50    => 2
  1000, 75 => 1333
  999, 100 => 999
}

test "a vowel keeps its pitch and its loudness" {
  hz = each(65.0, 110.0, 220.0, 400.0)
  var speech = Speech(16_000)
  speech.vowel(each(Vowel.all), 300, hz, hz)
  out = stretch(speech.samples, 16_000, each(50, 70, 95))
  middle = out[out.size / 2 - 1000..][..2000]
  expect (pitch(middle, 16_000, hz) / hz - 1.0).abs() < 0.01
  expect 90 <= 100 * energy(middle) / energy(speech.samples[1400..3400]) <= 110
}

fn upward_crossings(sound: [i16]) -> List<Int> {
  List.filled_by(sound.size - 1, i => i).filter(i => sound[i] < 0 and sound[i + 1] >= 0)
}

test "every cycle of a tone is as long as it was, up to the last frame" {
  rate = each(8000, 22_050, 44_100)
  hz = each(63.0, 100.0, 347.0)
  out = stretch(tone(rate, hz, rate * 3 / 10), rate, each(50, 80, 97))
  crossings = upward_crossings(out)
  for i in 1..crossings.size - 1 {
    expect (F64(crossings[i] - crossings[i - 1]) - F64(rate) / hz).abs() < 1.5
  }

  expect zeros_at_end(out) < rate / 50
}

test "at full speed the output is the input" (pieces: Pieces) {
  input = render(pieces)
  expect stretch(input, 8000, 100) == input
}

test "the output has the requested length" (pieces: Pieces, speed: Speed) {
  input = render(pieces)
  expect stretch(input, 8000, speed).size == input.size * 100 / speed
}

test "the output of an input of any small size has the requested length" {
  input = tone(8000, 200.0, 500)
  speed = each(50, 67, 99)
  for size in 0..500 {
    expect stretch(input[..size], 8000, speed).size == size * 100 / speed
  }
}

test "a signal that's stuck at full scale stays there" {
  rate = each(8000, 384_000)
  level = each(i16.min_value(), i16.max_value())
  out = stretch(List.filled(rate / 5, level), rate, 50)
  expect out[..out.size - rate / 50].all(sample => sample == level)
}
