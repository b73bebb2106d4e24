// What is and isn't a transient.

import math { tau }
import slowspeech { Span, find_transients }
import ../demo/speech { Speech, Stop, Vowel }
import ./helpers/measures { covers }
import ./helpers/sounds { Pieces, clicks, phrase, render, tone }

test "each stop of a phrase is marked, even in a quiet recording" {
  rate = each(8000, 16_000, 44_100)
  divisor: i16 = each(1, 100)
  spans = find_transients(phrase(rate, each(90.0, 220.0)).map(sample => sample / divisor), rate)
  for ms in [60, 370, 620, 970] {
    expect covers(spans, ms * rate / 1000, (ms + 18) * rate / 1000)
  }
}

test "a burst is marked wherever it falls in a block" {
  var speech = Speech(8000)
  speech.stop(each(Stop.all))
  speech.pause(60)
  for cut in 0..16 {
    expect covers(find_transients(speech.samples[cut..], 8000), 480 - cut, 600)
  }
}

test "a click is marked on top of a louder hum" {
  var sound = tone(8000, 100.0, 4000)
  sound[2005] += 10_000
  expect covers(find_transients(sound, 8000), 2005, 2006)
}

test "a click is marked on top of a buzz, wherever its steps fall" {
  start = each(0..100)
  var sound = List.filled_by(4000, i => i16((i + start) % 100 * 100))
  sound[2005] += 20_000
  spans = find_transients(sound, 8000)
  expect spans.size == 2 and covers(spans, 2005, 2006)
}

test "a faint burst on top of a DC offset is marked at 48 kHz, but not at 384 kHz" {
  (rate, marked): (Int, List<(Size, Size)>) =
    each((48_000, [(0, 1152), (11_808, 13_152)]), (384_000, [(0, 9216)]))
  var sound = List.filled(rate / 2, i16(5000))
  for i in 0..rate / 100 {
    level = 300.0 * (tau * 1000.0 * F64(i) / F64(rate)).sin()
    sound[rate / 4 + i] += i16(level.to_int() else panic("a sine is finite"))
  }

  expect find_transients(sound, rate).map(span => (span.start, span.end)) == marked
}

test "a steady vowel has no transient after its start" {
  var speech = Speech(16_000)
  hz = each(55.0, 83.0, 120.0, 300.0)
  speech.vowel(each(Vowel.all), 400, hz, hz * 1.2)
  expect find_transients(speech.samples, 16_000).all(span => span.end <= 1100)
}

test "steady noise has no transient after its start" {
  noise = render(List.filled(40, :noise(250)))
  expect find_transients(noise, 8000) == [Span { start: 0, end: 192 }]
}

test "silence and the noise of a room have no transient" {
  var speech = Speech(8000)
  speech.pause(1000)
  expect find_transients(speech.samples, 8000).is_empty()
  expect find_transients([i16(0); 4000], 8000).is_empty()
  expect find_transients([], 8000).is_empty()
}

test "clicks are separate transients if there's a gap between them, and otherwise join" {
  expect find_transients(clicks(10, 520), 8000).size == 10
  expect find_transients(clicks(4, 400), 8000) == [Span { start: 0, end: 1376 }]
}

test "a train of clicks is cut into transients that leave no click out" {
  spans = find_transients(clicks(12, 400), 8000)
  expect spans.map(span => (span.start, span.end)) == [(0, 1376), (1568, 2976), (3168, 4576)]
}

test "transients are in order, at most 200 ms long, and apart unless too long to join" (
  pieces: Pieces,
) {
  input = render(pieces)
  spans = find_transients(input, 8000)
  expect spans.all(span => span.start < span.end <= min(span.start + 1600, input.size))
  for i in 1..spans.size {
    (earlier, later) = (spans[i - 1], spans[i])
    expect earlier.end <= later.start

    // They're 36 ms apart, or the later one's first 26 ms wouldn't fit in the earlier one.
    expect later.start - earlier.end >= 288 or later.start + 208 - earlier.start > 1600
  }
}

test "the loudest blocks don't wrap" {
  var sound = List.filled(20_000, i16(0))
  for i in 0..7680 {
    sound.push(if i % 2 == 0 { 32_767 } else { -32_768 })
  }

  expect covers(find_transients(sound, 384_000), 20_000, 27_000)
}
