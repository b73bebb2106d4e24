// What becomes of transients in the output.

import random
import slowspeech { Speed, find_transients, stretch }
import ../demo/speech { Speech, Stop }
import ./helpers/measures { energy, place_of, undo_fade, zeros_at_end }
import ./helpers/sounds { Pieces, buzz, clicks, phrase, render }

// Returns where each transient starts in the output, having checked that it's there once, in order.
fn places_of_transients(input: [i16], rate: Int, speed: Speed) -> List<Int> {
  out = stretch(input, rate, speed)
  var starts = List<Int>(), last_end = 0
  for span in find_transients(input, rate) {
    place = place_of(input[span.start..span.end], out)
    expect place >= last_end
    last_end = place + span.end - span.start
    starts.push(place)
  }

  starts
}

test "each transient of a phrase is there once, in order, and ends on time" {
  rate = each(8000, 22_050)
  speed = each(50, 66, 90)
  input = phrase(rate, each(85.0, 210.0))
  starts = places_of_transients(input, rate, speed)
  expect starts.size >= 4
  for i, span in find_transients(input, rate) {
    early = span.end * 100 / speed - (starts[i] + span.end - span.start)
    expect 0 <= early <= rate / 50
  }
}

test "each transient of any input is there once, in order" (pieces: Pieces, speed: Speed) {
  // Noise in the lowest bits makes each part of the input different from every other.
  var input = render(pieces), rng = random.new(2)
  for edit sample in input { sample ^= i16(rng.below(4)) }
  _ = places_of_transients(input, 8000, speed)
}

fn without_silence(sound: [i16]) -> List<i16> { sound.filter(sample => sample != 0) }

test "clicks are heard once each, with no echo however faint" {
  input = clicks(12, each(520, 536, 800, 2000))
  expect without_silence(stretch(input, 8000, each(50, 51, 75, 99))) == without_silence(input)
}

type Spacings = List<u8> where it.size <= 40

test "each click of any run is heard once, however long and uneven the run is" (
  spacings: Spacings,
  speed: Speed,
) {
  // They're 24 to 88 ms apart. Any closer, and they'd be the pulses of a voice.
  var input = List.filled(800, i16(0))
  for i, spacing in spacings {
    input.push(i16(20_000 + i))
    input.grow_by(191 + 2 * Int(spacing), 0)
  }

  expect without_silence(stretch(input, 8000, speed)) == without_silence(input)
}

test "a click is heard once anywhere in a clip, from its first sample to its last" {
  speed = each(50, 80)
  size = each(100, 420, 900)
  for at in 0..size {
    var input = List.filled(size, i16(0))
    input[at] = 30_000

    // The last 4 samples aren't a whole block, so a click there isn't a transient, and it's faded.
    heard = if at < size - 4 { 30_000 } else { 30_000 * (size - 1 - at) / 32 }
    expect without_silence(stretch(input, 8000, speed)) == without_silence([i16(heard)])
  }
}

test "a stop doesn't stutter: at half speed it has the energy of one burst" {
  var speech = Speech(16_000)
  speech.stop(each(Stop.all))
  speech.pause(100)
  expect 100 * energy(stretch(speech.samples, 16_000, 50)) / energy(speech.samples) == 100
}

test "a t that follows a creaky vowel doesn't stutter" {
  var vowel = Speech(16_000), stop = Speech(16_000)
  vowel.pause(300)
  vowel.vowel(:ah, 200, 30.0, 30.0)
  stop.stop(:t)
  stop.pause(300)

  // The vowel is too faint to count towards the energy, and the closure is cut to 40 ms.
  input = vowel.samples.map(sample => sample / 100) + stop.samples[320..].list()
  expect 100 * energy(stretch(input, 16_000, 50)) / energy(input) == 100
}

test "README.md's loud p, just after a vowel that stops dead, isn't marked and stutters" {
  var vowel = Speech(16_000), stop = Speech(16_000)
  vowel.vowel(:ah, 500, 120.0, 120.0)
  stop.stop(:p)
  (closure, times) = each((160, 2), (240, 2), (288, 3))
  var input = copy vowel.samples[..7200]
  input.grow_by(closure, 0)
  input.extend(stop.samples[960..])
  input.grow_by(4000, 0)

  expect find_transients(input, 16_000).all(span => span.end < 7200)
  expect stretch(input, 16_000, 50).count(sample => sample.abs() > 19_000) == times
}

test "four clicks that are 60 ms apart don't become five" {
  pause = List.filled(800, i16(0))
  input = pause + clicks(4, 480) + pause
  expect without_silence(stretch(input, 8000, 50)) == without_silence(input)
}

// No input sample is zero, so any zeros at the end of the output were added, unless they faded.
fn added_silence(input: [i16], speed: Speed) -> Int {
  require not input.has(0)

  var out = stretch(input, 8000, speed)
  if speed < 100 { undo_fade(input, edit out) }
  zeros_at_end(out)
}

test "the sound around transients makes up their time, and not silence at the end" {
  // A phrase that's cut off at both ends, a train of clicks with hardly a gap, and trains whose
  // only gap is at the end.
  input = match each(0..3) {
    0 => phrase(8000, 120.0)[480..each(4000, 5000, 7800)].list()
    1 => clicks(30, 520)
    else => clicks(29, each(240, 400)) + clicks(1, 520)
  }

  audible = input.map(sample => if sample == 0 { 1 } else { sample })
  expect added_silence(audible, each(50, 70)) <= 128
}

test "one gap makes up the time, except for a long run at the end" (pieces: Pieces, speed: Speed) {
  // 52 ms of quiet holds the first hop, a gap, and the lead of a transient that comes at once.
  input = (List.filled(416, i16(0)) + render(pieces)).map(sample => sample | 1)

  // If the input ends in transients with no gaps between them, only the first is on time.
  spans = find_transients(input, 8000)
  var first = spans.size - 1, on_time = input.size
  if spans.last() is some(last) and last.end + 336 > input.size {
    while first > 0 and spans[first].start < spans[first - 1].end + 288 {
      first -= 1
      on_time = spans[first].end
    }
  }

  owed = input.size * 100 / speed - input.size - (on_time * 100 / speed - on_time)
  expect added_silence(input, speed) <= 128 + owed
}

test "a long run of clicks isn't slowed, and the buzz after it is held at its own pitch" {
  input = ([i16(20_000)] + List.filled(799, i16(0))).repeat(20) + buzz(8000)
  expect find_transients(input, 16_000).map(span => span.start)
    == [0, 3136, 6336, 9536, 12_736, 15_936]

  out = stretch(input, 16_000, 50)
  expect out.size == 48_000 and out[..16_000] == input[..16_000]

  peaks = List.filled_by(out.size, at => at).filter(at => out[at] == 12_700)
  expect peaks.size >= 248
  for i in 1..peaks.size { expect peaks[i] - peaks[i - 1] == 128 }
}

test "a clip that's all transient is played as it is, and then silence makes up the time" {
  input = each(clicks(2, 200), clicks(30, 240), clicks(30, 400))
  expect stretch(input, 8000, 50) == input + List.filled(input.size, i16(0))
}

test "a tightly trimmed syllable is only padded, but one cut as README.md advises is slowed" {
  (start, size) = each((5280, 1920), (14_880, 2240))
  rest = phrase(16_000, 120.0)[start..].list()
  expect stretch(rest[..size], 16_000, 50)[size..] == List.filled(size, i16(0))

  transient_end = find_transients(rest[..288 * 16], 16_000)[0].end
  out = stretch(rest[..each(288 * 16, transient_end + 42 * 16)], 16_000, 50)
  expect out[..out.size - 256].last_items(16).any(sample => sample != 0)
}

test "a clip can be over 275 ms long, and still not be slowed" {
  input =
    (List.filled(336, i16(0)) + clicks(5, 344) + List.filled(151, i16(0))).map(sample => sample | 1)
  expect input.size == 276 * 8 - 1 and added_silence(input, 50) > 128
}
