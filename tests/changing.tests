// What a change of speed does to the sound.

import random
import slowspeech { Speed, find_transients, output_position, stretch, stretch_with_changes }
import ../demo/speech { Speech, Vowel }
import ./helpers/changes { Moves, by_turns, changes_at, changes_of, each_speed }
import ./helpers/chunks { cut_at_changes, streamed }
import ./helpers/measures { pitch, scaled_ms, undo_fade }
import ./helpers/sounds { Pieces, clicks, phrase, render, tone }

fn speech(size: Int) -> List<i16> { phrase(16_000, 120.0).repeat(5).first_items(size) }

test "a recording is as long as its passages ask for, and the same from a stream" {
  (input, changes) = (speech(36_000), changes_at([(16_000, 50), (24_000, 75)]))
  out = stretch_with_changes(input, 16_000, 100, changes)
  expect out.size == 48_000 and out[..11_200] == input[..11_200]
  expect streamed(cut_at_changes(input, 100, changes, each(1, 500, 36_000)), 16_000, 100) == out
}

test "changes that are replaced, or past the end, do nothing" {
  input = speech(8000)
  changes = changes_at([(0, 100), (4000, 60), (4000, 50), (each(8000, 9000), 90)])
  out = stretch_with_changes(input, 16_000, 75, changes)
  expect out.size == 12_000
  expect out == stretch_with_changes(input, 16_000, 100, changes_at([(4000, 50)]))
}

test "changes to the speed that's in force do nothing" (
  pieces: Pieces,
  speed: Speed,
  moves: Moves,
) {
  input = render(pieces)
  changes = changes_at(changes_of(moves).map(change => (change.position, Int(speed))))
  expect stretch_with_changes(input, 8000, speed, changes) == stretch(input, 8000, speed)
}

test "the speed can change at every sample" {
  (input, changes) = (speech(114_000), by_turns([75, 76], 114_000))
  out = stretch_with_changes(input, 16_000, 75, changes)
  expect out.size == 151_000 == output_position(114_000, 75, changes)
  expect streamed(cut_at_changes(input, 75, changes, 1), 16_000, 75) == out
}

test "a transient with a change inside it is heard once, and ends on time" {
  var input = List.filled(16_000, i16(0))
  input[8000] = 20_000
  expect find_transients(input, 16_000).map(span => (span.start, span.end)) == [(7936, 8352)]

  changes = changes_at([(8100, 50)])
  out = stretch_with_changes(input, 16_000, 100, changes)
  expect out.size == 23_900 and output_position(8352, 100, changes) == 8604
  expect out.filter(sample => sample != 0) == [20_000] and out[8000..=8252].has(20_000)
}

test "a vowel carries on through a change, at its own pitch" {
  var vowel = Speech(16_000)
  vowel.vowel(each(Vowel.all), 1125, 120.0, 120.0)
  input = vowel.samples.map(sample => sample | 1)
  out = stretch_with_changes(input, 16_000, 50, changes_at([(9000, 75)]))
  expect out.size == 30_000
  for middle in [9000, 18_000, 24_000] {
    expect (pitch(out[middle - 1000..][..2000], 16_000, 120.0) / 120.0 - 1.0).abs() < 0.01
  }

  // A blend may pass through zero, but it doesn't stay there.
  for at in 0..30_000 - 256 { expect out[at] != 0 or out[at + 1] != 0 }
  expect find_transients(out[..30_000 - 256], 16_000).all(span => span.end <= 1100)
}

test "a tone has no click or hole wherever the speed changes" (speed: Speed, moves: Moves) {
  (input, changes) = (tone(8000, 130.0, 4000), changes_of(moves))
  var out = stretch_with_changes(input, 8000, speed, changes)
  if each_speed(4000, speed, changes)[3999] < 100 { undo_fade(input, edit out) }

  // The tone's steepest step is 2,042, and its peak is 20,000.
  sound = out[..out.size - 128]
  for at in 1..sound.size { expect (Int(sound[at]) - sound[at - 1]).abs() <= 2060 }
  for at in 0..sound.size - 62 by 31 { expect sound[at..][..62].any(sample => sample > 19_500) }
}

// The range of input that is within 326 ms of a slow passage, or of a long run of rises that comes
// that near to it.
fn unsettled(input: [i16], rate: Int, start: Int, end: Int) -> (Int, Int) {
  ms = scaled_ms(rate)
  var runs = List<(Int, Int)>()
  for span in find_transients(input, rate) {
    if edit runs.last() is some(run) and span.start < run.1 + 36 * ms {
      run.1 = span.end
    } else {
      runs.push((span.start, span.end))
    }
  }

  var from = start, to = end
  for run in runs {
    if run.1 - run.0 > 200 * ms and run.0 < end + 326 * ms and run.1 > start - 326 * ms {
      (from, to) = (min(from, run.0), max(to, run.1))
    }
  }

  (max(0, from - 326 * ms), min(input.size, to + 326 * ms))
}

test "what's left at speed 100 comes out sample for sample" (seed: u32, speed: Speed) {
  var rng = random.new(seed), input = List<i16>()
  rate = [8000, rng.between(8000, 24_000)][rng.below(2)]
  ms = scaled_ms(rate)
  while input.size < 1500 * ms {
    input.extend(match rng.below(3) {
      0 => tone(rate, F64(rng.between(63, 300)), rng.below(250 * ms))
      1 => clicks(rng.below(9), ms * rng.between(25, 80))
      else => List.filled(rng.below(75 * ms), i16(0))
    })
  }

  // Noise in the lowest bits makes each part of the input different from every other.
  for edit sample in input { sample ^= i16(rng.below(4)) }
  start = rng.below(3) * rng.below(375 * ms)
  end = start + rng.below(250 * ms)
  changes = changes_at([(start, speed), (end, 100)])
  out = stretch_with_changes(input, rate, 100, changes)

  (from, to) = unsettled(input, rate, start, end)
  expect out.starts_with(input[..from])

  // Up to 16 ms that are still owed come as silence at the end.
  expect List
    .filled_by(16 * ms + 1, i => out.size - i)
    .any(last => { out[..last].ends_with(input[to..]) })
}

// Sound changes soonest when time is still owed from an earlier passage, and the next one starts at
// the end of the longest transient. That may have a run-up too, and the clip may end just after it.
test "speed 100 between two slow passages comes out sample for sample, even at odd rates" {
  rate = each(8000, 8001, 9000, 22_050)
  ms = scaled_ms(rate)
  spacing = 87 * ms / 2  // About 65 ms at 8,001 Hz, and 58 ms at 9,000 Hz.
  first_click = 1000 * ms
  last_click = first_click + 4 * spacing

  var rng = random.new(1), input = tone(rate, 70.0, last_click + each(62, 400) * ms)
  for edit sample in input { sample = sample / 10 + i16(rng.below(4)) }
  if each(false, true) { input[first_click - 20 * ms..first_click].fill(0) }
  for at in first_click..=last_click by spacing { input[at] += 20_000 }
  expect find_transients(input, rate).count(span => span.start > 0) == 1

  (end, start) = (116 * ms, last_click + each(-2, 0, 20, 58) * ms)
  changes = changes_at([(100 * ms, 50), (end, 100), (start, 50)])
  out = stretch_with_changes(input, rate, 100, changes)

  (from, to) = (end + 326 * ms, start - 326 * ms)
  expect List
    .filled_by(16 * ms + 1, i => from + i)
    .any(at => out[at..].starts_with(input[from..to]))
}
