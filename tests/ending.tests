// How a slowed clip ends.

import slowspeech { Span, Stretcher, find_transients, stretch, stretch_with_changes }
import ./helpers/changes { changes_at }
import ./helpers/sounds { phrase }

fn steady(size: Int, level: i16) -> List<i16> { List.filled(size, level) }

// The samples `top`, `top - 100` and so on, down to 0.
fn ramp(top: Int) -> List<i16> { List.filled_by(top / 100 + 1, i => i16(top - 100 * i)) }

fn at_half_speed() -> List<i16> { steady(31_840, 6400) + ramp(6300) + steady(96, 0) }

test "the last 4 ms fade out, just before the added silence" {
  expect stretch(steady(16_000, 6400), 16_000, 50) == at_half_speed()
}

test "the fade rounds toward zero" {
  out = stretch(steady(16_000, -1000), 16_000, 75)
  expect out.size == 21_333 and out[..21_269] == steady(21_269, -1000)
  expect out[21_269..21_272] == [-984, -968, -953] and out[21_329..] == [-46, -31, -15, 0]
}

test "the loudest sound doesn't wrap as it fades" {
  out = stretch(steady(16_000, -32_768), 16_000, 75)
  expect out[21_268..21_270] == [-32_768, -32_256] and out[21_330..] == [-1024, -512, 0]
}

test "a stream only fades when it's ended, whatever speed is set after its last sample" {
  var stretcher = Stretcher(16_000, 50), out = List<i16>()
  for chunk in steady(16_000, 6400).chunks(each(1, 500)) { stretcher.push(chunk, edit out) }
  expect out.all(sample => sample == 6400)
  if each(false, true) { stretcher.set_speed(100) }

  // The fade needs nothing that has been given out already.
  var rest = List<i16>()
  stretcher.finish(edit rest)
  expect out + rest == at_half_speed()
}

test "the fade is 192 samples long at 44.1 and 48 kHz" {
  (rate, start) = each((48_000, 95_520), (44_100, 87_876))
  expect stretch(steady(rate, 19_200), rate, 50)
    == steady(start, 19_200) + ramp(19_100) + steady(2 * rate - start - 192, 0)
}

test "one slow sample at the end is enough for the whole fade" {
  out = stretch_with_changes(steady(16_000, 6400), 16_000, 100, changes_at([(15_999, 50)]))
  expect out == steady(15_936, 6400) + ramp(6300) + steady(1, 0)
}

test "a change after the last sample doesn't count" {
  input = steady(16_000, 6400)
  expect stretch_with_changes(input, 16_000, 100, changes_at([(16_000, 50)])) == input
  expect stretch_with_changes(input, 16_000, 50, changes_at([(16_000, 100)])) == at_half_speed()
}

test "a clip that ends at speed 100 doesn't fade" {
  out = stretch_with_changes(steady(16_000, 6400), 16_000, 50, changes_at([(8000, 100)]))
  expect out == steady(23_968, 6400) + steady(32, 0)
}

test "a clip of under 4 ms gets the end of the fade" {
  expect stretch(steady(10, 6400), 16_000, 50) == ramp(900) + steady(10, 0)
  expect stretch(steady(0, 6400), 16_000, 50).is_empty()
}

test "a clip that's cut inside a transient doesn't fade, however short it is" {
  input = steady(each(32, 63, 384), 6400)
  expect find_transients(input, 16_000) == [Span { start: 0, end: input.size }]
  expect stretch(input, 16_000, 50) == input + steady(input.size, 0)
}

test "a clip that's cut just after a transient fades what follows it" {
  after = each(1..=64)
  input = steady(4000, 0) + steady(384 + after, 6400)
  expect find_transients(input, 16_000) == [Span { start: 3936, end: 4384 }]

  out = stretch(input, 16_000, 50)
  start = out.find(6400) else panic("the transient is heard")
  sound = steady(384, 6400) + ramp(100 * (after - 1))
  expect out[start..] == sound + steady(out.size - start - sound.size, 0)
}

test "a click at the very end is faded away, unless it completes a block" {
  in_part_of_a_block = steady(16_009, 0) + [20_000]
  expect find_transients(in_part_of_a_block, 16_000).is_empty()
  expect stretch(in_part_of_a_block, 16_000, 50) == steady(32_020, 0)

  in_a_whole_block = steady(16_031, 0) + [20_000]
  expect find_transients(in_a_whole_block, 16_000) == [Span { start: 15_936, end: 16_032 }]
  expect stretch(in_a_whole_block, 16_000, 50) == steady(32_031, 0) + [20_000] + steady(32, 0)
}

test "it's a clip's own transients that keep it from fading, and not its recording's" {
  recording = phrase(16_000, 120.0)
  expect find_transients(recording, 16_000).has(Span { start: 12_512, end: 13_056 })

  clip = recording[9541..13_169]
  expect find_transients(clip, 16_000)
    == [Span { start: 288, end: 1376 }, Span { start: 2944, end: 3628 }]

  out = stretch(clip, 16_000, 50)
  expect out.size == 7256 and out.ends_with([i16(4373)] + steady(188, 0))
}
