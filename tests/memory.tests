// How much the package asks of the heap.

import sim
import slowspeech { Stretcher, stretch, stretched_size }
import ./helpers/changes { by_turns }
import ./helpers/chunks { cut_at_changes, push_all }
import ./helpers/sounds { phrase, tone }

test "apart from its output, stretch needs under 100 KB" {
  // The longest inputs at 8 kHz fill several sections, and the highest rate has the longest window.
  (rate, seconds) = each((8000, 0), (8000, 1), (8000, 40), (8000, 120), (384_000, 11))
  input = tone(rate, 100.0, rate).repeat(seconds)
  bytes = sim.bytes_allocated(() => { _ = stretch(input, rate, 50) })
  expect bytes - 2 * stretched_size(input.size, 50) < 100_000
}

test "a Stretcher allocates 52 KB at 48 kHz" {
  expect sim.bytes_allocated(() => { _ = Stretcher(48_000, 50) }) <= 52_000
}

test "pushing allocates nothing, if there's room for the output" {
  input = phrase(8000, 120.0).repeat(3)
  var stretcher = Stretcher(8000, 50), out = List<i16>()
  out.reserve(2 * input.size)
  size = each(1, 1000, input.size)
  expect sim.bytes_allocated(() => {
    for chunk in input.chunks(size) { stretcher.push(chunk, edit out) }
  }) == 0
}

test "pushing allocates nothing, even if the speed changes at every sample" {
  input = phrase(16_000, 120.0).repeat(5).first_items(114_000)
  chunks = cut_at_changes(input, 75, by_turns([75, 76], input.size), 1)
  var stretcher = Stretcher(16_000, 75), out = List<i16>()
  out.reserve(2 * input.size)
  expect sim.bytes_allocated(() => push_all(edit stretcher, chunks, edit out)) == 0
}
