// What a Stretcher gives out, and when, however its input is cut.

import random
import slowspeech { Speed, Stretcher, output_position, stretch }
import ./helpers/changes { Moves, changes_of }
import ./helpers/chunks { cut, cut_at_changes, push_all, streamed }
import ./helpers/sounds { Piece, Pieces, clicks, phrase, render, tone }

test "the output is the same for any chunks" (pieces: Pieces, sizes: [u8], speed: Speed) {
  input = render(pieces)
  chunks = cut(input, sizes.map(size => Int(size)))
  expect streamed(chunks, 8000, speed, :new_lists) == stretch(input, 8000, speed)
}

test "a phrase is the same in chunks of one sample, or of about a block" {
  input = phrase(8000, 120.0)
  chunks = cut(input, List.filled(input.size, each(1, 15, 16, 17, 255)))
  expect streamed(chunks, 8000, 55, :new_lists) == stretch(input, 8000, 55)
}

// Lengths are in units of about 0.25 ms. A Stretcher's buffer holds 1,984 of them.
type Unit = Int where 2 <= it <= 96

// Bursts, buzzes and pauses that last for over two buffers.
fn long_sound(edit rng: random.Rng, unit: Unit) -> List<i16> {
  var pieces = List<Piece>()
  for _ in 0..100 {
    size = u8(rng.below(256))
    kinds: [Piece; 5] = [:long_silence(size), :silence(size), :noise(size), :click, :square(size)]
    pieces.push(kinds[rng.below(5)])
  }

  render(pieces).first_items(9000).flat_map(sample => List.filled(unit.ceil_div(2), sample))
}

// Any size, or one that's within a sample of nothing, a block, a hop, a batch or the buffer.
fn chunk_size(edit rng: random.Rng, unit: Unit) -> Int {
  units = [0, 8, 40, 192, 1984][rng.below(5)]
  if rng.below(2) == 0 {
    max(0, units * unit + rng.between(-1, 1))
  } else {
    rng.below(units * unit + 9)
  }
}

fn expect_same_in_drawn_chunks(seed: Int, unit: Unit, speed: Speed) {
  var rng = random.new(seed)
  input = long_sound(edit rng, unit)
  var sizes = List<Int>(), total = 0
  while total < input.size {
    size = chunk_size(edit rng, unit)
    sizes.push(size)
    total += size
  }

  var stretcher = Stretcher(4000 * unit, speed), out = List<i16>()
  push_all(edit stretcher, cut(input, sizes), edit out)

  // Even the output that's ready before the end is the same.
  var at_once = Stretcher(4000 * unit, speed), ready = List<i16>()
  at_once.push(input, edit ready)
  expect out == ready

  stretcher.finish(edit out)
  expect out == stretch(input, 4000 * unit, speed)
}

test "chunks of any size make no difference at any rate" (seed: u32, unit: Unit, speed: Speed) {
  expect_same_in_drawn_chunks(seed, unit, speed)
}

test "chunks make no difference at any rate that has vector code of its own" {
  expect_same_in_drawn_chunks(each(1, 2), each(2, 3, 4, 6, 8, 12, 24), each(50, 83))
}

test "chunks make no difference if the speed changes" (
  seed: u32,
  speed: Speed,
  moves: Moves,
  size: u8,
) {
  var rng = random.new(seed)
  (input, changes) = (long_sound(edit rng, 2), changes_of(moves))
  out = streamed(cut_at_changes(input, speed, changes, input.size), 8000, speed)
  expect out.size == output_position(input.size, speed, changes)
  expect streamed(cut_at_changes(input, speed, changes, 1 + Int(size)), 8000, speed) == out
}

test "a phrase is the same in chunks that are within a sample of the buffer's size" {
  input = phrase(16_000, 120.0)
  out = streamed(cut_at_changes(input, 50, [], each(7935, 7936, 7937)), 16_000, 50)
  expect out.size == 48_000 and out == stretch(input, 16_000, 50)
}

test "what the list already held is kept" (pieces: Pieces, held: List<i16>, speed: Speed) {
  input = render(pieces)
  var stretcher = Stretcher(8000, speed), out = held
  for chunk in input.chunks(700) { stretcher.push(chunk, edit out) }
  stretcher.finish(edit out)
  expect out == held + stretch(input, 8000, speed)
}

test "only the last speed that's set before a sample counts" (pieces: Pieces, others: [Speed]) {
  input = render(pieces)
  var stretcher = Stretcher(8000, 90), out = List<i16>()
  for chunk in input.chunks(300) {
    stretcher.set_speed(60)
    stretcher.push(chunk, edit out)
    for speed in others {
      stretcher.set_speed(speed)
      stretcher.push([], edit out)
    }
  }

  stretcher.finish(edit out)
  expect out == stretch(input, 8000, 60)
}

// The most input that's ever waiting, in ms. At full speed, it's what went in and hasn't come out.
fn most_held_back(input: [i16], rate: Int) -> F64 {
  var stretcher = Stretcher(rate, 100), out = List<i16>(), most = 0
  for at in 0..input.size {
    stretcher.push(input[at..=at], edit out)
    most = max(most, at + 1 - out.size)
  }

  1000.0 * F64(most) / F64(rate)
}

test "under 90 ms are held back if there's no transient" {
  rate = each(8000, 48_000)
  expect most_held_back(tone(rate, 100.0, rate / 4).map(sample => sample / 2500), rate) < 90.0
}

test "under 326 ms are held back around the longest transient, wherever it falls in a hop" {
  pause = List.filled(each(800, 816, 832, 848, 864), i16(0))
  expect 298.0 < most_held_back(pause + clicks(7, 232) + pause, 8000) < 326.0
  expect most_held_back(pause + clicks(20, 232), 8000) < 326.0
  expect most_held_back(phrase(8000, 120.0), 8000) < 326.0
}

test "at any speed, a click is heard within 326 ms of going in" (speed: Speed, spacing: u8) {
  period = 200 + 2 * Int(spacing)
  var stretcher = Stretcher(8000, speed), out = List<i16>(), heard = 0
  for at in 0..4000 {
    // Only the first click is this loud, and the rest keep its transient open.
    sample: i16 = if at == 1000 {
      30_000
    } else if at > 1000 and (at - 1000) % period == 0 {
      9000
    } else {
      0
    }

    stretcher.push([sample], edit out)
    heard += out.count(value => value == 30_000)
    out.clear()
    if at >= 1000 + 326 * 8 { expect heard == 1 }
  }
}
