// Sounds that the other tests share.

import math { tau }
import random
import ../../demo/speech { Speech }

pub fn phrase(rate: Int, pitch_hz: F64) -> List<i16> {
  var speech = Speech(rate)
  speech.phrase(pitch_hz)
  speech.samples
}

pub fn tone(rate: Int, hz: F64, size: Int) -> List<i16> {
  List.filled_by(size, i => {
    i16((20_000.0 * (tau * hz * F64(i) / F64(rate)).sin()).to_int() else panic("a sine is finite"))
  })
}

// A sawtooth that's 125 Hz at 16 kHz, and peaks at 12,700.
pub fn buzz(size: Int) -> List<i16> { List.filled_by(size, i => i16(i % 128 * 100)) }

// Full-scale clicks at 8 kHz, each 1 ms long and different from the others.
pub fn clicks(count: Int, spacing: Int) -> List<i16> {
  var pieces = List<Piece>()
  for _ in 0..count {
    pieces.push(:click)
    for _ in 0..spacing / 8 - 1 { pieces.push(:silence(8)) }
  }

  render(pieces)
}

// A short stretch of sound at 8 kHz. A list of them makes input that no voice would.
pub type Piece = silence(u8) | long_silence(u8) | noise(u8) | click | square(u8) | level(i16, u8)
pub type Pieces = List<Piece> where it.size <= 40

pub fn render(pieces: [Piece]) -> List<i16> {
  var out = List<i16>(), rng = random.new(1)
  for piece in pieces {
    match piece {
      :silence(size) => out.grow_by(size, 0)
      :long_silence(size) => out.grow_by(200 + 2 * Int(size), 0)
      :noise(size) => for _ in 0..size { out.push(i16.wrap(rng.next())) }
      :click => for _ in 0..8 { out.push(i16.wrap(rng.next())) }
      :square(half) => for i in 0..300 {
        out.push(if i / (Int(half) + 1) % 2 == 0 { 32_767 } else { -32_768 })
      }
      :level(value, size) => out.grow_by(size, value)
    }
  }

  out
}
