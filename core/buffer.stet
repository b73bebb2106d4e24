// Holds the latest part of the input in a fixed amount of memory. Positions count samples from the
// start of the whole input.

import ../model/sound

// Nearly 3,000 years at the highest sample rate. Twice this, times a percentage, fits in an Int.
pub const max_position = 1 << 55

// The samples from `start` up to, but not including, `end`.
pub data Span { start: Size, end: Size } where start <= end

// The part of the input that's at hand, which begins at `start`.
pub type Window {
  pub readonly samples: [i16],
  pub readonly start: Size,
  // All of the input so far, which claims are stated in terms of.
  pub readonly whole: ProofOnly<List<i16>>,
} where start + samples.size <= max_position
  claim @whole.size == @start + @samples.size and @whole[@start..] == @samples

pub fn Window.new(samples: [i16]) -> Window {
  claim result.start == 0 and result.samples.size == samples.size
  claim result.whole == samples

  Window { samples, start: 0, whole: proof_only(samples) }
}

pub fn Window.end(self) -> Size { @start + @samples.size }

pub fn Window.between(self, start: Int, end: Int) -> [i16] {
  require @start <= start <= end <= @end()
  claim result == sound.piece(@whole, start, end - start)

  @samples[start - @start..end - @start]
}

pub type Buffer {
  samples: List<i16>,
  pub readonly start: Size = 0,
  pub readonly end: Size = 0,
  // All that has ever been added.
  pub readonly whole: ProofOnly<List<i16>> = proof_only([]),
} where start <= end <= start + samples.size
  claim @end <= max_position
  claim @whole.size == @end and @whole[@start..] == @samples[..@end - @start]

pub fn Buffer.new(capacity: Size) -> Buffer { Buffer { samples: List.filled(capacity, i16(0)) } }

pub fn Buffer.capacity(self) -> Size { @samples.size }

pub fn Buffer.window(self) -> Window {
  Window { samples: @samples[..@end - @start], start: @start, whole: @whole }
}

// Adds samples at the end. If they don't fit, it first drops those before `keep_from`.
pub fn Buffer.add(edit self, piece: [i16], keep_from: Int) {
  require @start <= keep_from <= @end, @end + piece.size - keep_from <= @capacity()
  claim @capacity() == old @capacity()
  claim @start <= keep_from and @end == old @end + piece.size
  claim @window().between(keep_from, old @end) == (old self).window().between(keep_from, old @end)
  claim @window().between(old @end, @end) == piece
  claim @whole == old @whole + piece
  claim never allocates

  if piece.size > max_position - @end { panic("no stream lasts for thousands of years") }
  if @end + piece.size - @start > @capacity() {
    @samples.copy_items(keep_from - @start, 0, @end - keep_from)
    @start = keep_from
  }

  @samples[@end - @start..][..piece.size].copy_from(piece)
  @end += piece.size
  @whole = proof_only(@whole + piece)
}

test "samples keep their positions when older ones are dropped" {
  var buffer = Buffer(4)
  buffer.add([10, 11, 12], 0)
  buffer.add([13], 2)
  expect buffer.window().between(0, 4) == [10, 11, 12, 13]
  buffer.add([14, 15], 2)
  expect buffer.start == 2 and buffer.window().between(2, 6) == [12, 13, 14, 15]
}
