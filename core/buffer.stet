// Holds the latest part of the input in a fixed amount of memory. Positions count samples from the
// start of the whole input.

// Nearly 3,000 years at the highest sample rate. Twice this, times a percentage, fits in an Int.
pub const max_position = 1 << 55

// The samples from `start` up to, but not including, `end`.
pub data Span { start: Size, end: Size } where start <= end

pub type Buffer { samples: List<i16>, pub readonly start: Size = 0, pub readonly end: Size = 0 }
  where start <= end <= start + samples.size
  claim @end <= max_position

pub fn Buffer.new(capacity: Size) -> Buffer { Buffer { samples: List.filled(capacity, i16(0)) } }

pub fn Buffer.capacity(self) -> Size { @samples.size }

pub fn Buffer.between(self, start: Int, end: Int) -> [i16] {
  require @start <= start <= end <= @end

  @samples[start - @start..end - @start]
}

// Adds samples at the end. If they don't fit, it first drops those before `keep_from`.
pub fn Buffer.add(edit self, piece: [i16], keep_from: Int) {
  require @start <= keep_from <= @end, @end + piece.size - keep_from <= @capacity()
  claim @capacity() == old @capacity()
  claim @start <= keep_from and @end == old @end + piece.size
  claim @between(keep_from, old @end) == (old self).between(keep_from, old @end)
  claim @between(old @end, @end) == piece

  if piece.size > max_position - @end { panic("no stream lasts for thousands of years") }
  if @end + piece.size - @start > @capacity() {
    @samples.copy_items(keep_from - @start, 0, @end - keep_from)
    @start = keep_from
  }

  @samples[@end - @start..][..piece.size].copy_from(piece)
  @end += piece.size
}

test "samples keep their positions when older ones are dropped" {
  var buffer = Buffer(4)
  buffer.add([10, 11, 12], 0)
  buffer.add([13], 2)
  expect buffer.between(0, 4) == [10, 11, 12, 13]
  buffer.add([14, 15], 2)
  expect buffer.start == 2 and buffer.between(2, 6) == [12, 13, 14, 15]
}
