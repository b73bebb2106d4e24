// Exact sums of products of samples, in 32-bit vector lanes.
//
// A processor can multiply a row of samples by another, and add each pair of products to a lane, in
// one instruction. But two products of samples may already fill a lane. So one factor is split into
// its high and low bytes, which get a sum each, and a lane then has room for many more.

must not panic

import ../model/sound { dot }

// A vector of samples.
pub type Row = [i16; 32]

// A sample is 256 times its high byte, which has the sign, plus its low byte.
pub type Byte = i16 where -128 <= it <= 255
pub data SplitRow { high: [Byte; 32], low: [Byte; 32] }

pub spec fn SplitRow.joined(self) -> [Int] {
  claim result.size == 32 and every k in 0..32 { result[k] == 256 * @high[k] + @low[k] }

  range_list(0, 32).map(k => 256 * Int(@high[k]) + @low[k])
}

// The most that two products of a byte and a sample add up to.
const max_pair = 2 * (255 << 15)

// Four lanes of this many rows can be added together, with room left over for an energy.
pub const max_rows = 25

// A vector of sums. The count of rows only serves to prove that they fit, and is compiled away.
//
// The lanes' type repeats that bound, for code that only reads them. A program that imports this
// package searches only briefly for proofs, and keeps a guard in the vector code if it finds none.
pub data Lanes { sums: [Lane; 16] = [0; 16], rows: RowCount = 0 }
  where sums.all(sum => -rows * max_pair <= sum <= rows * max_pair)

type Lane = i32 where -max_rows * max_pair <= it <= max_rows * max_pair
type RowCount = Int where 0 <= it <= max_rows

// Sums of products of samples, each of which is 256 times a high lane, plus the low one.
pub data Sums { high: Lanes = Lanes {}, low: Lanes = Lanes {} }

pub spec fn Sums.fits(self, rows: Int) -> Bool { @high.rows <= rows and @low.rows <= rows }

pub spec fn Sums.lane(self, k: Int) -> Int {
  require 0 <= k < 16

  256 * Int(@high.sums[k]) + @low.sums[k]
}

// What the first `count` lanes add up to.
pub spec fn Sums.of_lanes(self, count: Int) -> Int {
  decreases count

  if 0 < count <= 16 { @of_lanes(count - 1) + @lane(count - 1) } else { 0 }
}

pub spec fn Sums.value(self) -> Int { @of_lanes(16) }

pub inline fn load(samples: [i16], at: Int) -> Row {
  proved require 0 <= at <= samples.size - 32
  claim every k in 0..32 { result[k] == samples[at + k] }

  var row = [i16(0); 32]
  for k in 0..32 { row[k] = samples[at + k] }
  row
}

// Replaces all but the first `count` samples with zeros.
pub inline fn keep_first(row: Row, count: i16) -> Row {
  claim every k in 0..32 {
    result[k] == if k < count { row[k] } else { 0 }
  }

  var kept = [i16(0); 32]
  for k in 0..32 {
    kept[k] = if i16(k) < count { row[k] } else { 0 }
  }

  kept
}

pub inline fn split(row: Row) -> SplitRow {
  claim result.joined() == row

  var high: [Byte; 32] = [0; 32], low: [Byte; 32] = [0; 32]
  for k in 0..32 { high[k] = row[k] >> 8 }
  for k in 0..32 { low[k] = row[k] & 255 }
  SplitRow { high, low }
}

// Adds the products of two rows. Each lane takes those of two neighbouring samples.
pub inline fn Sums.plus(self, a: SplitRow, b: Row) -> Sums {
  proved require @high.rows < max_rows and @low.rows < max_rows
  claim result.high.rows == @high.rows + 1 and result.low.rows == @low.rows + 1
  claim result.has_gained(self, a.joined(), b)
  claim result.value() == @value() + dot(a.joined(), 0, b, 0, 32) by {
    lanes_add_up(result, self, a.joined(), b, 16)
  }

  Sums { high: @high.plus(a.high, b), low: @low.plus(a.low, b) }
}

pub spec fn Sums.has_gained(self, before: Sums, a: [Int], b: [Int]) -> Bool {
  a.size == 32 and b.size == 32 and every k in 0..16 {
    @lane(k) == before.lane(k) + a[2 * k] * b[2 * k] + a[2 * k + 1] * b[2 * k + 1]
  }
}

proof fn lanes_add_up(after: Sums, before: Sums, a: [Int], b: [Int], count: Int) {
  require after.has_gained(before, a, b), 0 <= count <= 16
  claim after.of_lanes(count) == before.of_lanes(count) + dot(a, 0, b, 0, 2 * count)
  decreases count

  if count > 0 { lanes_add_up(after, before, a, b, count - 1) }
}

inline fn Lanes.plus(self, a: [Byte; 32], b: Row) -> Lanes {
  proved require @rows < max_rows
  claim every k in 0..16 {
    result.sums[k] == @sums[k] + a[2 * k] * b[2 * k] + a[2 * k + 1] * b[2 * k + 1]
  }

  var sums: [Lane; 16] = [0; 16]
  for k in 0..16 {
    sums[k] = @sums[k] + (i32(a[2 * k]) * i32(b[2 * k]) + i32(a[2 * k + 1]) * i32(b[2 * k + 1]))
  }

  Lanes { sums, rows: @rows + 1 }
}

// Room for the total of two sets of sums.
pub type Total = Int where -(1 << 43) <= it <= 1 << 43

// Adds up all the lanes of two sets of sums.
pub inline fn total(a: Sums, b: Sums) -> Total {
  claim result == a.value() + b.value()

  high = folded(a.high, b.high)
  low = folded(a.low, b.low)
  var sum = 0
  for k in 0..8 { sum += (Int(high[k]) << 8) + low[k] }
  sum
}

inline fn folded(a: Lanes, b: Lanes) -> [i32; 8] {
  var both: [Of64Rows; 16] = [0; 16], half = [i32(0); 8]
  for k in 0..16 { both[k] = a.sums[k] + b.sums[k] }
  for k in 0..8 { half[k] = both[k] + both[k + 8] }
  half
}

// Adds up the lanes of each of two sets of sums. Doing all four vectors together takes less than
// half the instructions.
pub inline fn totals(a: Sums, b: Sums) -> (Total, Total) {
  proved require a.fits(8) and b.fits(8)
  claim result == (a.value(), b.value())

  var ones: [Of8Rows; 64] = [0; 64], twos: [Of16Rows; 32] = [0; 32], fours: [Of32Rows; 16] = [0; 16]
  var eights: [Of64Rows; 8] = [0; 8], sums = [i32(0); 4]
  for k in 0..16 { (ones[k], ones[16 + k]) = (a.high.sums[k], a.low.sums[k]) }
  for k in 0..16 {
    (ones[32 + k], ones[48 + k]) = (b.high.sums[k], b.low.sums[k])
  }

  for k in 0..32 { twos[k] = ones[2 * k] + ones[2 * k + 1] }
  for k in 0..16 { fours[k] = twos[2 * k] + twos[2 * k + 1] }
  for k in 0..8 { eights[k] = fours[2 * k] + fours[2 * k + 1] }
  for k in 0..4 { sums[k] = eights[2 * k] + eights[2 * k + 1] }
  (Int(sums[0]) * 256 + sums[1], Int(sums[2]) * 256 + sums[3])
}

type Of8Rows = i32 where -8 * max_pair <= it <= 8 * max_pair
type Of16Rows = i32 where -16 * max_pair <= it <= 16 * max_pair
type Of32Rows = i32 where -32 * max_pair <= it <= 32 * max_pair
type Of64Rows = i32 where -64 * max_pair <= it <= 64 * max_pair
