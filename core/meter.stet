// Finds the blocks whose energy rises suddenly, a batch of blocks at a time.
//
// A block is compared with its past, which is the 20 ms that end one block before it. That's longer
// than a voice's period, so the pulses of a steady vowel aren't rises. A block that isn't too faint
// can be a rise in two ways. It's louder if its level is over four times every level in its past.
// It's sharper if its edge is over four times every edge there, and over twice every full edge.

must not panic

part proofs/meter

import cpu/simd512
import ../model/detecting { edge_at, edge_of, full_edge_at, is_rise, level_at, level_of }
import ../model/sound {
  distance, distance_by_dots, dot, dot_gains_row, dot_of_rows, dots_join, piece, sample,
}
import ./rows { Row, Sums, keep_first, load, split }
import ./scale { max_unit }

pub const batch_blocks = 24

const memory_blocks = 10

// The ways to measure a block's energy.
//
// Its level is the sum of its squared samples, and its edge is that of its squared steps from
// sample to sample. The edge hears a t whose burst is sharper than the sound before it, but no
// louder.
//
// Its full edge also counts the step into it from the block before. A buzz may have just one sharp
// step in each period. If one that fell between two blocks were forgotten, the next would be a
// rise.
type Measure = level | edge | full_edge

type Factor = Int where 1 <= it <= 4

// A block passes a comparison if its `own` energy is over `factor` times each of its past's. The
// last factor is enough to tell a rise from a sound that repeats. Any more would hide more of the
// bursts that follow a sound's sudden end.
table Comparison | own: Measure | past: Measure | factor: Factor {
  louder         | :level       | :level        | 4
  sharper        | :edge        | :edge         | 4
  not_a_repeat   | :edge        | :full_edge    | 2
}

// A block whose mean square is no more than this, about -72 dBFS, is too faint to be a rise.
const faint = 64

// Room for the blocks before a batch, in whole vectors.
const past_blocks = 16

type BlockSize = Int where 16 <= it <= 8 * max_unit
type Energy = Int where -(1 << 44) <= it <= 1 << 44

// An edge leaves room in an Energy for the step that a full edge adds to it.
const max_edge = 1 << 43

// The energies of the blocks before a batch, oldest first, and then room for the batch's own.
type Energies = [Energy; past_blocks + batch_blocks]

pub type Meter {
  // These are in the order of the Measures.
  energies: [Energies; 3] = [[0; past_blocks + batch_blocks]; 3],
  last_sample: i16 = 0,
}

inline fn Meter.by(self, measure: Measure) -> edit Energies { @energies[Int(measure)] }

// Whether it holds the energies of the blocks that come before block `next` of the input.
pub spec fn Meter.remembers(self, input: [i16], size: Int, next: Int) -> Bool {
  @holds(input, size, next, 0) and @last_sample == sample(input, next * size - 1)
}

// The same, and those of the first `count` blocks from there on.
spec fn Meter.holds(self, input: [i16], size: Int, next: Int, count: Int) -> Bool {
  count <= batch_blocks and every measure: Measure {
    every k in 0..past_blocks + count {
      @by(measure)[k] == energy_at(measure, input, size, next - past_blocks + k)
    }
  }
}

pub fn Meter.new() -> Meter { Meter {} }

// For the proofs: the whole input so far, and the number of the next block in it.
pub spec data Place { input: List<i16>, block: Int }

pub spec fn has_bit(mask: u32, i: Int) -> Bool { 0 <= i < 32 and ((mask >> i) & 1) == 1 }

// Measures the next blocks, and returns a mask with a bit for each one that's a rise.
pub simd fn Meter.find_rises(
  edit self,
  sound: [i16],
  count: Int,
  size: BlockSize,
  place: ProofOnly<Place>,
) -> u32 {
  require 1 <= count <= batch_blocks, sound.size == count * size
  proved require @remembers(place.input, size, place.block)
  proved require sound == piece(place.input, place.block * size, count * size)
  claim @remembers(place.input, size, place.block + count)
  claim every i in 0..count {
    has_bit(result, i) == is_rise(place.input, size, place.block + i)
  }

  simd512.enable()
  match size {
    32 => @measure(sound, count, 32, true)  // 16 kHz
    96 => @measure(sound, count, 96, true)  // 44.1 and 48 kHz
    33..=256 => @measure(sound, count, size, true)
    else => @measure(sound, count, size, false)
  }

  prove every measure: Measure {
    every i in 0..count {
      @by(measure)[past_blocks + i] == energy_at(measure, place.input, size, place.block + i)
    }
  }

  prove @holds(place.input, size, place.block, count)
  prove every i in 0..count {
    @has_rise(i, faint * size) == is_rise(place.input, size, place.block + i)
  }

  var rises: u32 = 0
  for group in 0..batch_blocks / 8 {
    invariant rises < 1 << (8 * group)
    invariant every i in 0..8 * group { has_bit(rises, i) == @has_rise(i, faint * size) }

    if 8 * group >= count { break }
    at = past_blocks + 8 * group
    louder = @compare(:louder, at, faint * size)
    var sharper = @compare(:sharper, at, faint * size)

    // This only saves time. Few groups have a sharper block, and the rest have nothing to rule out.
    if sharper != 0 { sharper &= @compare(:not_a_repeat, at, faint * size) }
    rises |= u32(louder | sharper) << (8 * group)
  }

  for edit energies in @energies { forget(edit energies, count) }
  @last_sample = sound[sound.size - 1]
  rises & ((u32(1) << count) - 1)
}

inline fn Meter.measure(edit self, sound: [i16], count: Int, size: BlockSize, is_by_rows: Bool) {
  proved require count <= batch_blocks and sound.size == count * size
  proved require if is_by_rows { 32 <= size <= 256 }
  claim every measure: Measure {
    every k in 0..past_blocks { @by(measure)[k] == (old self).by(measure)[k] }
  }

  claim every measure: Measure {
    every i in 0..count {
      step = step_into(sound, i * size, old @last_sample)
      @by(measure)[past_blocks + i] == energy_of(measure, piece(sound, i * size, size), step)
    }
  }

  for i in 0..count {
    // This is the first to read a whole recording, so it asks for a later batch in good time.
    for at in 0..size by 32 { sound.prefetch((i + 2 * batch_blocks) * size + at) }
    block = sound[i * size..][..size]
    (level, edge) = if is_by_rows { energy_by_rows(block) } else { energy(block) }
    step = step_into(sound, i * size, @last_sample)
    @by(:level)[past_blocks + i] = level
    @by(:edge)[past_blocks + i] = edge
    @by(:full_edge)[past_blocks + i] = edge + step * step
  }
}

// The step up to a sample, in a sound that follows the sample `before`.
inline fn step_into(sound: [i16], at: Int, before: i16) -> Int {
  require 0 <= at < sound.size

  Int(sound[at]) - if at > 0 { sound[at - 1] } else { before }
}

// Returns a bit for each of the eight blocks from `at` on, if it passes and is over the floor.
inline fn Meter.compare(self, comparison: Comparison, at: Int, floor: Int) -> u8 {
  proved require past_blocks <= at <= past_blocks + batch_blocks - 8 and floor >= 0

  exceeding(@by(comparison.own), @by(comparison.past), comparison.factor, at, floor)
}

inline fn exceeding(energies: [Energy], past: [Energy], factor: Factor, at: Int, floor: Int) -> u8 {
  proved require past_blocks <= at <= energies.size - 8 and past.size == energies.size
  proved require floor >= 0
  claim every k in 0..8 {
    has_bit(result, k) == exceeds(energies, past, factor, at + k, floor)
  }

  // The block just before is left out, since it may hold the first few samples of the same rise.
  var loudest: [Energy; 8] = [0; 8]
  for back in 2..2 + memory_blocks {
    for k in 0..8 { loudest[k] = max(loudest[k], past[at + k - back]) }
  }

  var rises: u8 = 0
  for k in 0..8 {
    rises |= if energies[at + k] > max(floor, factor * loudest[k]) { u8(1) << k } else { 0 }
  }

  rises
}

inline fn forget(edit energies: Energies, count: Int) {
  proved require 0 <= count <= batch_blocks
  claim every k in 0..past_blocks { energies[k] == (old energies)[count + k] }

  var kept: [Energy; past_blocks] = [0; past_blocks]
  for k in 0..past_blocks { kept[k] = energies[count + k] }
  for k in 0..past_blocks { energies[k] = kept[k] }
}

// Returns a block's level and its edge.
inline fn energy(block: [i16]) -> (Energy, Energy) {
  proved require block.size <= 8 * max_unit
  claim result == (level_of(block), edge_of(block)) and result.1 <= max_edge

  var level = 0, edge = 0
  for sample in block { level += Int(i32(sample) * i32(sample)) }

  for i in 1..block.size {
    invariant edge == distance(block, 1, block, 0, i - 1)

    step = u32((i32(block[i]) - i32(block[i - 1])).abs())
    edge += Int(step * step)
  }

  (level, edge)
}

// The same, for a block of one to eight rows. A step may not fit in 16 bits, so its square is taken
// apart, as (a - b)² = a² + b² - 2ab.
inline fn energy_by_rows(block: [i16]) -> (Energy, Energy) {
  proved require 32 <= block.size <= 256
  claim result == (level_of(block), edge_of(block)) and result.1 <= max_edge

  // The first row only counts up to where the whole rows start.
  rest = (block.size - 1) / 32
  head = block.size - 32 * rest
  first = load(block, 0)
  bytes = split(keep_first(first, i16(head)))
  var squares = Sums {}.plus(bytes, first), neighbours = Sums {}.plus(bytes, delayed(first))
  proof dot_of_rows(bytes.joined(), first, block, 0, block, 0, head)
  proof dot_of_rows(bytes.joined(), delayed(first), block, 0, block, -1, head)
  for i in 0..rest {
    invariant squares.fits(i + 1) and neighbours.fits(i + 1)
    invariant squares.value() == dot(block, 0, block, 0, head + 32 * i)
    invariant neighbours.value() == dot(block, 0, block, -1, head + 32 * i)

    row = load(block, head + 32 * i)
    squares = squares.plus(split(row), row)
    neighbours = neighbours.plus(split(row), load(block, head + 32 * i - 1))
    proof dot_gains_row(block, 0, block, 0, head + 32 * i, row, row)
    proof dot_gains_row(block, 0, block, -1, head + 32 * i, row, load(block, head + 32 * i - 1))
  }

  (level, products) = rows.totals(squares, neighbours)
  ends = Int(block[0]) * block[0] + Int(block[block.size - 1]) * block[block.size - 1]
  proof edge_by_dots(block)
  (level, 2 * level - ends - 2 * products)
}

// Each sample's predecessor, which is 0 for the first.
inline fn delayed(row: Row) -> Row {
  claim every k in 0..32 {
    result[k] == if k > 0 { row[k - 1] } else { 0 }
  }

  var before = [i16(0); 32]
  for k in 0..32 {
    before[k] = if k > 0 { row[k - 1] } else { 0 }
  }

  before
}
