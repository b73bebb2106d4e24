// Finds the blocks whose energy rises suddenly, a batch of blocks at a time.
//
// A block is a rise if it has four times the energy of every block in the 20 ms before it. That's
// longer than a voice's period, so the pulses of a steady vowel aren't rises.

must not panic

part proofs/meter

import cpu/simd512
import ../model/detecting { edge_at, edge_of, full_edge_at, is_rise, level_at, level_of }
import ../model/sound {
  distance, distance_by_dots, dot, dot_gains_row, dot_of_rows, dots_join, piece, sample,
}
import ./rows { Row, Sums, keep_first, load, split }
import ./scale { max_unit }

pub const batch_blocks = 24

const memory_blocks = 10
const rise_factor = 4

// This is enough to tell a rise from a sound that repeats. Any more would hide more of the bursts
// that follow a sound's sudden end.
const full_edge_factor = 2

// A block whose mean square is no more than this, about -72 dBFS, is too faint to be a rise.
const faint = 64

// Room for the blocks before a batch, in whole vectors.
const past_blocks = 16

type BlockSize = Int where 16 <= it <= 8 * max_unit
type Energy = Int where -(1 << 44) <= it <= 1 << 44

// The energies of the blocks before a batch, oldest first, and then room for the batch's own.
type Energies = [Energy; past_blocks + batch_blocks]

// A block's level is the sum of its squared samples, and its edge is that of its squared steps from
// sample to sample. The edge hears a t whose burst is sharper than the sound before it, but no
// louder.
//
// Its full edge also counts the step into it from the block before. A buzz may have just one sharp
// step in each period. If one that fell between two blocks were forgotten, the next would be a
// rise.
pub type Meter {
  levels: Energies = [0; past_blocks + batch_blocks],
  edges: Energies = [0; past_blocks + batch_blocks],
  full_edges: Energies = [0; past_blocks + batch_blocks],
  last_sample: i16 = 0,
}

// Whether it holds the energies of the blocks that come before block `next` of the input.
pub spec fn Meter.remembers(self, input: [i16], size: Int, next: Int) -> Bool {
  @holds(input, size, next, 0) and @last_sample == sample(input, next * size - 1)
}

// The same, and those of the first `count` blocks from there on.
spec fn Meter.holds(self, input: [i16], size: Int, next: Int, count: Int) -> Bool {
  count <= batch_blocks and every k in 0..past_blocks + count {
    @levels[k] == level_at(input, size, next - past_blocks + k)
      and @edges[k] == edge_at(input, size, next - past_blocks + k)
      and @full_edges[k] == full_edge_at(input, size, next - past_blocks + k)
  }
}

pub fn Meter.new() -> Meter { Meter {} }

// For the proofs: the whole input so far, and the number of the next block in it.
pub spec data Place { input: List<i16>, block: Int }

pub spec fn has_bit(mask: u32, i: Int) -> Bool { 0 <= i < 32 and ((mask >> i) & 1) == 1 }

// Measures the next blocks, and returns a mask with a bit for each one that's a rise.
pub simd fn Meter.find_rises(
  edit self,
  sound: [i16],
  count: Int,
  size: BlockSize,
  place: ProofOnly<Place>,
) -> u32 {
  require 1 <= count <= batch_blocks, sound.size == count * size
  proved require @remembers(place.input, size, place.block)
  proved require sound == piece(place.input, place.block * size, count * size)
  claim @remembers(place.input, size, place.block + count)
  claim every i in 0..count {
    has_bit(result, i) == is_rise(place.input, size, place.block + i)
  }

  simd512.enable()
  match size {
    32 => @measure(sound, count, 32, true)  // 16 kHz
    96 => @measure(sound, count, 96, true)  // 44.1 and 48 kHz
    33..=256 => @measure(sound, count, size, true)
    else => @measure(sound, count, size, false)
  }

  prove every i in 0..count {
    @levels[past_blocks + i] == level_at(place.input, size, place.block + i)
      and @edges[past_blocks + i] == edge_at(place.input, size, place.block + i)
      and @full_edges[past_blocks + i] == full_edge_at(place.input, size, place.block + i)
  }

  prove @holds(place.input, size, place.block, count)
  prove every i in 0..count {
    @has_rise(i, faint * size) == is_rise(place.input, size, place.block + i)
  }

  var rises: u32 = 0
  for group in 0..batch_blocks / 8 {
    invariant rises < 1 << (8 * group)
    invariant every i in 0..8 * group { has_bit(rises, i) == @has_rise(i, faint * size) }

    if 8 * group >= count { break }
    at = past_blocks + 8 * group
    louder = rises_of(@levels, @levels, rise_factor, at, faint * size)
    var sharper = rises_of(@edges, @edges, rise_factor, at, faint * size)
    if sharper != 0 {
      sharper &= rises_of(@edges, @full_edges, full_edge_factor, at, faint * size)
    }

    rises |= u32(louder | sharper) << (8 * group)
  }

  forget(edit @levels, count)
  forget(edit @edges, count)
  forget(edit @full_edges, count)
  @last_sample = sound[sound.size - 1]
  rises & ((u32(1) << count) - 1)
}

inline fn Meter.measure(edit self, sound: [i16], count: Int, size: BlockSize, is_by_rows: Bool) {
  proved require count <= batch_blocks and sound.size == count * size
  proved require if is_by_rows { 32 <= size <= 256 }
  claim every k in 0..past_blocks {
    @levels[k] == (old @levels)[k]
      and @edges[k] == (old @edges)[k]
      and @full_edges[k] == (old @full_edges)[k]
  }

  claim every i in 0..count {
    step = step_into(sound, i * size, old @last_sample)
    @levels[past_blocks + i] == level_of(piece(sound, i * size, size))
      and @edges[past_blocks + i] == edge_of(piece(sound, i * size, size))
      and @full_edges[past_blocks + i] == @edges[past_blocks + i] + step * step
  }

  for i in 0..count {
    // This is the first to read a whole recording, so it asks for a later batch in good time.
    for at in 0..size by 32 { sound.prefetch((i + 2 * batch_blocks) * size + at) }
    block = sound[i * size..][..size]
    (@levels[past_blocks + i], @edges[past_blocks + i]) = if is_by_rows {
      energy_by_rows(block)
    } else {
      energy(block)
    }

    step = step_into(sound, i * size, @last_sample)
    @full_edges[past_blocks + i] = @edges[past_blocks + i] + step * step
  }
}

// The step up to a sample, in a sound that follows the sample `before`.
inline fn step_into(sound: [i16], at: Int, before: i16) -> Int {
  require 0 <= at < sound.size

  Int(sound[at]) - if at > 0 { sound[at - 1] } else { before }
}

// Returns a bit for each of eight blocks, if its energy is over `factor` times each in its past.
inline fn rises_of(energies: [Energy], past: [Energy], factor: Int, at: Int, floor: Int) -> u8 {
  proved require past_blocks <= at <= energies.size - 8 and past.size == energies.size
  proved require floor >= 0 and 0 < factor <= rise_factor
  claim every k in 0..8 {
    has_bit(result, k) == rises_at(energies, past, factor, at + k, floor)
  }

  // The block just before is left out, since it may hold the first few samples of the same rise.
  var loudest: [Energy; 8] = [0; 8]
  for back in 2..2 + memory_blocks {
    for k in 0..8 { loudest[k] = max(loudest[k], past[at + k - back]) }
  }

  var rises: u8 = 0
  for k in 0..8 {
    rises |= if energies[at + k] > max(floor, factor * loudest[k]) { u8(1) << k } else { 0 }
  }

  rises
}

inline fn forget(edit energies: Energies, count: Int) {
  proved require 0 <= count <= batch_blocks
  claim every k in 0..past_blocks { energies[k] == (old energies)[count + k] }

  var kept: [Energy; past_blocks] = [0; past_blocks]
  for k in 0..past_blocks { kept[k] = energies[count + k] }
  for k in 0..past_blocks { energies[k] = kept[k] }
}

// Returns a block's level and its edge.
inline fn energy(block: [i16]) -> (Energy, Energy) {
  proved require block.size <= 8 * max_unit
  claim result == (level_of(block), edge_of(block)) and result.1 <= 1 << 43

  var level = 0, edge = 0
  for sample in block { level += Int(i32(sample) * i32(sample)) }

  for i in 1..block.size {
    invariant edge == distance(block, 1, block, 0, i - 1)

    step = u32((i32(block[i]) - i32(block[i - 1])).abs())
    edge += Int(step * step)
  }

  (level, edge)
}

// The same, for a block of one to eight rows. A step may not fit in 16 bits, so its square is taken
// apart, as (a - b)² = a² + b² - 2ab.
inline fn energy_by_rows(block: [i16]) -> (Energy, Energy) {
  proved require 32 <= block.size <= 256
  claim result == (level_of(block), edge_of(block)) and result.1 <= 1 << 43

  // The first row only counts up to where the whole rows start.
  rest = (block.size - 1) / 32
  head = block.size - 32 * rest
  first = load(block, 0)
  bytes = split(keep_first(first, i16(head)))
  var squares = Sums {}.plus(bytes, first), neighbours = Sums {}.plus(bytes, delayed(first))
  proof dot_of_rows(bytes.joined(), first, block, 0, block, 0, head)
  proof dot_of_rows(bytes.joined(), delayed(first), block, 0, block, -1, head)
  for i in 0..rest {
    invariant squares.fits(i + 1) and neighbours.fits(i + 1)
    invariant squares.value() == dot(block, 0, block, 0, head + 32 * i)
    invariant neighbours.value() == dot(block, 0, block, -1, head + 32 * i)

    row = load(block, head + 32 * i)
    squares = squares.plus(split(row), row)
    neighbours = neighbours.plus(split(row), load(block, head + 32 * i - 1))
    proof dot_gains_row(block, 0, block, 0, head + 32 * i, row, row)
    proof dot_gains_row(block, 0, block, -1, head + 32 * i, row, load(block, head + 32 * i - 1))
  }

  (level, products) = rows.totals(squares, neighbours)
  ends = Int(block[0]) * block[0] + Int(block[block.size - 1]) * block[block.size - 1]
  proof edge_by_dots(block)
  (level, 2 * level - ends - 2 * products)
}

// Each sample's predecessor, which is 0 for the first.
inline fn delayed(row: Row) -> Row {
  claim every k in 0..32 {
    result[k] == if k > 0 { row[k - 1] } else { 0 }
  }

  var before = [i16(0); 32]
  for k in 0..32 {
    before[k] = if k > 0 { row[k - 1] } else { 0 }
  }

  before
}
