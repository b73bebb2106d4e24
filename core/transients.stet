// Marks sudden rises in energy as transients.
//
// A block is a rise if it has four times the energy of every block in the 20 ms before it. That's
// longer than a voice's period, so the pulses of a steady vowel aren't rises.

import ./buffer { Span, max_position }
import ./scale { Scale, max_unit }

const memory_blocks = 10
const rise_factor = 4

// A block whose mean square is no more than this, about -72 dBFS, is too faint to be a rise.
const faint = 64

// A transient begins 4 ms before the block that rose, and ends 20 ms after it.
pub const lead_blocks = 2
const hold_blocks = 10

// Rises with no gap between them join into one transient, of up to 200 ms. The gap that follows is
// always left as ordinary sound, since there would otherwise be nowhere to make up the time.
pub const longest_blocks = 100

// The sum of a block's squared samples, and that of its squared steps from sample to sample. The
// second hears a t whose burst is sharper than the sound before it, but no louder.
data Energy { level: Sum = 0, edge: Sum = 0 }
type Sum = Int where 0 <= it <= (8 * max_unit) << 32

pub type Detector {
  pub readonly scale: Scale,
  // The number of samples that have been examined.
  pub readonly position: Size = 0,
  // The latest blocks, newest first.
  recent: [Energy; memory_blocks + 1] = [Energy {}; memory_blocks + 1],
  // A transient that a later rise could still join.
  pub readonly open: Span? = none,
}
  claim @position <= max_position
  claim if @open is some(span) {
    span.start <= max(0, @position - lead_blocks * @scale.block())
      and span.start < @position
      and span.end - span.start <= longest_blocks * @scale.block()
      and span.end <= @position + hold_blocks * @scale.block()
      and @position - lead_blocks * @scale.block() < span.end + @scale.gap()
  }

pub fn Detector.new(scale: Scale) -> Detector { Detector { scale } }

// No transient that has yet to be returned starts before this.
pub fn Detector.horizon(self) -> Size {
  @open?.start else max(0, @position - lead_blocks * @scale.block())
}

// Examines the next block. Returns a transient once a whole gap is known to follow it.
pub fn Detector.examine(edit self, block: [i16]) -> Span? {
  require block.size == @scale.block()
  proved require @position + block.size <= max_position
  claim @scale == old @scale and @position == old @position + block.size
  claim @horizon() >= old @horizon()
  claim if result is some(span) {
    span.start == old @horizon() and span.end + @scale.gap() <= @horizon()
  }

  energy = measure(block)

  // The newest block is left out, since it may hold the first few samples of the same rise.
  if is_rise(energy, @recent[1..], block.size) {
    span = Span { start: @horizon(), end: @position + (1 + hold_blocks) * block.size }
    if span.end - span.start <= longest_blocks * block.size { @open = span }
  }

  @recent.copy_items(0, 1, memory_blocks)
  @recent[0] = energy
  @position += block.size

  span = try @open
  if @position - lead_blocks * block.size < span.end + @scale.gap() { return none }
  @open = none
  span
}

fn is_rise(energy: Energy, before: [Energy], block_size: Int) -> Bool {
  require 0 <= block_size <= 8 * max_unit

  var level: Sum = 0, edge: Sum = 0
  for past in before {
    (level, edge) = (max(level, past.level), max(edge, past.edge))
  }

  floor = faint * block_size
  energy.level > max(floor, rise_factor * level) or energy.edge > max(floor, rise_factor * edge)
}

simd fn measure(block: [i16]) -> Energy {
  require block.size <= 8 * max_unit

  var level = 0, edge = 0
  for sample in block { level += Int(i32(sample) * i32(sample)) }

  for i in 1..block.size {
    step = u32((i32(block[i]) - i32(block[i - 1])).abs())
    edge += Int(step * step)
  }

  Energy { level, edge }
}
