// Marks sudden rises in energy as transients.

part proofs/transients

import ../model/detecting { Detection, Part, detected, has_gap_after, is_rise, with_block }
import ./buffer { Span, Window, max_position }
import ./meter { Meter, Place, batch_blocks, has_bit }
import ./scale { Scale }

// A transient begins 4 ms before the block that rose, and ends 20 ms after it.
pub const lead_blocks = 2
const hold_blocks = 10

// Rises with no gap between them join into one transient, of up to 200 ms, so that it fits in a
// stream's buffer. A rise that doesn't fit starts the next one.
pub const longest_blocks = 100

pub type Detector {
  pub readonly scale: Scale,
  // The number of samples that have been examined.
  pub readonly position: Size = 0,
  // The same in blocks, which the model counts in.
  pub readonly blocks: ProofOnly<Size> = proof_only(0),
  meter: Meter = Meter(),
  // A transient that a later rise could still join.
  pub readonly open: Span? = none,
}
  claim @position <= max_position
  claim @position == @blocks * @scale.block()
  claim if @open is some(span) { is_whole_blocks(span, @scale.block()) }
  claim if @open is some(span) {
    span.start <= max(0, @position - lead_blocks * @scale.block())
      and span.start < min(span.end, @position)
      and span.end - span.start <= longest_blocks * @scale.block()
      and span.end <= @position + hold_blocks * @scale.block()
      and @position - lead_blocks * @scale.block() < span.end + @scale.gap()
  }

spec fn is_whole_blocks(span: Span, block: Int) -> Bool {
  block > 0 and span.start % block == 0 and span.end % block == 0
}

// What the model knows after the blocks that have been examined.
pub spec fn Detector.model(self, input: [i16]) -> Detection { detected(input, @scale, @blocks) }

// Whether it's in the state that this input leads to.
pub spec fn Detector.tracks(self, input: [i16]) -> Bool {
  opaque

  @meter.remembers(input, @scale.block(), @blocks) and @model(input).open == maybe_part(@open)
}

pub spec fn part_of(span: Span) -> Part { Part { start: span.start, end: span.end } }
pub spec fn maybe_part(span: Span?) -> Part? { part_of(try span) }

pub fn Detector.new(scale: Scale) -> Detector {
  claim result.scale == scale and result.position == 0
  claim result.blocks == 0
  claim every input: List<i16> { result.tracks(input) }

  Detector { scale }
}

// No transient that has yet to be returned starts before this.
pub fn Detector.horizon(self) -> Size {
  claim result % @scale.block() == 0 and result <= @position

  @open?.start else max(0, @position - lead_blocks * @scale.block())
}

// Examines the next few blocks, as many as `input` holds and a batch has room for. Returns a
// transient once a whole gap is known to follow it, or the next one has started.
pub fn Detector.examine(edit self, input: Window) -> Span? {
  require input.start <= @position <= input.end() - @scale.block()
  proved require @tracks(input.whole)
  claim @scale == old @scale
  claim @tracks(input.whole)
  claim @model(input.whole).closed
    == (old self).model(input.whole).closed
      + if result is some(span) { [part_of(span)] } else { [] }
  claim old @position + @scale.block() <= @position <= input.end()
  claim @position <= old @position + batch_blocks * @scale.block()
  claim @horizon() >= old @horizon()
  claim if result is some(span) { old @horizon() == span.start < span.end <= @horizon() }
  claim if result is some(span) { span.end % @scale.block() == 0 }

  count = @batch_size(input.end())
  end = @position + count * @scale.block()
  place: ProofOnly<Place> = proof_only(Place { input: input.whole, block: @blocks })
  rises = @meter.find_rises(input.between(@position, end), count, @scale.block(), place)
  latest = @join_rises(rises, count, input.whole)

  proof batch_closes_last(input.whole, @scale, @blocks, count)
  (closed, open) = @close(latest, end)
  (@open, @position) = (open, end)
  @blocks = proof_only(@blocks + count)
  closed
}

// How many blocks to examine at once, if the input ends at `end`.
//
// A transient can only be returned after a batch's last block. So one that's open ends the batch
// once a gap could have followed it, and one that starts in the batch can't have a gap until 31
// blocks later. Once a rise would be too late to join, each block is a batch of its own.
inline fn Detector.batch_size(self, end: Size) -> Int {
  block = @scale.block()
  var size = end - @position
  if @open is some(span) {
    with_gap = span.end + @scale.gap() + lead_blocks * block
    when_full = span.start + (longest_blocks - hold_blocks) * block
    size = min(size, max(min(with_gap, when_full) - @position, block))
  }

  min(size / block, batch_blocks)
}

// Returns the latest transient once a batch's rises are marked. Each joins the transient before it,
// if that has room, and otherwise starts a new one.
inline fn Detector.join_rises(self, rises: u32, count: Int, input: ProofOnly<List<i16>>) -> Span? {
  proved require 1 <= count <= batch_blocks
  proved require every i in 0..count {
    has_bit(rises, i) == is_rise(input, @scale.block(), @blocks + i)
  }

  proved require if @open is some(span) {
    count == 1 or has_room(part_of(span), @scale, @blocks + count)
  }

  claim maybe_part(result) == marked(input, @scale, maybe_part(@open), @blocks, count)

  block = @scale.block()
  lead = lead_blocks * block
  spec (end, before) = (@position + count * block, maybe_part(@open))
  spec (from, to) = (min(count, rises.trailing_zeros()), min(count, rises.bit_width()))
  proof quiet_blocks_mark_nothing(input, @scale, before, @blocks, 0, from)

  var open = @open
  for i in rises.trailing_zeros()..min(count, rises.bit_width()) {
    invariant maybe_part(open) == marked(input, @scale, before, @blocks, min(i, count))
    invariant if open is some(span) { is_whole_blocks(span, block) }
    invariant if open is some(span) {
      span.start <= max(0, @position + min(i, count - 1) * block - lead)
        and span.start < min(span.end, end)
        and span.end - span.start <= longest_blocks * block
        and span.end <= end + hold_blocks * block
    }

    // So the transient that's closed is the one that was open before the batch.
    invariant if @open is some(first) {
      open is some(span)
        and (span.start == first.start or (count == 1 and span.start > first.start))
    }

    at = @position + i * block
    if ((rises >> i) & 1) == 0 { continue }
    rise = Span { start: max(0, at - lead), end: at + (1 + hold_blocks) * block }
    open = if open is some(span) and rise.end - span.start <= longest_blocks * block {
      Span { start: span.start, end: rise.end }
    } else {
      rise
    }
  }

  proof quiet_blocks_mark_nothing(input, @scale, before, @blocks, max(from, to), count)
  open
}

// Returns any transient that's closed by a batch that ends at `end`, and any that's left open.
inline fn Detector.close(self, latest: Span?, end: Size) -> (Span?, Span?) {
  span = latest else return (none, none)
  if @open is some(earlier) and earlier.start != span.start {
    return (Span { start: earlier.start, end: min(earlier.end, span.start) }, span)
  }

  has_gap = end - lead_blocks * @scale.block() >= span.end + @scale.gap()
  if has_gap { (span, none) } else { (none, span) }
}
