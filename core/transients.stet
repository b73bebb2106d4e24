// Marks sudden rises in energy as transients.

part proofs/transients

import ../model/detecting { Detection, Part, detected, is_due, is_rise, with_block }
import ./buffer { Span, Window, max_position }
import ./meter { Meter, Place, batch_blocks }
import ./scale { Scale }

// A transient begins 4 ms before the block that rose, and ends 20 ms after it.
pub const lead_blocks = 2
const hold_blocks = 10

// Rises with no gap between them join into one transient, of up to 200 ms, so that it fits in a
// stream's buffer. A rise that doesn't fit starts the next one.
pub const longest_blocks = 100

pub type Detector {
  pub readonly scale: Scale,
  // The number of samples that have been examined.
  pub readonly position: Size = 0,
  // The same in blocks, which the model counts in.
  pub readonly blocks: ProofOnly<Size> = proof_only(0),
  meter: Meter = Meter(),
  // A transient that a later rise could still join.
  pub readonly open: Span? = none,
}
  claim @position <= max_position
  claim @position == @blocks * @scale.block()
  claim if @open is some(span) { is_whole_blocks(span, @scale.block()) }
  claim if @open is some(span) {
    span.start <= max(0, @position - lead_blocks * @scale.block())
      and span.start < min(span.end, @position)
      and span.end - span.start <= longest_blocks * @scale.block()
      and span.end <= @position + hold_blocks * @scale.block()
      and @position - lead_blocks * @scale.block() < span.end + @scale.gap()
  }

spec fn is_whole_blocks(span: Span, block: Int) -> Bool {
  block > 0 and span.start % block == 0 and span.end % block == 0
}

// What the model knows after the blocks that have been examined.
pub spec fn Detector.model(self, input: [i16]) -> Detection { detected(input, @scale, @blocks) }

// Whether it's in the state that this input leads to.
pub spec fn Detector.tracks(self, input: [i16]) -> Bool {
  opaque

  @meter.remembers(input, @scale.block(), @blocks) and @model(input).open == maybe_part(@open)
}

pub spec fn part_of(span: Span) -> Part { Part { start: span.start, end: span.end } }
pub spec fn maybe_part(span: Span?) -> Part? { part_of(try span) }

pub fn Detector.new(scale: Scale) -> Detector {
  claim result.scale == scale and result.position == 0
  claim result.blocks == 0
  claim every input: List<i16> { result.tracks(input) }

  Detector { scale }
}

// No transient that has yet to be returned starts before this.
pub fn Detector.horizon(self) -> Size {
  claim result % @scale.block() == 0 and result <= @position

  @open?.start else max(0, @position - lead_blocks * @scale.block())
}

// Examines the next few blocks, as many as `input` holds and a batch has room for. Returns a
// transient once a whole gap is known to follow it, or the next one has started.
pub fn Detector.examine(edit self, input: Window) -> Span? {
  require input.start <= @position <= input.end() - @scale.block()
  proved require @tracks(input.whole)
  claim @scale == old @scale
  claim @tracks(input.whole)
  claim @model(input.whole).closed
    == (old self).model(input.whole).closed
      + if result is some(span) { [part_of(span)] } else { [] }
  claim old @position + @scale.block() <= @position <= input.end()
  claim @position <= old @position + batch_blocks * @scale.block()
  claim @horizon() >= old @horizon()
  claim if result is some(span) { old @horizon() == span.start < span.end <= @horizon() }
  claim if result is some(span) { span.end % @scale.block() == 0 }

  // A transient can only be returned after a batch's last block. One that's open ends the batch
  // when it's due, and one that starts in the batch isn't due until 31 blocks later. Once a rise
  // would be too late to join, each block is a batch of its own.
  block = @scale.block()
  lead = lead_blocks * block
  rest = input.end() - @position
  due = if @open is some(span) {
    full = span.start + (longest_blocks - hold_blocks) * block
    min(span.end + @scale.gap() + lead, full) - @position
  } else {
    rest
  }

  count = min(min(rest, max(due, block)) / block, batch_blocks)

  (start, end) = (@position, @position + count * block)
  spec (whole, first_block, before) = (input.whole, Int(@blocks), maybe_part(@open))
  place: ProofOnly<Place> = proof_only(Place { input: whole, block: first_block })
  rises = @meter.find_rises(input.between(start, end), count, block, place)

  spec (from, to) = (min(count, rises.trailing_zeros()), min(count, rises.bit_width()))

  proof quiet_blocks_mark_nothing(whole, @scale, before, first_block, 0, from)

  var open = @open
  for i in rises.trailing_zeros()..min(count, rises.bit_width()) {
    invariant maybe_part(open) == marked(whole, @scale, before, first_block, min(i, count))
    invariant if open is some(span) { is_whole_blocks(span, block) }
    invariant if open is some(span) {
      span.start <= max(0, start + min(i, count - 1) * block - lead)
        and span.start < min(span.end, end)
        and span.end - span.start <= longest_blocks * block
        and span.end <= end + hold_blocks * block
    }

    // So the transient that's returned is the one that was open before the batch.
    invariant if @open is some(first) {
      open is some(span)
        and (span.start == first.start or (count == 1 and span.start > first.start))
    }

    at = start + i * block
    if ((rises >> i) & 1) == 0 { continue }
    rise = Span { start: max(0, at - lead), end: at + (1 + hold_blocks) * block }
    open = if open is some(span) and rise.end - span.start <= longest_blocks * block {
      Span { start: span.start, end: rise.end }
    } else {
      rise
    }
  }

  proof quiet_blocks_mark_nothing(whole, @scale, before, first_block, max(from, to), count)
  prove maybe_part(open) == marked(whole, @scale, before, first_block, count)
  proof batch_closes_last(whole, @scale, first_block, count)
  earlier = replace(edit @open, open)
  @position = end
  @blocks = proof_only(@blocks + count)

  span = try @open
  if earlier is some(first) and first.start != span.start {
    return Span { start: first.start, end: min(first.end, span.start) }
  }

  if @position - lead < span.end + @scale.gap() { return none }
  @open = none
  span
}
