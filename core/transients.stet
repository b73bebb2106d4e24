// Marks sudden rises in energy as transients.

import ./buffer { Span, max_position }
import ./meter { Meter, batch_blocks }
import ./scale { Scale }

// A transient begins 4 ms before the block that rose, and ends 20 ms after it.
pub const lead_blocks = 2
const hold_blocks = 10

// Rises with no gap between them join into one transient, of up to 200 ms. The gap that follows is
// always left as ordinary sound, since there would otherwise be nowhere to make up the time.
pub const longest_blocks = 100

pub type Detector {
  pub readonly scale: Scale,
  // The number of samples that have been examined.
  pub readonly position: Size = 0,
  meter: Meter = Meter(),
  // A transient that a later rise could still join.
  pub readonly open: Span? = none,
}
  claim @position <= max_position
  claim if @open is some(span) {
    span.start <= max(0, @position - lead_blocks * @scale.block())
      and span.start < min(span.end, @position)
      and span.end - span.start <= longest_blocks * @scale.block()
      and span.end <= @position + hold_blocks * @scale.block()
      and @position - lead_blocks * @scale.block() < span.end + @scale.gap()
  }

pub fn Detector.new(scale: Scale) -> Detector { Detector { scale } }

// No transient that has yet to be returned starts before this.
pub fn Detector.horizon(self) -> Size {
  @open?.start else max(0, @position - lead_blocks * @scale.block())
}

// Examines the next few blocks, as many as `input` holds and a batch has room for. Returns a
// transient once a whole gap is known to follow it.
pub fn Detector.examine(edit self, input: [i16]) -> Span? {
  require input.size >= @scale.block()
  proved require @position + input.size <= max_position
  claim @scale == old @scale
  claim old @position + @scale.block() <= @position <= old @position + input.size
  claim @position <= old @position + batch_blocks * @scale.block()
  claim @horizon() >= old @horizon()
  claim if result is some(span) {
    old @horizon() == span.start < span.end and span.end + @scale.gap() <= @horizon()
  }

  // A transient can only be returned after a batch's last block. One that's open ends the batch
  // when it's due, and one that starts in the batch isn't due until 31 blocks later.
  block = @scale.block()
  lead = lead_blocks * block
  due = if @open is some(span) { span.end + @scale.gap() + lead - @position } else { input.size }
  count = min(min(input.size, max(due, block)) / block, batch_blocks)

  rises = @meter.find_rises(input[..count * block], count, block)
  (start, end) = (@position, @position + count * block)
  var open = @open
  for i in rises.trailing_zeros()..min(count, rises.bit_width()) {
    invariant if open is some(span) {
      span.start <= max(0, start + min(i, count - 1) * block - lead)
        and span.start < min(span.end, end)
        and span.end - span.start <= longest_blocks * block
        and span.end <= end + hold_blocks * block
    }

    // So the transient that's returned is the one that was open before the batch.
    invariant if @open is some(first) { open?.start == first.start }
    invariant if @open is none and open is some(span) {
      span.start >= @horizon() and span.end >= start + (1 + hold_blocks) * block
    }

    at = start + i * block
    if ((rises >> i) & 1) == 0 { continue }
    span = Span { start: open?.start else max(0, at - lead), end: at + (1 + hold_blocks) * block }
    if span.end - span.start <= longest_blocks * block { open = span }
  }

  (@position, @open) = (end, open)

  span = try @open
  if @position - lead < span.end + @scale.gap() { return none }
  @open = none
  span
}
