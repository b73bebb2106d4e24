// Remembers what the speeds of the input so far ask for, in a fixed amount of memory.
//
// The speed may change at every sample, but transients start and end with blocks. So it's enough
// to keep what's owed at the end of each recent block, and at the end of the input.

import ../model/pacing { all_at, shares }
import ./buffer { max_position }
import ./scale { Scale, kept_blocks }
import ./speeds { Speed, added_length, one_sample, share }

pub type Schedule {
  pub readonly scale: Scale,
  // The number of samples so far.
  pub readonly end: Size = 0,
  // The speed of the last of them.
  pub readonly last_speed: Speed = 100,
  // The first `even_size` of them have the first one's speed, and the next has another. Up to there
  // a formula says what's owed, so the next two fields are left alone until the speed changes.
  first_speed: Speed = 100,
  even_size: Size = 0,
  // The sum of all the samples' shares.
  length: i128 = 0,
  // What's owed after `n` blocks is at `n % kept_blocks`.
  recent: List<Size>,
  // The speed of every sample, which claims are stated in terms of.
  pub readonly speeds: ProofOnly<List<Speed>> = proof_only([]),
}
  claim @even_size <= @end <= max_position and @speeds.size == @end
  claim @last_speed == (@speeds.last() else 100)
  claim every i in 0..@even_size { @speeds[i] == @first_speed }
  claim if @even_size < @end {
    @even_size > 0 and @speeds[@even_size] != @first_speed and @length == shares(@speeds, @end)
  }
  claim @recent.size == kept_blocks
  claim holds(@recent, @speeds, @scale.block(), @even_size / @scale.block(), @end / @scale.block())

// Whether `recent` holds what's owed after each count of blocks that's over `first`, up to `last`.
spec fn holds(recent: [Size], speeds: [Speed], block: Int, first: Int, last: Int) -> Bool {
  recent.size == kept_blocks and every n in max(first, last - kept_blocks) + 1..=last {
    recent[n.floor_mod(kept_blocks)] == pacing.owed(speeds, n * block)
  }
}

pub fn Schedule.new(scale: Scale) -> Schedule {
  claim result.scale == scale and result.end == 0

  Schedule { scale, recent: List.filled(kept_blocks, 0) }
}

// Whether it still knows about the input from a position on.
pub spec fn Schedule.reaches_back(self, position: Int) -> Bool {
  @even_size == @end or @end - position < kept_blocks * @scale.block()
}

// Adds samples at the end, all at one speed.
pub inline fn Schedule.add(edit self, count: Size, speed: Speed) {
  proved require @end + count <= max_position
  claim @scale == old @scale and @speeds == old @speeds + all_at(speed, count)
  claim if old @end == 0 { @reaches_back(0) }
  claim never allocates

  if count == 0 { return }
  if @even_size < @end or (@end > 0 and speed != @first_speed) {
    @add_uneven(count, speed)
    return
  }

  @end += count
  (@first_speed, @last_speed, @even_size) = (speed, speed, @end)
  @speeds = proof_only(@speeds + all_at(speed, count))
}

// The same from the first change on. It's kept apart so that tiny chunks at one speed stay cheap.
fn Schedule.add_uneven(edit self, count: Size, speed: Speed) {
  proved require count > 0 and @end + count <= max_position
  proved require @even_size < @end or (@end > 0 and speed != @first_speed)
  claim @scale == old @scale and @speeds == old @speeds + all_at(speed, count)

  start = @end
  spec before = @speeds
  @end += count
  @last_speed = speed
  @speeds = proof_only(@speeds + all_at(speed, count))
  proof pacing.owed_is_kept(before, @speeds, start)
  if @even_size == start {
    proof pacing.one_speed_is_exact(@speeds, start, @first_speed)
    @length = share(@first_speed) * start
  }

  (block, each_share) = (@scale.block(), share(speed))
  proof holding_is_kept(@recent, before, @speeds, block, @even_size / block, start / block)
  for n in start / block + 1..@end / block + 1 {
    invariant holds(@recent, @speeds, block, @even_size / block, n - 1)

    proof pacing.passage_adds_shares(@speeds, start, n * block, speed)
    length = @length + each_share * (n * block - start)
    @recent[n % kept_blocks] = Int(length / one_sample) - n * block
  }

  proof pacing.passage_adds_shares(@speeds, start, @end, speed)
  @length += each_share * count
}

proof fn holding_is_kept(
  recent: [Size],
  speeds: [Speed],
  longer: [Speed],
  block: Int,
  first: Int,
  last: Int,
) {
  require speeds.is_prefix_of(longer), block > 0, last * block <= speeds.size
  require holds(recent, speeds, block, first, last)
  claim holds(recent, longer, block, first, last)
}

// How many samples longer the input before a position should become. That has to be the end of a
// block, or of the input.
pub fn Schedule.owed(self, position: Size) -> Size {
  proved require position <= @end and @reaches_back(position)
  proved require position % @scale.block() == 0 or position == @end
  claim result == pacing.owed(@speeds, position)

  if position <= @even_size {
    proof pacing.one_speed_is_exact(@speeds, position, @first_speed)
    return added_length(position, @first_speed)
  }

  if position == @end { return Int(@length / one_sample) - position }
  blocks = position / @scale.block()
  prove @recent[blocks.floor_mod(kept_blocks)] == pacing.owed(@speeds, blocks * @scale.block())
  @recent[blocks % kept_blocks]
}

// The input that should be playing once so many samples are written. It only matters between
// `earliest` and `limit`, and it's never past the limit.
pub fn Schedule.steady(self, written: Size, earliest: Size, limit: Int) -> Int {
  proved require limit + @scale.gap() <= @end and @reaches_back(earliest)
  claim result == pacing.steady(@speeds, @scale, written, earliest, limit)

  if limit <= earliest { return limit }
  if limit + @scale.gap() <= @even_size { return min(limit, written * @first_speed / 100) }

  block = @scale.block()
  var blocks = earliest / block + 1
  while blocks * block < limit and blocks * block + @owed(blocks * block) < written {
    invariant pacing.blocks_due(@speeds, block, written, blocks, limit)
      == pacing.blocks_due(@speeds, block, written, earliest / block + 1, limit)
    decreases limit - blocks * block

    blocks += 1
  }

  min(limit, written - @owed(blocks * block))
}
