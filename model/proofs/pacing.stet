// Why lengths add up passage by passage, and why later speeds don't change what's owed earlier.

part of pacing

pub proof fn shares_grow(speeds: [Speed], start: Int, end: Int) {
  require 0 <= start <= end
  claim (end - start) * (1 << 64)
    <= shares(speeds, end) - shares(speeds, start)
    <= (end - start) * (2 << 64)
  decreases end

  if end > start { shares_grow(speeds, start, end - 1) }
}

// What's owed never shrinks, and grows by at most a sample for each sample.
pub proof fn owed_grows(speeds: [Speed], start: Int, end: Int) {
  require start <= end
  claim 0 <= owed(speeds, start) <= owed(speeds, end) <= owed(speeds, start) + end - start

  if end >= 0 { shares_grow(speeds, max(0, start), end) }
}

pub proof fn passage_adds_shares(speeds: [Speed], start: Int, end: Int, speed: Speed) {
  require 0 <= start <= end <= speeds.size, every i in start..end { speeds[i] == speed }
  claim shares(speeds, end) == shares(speeds, start) + share(speed) * (end - start)
  decreases end

  if end > start { passage_adds_shares(speeds, start, end - 1, speed) }
}

pub proof fn full_speed_owes_nothing(speeds: [Speed], start: Int, end: Int) {
  require 0 <= start <= end, every i in start..min(end, speeds.size) { speeds[i] == 100 }
  claim shares(speeds, end) == shares(speeds, start) + (1 << 64) * (end - start)
  claim owed(speeds, end) == owed(speeds, start)
  decreases end

  if end > start { full_speed_owes_nothing(speeds, start, end - 1) }
}

// At one speed, the rounding of the shares never shows.
pub proof fn one_speed_is_exact(speeds: [Speed], size: Int, speed: Speed) {
  require 0 <= size <= speeds.size, every i in 0..size { speeds[i] == speed }
  claim shares(speeds, size) == share(speed) * size
  claim size + owed(speeds, size) >= size * 100 / speed
  claim if size <= 1 << 56 { size + owed(speeds, size) == size * 100 / speed }

  passage_adds_shares(speeds, 0, size, speed)
  rounding_is_small(size, speed)
}

proof fn rounding_is_small(size: Int, speed: Speed) {
  require size >= 0

  spec length = (100 * (1 << 64) + speed - 1) / speed * size / (1 << 64)
  claim length >= size * 100 / speed and (size > 1 << 56 or length == size * 100 / speed) by {
    cases speed
  }
}

pub proof fn owed_is_kept(speeds: [Speed], longer: [Speed], position: Int) {
  require speeds.is_prefix_of(longer), position <= speeds.size
  claim shares(longer, position) == shares(speeds, position)
  claim owed(longer, position) == owed(speeds, position)
  decreases position

  if position > 0 { owed_is_kept(speeds, longer, position - 1) }
}

pub proof fn blocks_due_are_near(
  speeds: [Speed],
  block: Int,
  written: Int,
  count: Int,
  limit: Int,
) {
  require block > 0, count * block < limit + block

  spec end = blocks_due(speeds, block, written, count, limit) * block
  claim count * block <= end < limit + block

  decreases limit - count * block

  if count * block < limit {
    blocks_due_are_near(speeds, block, written, count + 1, limit)
  }
}

proof fn blocks_due_are_kept(
  speeds: [Speed],
  longer: [Speed],
  block: Int,
  written: Int,
  count: Int,
  limit: Int,
) {
  require speeds.is_prefix_of(longer), limit <= speeds.size, block > 0
  claim blocks_due(longer, block, written, count, limit)
    == blocks_due(speeds, block, written, count, limit)
  decreases limit - count * block

  if count * block < limit {
    owed_is_kept(speeds, longer, count * block)
    blocks_due_are_kept(speeds, longer, block, written, count + 1, limit)
  }
}

pub proof fn steady_is_kept(
  speeds: [Speed],
  longer: [Speed],
  scale: Scale,
  written: Int,
  earliest: Int,
  limit: Int,
) {
  require speeds.is_prefix_of(longer), earliest >= 0, limit + scale.gap() <= speeds.size
  claim steady(longer, scale, written, earliest, limit)
    == steady(speeds, scale, written, earliest, limit)

  spec (block, first) = (scale.block(), earliest / scale.block() + 1)
  if limit > earliest {
    prove is_even(longer, limit + scale.gap()) == is_even(speeds, limit + scale.gap())
    blocks_due_are_kept(speeds, longer, block, written, first, limit)
    blocks_due_are_near(speeds, block, written, first, limit)
    owed_is_kept(speeds, longer, blocks_due(speeds, block, written, first, limit) * block)
  }
}

// Keeping to the steady position never adds more than is owed a gap after the limit.
pub proof fn steady_is_in_time(
  speeds: [Speed],
  scale: Scale,
  written: Int,
  earliest: Int,
  limit: Int,
) {
  require earliest >= 0, written >= 0, limit + scale.gap() <= speeds.size
  claim steady(speeds, scale, written, earliest, limit)
    >= min(limit, written - owed(speeds, limit + scale.gap()))

  spec (block, first, end) = (scale.block(), earliest / scale.block() + 1, limit + scale.gap())
  if limit > earliest {
    if is_even(speeds, end) {
      one_speed_is_exact(speeds, end, speeds[0])

      // Even at speed 99, a gap owes more than the two roundings can differ by.
      if written * speeds[0] / 100 < limit { gap_covers_rounding(written, end, speeds[0]) }
    } else {
      blocks_due_are_near(speeds, block, written, first, limit)
      owed_grows(speeds, blocks_due(speeds, block, written, first, limit) * block, end)
    }
  }
}

proof fn gap_covers_rounding(written: Int, end: Int, speed: Speed) {
  require written >= 0, written * speed / 100 + 288 <= end
  claim written * speed / 100 >= written - (end * 100 / speed - end) by { cases speed }
}

// From one change to the next, every sample has that change's speed.
pub proof fn speed_after(speed: Speed, changes: [Change], count: Int, position: Int) {
  require 0 <= count <= changes.size
  require every i in 1..changes.size { changes[i - 1].position <= changes[i].position }
  require count == 0 or changes[count - 1].position <= position
  require count == changes.size or position < changes[count].position
  claim speed_at(speed, changes, position)
    == if count == 0 { speed } else { changes[count - 1].speed }
  decreases changes.size

  if count < changes.size {
    // The last change is no earlier than the next, so it comes after the position too.
    changes_are_sorted(changes, count, changes.size - 1)
    speed_after(speed, changes[..changes.size - 1], count, position)
  }
}

proof fn changes_are_sorted(changes: [Change], first: Int, last: Int) {
  require 0 <= first <= last < changes.size
  require every i in 1..changes.size { changes[i - 1].position <= changes[i].position }
  claim changes[first].position <= changes[last].position
  decreases last

  if last > first { changes_are_sorted(changes, first, last - 1) }
}

// The same for a part of the passage that follows the first `count` changes.
pub proof fn passage_has_one_speed(
  speed: Speed,
  changes: [Change],
  count: Int,
  end: Int,
  size: Int,
) {
  require 0 <= count <= changes.size
  require every i in 1..changes.size { changes[i - 1].position <= changes[i].position }

  spec (passage, speeds) = (passage_after(speed, changes, count), speeds_of(speed, changes, size))

  require passage.position <= end <= size, count == changes.size or end <= changes[count].position

  claim every i in passage.position..end { speeds[i] == passage.speed }
  claim shares(speeds, end)
    == shares(speeds, passage.position) + share(passage.speed) * (end - passage.position)

  // Each sample has the passage's speed, so each adds the same share.
  prove every i in passage.position..end { speeds[i] == passage.speed } by {
    speed_after(speed, changes, count, i)
  }

  passage_adds_shares(speeds, passage.position, end, passage.speed)
}

pub spec fn passage_after(speed: Speed, changes: [Change], count: Int) -> Change {
  changes.get(count - 1) else Change { position: 0, speed }
}
