// How well the model keeps time.

import ./detecting { Part, are_spaced, detection }
import ./hearing { parts_are_in_order, parts_are_spaced }
import ./mixing { copied }
import ./playing { Job, Progress, approach_stays_before, passed_stays_before, reached }

// The cursor only gets past the gap before a part once copying on would reach its end on time.
proof fn approach_makes_up_the_time(job: Job, from: Progress, part: Part) {
  spec hop = job.scale.hop()

  require job.is_before(from, part)
  require from.earliest
    <= max(part.start - job.scale.gap(), from.sources.size - hop - job.owed(part.end))

  spec to = job.approach(from, part, hop)
  claim to.sources.size - to.cursor >= job.owed(part.end) - job.scale.reach()

  decreases part.start + job.owed(part.end) - from.sources.size

  if from.cursor + hop <= part.start { approach_makes_up_the_time(job, job.hop(from, part), part) }
}

// No part ends late, and one with a gap before it ends at most a search's width early.
proof fn part_ends_on_time(job: Job, earlier: [Part], part: Part) {
  require are_spaced(earlier, job.scale.gap(), part.start), part.start <= part.end <= job.input.size

  spec early = part.end * 100 / job.speed - job.passed(earlier + [part]).sources.size
  claim early >= 0
  claim if part.start >= job.scale.hop() + job.scale.gap() { early <= job.scale.reach() }

  passed_stays_before(job, earlier, part)
  approach_stays_before(job, job.passed(earlier), part, job.scale.hop())
  if part.start >= job.scale.hop() + job.scale.gap() {
    approach_makes_up_the_time(job, job.passed(earlier), part)
  }
}

pub proof fn silence_is_short(job: Job) {
  claim job.silence() >= 0
  claim if job.tail().start >= job.scale.hop() + job.scale.gap() {
    job.silence() <= job.scale.reach()
  }

  parts_are_spaced(job)
  part_ends_on_time(job, job.closed(), job.tail())
}

pub proof fn transient_ends_on_time(job: Job, i: Int) {
  require 0 <= i < job.closed().size

  spec part = job.closed()[i]
  spec early = part.end * 100 / job.speed - (job.place(i) + part.end - part.start)
  claim if part.start >= job.scale.hop() + job.scale.gap() { 0 <= early <= job.scale.reach() }

  parts_are_spaced(job)
  parts_are_in_order(job.closed(), job.scale.gap(), job.tail().start)
  first_parts_are_spaced(job.closed(), job.scale.gap(), job.tail().start, i)
  part_ends_on_time(job, job.closed()[..i], part)
}

proof fn first_parts_are_spaced(parts: [Part], gap: Int, end: Int, i: Int) {
  require are_spaced(parts, gap, end), 0 <= i < parts.size
  claim are_spaced(parts[..i], gap, parts[i].start)
  decreases parts.size

  if i < parts.size - 1 {
    first_parts_are_spaced(parts[..parts.size - 1], gap, parts[parts.size - 1].start, i)
  }
}

// The tail is under 3 blocks long, or under 121 if it starts with a transient.
pub proof fn tail_is_near_the_end(job: Job) {
  spec (size, tail) = (job.scale.block(), job.tail())
  claim tail.end - tail.start < 121 * size
  claim if detection(job.input, job.scale).open is some(part) {
    tail.end - part.end < 21 * size
  } else {
    tail.end - tail.start < 3 * size
  }

  claim every part in job.closed() {
    11 * size <= part.end and part.start < part.end <= tail.start - job.scale.gap()
  }

  detecting.transients_are_spaced(job.input, job.scale, job.input.size / size)
  parts_are_in_order(job.closed(), job.scale.gap(), tail.start)
}

pub proof fn stream_waits_near_the_tail(job: Job) {
  claim job.tail().start - job.scale.gap() < reached(job.ready_sources()) <= job.input.size

  spec soonest = Part { start: job.tail().start, end: job.tail().start }
  parts_are_spaced(job)
  passed_stays_before(job, job.closed(), soonest)
  approach_stays_before(job, job.passed(job.closed()), soonest, job.scale.gap())
}

proof fn full_speed_never_jumps(job: Job, from: Progress, part: Part) {
  require job.speed == 100, from.cursor >= 0, from.sources == copied(0, from.cursor)

  spec to = job.approach(from, part, job.scale.hop())
  claim to.sources == copied(0, to.cursor)

  decreases part.start - from.cursor

  if from.cursor + job.scale.hop() <= part.start {
    full_speed_never_jumps(job, job.hop(from, part), part)
  }
}

pub proof fn full_speed_copies(job: Job, earlier: [Part], part: Part) {
  require job.speed == 100,
    are_spaced(earlier, job.scale.gap(), part.start),
    part.start <= part.end <= job.input.size
  claim job.passed(earlier + [part]).sources == copied(0, part.end)
  decreases earlier.size

  passed_stays_before(job, earlier, part)
  if earlier.last() is some(last) { full_speed_copies(job, earlier[..earlier.size - 1], last) }

  approach_stays_before(job, job.passed(earlier), part, job.scale.hop())
  full_speed_never_jumps(job, job.passed(earlier), part)
}
