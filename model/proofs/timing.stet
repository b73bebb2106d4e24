// Why the model keeps time as well as it does.

import ../../core/scale { Scale }
import ../detecting { Part, are_in_order, detection }
import ../mixing { copied }
import ../pacing
import ../playing {
  Job, Progress, approach_stays_before, arrival_stays_before, passed_stays_before, reached,
}
import ./hearing { parts_are_in_order, parts_are_sorted }

// The cursor only gets past the gap before a part once copying on would reach its end on time.
proof fn approach_makes_up_the_time(job: Job, from: Progress, part: Part) {
  spec hop = job.scale.hop()

  require job.is_before(from, part)
  require from.earliest
    <= max(part.start - job.scale.gap(), from.sources.size - hop - job.owed(part.end))

  spec to = job.approach(from, part, hop)
  claim to.sources.size - to.cursor >= job.owed(part.end) - job.scale.reach()

  decreases part.start + job.owed(part.end) - from.sources.size

  if from.cursor + hop <= part.start { approach_makes_up_the_time(job, job.hop(from, part), part) }
}

// Whether there's a gap to repeat between some parts and a position. Nothing lands in the first
// hop.
pub spec fn leave_a_gap(parts: [Part], position: Int, scale: Scale) -> Bool {
  max(parts.last()?.end else 0, scale.hop()) + scale.gap() <= position
}

// No part ends late, and one with a gap before it ends at most a search's width early.
proof fn part_ends_on_time(job: Job, earlier: [Part], part: Part) {
  require are_in_order(earlier, part.start), part.start <= part.end <= job.input.size

  spec early = job.due(part.end) - job.passed(earlier + [part]).sources.size
  claim early >= 0
  claim if leave_a_gap(earlier, part.start, job.scale) { early <= job.scale.reach() }

  passed_stays_before(job, earlier, part)
  spec from = job.passed(earlier)
  arrival_stays_before(job, from, part)
  if leave_a_gap(earlier, part.start, job.scale) {
    approach_makes_up_the_time(job, from, job.with_run_up(part, from.earliest))
  }
}

pub proof fn silence_is_short(job: Job) {
  claim job.silence() >= 0
  claim if leave_a_gap(job.closed(), job.tail().start, job.scale) {
    job.silence() <= job.scale.reach()
  }

  parts_are_in_order(job)
  part_ends_on_time(job, job.closed(), job.tail())
}

pub proof fn transient_ends_on_time(job: Job, i: Int) {
  require 0 <= i < job.closed().size

  spec part = job.closed()[i]
  spec early = job.due(part.end) - (job.place(i) + part.end - part.start)
  claim early >= 0
  claim if leave_a_gap(job.closed()[..i], part.start, job.scale) { early <= job.scale.reach() }

  // Time that has been made up is never lost again.
  claim job.silence() <= early + job.owed(job.input.size) - job.owed(part.end)

  parts_are_in_order(job)
  parts_are_sorted(job.closed(), job.tail().start)
  first_parts_are_in_order(job.closed(), job.tail().start, i)
  part_ends_on_time(job, job.closed()[..i], part)
  added_time_is_kept(job, job.closed(), job.tail(), i)
}

proof fn added_time_is_kept(job: Job, earlier: [Part], last: Part, i: Int) {
  require are_in_order(earlier, last.start), last.start <= last.end <= job.input.size
  require 0 <= i < earlier.size
  claim job.passed(earlier[..i + 1]).added() <= job.passed(earlier + [last]).added()
  decreases earlier.size

  passed_stays_before(job, earlier, last)
  arrival_stays_before(job, job.passed(earlier), last)
  spec (rest, previous) = (earlier[..earlier.size - 1], earlier[earlier.size - 1])
  if i < rest.size { added_time_is_kept(job, rest, previous, i) }
}

proof fn first_parts_are_in_order(parts: [Part], end: Int, i: Int) {
  require are_in_order(parts, end), 0 <= i < parts.size
  claim are_in_order(parts[..i], parts[i].start)
  decreases parts.size

  if i < parts.size - 1 {
    first_parts_are_in_order(parts[..parts.size - 1], parts[parts.size - 1].start, i)
  }
}

// The tail is under 3 blocks long, or under 121 if it starts with a transient.
pub proof fn tail_is_near_the_end(job: Job) {
  spec (size, tail) = (job.scale.block(), job.tail())
  claim tail.end - tail.start < 121 * size
  claim if detection(job.input, job.scale).open is some(part) {
    tail.end - part.end < 21 * size
  } else {
    tail.end - tail.start < 3 * size
      and job.closed().all(part => part.end + job.scale.gap() <= tail.start)
  }

  claim every part in job.closed() {
    11 * size <= part.end and part.start < part.end <= tail.start
  }

  detecting.transients_are_in_order(job.input, job.scale, job.input.size / size)
  parts_are_sorted(job.closed(), tail.start)
}

pub proof fn stream_waits_near_the_tail(job: Job) {
  claim job.tail().start - job.scale.look_ahead() < reached(job.ready_sources()) <= job.input.size

  spec soonest = Part { start: job.tail().start, end: job.tail().start }
  parts_are_in_order(job)
  passed_stays_before(job, job.closed(), soonest)
  approach_stays_before(job, job.passed(job.closed()), soonest, job.scale.look_ahead())
}

proof fn full_speed_never_jumps(job: Job, from: Progress, part: Part) {
  require job.speeds.all(speed => speed == 100),
    from.cursor >= 0,
    from.sources == copied(0, from.cursor)

  spec to = job.approach(from, part, job.scale.hop())
  claim to.sources == copied(0, to.cursor)

  decreases part.start - from.cursor

  if from.cursor + job.scale.hop() <= part.start {
    pacing.full_speed_owes_nothing(job.speeds, 0, max(0, part.end))
    full_speed_never_jumps(job, job.hop(from, part), part)
  }
}

pub proof fn full_speed_copies(job: Job, earlier: [Part], part: Part) {
  require job.speeds.all(speed => speed == 100),
    are_in_order(earlier, part.start),
    part.start <= part.end <= job.input.size
  claim job.passed(earlier + [part]).sources == copied(0, part.end)
  decreases earlier.size

  passed_stays_before(job, earlier, part)
  if earlier.last() is some(last) { full_speed_copies(job, earlier[..earlier.size - 1], last) }

  spec from = job.passed(earlier)
  arrival_stays_before(job, from, part)
  full_speed_never_jumps(job, from, job.with_run_up(part, from.earliest))
}
