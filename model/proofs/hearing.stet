// Why the model has each transient, and the end of the input, heard just once.

import ../detecting { Part, are_in_order, transients }
import ../mixing { render }
import ../playing { Job, arrival_stays_before, is_heard_once, lie_between, passed_stays_before }

pub proof fn transient_is_heard_once(job: Job, i: Int) {
  spec all = transients(job.input, job.scale)

  require 0 <= i < all.size

  spec (part, at) = (all[i], job.place(i))
  spec end = at + part.end - part.start
  claim is_heard_once(job.sources(), part, at) and 0 <= part.start < part.end <= job.input.size
  claim render(job.input, job.sources())[at..end] == job.input[part.start..part.end]
  claim end <= job.sources().size - job.fading()
  claim if i + 1 < all.size { end <= job.place(i + 1) }

  parts_are_in_order(job)
  spec parts = job.parts()
  prove part.start == parts[i].start < part.end <= parts[i].end by {
    parts_are_sorted(job.closed(), job.tail().start)
  }

  part_is_heard_once(job, job.closed(), job.tail(), i)
  ending_is_heard_once(job)
  fade_follows_transients(job)
  prove job.sources()[end - 1].from == part.end - 1
  if i + 1 < all.size { part_is_heard_once(job, job.closed(), job.tail(), i + 1) }
}

// The sound ends with a copy of the input's last 4 ms, which aren't heard anywhere else.
pub proof fn ending_is_heard_once(job: Job) {
  spec size = min(job.input.size, job.scale.fade_out())
  spec last = Part { start: job.input.size - size, end: job.input.size }
  claim is_heard_once(job.sources(), last, job.sources().size - size)

  detecting.transients_are_in_order(job.input, job.scale, job.input.size / job.scale.block())
  part_is_heard_once(job, job.closed(), job.tail(), job.closed().size)
}

// The fade is in the last 4 ms, and after every transient.
pub proof fn fade_follows_transients(job: Job) {
  claim 0 <= job.fading() <= min(job.input.size, job.scale.fade_out())
  claim every part in transients(job.input, job.scale) { part.end <= job.input.size - job.fading() }

  parts_are_in_order(job)
  parts_are_sorted(job.closed(), job.tail().start)
}

// If the input ends slowed, a sample of its last 4 ms is either in a transient or in the fade.
pub proof fn fade_takes_all_it_may(job: Job, at: Int) {
  spec size = job.input.size

  require max(0, size - job.scale.fade_out()) <= at < size == job.speeds.size

  claim if job.speeds[size - 1] == 100 {
    job.fading() == 0
  } else {
    at >= size - job.fading()
      or transients(job.input, job.scale).any(part => part.start <= at < part.end)
  }

  detecting.transients_are_in_order(job.input, job.scale, size / job.scale.block())
}

pub proof fn sources_are_in_the_input(job: Job) {
  claim lie_between(job.sources(), 0, 0, job.input.size)

  parts_are_in_order(job)
  passed_stays_before(job, job.closed(), job.tail())
  arrival_stays_before(job, job.passed(job.closed()), job.tail())
  prove job.parts()[..job.closed().size] == job.closed()
}

// The last part is the only one that may be empty, and it isn't if it starts with a transient.
pub proof fn parts_are_in_order(job: Job) {
  claim are_in_order(job.closed(), job.tail().start)
  claim 0 <= job.tail().start <= job.input.size
  claim if detecting.detection(job.input, job.scale).open is some(part) {
    part.start < min(part.end, job.input.size)
  }

  detecting.transients_are_in_order(job.input, job.scale, job.input.size / job.scale.block())
}

pub proof fn parts_are_sorted(parts: [Part], end: Int) {
  require are_in_order(parts, end)
  claim end >= 0
  claim every part in parts { 0 <= part.start < part.end <= end }
  claim every i in 1..parts.size { parts[i - 1].end <= parts[i].start }
  decreases parts.size

  if parts.last() is some(last) { parts_are_sorted(parts[..parts.size - 1], last.start) }
}

// A part is heard once when it's played, and all that's played later comes from after it.
proof fn part_is_heard_once(job: Job, earlier: [Part], last: Part, i: Int) {
  require are_in_order(earlier, last.start), last.start <= last.end <= job.input.size
  require 0 <= i <= earlier.size

  spec parts = earlier + [last]
  spec at = job.passed(parts[..i + 1]).sources.size - (parts[i].end - parts[i].start)
  claim is_heard_once(job.passed(parts).sources, parts[i], at)
    and 0 <= parts[i].start <= parts[i].end <= last.end

  decreases earlier.size

  spec before = job.passed(earlier)
  spec near = job.arrival(before, last)
  passed_stays_before(job, earlier, last)
  arrival_stays_before(job, before, last)
  prove parts[..earlier.size] == earlier
  prove job.passed(parts) == near.through(last)
  if i == earlier.size {
    prove lie_between(near.sources, 0, 0, last.start)
  } else {
    spec (rest, previous) = (earlier[..earlier.size - 1], earlier[earlier.size - 1])
    prove rest + [previous] == earlier and earlier[..i + 1] == parts[..i + 1]
    part_is_heard_once(job, rest, previous, i)
    prove is_heard_once(near.sources, parts[i], at)
  }
}
