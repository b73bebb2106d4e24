// Which input is played, worked out a hop at a time with all of the input in view.

part proofs/playing

import ../core/scale { Scale }
import ../core/speeds { Speed }
import ./detecting { Part, are_in_order, detection, horizon }
import ./matching { best_match }
import ./mixing { Source, blended, copied, copy_of, render }
import ./pacing
import ./sound { piece, swing_of }

// A recording, and the speed of each of its samples.
pub spec data Job { input: List<i16>, scale: Scale, speeds: List<Speed> }

// The same with more input, all at one speed.
pub spec fn Job.then(self, more: [i16], speed: Speed) -> Job {
  Job { input: @input + more, scale: @scale, speeds: @speeds + pacing.all_at(speed, more.size) }
}

// The output so far, the input that follows on from it, and the earliest place where a jump may
// land.
pub spec data Progress { sources: List<Source>, cursor: Int, earliest: Int }

// The whole output. The sound's end fades out, and silence makes up any time that it couldn't.
pub spec fn Job.slowed(self) -> [Int] {
  opaque

  mixing.faded_out(render(@input, @sources()), @fading(), @scale.fade_out())
    + mixing.silence(@silence())
}

// How many samples fade out: those of the last 4 ms that are after the last transient, unless the
// input ends at full speed.
pub spec fn Job.fading(self) -> Int {
  opaque

  if (@speeds.get(@input.size - 1) else 100) == 100 { return 0 }
  min(@scale.fade_out(), @input.size - (detecting.transients(@input, @scale).last()?.end else 0))
}

pub spec fn Job.sources(self) -> [Source] { @passed(@parts()).sources }
pub spec fn Job.silence(self) -> Int { @due(@input.size) - @sources().size }

// The part of the output that's settled even if more input is to come.
pub spec fn Job.ready(self) -> [Int] {
  opaque

  render(@input, @ready_sources())
}

pub spec fn Job.ready_sources(self) -> [Source] { @waiting(@closed(), @tail().start).sources }

// The parts of the input that are copied, in order.
pub spec fn Job.parts(self) -> [Part] { @closed() + [@tail()] }

// Where one of them starts in the output.
pub spec fn Job.place(self, i: Int) -> Int {
  opaque

  parts = @parts()
  part = parts.get(i) else return 0
  @passed(parts[..i + 1]).sources.size - (part.end - part.start)
}

// The transients that have a gap after them.
pub spec fn Job.closed(self) -> [Part] { detection(@input, @scale).closed }

// The end of the input is copied as a transient is. It starts with the one that's open, if any is.
pub spec fn Job.tail(self) -> Part {
  Part { start: horizon(@input, @scale, @input.size / @scale.block()), end: @input.size }
}

// The progress once some parts, and the sound before each, have been played. The search compares
// the hop before a landing too, so nothing lands in the first hop.
pub spec fn Job.passed(self, parts: [Part]) -> Progress {
  opaque

  decreases parts.size

  last = parts.last() else return Progress { sources: [], cursor: 0, earliest: @scale.hop() }
  @arrival(@passed(parts[..parts.size - 1]), last).through(last)
}

// The same, and then the hops that are well before a position where another part may start.
pub spec fn Job.waiting(self, parts: [Part], position: Int) -> Progress {
  @approach(@passed(parts), Part { start: position, end: position }, @scale.look_ahead())
}

// The progress once the sound that makes up a part's time has been played.
pub spec fn Job.arrival(self, from: Progress, part: Part) -> Progress {
  @approach(from, @with_run_up(part, from.earliest), @scale.hop())
}

// What's copied for a part. If a sound dies away in the gap before it, that's copied too, from as
// far back as a run-up goes and still leaves a gap after `earliest`.
pub spec fn Job.with_run_up(self, part: Part, earliest: Int) -> Part {
  opaque

  claim result.end == part.end
    and part.start - @scale.longest_run_up() <= result.start <= part.start
  claim result == part or earliest + @scale.gap() <= result.start

  (gap, reach, block) = (@scale.gap(), @scale.reach(), @scale.block())
  start = max(part.start - @scale.longest_run_up(), earliest + gap)
  earlier = swing_of(piece(@input, start - gap, reach))
  between = swing_of(piece(@input, part.start - gap - reach / 2, reach))
  dies_away = 2 * swing_of(piece(@input, part.start - reach / 2, reach / 2)) < between
    or 32 * swing_of(piece(@input, part.start - block, block)) < between
  if start < part.start and earlier <= 6 * between and dies_away {
    Part { start, end: part.end }
  } else {
    part
  }
}

// How many samples longer the input before a position should become.
pub spec fn Job.owed(self, position: Int) -> Int { pacing.owed(@speeds, position) }

// Where a position is due in the output.
pub spec fn Job.due(self, position: Int) -> Int { position + @owed(position) }

// Plays hops until the cursor is within `margin` of a part.
pub spec fn Job.approach(self, from: Progress, part: Part, margin: Int) -> Progress {
  opaque

  decreases (max(0, part.start + @owed(part.end) - from.sources.size), part.start - from.cursor)

  if from.cursor + max(margin, @scale.hop()) > part.start { return from }
  @approach(@hop(from, part), part, margin)
}

// Copies a hop, or blends back into a similar frame if the cursor has run too far ahead.
pub spec fn Job.hop(self, from: Progress, part: Part) -> Progress {
  (size, cursor) = (@scale.hop(), from.cursor)
  earliest = max(from.earliest, @wanted(from, part))
  if cursor <= earliest + @scale.reach() {
    return Progress {
      sources: from.sources + copied(cursor, cursor + size),
      cursor: cursor + size,
      earliest,
    }
  }

  landing = @landing(cursor, earliest)
  Progress {
    sources: from.sources + blended(cursor, landing, size),
    cursor: landing + size,
    earliest,
  }
}

// Where the cursor should be by now. It keeps to the speeds, but waits in the gap before the next
// part until copying on from there would reach that part's end on time.
pub spec fn Job.wanted(self, from: Progress, part: Part) -> Int {
  (written, limit) = (from.sources.size, min(from.cursor, part.start - @scale.gap()))
  max(pacing.steady(@speeds, @scale, written, from.earliest, limit), written - @owed(part.end))
}

// The middle of the frame that's most like the cursor's, at least a quarter of a hop before it.
pub spec fn Job.landing(self, cursor: Int, earliest: Int) -> Int {
  opaque

  hop = @scale.hop()
  latest = min(earliest + @scale.reach(), cursor - hop / 4)
  target = piece(@input, cursor - hop, 2 * hop)
  earliest
    + best_match(target, piece(@input, earliest - hop, latest - earliest + 2 * hop), @scale.unit)
}

// Copies up to a part's end, and lets no later jump land before that.
pub spec fn Progress.through(self, part: Part) -> Progress {
  Progress {
    sources: @sources + copied(@cursor, part.end),
    cursor: part.end,
    earliest: max(@earliest, part.end),
  }
}

// Whether the progress is one that a player could have before it plays a part.
pub spec fn Job.is_before(self, progress: Progress, part: Part) -> Bool {
  0 <= progress.cursor <= part.start <= part.end <= @input.size
    and progress.cursor <= progress.sources.size <= progress.cursor + @owed(part.end)
    and progress.cursor == reached(progress.sources)
    and @scale.hop() <= progress.earliest <= max(@scale.hop(), part.start)
    and progress.cursor <= progress.earliest + @scale.reach() + @scale.hop()
}

// The input that comes after the last that was heard.
pub spec fn reached(sources: [Source]) -> Int {
  if sources.last() is some(last) { last.to + 1 } else { 0 }
}

// Whether the sources from `first` on are all between two positions.
pub spec fn lie_between(sources: [Source], first: Int, start: Int, end: Int) -> Bool {
  every i in max(0, first)..sources.size {
    start <= sources[i].from < end and start <= sources[i].to < end
  }
}

// The input before this position won't be played again.
pub spec fn Progress.oldest(self) -> Int { min(@cursor, @earliest) }

// How much longer the output is than the input before the cursor.
pub spec fn Progress.added(self) -> Int { @sources.size - @cursor }

// Whether it has only added to the output, with input that was still to be played, up to `end`.
pub spec fn Progress.follows(self, before: Progress, end: Int) -> Bool {
  before.sources.is_prefix_of(@sources)
    and lie_between(@sources, before.sources.size, before.oldest(), end)
    and @oldest() >= before.oldest()
    and @added() >= before.added()
}

// Whether a job is the same as another, but with more input.
pub spec fn Job.extends(self, job: Job) -> Bool {
  @scale == job.scale
    and job.input.is_prefix_of(@input)
    and job.speeds.is_prefix_of(@speeds)
    and job.input.size <= job.speeds.size
}

// Whether a part of the input is copied to the output from `at` on, and is the source of no other
// sample. Only earlier input is heard before it, and only later input after it.
pub spec fn is_heard_once(sources: [Source], part: Part, at: Int) -> Bool {
  end = at + part.end - part.start
  0 <= at <= end <= sources.size and every i, source in sources {
    if i < at {
      max(source.from, source.to) < part.start
    } else if i < end {
      source == copy_of(part.start + i - at)
    } else {
      min(source.from, source.to) >= part.end
    }
  }
}
