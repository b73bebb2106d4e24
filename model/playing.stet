// Which input is played, worked out a hop at a time with all of the input in view.

import ../core/player { Speed }
import ../core/scale { Scale }
import ./detecting { Part }
import ./matching { best_match }
import ./mixing { Source, copied, faded }
import ./sound { piece }

// A recording, and how it's to be slowed.
pub spec data Job { input: List<i16>, scale: Scale, speed: Speed }

// The output so far, the input that follows on from it, and the earliest place where a jump may
// land.
pub spec data Progress { sources: List<Source>, cursor: Int, earliest: Int }

// How many samples longer the input before a position should become.
pub spec fn Job.owed(self, position: Int) -> Int { position * 100 / @speed - position }

// Plays hops until the cursor is within `margin` of a part.
pub spec fn Job.approach(self, from: Progress, part: Part, margin: Int) -> Progress {
  opaque

  decreases (max(0, part.start + @owed(part.end) - from.sources.size), part.start - from.cursor)

  if from.cursor + max(margin, @scale.hop()) > part.start { return from }
  @approach(@hop(from, part), part, margin)
}

// Copies a hop, or fades back to a similar frame if the cursor has run too far ahead.
pub spec fn Job.hop(self, from: Progress, part: Part) -> Progress {
  (size, cursor) = (@scale.hop(), from.cursor)
  earliest = max(from.earliest, @wanted(from.sources.size, part))
  if cursor <= earliest + @scale.reach() {
    return Progress {
      sources: from.sources + copied(cursor, cursor + size),
      cursor: cursor + size,
      earliest,
    }
  }

  landing = @landing(cursor, earliest)
  Progress {
    sources: from.sources + faded(cursor, landing, size),
    cursor: landing + size,
    earliest,
  }
}

// Where the cursor should be once so many samples are written. It keeps to the speed, but waits in
// the gap before the next part until copying on from there would reach that part's end on time.
pub spec fn Job.wanted(self, written: Int, part: Part) -> Int {
  max(min(written * @speed / 100, part.start - @scale.gap()), written - @owed(part.end))
}

// The middle of the frame that's most like the cursor's, at least a quarter of a hop before it.
pub spec fn Job.landing(self, cursor: Int, earliest: Int) -> Int {
  opaque

  hop = @scale.hop()
  latest = min(earliest + @scale.reach(), cursor - hop / 4)
  target = piece(@input, cursor - hop, 2 * hop)
  earliest
    + best_match(target, piece(@input, earliest - hop, latest - earliest + 2 * hop), @scale.unit)
}

// Copies up to a part's end, and lets no later jump land before that.
pub spec fn Progress.through(self, part: Part) -> Progress {
  Progress {
    sources: @sources + copied(@cursor, part.end),
    cursor: part.end,
    earliest: max(@earliest, part.end),
  }
}
