// Finds the frame of input that is most like another, first in a copy at a rate of about 4 kHz, and
// then at the full rate around the best candidate.

must not panic

part proofs/search

import cpu/simd512
import ../model/matching { is_nearest, reduced }
import ../model/sound { distance, distances_agree, is_reduced, mean, piece }
import ./coarse
import ./reduce { least_means, reduce }
import ./refine { refine }
import ./scale { Scale, Unit, frame_units, reach_units }

// The most that one search needs of the reduced-rate copy.
const span_units = frame_units + reach_units
const copy_units = 4 * span_units

// Keeps the reduced-rate copy of one input from each search to the next. Searches mostly overlap,
// and at the usual speeds they're a whole number of units apart, so little of it has to be made
// anew.
pub type Search {
  // The first `count` of these are the means of the units from `start` on.
  means: [i16; copy_units] = [0; copy_units],
  start: Size = 0,
  count: Count = 0,
}

type Count = Int where 0 <= it <= copy_units

pub fn Search.new() -> Search { Search {} }

// Whether the copy is of this input.
pub spec fn Search.tracks(self, input: [i16], unit: Int) -> Bool {
  opaque

  @start + @count * unit <= input.size
    and every i in 0..@count { @means[i] == mean(input, @start + i * unit, unit) }
}

// Returns where in `sound` the frame that is most like `target` starts. Ties go to the earliest.
// `position` is where `sound` starts in the input, which only proofs read.
pub simd fn Search.best_match(
  edit self,
  target: [i16],
  sound: [i16],
  position: Size,
  scale: Scale,
  input: ProofOnly<List<i16>>,
) -> Int {
  require target.size == scale.frame()
  require scale.frame() <= sound.size <= scale.frame() + scale.reach()
  proved require @tracks(input, scale.unit) and sound == piece(input, position, sound.size)
  claim 0 <= result <= sound.size - scale.frame()
  claim @tracks(input, scale.unit)
  claim result == matching.best_match(target, sound, scale.unit)

  simd512.enable()
  unit = scale.unit
  units = sound.size / unit
  first = @cover(sound, units, position, unit, input)

  var small_target = [i16(0); frame_units]
  reduce(target, unit, edit small_target)
  last = units - frame_units
  nearest = coarse.nearest(
    coarse.Target(small_target),
    @means[first..][..span_units],
    last,
    proof_only(small_target),
  )
  proof coarse_stage_is_right(
    target,
    sound,
    unit,
    small_target,
    @means[first..][..span_units],
    nearest,
  )
  refine(target, sound, nearest * unit, unit)
}

// Makes the copy cover a sound, and returns which of its means is the sound's first.
inline fn Search.cover(
  edit self,
  sound: [i16],
  units: Int,
  position: Size,
  unit: Unit,
  input: ProofOnly<List<i16>>,
) -> Int {
  proved require frame_units <= units <= span_units and units * unit <= sound.size
  proved require @tracks(input, unit) and sound == piece(input, position, sound.size)
  claim 0 <= result <= copy_units - span_units
  claim @tracks(input, unit)
  claim every i in 0..units { @means[result + i] == mean(sound, i * unit, unit) }

  offset = position - @start
  var first = offset / unit
  if offset < 0 or first * unit != offset or first > min(@count, copy_units - span_units) {
    (@start, @count, first) = (position, 0, 0)
  }

  if @count < first + units {
    from = min(@count - first, units - least_means)
    reduce(sound[from * unit..], unit, edit @means[first + from..first + units])
    prove every i in first + from..first + units {
      @means[i] == mean(input, @start + i * unit, unit)
    } by {
      mean_of_piece(input, position + from * unit, sound[from * unit..], i - first - from, unit)
    }

    @count = first + units
  }

  prove every i in 0..units { @means[first + i] == mean(sound, i * unit, unit) } by {
    mean_of_piece(input, position, sound, i, unit)
  }

  first
}
