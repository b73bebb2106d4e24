// The search's first stage, which tries all 65 candidates in a copy at a rate of about 4 kHz.
//
// A candidate's score is its squared distance from the target, less the energies of the target and
// of the middle candidate, which is the same amount for all. That leaves the energy that it has
// over the middle one, less twice the sum of its products with the target.
//
// The 32 candidates on each side of the middle have a vector lane each. One vector holds every
// other candidate, since a lane multiplies two neighbouring samples at a time.

must not panic

part proofs/coarse

import cpu/simd512
import ../model/matching { is_nearest }
import ../model/sound { distance, distance_by_dots, dot, dots_join, energy, energy_slides, sample }
import ./rows { Byte, Row, SplitRow, Sums, load }
import ./scale { frame_units, reach_units }

const middle = reach_units / 2

// A key is 128 times a candidate's score, plus its number, so the least key settles ties too.
spec fn key(target: [Int], sound: [Int], candidate: Int) -> Int {
  128 * (energy_over_middle(sound, candidate) - 2 * dot(target, 0, sound, candidate, frame_units))
    + candidate
}

spec fn energy_over_middle(sound: [Int], candidate: Int) -> Int {
  opaque

  energy(sound, candidate, frame_units) - energy(sound, middle, frame_units)
}

// The target's samples, as their high and low bytes, with zeros on each side.
pub data Target { high: Padded, low: Padded }
type Padded = [Byte; frame_units + 2 * padding]

const padding = 16

pub spec fn Target.holds(self, samples: [Int]) -> Bool {
  samples.size == frame_units and every i in 0..frame_units + 2 * padding {
    256 * @high[i] + @low[i] == sample(samples, i - padding)
  }
}

pub inline fn Target.new(samples: [i16; frame_units]) -> Target {
  claim result.holds(samples)

  var high: Padded = [0; frame_units + 2 * padding], low: Padded = [0; frame_units + 2 * padding]
  for i in 0..frame_units / 16 {
    for k in 0..16 { high[padding + 16 * i + k] = samples[16 * i + k] >> 8 }
    for k in 0..16 { low[padding + 16 * i + k] = samples[16 * i + k] & 255 }
  }

  Target { high, low }
}

// Returns which of the candidates up to `last` is nearest the target. Ties go to the earliest.
// `frame` is the target's samples, which only proofs read.
pub simd fn nearest(target: Target, sound: [i16], last: Int, frame: ProofOnly<List<i16>>) -> Int {
  require sound.size == frame_units + reach_units, 0 <= last <= reach_units
  proved require target.holds(frame)
  claim 0 <= result <= last
  claim is_nearest(frame, sound, last, result)

  simd512.enable()

  // The target's halves have separate sums, so that no addition waits for the last.
  var early = Products {}, late = Products {}
  for i in 0..frame_units / 4 {
    invariant early.fits(i) and late.fits(i)

    // Each half has the products with its first 2i samples.
    invariant early.are_of(frame, sound, 0, 2 * i)
    invariant late.are_of(frame, sound, frame_units / 2, 2 * i)

    spec (early_before, late_before) = (early, late)
    early = early.plus(target, sound, 2 * i)
    late = late.plus(target, sound, 2 * i + frame_units / 2)
    proof products_go_on(early, early_before, target, frame, sound, 0, 2 * i)
    proof products_go_on(late, late_before, target, frame, sound, frame_units / 2, 2 * i)
  }

  end = target.repeated_pair(frame_units - 1)
  late_1 = late.from_1.plus(end, load(sound, frame_units))
  late_33 = late.from_33.plus(end, load(sound, frame_units + 32))
  proof pair_is_added(late_1, late.from_1, target, frame, 39, sound, 40, 40)
  proof pair_is_added(late_33, late.from_33, target, frame, 39, sound, 72, 40)

  (energy_0, energy_1) = energies_before_middle(sound)
  (energy_33, energy_34) = energies_after_middle(sound)
  keys_0 = keys(energy_0, early.from_0, late.from_0, 0, i32(last))
  keys_1 = keys(energy_1, early.from_1, late_1, 1, i32(last))
  keys_33 = keys(energy_33, early.from_33, late_33, 33, i32(last))
  keys_34 = keys(energy_34, early.from_34, late.from_34, 34, i32(last))
  proof keys_are_right(keys_0, energy_0, early.from_0, late.from_0, frame, sound, 0, 0, last)
  proof keys_are_right(keys_1, energy_1, early.from_1, late_1, frame, sound, 1, 1, last)
  proof keys_are_right(keys_33, energy_33, early.from_33, late_33, frame, sound, 33, 1, last)
  proof keys_are_right(keys_34, energy_34, early.from_34, late.from_34, frame, sound, 34, 0, last)

  side = least_key(keys_0, keys_1, keys_33, keys_34, last)
  best = if last >= middle { min(side, middle_key(target, sound, frame)) } else { side }
  proof least_key_is_nearest(keys_0, keys_1, keys_33, keys_34, frame, sound, last, side, best)
  best.floor_mod(128)
}

// The candidates' products with the target. Each vector is named for its first candidate.
data Products {
  from_0: Sums = Sums {},
  from_1: Sums = Sums {},
  from_33: Sums = Sums {},
  from_34: Sums = Sums {},
}

spec fn Products.fits(self, rows: Int) -> Bool {
  @from_0.fits(rows) and @from_1.fits(rows) and @from_33.fits(rows) and @from_34.fits(rows)
}

// Adds the products with two of the target's samples. The odd candidates take theirs from a sample
// earlier, which lets them share the even candidates' rows of sound.
inline fn Products.plus(self, target: Target, sound: [i16], at: Int) -> Products {
  proved require @fits(frame_units / 4) and 0 <= at <= frame_units - 2
  proved require sound.size == frame_units + reach_units
  claim result.has_pairs(self, target, sound, at)
  claim every rows in 0..=frame_units / 4 {
    if @fits(rows) { result.fits(rows + 1) }
  }

  (even, odd) = (target.repeated_pair(at), target.repeated_pair(at - 1))
  Products {
    from_0: @from_0.plus(even, load(sound, at)),
    from_1: @from_1.plus(odd, load(sound, at)),
    from_33: @from_33.plus(odd, load(sound, at + 32)),
    from_34: @from_34.plus(even, load(sound, at + 34)),
  }
}

inline fn Target.repeated_pair(self, at: Int) -> SplitRow {
  proved require -1 <= at < frame_units
  claim every k in 0..16 {
    result.joined()[2 * k] == @at(at) and result.joined()[2 * k + 1] == @at(at + 1)
  }

  var high: [Byte; 32] = [0; 32], low: [Byte; 32] = [0; 32]
  for k in 0..32 { high[k] = @high[padding + at + k % 2] }
  for k in 0..32 { low[k] = @low[padding + at + k % 2] }
  SplitRow { high, low }
}

// In a vector, `low` has a key's lowest 15 bits, and `high` has the rest.
data Keys { high: [i32; 16], low: [i32; 16] }

const no_low_key: i32 = 1 << 15

spec fn Keys.go_up_to(self, last: Int) -> Bool { @low.all(low => low.floor_mod(128) <= last) }

// The key of a lane that has no candidate, which is above all others.
const no_key = 1 << 46

inline fn middle_key(target: Target, sound: [i16], frame: ProofOnly<List<i16>>) -> Int {
  proved require target.holds(frame) and sound.size == frame_units + reach_units
  claim result.floor_mod(128) == middle
  claim result == key(frame, sound, middle)

  var high: i32 = 0, low: i32 = 0
  for i in 0..frame_units {
    invariant 256 * high + low == dot(frame, 0, sound, middle, i)

    high += i32(target.high[padding + i]) * i32(sound[middle + i])
    low += i32(target.low[padding + i]) * i32(sound[middle + i])
  }

  128 * (-2 * (256 * Int(high) + low)) + middle
}

inline fn keys(energy: Energies, early: Sums, late: Sums, first: i32, last: i32) -> Keys {
  proved require 0 <= first <= 34 and last >= 0
  claim result.go_up_to(last)
  claim result.are_split() and result.are_made_of(energy, early, late, first, last)

  var high = [i32(0); 16], low = [i32(0); 16]
  for k in 0..16 {
    candidate = first + 2 * i32(k)
    low_score = energy.low[k] - 2 * (early.low.sums[k] + late.low.sums[k])
    high_score = energy.high[k] - 2 * (early.high.sums[k] + late.high.sums[k]) + (low_score >> 8)
    high[k] = if candidate <= last { high_score } else { i32.max_value() }
    low[k] = if candidate <= last { (low_score & 255) * 128 + candidate } else { no_low_key }
  }

  Keys { high, low }
}

inline fn least_key(a: Keys, b: Keys, c: Keys, d: Keys, last: Int) -> Int {
  proved require a.go_up_to(last) and b.go_up_to(last) and c.go_up_to(last) and d.go_up_to(last)
  proved require a.are_split() and b.are_split() and c.are_split() and d.are_split()
  claim result.floor_mod(128) <= last
  claim is_least(result, a, b, c, d)

  var high = i32.max_value(), low = no_low_key
  spec var best = 0
  for k in 0..16 {
    invariant every j in 0..k { high <= least_high(a, b, c, d, j) }
    invariant 0 <= best < 16 and high >= least_high(a, b, c, d, best)

    spec best = if least_high(a, b, c, d, k) < high { k } else { best }
    high = min(high, least_high(a, b, c, d, k))
  }

  for k in 0..16 {
    invariant every j in 0..k { low <= least_low(a, b, c, d, j, high) }
    invariant 0 <= low <= no_low_key
    invariant if low < no_low_key {
      any j in 0..k { low == least_low(a, b, c, d, j, high) }
    }

    low = min(low, least_low(a, b, c, d, k, high))
  }

  (Int(high) << 15) + low
}

inline fn least_high(a: Keys, b: Keys, c: Keys, d: Keys, k: Int) -> i32 {
  min(min(a.high[k], b.high[k]), min(c.high[k], d.high[k]))
}

// The least of the low parts in a lane that go with this high one.
inline fn least_low(a: Keys, b: Keys, c: Keys, d: Keys, k: Int, high: i32) -> i32 {
  min(min(a.low_if(k, high), b.low_if(k, high)), min(c.low_if(k, high), d.low_if(k, high)))
}

inline fn Keys.low_if(self, k: Int, high: i32) -> i32 {
  if @high[k] == high { @low[k] } else { no_low_key }
}

// Sums of up to `terms` differences of squares, each of which is 256 times a high lane, plus the
// low one.
data Energies { high: [i32; 16], low: [i32; 16], terms: Terms }
  where high.all(sum => -(terms << 22) <= sum <= terms << 22),
    low.all(sum => 0 <= sum <= terms * 255)

type Terms = Int where 0 <= it <= 64

// What candidates 0, 2, 4… and 1, 3, 5… have over the middle one. Each step back gains a sample at
// the frame's start, and loses one at its end.
inline fn energies_before_middle(sound: [i16]) -> (Energies, Energies) {
  proved require sound.size == frame_units + reach_units
  claim result.0.are_of(sound, 0) and result.1.are_of(sound, 1)

  proof frame_slides(sound)
  (gained, lost) = (load(sound, 0), load(sound, frame_units))
  (even, odd) = (gains(gained, lost, 0), gains(gained, lost, 1))
  pairs = even.plus(odd, 0)

  from_0 = pairs.running_totals(1)
  prove from_0.are_of(sound, 0) by { steps_add_up(pairs, from_0, sound, 0, 1) }
  (from_0, odd.plus(from_0, 1))
}

// The same for candidates 33, 35, 37… and 34, 36, 38…
inline fn energies_after_middle(sound: [i16]) -> (Energies, Energies) {
  proved require sound.size == frame_units + reach_units
  claim result.0.are_of(sound, 33) and result.1.are_of(sound, 34)

  proof frame_slides(sound)
  (gained, lost) = (load(sound, middle + frame_units), load(sound, middle))
  (even, odd) = (gains(gained, lost, 0), gains(gained, lost, 1))
  pairs = even.plus(odd, 0)

  from_34 = pairs.running_totals(-1)
  prove from_34.are_of(sound, 34) by { steps_add_up(pairs, from_34, sound, 34, -1) }
  (even.plus(from_34, -1), from_34)
}

// The differences of the squares of two rows' even samples, or of their odd ones.
inline fn gains(gained: Row, lost: Row, parity: Int) -> Energies {
  proved require 0 <= parity <= 1
  claim result.terms == 1
  claim every k in 0..16 {
    at = 2 * k + parity
    result.lane(k) == gained[at] * gained[at] - lost[at] * lost[at]
  }

  var high = [i32(0); 16], low = [i32(0); 16]
  for k in 0..16 {
    gain = square(gained[2 * k + parity]) - square(lost[2 * k + parity])
    (high[k], low[k]) = (gain >> 8, gain & 255)
  }

  Energies { high, low, terms: 1 }
}

type Square = i32 where 0 <= it <= 1 << 30

inline fn square(sample: i16) -> Square { i32(sample) * i32(sample) }

// Adds to each lane the one of `other` that's `offset` further on, if there is one.
inline fn Energies.plus(self, other: Energies, offset: Int) -> Energies {
  proved require @terms + other.terms <= 64 and -16 <= offset <= 16
  claim result.terms == @terms + other.terms
  claim every k in 0..16 { result.lane(k) == @lane(k) + other.lane(k + offset) }

  var high = [i32(0); 16], low = [i32(0); 16]
  for k in 0..16 {
    high[k] = @high[k] + if 0 <= k + offset < 16 { other.high[k + offset] } else { 0 }
  }

  for k in 0..16 {
    low[k] = @low[k] + if 0 <= k + offset < 16 { other.low[k + offset] } else { 0 }
  }

  Energies { high, low, terms: @terms + other.terms }
}

// Adds to each lane all those after it, or with a direction of -1, all those before it.
inline fn Energies.running_totals(self, direction: Int) -> Energies {
  proved require @terms <= 2 and direction is -1 | 1
  claim result.terms == 16 * @terms
  claim every k in 0..16 { result.lane(k) == @run(k, direction, 16) }

  two = @plus(self, direction)
  four = two.plus(two, 2 * direction)
  eight = four.plus(four, 4 * direction)

  // Each stage doubles the run of lanes that a lane holds the sum of.
  proof {
    runs_double(self, self, two, direction, 1)
    runs_double(self, two, four, direction, 2)
    runs_double(self, four, eight, direction, 4)
    runs_double(self, eight, eight.plus(eight, 8 * direction), direction, 8)
  }

  eight.plus(eight, 8 * direction)
}
