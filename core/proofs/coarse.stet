// What the coarse search's lanes hold at each stage, and why the least key is the nearest frame's.

part of coarse

// Whether these are the products with `size` of the target's samples, from `start` on.
spec fn Products.are_of(self, frame: [Int], sound: [Int], start: Int, size: Int) -> Bool {
  has_products(@from_0, frame, start, sound, start, size)
    and has_products(@from_1, frame, start - 1, sound, start, size)
    and has_products(@from_33, frame, start - 1, sound, start + 32, size)
    and has_products(@from_34, frame, start, sound, start + 34, size)
}

// Each lane starts two samples further into the sound than the one before.
spec fn has_products(sums: Sums, frame: [Int], i: Int, sound: [Int], j: Int, size: Int) -> Bool {
  every k in 0..16 { sums.lane(k) == dot(frame, i, sound, j + 2 * k, size) }
}

// Whether each lane has gained the products of the target's pair at `i` with its own pair of sound.
spec fn has_pair(after: Sums, before: Sums, target: Target, i: Int, sound: [Int], j: Int) -> Bool {
  every k in 0..16 {
    after.lane(k)
      == before.lane(k)
        + target.at(i) * sample(sound, j + 2 * k)
        + target.at(i + 1) * sample(sound, j + 2 * k + 1)
  }
}

spec fn Products.has_pairs(self, before: Products, target: Target, sound: [Int], at: Int) -> Bool {
  has_pair(@from_0, before.from_0, target, at, sound, at)
    and has_pair(@from_1, before.from_1, target, at - 1, sound, at)
    and has_pair(@from_33, before.from_33, target, at - 1, sound, at + 32)
    and has_pair(@from_34, before.from_34, target, at, sound, at + 34)
}

spec fn Target.at(self, i: Int) -> Int {
  256 * sample(@high, padding + i) + sample(@low, padding + i)
}

spec fn Keys.lane(self, k: Int) -> Int { 32_768 * sample(@high, k) + sample(@low, k) }

// Whether these are the keys of every other candidate from `first` on.
spec fn Keys.are_of(self, frame: [Int], sound: [Int], first: Int, last: Int) -> Bool {
  every k in 0..16 {
    if first + 2 * k <= last {
      @lane(k) == key(frame, sound, first + 2 * k) < no_key
    } else {
      @lane(k) == no_key
    }
  }
}

spec fn Keys.are_made_of(
  self,
  energy: Energies,
  early: Sums,
  late: Sums,
  first: Int,
  last: Int,
) -> Bool {
  every k in 0..16 {
    if first + 2 * k <= last {
      @lane(k)
        == 128 * (energy.lane(k) - 2 * (early.lane(k) + late.lane(k))) + first + 2 * k
        < no_key
    } else {
      @lane(k) == no_key
    }
  }
}

spec fn Keys.are_split(self) -> Bool { @low.all(low => 0 <= low <= no_low_key) }

spec fn Keys.has(self, key: Int) -> Bool {
  any k in 0..16 { @lane(k) == key }
}

spec fn Keys.start_at(self, key: Int) -> Bool {
  every k in 0..16 { @lane(k) >= key }
}

spec fn is_least(key: Int, a: Keys, b: Keys, c: Keys, d: Keys) -> Bool {
  (a.has(key) or b.has(key) or c.has(key) or d.has(key))
    and a.start_at(key)
    and b.start_at(key)
    and c.start_at(key)
    and d.start_at(key)
}

// A lane's sum, which is 0 if there's no such lane.
spec fn Energies.lane(self, k: Int) -> Int { 256 * sample(@high, k) + sample(@low, k) }

// Whether these are what every other candidate from `first` on has over the middle one.
spec fn Energies.are_of(self, sound: [Int], first: Int) -> Bool {
  every k in 0..16 { @lane(k) == energy_over_middle(sound, first + 2 * k) }
}

// What `count` lanes add up to, from lane `k` on in some direction.
spec fn Energies.run(self, k: Int, direction: Int, count: Int) -> Int {
  decreases count

  if count <= 1 { return @lane(k) }
  @run(k, direction, count / 2) + @run(k + count / 2 * direction, direction, count / 2)
}

proof fn pair_is_added(
  after: Sums,
  before: Sums,
  target: Target,
  frame: [Int],
  i: Int,
  sound: [Int],
  j: Int,
  size: Int,
) {
  require target.holds(frame), size >= 0, -1 <= i + size < frame_units
  require has_products(before, frame, i, sound, j, size),
    has_pair(after, before, target, i + size, sound, j + size)
  claim has_products(after, frame, i, sound, j, size + 2)
}

proof fn products_go_on(
  after: Products,
  before: Products,
  target: Target,
  frame: [Int],
  sound: [Int],
  start: Int,
  size: Int,
) {
  require target.holds(frame), start >= 0, size >= 0, start + size < frame_units
  require before.are_of(frame, sound, start, size),
    after.has_pairs(before, target, sound, start + size)
  claim after.are_of(frame, sound, start, size + 2)

  // The odd candidates are a sample behind in the target.
  pair_is_added(after.from_0, before.from_0, target, frame, start, sound, start, size)
  pair_is_added(after.from_1, before.from_1, target, frame, start - 1, sound, start, size)
  pair_is_added(after.from_33, before.from_33, target, frame, start - 1, sound, start + 32, size)
  pair_is_added(after.from_34, before.from_34, target, frame, start, sound, start + 34, size)
}

// An odd candidate's products begin a sample early and end a sample late, on the target's padding.
proof fn halves_join(frame: [Int], sound: [Int], candidate: Int, odd: Int) {
  require frame.size == frame_units, 0 <= odd <= 1
  claim dot(frame, 0, sound, candidate, frame_units)
    == dot(frame, -odd, sound, candidate - odd, 40)
      + dot(frame, 40 - odd, sound, candidate - odd + 40, 40 + 2 * odd)

  dots_join(frame, -odd, sound, candidate - odd, 40, 40 + 2 * odd)
  dots_join(frame, -odd, sound, candidate - odd, odd, frame_units + odd)
}

proof fn keys_are_right(
  keys: Keys,
  energy: Energies,
  early: Sums,
  late: Sums,
  frame: [Int],
  sound: [Int],
  first: Int,
  odd: Int,
  last: Int,
) {
  require frame.size == frame_units, 0 <= odd <= 1
  require keys.are_made_of(energy, early, late, first, last), energy.are_of(sound, first)
  require has_products(early, frame, -odd, sound, first - odd, 40)
  require has_products(late, frame, 40 - odd, sound, first - odd + 40, 40 + 2 * odd)
  claim keys.are_of(frame, sound, first, last)

  prove every k in 0..16 {
    early.lane(k) + late.lane(k) == dot(frame, 0, sound, first + 2 * k, frame_units)
  } by {
    halves_join(frame, sound, first + 2 * k, odd)
  }
}

proof fn least_key_is_nearest(
  a: Keys,
  b: Keys,
  c: Keys,
  d: Keys,
  frame: [Int],
  sound: [Int],
  last: Int,
  side: Int,
  best: Int,
) {
  require frame.size == frame_units, 0 <= last <= reach_units, is_least(side, a, b, c, d)
  require a.are_of(frame, sound, 0, last), b.are_of(frame, sound, 1, last)
  require c.are_of(frame, sound, 33, last), d.are_of(frame, sound, 34, last)
  require best == if last >= middle { min(side, key(frame, sound, middle)) } else { side }
  claim is_nearest(frame, sound, last, best.floor_mod(128))

  prove side <= a.lane(0) < no_key
  prove side.floor_mod(128) <= last and side == key(frame, sound, side.floor_mod(128))

  spec at = best.floor_mod(128)
  prove every other in 0..=last { best <= key(frame, sound, other) } by {
    prove if other < middle { side <= a.lane(other / 2) and side <= b.lane(other / 2) }
    prove if other > middle {
      side <= c.lane((other - 33) / 2) and side <= d.lane((other - 33) / 2)
    }
  }

  prove every other in 0..=last {
    key(frame, sound, other) - other - (best - at)
      == 128 * (
        distance(frame, 0, sound, other, frame_units) - distance(frame, 0, sound, at, frame_units)
      )
  } by {
    distance_by_dots(frame, 0, sound, other, frame_units)
  }
}

proof fn frame_slides(sound: [Int]) {
  require sound.size == frame_units + reach_units
  claim energy_over_middle(sound, middle) == 0
  claim every at in 0..reach_units {
    energy_over_middle(sound, at + 1) - energy_over_middle(sound, at)
      == sound[at + frame_units] * sound[at + frame_units] - sound[at] * sound[at]
  } by {
    energy_slides(sound, at, frame_units)
  }
}

proof fn runs_double(lanes: Energies, short: Energies, long: Energies, direction: Int, count: Int) {
  require direction is -1 | 1, count >= 1
  require every k in 0..16 { short.lane(k) == lanes.run(k, direction, count) }
  require every k in 0..16 {
    long.lane(k) == short.lane(k) + short.lane(k + count * direction)
  }

  claim every k in 0..16 { long.lane(k) == lanes.run(k, direction, 2 * count) } by {
    if not (0 <= k + count * direction < 16) {
      run_past_the_end(lanes, k + count * direction, direction, count)
    }
  }
}

proof fn run_past_the_end(lanes: Energies, k: Int, direction: Int, count: Int) {
  require (direction == 1 and k >= 16) or (direction == -1 and k < 0)
  claim lanes.run(k, direction, count) == 0
  decreases count

  if count > 1 {
    run_past_the_end(lanes, k, direction, count / 2)
    run_past_the_end(lanes, k + count / 2 * direction, direction, count / 2)
  }
}

// The steps from a candidate towards the middle add up to what it has over the middle.
proof fn steps_add_up(steps: Energies, totals: Energies, sound: [Int], first: Int, direction: Int) {
  require (first, direction) is (0, 1) | (34, -1), energy_over_middle(sound, middle) == 0
  require every k in 0..16 {
    steps.lane(k)
      == energy_over_middle(sound, first + 2 * k)
        - energy_over_middle(sound, first + 2 * (k + direction))
  }

  require every k in 0..16 { totals.lane(k) == steps.run(k, direction, 16) }
  claim every k in 0..16 { totals.lane(k) == energy_over_middle(sound, first + 2 * k) } by {
    cases k, direction
  }
}
