// A plain version of the whole package, to compare it with. It sees all of the input at once, finds
// the transients first, and has no buffers or vector code. Lengths are in units of about 0.25 ms.

import random
import slowspeech { Change, Changes, Span, Speed, find_transients, stretch, stretch_with_changes }
import ./helpers/changes { Moves, by_turns, changes_of, each_speed }
import ./helpers/sounds { Pieces, clicks, phrase, render, tone }

fn plain_transients(input: [Int], unit: Int) -> List<(Int, Int)> {
  size = 8 * unit
  blocks = List.filled_by(input.size / size, i => copy input[i * size..(i + 1) * size])
  levels = blocks.map(block => block.sum(sample => sample * sample))
  edges = blocks.map(block => distance(block[1..], block[..size - 1]))
  delayed = [0] + input
  full_edges = List.filled_by(blocks.size, i => distance(blocks[i], delayed[i * size..]))

  var found = List<(Int, Int)>()
  for i in 0..blocks.size {
    is_sharper = rises(edges, i, size) and past(full_edges, i).all(full => edges[i] > 2 * full)
    if not rises(levels, i, size) and not is_sharper { continue }
    (start, end) = (max(0, i - 2) * size, (i + 11) * size)
    if edit found.last() is some(last) {
      if start < last.1 + 144 * unit and end - last.0 <= 800 * unit {
        last.1 = end
        continue
      }

      last.1 = min(last.1, start)
    }

    found.push((start, end))
  }

  found
}

fn rises(energies: [Int], i: Int, size: Int) -> Bool {
  energies[i] > 64 * size and past(energies, i).all(earlier => energies[i] > 4 * earlier)
}

fn past(energies: [Int], i: Int) -> [Int] { energies[max(0, i - 11)..max(0, i - 1)] }

fn distance(a: [Int], b: [Int]) -> Int {
  var total = 0
  for i in 0..a.size { total += (a[i] - b[i]) * (a[i] - b[i]) }
  total
}

fn plain_match(target: [Int], sound: [Int], unit: Int) -> Int {
  small_target = List.filled_by(80, i => target[i * unit..][..unit].sum() / unit)
  small_sound = List.filled_by(sound.size / unit, i => sound[i * unit..][..unit].sum() / unit)
  coarse = List.filled_by(small_sound.size - 79, at => distance(small_target, small_sound[at..]))
  var best = unit * (coarse.find_min_by(value => value) else panic("there's a candidate"))
  var step = unit
  while step > 1 {
    step = step.ceil_div(2)
    nearby = [best, best - step, best + step].filter(at => 0 <= at <= sound.size - target.size)
    best = nearby.min_by(at => distance(target, sound[at..])) else panic("best is among them")
  }

  best
}

fn plain_blend(from: Int, to: Int, i: Int, hop: Int) -> Int {
  x = (2 * i + 1) * 32_768 / (2 * hop)
  weight = (3 * 32_768 * x.pow(2) - 2 * x.pow(3)) / (32_768 * 32_768)
  from + ((to - from) * weight + 16_384).floor_div(32_768)
}

// The transients, and then the end of the input, which is treated like one.
fn copied_parts(input: [Int], unit: Int) -> List<(Int, Int)> {
  var parts = plain_transients(input, unit)
  tail = max(0, (input.size / (8 * unit) - 2) * 8 * unit)
  if edit parts.last() is some(last) and tail < last.1 + 144 * unit {
    last.1 = input.size
  } else {
    parts.push((tail, input.size))
  }

  parts
}

// Where the sound that makes up a part's time starts. That's 36 ms before the part, or up to 48 ms
// earlier if a sound carries on to there and then dies away.
fn plain_waiting(input: [Int], unit: Int, start: Int, earliest: Int) -> Int {
  usual = start - 144 * unit
  if usual <= earliest { return usual }
  earlier = max(earliest, usual - 192 * unit)
  carried = peak_to_peak(input[usual - 32 * unit..usual + 32 * unit])
  carries_on = peak_to_peak(input[earlier..earlier + 64 * unit]) <= 6 * carried
  dies = 2 * peak_to_peak(input[start - 32 * unit..start]) < carried
  stops = 32 * peak_to_peak(input[start - 8 * unit..start]) < carried
  if carries_on and (dies or stops) { earlier } else { usual }
}

fn peak_to_peak(sound: [Int]) -> Int {
  sorted = sound.sorted()
  sorted[sorted.size - 1] - sorted[0]
}

// Where each position is due. Each sample's 100 / speed is rounded up to 20 decimal places.
fn plain_due(speeds: [Speed]) -> List<Int> {
  one: i128 = 100_000_000_000_000_000_000
  var due: List<Int> = [0], sum: i128 = 0
  for speed in speeds {
    sum += (100 * one + speed - 1) / speed
    due.push(Int(sum / one))
  }

  due
}

// Where the speeds have the cursor be, up to a limit. From a gap before the first change, that's
// the furthest that any block's end calls for.
fn plain_steady(speeds: [Speed], due: [Int], unit: Int, written: Int, limit: Int) -> Int {
  if speeds[..limit + 144 * unit].all(speed => speed == speeds[0]) {
    return min(limit, written * speeds[0] / 100)
  }

  var end = 0
  while end < limit and due[end] < written { end += 8 * unit }
  min(limit, written + end - due[end])
}

// Also lists the two positions in the input that each sample is made of, up to any added silence.
fn plain_stretch(
  input: [Int],
  unit: Int,
  speeds: [Speed],
  edit heard: List<[Int; 2]>,
) -> List<Int> {
  due = plain_due(speeds)
  is_even = speeds.all(speed => speed == speeds[0])
  hop = 40 * unit
  reach = 64 * unit
  var out = List<Int>(), cursor = 0, earliest = hop
  for (start, end) in copied_parts(input, unit) {
    waiting = plain_waiting(input, unit, start, earliest)
    while cursor + hop <= start {
      if is_even {
        earliest = max(earliest, min(out.size * speeds[0] / 100, waiting))
        earliest = max(earliest, out.size + end - end * 100 / speeds[0])
      } else {
        earliest = max(earliest, plain_steady(speeds, due, unit, out.size, min(cursor, waiting)))
        earliest = max(earliest, out.size + end - due[end])
      }

      var landing = cursor
      if cursor > earliest + reach {
        latest = min(earliest + reach, cursor - hop / 4)
        target = input[cursor - hop..cursor + hop]
        landing = earliest + plain_match(target, input[earliest - hop..latest + hop], unit)
      }

      for i in 0..hop {
        out.push(plain_blend(input[cursor + i], input[landing + i], i, hop))
        heard.push([cursor + i, landing + i])
      }

      cursor = landing + hop
    }

    out.extend(input[cursor..end])
    for at in cursor..end { heard.push([at, at]) }
    (cursor, earliest) = (end, end)
  }

  if (speeds.last() else 100) < 100 { plain_fade_out(input, unit, heard, edit out) }
  out.grow_to(due[input.size], 0)
  out
}

// Fades the input's last 4 ms wherever they're heard, except in a transient.
fn plain_fade_out(input: [Int], unit: Int, heard: [[Int; 2]], edit out: List<Int>) {
  transients = plain_transients(input, unit)
  for position, sources in heard {
    at = max(sources[0], sources[1])
    k = input.size - 1 - at
    if k >= 16 * unit or transients.any(((start, end)) => start <= at < end) { continue }
    out[position] = out[position].sign() * (out[position].abs() * k).floor_div(16 * unit)
  }
}

fn expect_agreement(input: [i16], rate: Int, speed: Speed) {
  wide = input.map(sample => Int(sample))
  unit = (rate + 3999) / 4000
  expected =
    plain_transients(wide, unit).map(((start, end)) => Span { start, end: min(end, input.size) })
  expect find_transients(input, rate) == expected
  var heard = List<[Int; 2]>()
  expect stretch(input, rate, speed).map(sample => Int(sample))
    == plain_stretch(wide, unit, List.filled(input.size, speed), edit heard)
}

test "any input agrees with the plain version" (pieces: Pieces, speed: Speed, is_faster: Bool) {
  expect_agreement(render(pieces), if is_faster { 11_025 } else { 8000 }, speed)
}

test "a phrase agrees with the plain version" {
  rate = each(8000, 44_100)
  expect_agreement(phrase(rate, 130.0), rate, each(50, 83))
}

test "a train of clicks agrees with the plain version" {
  expect_agreement(clicks(20, each(200, 400, 496, 512)), 8000, each(50, 83))
}

test "any input at any rate agrees with the plain version" (
  pieces: Pieces,
  speed: Speed,
  unit: Unit,
) {
  // Each sample is held for a while, so that the input has room for some hops at a high rate.
  input = render(pieces).flat_map(sample => List.filled(1 + unit / 8, sample))
  expect_agreement(input.first_items(400 * unit), 4000 * unit, speed)
}

type Unit = Int where 2 <= it <= 96

test "the loudest sounds agree with the plain version, at each common rate and at some odd ones" {
  unit = each(2, 3, 4, 5, 6, 8, 12, 13, 23, 24, 33, 48, 95, 96)

  // These are the samples whose high and low bytes are the largest.
  extremes: [i16; 4] = [-32_768, 32_767, -32_513, 32_512]
  var rng = random.new(unit), input = List<i16>()
  longest_run = each(1, 30 * unit, 200 * unit)
  while input.size < 500 * unit {
    input.grow_by(rng.between(1, longest_run), extremes[rng.below(4)])
  }

  expect_agreement(input, 4000 * unit, 50)
}

fn expect_agreement_with(changes: Changes, input: [i16], rate: Int, speed: Speed) {
  speeds = each_speed(input.size, speed, changes)
  (wide, unit) = (input.map(sample => Int(sample)), (rate + 3999) / 4000)
  var heard = List<[Int; 2]>()
  expect stretch_with_changes(input, rate, speed, changes).map(sample => Int(sample))
    == plain_stretch(wide, unit, speeds, edit heard)
  expect_near_due(heard, plain_due(speeds), plain_transients(wide, unit), 4 * unit)
}

// README.md's limits on how much earlier or later than it's due a sound is heard.
fn expect_near_due(heard: [[Int; 2]], due: [Int], transients: [(Int, Int)], ms: Int) {
  size = due.size - 1
  var latest = List.filled(size, 4 * ms), earliest = List.filled(size, 60 * ms), on_time = 0
  for at in max(0, size - 90 * ms)..size { latest[at] = max(latest[at], size - at) }
  for i, (start, end) in transients {
    last = if end + 42 * ms > size { size } else { end }
    for at in max(0, start - 84 * ms)..last { latest[at] = max(latest[at], last - at) }
    if start >= 46 * ms and (i == 0 or start >= transients[i - 1].1 + 36 * ms) {
      on_time = end
      continue
    }

    for at in max(start, on_time)..min(size, end + 42 * ms) {
      earliest[at] = max(earliest[at], 60 * ms + (due[at] - at) - (due[on_time] - on_time))
    }
  }

  for position, sources in heard {
    for at in sources {
      expect -earliest[at] <= position - due[at] <= latest[at] < 326 * ms
    }
  }
}

test "any input whose speed changes agrees with the plain version" (
  pieces: Pieces,
  speed: Speed,
  moves: Moves,
) {
  expect_agreement_with(changes_of(moves), render(pieces), 8000, speed)
}

test "a phrase whose speed changes at every sample agrees with the plain version" {
  rate = each(8000, 11_025)
  input = phrase(rate, 130.0)
  expect_agreement_with(by_turns([50, 100, 61], input.size), input, rate, 50)
}

test "long sounds whose speed jumps between the extremes agree with the plain version" (
  seed: u32,
  pieces: Pieces,
) {
  var rng = random.new(seed), changes = List<Change>()
  hum = tone(8000, F64(rng.between(63, 200)), rng.below(3000))
  input = hum + render(pieces) + hum + clicks(rng.below(12), 8 * rng.between(25, 70)) + hum
  for at in 0..input.size by rng.between(1, 3000) {
    changes.push(Change { position: at, speed: if rng.below(3) == 0 { 100 } else { 50 } })
  }

  expect_agreement_with(changes, input, 8000, 50)
}
