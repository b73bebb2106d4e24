import random

test "a block has the same energy by rows, at every size and however loud" {
  var rng = random.new(1)
  extremes = each([-32_768, -32_768], [-32_768, 32_767], [-32_513, 32_767], [-1, 1])
  for size in 32..=256 {
    var loud = List<i16>(), noise = List<i16>()
    for _ in 0..size {
      loud.push(i16(extremes[rng.below(2)]))
      noise.push(i16.wrap(rng.next()))
    }

    expect energy_by_rows(loud) == energy(loud) and energy_by_rows(noise) == energy(noise)
  }
}

// Returns which blocks of 16 samples are rises, when each block stays at one level.
fn rises_in(levels: [i16], batch: Int) -> List<Int> {
  // Only proofs read this.
  place: ProofOnly<Place> = proof_only(Place { input: [], block: 0 })
  var meter = Meter(), found = List<Int>(), done = 0
  for part in levels.chunks(batch) {
    mask = meter.find_rises(part.flat_map(level => List.filled(16, level)), part.size, 16, place)
    for i in 0..32 {
      if ((mask >> i) & 1) == 1 { found.push(done + i) }
    }

    done += part.size
  }

  found
}

test "a rise is over twice as loud as the ten blocks before the last, in batches of any size" {
  batch = each(1..=batch_blocks)
  quiet = List.filled(10, i16(8))
  expect rises_in(quiet + [100, 100, 100, 200, 201] + quiet, batch) == [10, 11, 14]
  expect rises_in([100] + quiet + [200] + quiet + quiet + [17], batch) == [0, 32]
  expect rises_in([100] + quiet + [8, 17], batch) == [0, 12]
}
