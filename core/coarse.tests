import random

fn plain_nearest(target: [i16], sound: [i16], last: Int) -> Int {
  distances = List.filled_by(last + 1, at => {
    var total = 0
    for i in 0..80 { total += (Int(target[i]) - sound[at + i]).pow(2) }
    total
  })

  distances.find_min_by(distance => distance) else panic("there's a candidate")
}

fn expect_nearest(frame: [i16], samples: [i16], last: Int) {
  var target = [i16(0); 80], sound = [i16(0); 144]
  target.copy_from(frame)
  sound.copy_from(samples)
  expect nearest(Target(target), sound, last, proof_only(target))
    == plain_nearest(frame, samples, last)
}

test "the coarse search finds the nearest candidate in any sound" (
  frame: [i16; 80],
  sound: [i16; 144],
  last: u8,
) {
  expect_nearest(frame, sound, Int(last) % 65)
}

test "the nearest of however many candidates is found among ties, near ties and the loudest sounds" {
  values: [i16; 2] = each([0, 0], [0, 1], [-1, 0], [255, 256], [-32_768, 32_767], [-32_513, 32_767])
  odds = each(2, 40)
  var rng = random.new(1)
  for last in 0..=64 {
    var frame = List<i16>(), sound = List<i16>()
    for _ in 0..80 { frame.push(values[Int(rng.below(odds) == 0)]) }
    for _ in 0..144 { sound.push(values[Int(rng.below(odds) > 0)]) }
    expect_nearest(frame, sound, last)
    expect_nearest(sound[last..][..80], sound, last)
  }
}
