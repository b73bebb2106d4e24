import random
import ../demo/speech { Speech, Vowel }

fn best_match(target: [i16], sound: [i16], scale: Scale) -> Int {
  var search = Search()
  search.best_match(target, sound, 0, scale, proof_only(sound))
}

fn plain_distance(a: [i16], b: [i16]) -> Int {
  var total = 0
  for i, sample in a { total += (Int(sample) - Int(b[i])).pow(2) }
  total
}

test "a frame is found at the very sample that it came from" {
  rate = each(8000, 11_025, 48_000)
  scale = Scale(rate)
  var speech = Speech(rate)
  speech.vowel(each(Vowel.all), 120, 50.0, 55.0)
  sound = speech.samples[rate / 25..][..scale.frame() + scale.reach()]
  for at in [0, 1, scale.unit / 2, 17 * scale.unit - 1, scale.reach() - 1, scale.reach()] {
    expect best_match(sound[at..at + scale.frame()], sound, scale) == at
  }
}

test "the search does nearly as well as trying every sample" {
  scale = Scale(16_000)
  var speech = Speech(16_000)
  pitch = each(70.0, 113.0, 190.0, 310.0)
  speech.vowel(each(Vowel.all), 300, pitch, pitch * 1.1)
  for start in 500..3500 by 331 {
    sound = speech.samples[start..][..scale.frame() + scale.reach()]
    target = speech.samples[start + 300..][..scale.frame()]
    distances = List.filled_by(scale.reach() + 1, at => plain_distance(target, sound[at..]))
    energy = plain_distance(target, [i16(0); 320])
    found = distances[best_match(target, sound, scale)]
    expect found <= (distances.min() else 0) + energy / 20
  }
}

test "in silence, the earliest frame wins" {
  expect best_match([i16(0); 160], [i16(0); 288], Scale(8000)) == 0
}

test "the loudest difference in the longest frame doesn't wrap" {
  low = List.filled(7680, i16.min_value())
  high = List.filled(7680, i16.max_value())
  expect best_match(high, low + low[..6144], Scale(384_000)) == 0
  expect best_match(high, low[..1000] + high + low[..1000], Scale(384_000)) == 1000
}

test "a search finds the same frame, whichever search came before it" (
  moves: List<(i8, Bool, u8)>,
) {
  scale = Scale(16_000)
  var rng = random.new(1), input = List<i16>(), search = Search(), at = 0
  for _ in 0..8000 { input.push(i16.wrap(rng.next())) }
  for (distance, is_in_units, width) in moves.first_items(20) {
    at = (at + (Int(distance) + 100) * if is_in_units { scale.unit } else { 1 }).floor_mod(7000)
    (target, sound) = (input[at + 300..][..320], input[at..][..320 + Int(width)])
    expect search.best_match(target, sound, at, scale, proof_only(input))
      == best_match(target, sound, scale)
  }
}
