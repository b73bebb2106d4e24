import random

test "each mean is rounded towards zero, at every unit" {
  var rng = random.new(1)
  (low, high) = each((-32_768, 32_767), (-3, 3), (-32_768, -32_768), (32_767, 32_767))
  for unit in 2..=96 {
    var small = List.filled(rng.between(16, 144), i16(0)), sound = List<i16>()
    for _ in 0..small.size * unit { sound.push(i16(rng.between(low, high))) }
    reduce(sound, unit, edit small)
    for i, mean in small {
      expect mean == sound[i * unit..][..unit].sum(sample => Int(sample)) / unit
    }
  }
}
