fn peak(samples: [i16]) -> Int { samples.map(sample => Int(sample.abs())).max() else 0 }

test "a phrase lasts a second and a half" {
  rate = each(8000, 16_000)
  var speech = Speech(rate)
  speech.phrase(120.0)
  expect speech.samples.size == rate * 3 / 2
}

test "a stop is a closure and then a burst that dies away" {
  var speech = Speech(16_000)
  speech.stop(each(Stop.all))
  expect peak(speech.samples[..960]) <= 6
  expect peak(speech.samples[960..1120]) > 19_000
  expect peak(speech.samples[1360..]) < 400
}

test "a steady vowel repeats at its pitch" {
  var speech = Speech(16_000)
  speech.vowel(each(Vowel.all), 200, 125.0, 125.0)
  expect peak(speech.samples[1600..1728]) > 10_000
  for i in 1600..1728 {
    expect (Int(speech.samples[i]) - speech.samples[i + 128]).abs() < 50
  }
}
