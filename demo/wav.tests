test "what's written reads back the same" (rate: SampleRate, samples: List<i16>) {
  expect decode(encode(rate, samples)) == Recording { rate, samples }
}

test "other chunks are skipped" {
  file = encode(8000, [1, -2])
  with_comment = concat([file[..36], "LIST", u32(3).le_bytes(), "abc ", file[36..]])
  expect decode(with_comment).samples == [1, -2]
}

test "other files are refused" {
  var file = encode(8000, [1, -2])
  expect decode("a text") fails :not_wav
  expect decode(file[..file.size - 1]) fails :not_wav
  file.store_le32(24, 4000)
  expect decode(file) fails :unsupported_rate
  file[22] = 2
  expect decode(file) fails :not_16_bit_mono
}
