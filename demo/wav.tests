import codec

test "what's written reads back the same" (rate: SampleRate, samples: List<i16>) {
  expect decode(encode(rate, samples)) == Recording { rate, samples }
}

// Python's wave module wrote this.
const sample_hex = "524946462a00000057415645666d7420100000000100010044ac00008858010002001000"
  + "64617461060000000100feff0300"

test "another program's file is read, and the same is written" {
  file = codec.from_hex(sample_hex) else panic("that's hex")
  expect decode(file) == Recording { rate: 44_100, samples: [1, -2, 3] }
  expect encode(44_100, [1, -2, 3]) == file
}

test "a WAV file is read or refused, however it's damaged" (edits: List<(u8, u8)>, cut: u8) {
  var file = codec.from_hex(sample_hex) else panic("that's hex")
  for (at, byte) in edits.first_items(4) { file[Int(at) % file.size] = byte }
  file.truncate(cut)
  recording = decode(file) catch _ { return }
  expect 2 * recording.samples.size <= file.size - 20
}

test "chunks other than the format and the data are skipped" {
  file = encode(8000, [1, -2])
  with_comment = concat([file[..36], "LIST", u32(3).le_bytes(), "abc ", file[36..]])
  expect decode(with_comment).samples == [1, -2]
}

test "a file is refused unless it's a whole mono WAV file at a supported rate" {
  var file = encode(8000, [1, -2])
  expect decode("a text") fails :not_wav
  expect decode(file[..file.size - 1]) fails :not_wav
  file.store_le32(24, 4000)
  expect decode(file) fails :unsupported_rate
  file[22] = 2
  expect decode(file) fails :not_16_bit_mono
}

test "a file whose data size was left at 0 is refused, unless it really is empty" {
  var file = encode(8000, [1, -2])
  file.store_le32(40, 0)
  expect decode(file[..each(45, 46, 48)]) fails :not_wav
  expect decode(encode(8000, [])).samples.is_empty()
}

test "a data size of 0 is only believed at the file's end" (note: List<u8>, rest: List<u8>) {
  header = encode(8000, [])
  padding = List.filled(note.size % 2, u8(0))
  file = concat([header[..36], "LIST", u32(note.size).le_bytes(), note, padding, header[36..]])
  expect decode(file).samples.is_empty()

  // Sound can look like anything, even like another chunk.
  more = each(rest + [0], concat(["LIST", u32(rest.size).le_bytes(), rest]))
  expect decode(file + more) fails :not_wav
}

test "the first format and the first data count, and nothing after both is read" {
  (file, other) = (encode(8000, [1, -2]), encode(16_000, [3]))
  (start, format, data) = (file[..12], file[12..36], file[36..])
  expected = Recording { rate: 8000, samples: [1, -2] }
  expect decode(concat([start, format, other[12..36], data])) == expected
  expect decode(concat([start, data, other[36..], format])) == expected

  unfinished = concat(["data", u32(0).le_bytes()])
  expect decode(concat([file, unfinished, format])) == expected
  expect decode(concat([start, data, unfinished, format])) fails :not_wav
}
