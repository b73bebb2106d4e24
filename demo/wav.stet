// Reads and writes WAV files of 16-bit mono samples.

import slowspeech { SampleRate }

pub data Recording { rate: SampleRate, samples: List<i16> }
pub type Problem = not_wav | not_16_bit_mono | unsupported_rate | too_long

Problem is Shown {
  fn text(self) -> LogLine {
    match self {
      :not_wav => "that isn't a whole WAV file"
      :not_16_bit_mono => "the samples aren't 16-bit mono PCM"
      :unsupported_rate => "the sample rate isn't from 8,000 to 384,000"
      :too_long => "the sound is too long for a WAV file"
    }
  }
}

const pcm = 1
const extensible = 0xfffe

pub fn decode(file: [u8]) -> Recording fails Problem {
  if not file.starts_with("RIFF") or file.slice(8, 12) != "WAVE".bytes { fail :not_wav }
  format = find_chunk(file, "fmt ") else fail :not_wav
  data = find_chunk(file, "data") else fail :not_wav

  encoding = if format.le16(0) == extensible { format.le16(24) } else { format.le16(0) }
  if encoding != pcm or format.le16(2) != 1 or format.le16(14) != 16 { fail :not_16_bit_mono }
  rate = SampleRate.of(format.load_le32(4)) else fail :unsupported_rate
  Recording { rate, samples: List.filled_by(data.size / 2, i => i16.wrap(data.load_le16(2 * i))) }
}

fn find_chunk(file: [u8], name: Str) -> [u8]? {
  var at = 12
  loop {
    size = Int(try file.le32(at + 4))

    // A recorder that's cut off may leave the data's size at 0, with the sound after it.
    if file[at..].starts_with("data") and size == 0 and at + 8 < file.size { return none }
    if file[at..].starts_with(name) { return file.slice(at + 8, at + 8 + size) }
    at += 8 + size.round_up(2)
  }
}

pub fn encode(rate: SampleRate, samples: [i16]) -> List<u8> fails Problem {
  riff_size = u32.of(36 + 2 * samples.size) else fail :too_long
  var file = List<u8>()
  file.extend("RIFF")
  file.put_le32(riff_size)
  file.extend("WAVEfmt ")
  file.put_le32(16)
  file.put_le16(pcm)
  file.put_le16(1)  // channels
  file.put_le32(u32(rate))
  file.put_le32(u32(2 * rate))  // bytes per second
  file.put_le16(2)              // bytes per sample
  file.put_le16(16)             // bits per sample
  file.extend("data")
  file.put_le32(riff_size - 36)
  for sample in samples { file.put_le16(u16.wrap(sample)) }
  file
}
