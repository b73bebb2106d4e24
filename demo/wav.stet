// Reads and writes WAV files of 16-bit mono samples.

import slowspeech { SampleRate }

pub data Recording { rate: SampleRate, samples: List<i16> }
pub type Problem = not_wav | not_16_bit_mono | unsupported_rate | too_long

Problem is Shown {
  fn text(self) -> LogLine {
    match self {
      :not_wav => "that isn't a whole WAV file"
      :not_16_bit_mono => "the samples aren't 16-bit mono PCM"
      :unsupported_rate => "the sample rate isn't from 8,000 to 384,000"
      :too_long => "the sound is too long for a WAV file"
    }
  }
}

const pcm = 1
const extensible = 0xfffe

pub fn decode(file: [u8]) -> Recording fails Problem {
  if not file.starts_with("RIFF") or file.slice(8, 12) != "WAVE".bytes { fail :not_wav }
  (format, data) = format_and_data(file) else fail :not_wav

  encoding = if format.le16(0) == extensible { format.le16(24) } else { format.le16(0) }
  if encoding != pcm or format.le16(2) != 1 or format.le16(14) != 16 { fail :not_16_bit_mono }
  rate = SampleRate.of(format.load_le32(4)) else fail :unsupported_rate
  Recording { rate, samples: List.filled_by(data.size / 2, i => i16.wrap(data.load_le16(2 * i))) }
}

// Reads chunks until it has the first of each, in either order. Returns none if the file isn't
// whole up to there.
fn format_and_data(file: [u8]) -> ([u8], [u8])? {
  var format: [u8]? = none, data: [u8]? = none, at = 12
  while format is none or data is none {
    chunk = try chunk_at(file, at)
    if is_unfinished(chunk, file) { return none }
    if chunk.name == "fmt ".bytes { format = format else chunk.body }
    if chunk.name == "data".bytes { data = data else chunk.body }
    at = chunk.next
  }

  (try format, try data)
}

// `next` is where the chunk after it would start.
type Chunk { name: [u8], body: [u8], next: Int }

fn chunk_at(file: [u8], at: Int) -> Chunk? {
  size = Int(try file.le32(at + 4))
  body = try file.slice(at + 8, at + 8 + size)
  Chunk { name: file[at..at + 4], body, next: at + 8 + size.round_up(2) }
}

// A recorder that's cut off may leave the data's size at 0, with the sound after it.
fn is_unfinished(chunk: Chunk, file: [u8]) -> Bool {
  chunk.name == "data".bytes and chunk.body.is_empty() and chunk.next < file.size
}

pub fn encode(rate: SampleRate, samples: [i16]) -> List<u8> fails Problem {
  riff_size = u32.of(36 + 2 * samples.size) else fail :too_long
  var file = List<u8>()
  file.extend("RIFF")
  file.put_le32(riff_size)
  file.extend("WAVEfmt ")
  file.put_le32(16)
  file.put_le16(pcm)
  file.put_le16(1)  // channels
  file.put_le32(u32(rate))
  file.put_le32(u32(2 * rate))  // bytes per second
  file.put_le16(2)              // bytes per sample
  file.put_le16(16)             // bits per sample
  file.extend("data")
  file.put_le32(riff_size - 36)
  for sample in samples { file.put_le16(u16.wrap(sample)) }
  file
}
