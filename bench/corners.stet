// Times what the course leaves out: tiny clips, tiny chunks, other rates, and sounds that aren't
// speech.
//
//     stet build bench/corners.stet -o tmp/corners && tmp/corners

import random
import ./runs { minute_of_speech, streamed, time, whole }

const repeats = 5

fn time_clips(speech: [i16], size: Int) {
  _ = time("1000 clips of {size} samples", repeats, () => {
    var checksum: u64 = 0
    for i in 0..1000 { checksum ^= whole(speech[i * 1000..][..size], 48_000, 50) }
    checksum
  })
}

fn main() {
  speech = minute_of_speech(48_000)
  for size in [10, 4800, 72_000] { time_clips(speech, size) }
  for size in [1, 64, 100_000] {
    _ = time("a minute in chunks of {size}", repeats, () => streamed(speech, 48_000, 50, size))
  }

  var rng = random.new(1)
  noise = List.filled_by(speech.size, _ => i16.wrap(rng.next()))
  silence = List.filled(speech.size, i16(0))
  _ = time("a minute of the loudest noise", repeats, () => streamed(noise, 48_000, 50, 1024))
  _ = time("a minute of silence", repeats, () => streamed(silence, 48_000, 50, 1024))
  _ = time("a minute at full speed", repeats, () => streamed(speech, 48_000, 100, 1024))

  for rate in [8000, 11_025, 22_050, 32_000, 37_800, 88_200, 96_000, 384_000] {
    samples = minute_of_speech(rate)
    _ = time("a minute at {rate} Hz", repeats, () => streamed(samples, rate, 50, 1024))
  }
}
