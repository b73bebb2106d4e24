// Streams ten minutes of speech through the package at half speed, and prints how long that took.

import slowspeech { SampleRate, Stretcher }
import ../../demo/speech { Speech }

// Returns whether the output had the right length, and came in time.
fn run(rate: SampleRate) -> Bool {
  var speech = Speech(rate)
  for pitch_hz in [90.0, 120.0, 190.0, 250.0] { speech.phrase(pitch_hz) }

  start = Clock.monotonic()
  var stretcher = Stretcher(rate, 50), out = List<i16>(), written = 0
  for _ in 0..100 {
    for chunk in speech.samples.chunks(1024) {
      stretcher.push(chunk, edit out)
      written += out.size
      out.clear()
    }
  }

  stretcher.finish(edit out)
  written += out.size
  elapsed = Clock.monotonic() - start
  Console.print("ten minutes at {rate} Hz became {written} samples in {elapsed}")

  // This allows 2 s for each 48,000 samples per second, which leaves room for a slow machine.
  written == 20 * 60 * rate and elapsed < 2s * rate.ceil_div(48_000)
}

fn main() -> u8 {
  results = [run(8000), run(16_000), run(48_000), run(384_000)]
  if results.has(false) { 1 } else { 0 }
}
