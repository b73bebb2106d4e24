// Streams ten minutes of speech through the package at half speed, and then with a change of speed
// before every chunk, and prints how long that took.

import slowspeech { SampleRate, Speed, Stretcher }
import ../../demo/speech { Speech }

// Returns whether the output had the right length, and came in time.
fn run(rate: SampleRate, speeds: [Speed]) -> Bool {
  var speech = Speech(rate)
  for pitch_hz in [90.0, 120.0, 190.0, 250.0] { speech.phrase(pitch_hz) }

  start = Clock.monotonic()
  var stretcher = Stretcher(rate, 50), out = List<i16>(), written = 0, pushed = 0, asked = 0.0
  for _ in 0..100 {
    for chunk in speech.samples.chunks(1024) {
      speed = speeds[pushed % speeds.size]
      stretcher.set_speed(speed)
      (pushed, asked) = (pushed + 1, asked + F64(100 * chunk.size) / F64(speed))
      stretcher.push(chunk, edit out)
      written += out.size
      out.clear()
    }
  }

  stretcher.finish(edit out)
  written += out.size
  elapsed = Clock.monotonic() - start
  Console.print("ten minutes at {rate} Hz became {written} samples in {elapsed}")

  // This allows 2 s for each 48,000 samples per second, which leaves room for a slow machine.
  written == asked.floor().to_int() and elapsed < 2s * rate.ceil_div(48_000)
}

fn main() -> u8 {
  var results = List<Bool>()
  for rate in [8000, 16_000, 48_000, 384_000] {
    results.extend([run(rate, [50]), run(rate, [50, 64, 100, 80])])
  }

  if results.has(false) { 1 } else { 0 }
}
