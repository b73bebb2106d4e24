// What the benchmarks share: a recording, the two ways to slow it, and a timer.

import slowspeech { SampleRate, Speed, Stretcher }
import ../demo/speech { Speech }

// A minute of different phrases, in voices from 90 to 250 Hz.
pub fn minute_of_speech(rate: SampleRate) -> List<i16> {
  var speech = Speech(rate)
  for i in 0..40 { speech.phrase(90.0 + 160.0 * F64(i * 17 % 40) / 39.0) }
  speech.samples
}

// Stands in for a loudspeaker. It hears one sample in 1,009, wherever the chunks end.
type Listener { heard: Size = 0, checksum: u64 = 0 }

fn Listener.play(edit self, sound: [i16]) {
  for at in (-@heard).floor_mod(1009)..sound.size by 1009 {
    @checksum = @checksum *% 31 +% u64.wrap(sound[at])
  }

  @heard += sound.size
}

pub fn whole(samples: [i16], rate: SampleRate, speed: Speed) -> u64 {
  var listener = Listener {}
  listener.play(slowspeech.stretch(samples, rate, speed))
  listener.checksum
}

pub fn streamed(samples: [i16], rate: SampleRate, speed: Speed, chunk_size: Int) -> u64 {
  var stretcher = Stretcher(rate, speed), out = List<i16>(), listener = Listener {}
  for chunk in samples.chunks(chunk_size) {
    stretcher.push(chunk, edit out)
    listener.play(out)
    out.clear()
  }

  stretcher.finish(edit out)
  listener.play(out)
  listener.checksum
}

// Returns the best time of several runs. The time goes to standard error, and a checksum to
// standard output, so that `stet profile` can compare two builds.
pub fn time(title: Str, repeats: Int, run: fn() -> u64) -> Duration {
  var best = 1h, checksum: u64 = 0
  for _ in 0..repeats {
    start = Clock.monotonic()
    checksum = run()
    best = min(best, Clock.monotonic() - start)
  }

  Console.print("{title}: {checksum.hex(16)}")
  Log.line("{best.micros()} us for {title}")
  best
}
