// A program that uses the package. It synthesises a phrase, or slows a WAV file.

import cli
import io
import slowspeech { Speed }
import ./speech { Speech }
import ./wav

// Slows speech, and keeps its pitch.
type Command =
  | say(out: cli.File)                             // synthesise a phrase, as a WAV file
  | slow(input: cli.File, out: cli.File, Options)  // slow a 16-bit mono WAV file

data Options {
  speed: Speed = 50,  // a percentage of the original speed, from 50 to 100
}

Command is cli.Cli
Options is cli.Cli

fn say(out: Path) {
  rate = 16_000
  var speech = Speech(rate)
  speech.phrase(120.0)
  io.save(out, wav.encode(rate, speech.samples))
}

fn slow(input: Path, out: Path, speed: Speed) {
  recording = wav.decode(io.read(input))
  rate = recording.rate
  slowed = slowspeech.stretch(recording.samples, rate, speed)
  io.save(out, wav.encode(rate, slowed))

  Console.print("{recording.samples.size * 1000 / rate} ms became {slowed.size * 1000 / rate} ms")
  for span in slowspeech.find_transients(recording.samples, rate) {
    Console.print("copied once: {span.start * 1000 / rate} to {span.end * 1000 / rate} ms")
  }
}

fn main() -> u8 {
  command = cli.read<Command>("demo") catch e { return cli.report(e) }
  match command {
    :say(out) => say(out.path())
    :slow(input, out, options) => slow(input.path(), out.path(), options.speed)
  }

  0
}
