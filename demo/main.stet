// A program that uses the package. It synthesises a phrase, or slows a WAV file.

import cli
import io
import slowspeech { Change, Speed }
import ./speech { Speech }
import ./wav { Recording }

// Slows speech, and keeps its pitch.
type Command =
  | say(out: cli.File)                             // synthesise a phrase, as a WAV file
  | slow(input: cli.File, out: cli.File, Options)  // slow a 16-bit mono WAV file

data Options {
  speed: Speed = 50,  // a percentage of the original speed, from 50 to 100
  from: Size = 0,     // where the slow passage starts, in milliseconds
  to: Size?,          // where it ends, in milliseconds, if that's not the file's end
}

Command is cli.Cli
Options is cli.Cli

fn say(out: Path) {
  rate = 16_000
  var speech = Speech(rate)
  speech.phrase(120.0)
  io.save(out, wav.encode(rate, speech.samples))
}

// The changes that slow just the passage, or none if it would start after its end.
fn passage(recording: Recording, options: Options) -> List<Change>? {
  size = recording.samples.size
  if options.from > (options.to else size * 1000 / recording.rate) { return none }
  end = if options.to is some(to) { position_at(recording, to) } else { size }
  [
    Change { position: position_at(recording, options.from), speed: options.speed },
    Change { position: end, speed: 100 },
  ]
}

// A time that's past the recording's end is at its end.
fn position_at(recording: Recording, ms: Size) -> Size {
  Int(min(i128(ms) * recording.rate / 1000, recording.samples.size))
}

fn slow(input: Path, out: Path, options: Options) -> u8 {
  recording = wav.decode(io.read(input))
  changes = passage(recording, options) else return cli.report(
    cli.invalid("demo", "--from is after --to, which is the file's end by default")
  )

  rate = recording.rate
  slowed = slowspeech.stretch_with_changes(recording.samples, rate, 100, changes)
  io.save(out, wav.encode(rate, slowed))

  Console.print("{recording.samples.size * 1000 / rate} ms became {slowed.size * 1000 / rate} ms")
  for span in slowspeech.find_transients(recording.samples, rate) {
    Console.print("copied once: {span.start * 1000 / rate} to {span.end * 1000 / rate} ms")
  }

  0
}

fn main() -> u8 {
  command = cli.read<Command>("demo") catch e { return cli.report(e) }
  match command {
    :say(out) => say(out.path())
    :slow(input, out, options) => return slow(input.path(), out.path(), options)
  }

  0
}
