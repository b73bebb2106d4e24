# slowspeech
A Stet package that slows speech to as little as half speed. The voice keeps its pitch, and a crisp
consonant is heard once and not as a stutter. It takes 16-bit mono samples at 8 to 384 kHz, and uses
only integer arithmetic.

## Using it
Add it to your project with `stet add PATH/TO/THIS/FOLDER local/slowspeech`.

```stet
import local/slowspeech { Stretcher }

fn main() {
  recording = List.filled_by(16_000, i => i16(i % 128 * 100))  // A second's buzz, at 16 kHz.

  // All at once, at 75% of the speed.
  slowed = slowspeech.stretch(recording, 16_000, 75)
  Console.print("{slowed.size} samples")  // 21333 samples

  // Or as a stream, in chunks of any size. You can play and clear `out` between calls.
  var stretcher = Stretcher(16_000, 75), out = List<i16>()
  for chunk in recording.chunks(500) { stretcher.push(chunk, edit out) }
  stretcher.finish(edit out)
  Console.print("{out == slowed}")  // true
}
```

| Call | What it does |
|-|-|
| `stretch(samples, rate, speed)` | Slows a whole recording, on two cores if it's over about 10 s. The speed is a percentage, from 50 to 100. |
| `Stretcher(rate, speed)` | Starts a stream, and allocates its buffers: 52 KB at 48 kHz. |
| `push(chunk, edit out)` | Appends the output that's ready. It holds back about 40 ms of input, or up to 280 ms around a transient. |
| `finish(edit out)` | Appends the rest. |
| `stretched_size(size, speed)` | The output's length, which is `size * 100 / speed`, rounded down. |
| `find_transients(samples, rate)` | The spans that are copied unchanged. |

A rate or a speed that's out of range panics, so check one from outside with
`slowspeech.SampleRate.of(n)` or `slowspeech.Speed.of(n)`.

## The demo
It synthesises a phrase, and slows that or any other 16-bit mono WAV file.

    stet build demo/main.stet -o tmp/demo
    tmp/demo say tmp/phrase.wav
    tmp/demo slow tmp/phrase.wav tmp/slow.wav --speed 50

## How it works
Frames are 20 ms long, and overlap by half under a smoothstep window (core/fade.stet). The input is
copied until it runs ahead of the requested speed, and the output then fades back to the most similar
frame within a range of 16 ms (core/player.stet). That's found at about 4 kHz, and refined at the full
rate (core/search.stet, coarse.stet and refine.stet). The range holds a period of any voice above
62.5 Hz.

A transient is a 2 ms block with four times the energy of any in the 20 ms before it, with 4 ms ahead
of it and 20 ms after (core/meter.stet and transients.stet). It's copied through, and the sound just
before it, which is usually a stop's silent closure, lasts longer to make up the time. NOTES.md has
the corner cases.

Those decisions come out as steps, each a run of copied input and a fade (core/planner.stet). A stream
plays each step at once. For a long recording, one core plans while another plays (core/whole.stet).

## Speed
These are the times for ten minutes of speech, on an x86-64 with AVX-512. With only AVX2 they're
nearly twice as long. A stream comes in chunks of 1,024 samples.

| Rate | 50%, whole | 50%, stream | 75%, whole | 75%, stream |
|-|-|-|-|-|
| 16 kHz | 19 ms | 19 ms | 8 ms | 9 ms |
| 44.1 kHz | 33 ms | 36 ms | 16 ms | 18 ms |
| 48 kHz | 36 ms | 39 ms | 18 ms | 20 ms |

Apart from its output, `stretch` needs under 100 KB at any rate or length. A program that calls it
also links Stet's runtime for threads, which takes about 2 MB.

Time a built program. `stet run` and `--dev` run the vector code a lane at a time, with every guard,
and take about 10 s at 48 kHz. The vector code isn't tuned for JavaScript either.

bench/course.stet prints that table's times, and bench/corners.stet times tiny and unusual input.
After a change to the vector code, time the builds from bench/imported.sh too, since a program that
imports the package may keep guards that a build here drops.

## What's proved
- No sum or sample wraps, no output is clipped, no index is out of range, and `stretch`, `push` and
  `finish` always end. With a valid rate and speed, the only panic is for a stream of over 2^55
  samples.
- The output has exactly the requested length, in one call or in chunks.
- The input buffer never grows, and never drops a sample that's still needed.
- Each transient that the detector reports is copied to the output sample for sample, after the one
  before it. Only the input between transients is ever repeated or blended, so none is heard twice.
  This is proved of each step. The whole run, from input to output, is only tested.

## What's only tested
The tests use synthesised speech and generated signals, and no recordings of real voices.
- The output is identical however the input is divided into chunks, and on one core or two.
- Vowels and tones keep their pitch, and the search finds a good match.
- The detector marks stops and clicks, and leaves steady vowels and noise alone.
- Sound makes up the time, and at most the last 16 ms are added silence, unless the clip has no gap
  between its transients. The proof of the length would allow any amount of silence.
- The output equals that of a plain version with no buffers or vector code (tests/plain.tests). So
  it's only tested that the vector code finds the right energies, means and distances.
