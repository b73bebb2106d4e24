# slowspeech
A Stet package that slows speech to as little as half speed. The voice keeps its pitch, and a crisp
consonant is heard once and not as a stutter. It takes 16-bit mono samples at 8 to 384 kHz, and uses
only integer arithmetic.

## Using it
Add it to your project with `stet add PATH/TO/THIS/FOLDER local/slowspeech`.

```stet
import local/slowspeech { Stretcher }

fn main() {
  recording = List.filled_by(16_000, i => i16(i % 128 * 100))  // A second's buzz, at 16 kHz.

  // All at once, at 75% of the speed.
  slowed = slowspeech.stretch(recording, 16_000, 75)
  Console.print("{slowed.size} samples")  // 21333 samples

  // Or as a stream, in chunks of any size. You can play and clear `out` between calls.
  var stretcher = Stretcher(16_000, 75), out = List<i16>()
  for chunk in recording.chunks(500) { stretcher.push(chunk, edit out) }
  stretcher.finish(edit out)
  Console.print("{out == slowed}")  // true
}
```

| Call | What it does |
|-|-|
| `stretch(samples, rate, speed)` | Slows a whole recording. The speed is a percentage, from 50 to 100. |
| `Stretcher(rate, speed)` | Starts a stream, and allocates its buffers: 50 KB at 48 kHz. |
| `push(chunk, edit out)` | Appends the output that's ready. It holds back about 40 ms of input, or up to 280 ms around a transient. |
| `finish(edit out)` | Appends the rest. |
| `stretched_size(size, speed)` | The output's length, which is `size * 100 / speed`, rounded down. |
| `find_transients(samples, rate)` | The spans that are copied unchanged. |

A rate or a speed that's out of range panics, so check one from outside with
`slowspeech.SampleRate.of(n)` or `slowspeech.Speed.of(n)`.

## The demo
It synthesises a phrase, and slows that or any other 16-bit mono WAV file.

    stet build demo/main.stet -o tmp/demo
    tmp/demo say tmp/phrase.wav
    tmp/demo slow tmp/phrase.wav tmp/slow.wav --speed 50

## How it works
Frames are 20 ms long, and overlap by half under a smoothstep window (core/fade.stet). The input is
copied until it runs ahead of the requested speed, and the output then fades back to the most similar
frame within a range of 16 ms (core/player.stet). That's found at about 4 kHz, and refined at the full
rate (core/search.stet). The range holds a period of any voice above 62.5 Hz.

A transient is a 2 ms block with four times the energy of any in the 20 ms before it, with 4 ms ahead
of it and 20 ms after (core/transients.stet). It's copied through, and the sound just before it, which
is usually a stop's silent closure, lasts longer to make up the time. NOTES.md has the corner cases.

On one core of an x86-64 with AVX2, ten minutes of speech at half speed take about 0.2 s at 16 kHz, and
0.4 s at 48 kHz (test/ten_minutes.stet).

## What's proved
- No sum or sample wraps or clips, no index is out of range, and `stretch`, `push` and `finish` always
  end. With a valid rate and speed, the only panic is for a stream of over 2^55 samples.
- The output has exactly the requested length, in one call or in chunks.
- The input buffer never grows, and never drops a sample that's still needed.
- Each transient that the detector reports is copied to the output sample for sample, after the one
  before it. Only the input between transients is ever repeated or blended, so none is heard twice.
  This is proved of each step. The whole run, from input to output, is only tested.

## What's only tested
The tests use synthesised speech and generated signals, and no recordings of real voices.
- The output is identical however the input is divided into chunks.
- Vowels and tones keep their pitch, and the search finds a good match.
- The detector marks stops and clicks, and leaves steady vowels and noise alone.
- Sound makes up the time, and at most the last 16 ms are added silence, unless the clip has no gap
  between its transients. The proof of the length would allow any amount of silence.
- The output equals that of a plain version with no buffers (tests/plain.tests).
