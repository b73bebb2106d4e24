# slowspeech
A Stet package that slows speech to as little as half speed. The voice keeps its pitch, and a crisp
consonant is heard once and not as a stutter. It takes 16-bit mono samples at 8 to 384 kHz, and uses
only integer arithmetic.

## Using it
Add it to your project with `stet add PATH/TO/THIS/FOLDER local/slowspeech`.

```stet
import local/slowspeech { Change, Changes, Stretcher }

fn main() {
  recording = List.filled_by(16_000, i => i16(i % 128 * 100))  // A second's buzz, at 16 kHz.

  // All at once, at 75% of the speed.
  slowed = slowspeech.stretch(recording, 16_000, 75)
  Console.print("{slowed.size} samples")  // 21333 samples

  // Or as a stream, in chunks of any size. You can play and clear `out` between calls.
  var stretcher = Stretcher(16_000, 75), out = List<i16>()
  for chunk in recording.chunks(500) { stretcher.push(chunk, edit out) }
  stretcher.finish(edit out)
  Console.print("{out == slowed}")  // true

  // Or with just the third quarter at half speed. A stream has `set_speed` for that.
  changes: Changes = [Change { position: 8000, speed: 50 }, Change { position: 12_000, speed: 100 }]
  varied = slowspeech.stretch_with_changes(recording, 16_000, 100, changes)
  Console.print("{varied.size} samples")  // 20000 samples

  // A caption that starts at sample 10,000 is now due at 12,000.
  Console.print("{slowspeech.output_position(10_000, 100, changes)}")
}
```

| Call | What it does |
|-|-|
| `stretch(samples, rate, speed)` | Slows a whole recording, on two cores if it's over about 10 s. The speed is a percentage, from 50 to 100. |
| `stretch_with_changes(samples, rate, speed, changes)` | The same on one core, from a starting speed. Each change is a position in the input, and the speed from that sample on. Of several at one position the last counts, and one at or past the end does nothing. |
| `Stretcher(rate, speed)` | Starts a stream, and allocates its buffers: 52 KB at 48 kHz. |
| `set_speed(speed)` | Sets the speed from the next sample that's pushed. Input that's held back keeps its own. |
| `push(chunk, edit out)` | Appends the output that's ready. It holds back under 90 ms of input, or under 326 ms around a transient. |
| `finish(edit out)` | Appends the rest, with the fade that ends a slowed clip. |
| `stretched_size(size, speed)` | The output's length, which is `size * 100 / speed`, rounded down. |
| `output_position(in_input, speed, changes)` | Where an input position is due in the output, which is the length that the input before it becomes. The last speed goes on without end. |
| `input_position(in_output, speed, changes)` | The last input position that's due at an output position, or earlier. |
| `find_transients(samples, rate)` | The spans that are copied unchanged. |

A rate or a speed that's out of range panics, so check one from outside with
`slowspeech.SampleRate.of(n)` or `slowspeech.Speed.of(n)`. So does a list of changes whose positions
go backwards, which `slowspeech.Changes.of(list)` checks, and so does a negative position or size.

Each input sample asks for 100 / speed samples of output, and a length is their sum, rounded down.
A sum that's within 1/256 of the next whole number may be rounded up to it, but never at one speed.

## When a sound is heard
Ordinary sound is heard from 60 ms before it's due to 4 ms after. Around transients it's different:
- **Later.** A transient ends when its end is due, or up to 16 ms sooner, so a long one starts late.
  A sound in it, or in the 84 ms before it, can be late by as much as the time from there to its
  end. The input's last 90 ms are treated alike, along with a transient that reaches into its last
  42 ms. Nothing is as much as 326 ms late.
- **Earlier.** The time of a transient in the input's first 46 ms, and of a run of rises after its
  first 200 ms, is only made up afterwards. A sound in those, or in the 42 ms after them, can be
  earlier still by the time that's owed so far. At half speed that's as long as they have lasted.

Speech that's left at speed 100 comes out sample for sample, except within 326 ms of a slower
passage, or of a run of rises over 200 ms that comes that near to one.

All of these times, and those for input that's held back, are for rates that are multiples of 4 kHz.
Any other rate has the numbers of samples of the next multiple up, so its times are longer, by less
than half. For example, the 326 ms are 355 ms at 44.1 kHz, 435 ms at 9 kHz and 489 ms at 8,001 Hz.

## How a clip ends
If the input's last sample has a speed under 100, its last 4 ms fade out, so that a cut in the middle
of a sound doesn't click. They're heard just before any added silence. That's so for a whole
recording, for a stream when you call `finish`, and in the demo. A speed that's set after the last
sample doesn't count.

The 4 ms are N samples, which is 64 at 16 kHz, and 192 at 44.1 and 48 kHz. A sample that has k more
after it, where k is less than N, is multiplied by k / N and rounded toward zero. A sample that's in
a transient is left as it is, since transients are always heard unchanged.

## Limits
- **A clip that's cut inside a transient still stops dead.** Of 1,000 clips that were cut at random
  from the demo's phrase, 40 stopped at a level of over 1,000, against 463 with no fade. If the cut
  is under 4 ms after a transient, the sound steps down to what's left of the fade. To avoid both,
  cut at least 4 ms after a span that `find_transients` reports, or before it.
- **A long run of rises never stutters, so it keeps time less well.** Rises that are less than about
  60 ms apart, such as a trill, a creak or a fast ticking, are copied once however long they go on.
  The sound before them makes up the time of their first 200 ms at most. The first 36 ms of ordinary
  sound after them are held for all the rest, or silence is added if the input ends first. So 5 s of
  ticking at half speed are followed by nearly 5 s of one sound, which a stream gives out in one
  `push`.
- **A clip of under 288 ms may only be padded with silence.** That can happen if it's under 52 ms,
  or if its one transient starts in its first 46 ms and ends in its last 42 ms, so that nothing can
  be repeated. A tightly trimmed syllable is often like that, since a clip that starts with sound
  starts with a transient, which a stop soon after joins. Of clips from the demo's phrase, it happens
  to about 1 in 10 at 120 ms, 1 in 25 at 140 ms, and a few at 160 ms.

  To have a syllable slowed, carry on past its end until the clip is at least 288 ms long, and don't
  stop in a long run of rises. A shorter clip will do if it's 52 ms or more, and goes on for 42 ms
  after the last span that `find_transients` reports for the clip itself. At rates that aren't
  multiples of 4 kHz these times are longer, so allow 314 ms at 44.1 kHz.
- **A vowel's last moments aren't always clean.** Before a closure of about 30 ms or more, its end
  may be echoed for up to 30 ms, so its last pulse or two can be out of step. Before a shorter one,
  the vowel is held from 88 to 52 ms before the burst. If it's already fading or changing there, it
  wavers. One of under 150 ms may have no steady part to hold, and can still stutter.
- **A closure has to stand out from the vowel.** Noise or hum that's half as strong as the vowel
  hides a short one. A long one that still rings with a room's echo may be taken for a short one.
- **Pitch is kept from 62.5 Hz up.** Below that, a period doesn't fit in the search, and a vowel's
  pulses come out unevenly. Below about 45 Hz, each pulse may be a rise. From about 22 kHz up, a
  buzz whose pulses are a single sample wide may have some out of step, since the search's
  reduced-rate copy can't place them.
- **A burst just after another sound may go unmarked, and stutter.** Within about 20 ms of that
  sound, it's only a rise if it has four times the energy. So even a p that peaks higher than the
  vowel before it can be heard two or three times. That's likelier if the vowel stops dead.

## The demo
It synthesises a phrase, and slows that or any other 16-bit mono WAV file.

    stet build demo/main.stet -o tmp/demo
    tmp/demo say tmp/phrase.wav
    tmp/demo slow tmp/phrase.wav tmp/slow.wav --speed 50
    tmp/demo slow tmp/phrase.wav tmp/word.wav --speed 50 --from 500 --to 1000

`--from` and `--to` are in milliseconds, and default to the file's start and end. The rest of the
file is left at speed 100.

A file that isn't whole is refused, and nothing is written. That includes one whose data size is 0
though bytes follow it, as a recorder that's cut off may leave.

## How it works
Frames are 20 ms long, and overlap by half under a smoothstep window (core/blend.stet). The input is
copied until it runs ahead of the requested speed, and the output then blends back into the most similar
frame within a range of 16 ms (core/player.stet). That's found at about 4 kHz, and refined at the full
rate (core/search.stet, coarse.stet and refine.stet). The range holds a period of any voice above
62.5 Hz.

A transient is a 2 ms block with four times the energy of any in the 20 ms before it, with 4 ms ahead
of it and 20 ms after (core/meter.stet and transients.stet). It's copied through, and the sound just
before it, which is usually a stop's silent closure, lasts longer to make up the time. Rises that are
less than about 60 ms apart join into one transient, of up to 200 ms. A longer run of them, such as a
trill or a creak, is cut into several. Those after the first are *crowded*: they have under 36 ms of
other sound before them, so the sound after the run makes up their time. NOTES.md has the corner
cases.

A closure of under about 40 ms is too short to make up the time, since the vowel's end would be
repeated with it. So if the sound dies away in the 36 ms before a transient, up to 48 ms before it
are copied too, as a *run-up*, and the steady vowel before those lasts longer (core/run_up.stet).

Energy is measured both in the samples and in the steps between them, so that a sharp sound is
marked even if it's no louder. A step that falls between two blocks never makes a rise, but it can
rule one out, so that the next step of a buzz isn't taken for something new.

The speeds only tell the player how much time is owed. A schedule keeps that for the end of each
recent block, so its size doesn't depend on how often they change (core/schedule.stet).

Those decisions come out as steps, each a run of copied input and a fade (core/planner.stet). A stream
plays each step at once. For a long recording, one core plans while another plays (core/whole.stet).

## Speed
These are the times for ten minutes of speech, on an x86-64 with AVX-512. With only AVX2 they're
nearly twice as long. A stream comes in chunks of 1,024 samples. A change of speed before every chunk
adds next to nothing, and one at every sample takes about a second at 48 kHz.

| Rate | 50%, whole | 50%, stream | 75%, whole | 75%, stream |
|-|-|-|-|-|
| 16 kHz | 19 ms | 19 ms | 8 ms | 9 ms |
| 44.1 kHz | 33 ms | 36 ms | 16 ms | 18 ms |
| 48 kHz | 36 ms | 39 ms | 18 ms | 20 ms |

Apart from its output, `stretch` needs under 100 KB at any rate or length. A program that calls it
also links Stet's runtime for threads, which takes about 2 MB. `stretch_with_changes` needs a
Stretcher's buffers instead. The two calls for positions take time in proportion to the list.

Time a built program. `stet run` and `--dev` run the vector code a lane at a time, with every guard,
and take about 10 s at 48 kHz. The vector code isn't tuned for JavaScript either.

bench/course.stet prints that table's times, and bench/corners.stet times tiny and unusual input.
After a change to the vector code, time the builds from bench/imported.sh too, since a program that
imports the package may keep guards that a build here drops.

## What's proved
These hold for every input, rate, speed and list of changes. The rules about a whole run are in
proved.stet. Times are for rates that are multiples of 4 kHz. They're 9% longer at 44.1 kHz, and
less than 50% longer at any rate.

**Chunks and length**
- The output depends only on the samples and the speed of each. It's identical however the input is
  divided into chunks, and is what `stretch` or `stretch_with_changes` returns. `push` and `finish`
  only append to `out`.
- At speed 100 throughout, the output is the input.
- At one speed, the output's length is `size * 100 / speed`, rounded down. With changes, each
  sample's 100 / speed is rounded up to a 2^64th, and the length is their sum, rounded down.
- `output_position` is the length that the input before a position becomes. `input_position` is the
  last input position that's due at an output position, or earlier.

**Transients.** A transient is a span that `find_transients` reports. It's *crowded* if it starts
under 36 ms after the one before, which only happens in a run of rises that's over 200 ms long.
- Every 2 ms block that the detector counts as a rise is in a transient, and so are the 4 ms before
  it and the 20 ms after it. The input's last block isn't examined unless it's whole.
- A sound that repeats exactly, every 16 ms or less, has at most one transient, which ends in its
  first 38 ms. If it lasts for 80 ms or more, at most 16 ms of silence are added to it.
- Each transient is in the output sample for sample, after the one before it. No part of it is
  repeated or blended in anywhere else.
- A transient ends when its end is due, or up to 16 ms sooner. That leaves out one that's crowded,
  or within 46 ms of the input's start or 42 ms of its end.

**The end of the output**
- The output is made of input, and then at most 16 ms of added silence. In two cases there can be
  more, up to half of the output:
  - The clip is under 52 ms, or it's under 288 ms and its one transient starts in its first 46 ms
    and ends in its last 42 ms.
  - The clip ends within 42 ms of a crowded transient. If an earlier transient was neither crowded
    nor in the first 46 ms, the extra silence is at most the time that's owed since that one.
- The input's last 4 ms are heard once, just before any added silence. If the last sample has a
  speed under 100, they fade as "How a clip ends" says, apart from any samples in a transient.
  Otherwise they're unchanged.
- That fade changes no other sample, nor the length. It never makes a sample louder, or turns it to
  the opposite sign.

**Streams and safety**
- After a `push`, the output has reached to within 326 ms of the end of the input, and to within
  90 ms unless there was a transient in the last 42 ms. That's about which input has been heard. The
  output's length may lag the speed by more, until the sound that follows has made up the time.
- No sum or sample wraps, no output is clipped, no index is out of range, and every call ends. With
  valid arguments, the only panic is for a stream of over 2^55 samples.
- The input buffer never grows, and never drops a sample that's still needed. Filling it, setting
  a speed and deciding what to play never allocate.
- The fast code gives exactly the output and the transients of the plain model in model/.

**What the proofs leave out.** That the detector marks the right sounds is only tested, apart from
those that repeat exactly, and so is pitch. A consonant that the detector misses can stutter, and
REVIEWS.md has a case. The demo, with its reading and writing of WAV files, is only tested too.

The model takes the lengths of blocks, hops and searches from core/scale.stet, as the code does. The
proofs also take it that Stet compiles vector code correctly, and that work on two cores gives what
it would in order.

To change what the package does, change the model and tests/plain.tests too. The lemmas that only
serve the proofs are in core/proofs/ and model/proofs/.
After a change to a proof, run slow/imported_proofs.sh, since a program whose own claims rely on the
package has to prove them again.

## What's only tested
The tests use synthesised speech and generated signals, and no recordings of real voices.
- Vowels and tones from 63 to 400 Hz keep their pitch, and the search finds a good match.
- A steady vowel of 150 ms or more is heard in one piece, at its own pitch, before a marked t with any
  closure. From 30 ms of closure up, that leaves out its last 30 ms. A closure of 60 ms makes up the
  time itself.
- A vowel keeps its pitch through a change of speed, and a tone has no hole or click before its
  last 4 ms.
- Speech at speed 100 comes out sample for sample away from a slower passage, at usual and unusual
  rates, and sounds are heard as near to when they're due as "When a sound is heard" says. Of that,
  only a transient's end is proved.
- With changes, a length is within a sample of the exact sum, and is that sum if each passage asks
  for a whole number.
- The detector marks stops and clicks, and leaves steady vowels and noise alone. It does the same
  with a sawtooth that's noisy, or whose period isn't a whole number of samples.
- `stretch` asks the heap for under 100 KB apart from its output, and a Stretcher for 52 KB at
  48 kHz and nothing later, apart from what `out` grows by. That leaves out the stack and the
  runtime for threads.
- A built program streams ten minutes of speech in under 2 s at up to 48 kHz, even with a change
  before every chunk, and gives the same output on two cores as in a stream (test/built.sh).
- The output equals that of a second plain version, which shares nothing with the model or the code
  (tests/plain.tests).

No rule is left to a check at run time, apart from the ranges of rates, speeds, positions and sizes,
the order of a list of changes, and the length of a stream.
