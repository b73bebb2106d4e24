# slowspeech
This Stet package slows recorded speech to as little as half speed, so that a language learner can
hear a phrase better. The voice keeps its pitch, and a crisp consonant is heard once and not as a
stutter. It takes 16-bit mono samples at 8 to 384 kHz, and uses only integer arithmetic.

## Slowing a recording
Add the package to your project with `stet add PATH/TO/THIS/FOLDER local/slowspeech`. Then call
`stretch` with the samples, their rate, and a speed, which is a percentage from 50 to 100. Save this
as src/main.stet, and run it with `stet run src/main.stet`.

```stet
import local/slowspeech

fn main() {
  recording = List.filled_by(16_000, i => i16(i % 128 * 100))  // A second's buzz, at 16 kHz.
  slowed = slowspeech.stretch(recording, 16_000, 75)
  Console.print("{slowed.size} samples")  // 21333 samples
}
```

## Slowing a WAV file
The demo slows any 16-bit mono WAV file, and can synthesise a phrase to try that on. Run these from
this folder.

    stet build demo/main.stet -o tmp/demo
    tmp/demo say tmp/phrase.wav
    tmp/demo slow tmp/phrase.wav tmp/slow.wav --speed 50
    tmp/demo slow tmp/phrase.wav tmp/word.wav --speed 50 --from 500 --to 1000

`--from` and `--to` are in milliseconds, and default to the file's start and end. The rest of the
file is left at speed 100.

A file that isn't whole is refused, and nothing is written. That includes one whose data size is 0
though bytes follow it, as a recorder that's cut off may leave.

## Slowing a stream
A `Stretcher` takes its input in chunks of any size, and appends the output to a list as it becomes
ready. You can play and clear that list between calls.

```stet
import local/slowspeech { Stretcher }

fn main() {
  recording = List.filled_by(16_000, i => i16(i % 128 * 100))
  var stretcher = Stretcher(16_000, 75), out = List<i16>()
  for chunk in recording.chunks(500) { stretcher.push(chunk, edit out) }
  stretcher.finish(edit out)
  Console.print("{out.size} samples")  // 21333 samples
}
```

## Slowing just a passage
A change is a position in the input, and the speed from that sample on. This plays only the third
quarter at half speed, and then finds when a caption that started at sample 10,000 is due.

```stet
import local/slowspeech { Change, Changes }

fn main() {
  recording = List.filled_by(16_000, i => i16(i % 128 * 100))
  changes: Changes = [Change { position: 8000, speed: 50 }, Change { position: 12_000, speed: 100 }]
  varied = slowspeech.stretch_with_changes(recording, 16_000, 100, changes)
  Console.print("{varied.size} samples")  // 20000 samples
  Console.print("{slowspeech.output_position(10_000, 100, changes)}")  // 12000
}
```

## The calls
| Call | What it does |
|-|-|
| `stretch(samples, rate, speed)` | It slows a whole recording, on two cores if that's over about 10 s. |
| `stretch_with_changes(samples, rate, speed, changes)` | It does the same on one core, from a starting speed. Of several changes at one position the last counts, and one at or past the end does nothing. |
| `Stretcher(rate, speed)` | It starts a stream, and allocates its buffers. |
| `set_speed(speed)` | It sets a stream's speed from the next sample that's pushed. Input that's held back keeps its own. |
| `push(chunk, edit out)` | It appends the output that's ready, and holds back a little of the input. |
| `finish(edit out)` | It ends a stream, and appends the rest of the output. |
| `stretched_size(size, speed)` | It returns the output's length at one speed. |
| `output_position(in_input, speed, changes)` | It returns where an input position is *due* in the output, which is the length that the input before it becomes. The last speed goes on without end. |
| `input_position(in_output, speed, changes)` | It returns the last input position that's due at an output position, or earlier. |
| `find_transients(samples, rate)` | It returns the spans that are copied unchanged. |

A rate or a speed that's out of range panics, so check one from outside with
`slowspeech.SampleRate.of(n)` or `slowspeech.Speed.of(n)`. A list of changes whose positions go
backwards panics too, and `slowspeech.Changes.of(list)` checks for that. So does a negative position
or size.

## Words and times
The rest of this page uses these words.
- A *rise* is a sudden rise in energy, such as a click, or the burst of a *stop* like p, t or k. The
  silence before a stop's burst is its *closure*.
- A *transient* is a span around one or more rises, which `find_transients` reports. It's copied at
  full speed, and the sound before it lasts longer to make up the time.
- Rises that are less than about 60 ms apart make a *run*, and join into one transient of up to
  200 ms. A longer run is cut into several. A transient is *crowded* if it starts under 36 ms after
  the one before.
- The *fade* turns down the last 4 ms of a slowed clip, so that a cut in the middle of a sound
  doesn't click. A stream fades when you call `finish`.

The lengths of sound that these words and rules give are for rates that are multiples of 4 kHz. Any
other rate has the numbers of samples of the next multiple up, so its times are longer: by 9% at
44.1 kHz, and by less than half at any rate. For example, 326 ms become 355 ms at 44.1 kHz, 435 ms
at 9 kHz and 489 ms at 8,001 Hz.

## Limits
- **A clip that's cut inside a transient isn't faded, and stops dead.** Of 1,000 clips that were cut
  at random from the demo's phrase, 40 stopped at a level of over 1,000, against 463 with no fade. If
  the cut is under 4 ms after a transient, the sound steps down to what's left of the fade.

  To avoid both, call `find_transients` on the clip itself, and check that its last span ends at
  least 4 ms before the clip does. If it doesn't, cut before that span or further after it, and check
  again. It's the clip's own transients that count, and they can differ from those of the recording
  that it was cut from.
- **A clip of under 288 ms may only be padded with silence.** That can happen if it's under 52 ms,
  or if its one transient starts in its first 46 ms and ends in its last 42 ms, so that nothing can
  be repeated. A tightly trimmed syllable is often like that, since a clip that starts with sound
  starts with a transient, which a stop soon after joins. Of clips from the demo's phrase, it happens
  to about 1 in 10 at 120 ms, 1 in 25 at 140 ms, and a few at 160 ms.

  To have a syllable slowed, carry on past its end until the clip reaches that length, which is
  314 ms at 44.1 kHz, and don't stop in a long run of rises. A shorter clip will do if it's 52 ms or
  more, and goes on for 42 ms after its own last transient.
- **A long run of rises never stutters, so it keeps time less well.** A trill, a creak or a fast
  ticking is copied once, however long it goes on. The sound before it makes up the time of its first
  200 ms at most. The first 36 ms of ordinary sound after it are held for all the rest, or silence is
  added if the input ends first. So 5 s of ticking at half speed are followed by nearly 5 s of one
  sound, which a stream gives out in one `push`.
- **A vowel's last moments aren't always clean.** Before a closure of about 30 ms or more, its end
  may be echoed for up to 30 ms, so its last pulse or two can be out of step. Before a shorter one,
  the vowel is held from 88 to 52 ms before the burst. If it's already dying away or changing there,
  it wavers. One of under 150 ms may have no steady part to hold, and can still stutter.
- **A closure has to stand out from the vowel.** Noise or hum that's half as strong as the vowel
  hides a short one. A long one that still rings with a room's echo may be taken for a short one.
- **Pitch is kept from 62.5 Hz up.** Below that, a period doesn't fit in the search, and a vowel's
  pulses come out unevenly. Below about 45 Hz, each pulse may be a rise. From about 22 kHz up, a
  buzz whose pulses are a single sample wide may have some out of step, since the search's
  reduced-rate copy can't place them.
- **A burst just after another sound may go unmarked, and stutter.** Within about 20 ms of that
  sound, it's only a rise if it has four times the energy. A miss is likelier if the sound stops
  dead.

  For example, take these sounds from demo/speech.stet at 16 kHz: the first 7,200 samples of a 500 ms
  "ah" at 120 Hz, 288 zeros, a fresh p from its sample 960 on, and 4,000 zeros. The p peaks at about
  20,000 and the vowel at 14,000, yet the p isn't marked. At half speed its peak is heard three
  times, and with 160 or 240 zeros it's heard twice.

## What's proved
These hold for every input, rate, speed and list of changes. The rules about a whole run are in
proved.stet.

**Chunks and length**
- The output depends only on the samples and the speed of each. It's identical however the input is
  divided into chunks, and is what `stretch` or `stretch_with_changes` returns. `push` and `finish`
  only append to `out`.
- At speed 100 throughout, the output is the input.
- At one speed, the output's length is `size * 100 / speed`, rounded down. With changes, each
  sample's 100 / speed is rounded up to a 2^64th, and the length is their sum, rounded down. So a
  sum that's within 1/256 of the next whole number may be rounded up to it.
- `output_position` and `input_position` return what "The calls" says they do.

**Transients**
- Every 2 ms block that the detector counts as a rise is in a transient, and so are the 4 ms before
  it and the 20 ms after it. The input's last block isn't examined unless it's whole.
- A transient is only crowded in a run of rises that's over 200 ms long.
- A sound that repeats exactly, every 16 ms or less, has at most one transient, which ends in its
  first 38 ms. If it lasts for 80 ms or more, at most 16 ms of silence are added to it.
- Each transient is in the output sample for sample, after the one before it. No part of it is
  repeated or blended in anywhere else.
- A transient ends when its end is due, or up to 16 ms sooner. That leaves out one that's crowded,
  or within 46 ms of the input's start or 42 ms of its end.

**The end of the output**
- The output is made of input, and then at most 16 ms of added silence. In two cases there can be
  more, up to half of the output:
  - The clip is one of the short ones that "Limits" says may only be padded.
  - The clip ends within 42 ms of a crowded transient. If an earlier transient was neither crowded
    nor in the first 46 ms, the extra silence is at most the time that's owed since that one.
- The input's last 4 ms are heard once, just before any added silence. They fade if the last sample
  has a speed under 100, and are otherwise unchanged. A speed that's set after it doesn't count.
- Those 4 ms are N samples, which is 64 at 16 kHz, and 192 at 44.1 and 48 kHz. In the fade, a sample
  that has k more after it is multiplied by k / N and rounded toward zero, unless it's in a
  transient.
- The fade changes no other sample, nor the length. It never makes a sample louder, or turns it to
  the opposite sign.

**Streams and safety**
- After a `push`, under 326 ms of input are held back, and under 90 ms unless there was a transient
  in the last 42 ms. That's about which input has been heard. The output's length may lag the speed
  by more, until the sound that follows has made up the time.
- No sum or sample wraps, no output is clipped, no index is out of range, and every call ends. With
  valid arguments, the only panic is for a stream of over 2^55 samples. That and the arguments are
  all that's left to a check at run time.
- The input buffer never grows, and never drops a sample that's still needed. Filling it, setting
  a speed and deciding what to play never allocate.
- The fast code gives exactly the output and the transients of the plain model in model/.

The model takes the lengths of blocks, hops and searches from core/scale.stet, as the code does. The
proofs also take it that Stet compiles vector code correctly, and that work on two cores gives what
it would in order.

## What's only tested
The proofs leave out pitch, and whether the detector marks the right sounds, apart from those that
repeat exactly. The tests use synthesised speech and generated signals, and no real voices.

**How it sounds**
- Vowels and tones from 63 to 400 Hz keep their pitch, and the search finds a good match.
- A vowel keeps its pitch through a change of speed, and a tone has no hole or click before the fade.
- A steady vowel of 150 ms or more is heard in one piece, at its own pitch, before a marked t with
  any closure, apart from the echo that "Limits" gives. A closure of 60 ms makes up the time itself.
- The detector marks stops and clicks, and leaves steady vowels and noise alone. It does the same
  with a sawtooth that's noisy, or whose period isn't a whole number of samples.
- Speech that's left at speed 100 comes out sample for sample, at usual and unusual rates. That
  leaves out what's within 326 ms of a slower passage, or of a run of rises over 200 ms that comes
  that near to one.

**When a sound is heard**
- Ordinary sound is heard from 60 ms before it's due to 4 ms after.
- A sound can be later around a transient, since it's the transient's end that keeps time. One that's
  in it, or in the 84 ms before it, can be late by as much as the time from there to its end. The
  input's last 90 ms are treated alike, along with a transient that reaches into its last 42 ms.
  Nothing is as much as 326 ms late.
- A sound can be earlier where time is only made up afterwards. That's so for a transient in the
  input's first 46 ms, and for a run of rises after its first 200 ms. A sound in those, or in the
  42 ms after them, can be earlier still by the time that's owed so far. At half speed that's as long
  as they have lasted.
- With changes, a length is within a sample of the exact sum, and is that sum if each passage asks
  for a whole number.

**The rest**
- Apart from the output, `stretch` asks the heap for under 100 KB at any rate or length, and a
  Stretcher asks for 52 KB at 48 kHz and nothing later. That leaves out the stack and the runtime for
  threads.
- A built program streams ten minutes of speech in under 2 s at up to 48 kHz, even with a change
  before every chunk, and gives the same output on two cores as in a stream (test/built.sh).
- The output equals that of a second plain version, which shares nothing with the model or the code
  (tests/plain.tests).
- The demo reads and writes WAV files, refuses broken ones, and slows the passage that it's asked to.

## Speed
These are the times for ten minutes of speech, on an x86-64 with AVX-512. With only AVX2 they're
nearly twice as long. A stream comes in chunks of 1,024 samples. A change of speed before every chunk
adds next to nothing, and one at every sample takes about a second at 48 kHz.

| Rate | 50%, whole | 50%, stream | 75%, whole | 75%, stream |
|-|-|-|-|-|
| 16 kHz | 19 ms | 19 ms | 8 ms | 9 ms |
| 44.1 kHz | 33 ms | 36 ms | 16 ms | 18 ms |
| 48 kHz | 36 ms | 39 ms | 18 ms | 20 ms |

A program that calls `stretch` links Stet's runtime for threads, which takes about 2 MB.
`stretch_with_changes` needs a Stretcher's buffers instead. The two calls for positions take time in
proportion to the list of changes.

Time a built program. `stet run` and `--dev` run the vector code a lane at a time, with every guard,
and take about 10 s at 48 kHz. The vector code isn't tuned for JavaScript either.

## How it works
Frames are 20 ms long, and overlap by half under a smoothstep window (core/blend.stet). The input is
copied until it runs ahead of the requested speed, and the output then blends back into the most
similar frame within a range of 16 ms (core/player.stet). That's found at about 4 kHz, and refined at
the full rate (core/search.stet, coarse.stet and refine.stet).

The detector measures the input in blocks of 2 ms. A block is a rise if it has four times the energy
of each block from 22 to 2 ms before it (core/meter.stet). The block just before is left out, since
it may hold the start of the same rise. Energy is measured both in the samples and in the steps
between them, so that a sharp sound is marked even if it's no louder. A step that falls between two
blocks never makes a rise, but it can rule one out, so that the next step of a buzz isn't taken for
something new. The rises are then joined into transients (core/transients.stet).

The sound that makes up a transient's time is usually a stop's closure. One of under about 40 ms is
too short for that, since the vowel's end would be repeated with it. So if the sound dies away in the
36 ms before a transient, up to 48 ms before it are copied too, as a *run-up*, and the steady vowel
before those lasts longer (core/run_up.stet).

The speeds only tell the player how much time is owed. A schedule keeps that for the end of each
recent block, so its size doesn't depend on how often they change (core/schedule.stet).

Those decisions come out as steps, each a run of copied input and a blend (core/planner.stet). A
stream plays each step at once. For a long recording, one core plans while another plays
(core/whole.stet).

NOTES.md has the corner cases, and AGENTS.md says how to change the package and check the change.
