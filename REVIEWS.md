# Reviews

## 2027-01-06, at 675fe8f
I found one bug. Inputs are at 16 kHz and speed 50 unless they say otherwise.

### Bug: a steady 80 Hz buzz isn't slowed, and half of its output is silence
**Input.** The buzz from README.md's example, at 80 Hz in place of 125:

    slowspeech.stretch(List.filled_by(16_000, i => i16(i % 200 * 100)), 16_000, 50)

**The right answer** is 2 s of that buzz, with at most 16 ms of added silence, and no transient after
its start. SPEC.md has transients for sudden rises in energy, and README.md says that one has four
times the energy of any block in the 20 ms before it. This sound repeats exactly every 12.5 ms, so it
has no such rise. Its pitch is above README.md's limits of 62.5 and 45 Hz. The same buzz started one
sample later, `(i + 1) % 200 * 100`, gets the right answer.

**What the program did.** It played the input once at full speed, and then 16,000 zeros, with no
warning. `find_transients` reports five spans, which cover 89% of the input. The demo does the same,
and prints "1000 ms became 2000 ms". Ten seconds of the buzz get ten of silence.

It also happens at speed 75, at 8 and 48 kHz, at 75 Hz, with the buzz centred on zero or with noise
of ±100 added, and for 25 of the 200 samples that the buzz could start on. Of 123 steady sawtooths
from 63 to 200 Hz, at 8, 16 and 44.1 kHz, 47 had a transient after their start, and 4 weren't slowed.
None of about 1,200 synthesised vowels at those pitches had one.

### For the owner to decide
README.md or NOTES.md names each of these gaps. I tried them, and each could hurt a user.

1. **A loud stop just after a vowel stutters.** README.md said this only of a soft burst after a
   louder sound, and I've corrected it. From demo/speech.stet, take the first 7,200 samples of
   `vowel(:ah, 500, 120.0, 120.0)`, 288 zeros, a new Speech's `stop(:p)` from sample 960 on, and 4,000
   zeros. The p peaks at 19,996, and the vowel at about 14,000. The p isn't marked, and its peak is
   heard three times, at 14,331, 14,498 and 14,816. With 160 or 240 zeros it's heard twice. A t and a
   k were marked. It follows the detector's stated rule, but SPEC.md wants a sharp consonant once.
2. **A clip that's cut inside a transient isn't faded,** though the ticket makes no exception. 40
   samples of 6,400 come out unchanged and then stop dead, where the ticket's formula gives 3,900
   down to 0. A cut just after a transient steps down: 4,000 zeros and 394 samples of 6,400 end with
   6,400, 900, 800 and so on.
3. **README.md's advice on where to cut can fail,** since a clip's transients needn't be those of the
   recording that it came from. The demo's phrase has a span that ends at 13,056. Samples 9,541 to
   13,169 end 7 ms after it, yet stop dead at 4,373. Of 6,000 cuts that followed the advice, that one
   stopped dead and five had their fade cut short.
4. **A sharp sound in the last, incomplete 2 ms block can vanish.** 16,009 zeros and then 20,000 give
   nothing but silence.
5. **A long run of rises isn't slowed, and the next sound is held instead.** 5 s of clicks 30 ms
   apart and then 1 s of tone give 5 s of clicks and 7 s of tone.
6. **A very short clip isn't slowed.** 700 samples of 6,400 are played once, and 700 zeros follow.
7. **Pitch drifts below 62.5 Hz.** A tone of 45 Hz comes out at 47.4 Hz, and one of 55 Hz at 56.
8. **Rule 7's 300 ms is too short at unusual rates.** I put a 200 ms transient just before a slow
   passage, with 16 ms still owed from an earlier one. Sound at speed 100 changed 341 ms before the
   passage at 9 kHz, and 383 ms before it at 8,001 Hz. It was under 280 ms at 11,025, 16,000, 22,050
   and 44,100 Hz. NOTES.md says that frames, blocks and transients scale, but not that this rule does.
9. **A faint burst is missed at high rates.** 5 ms of 3.4 kHz at a level of 100, on a DC offset of
   8,000, is marked at 48 kHz but not at 384 kHz.

### What else I tried, and found nothing wrong with
- 4,000 drawn inputs through a built program that imports the package, at every frame size from 8 to
  384 kHz, with full-scale noise and square waves, ties, clicks and up to 100 changes of speed. The
  samples and transients equalled those of a version of the model in C. Whole and streamed output
  agreed, and so did both calls for positions at the input's end.
- The limits in "When a sound is heard", on 5,000 drawn inputs at 8 kHz, through that C version. Once
  transients were allowed for, sound was at most 52 ms early and 3.9 ms late.
- Tones from 62.5 to 7,900 Hz, at five rates and three speeds. Each kept its pitch to 0.25%.
- Ten minutes at 384 kHz, and at 48 kHz in chunks of one sample, as ticking, and with 1.4 million
  changes. Each took under a second. Positions up to 2^56 work, and a negative one panics.
- The demo with files cut short, a pipe, a link, one file as both input and output, and bad options.

## 2027-01-06, second review, at 0fb297c
I found one more bug. The code is as it was for the review above, so that one's findings stand.
Inputs are at 16 kHz and speed 50 unless they say otherwise, and sounds are from demo/speech.stet.

### Bug: before a stop with a short closure, a vowel's end stutters or loses its pitch
**Input.** Both are a vowel, a short silence, a t and another vowel.
- A: the first 4,800 samples of `vowel(:ee, 500, 150.0, 150.0)`, 320 zeros, and then a new Speech's
  `stop(:t)` and `vowel(:ee, 200, 150.0, 150.0)`, from sample 960 on.
- B: one Speech's `vowel(:ah, 300, 115.0, 115.0)`, `stop(:t)` and `vowel(:ah, 200, 115.0, 115.0)`,
  without the 800 samples from 4,800 on. That leaves 10 ms of the closure.

**The right answer** is one unbroken vowel at its own pitch, one silence, and then the t. SPEC.md and
rule 1 in NOTES.md have the voice keep its pitch. None of README.md's limits applies: both pitches are
well over 62.5 Hz, the t is marked, and its transient is at most 70 ms long and isn't crowded.

**What the program did,** both through `stretch` and in the demo:
- A: the vowel stops at 9,067, and then starts and stops five more times, at its full peak of 13,998.
  There are 86 zeros at each of 9,067, 9,387, 9,707, 10,027 and 10,347, before the closure itself at
  10,667. So a voice at 150 Hz becomes a 50 Hz stutter for 100 ms.
- B: the vowel's pulses are 139 samples apart in the input. The ten from 9,023 to 10,460 in the output
  are 159 or 160 apart, at a level of about 3,200. So 115 Hz becomes 100 Hz for 100 ms.

I tried A with 54 vowels from 80 to 250 Hz. With 20 ms of silence, 49 started again at least twice, at
a level of over 3,000. With 18 ms, 44 did, and 35 still did when the vowel faded out over 5 ms. None
did with 14 ms or less, with 30 ms or more, or with a fade of 25 ms. It also happens at speed 75, and
at 8, 44.1 and 48 kHz, though not at every pitch.

### For the owner to decide
1. **The demo takes a WAV file whose data size was never filled in for an empty one.** Set bytes 40 to
   43 of the demo's phrase to 0, as in a recording that wasn't closed. The demo prints "0 ms became
   0 ms", and exits with 0. With that file as the output too, its 48,044 bytes become 44, and the
   sound is lost. A file with a size of 0xffffffff is refused.
2. **A syllable of well over README.md's "about 90 ms" may not be slowed.** The 120 ms of the demo's
   phrase from sample 5,280 are a k with 40 ms of its closure and 50 ms of its vowel. They're played
   once, and 120 ms of silence follow. The same goes for the 140 ms from 14,880. That's within the
   proved limit of 288 ms, but a teacher who reads "Limits" wouldn't expect it.

### What else I tried, and found nothing wrong with
- 400 drawn inputs, at every frame size and with changes of speed, through builds for AVX-512, AVX2,
  Wasm and JavaScript. All four gave the same samples. I couldn't run one for ARM.
- 51 calls of `stretch` at once, by `parallel.map` and by `tasks.map`, on four cores and on one. Each
  equalled a stream's output, where the stream had an empty push at speed 100 after every chunk.
- Seven hours at 48 kHz, which become over 2^31 samples. Whole and streamed output agreed, and each
  took under 5 s. Positions went there and back through 100,000 changes, with three at each position.
- The pitch of steady vowels up to 1,000 Hz, and of seven vowels from 63 to 200 Hz with their bass
  cut or their treble raised. None of 720 slightly uneven vowels from 63 to 120 Hz had a false transient.
- The demo's phrase at a thousandth of its level, under noise, and with a room's echo. All four stops
  were marked each time. I had no recording of a real voice.
- 600 slow passages of 1 to 9,000 samples in speech at speed 100. Nothing changed more than 53 ms
  before one, or 28 ms after.
- The demo with an extensible header, chunks that are odd in size, out of order or after the data, a
  WAV file inside another or twice over, a full disk and a missing folder.
