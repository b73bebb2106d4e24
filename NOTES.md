# Notes

## Open questions
None.

## Rules that must always hold
1. The voice keeps its pitch, from 62.5 Hz up, and through a change of speed.
2. Every sudden rise that's detected is part of a transient, and every transient is heard exactly
   once, unchanged, and in its original order, even if the speed changes inside it. That wins over
   the fade at a clip's end, so a transient in the last 4 ms isn't faded.
3. The output is as long as I asked for, to within a frame, however often the speed changes.
4. The output depends only on the samples and the speed of each: not on chunks, on whole or stream,
   or on setting a speed that's already in force.
5. Even the loudest input never makes a sum or a sample wrap around.
6. Ten minutes of speech take a few seconds, in buffers that never grow, however often the speed
   changes.
7. Speech that I leave at speed 100 comes out sample for sample, except within 326 ms of a slower
   passage, or of a run of rises over 200 ms that comes that near to one. Those times scale with the
   rate, as the others do, so the 326 ms are at most 489 ms, at 8,001 Hz.
8. The fade at a clip's end changes only the input's last 4 ms, where they're heard. It changes no
   other sample, nor the output's length.
9. That fade never makes a sample louder, or turns it to the opposite sign.
10. A steady buzz from 62.5 Hz up has no transient but the one at its start, and is slowed at its own
    pitch, wherever in its period it starts and at any rate.
11. A steady vowel of 150 ms or more keeps its pitch and doesn't stutter, however soon a marked stop
    follows it. One that stops abruptly may be echoed for up to 30 ms.

## Other rules
- The lengths of frames, blocks, transients and run-ups in README.md are for rates that are multiples
  of 4 kHz. At others they're longer: by 9% at 44.1 kHz, and by less than half at any rate.
- The input is taken to follow silence, so a clip that starts with sound starts with a transient. The
  sound after it makes up its time, since there's none before.
- A rise that's fainter than about -72 dBFS isn't a transient. On top of a hum or a DC offset, a
  faint burst is likelier to be missed at rates above 48 kHz, where the steps between samples are
  smaller.
- It's a transient's end that keeps time with the speed, so a long one starts late. In a run of over
  200 ms, only the first does.
- A closure of 60 ms or more makes up its stop's time. If a vowel stops so abruptly that its end is a
  rise, and that joins the stop's transient, the vowel makes it up instead.
- The last 4 to 6 ms of the input are always played once, whether or not they hold a transient. A
  sound that dies away just before them is held as it would be before a stop.
- A burst in the input's last, incomplete 2 ms block isn't a transient, so it's faded.
- Added silence comes at the very end, even if the last passage is at speed 100.
- The demo rounds `--from` and `--to` down to a sample, and slows only what the file has of that
  passage. With no `--to`, it refuses a `--from` that's past the file's end.
