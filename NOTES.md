# Notes

## Rules that must always hold
Their times scale with the rate, as those in README.md do.

1. The voice keeps its pitch, from 62.5 Hz up. That holds through a change of speed, for a steady
   buzz wherever in its period it starts and at any rate, and for a steady vowel of 150 ms or more
   however soon a marked stop follows it.
2. Such a buzz is slowed, and has no transient but the one at its start. Such a vowel doesn't
   stutter, though one that stops abruptly may be echoed for up to 30 ms.
3. Every sudden rise that's detected is part of a transient, and every transient is heard exactly
   once, unchanged, and in its original order, even if the speed changes inside it. That wins over
   the fade at a clip's end, so a transient in the last 4 ms isn't faded.
4. The fade at a clip's end changes only the input's last 4 ms, where they're heard. It never
   changes the output's length, makes a sample louder, or turns one to the opposite sign.
5. The output is as long as I asked for, to within a frame, however often the speed changes.
6. The output depends only on the samples and the speed of each: not on chunks, on whole or stream,
   or on setting a speed that's already in force.
7. Speech that I leave at speed 100 comes out sample for sample, except within 326 ms of a slower
   passage, or of a run of rises over 200 ms that comes that near to one.
8. Even the loudest input never makes a sum or a sample wrap around.
9. Ten minutes of speech take a few seconds, in buffers that never grow, however often the speed
   changes.

## Other rules
- A rise that's fainter than about -72 dBFS isn't a transient. On top of a hum or a DC offset, a
  faint burst is likelier to be missed at rates above 48 kHz, where the steps between samples are
  smaller.
- If a vowel stops so abruptly that its end is a rise, and that joins the next stop's transient, the
  vowel makes up the time, even before a closure of 60 ms or more.
- The last 4 to 6 ms of the input are always played once, whether or not they hold a transient. A
  sound that dies away just before them is held as it would be before a stop.
- A burst in the input's last, incomplete 2 ms block isn't a transient, so it's faded.
- The demo rounds `--from` and `--to` down to a sample, and slows only what the file has of that
  passage. With no `--to`, it refuses a `--from` that's past the file's end.
