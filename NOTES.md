# Notes

## Open questions
- **What if transients never let up?** Sound that is all transients can't be both copied once and
  slowed. A run of rises that are less than about 60 ms apart, such as a trill, a creak or a fast
  ticking, is copied once however long it lasts. The sound before it makes up the time of its first
  200 ms at most. The first 36 ms of ordinary sound after it are held for all the rest, or silence is
  added if the input ends first. So 5 s of ticking at half speed are followed by nearly 5 s of one
  sound, which a stream gives out in one `push`. The alternative is to repeat some of the rises once a
  run has passed some length, which keeps better time and lets a t stutter.
- **What if a clip has no neighbouring sound?** A clip with no 46 ms free of transients may have
  nothing that can be repeated. It's then played as it is, and silence makes up the time. That
  happens to a tightly trimmed syllable of up to about 90 ms. The alternative is a shorter frame for
  such a clip, or to repeat its onset.
- **How low can a voice be?** Pitch is kept down to 62.5 Hz. Below that, a period doesn't fit in the
  search, and a vowel's pulses come out unevenly. Below about 45 Hz, each pulse may be a rise. The
  alternative is a wider search, which takes longer and needs longer gaps between transients.
- **Which consonants count as sudden?** A burst that comes within about 20 ms of a louder sound isn't
  a rise, so it may be repeated. A shorter memory would mark it, and the pulses of a deep voice too.

## Rules that must always hold
1. The voice keeps its pitch, from 62.5 Hz up.
2. Every sudden rise that's detected is part of a transient, and every transient is heard exactly
   once, unchanged, and in its original order.
3. The output is as long as I asked for, to within a frame.
4. I get the same output however I divide the input into chunks.
5. Even the loudest input never makes a sum or a sample wrap around.
6. Ten minutes of speech take a few seconds, in buffers that never grow.

## Other rules
- The lengths of frames, blocks and transients in README.md are for rates that are multiples of 4 kHz.
  At others they're longer: by 9% at 44.1 kHz, and by less than half at any rate.
- The input is taken to follow silence, so a clip that starts with sound starts with a transient. The
  sound after it makes up its time, since there's none before.
- A rise that's fainter than about -72 dBFS isn't a transient. On top of a hum or a DC offset, a
  faint burst is likelier to be missed at rates above 48 kHz, where the steps between samples are
  smaller.
- It's a transient's end that keeps time with the speed, so a long one starts late. In a run of over
  200 ms, only the first does.
- The last 4 to 6 ms of the input are always copied once, whether or not they hold a transient.
