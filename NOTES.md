# Notes

## Open questions
- **What if transients never let up?** Sound that is all transients can't be both copied once and
  slowed. Rises that are less than about 60 ms apart count as one transient, which may grow to
  200 ms. The next 40 ms are then ordinary sound, so a rise there isn't detected, and may be
  repeated. That takes a long trill, a creak or a fast train of clicks.
- **What if a clip has no neighbouring sound?** A clip with no 46 ms free of transients may have
  nothing that can be repeated. It's then played as it is, and silence makes up the time.

## Rules that must always hold
1. The voice keeps its pitch.
2. Every detected transient is heard exactly once, unchanged, and in its original order.
3. The output is as long as I asked for, to within a frame.
4. I get the same output however I divide the input into chunks.
5. Even the loudest input never makes a sum or a sample wrap around.
6. Ten minutes of speech take a few seconds, in buffers that never grow.

## Other rules
- The lengths of frames, blocks and transients in README.md are for rates that are multiples of 4 kHz.
  At others they're longer: by 9% at 44.1 kHz, and by less than half at any rate.
- The input is taken to follow silence, so a clip that starts with sound starts with a transient. The
  sound after it makes up its time, since there's none before.
- A rise that's fainter than about -72 dBFS isn't a transient.
- It's a transient's end that keeps time with the speed, so a long one starts late.
- The last 4 to 6 ms of the input are always copied once, whether or not they hold a transient.
