// The rules that are about a whole run, or about several calls. Each is claimed of the package's
// real functions, for every input, rate and speed.

import ./core/scale { Scale }
import ./model/playing { Job }
import ./slowspeech { SampleRate, Speed, Stretcher, stretch }

// The output is the same however the input is divided. This pushes a chunk of each size, and then
// the rest, and appends the output to what a list already held.
pub fn in_chunks(
  samples: [i16],
  sizes: [Size],
  rate: SampleRate,
  speed: Speed,
  edit out: List<i16>,
) {
  claim out == old out + Job { input: samples, scale: Scale(rate), speed }.slowed()
  claim if stretch(samples, rate, speed) returns whole { out == old out + whole }

  var stretcher = Stretcher(rate, speed), at = 0
  for size in sizes {
    invariant 0 <= at <= samples.size
    invariant stretcher.job() == Job { input: samples[..at], scale: Scale(rate), speed }
    invariant out == old out + stretcher.job().ready()

    chunk = samples[at..].first_items(size)
    stretcher.push(chunk, edit out)
    at += chunk.size
  }

  stretcher.push(samples[at..], edit out)
  prove stretcher.job().input == samples
  stretcher.finish(edit out)
}
