// The rules that are about a whole run, or about several calls. Each is claimed of the package's
// real functions, for every input, rate and speed.

import ./core/scale { Scale }
import ./core/transients { part_of }
import ./model/detecting { Part }
import ./model/mixing { faded_out, render, silence }
import ./model/pacing { all_at, speed_at, speeds_of }
import ./model/playing { Job, is_heard_once, lie_between, reached }
import ./model/proofs/hearing
import ./model/proofs/timing
import ./model/sound
import ./slowspeech {
  Changes, SampleRate, Span, Speed, Stretcher, find_transients, output_position, stretch,
  stretch_with_changes,
}

// How many samples last for so many milliseconds. That's exact if the rate is a multiple of 4 kHz,
// and other rates are rounded up to one.
spec fn ms(count: Int, rate: SampleRate) -> Int { count * 4 * rate.ceil_div(4000) }

// The arguments of `stretch_with_changes`, in the model's terms.
spec fn job_of(samples: [i16], rate: SampleRate, speed: Speed, changes: Changes) -> Job {
  Job { input: samples, scale: Scale(rate), speeds: speeds_of(speed, changes, samples.size) }
}

// The output is the same however the input is divided. This pushes a chunk of each size, and then
// the rest, and appends the output to what a list already held.
pub fn in_chunks(
  samples: [i16],
  sizes: [Size],
  rate: SampleRate,
  speed: Speed,
  edit out: List<i16>,
) {
  claim out
    == old out
      + Job { input: samples, scale: Scale(rate), speeds: all_at(speed, samples.size) }.slowed()
  claim if stretch(samples, rate, speed) returns whole { out == old out + whole }

  var stretcher = Stretcher(rate, speed), at = 0
  for size in sizes {
    // The output so far depends on the input so far, and not on how it came.
    invariant stretcher.job()
      == Job { input: samples[..at], scale: Scale(rate), speeds: all_at(speed, at) }
    invariant out == old out + stretcher.job().ready()

    chunk = samples[at..].first_items(size)
    stretcher.push(chunk, edit out)
    at += chunk.size
  }

  stretcher.push(samples[at..], edit out)
  prove stretcher.job().input == samples
  stretcher.finish(edit out)
}

// The same for a stream whose speed is set before each chunk. The output is that of any list of
// changes that gives each sample the same speed.
pub fn in_chunks_at_speeds(
  samples: [i16],
  chunks: [(Size, Speed)],
  rate: SampleRate,
  speed: Speed,
  changes: Changes,
) -> List<i16> {
  spec given = chunks.flat_map(chunk => all_at(chunk.1, chunk.0))

  proved require given == speeds_of(speed, changes, samples.size)
  claim if stretch_with_changes(samples, rate, speed, changes) returns whole { result == whole }

  var stretcher = Stretcher(rate, speed), out = List<i16>(), at = 0
  for i, chunk in chunks {
    invariant stretcher.job().speeds
      == chunks[..i].flat_map(chunk_so_far => all_at(chunk_so_far.1, chunk_so_far.0))
    invariant stretcher.job().input == samples[..at] and stretcher.job().scale == Scale(rate)
    invariant out == stretcher.job().ready()

    stretcher.set_speed(chunk.1)
    stretcher.push(samples[at..][..chunk.0], edit out)
    at += chunk.0
  }

  prove stretcher.job().input == samples and stretcher.job().speeds == given
  stretcher.finish(edit out)
  out
}

// So the rules below, which are for any list of changes, cover `stretch` and `stretched_size` too.
pub proof fn no_change_is_one_speed(samples: [i16], rate: SampleRate, speed: Speed, at: Size) {
  claim if stretch(samples, rate, speed) returns out
      and stretch_with_changes(samples, rate, speed, []) returns changed {
    out == changed
  }

  spec speeds = speeds_of(speed, [], samples.size)
  claim if at <= samples.size { at + pacing.owed(speeds, at) == at * 100 / speed }

  prove speeds == all_at(speed, samples.size)
  if at <= samples.size { pacing.one_speed_is_exact(speeds, at, speed) }
}

// `output_position` says where the rules below take a position to be due.
pub proof fn positions_are_due(size: Size, speed: Speed, changes: Changes, at: Size) {
  require at <= size
  claim if output_position(at, speed, changes) returns due {
    due == at + pacing.owed(speeds_of(speed, changes, size), at)
  }
}

// No sudden rise is left out, whatever comes before or after it. If block `n` is one, then each
// sample from 4 ms before it to 20 ms after it is in a span that `find_transients` reports.
pub proof fn every_rise_is_marked(samples: [i16], rate: SampleRate, n: Size, at: Size) {
  spec block = ms(2, rate)

  require n < samples.size / block, detecting.is_rise(samples, block, n)
  require n * block - ms(4, rate) <= at < min((n + 1) * block + ms(20, rate), samples.size)

  claim if find_transients(samples, rate) returns spans {
    spans.any(span => span.start <= at < span.end)
  }

  detecting.rise_stays_marked(samples, Scale(rate), samples.size / block, n, at)
}

// A sound that repeats every 16 ms or less, whatever its shape, has no transient after its first
// 38 ms. If it lasts for 80 ms, it's slowed with at most 16 ms of added silence.
pub proof fn steady_buzz_is_slowed(
  samples: [i16],
  rate: SampleRate,
  speed: Speed,
  changes: Changes,
  period: Size,
) {
  spec job = job_of(samples, rate, speed, changes)

  require 0 < period <= ms(16, rate), sound.repeats(samples, period)

  claim if find_transients(samples, rate) returns spans {
    spans.size <= 1 and spans.all(span => span.end <= ms(38, rate))
  }

  claim if samples.size >= ms(80, rate) { job.silence() <= ms(16, rate) }

  detecting.buzz_has_one_transient(samples, job.scale, period, samples.size / ms(2, rate))
  timing.silence_is_short(job)
}

// Each span that `find_transients` reports is in the output unchanged, and after the one before it.
// Every other sample is made of input from before the span if it's earlier, and from after the span
// if it's later, so no part of a transient is repeated or blended in anywhere.
pub proof fn transients_are_heard_once(
  samples: [i16],
  rate: SampleRate,
  speed: Speed,
  changes: Changes,
  i: Size,
) {
  spec job = job_of(samples, rate, speed, changes)

  claim if stretch_with_changes(samples, rate, speed, changes) returns out
      and find_transients(samples, rate) returns spans
      and i < spans.size {
    (span, at) = (spans[i], job.place(i))
    end = at + span.end - span.start
    out
        == faded_out(render(samples, job.sources()), job.fading(), ms(4, rate))
          + silence(job.silence())
      and is_heard_once(job.sources(), part_of(span), at)
      and end <= out.size
      and span.end <= samples.size
      and out[at..end] == samples[span.start..span.end]
      and if i + 1 < spans.size { end <= job.place(i + 1) }
  }

  if i < detecting.transients(samples, job.scale).size { hearing.transient_is_heard_once(job, i) }
}

// The input's last 4 ms are heard once, just before any added silence. If the last sample was
// slowed, one that has `k` more after it is multiplied by k / N, unless it's in a transient.
pub proof fn clip_fades_out(
  samples: [i16],
  rate: SampleRate,
  speed: Speed,
  changes: Changes,
  k: Size,
) {
  spec job = job_of(samples, rate, speed, changes)

  require k < min(ms(4, rate), samples.size)

  spec (at, heard_at) = (samples.size - 1 - k, job.sources().size - 1 - k)
  claim is_heard_once(job.sources(), Part { start: at, end: at + 1 }, heard_at)
  claim if stretch_with_changes(samples, rate, speed, changes) returns out
      and find_transients(samples, rate) returns spans {
    is_faded = speed_at(speed, changes, samples.size - 1) < 100
      and not spans.any(span => span.start <= at < span.end)
    out[heard_at] == if is_faded { samples[at] * k / ms(4, rate) } else { samples[at] }
  }

  hearing.ending_is_heard_once(job)
  hearing.fade_follows_transients(job)
  hearing.fade_takes_all_it_may(job, at)
}

// The fade leaves the output as long as its sources and silence make it. It only changes a sample
// that's copied from the input's last 4 ms, and never makes one louder or turns it to the opposite
// sign.
pub proof fn fade_does_no_harm(
  samples: [i16],
  rate: SampleRate,
  speed: Speed,
  changes: Changes,
  i: Size,
) {
  spec job = job_of(samples, rate, speed, changes)

  spec unfaded = render(samples, job.sources()) + silence(job.silence())
  claim if stretch_with_changes(samples, rate, speed, changes) returns out {
    out.size == unfaded.size
      and if i < out.size and out[i] != unfaded[i] {
        min(0, unfaded[i]) <= out[i] <= max(0, unfaded[i])
          and job.sources().get(i) is some(source)
          and source.from == source.to >= samples.size - ms(4, rate)
      }
  }

  hearing.ending_is_heard_once(job)
}

// Whether a span starts less than 36 ms after the one before it.
spec fn is_crowded(spans: [Span], i: Int, rate: SampleRate) -> Bool {
  0 < i < spans.size and spans[i].start < spans[i - 1].end + ms(36, rate)
}

// A span is only crowded if its first 26 ms wouldn't fit in the 200 ms of the span before.
pub proof fn only_long_runs_are_crowded(samples: [i16], rate: SampleRate, i: Size) {
  claim if find_transients(samples, rate) returns spans and is_crowded(spans, i, rate) {
    spans[i].start + ms(26, rate) > spans[i - 1].start + ms(200, rate)
  }

  detecting.short_transients_have_gaps(samples, Scale(rate), samples.size / ms(2, rate))
}

// The output is made of input, and then at most 16 ms of silence. There can be more if the clip
// ends within 42 ms of a crowded span. Otherwise only a clip of under 288 ms can have more, and
// only if it's under 52 ms, or its one transient starts in its first 46 ms and ends in its last 42.
pub proof fn little_silence_is_added(
  samples: [i16],
  rate: SampleRate,
  speed: Speed,
  changes: Changes,
) {
  spec job = job_of(samples, rate, speed, changes)

  claim job.slowed()
    == faded_out(render(samples, job.sources()), job.fading(), ms(4, rate)) + silence(job.silence())
  claim lie_between(job.sources(), 0, 0, samples.size) and job.silence() >= 0
  claim if find_transients(samples, rate) returns spans and job.silence() > ms(16, rate) {
    if is_crowded(spans, spans.size - 1, rate) {
      spans[spans.size - 1].end + ms(42, rate) > samples.size
    } else {
      samples.size < ms(288, rate)
        and (samples.size < ms(52, rate)
          or (spans.size == 1
            and spans[0].start < ms(46, rate)
            and spans[0].end + ms(42, rate) > samples.size))
    }
  }

  hearing.sources_are_in_the_input(job)
  timing.silence_is_short(job)
  timing.tail_is_near_the_end(job)
}

// A transient ends when its end is due, or up to 16 ms sooner, unless it's crowded
// or within 46 ms of the input's start or 42 ms of its end. So any more silence than that only
// makes up the time of the input after it.
pub proof fn transients_end_on_time(
  samples: [i16],
  rate: SampleRate,
  speed: Speed,
  changes: Changes,
  i: Size,
) {
  spec job = job_of(samples, rate, speed, changes)

  claim if find_transients(samples, rate) returns spans
      and spans.get(i) is some(span)
      and span.start >= ms(46, rate)
      and not is_crowded(spans, i, rate) {
    early = job.due(span.end) - (job.place(i) + span.end - span.start)
    job.silence() <= ms(16, rate) + job.owed(samples.size) - job.owed(span.end)
      and if span.end + ms(42, rate) <= samples.size { 0 <= early <= ms(16, rate) }
  }

  timing.silence_is_short(job)
  if i < job.closed().size { timing.transient_ends_on_time(job, i) }
  if detecting.detection(samples, job.scale).open is some(last) {
    pacing.owed_grows(job.speeds, min(last.end, samples.size), samples.size)
  }
}

// After each push, the output so far is `job.ready()`. That has reached to within 326 ms of the end
// of the input so far, and to within 90 ms unless a transient has ended in the last 42 ms or is
// going on.
pub proof fn little_is_held_back(samples: [i16], rate: SampleRate, speed: Speed, changes: Changes) {
  // Every list in a program is this short. The proof is much quicker for being told.
  require samples.size <= Size.max_items()

  spec job = job_of(samples, rate, speed, changes)

  spec held_back = samples.size - reached(job.ready_sources())
  claim job.ready() == render(samples, job.ready_sources()) and 0 <= held_back < ms(326, rate)
  claim if find_transients(samples, rate) returns spans
      and spans.all(span => span.end + ms(42, rate) <= samples.size) {
    held_back < ms(90, rate)
  }

  timing.stream_waits_near_the_tail(job)
  timing.tail_is_near_the_end(job)
}

pub proof fn full_speed_changes_nothing(samples: [i16], rate: SampleRate) {
  claim if stretch(samples, rate, 100) returns out { out == samples }

  spec job = Job { input: samples, scale: Scale(rate), speeds: all_at(100, samples.size) }
  hearing.parts_are_in_order(job)
  timing.full_speed_copies(job, job.closed(), job.tail())
}
