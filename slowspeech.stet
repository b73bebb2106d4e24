// Slows speech to as little as half speed. The voice keeps its pitch, and sharp consonants are
// passed through once, unstretched.
//
// Samples are 16-bit and mono. Call `stretch` for a whole recording, or use a Stretcher for a
// stream.

pub module

must only panic explicitly

import ./core/blend { Weight }
import ./core/buffer { Buffer, Window }
import ./core/planner { Planner }
import ./core/scale { Scale, buffer_blocks }
import ./core/speeds
import ./core/transients { Detector, part_of }
import ./core/whole
import ./model/detecting
import ./model/mixing { gains_alike }
import ./model/pacing { all_at, due, passage_after, speeds_of }
import ./model/playing { Job }

// Samples per second, from 8,000 to 384,000.
pub type SampleRate = scale.SampleRate

// A percentage of the original speed, from 50 to 100.
pub type Speed = speeds.Speed

// A position in the input, and the speed from that sample on.
pub type Change = speeds.Change

// A list of changes whose positions never go backwards. Of several at one position, the last
// counts.
pub type Changes = speeds.Changes

// The samples from `start` up to, but not including, `end`.
pub type Span = buffer.Span

// Returns a whole recording, slowed down. It ends as a stream does, with a short fade.
pub fn stretch(samples: [i16], rate: SampleRate, speed: Speed) -> List<i16> {
  claim result.size == samples.size * 100 / speed
  claim result
    == Job { input: samples, scale: Scale(rate), speeds: all_at(speed, samples.size) }.slowed()
  claim terminates

  whole.stretch(samples, Scale(rate), speed, whole.section_steps)
}

// The same, for a speed that starts at `speed` and then changes. A change that's at the end or past
// it does nothing.
pub fn stretch_with_changes(
  samples: [i16],
  rate: SampleRate,
  speed: Speed,
  changes: Changes,
) -> List<i16> {
  spec each_speed = speeds_of(speed, changes, samples.size)
  claim result.size == due(each_speed, samples.size)
  claim result == Job { input: samples, scale: Scale(rate), speeds: each_speed }.slowed()
  claim terminates

  var stretcher = Stretcher(rate, speed), out = List<i16>(), at = 0
  out.reserve_exact(output_position(samples.size, speed, changes))
  for i, change in changes {
    invariant at == min(passage_after(speed, changes, i).position, samples.size)
    invariant stretcher.speed == passage_after(speed, changes, i).speed
    invariant stretcher.job()
      == Job { input: samples[..at], scale: Scale(rate), speeds: each_speed[..at] }
    invariant out == stretcher.job().ready() and out.size == stretcher.written()

    end = min(change.position, samples.size)
    proof if at < end {
      pacing.passage_has_one_speed(speed, changes, i, end, samples.size)
    }

    stretcher.push(samples[at..end], edit out)
    stretcher.set_speed(change.speed)
    at = end
  }

  prove each_speed[..at] + all_at(stretcher.speed, samples.size - at) == each_speed
  stretcher.push(samples[at..], edit out)
  prove stretcher.job().input == samples
  stretcher.finish(edit out)
  out
}

// The number of samples that `size` samples become.
pub fn stretched_size(size: Size, speed: Speed) -> Int {
  claim result == size * 100 / speed

  size + speeds.added_length(size, speed)
}

// Where a position in the input is due in the output. That's the length that the input before it
// becomes, if it starts at `speed`. The last speed goes on without end.
pub fn output_position(in_input: Size, speed: Speed, changes: Changes) -> Int {
  claim result == due(speeds_of(speed, changes, in_input), in_input)
  claim terminates

  speeds.output_position(in_input, speed, changes)
}

// The last position in the input that's due at a position in the output, or earlier.
pub fn input_position(in_output: Size, speed: Speed, changes: Changes) -> Size {
  spec each_speed = speeds_of(speed, changes, in_output + 1)
  claim due(each_speed, result) <= in_output < due(each_speed, result + 1)
  claim terminates

  speeds.input_position(in_output, speed, changes)
}

// Returns the transients in a recording, in order. These are the parts that are copied unchanged. A
// long run of rises comes as several, which may touch.
pub fn find_transients(samples: [i16], rate: SampleRate) -> List<Span> {
  claim result.map(span => part_of(span)) == detecting.transients(samples, Scale(rate))
  claim terminates

  (input, lengths) = (Window(samples), Scale(rate))
  var detector = Detector(lengths), found = List<Span>()
  while detector.position + lengths.block() <= samples.size {
    invariant detector.tracks(samples)
    invariant found.map(span => part_of(span)) == detector.model(samples).closed
    decreases samples.size - detector.position

    if detector.examine(input) is some(span) { found.push(span) }
  }

  prove detector.blocks == samples.size / lengths.block()
  if detector.open is some(span) {
    found.push(Span { ..span, end: min(span.end, samples.size) })
  }

  found
}

// Slows one stream. Its buffers are allocated when it's made, and never grow.
pub unique type Stretcher {
  input: Buffer,
  planner: Planner,
  weights: List<Weight>,
  // The speed of the next sample that's pushed.
  speed: Speed,
}
  claim @input.capacity() == buffer_blocks * @planner.player.scale.block()
  claim @weights.size == @planner.player.scale.hop()
  claim blend.is_window(@weights)
  // The player keeps close behind the detector, so the buffer never fills up.
  claim @planner.can_read(@input.window()) and @planner.is_waiting(@input.end)
  claim @planner.tracks(@input.whole)

// The number of samples that have gone in, and that have come out.
spec fn Stretcher.received(self) -> Int { @input.end }
spec fn Stretcher.written(self) -> Int { @planner.player.written() }

// Whether all that has gone in had the speed that's in force.
spec fn Stretcher.has_one_speed(self) -> Bool { @job().speeds == all_at(@speed, @received()) }

// All that has gone in, and how it's to be slowed.
internal spec fn Stretcher.job(self) -> Job { @planner.player.job(@input.whole) }

spec fn Stretcher.follows(self, before: Stretcher, input_size: Int, output_size: Int) -> Bool {
  @speed == before.speed
    and (@has_one_speed() or not before.has_one_speed())
    and @received() == before.received() + input_size
    and @written() == before.written() + output_size
}

pub fn Stretcher.new(rate: SampleRate, speed: Speed) -> Stretcher {
  claim result.received() == 0 and result.written() == 0 and result.speed == speed
  claim result.has_one_speed()
  claim result.job() == Job { input: [], scale: Scale(rate), speeds: [] }
  claim result.job().ready() == []
  claim terminates

  lengths = Scale(rate)
  Stretcher {
    input: Buffer(buffer_blocks * lengths.block()),
    planner: Planner(lengths),
    weights: blend.rising_weights(lengths),
    speed,
  }
}

// Sets the speed from the next sample that's pushed. Input that's held back keeps its own.
pub fn Stretcher.set_speed(edit self, speed: Speed) {
  claim @speed == speed and @job() == (old self).job()
  claim @received() == old @received() and @written() == old @written()
  claim never allocates
  claim terminates

  @speed = speed
}

// Takes the next chunk of input, of any size, and appends whatever output is ready to `out`.
pub fn Stretcher.push(edit self, chunk: [i16], edit out: List<i16>) {
  claim @follows(old self, chunk.size, out.size - old out.size)
  claim @job() == (old self).job().then(chunk, @speed)
  claim gains_alike(out, old out, @job().ready(), (old self).job().ready())
  claim terminates

  var at = 0
  while at < chunk.size {
    invariant @job() == (old self).job().then(chunk[..at], @speed)
    invariant gains_alike(out, old out, @job().ready(), (old self).job().ready())
    decreases chunk.size - at

    keep_from = @planner.player.oldest_needed()
    piece = chunk[at..].first_items(@input.capacity() - (@input.end - keep_from))
    spec (before, waiting) = (@input.whole, @planner)
    @input.add(piece, keep_from)
    @planner.schedule_input(piece.size, @speed)
    proof planner.waiting_is_ready(waiting, before)
    proof planner.planner_keeps_track(waiting, @planner, before, @input.whole)
    at += piece.size

    // The next chunk usually follows this one in memory, and can be on its way while we work.
    for ahead in 0..min(piece.size, 1024) by 32 { chunk.prefetch(at + ahead) }
    @planner.play(@input.window(), @weights, edit out)
    proof planner.waiting_is_ready(@planner, @input.whole)
  }
}

// Ends the stream, and appends the rest of the output to `out`. If the last sample was slowed, the
// input's last 4 ms fade out, apart from any that are in a transient.
pub fn Stretcher.finish(take self, edit out: List<i16>) {
  claim old @written() + out.size - old out.size == due(@job().speeds, @received())
  claim if @has_one_speed() {
    old @written() + out.size - old out.size == @received() * 100 / @speed
  }

  claim gains_alike(out, old out, @job().slowed(), @job().ready())
  claim terminates

  proof if @has_one_speed() {
    pacing.one_speed_is_exact(@job().speeds, @received(), @speed)
  }

  @planner.finish(@input.window(), @weights, edit out)
}

// tests/streaming.tests aims its chunks at this size.
expect Stretcher(16_000, 50).input.capacity() == 7936
