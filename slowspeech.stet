// Slows speech to as little as half speed. The voice keeps its pitch, and sharp consonants are
// passed through once, unstretched.
//
// Samples are 16-bit and mono. Call `stretch` for a whole recording, or use a Stretcher for a
// stream.

pub module

import ./core/buffer { Buffer }
import ./core/player { Player }
import ./core/scale { Scale }
import ./core/transients { Detector }

// Samples per second, from 8,000 to 384,000.
pub type SampleRate = scale.SampleRate

// A percentage of the original speed, from 50 to 100.
pub type Speed = player.Speed

// The samples from `start` up to, but not including, `end`.
pub type Span = buffer.Span

// About half a second.
const buffer_blocks = 256

// Returns a whole recording, slowed down.
pub fn stretch(samples: [i16], rate: SampleRate, speed: Speed) -> List<i16> {
  var stretcher = Stretcher(rate, speed), out = List<i16>()
  stretcher.push(samples, edit out)
  stretcher.finish(edit out)
  out
}

// The number of samples that `size` samples become.
pub fn stretched_size(size: Size, speed: Speed) -> Int { size + player.added_length(size, speed) }

// Returns the transients in a recording, in order. These are the parts that are copied unchanged.
pub fn find_transients(samples: [i16], rate: SampleRate) -> List<Span> {
  lengths = Scale(rate)
  var detector = Detector(lengths), found = List<Span>()
  while detector.position + lengths.block() <= samples.size {
    block = samples[detector.position..][..lengths.block()]
    if detector.examine(block) is some(span) { found.push(span) }
  }

  if detector.open is some(span) {
    found.push(Span { ..span, end: min(span.end, samples.size) })
  }

  found
}

// Slows one stream. Its buffers are allocated when it's made, and never grow.
pub unique type Stretcher { scale: Scale, input: Buffer, detector: Detector, player: Player }

pub fn Stretcher.new(rate: SampleRate, speed: Speed) -> Stretcher {
  lengths = Scale(rate)
  Stretcher {
    scale: lengths,
    input: Buffer(buffer_blocks * lengths.block()),
    detector: Detector(lengths),
    player: Player(lengths, speed),
  }
}

// Takes the next chunk of input, of any size, and appends whatever output is ready to `out`.
pub fn Stretcher.push(edit self, chunk: [i16], edit out: List<i16>) {
  // Decisions are only made when a block is complete, so they can't depend on where chunks end.
  var at = 0
  while at < chunk.size {
    block_end = @detector.position + @scale.block()
    piece = chunk[at..].first_items(block_end - @input.end)
    @input.add(piece, @player.oldest_needed())
    at += piece.size
    if @input.end == block_end { @play_block(edit out) }
  }
}

// Ends the stream, and appends the rest of the output to `out`.
pub fn Stretcher.finish(take self, edit out: List<i16>) {
  // A transient that's still open has no gap after it, so it runs on to the end.
  @player.play_to_end(@input, @detector.horizon(), edit out)
}

// Examines the block that has just been completed, and plays whatever that settles.
fn Stretcher.play_block(edit self, edit out: List<i16>) {
  block = @input.between(@detector.position, @input.end)
  if @detector.examine(block) is some(span) { @player.play_through(@input, span, edit out) }
  @player.play_towards(@input, @detector.horizon(), edit out)
}
