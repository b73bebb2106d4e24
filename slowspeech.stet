// Slows speech to as little as half speed. The voice keeps its pitch, and sharp consonants are
// passed through once, unstretched.
//
// Samples are 16-bit and mono. Call `stretch` for a whole recording, or use a Stretcher for a
// stream.

pub module

must only panic explicitly

import ./core/buffer { Buffer }
import ./core/player { Player }
import ./core/scale { Scale }
import ./core/transients { Detector }

// Samples per second, from 8,000 to 384,000.
pub type SampleRate = scale.SampleRate

// A percentage of the original speed, from 50 to 100.
pub type Speed = player.Speed

// The samples from `start` up to, but not including, `end`.
pub type Span = buffer.Span

// About half a second.
const buffer_blocks = 256
const piece_blocks = 48

// Returns a whole recording, slowed down.
pub fn stretch(samples: [i16], rate: SampleRate, speed: Speed) -> List<i16> {
  claim result.size == samples.size * 100 / speed
  claim terminates

  var stretcher = Stretcher(rate, speed), out = List<i16>()
  stretcher.push(samples, edit out)
  stretcher.finish(edit out)
  out
}

// The number of samples that `size` samples become.
pub fn stretched_size(size: Size, speed: Speed) -> Int { size + player.added_length(size, speed) }

// Returns the transients in a recording, in order. These are the parts that are copied unchanged.
pub fn find_transients(samples: [i16], rate: SampleRate) -> List<Span> {
  lengths = Scale(rate)
  var detector = Detector(lengths), found = List<Span>()
  while detector.position + lengths.block() <= samples.size {
    if detector.examine(samples[detector.position..]) is some(span) { found.push(span) }
  }

  if detector.open is some(span) {
    found.push(Span { ..span, end: min(span.end, samples.size) })
  }

  found
}

// Slows one stream. Its buffers are allocated when it's made, and never grow.
pub unique type Stretcher { scale: Scale, input: Buffer, detector: Detector, player: Player }
  claim @detector.scale == @scale and @player.scale == @scale
  claim @input.capacity() == buffer_blocks * @scale.block()
  claim @detector.position <= @input.end < @detector.position + @scale.block()
  // The player keeps close behind the detector, so the buffer never overflows.
  claim @player.can_play(@input, @detector.horizon())
  claim @player.cursor + @scale.gap() > @detector.horizon()

// The number of samples that have gone in, and that have come out.
spec fn Stretcher.received(self) -> Int { @input.end }
spec fn Stretcher.written(self) -> Int { @player.written() }

spec fn Stretcher.follows(self, before: Stretcher, input_size: Int, output_size: Int) -> Bool {
  @player.speed == before.player.speed
    and @received() == before.received() + input_size
    and @written() == before.written() + output_size
}

pub fn Stretcher.new(rate: SampleRate, speed: Speed) -> Stretcher {
  claim result.received() == 0 and result.written() == 0 and result.player.speed == speed

  lengths = Scale(rate)
  Stretcher {
    scale: lengths,
    input: Buffer(buffer_blocks * lengths.block()),
    detector: Detector(lengths),
    player: Player(lengths, speed),
  }
}

// Takes the next chunk of input, of any size, and appends whatever output is ready to `out`.
pub fn Stretcher.push(edit self, chunk: [i16], edit out: List<i16>) {
  claim @follows(old self, chunk.size, out.size - old out.size)
  claim terminates

  var at = 0
  while at < chunk.size {
    decreases chunk.size - at

    piece = chunk[at..].first_items(piece_blocks * @scale.block())
    @push_piece(piece, edit out)
    at += piece.size
  }
}

// Ends the stream, and appends the rest of the output to `out`.
pub fn Stretcher.finish(take self, edit out: List<i16>) {
  claim old @written() + out.size - old out.size == old @received() * 100 / old @player.speed
  claim terminates

  // A transient that's still open has no gap after it, so it runs on to the end.
  @player.play_to_end(@input, @detector.horizon(), edit out)
}

fn Stretcher.push_piece(edit self, piece: [i16], edit out: List<i16>) {
  proved require piece.size <= piece_blocks * @scale.block()
  claim @follows(old self, piece.size, out.size - old out.size)
  claim after Detector.examine(_, _) returned some(found) {
    Player.play_through(span: found) called
  }

  @input.add(piece, @player.oldest_needed())

  // Only whole blocks are examined, so no decision can depend on where chunks end.
  while @detector.position + @scale.block() <= @input.end {
    spec var limit = @detector.horizon()
    if @detector.examine(@input.between(@detector.position, @input.end)) is some(span) {
      @player.play_through(@input, span, edit out)
      spec limit = span.end
    }

    proof player.added_length_grows(limit, @detector.horizon(), @player.speed)
    @player.play_towards(@input, @detector.horizon(), edit out)
  }
}
