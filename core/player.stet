// Turns input into output, a hop at a time.
//
// A cursor moves through the input. While it's close to where the speed says it should be, the
// input is simply copied, since no frame continues the output better than the one that follows it.
// When it has run too far ahead, the output fades over to the most similar frame further back.

import ./buffer { Buffer, Span }
import ./fade { Weight }
import ./scale { Scale }
import ./search

// A percentage of the original speed.
pub type Speed = Int where 50 <= it <= 100

// How many samples longer the given number of samples become, rounded down.
pub fn added_length(size: Size, speed: Speed) -> Size {
  claim result <= size and size + result == size * 100 / speed

  size * (100 - speed) / speed
}

pub proof fn added_length_grows(less: Size, more: Size, speed: Speed) {
  require less <= more
  claim added_length(less, speed) <= added_length(more, speed)
}

pub type Player {
  pub readonly scale: Scale,
  pub readonly speed: Speed,
  weights: List<Weight>,
  // The input that follows on from the output so far.
  pub readonly cursor: Size = 0,
  // How much longer the output is than the input before the cursor.
  added: Size = 0,
  // No jump lands before this. It only moves forward.
  earliest: Size,
}
  claim @weights.size == @scale.hop()
  claim @earliest >= @scale.hop() and @cursor <= @earliest + @scale.gap()

// The number of samples that have been output.
pub spec fn Player.written(self) -> Int { @cursor + @added }

// The input before this position won't be heard again.
pub spec fn Player.oldest_playable(self) -> Int { min(@cursor, @earliest) }

// The input that's still needed is in the buffer, nothing after `limit` has been played, and the
// output is no longer than the input up to `limit` should become.
pub spec fn Player.can_play(self, input: Buffer, limit: Size) -> Bool {
  input.start <= @oldest_needed()
    and @cursor <= limit <= input.end
    and @added <= added_length(limit, @speed)
}

// Every sample that's output is counted, and nothing that was given up is needed again.
spec fn Player.follows(self, before: Player, output_size: Int) -> Bool {
  @scale == before.scale
    and @speed == before.speed
    and @written() == before.written() + output_size
    and @oldest_playable() >= before.oldest_playable()
    and @oldest_needed() >= before.oldest_needed()
}

pub fn Player.new(scale: Scale, speed: Speed) -> Player {
  // The search compares the hop before a landing too, so nothing lands in the first hop.
  Player { scale, speed, weights: fade.rising_weights(scale), earliest: scale.hop() }
}

// The input before this position won't be read again.
pub fn Player.oldest_needed(self) -> Int { min(@cursor, @earliest - @scale.hop()) }

// Plays as much as can be decided without knowing what comes after `horizon`.
pub fn Player.play_towards(edit self, input: Buffer, horizon: Size, edit out: List<i16>) {
  proved require @can_play(input, horizon)
  claim @can_play(input, horizon) and @follows(old self, out.size - old out.size)
  claim @cursor + @scale.gap() > horizon
  claim out[..old out.size] == old out

  ahead = Span { start: horizon, end: horizon }
  while @cursor + @scale.gap() <= horizon {
    decreases 2 * horizon - @written()

    @play_hop(input, ahead, edit out)
  }
}

// Plays up to a span, and then copies it unchanged. The sound before it makes up its time.
pub fn Player.play_through(edit self, input: Buffer, span: Span, edit out: List<i16>) {
  proved require @can_play(input, span.start) and span.end <= input.end
  claim @can_play(input, span.end) and @follows(old self, out.size - old out.size)
  claim out[..old out.size] == old out

  // The span is the last thing in the output, sample for sample, and can never be played again.
  spec span_size = span.end - span.start
  claim out.size - old out.size >= span_size
    and out[out.size - span_size..] == input.between(span.start, span.end)
  claim @oldest_playable() >= span.end

  while @cursor + @scale.hop() <= span.start {
    invariant @can_play(input, span.end) and @follows(old self, out.size - old out.size)
    decreases 2 * span.end - @written()

    @play_hop(input, span, edit out)
  }

  out.extend(input.between(@cursor, span.end))
  @cursor = span.end
  @earliest = max(@earliest, span.end)
}

// Plays the rest of the input, copying what follows `start`, and adds what's still owed as silence.
pub fn Player.play_to_end(edit self, input: Buffer, start: Size, edit out: List<i16>) {
  proved require @can_play(input, start)
  claim old @written() + out.size - old out.size == input.end * 100 / old @speed
  claim out[old out.size + start + @added - old @written()..].starts_with(
    input.between(start, input.end)
  )

  @play_through(input, Span { start, end: input.end }, edit out)
  out.grow_by(added_length(input.end, @speed) - @added, 0)
}

// Adds a hop to the output, made from the input before `ahead`.
fn Player.play_hop(edit self, input: Buffer, ahead: Span, edit out: List<i16>) {
  proved require @can_play(input, ahead.end) and @cursor + @scale.hop() <= ahead.start
  claim @can_play(input, ahead.end) and @follows(old self, @scale.hop())
  claim out.size == old out.size + @scale.hop() and @cursor <= old @cursor + @scale.hop()
  claim out[..old out.size] == old out

  // The hop is a blend of two pieces of input, and both lie between the last span and the next.
  spec hop_size = old @scale.hop()
  spec from = old @cursor
  claim old @oldest_playable() <= @cursor - hop_size <= from and from + hop_size <= ahead.start
  claim fade.is_blend(
    out[old out.size..],
    input.between(from, from + hop_size),
    input.between(@cursor - hop_size, @cursor),
  )

  hop = @scale.hop()
  @earliest = @earliest_landing(ahead)
  onward = input.between(@cursor, @cursor + hop)
  if @cursor <= @earliest + @scale.reach() {
    out.extend(onward)
    @cursor += hop
    return
  }

  landing = @best_landing(input)
  at = out.size
  out.grow_by(hop, 0)
  fade.cross_fade(onward, input.between(landing, landing + hop), @weights, edit out[at..])
  @added += @cursor - landing
  @cursor = landing + hop
}

// Where the next hop should come from. Anywhere up to a search's width after that will do.
fn Player.earliest_landing(self, ahead: Span) -> Size {
  proved require @cursor <= ahead.end <= buffer.max_position
    and @added <= added_length(ahead.end, @speed)

  written = @cursor + @added
  steady = written * @speed / 100

  // The cursor waits in the last gap before the span, until copying on from there would reach the
  // span's end on time.
  waiting = ahead.start - @scale.gap()
  on_time = written - added_length(ahead.end, @speed)
  wanted = max(min(steady, waiting), on_time)

  longest_jump = @scale.reach() + @scale.hop()
  max(wanted, max(@earliest, @cursor - longest_jump))
}

// Compares frames that have the cursor, or a landing, in their middle. So the search never looks
// further ahead than the fade will.
fn Player.best_landing(self, input: Buffer) -> Size {
  proved require input.start <= @oldest_needed() and @cursor + @scale.hop() <= input.end
  proved require @cursor > @earliest + @scale.reach()
  claim @earliest <= result < @cursor

  hop = @scale.hop()

  // Any smooth wave is similar to itself a few samples earlier, but a run of such tiny jumps would
  // lower its pitch.
  shortest_jump = hop / 4
  latest = min(@earliest + @scale.reach(), @cursor - shortest_jump)
  target = input.between(@cursor - hop, @cursor + hop)
  @earliest + search.best_match(target, input.between(@earliest - hop, latest + hop), @scale)
}
