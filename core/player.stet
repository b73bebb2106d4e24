// Decides which input is played, a hop at a time.
//
// A cursor moves through the input. While it's close to where the speed says it should be, the
// input is simply copied, since no frame continues the output better than the one that follows it.
// When it has run too far ahead, the output blends into the most similar frame further back.

import ../model/detecting { Part }
import ../model/mixing { Source, gains_alike, render }
import ../model/pacing { all_at, due, owed }
import ../model/playing { Job, Progress }
import ./blend { Weight }
import ./buffer { Span, Window, max_position }
import ./fade
import ./run_up
import ./scale { Scale }
import ./schedule { Schedule }
import ./search { Search }
import ./speeds { Speed }
import ./step { Step }
import ./transients { part_of }

pub type Player {
  pub readonly scale: Scale,
  pub readonly schedule: Schedule,
  // The input that follows on from the output so far.
  pub readonly cursor: Size = 0,
  // How much longer the output is than the input before the cursor.
  added: Size = 0,
  // No jump lands before this. It only moves forward.
  earliest: Size,
  search: Search = Search(),
  // Where each sample of the steps so far comes from.
  pub readonly sources: ProofOnly<List<Source>> = proof_only([]),
}
  claim @earliest >= @scale.hop() and @cursor <= @earliest + @scale.reach() + @scale.hop()
  claim @sources.size == @cursor + @added
  claim @schedule.scale == @scale

// The number of samples that have been output.
pub spec fn Player.written(self) -> Int { @cursor + @added }

// The player in the model's terms.
pub spec fn Player.job(self, input: [i16]) -> Job {
  Job { input, scale: @scale, speeds: @schedule.speeds }
}

pub spec fn Player.progress(self) -> Progress {
  Progress { sources: @sources, cursor: @cursor, earliest: @earliest }
}

pub spec fn Player.sound(self, input: [i16]) -> [Int] { render(input, @sources) }

// Where the model's hops towards a span lead from here.
pub spec fn Player.destination(self, input: [i16], span: Span, margin: Int) -> Progress {
  @job(input).approach(@progress(), part_of(span), margin)
}

// The input before this position won't be heard again.
pub spec fn Player.oldest_playable(self) -> Int { min(@cursor, @earliest) }

// None of the span has been played, and the output is no longer than the input up to its end should
// become.
pub spec fn Player.can_reach(self, span: Span) -> Bool {
  @cursor <= span.start and span.end <= @schedule.end and @added <= owed(@schedule.speeds, span.end)
}

// Whether the input and the schedule hold all that's still needed.
pub spec fn Player.can_read(self, input: Window) -> Bool {
  input.start <= @oldest_needed()
    and @schedule.end == input.end()
    and @schedule.reaches_back(input.start)
}

// Both of those, for a span that ends with a block or with the input.
pub spec fn Player.can_play(self, input: Window, span: Span) -> Bool {
  @can_reach(span)
    and @can_read(input)
    and (span.end % @scale.block() == 0 or span.end == input.end())
}

// Whether it's in a state that this input leads to.
pub spec fn Player.tracks(self, input: [i16]) -> Bool { @search.tracks(input, @scale.unit) }

// Every sample that's output is counted, and nothing that was given up is needed again.
pub spec fn Player.follows(self, before: Player, output_size: Int) -> Bool {
  @scale == before.scale
    and identical(@schedule, before.schedule)
    and @written() == before.written() + output_size
    and @oldest_playable() >= before.oldest_playable()
    and @oldest_needed() >= before.oldest_needed()
}

// Whether nothing but the schedule has changed.
pub spec fn Player.is_rescheduled(self, before: Player) -> Bool {
  @scale == before.scale
    and @progress() == before.progress()
    and @added == before.added
    and identical(@search, before.search)
}

pub fn Player.new(scale: Scale) -> Player {
  claim every input: List<i16> { result.tracks(input) }

  // The search compares the hop before a landing too, so nothing lands in the first hop.
  Player { scale, schedule: Schedule(scale), earliest: scale.hop() }
}

// Gives the next `count` samples of input their speed.
pub inline fn Player.schedule_input(edit self, count: Size, speed: Speed) {
  proved require @schedule.end + count <= max_position
  claim @is_rescheduled(old self)
  claim @schedule.speeds == old @schedule.speeds + all_at(speed, count)
  claim if old @schedule.end == 0 { @schedule.reaches_back(0) }

  @schedule.add(count, speed)
}

// The input before this position won't be read again.
pub fn Player.oldest_needed(self) -> Int { min(@cursor, @earliest - @scale.hop()) }

// Returns a step that can be decided without knowing what comes after `horizon`, if there is one.
pub fn Player.step_towards(edit self, input: Window, horizon: Size) -> Step? {
  proved require @can_play(input, Span { start: horizon, end: horizon })
  proved require @tracks(input.whole)

  @step(input, Span { start: horizon, end: horizon }, @scale.look_ahead())
}

// What should be copied for a transient, or for the input's tail.
pub fn Player.with_run_up(self, input: Window, span: Span) -> Span {
  proved require @can_play(input, span)
  claim part_of(result) == @job(input.whole).with_run_up(part_of(span), @earliest)
  claim @can_reach(result) and result.start <= span.start and result.end == span.end

  run_up.add_to(span, @earliest, input, @scale)
}

// Returns a step of the sound before a span, which makes up its time, or none if it's the span's
// turn.
pub fn Player.step_before(edit self, input: Window, span: Span) -> Step? {
  proved require @can_play(input, span)
  proved require @tracks(input.whole)

  @step(input, span, @scale.hop())
}

// Returns a step that copies up to the end of a span, which can then never be played again.
pub fn Player.step_through(edit self, span: Span) -> Step {
  proved require @can_reach(span)
  claim result == Step { copied: Span { start: old @cursor, end: span.end }, landing: none }
  claim @follows(old self, span.end - old @cursor) and @added == old @added
  claim @cursor == span.end and @oldest_playable() >= span.end
  claim @progress() == (old self).progress().through(part_of(span))
  claim identical(@search, old @search)

  copied = Span { start: @cursor, end: span.end }
  @cursor = span.end
  @earliest = max(@earliest, span.end)
  @sources = proof_only(@sources + mixing.copied(copied.start, copied.end))
  Step { copied, landing: none }
}

// Plays the rest of the input, copying what follows `start`, and adds what's still owed as silence.
// The input's last `fading` samples fade out.
pub fn Player.play_to_end(
  edit self,
  input: Window,
  start: Size,
  fading: Size,
  weights: [Weight],
  edit out: List<i16>,
) {
  proved require start <= input.end() and @can_play(input, Span { start, end: input.end() })
  proved require fading <= min(input.end() - start, @scale.fade_out())
  proved require weights.size == @scale.hop()
  proved require blend.is_window(weights)
  proved require @tracks(input.whole)

  // The claims after this one would allow a sound that ran past the end that's due.
  claim old @written() + out.size - old out.size == due(@schedule.speeds, input.end())

  claim @progress()
    == (old self).destination(input.whole, Span { start, end: input.end() }, @scale.hop())
      .through(Part { start, end: input.end() })

  claim gains_alike(
    out,
    old out,
    mixing.faded_out(@sound(input.whole), fading, @scale.fade_out())
      + mixing.silence(due(@schedule.speeds, input.end()) - @written()),
    (old self).sound(input.whole),
  )

  rest = Span { start, end: input.end() }
  while @step_before(input, rest) is some(step) {
    invariant @can_play(input, rest) and @follows(old self, out.size - old out.size)
    invariant @destination(input.whole, rest, @scale.hop())
      == (old self).destination(input.whole, rest, @scale.hop())
    invariant gains_alike(out, old out, @sound(input.whole), (old self).sound(input.whole))
    decreases 2 * input.end() - @written()

    step.play(input, weights, edit out)
  }

  proof unfold @job(input.whole).approach(@progress(), part_of(rest), @scale.hop())
  @step_through(rest).play(input, weights, edit out)
  prove gains_alike(out, old out, @sound(input.whole), (old self).sound(input.whole))
  fade.fade_out(edit out[out.size - fading..], @scale)
  out.grow_by(@schedule.owed(input.end()) - @added, 0)
}

// Copies hops until one has to be a jump, or the cursor is within `margin` of `ahead`. Returns none
// if it's there already.
fn Player.step(edit self, input: Window, ahead: Span, margin: Int) -> Step? {
  proved require @can_play(input, ahead) and @scale.hop() <= margin <= @scale.look_ahead()
  proved require @tracks(input.whole)
  claim @tracks(input.whole)
  claim @destination(input.whole, ahead, margin)
    == (old self).destination(input.whole, ahead, margin)
  claim if result is some(step) { @sources == old @sources + step.sources(@scale.hop()) }
  claim @can_reach(ahead) and (result is none) == (old @cursor + margin > ahead.start)

  spec hop_size = old @scale.hop()
  claim if result is none { identical(self, old self) }
  claim if result is some(step) {
    @follows(old self, step.size(hop_size))
      and step.size(hop_size) > 0
      and step.lies_between(old @oldest_playable(), ahead.start, hop_size)
  }

  if @cursor + margin > ahead.start { return none }

  (hop, start) = (@scale.hop(), @cursor)
  allowed = @schedule.owed(ahead.end)
  while @cursor + margin <= ahead.start {
    // The hops so far make one run of copied input.
    invariant start <= @cursor and @sources == old @sources + mixing.copied(start, @cursor)
    invariant @destination(input.whole, ahead, margin)
      == (old self).destination(input.whole, ahead, margin)

    spec (job, before) = (@job(input.whole), @progress())
    @earliest = @earliest_landing(ahead.start, allowed)
    prove @earliest == max(before.earliest, job.wanted(before, part_of(ahead)))
    if @cursor > @earliest + @scale.reach() {
      copied = Span { start, end: @cursor }
      landing = @best_landing(input)
      @added += @cursor - landing
      @sources = proof_only(@sources + mixing.blended(@cursor, landing, hop))
      @cursor = landing + hop
      return Step { copied, landing }
    }

    @sources = proof_only(@sources + mixing.copied(@cursor, @cursor + hop))
    @cursor += hop
  }

  Step { copied: Span { start, end: @cursor }, landing: none }
}

// Where the next hop should come from. Anywhere up to a search's width after that will do. The next
// span starts at `span_start`, and by its end `allowed` samples should have been added.
fn Player.earliest_landing(self, span_start: Size, allowed: Size) -> Size {
  proved require @cursor <= span_start <= @schedule.end and @added <= allowed <= max_position
  proved require @schedule.reaches_back(@earliest)

  written = @cursor + @added

  // The cursor waits in the last gap before the span, until copying on from there would reach the
  // span's end on time.
  waiting = span_start - @scale.gap()
  steady = @schedule.steady(written, @earliest, min(@cursor, waiting))
  on_time = written - allowed
  wanted = max(steady, on_time)

  longest_jump = @scale.reach() + @scale.hop()
  max(wanted, max(@earliest, @cursor - longest_jump))
}

// Compares frames that have the cursor, or a landing, in their middle. So the search never looks
// further ahead than the blend will.
fn Player.best_landing(edit self, input: Window) -> Size {
  proved require input.start <= @oldest_needed() and @cursor + @scale.hop() <= input.end()
  proved require @cursor > @earliest + @scale.reach()
  proved require @tracks(input.whole)
  claim @tracks(input.whole)
  claim @earliest <= result < @cursor
  claim result == @job(input.whole).landing(@cursor, @earliest)

  hop = @scale.hop()

  // Any smooth wave is similar to itself a few samples earlier, but a run of such tiny jumps would
  // lower its pitch.
  shortest_jump = hop / 4
  latest = min(@earliest + @scale.reach(), @cursor - shortest_jump)
  target = input.between(@cursor - hop, @cursor + hop)
  sound = input.between(@earliest - hop, latest + hop)
  @earliest + @search.best_match(target, sound, @earliest - hop, @scale, input.whole)
}
