// Runs the detector ahead of the player, and hands out the steps that they settle on. It keeps no
// input and makes no output, so a stream and a whole recording can each do those their own way.

part proofs/planner

import ../model/detecting
import ../model/mixing { gains_alike }
import ../model/pacing { all_at, due }
import ../model/playing { Job }
import ./blend { Weight }
import ./buffer { Span, Window, max_position }
import ./player { Player }
import ./scale { Scale }
import ./speeds { Speed }
import ./step { Step }
import ./transients { Detector, part_of }

pub unique type Planner {
  pub readonly detector: Detector,
  pub readonly player: Player,
  // What the player copies next: a transient that the detector has returned, with any run-up.
  pub readonly to_copy: Span? = none,
}
  claim @detector.scale == @player.scale
  claim @player.can_reach(@ahead()) and @ahead().end <= @detector.horizon()
  claim if @to_copy is some(span) { span.start < span.end }
  claim @ahead().end % @player.scale.block() == 0
  claim @detector.position <= @player.schedule.end

pub fn Planner.new(scale: Scale) -> Planner {
  claim result.player.written() == 0 and result.player.schedule.end == 0
  claim result.player.scale == scale and result.detector.position == 0
  claim result.player.sources == []
  claim every input: List<i16> { result.tracks(input) }
  claim result.is_waiting(0)

  Planner { detector: Detector(scale), player: Player(scale) }
}

// Gives the next `count` samples of input their speed. That comes before any step that reads them.
pub inline fn Planner.schedule_input(edit self, count: Size, speed: Speed) {
  proved require @player.schedule.end + count <= max_position
  claim identical(self, Planner { ..old self, player: @player })
  claim @player.is_rescheduled(old @player)
  claim @player.schedule.speeds == old @player.schedule.speeds + all_at(speed, count)
  claim if old @player.schedule.end == 0 { @player.schedule.reaches_back(0) }

  spec before = @player.schedule.speeds
  @player.schedule_input(count, speed)
  proof pacing.owed_is_kept(before, @player.schedule.speeds, @ahead().end)
}

// The span to copy next. If there's none yet, the earliest place where a transient could start.
pub spec fn Planner.ahead(self) -> Span {
  @to_copy else Span { start: @detector.horizon(), end: @detector.horizon() }
}

// Whether the input and the schedule hold all that's still needed.
pub spec fn Planner.can_read(self, input: Window) -> Bool { @player.can_read(input) }

// Whether it's in a state that this input leads to.
pub spec fn Planner.tracks(self, input: [i16]) -> Bool {
  @detector.tracks(input) and @player.tracks(input) and @is_on_course(input)
}

// Whether the player's hops lead to where the model's do. They stop at the span to copy, whose end
// is that of the last transient that was closed, or else well before the horizon.
pub spec fn Planner.is_on_course(self, input: [i16]) -> Bool {
  opaque

  (job, closed, scale) = (@player.job(input), @detector.model(input).closed, @player.scale)
  span = @to_copy
    else return @player.destination(input, @ahead(), scale.look_ahead())
      == job.waiting(closed, @ahead().start)

  closed.last() is some(last)
    and last.end == span.end
    and @player.destination(input, span, scale.hop())
      == job.arrival(job.passed(closed[..closed.size - 1]), last)
}

// Whether nothing more can be decided until there's input after `end`.
pub spec fn Planner.is_waiting(self, end: Int) -> Bool {
  @to_copy is none
    and @player.cursor + @player.scale.look_ahead() > @detector.horizon()
    and @detector.position + @player.scale.block() > end
}

// Whether all of a transient is in the span that's next to be copied.
spec fn Planner.holds(self, span: Span) -> Bool {
  @to_copy is some(next) and next.start <= span.start and next.end == span.end
}

// Whether a transient still lies ahead, or else the step copies it and it can't be played again.
spec fn Planner.honours(self, span: Span, step: Step?) -> Bool {
  @holds(span)
    or (step is some(last)
      and last.landing is none
      and last.copied.start <= span.start
      and last.copied.end == span.end
      and @player.oldest_playable() >= span.end)
}

// Returns the next step, or none if that depends on input that hasn't come yet. Only whole blocks
// are examined, so no step's sound can depend on where the input ends.
pub fn Planner.next_step(edit self, input: Window) -> Step? {
  proved require @can_read(input)
  proved require @tracks(input.whole)
  claim @can_read(input)
  claim never allocates
  claim @tracks(input.whole)

  spec hop = old @player.scale.hop()
  claim @player.sources
    == old @player.sources + if result is some(step) { step.sources(hop) } else { [] }
  claim if result is some(step) {
    @player.follows(old @player, step.size(hop))
      and step.size(hop) > 0
      and step.lies_between(old @player.oldest_playable(), @ahead().start, hop)
  }

  claim if result is none { @player.follows(old @player, 0) and @is_waiting(input.end()) }

  // A transient that's been found is never dropped.
  claim if old @to_copy is some(span) { @honours(span, result) }
  claim every Detector.examine(_, _) returned found {
    if found is some(span) { @honours(span, result) }
  }

  while @to_copy is none {
    invariant @can_read(input) and identical(@player, old @player)
    invariant @tracks(input.whole)

    // The loop ends at the first transient that's found.
    invariant every Detector.examine(_, _) returned found {
      if found is some(span) { @holds(span) }
    }

    decreases input.end() - @detector.position

    horizon = @detector.horizon()
    proof unfold @is_on_course(input.whole)
    if @player.step_towards(input, horizon) is some(step) { return step }
    if @detector.position + @player.scale.block() > input.end() { return none }
    spec before = self
    found = @detector.examine(input)
    proof pacing.owed_grows(@player.schedule.speeds, horizon, found?.end else @detector.horizon())
    if found is some(span) { @to_copy = @player.with_run_up(input, span) }
    proof examining_keeps_course(before, self, found, input.whole)
  }

  span = @to_copy else never
  proof unfold @is_on_course(input.whole)
  if @player.step_before(input, span) is some(step) { return step }
  proof unfold @player.job(input.whole).approach(@player.progress(), part_of(span), hop)
  proof unfold @player.job(input.whole).passed(@detector.model(input.whole).closed)
  proof pacing.owed_grows(@player.schedule.speeds, span.end, @detector.horizon())
  @to_copy = none
  @player.step_through(span)
}

// Plays all that the input settles.
pub fn Planner.play(edit self, input: Window, weights: [Weight], edit out: List<i16>) {
  proved require @can_read(input) and weights.size == @player.scale.hop()
  proved require blend.is_window(weights)
  proved require @tracks(input.whole)
  claim @can_read(input) and @is_waiting(input.end())
  claim @tracks(input.whole)
  claim @player.follows(old @player, out.size - old out.size)
  claim gains_alike(out, old out, @player.sound(input.whole), (old @player).sound(input.whole))
  claim after Planner.next_step(_, _) returned some(planned) { Step.play(planned) called }

  while @next_step(input) is some(step) {
    decreases 2 * input.end() - @player.written()

    step.play(input, weights, edit out)
  }
}

// Plays the rest of an input that has ended, fades it out, and adds what's still owed as silence.
pub fn Planner.finish(take self, input: Window, weights: [Weight], edit out: List<i16>) {
  proved require @can_read(input) and @is_waiting(input.end())
  proved require @tracks(input.whole)
  proved require weights.size == @player.scale.hop()
  proved require blend.is_window(weights)
  claim old @player.written() + out.size - old out.size
    == due(old @player.schedule.speeds, input.end())
  claim gains_alike(
    out,
    old out,
    @player.job(input.whole).slowed(),
    @player.job(input.whole).ready(),
  )

  proof waiting_is_ready(self, input.whole)
  proof last_hops_are_right(@player.job(input.whole))

  proof pacing.owed_grows(@player.schedule.speeds, @detector.horizon(), input.end())

  // A transient that's still open has no gap after it, so it runs on to the end.
  fading = @fading(input.end())
  proof fading_is_right(self, input.whole)
  rest = @player.with_run_up(input, Span { start: @detector.horizon(), end: input.end() })
  var ending = take @player
  ending.play_to_end(input, rest.start, fading, weights, edit out)
}

// How many samples fade out if the input ends at `end`. A transient has to be heard unchanged, so
// none of its samples do. Only one that's still open can reach the last 4 ms.
fn Planner.fading(self, end: Size) -> Size {
  if @player.schedule.last_speed == 100 { return 0 }
  transient_end = min(@detector.open?.end else 0, end)
  min(@player.scale.fade_out(), end - transient_end)
}
