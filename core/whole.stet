// Slows a whole recording. If it's long, one core plans each section of the output while another
// plays the section before.

import parallel
import ../model/mixing { Source }
import ../model/pacing { all_at }
import ../model/playing { Job }
import ./blend { Weight }
import ./buffer { Window }
import ./planner { Planner }
import ./scale { Scale }
import ./speeds { Speed }
import ./step { Step }

// About 20 s of output. That's enough work to be worth handing to another core.
pub const section_steps = 1024

type SectionSize = Int where 1 <= it <= section_steps

pub fn stretch(samples: [i16], scale: Scale, speed: Speed, section: SectionSize) -> List<i16> {
  claim result.size == samples.size * 100 / speed
  claim result == Job { input: samples, scale, speeds: all_at(speed, samples.size) }.slowed()
  claim terminates

  input = Window(samples)
  weights = blend.rising_weights(scale)
  var plan = Planner(scale), out = List<i16>()
  spec empty = plan
  plan.schedule_input(samples.size, speed)
  proof planner.planner_keeps_track(empty, plan, [], samples)
  proof pacing.one_speed_is_exact(plan.player.schedule.speeds, samples.size, speed)
  out.reserve_exact(samples.size + speeds.added_length(samples.size, speed))

  // A step is seldom shorter than a hop, so a shorter input is no more than a section or two.
  if samples.size >= section * scale.hop() {
    var ready = List<Step>(), next = List<Step>()
    plan_section(edit plan, input, section, edit ready)
    while not ready.is_empty() {
      invariant plan.can_read(input) and plan.player.scale == scale
      invariant plan.player.schedule.speeds == all_at(speed, samples.size)

      // What has been played, and then the section that's ready, is all that has been planned.
      invariant out + mixing.render(samples, sources_of(ready, scale.hop()))
        == plan.player.sound(samples)
      invariant out.size + size_of(ready, scale.hop()) == plan.player.written()
      invariant size_of(ready, scale.hop()) >= ready.size
      decreases 2 * samples.size - out.size

      prove plan.player.written() <= 2 * samples.size
      _ = parallel.both_complete(
        () => plan_section(edit plan, input, section, edit next),
        () => play_section(ready, input, weights, edit out),
      )
      swap(edit ready, edit next)
    }
  }

  plan.play(input, weights, edit out)
  proof planner.waiting_is_ready(plan, samples)
  plan.finish(input, weights, edit out)
  out
}

spec fn size_of(steps: [Step], hop: Int) -> Int { steps.sum(step => step.size(hop)) }

spec fn sources_of(steps: [Step], hop: Int) -> [Source] {
  steps.flat_map(step => step.sources(hop))
}

spec fn are_playable(steps: [Step], input: Window, hop: Int) -> Bool {
  every step in steps { step.lies_between(input.start, input.end(), hop) }
}

// Replaces `steps` with the next ones. There are none once the input's end is all that's left.
fn plan_section(edit plan: Planner, input: Window, size: SectionSize, edit steps: List<Step>) {
  proved require plan.can_read(input)
  proved require plan.tracks(input.whole)
  claim plan.tracks(input.whole)

  spec hop = old plan.player.scale.hop()
  claim plan.can_read(input) and plan.player.follows(old plan.player, size_of(steps, hop))
  claim are_playable(steps, input, hop) and size_of(steps, hop) >= steps.size
  claim plan.player.sources == old plan.player.sources + sources_of(steps, hop)

  steps.clear()
  while steps.size < size {
    step = plan.next_step(input) else return
    steps.push(step)
  }
}

fn play_section(steps: [Step], input: Window, weights: [Weight], edit out: List<i16>) {
  proved require are_playable(steps, input, weights.size)
  proved require blend.is_window(weights)
  claim out.size == old out.size + size_of(steps, weights.size)
  claim out == old out + mixing.render(input.whole, sources_of(steps, weights.size))

  for i, step in steps {
    invariant out == old out + mixing.render(input.whole, sources_of(steps[..i], weights.size))

    step.play(input, weights, edit out)
  }
}
