// Slows a whole recording. If it's long, one core plans each section of the output while another
// plays the section before.

import parallel
import ./buffer { Window }
import ./fade { Weight }
import ./planner { Planner }
import ./player { Speed }
import ./scale { Scale }
import ./step { Step }

// About 20 s of output. That's enough work to be worth handing to another core.
pub const section_steps = 1024

type SectionSize = Int where 1 <= it <= section_steps

pub fn stretch(samples: [i16], scale: Scale, speed: Speed, section: SectionSize) -> List<i16> {
  claim result.size == samples.size * 100 / speed
  claim terminates

  input = Window { samples, start: 0 }
  weights = fade.rising_weights(scale)
  var plan = Planner(scale, speed), out = List<i16>()
  out.reserve_exact(samples.size + player.added_length(samples.size, speed))

  // A step is seldom shorter than a hop, so a shorter input is no more than a section or two.
  if samples.size >= section * scale.hop() {
    var ready = List<Step>(), next = List<Step>()
    plan_section(edit plan, input, section, edit ready)
    while not ready.is_empty() {
      _ = parallel.both_complete(
        () => plan_section(edit plan, input, section, edit next),
        () => play_section(ready, input, weights, edit out),
      )
      swap(edit ready, edit next)
    }
  }

  plan.play(input, weights, edit out)
  plan.finish(input, weights, edit out)
  out
}

fn plan_section(edit plan: Planner, input: Window, size: SectionSize, edit steps: List<Step>) {
  steps.clear()
  while steps.size < size { steps.push(plan.next_step(input) else return) }
}

fn play_section(steps: [Step], input: Window, weights: [Weight], edit out: List<i16>) {
  for step in steps { step.play(input, weights, edit out) }
}
