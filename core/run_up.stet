// Decides how much of the sound before a transient is copied along with it, as its run-up.
//
// The last gap before a transient is usually repeated to make up its time. That suits a stop's
// closure. But if the closure is so short that a vowel ends in that gap, each repeat would start
// the vowel again. So its end is copied, and an earlier gap is repeated, where it's still steady.

import ../model/sound { swing_of }
import ./buffer { Span, Window }
import ./scale { Scale }

// A vowel whose swing has shrunk by more than this factor, from the earlier gap to the last one,
// has all but ended. What's left counts as its closure, and the earlier gap is no better to repeat.
const ended_factor = 6

// Even a tone of 62.5 Hz makes half its swing in any 8 ms, and a 32nd of it in any 2 ms. So a sound
// whose swing has shrunk by more than these factors isn't just between two pulses.
const dying_factor = 2
const stopped_factor = 32

// Returns a transient with its run-up, if it needs one. That leaves a gap to repeat after
// `earliest`, which is the first place where a jump may land.
pub fn add_to(transient: Span, earliest: Size, input: Window, scale: Scale) -> Span {
  proved require input.start <= earliest - scale.hop() and transient.start <= input.end()
  claim never panics

  start = max(transient.start - scale.longest_run_up(), earliest + scale.gap())
  if start >= transient.start { return transient }

  // Each of these covers a search's width, which holds one of any voice's pulses.
  (width, end) = (scale.reach(), transient.start)
  (earlier_gap, last_gap) = (start - scale.gap(), end - scale.gap())
  steady = swing(input.between(earlier_gap, earlier_gap + width))
  remaining = swing(input.between(last_gap - width / 2, last_gap + width / 2))
  if ended_factor * remaining < steady { return transient }

  is_dying = dying_factor * swing(input.between(end - width / 2, end)) < remaining
  has_stopped = stopped_factor * swing(input.between(end - scale.block(), end)) < remaining
  if is_dying or has_stopped { Span { start, end: transient.end } } else { transient }
}

// Unlike energy, this is the same wherever a voice's pulses fall, and on top of any DC offset.
simd fn swing(sound: [i16]) -> Int {
  claim result == swing_of(sound)

  Int(sound.max() else 0) - (sound.min() else 0)
}
