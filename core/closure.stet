// Tells whether a stop's closure is too short to make up the stop's time.
//
// The last gap before a transient is usually repeated for that. If a vowel ends in that gap, each
// repeat would start it again, so a gap that's further back in the vowel is repeated instead.

must not panic

import ../model/sound { swing_of }

// Takes 16 ms from the start of the earlier gap, 16 ms around the start of the last gap, and that
// one's last 8 ms. If the sound has lost most of its swing by the last gap, the earlier one is no
// better to repeat.
pub fn is_short(earlier: [i16], between: [i16], last: [i16]) -> Bool {
  kept = swing(between)
  if 6 * kept < swing(earlier) { return false }

  // Even a tone of 62.5 Hz makes half its swing in any 8 ms, and a 32nd of it in any 2 ms.
  has_faded = 2 * swing(last) < kept
  has_stopped = 32 * swing(last.last_items(last.size / 4)) < kept
  has_faded or has_stopped
}

// Unlike energy, this is the same wherever a voice's pulses fall, and on top of any DC offset.
simd fn swing(sound: [i16]) -> Int {
  claim result == swing_of(sound)

  Int(sound.max() else 0) - (sound.min() else 0)
}
