// Takes the fade off a clip's end, for the tests that measure the sound around it.

import slowspeech { find_transients }

fn zeros_at_end(sound: [i16]) -> Int {
  sound.size - 1 - (sound.find_last_where(sample => sample != 0) else -1)
}

// Checks that the last 4 ms of an 8 kHz input are faded in its output, and puts them back as they
// were. The sample before them mustn't be zero.
pub fn undo_fade(input: [i16], edit out: List<i16>) {
  transient_end = find_transients(input, 8000).last()?.end else 0
  var faded = copy input[input.size - 32..]
  for k in 0..min(32, input.size - transient_end) {
    faded[31 - k] = i16(Int(faded[31 - k]) * k / 32)
  }

  end = out.size - zeros_at_end(out) + zeros_at_end(faded)
  expect out[end - 32..end] == faded
  out[end - 32..end].copy_from(input[input.size - 32..])
}
