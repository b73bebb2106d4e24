// Ways to measure a sound, for the other tests to share.

import slowspeech { Span, find_transients }

// The samples in one of README.md's milliseconds, which are longer at some rates.
pub fn scaled_ms(rate: Int) -> Int { 4 * rate.ceil_div(4000) }

// The pitch in Hz, taken from the shift between two periods at which the sound best matches itself.
pub fn pitch(sound: [i16], rate: Int, near_hz: F64) -> F64 {
  two_periods = (2.0 * F64(rate) / near_hz).to_int() else panic("the pitch is positive")
  shifts = List.filled_by(two_periods / 2, i => two_periods * 3 / 4 + i)
  best = shifts.min_by(shift => {
    var total = 0
    for i in 0..sound.size - 2 * two_periods { total += (Int(sound[i]) - sound[i + shift]).abs() }
    total
  })

  2.0 * F64(rate) / F64(best else panic("a period has several samples"))
}

pub fn energy(sound: [i16]) -> Int { sound.sum(sample => Int(sample) * sample) }

pub fn zeros_at_end(sound: [i16]) -> Int {
  sound.size - 1 - (sound.find_last_where(sample => sample != 0) else -1)
}

// Whether all the samples from `start` up to `end` are in one of the spans.
pub fn covers(spans: [Span], start: Int, end: Int) -> Bool {
  spans.any(span => span.start <= start and end <= span.end)
}

// Where a part is in a sound, having checked that it's there just once.
pub fn place_of(part: [i16], sound: [i16]) -> Int {
  var places = List<Int>()
  for at in 0..=sound.size - part.size {
    if sound[at] == part[0] and sound[at..].starts_with(part) { places.push(at) }
  }

  expect places.size == 1
  places[0]
}

// Checks that the last 4 ms of an 8 kHz input are faded in its output, and puts them back as they
// were. The sample before them mustn't be zero.
pub fn undo_fade(input: [i16], edit out: List<i16>) {
  transient_end = find_transients(input, 8000).last()?.end else 0
  var faded = copy input[input.size - 32..]
  for k in 0..min(32, input.size - transient_end) {
    faded[31 - k] = i16(Int(faded[31 - k]) * k / 32)
  }

  end = out.size - zeros_at_end(out) + zeros_at_end(faded)
  expect out[end - 32..end] == faded
  out[end - 32..end].copy_from(input[input.size - 32..])
}
