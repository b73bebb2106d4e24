// Checks that a long recording, which `stretch` slows on two cores, comes out as it does from a
// stream. A test can't, since it runs parallel work in order.

import slowspeech { SampleRate, Speed, Stretcher }
import ../../demo/speech { Speech }

fn agrees(rate: SampleRate, speed: Speed) -> Bool {
  var speech = Speech(rate)
  for pitch_hz in [90.0, 120.0, 190.0, 250.0] { speech.phrase(pitch_hz) }
  recording = speech.samples.repeat(30)

  var stretcher = Stretcher(rate, speed), streamed = List<i16>()
  for chunk in recording.chunks(1024) { stretcher.push(chunk, edit streamed) }
  stretcher.finish(edit streamed)

  is_same = slowspeech.stretch(recording, rate, speed) == streamed
  if not is_same { Log.line("the outputs differ at {rate} Hz and {speed}%") }
  is_same
}

fn main() -> u8 {
  if agrees(16_000, 50) and agrees(48_000, 75) { 0 } else { 1 }
}
