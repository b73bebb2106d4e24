// Synthesises speech-like sounds, for the demo and the tests to slow down. A vowel is a train of
// glottal pulses through three resonances, and consonants are shaped noise.

import math { pi, tau }
import random

// Each vowel's first three formants, in Hz.
pub table Vowel | first: F64 | second: F64 | third: F64 {
  ah            | 730.0      | 1090.0      | 2440.0
  ee            | 270.0      | 2290.0      | 3010.0
  oo            | 300.0      | 870.0       | 2240.0
}

// A stop's burst: the frequency that it centres on, and the time in which it falls to 37%.
pub table Stop | centre: F64 | decay_ms: F64 {
  p            | 700.0       | 3.0
  t            | 3400.0      | 4.0
  k            | 1800.0      | 5.0
}

// A recording that grows by one sound at a time.
pub type Speech { rate: Int, noise: random.Rng, pub readonly samples: List<i16> = [] }

pub fn Speech.new(rate: Int, seed: Int = 1) -> Speech { Speech { rate, noise: random.new(seed) } }

// A pause isn't digital silence, but the faint noise of a room.
pub fn Speech.pause(edit self, ms: Int) { @add(List.filled(@count(ms), 0.0), 0.0) }

// A vowel whose pitch glides from one frequency to another.
pub fn Speech.vowel(edit self, vowel: Vowel, ms: Int, from_hz: F64, to_hz: F64) {
  count = @count(ms)
  var wave = List<F64>(), phase = 0.0
  for i in 0..count {
    phase += (from_hz + (to_hz - from_hz) * F64(i) / F64(count)) / F64(@rate)
    phase -= phase.floor()
    wave.push(glottal_pulse(phase))
  }

  @resonate(edit wave, vowel.first, 80.0)
  @resonate(edit wave, vowel.second, 100.0)
  @resonate(edit wave, vowel.third, 140.0)
  @fade_ends(edit wave, 25)
  @add(wave, 14_000.0)
}

// A stop consonant: 60 ms with the mouth closed, and then a burst that dies away in 30 ms.
pub fn Speech.stop(edit self, stop: Stop) {
  @pause(60)
  var wave = @noise_around(stop.centre, 30)
  for i in 0..wave.size {
    wave[i] *= (-1000.0 * F64(i) / F64(@rate) / stop.decay_ms).exp()
  }

  @add(wave, 20_000.0)
}

// An s.
pub fn Speech.hiss(edit self, ms: Int) {
  var wave = @noise_around(3600.0, ms)
  @fade_ends(edit wave, 40)
  @add(wave, 4000.0)
}

// Something like "two cups, ah, tea", which lasts 1.5 seconds and has four stops.
pub fn Speech.phrase(edit self, pitch_hz: F64) {
  @stop(:t)
  @vowel(:oo, 220, pitch_hz, pitch_hz * 1.15)
  @stop(:k)
  @vowel(:ah, 160, pitch_hz * 1.2, pitch_hz * 1.1)
  @stop(:p)
  @hiss(130)
  @vowel(:ah, 130, pitch_hz, pitch_hz)
  @stop(:t)
  @vowel(:ee, 350, pitch_hz * 1.1, pitch_hz * 0.85)
  @pause(150)
}

fn Speech.count(self, ms: Int) -> Int { ms * @rate / 1000 }

// The slope of the airflow through the glottis, which is open for 60% of each period.
fn glottal_pulse(phase: F64) -> F64 {
  if phase >= 0.6 { return 0.0 }
  open = phase / 0.6
  open * (2.0 - 3.0 * open)
}

fn Speech.noise_around(edit self, hz: F64, ms: Int) -> List<F64> {
  var wave = List<F64>()
  for _ in 0..@count(ms) { wave.push(@noise.normal()) }
  @resonate(edit wave, hz, 1200.0)
  wave
}

// A two-pole filter that rings at the given frequency.
fn Speech.resonate(self, edit wave: [F64], hz: F64, bandwidth_hz: F64) {
  radius = (-pi * bandwidth_hz / F64(@rate)).exp()
  feedback = 2.0 * radius * (tau * hz / F64(@rate)).cos()
  var last = 0.0, before_last = 0.0
  for edit value in wave {
    value += feedback * last - radius * radius * before_last
    (last, before_last) = (value, last)
  }
}

fn Speech.fade_ends(self, edit wave: [F64], ms: Int) {
  for i in 0..wave.size {
    wave[i] *= min(1.0, F64(min(i, wave.size - i)) / F64(@count(ms)))
  }
}

// Adds a wave, scaled so that its largest sample is `peak`, on top of the room's noise.
fn Speech.add(edit self, wave: [F64], peak: F64) {
  var largest = 0.0
  for value in wave { largest = max(largest, value.abs()) }
  gain = if largest > 0.0 { peak / largest } else { 0.0 }
  for value in wave {
    level = (value * gain).round().to_int() else panic("a wave is finite")
    @samples.push(i16(level + @noise.between(-6, 6)))
  }
}
