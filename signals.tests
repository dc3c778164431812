// Made-up sounds for the tests. Each is `ms` long, and peaks at about `level`.

import math { pi, tau }
import random

fn render(rate: Int, ms: Int, level: F64, wave: fn(F64) -> F64) -> List<i16> {
  List.filled_by(rate * ms / 1000, i => to_sample(level * wave(F64(i) / F64(rate))))
}

fn to_sample(value: F64) -> i16 { i16(value.to_int_clamped(-32_768, 32_767)) }

pub fn silence(ms: Int, rate: Int = 8000) -> List<i16> { List.filled(rate * ms / 1000, i16(0)) }

// Four syllables a second, at a pitch that wavers.
pub fn talk(ms: Int, level: F64 = 4000.0, pitch: F64 = 140.0, rate: Int = 8000) -> List<i16> {
  render(rate, ms, level, time => {
    angle = tau * pitch * (time + 0.005 * (tau * 2.0 * time).sin())
    vowel = (angle.sin() + (3.0 * angle).sin() + (4.0 * angle).sin()) / 3.0
    vowel * (pi * 4.0 * time).sin().abs()
  })
}

pub fn tone(ms: Int, level: F64, pitch: F64, rate: Int = 8000) -> List<i16> {
  render(rate, ms, level, time => (tau * pitch * time).sin())
}

// The first `harmonics` multiples of a pitch, each of which peaks at `level`. They're sines that
// start at `phase`, and are added up by a formula, for speed.
pub fn buzz(ms: Int, level: F64, pitch: F64, harmonics: Int, phase: F64, rate: Int) -> List<i16> {
  count = F64(harmonics)
  render(rate, ms, level, time => {
    half = pi * (pitch * time - (pitch * time).round())
    pulse = if half == 0.0 { count } else { (count * half).sin() / half.sin() }
    pulse * ((count + 1.0) * half + phase).sin()
  })
}

// Mains hum, with the harmonics that make it buzz.
pub fn hum(ms: Int, level: F64 = 8000.0, pitch: F64 = 50.0) -> List<i16> {
  render(8000, ms, level, time => {
    [1.0, 2.0, 3.0, 5.0, 7.0].sum(n => (tau * pitch * n * time).sin() / n) / 2.0
  })
}

// A fan, whose noise rings at one pitch, so that its level wanders.
pub fn rumble(ms: Int, level: F64, pitch: F64, seed: Int) -> List<i16> {
  var rng = random.new(seed), sound = List.filled(8 * ms, 0.0)
  noise = List.filled_by(sound.size, _ => rng.float() - 0.5)
  overlay(edit sound, 0, resonate(noise, pitch, 0.03), level)
  sound.map(to_sample)
}

// Keys that each make a burst of noise and a short ring.
pub fn typing(ms: Int, level: F64 = 20_000.0, keys_per_second: F64 = 10.0) -> List<i16> {
  var rng = random.new(1)
  render(8000, ms, level, time => {
    age = time.floor_mod(1.0 / keys_per_second)
    (rng.float() - 0.5 + 0.5 * (tau * 380.0 * age).sin()) * (-age / 0.008).exp()
  })
}

// A real typist's pace is uneven. Each key is a press and then a release 50 to 90 ms later, which
// can land just before the next press. `decay` is how many seconds a ring takes to fall by 1/e.
pub fn uneven_typing(ms: Int, seed: Int, decay: F64 = 0.01) -> List<i16> {
  var rng = random.new(seed), sound = List.filled(8 * ms, 0.0)
  var press = rng.below(800)
  while press < sound.size {
    for start in [press, press + rng.between(8 * 50, 8 * 90)] {
      burst = List.filled_by(800, i => if i < 32 { rng.float() - 0.5 } else { 0.0 })
      strike = resonate(burst, F64(rng.between(250, 600)), decay)
      overlay(edit sound, start, strike, F64(rng.between(3000, 16_000)))
    }

    press += rng.between(8 * 80, 8 * 250)
  }

  sound.map(to_sample)
}

// Four syllables a second, made as a throat makes them: by pulses that each ring at two formants.
// In a low voice, each pulse is much like a key.
pub fn vowels(ms: Int, pitch: F64, formants: (F64, F64), rate: Int = 8000) -> List<i16> {
  var phase = 1.0, sound = List.filled(rate * ms / 1000, 0.0)
  pulses = List.filled_by(sound.size, i => {
    age = F64(i % (rate / 4)) / F64(rate)
    phase += pitch * (1.1 - 0.5 * age) / F64(rate)
    if phase < 1.0 { return 0.0 }
    phase -= 1.0
    min(age / 0.03, (0.2 - age) / 0.05).clamp(0.0, 1.0)
  })

  voice = resonate(resonate(pulses, formants.0, 0.005, rate), formants.1, 0.003, rate)
  overlay(edit sound, 0, voice, 8000.0)
  sound.map(to_sample)
}

// The same, but each syllable has its own length, level, vowel and glide, within a tenth of
// `pitch`. No gap is over 90 ms.
pub fn uneven_vowels(ms: Int, pitch: F64, seed: Int) -> List<i16> {
  var rng = random.new(seed), sound = List.filled(8 * ms, 0.0), start = 0
  while start < sound.size {
    size = rng.between(8 * 120, 8 * 280)
    (first, last) = (pitch * (0.95 + 0.15 * rng.float()), pitch * (0.95 + 0.1 * rng.float()))
    var phase = 1.0
    pulses = List.filled_by(size, i => {
      phase += (first + (last - first) * F64(i) / F64(size)) / 8000.0
      if phase < 1.0 { return 0.0 }
      phase -= 1.0
      min(F64(i) / 240.0, F64(size - i) / 400.0).clamp(0.0, 1.0)
    })

    formants = [(730.0, 1090.0), (300.0, 870.0), (530.0, 1840.0), (570.0, 840.0)][rng.below(4)]
    syllable = resonate(resonate(pulses, formants.0, 0.004), formants.1, 0.003)
    overlay(edit sound, start, syllable, F64(rng.between(6000, 16_000)))
    start += size + rng.between(8 * 20, 8 * 90)
  }

  sound.map(to_sample)
}

fn resonate(input: [F64], pitch: F64, decay: F64, rate: Int = 8000) -> List<F64> {
  damping = (-1.0 / (F64(rate) * decay)).exp()
  feedback = 2.0 * damping * (tau * pitch / F64(rate)).cos()
  var last = 0.0, before_last = 0.0
  input.map(value => {
    (last, before_last) = (value + feedback * last - damping * damping * before_last, last)
    last
  })
}

// Adds as much of `part` as fits, scaled to peak at `level`.
fn overlay(edit sound: List<F64>, start: Int, part: [F64], level: F64) {
  peak = part.map(value => value.abs()).max() else return
  for i in 0..min(part.size, sound.size - start) { sound[start + i] += part[i] * level / peak }
}

// A spoon on a cup, which has a clear pitch, and rings for as long as a word.
pub fn clink(ms: Int, level: F64 = 30_000.0) -> List<i16> {
  render(8000, ms, level, time => (tau * 700.0 * time).sin() * (-time / 0.06).exp())
}

// Noise that swells and dies away as syllables do.
pub fn breath(ms: Int, level: F64 = 10_000.0) -> List<i16> {
  var rng = random.new(2)
  render(8000, ms, level, time => (2.0 * rng.float() - 1.0) * (pi * 2.0 * time).sin())
}

pub fn together(a: [i16], b: [i16]) -> List<i16> { List.filled_by(a.size, i => a[i] + b[i]) }
