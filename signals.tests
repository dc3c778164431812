// Made-up sounds for the tests. Each is `ms` long, at the sample rate that's its last parameter.
//
// A `level` is about where a sound's samples peak, and full scale is 32,768. A level in dBFS is the
// sound's RMS, in decibels from full scale.

import math { pi, tau }
import random

// The lowest rate that the mixer takes, and so the quickest to test.
pub const narrowband_rate = 8000

// Talk at this level is about -52 dBFS, like a voice across the room.
pub const faint = 300.0

// Just short of clipping.
pub const loudest = 32_000.0

pub fn samples_in(ms: Int, rate: Int = narrowband_rate) -> Int { rate * ms / 1000 }

// Talk peaks 10.8 dB above its RMS, and hum 7.5 dB.
pub fn talk_level(dbfs: F64) -> F64 { amplitude(dbfs + 10.8) }
pub fn hum_level(dbfs: F64) -> F64 { amplitude(dbfs + 7.5) }

fn amplitude(dbfs: F64) -> F64 { 32_768.0 * F64(10).pow(dbfs / 20.0) }

fn render(rate: Int, ms: Int, level: F64, wave: fn(F64) -> F64) -> List<i16> {
  List.filled_by(samples_in(ms, rate), i => to_sample(level * wave(F64(i) / F64(rate))))
}

fn to_sample(value: F64) -> i16 { i16(value.to_int_clamped(-32_768, 32_767)) }

pub fn silence(ms: Int, rate: Int = narrowband_rate) -> List<i16> {
  List.filled(samples_in(ms, rate), i16(0))
}

// Four syllables a second, at a pitch that wavers.
pub fn talk(
  ms: Int,
  level: F64 = 4000.0,
  pitch: F64 = 140.0,
  rate: Int = narrowband_rate,
) -> List<i16> {
  render(rate, ms, level, time => {
    angle = tau * pitch * (time + 0.005 * (tau * 2.0 * time).sin())
    vowel = (angle.sin() + (3.0 * angle).sin() + (4.0 * angle).sin()) / 3.0
    vowel * (pi * 4.0 * time).sin().abs()
  })
}

pub fn tone(ms: Int, level: F64, pitch: F64, rate: Int = narrowband_rate) -> List<i16> {
  render(rate, ms, level, time => (tau * pitch * time).sin())
}

// The first `harmonics` multiples of a pitch, each of which peaks at `level`. They're sines that
// start at `phase`, and are added up by a formula, for speed.
pub fn buzz(ms: Int, level: F64, pitch: F64, harmonics: Int, phase: F64, rate: Int) -> List<i16> {
  count = F64(harmonics)
  render(rate, ms, level, time => {
    half = pi * (pitch * time - (pitch * time).round())
    pulse = if half == 0.0 { count } else { (count * half).sin() / half.sin() }
    pulse * ((count + 1.0) * half + phase).sin()
  })
}

// Mains hum, with the harmonics that make it buzz.
pub fn hum(
  ms: Int,
  level: F64 = 8000.0,
  pitch: F64 = 50.0,
  rate: Int = narrowband_rate,
) -> List<i16> {
  render(rate, ms, level, time => {
    [1.0, 2.0, 3.0, 5.0, 7.0].sum(n => (tau * pitch * n * time).sin() / n) / 2.0
  })
}

// A fan, whose noise rings at one pitch, so that its level wanders.
pub fn rumble(
  ms: Int,
  level: F64,
  pitch: F64,
  seed: Int,
  rate: Int = narrowband_rate,
) -> List<i16> {
  var rng = random.new(seed), sound = List.filled(samples_in(ms, rate), 0.0)
  noise = List.filled_by(sound.size, _ => rng.float() - 0.5)
  overlay(edit sound, 0, resonate(noise, pitch, 0.03, rate), level)
  sound.map(to_sample)
}

// Keys that each make a burst of noise and a short ring.
pub fn typing(
  ms: Int,
  level: F64 = 20_000.0,
  keys_per_second: F64 = 10.0,
  rate: Int = narrowband_rate,
) -> List<i16> {
  var rng = random.new(1)
  render(rate, ms, level, time => {
    age = time.floor_mod(1.0 / keys_per_second)
    (rng.float() - 0.5 + 0.5 * (tau * 380.0 * age).sin()) * (-age / 0.008).exp()
  })
}

// A real typist's pace is uneven. Each key is a press and then a release 50 to 90 ms later, which
// can land just before the next press. `decay` is how many seconds a ring takes to fall by 1/e.
pub fn uneven_typing(
  ms: Int,
  seed: Int,
  decay: F64 = 0.01,
  rate: Int = narrowband_rate,
) -> List<i16> {
  var rng = random.new(seed), sound = List.filled(samples_in(ms, rate), 0.0)
  var press = rng.below(samples_in(100, rate))
  while press < sound.size {
    for start in [press, press + rng.between(samples_in(50, rate), samples_in(90, rate))] {
      burst = List.filled_by(samples_in(100, rate), i => {
        if i < samples_in(4, rate) { rng.float() - 0.5 } else { 0.0 }
      })

      strike = resonate(burst, F64(rng.between(250, 600)), decay, rate)
      overlay(edit sound, start, strike, F64(rng.between(3000, 16_000)))
    }

    press += rng.between(samples_in(80, rate), samples_in(250, rate))
  }

  sound.map(to_sample)
}

// Four syllables a second, each of which falls in pitch.
pub fn vowels(ms: Int, pitch: F64, formants: (F64, F64), rate: Int = narrowband_rate) -> List<i16> {
  var sound = List.filled(samples_in(ms, rate), 0.0)
  cords = List.filled_by(sound.size, i => {
    age = F64(i % (rate / 4)) / F64(rate)
    Cords { pitch: pitch * (1.1 - 0.5 * age), effort: min(age / 0.03, (0.2 - age) / 0.05) }
  })

  overlay(edit sound, 0, throat(cords, formants, 0.005, rate), 8000.0)
  sound.map(to_sample)
}

// The same, but each syllable has its own length, level, vowel and glide, within a tenth of
// `pitch`. No gap is over 90 ms.
pub fn uneven_vowels(ms: Int, pitch: F64, seed: Int, rate: Int = narrowband_rate) -> List<i16> {
  var rng = random.new(seed), sound = List.filled(samples_in(ms, rate), 0.0), start = 0
  (rise, fall) = (F64(samples_in(30, rate)), F64(samples_in(50, rate)))
  while start < sound.size {
    size = rng.between(samples_in(120, rate), samples_in(280, rate))
    (first, last) = (pitch * (0.95 + 0.15 * rng.float()), pitch * (0.95 + 0.1 * rng.float()))
    cords = List.filled_by(size, i => Cords {
      pitch: first + (last - first) * F64(i) / F64(size),
      effort: min(F64(i) / rise, F64(size - i) / fall),
    })

    formants = [(730.0, 1090.0), (300.0, 870.0), (530.0, 1840.0), (570.0, 840.0)][rng.below(4)]
    syllable = throat(cords, formants, 0.004, rate)
    overlay(edit sound, start, syllable, F64(rng.between(6000, 16_000)))
    start += size + rng.between(samples_in(20, rate), samples_in(90, rate))
  }

  sound.map(to_sample)
}

// What the vocal cords are doing at one sample. An effort of 1 or more makes a full pulse.
data Cords { pitch: F64, effort: F64 }

// Makes a voice as a throat does: by pulses that each ring at two formants. `decay` is that of the
// first formant. In a low voice, each pulse is much like a key.
fn throat(cords: [Cords], formants: (F64, F64), decay: F64, rate: Int) -> List<F64> {
  var phase = 1.0
  pulses = cords.map(now => {
    phase += now.pitch / F64(rate)
    if phase < 1.0 { return 0.0 }
    phase -= 1.0
    now.effort.clamp(0.0, 1.0)
  })

  resonate(resonate(pulses, formants.0, decay, rate), formants.1, 0.003, rate)
}

fn resonate(input: [F64], pitch: F64, decay: F64, rate: Int) -> List<F64> {
  damping = (-1.0 / (F64(rate) * decay)).exp()
  feedback = 2.0 * damping * (tau * pitch / F64(rate)).cos()
  var last = 0.0, before_last = 0.0
  input.map(value => {
    (last, before_last) = (value + feedback * last - damping * damping * before_last, last)
    last
  })
}

// Adds as much of `part` as fits, scaled to peak at `level`.
fn overlay(edit sound: List<F64>, start: Int, part: [F64], level: F64) {
  peak = part.map(value => value.abs()).max() else return
  for i in 0..min(part.size, sound.size - start) { sound[start + i] += part[i] * level / peak }
}

// A spoon on a cup, which has a clear pitch, and rings for as long as a word.
pub fn clink(ms: Int, level: F64 = 30_000.0, rate: Int = narrowband_rate) -> List<i16> {
  render(rate, ms, level, time => (tau * 700.0 * time).sin() * (-time / 0.06).exp())
}

// Noise that swells and dies away as syllables do.
pub fn breath(ms: Int, level: F64 = 10_000.0, rate: Int = narrowband_rate) -> List<i16> {
  var rng = random.new(2)
  render(rate, ms, level, time => (2.0 * rng.float() - 1.0) * (pi * 2.0 * time).sin())
}

// No two frames of this are alike, so a test can tell which were played.
pub fn hiss(ms: Int, level: Int, rate: Int = narrowband_rate) -> List<i16> {
  var rng = random.new(3)
  List.filled_by(samples_in(ms, rate), _ => i16(rng.below(2 * level + 1) - level))
}

// Brings a narrowband sound up to a multiple of its rate. Unlike noise that's made at that rate, it
// keeps its energy in the band of speech, where it's hardest to ignore.
pub fn widened(sound: [i16], rate: Int) -> List<i16> {
  sound.flat_map(sample => List.filled(rate / narrowband_rate, sample))
}

pub fn together(a: [i16], b: [i16]) -> List<i16> { List.filled_by(a.size, i => a[i] + b[i]) }
