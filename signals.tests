// Made-up sounds for the tests. Each is `ms` long, and peaks at about `level`.

import math { pi, tau }
import random

fn render(rate: Int, ms: Int, level: F64, wave: fn(F64) -> F64) -> List<i16> {
  List.filled_by(rate * ms / 1000, i => {
    i16((level * wave(F64(i) / F64(rate))).to_int_clamped(-32_768, 32_767))
  })
}

pub fn silence(ms: Int, rate: Int = 8000) -> List<i16> { List.filled(rate * ms / 1000, i16(0)) }

// Four syllables a second, at a pitch that wavers.
pub fn talk(ms: Int, level: F64 = 4000.0, pitch: F64 = 140.0, rate: Int = 8000) -> List<i16> {
  render(rate, ms, level, time => {
    angle = tau * pitch * (time + 0.005 * (tau * 2.0 * time).sin())
    vowel = (angle.sin() + (3.0 * angle).sin() + (4.0 * angle).sin()) / 3.0
    vowel * (pi * 4.0 * time).sin().abs()
  })
}

// Mains hum, with the harmonics that make it buzz.
pub fn hum(ms: Int, level: F64 = 8000.0, pitch: F64 = 50.0) -> List<i16> {
  render(8000, ms, level, time => {
    [1.0, 2.0, 3.0, 5.0, 7.0].sum(n => (tau * pitch * n * time).sin() / n) / 2.0
  })
}

// Keys that each make a burst of noise and a short ring.
pub fn typing(ms: Int, level: F64 = 20_000.0, keys_per_second: F64 = 10.0) -> List<i16> {
  var rng = random.new(1)
  render(8000, ms, level, time => {
    age = time.floor_mod(1.0 / keys_per_second)
    (rng.float() - 0.5 + 0.5 * (tau * 380.0 * age).sin()) * (-age / 0.008).exp()
  })
}

// A spoon on a cup, which has a clear pitch, and rings for as long as a word.
pub fn clink(ms: Int, level: F64 = 30_000.0) -> List<i16> {
  render(8000, ms, level, time => (tau * 700.0 * time).sin() * (-time / 0.06).exp())
}

// Noise that swells and dies away as syllables do.
pub fn breath(ms: Int, level: F64 = 10_000.0) -> List<i16> {
  var rng = random.new(2)
  render(8000, ms, level, time => (2.0 * rng.float() - 1.0) * (pi * 2.0 * time).sin())
}

pub fn together(a: [i16], b: [i16]) -> List<i16> { List.filled_by(a.size, i => a[i] + b[i]) }
