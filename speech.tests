import random
import ./signals {
  breath, buzz, clink, hum, loudest, narrowband_rate, rumble, samples_in, silence, talk, together,
  tone, typing, uneven_typing, uneven_vowels, vowels,
}

fn after(samples: [i16]) -> Detector {
  var detector = Detector(narrowband_rate)
  detector.hear(samples)
  detector
}

fn ms_until_speech(samples: [i16], rate: SampleRate = narrowband_rate) -> Int? {
  var detector = Detector(rate), heard = 0
  for chunk in samples.chunks(rate / 100) {
    detector.hear(chunk)
    heard += chunk.size
    if detector.activity() is not :silent { return heard * 1000 / rate }
  }

  none
}

test "a voice is noticed quickly, at any pitch, level and sample rate" {
  rate = each(8000, 11_025, 44_100, 48_000)
  (level, pitch) = (each(500.0, 30_000.0), each(80.0, 140.0, 230.0, 420.0))
  voice = talk(200, level, pitch, rate)
  expect ms_until_speech(silence(100, rate) + voice, rate) is some(ms) and 140 <= ms <= 180
}

test "typing isn't speech, however fast or loud" {
  keys = typing(2000, level: each(2000.0, loudest), keys_per_second: each(3.0, 8.0, 14.0, 25.0))
  expect ms_until_speech(silence(105) + keys) is none
}

test "uneven keys aren't speech, even when one rings into the next" {
  expect ms_until_speech(uneven_typing(20_000, each(0..8), each(0.005, 0.01, 0.02))) is none
}

// Rings this long do get through now and then, when two or three strikes fall just so.
test "keys that ring for long seldom pass for speech" {
  spells = List.filled_by(30, seed => uneven_typing(20_000, seed, decay: 0.02))
  expect spells.count(keys => ms_until_speech(keys) is not none) <= 2
}

test "a voice's own pulses aren't taken for keys" {
  formants = each((730.0, 1090.0), (300.0, 870.0), (530.0, 1840.0))
  voice = silence(each(100, 103, 107)) + vowels(1000, each(80.0, 110.0, 160.0, 240.0), formants)
  expect ms_until_speech(voice) is some(ms) and ms <= 190
  expect after(voice).activity() == :speaking
}

type VoicePitch = Int where 70 <= it <= 400

test "a voice from 70 Hz up is soon noticed, and is speaking for as long as it goes on" (
  pitch: VoicePitch,
  seed: u16,
) {
  voice = uneven_vowels(4000, F64(each(pitch, 70, 80)), seed)
  var detector = after(silence(100) + voice[..samples_in(120)])
  for block in voice[samples_in(120)..].chunks(samples_in(10)) {
    expect detector.activity() == :speaking
    detector.hear(block)
  }
}

test "hum isn't speech, even with typing over it" {
  noise = hum(2000, pitch: each(50.0, 60.0, 100.0, 120.0))
  expect ms_until_speech(noise) is none
  expect ms_until_speech(together(noise, typing(2000))) is none
}

// Up to twice the mains frequency, which is what motors and transformers hum at.
type LowPitch = Int where 40 <= it <= 120
type Level = Int where 0 <= it <= 16_000

test "a low hum isn't speech, however its level wanders" (
  pitch: LowPitch,
  level: Level,
  other_level: Level,
  seed: u8,
) {
  other_pitch = F64(pitch) - each(0.5, 2.0, 4.0, 10.0)
  beats = together(tone(2000, F64(level), F64(pitch)), tone(2000, F64(other_level), other_pitch))
  expect ms_until_speech(beats) is none
  expect ms_until_speech(rumble(2000, F64(level), other_pitch, seed)) is none
}

test "a rumble that strays above its pitch isn't speech" {
  expect ms_until_speech(rumble(2000, level: 732.0, pitch: 116.0, seed: 8)) is none
}

test "a cup, breath and a faint murmur aren't speech" {
  expect ms_until_speech(silence(100 + each(0..10)) + clink(500)) is none
  expect ms_until_speech(breath(3000)) is none
  expect ms_until_speech(talk(1000, level: 50.0)) is none
}

test "a hum that starts suddenly is soon ignored" {
  expect after(silence(500) + hum(1200, pitch: each(50.0, 60.0, 100.0))).activity() == :silent
}

// Half a second of speech, and a second's pause after it, free a seat well within two seconds.
test "no unchanging sound is speech for over half a second, or is ever established" (
  drawn_rate: SampleRate,
  seed: u32,
) {
  var rng = random.new(seed)
  rate = each(drawn_rate, 8000, 11_025, 44_100)
  pitch = match each(0..4) {
    0 => 45.0 + 60.0 * rng.float()
    1 => 45.0 * (F64(rate) / 90.0).pow(rng.float())

    // These beat slowly against the analysis rate, and against the sample rate.
    2 => F64(rng.between(1, 4) * 4000) / F64(rng.between(2, 9)) + 8.0 * rng.float()
    else => F64(rate) / F64(rng.between(2, 9)) - 8.0 * rng.float()
  }

  most = (F64(rate) / 2.0 / pitch).to_int_clamped(1, rate)
  harmonics = [1, most, 1 + rng.below(most)][rng.below(3)]
  level = F64(rng.between(2000, 32_000)) / F64(harmonics)
  noise = buzz(1000, level, pitch, harmonics, math.tau * rng.float(), rate)

  var detector = Detector(rate)
  detector.hear(List.filled(rng.below(2) * rng.below(rate / 10), i16(0)))
  detector.hear(noise[..rate * 6 / 10])
  expect not detector.is_established
  detector.hear(noise[rate * 6 / 10..])
  expect detector.since_speech >= 470ms
}

test "a hum that comes back after a stall isn't speech" {
  var detector = after(hum(1000, pitch: 100.0))
  detector.stall(2s)
  detector.hear(hum(300, pitch: 100.0))
  expect detector.activity() == :silent
}

// Counts from the start of a gap, which is a stall or else silence, to when a speaker's activity
// first becomes `wanted`.
fn ms_until(wanted: Activity, voice: [i16], start: Int, end: Int, is_stall: Bool) -> Int {
  var detector = after(voice[..samples_in(start)])
  for ms in start..voice.size / samples_in(1) {
    if ms >= end {
      detector.hear(voice.chunk(ms, samples_in(1)))
    } else if is_stall {
      detector.stall(1ms)
    } else {
      detector.hear(silence(1))
    }

    if detector.activity() == wanted { return ms - start }
  }

  voice.size / samples_in(1) - start
}

// A few inputs in 10,000 are known to fail this, so a long `stet test --for` may draw one. They're
// stalls of about 220 to 245 ms that start in the dip between two syllables, where `cut` is about
// 135 to 170, and end within 25 ms of the next dip. One is pitch = 141, cut = 166, length = 224.
// What's left of that syllable is made out after silence, but not after a stall. README.md gives
// this as a limit.
test "a stall ends speech no sooner than a pause would, give or take 20 ms" (
  pitch: VoicePitch,
  cut: u8,
  length: u8,
) {
  voice = talk(2400, pitch: F64(pitch))
  (wanted, shortest) = each((Activity.pausing, 1), (:pausing, 150), (:silent, 850))
  start = 600 + Int(cut)
  end = start + shortest + Int(length)
  expect ms_until(wanted, voice, start, end, is_stall: true)
    >= ms_until(wanted, voice, start, end, is_stall: false) - 20
}

type StallMs = Int where 1 <= it <= 1200

test "speech before a stall doesn't make silence or noise after it count as speech" (
  pitch: VoicePitch,
  cut: u8,
  stall_ms: StallMs,
  seed: u8,
) {
  voice = talk(500 + Int(cut), pitch: F64(pitch))
  noise = each(silence(200), typing(200), uneven_typing(200, seed), hum(200), breath(200))
  detector = after(voice).after_stalling(1ms * stall_ms).after_hearing(noise)

  // A syllable runs on across a shorter pause, into a key or anything else, and a stall mustn't
  // cost more than a pause does.
  instead = if stall_ms < 30 { noise } else { silence(200) }
  pause = after(voice + silence(stall_ms) + instead).since_speech
  expect detector.since_speech >= min(pause, longest_pause)
}

test "stalls don't make the hum behind a speaker count as speech" (pitch: VoicePitch, seed: u8) {
  noise = hum(3100, level: 2000.0, pitch: F64(pitch))
  var rng = random.new(seed), at = samples_in(1050)
  var detector = after(together(talk(1000) + silence(50), noise))
  for _ in 0..10 {
    ms = rng.between(1, 100)
    detector.stall(1ms * ms)
    pause = detector.since_speech
    detector.hear(noise[at + samples_in(ms)..][..samples_in(100)])
    expect detector.since_speech == pause + 100ms
    at += samples_in(ms + 100)
  }
}

test "a stall doesn't make keys over a hum count as speech" {
  (seed, pitch) = (each(0..12), each(100.0, 120.0))
  noise = together(hum(2000, level: 2000.0, pitch: pitch), uneven_typing(2000, seed))
  var detector = after(together(talk(1000) + silence(100), noise)).after_stalling(50ms)
  pause = detector.since_speech
  detector.hear(noise[samples_in(1150)..])
  expect detector.since_speech == pause + 850ms
}

test "a voice is heard over hum or typing" {
  noise = each(hum(2000, level: 2000.0), typing(2000, level: 8000.0, keys_per_second: 6.0))
  expect after(together(talk(2000), noise)).activity() == :speaking
}

test "long speech scores above a loud word, and near speech above distant" {
  expect after(talk(2000)).score > 2 * after(talk(250, level: 30_000.0)).score
  expect after(talk(2000)).score > 2 * after(talk(2000, level: 400.0)).score
}

test "a speaker who stops is pausing, and then silent" {
  expect after(talk(1000) + silence(250)).activity() == :speaking
  expect after(talk(1000) + silence(each(350, 950))).activity() == :pausing

  finished = after(talk(1000) + silence(1050))
  expect finished.activity() == :silent and finished.score == 0
}

test "speech is established after half a second, until its speaker pauses" {
  expect not after(silence(100) + talk(450) + silence(each(0, 500))).is_established
  expect after(talk(600) + silence(each(0, 250))).is_established
  expect not after(talk(600) + silence(each(350, 900))).is_established
  expect not after(talk(600)).after_stalling(350ms).is_established
  expect after(talk(250) + silence(200) + talk(250)).is_established
  expect not after(talk(250) + silence(each(300, 500)) + talk(250)).is_established
  expect not after(talk(1000) + silence(1050) + talk(450)).is_established
}

test "how the stream is divided makes no difference" {
  voice = talk(500)
  var detector = Detector(narrowband_rate)
  for chunk in voice.chunks(each(1, 7, 333)) { detector.hear(chunk) }
  expect detector == after(voice)
}
