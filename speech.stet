// Scores how much of a stream is sustained speech.
//
// The stream is brought down to 4 kHz and judged every 10 ms, however it's divided into frames. A
// block is speech if it passes four tests, each of which rules out one kind of noise:
// - Unlike hum or a fan, it's changing, and well above the last half second's quietest moment. A
//   `Meter` confirms that, since a steady buzz can seem to change once it's at 4 kHz.
// - It repeats at the pitch of a voice, which clatter and breath don't.
// - It began in the range of a vowel, above a rumble or a beating hum.
// - The blocks just before it passed too, and the sound has held its level, both from block to
//   block and from one repeat to the next, unlike a ringing cup or a run of keys.

import math
import ./meter { Meter, background_blocks, slices_per_second }
import ./sound { SampleRate }

// Somebody is `speaking` through the gaps between words, and then `pausing` for a while.
pub type Activity = silent | pausing | speaking

// The loudness of speech, averaged over about a second, in thousandths of a decibel above the
// quietest that counts. Anything but speech counts as zero.
pub type Score = Int where 0 <= it <= max_score

// Beyond this, shouting earns nothing more.
const max_score = 30_000

const analysis_rate = 4000
const block_size = 40
const block_time = 10ms
const slice_size = analysis_rate / slices_per_second
const window_blocks = 2
const window_size = window_blocks * block_size

// Voices are pitched from about 67 to 400 Hz. A higher one also repeats at a multiple of its
// period.
const min_period = 10
const max_period = 60
const history_size = window_size + max_period

type Period = Int where min_period <= it <= max_period

// After the filter, this is a 500 Hz tone that peaks 55 dB below full scale.
const min_power: F32 = 20_000.0
const min_power_over_background: F32 = 4.0

// Noise seldom stays above 0.45, and a voice in a room with an echo is often below 0.7.
const min_periodicity: F32 = 0.5

// A deep voice has to be clearer than that, or a harsh mains hum could pass for one.
const min_deep_periodicity: F32 = 0.65

// A sound is dying away if a block has less than this share of the power of the one before.
const min_held_power: F32 = 0.8

// The same, from one repeat to the next. Any higher, and real syllables start to be missed.
const min_repeated_power: F32 = 0.65

// However low a voice is pitched, its vowels are strongest above this, and a motor's hum below it.
const min_vowel_hz: F32 = 170.0

const mains_blocks = 10
const sustained_blocks = 4
const score_blocks = 128

// Speech is established after half a second. That mustn't be less than `background_blocks`, or a
// new hum could interrupt before it became the background.
const established_blocks = 50

// No syllable goes on across a stall of this length, even on a bad line.
const long_stall = 40ms

const word_gap = 300ms
const longest_pause = 1s

pub type Detector {
  sample_rate: SampleRate,
  meter: Meter,

  // The input that will be averaged into the next sample at the analysis rate.
  phase: Int = 0,
  sum: Int = 0,
  count: Int = 0,

  // The filter's last inputs, newest first, and its outputs, oldest first. The last block of the
  // history is being filled.
  taps: [F32; 4] = [0.0; 4],
  history: [F32; history_size] = [0.0; history_size],
  filled: Size = 0,

  // The power of recent blocks, oldest first. It starts high, so that a hum that's there from the
  // start is taken as the background at once.
  powers: [F32; background_blocks] = [F32.infinity(); background_blocks],

  // How long any current stall has lasted, and how much was heard after the last one that ended.
  stall_time: Duration = 0s,
  since_stall: Duration = longest_pause,

  voiced_blocks: Size = 0,
  since_speech: Duration = longest_pause,
  pub readonly score: Score = 0,

  // The blocks that have been heard while speaking since the last pause, up to half a second.
  speaking_blocks: Size = 0,

  // Whether that speech has gone on for too long to be a noise that has just started.
  pub readonly is_established: Bool = false,
}
  claim 0 <= @count * analysis_rate <= @phase < @sample_rate
  claim -32_768 * @count <= @sum <= 32_768 * @count
  claim @filled < block_size

  // It takes half a second to be established, and none of that is from before a pause.
  claim if @is_established { @speaking_blocks >= 50 }
  claim if @since_speech >= 300ms { @speaking_blocks == 0 }

pub fn Detector.new(sample_rate: SampleRate) -> Detector {
  Detector { sample_rate, meter: Meter(sample_rate) }
}

pub fn Detector.activity(self) -> Activity {
  if @since_speech < word_gap { return :speaking }
  if @since_speech < longest_pause { :pausing } else { :silent }
}

// Takes in the stream's next samples, which end any stall.
pub fn Detector.hear(edit self, samples: [i16]) {
  if @stall_time > 0s { (@stall_time, @since_stall) = (0s, 0s) }

  var phase = @phase, sum = @sum, count = @count, metered = 0
  for at, sample in samples {
    (phase, sum, count) = (phase + analysis_rate, sum + sample, count + 1)
    if phase >= @sample_rate {
      // The meter takes a slice at a time, which keeps its work out of this loop.
      if (@filled + 1) % slice_size == 0 {
        @meter.hear(samples[metered..at + 1])
        @meter.end_slice()
        metered = at + 1
      }

      average = F32(sum) / F32(count)
      (phase, sum, count) = (phase - @sample_rate, 0, 0)
      if @fill_block(average) { @end_heard_block() }
    }
  }

  @meter.hear(samples[metered..])
  (@phase, @sum, @count) = (phase, sum, count)
}

// The same, for claims, which can't edit a value.
pub fn Detector.after_hearing(self, samples: [i16]) -> Detector {
  var detector = self
  detector.hear(samples)
  detector
}

fn Detector.end_heard_block(edit self) {
  @meter.end_block()
  @since_stall += block_time
  @judge_block()
  if @is_speech() or @has_recovered() { @score_block() }
  @time_gap()
  @count_speaking_block()
  @establish()
  @begin_block()
}

// Lets some whole milliseconds pass without samples. This is all that a stall does:
// - It's judged as the silence that it leaves, so it ends a syllable and lengthens the gap in
//   speech just as silence would. Once somebody is silent, there's nothing left to judge.
// - On a bad line, a short stall only lengthens the gap, and the syllable runs on across it.
//   Otherwise no syllable could be made out between stalls that keep coming.
// - The meter doesn't hear it, or a hum would stand out from the silence when it came back. For the
//   same reason, `meter_agrees` can't give more leeway: a hum could then begin a syllable after a
//   stall, and a key finish it.
// - It doesn't lower the score, and nor does the time that it takes to make out speech after it.
// - It doesn't count toward the half second.
// - Speech from before it can keep a seat, but can't win one.
pub fn Detector.stall(edit self, time: Duration) {
  is_bad_line = @since_stall < word_gap
  for _ in 0..time.ms() {
    @stall_time += 1ms
    is_silent = @activity() is :silent
    is_long = @stall_time >= long_stall
    if is_silent or is_long { @voiced_blocks = 0 }
    if is_silent { return }

    if is_bad_line and not is_long {
      @lengthen_gap(1ms)
    } else {
      for _ in 0..analysis_rate / 1000 {
        if @fill_block(0.0) { @end_stalled_block() }
      }
    }
  }
}

// The same, for claims.
pub fn Detector.after_stalling(self, time: Duration) -> Detector {
  var detector = self
  detector.stall(time)
  detector
}

// The first blocks of a stall can still be speech, from the sound that's left in their window.
fn Detector.end_stalled_block(edit self) {
  @judge_block()
  if @is_speech() { @score_block() }
  @time_gap()
  @establish()
  @begin_block()
}

// Whether there has been time to make out speech since the last stall.
fn Detector.has_recovered(self) -> Bool { @since_stall > block_time * sustained_blocks }

// The activity that counts toward the floor.
pub fn Detector.activity_for(self, has_seat: Bool) -> Activity {
  has_spoken_since_stall = @stall_time == 0s and @since_speech < @since_stall
  if has_seat or has_spoken_since_stall { @activity() } else { :silent }
}

// Adds a sample to the history, and returns whether its block is now full. The filter favors the
// band around 600 Hz, where vowels are strongest, over mains hum and any DC offset.
fn Detector.fill_block(edit self, input: F32) -> Bool {
  @history[history_size - block_size + @filled] = input + @taps[0] - @taps[2] - @taps[3]
  @taps = [input, @taps[0], @taps[1], @taps[2]]
  @filled = (@filled + 1) % block_size
  if @filled > 0 { return false }

  @record_power()
  true
}

fn Detector.begin_block(edit self) {
  @history.copy_items(block_size, 0, history_size - block_size)
}

fn Detector.record_power(edit self) {
  @powers.copy_items(1, 0, background_blocks - 1)
  @powers[background_blocks - 1] = energy(@history[max_period..]) / F32(window_size)
}

fn Detector.power(self) -> F32 { @powers[background_blocks - 1] }

fn Detector.judge_block(edit self) {
  @voiced_blocks = if @is_voiced() { min(@voiced_blocks + 1, sustained_blocks) } else { 0 }
}

// Whether the last block to be judged was speech.
fn Detector.is_speech(self) -> Bool { @voiced_blocks == sustained_blocks }

fn Detector.is_voiced(self) -> Bool {
  power = @power()

  // A syllable may die away once it has counted as speech, but a ring does so from its start.
  was_speech = @is_speech()
  power >= min_power
    and @powers.any(earlier => power >= earlier * min_power_over_background)
    and not is_steady(@powers)
    and @meter_agrees()
    and has_pitch(@history)
    and (was_speech or holds_level(@history))
    and (was_speech or not (is_too_deep(@history) or is_ringing(@history)))
}

fn Detector.meter_agrees(self) -> Bool {
  // A syllable's first window may still be in the dip after the one before. `stall` says why the
  // leeway ends there.
  leeway = if @voiced_blocks < window_blocks { window_blocks } else { 0 }
  @meter.has_risen(leeway)
}

fn Detector.score_block(edit self) {
  block_score = if @is_speech() { loudness(@power()) } else { 0 }
  @score = (@score * (score_blocks - 1) + block_score) / score_blocks
}

fn Detector.time_gap(edit self) {
  if @is_speech() { @since_speech = 0s } else { @lengthen_gap(block_time) }
}

fn Detector.lengthen_gap(edit self, time: Duration) {
  @since_speech += time
  if @since_speech >= word_gap { (@speaking_blocks, @is_established) = (0, false) }
  if @activity() is :silent { @score = 0 }
}

fn Detector.count_speaking_block(edit self) {
  if @activity() is :speaking {
    @speaking_blocks = min(@speaking_blocks + 1, established_blocks)
  }
}

// The half second has to end in a syllable.
fn Detector.establish(edit self) {
  if @is_speech() and @speaking_blocks == established_blocks { @is_established = true }
}

// A deep voice has one pulse in some windows and two in others, so its level is compared over a
// whole period, and not over a block.
fn holds_level(history: [F32; history_size]) -> Bool {
  (period, likeness) = best_period(history, min_period)
  is_deep = period > block_size and likeness >= min_deep_periodicity
  lag = if is_deep { period } else { block_size }
  earlier = history[max_period - lag..history_size - lag]
  energy(history[max_period..]) >= min_held_power * energy(earlier)
}

// Catches a hum that has just started, before it becomes the background. Its power may vary from
// block to block, but at either mains frequency, it's what it was 100 ms earlier.
fn is_steady(powers: [F32; background_blocks]) -> Bool {
  for at in background_blocks - 3..background_blocks {
    if (powers[at] - powers[at - mains_blocks]).abs() > 0.1 * powers[at] { return false }
  }

  true
}

fn loudness(power: F32) -> Score {
  (10_000.0 * (power / min_power).log10()).to_int_clamped(0, max_score)
}

// Returns whether the newest window is much like the one a period earlier, for any voice's period.
fn has_pitch(history: [F32; history_size]) -> Bool {
  window_energy = energy(history[max_period..])
  for period in min_period..=max_period {
    if periodicity(history, window_energy, period) >= min_periodicity { return true }
  }

  false
}

// A fan's rumble, or a motor beating against mains hum, swells and fades as syllables do. A sound's
// frequency shows in how far it moves from one sample to the next, compared with its size.
fn is_too_deep(history: [F32; history_size]) -> Bool {
  var movement: F32 = 0.0
  for at in max_period..history_size { movement += (history[at] - history[at - 1]).powi(2) }

  min_radians = F32(math.tau) * min_vowel_hz / F32(analysis_rate)
  movement < min_radians.powi(2) * energy(history[max_period..])
}

// Two or three keys in quick succession have a pitch, and can keep a window's power up for as long
// as a syllable does. But a voice is renewed in each period, while a key's ring dies away between
// strikes. That's tested twice in a block, so that the next strike can't hide it.
fn is_ringing(history: [F32; history_size]) -> Bool {
  // A ring loses too little in a short period to tell, and each of those has a multiple that's
  // long.
  (period, _) = best_period(history, max_period / 2)
  dies_away(history, period) or dies_away(history[..history_size - block_size / 2], period)
}

fn dies_away(sound: [F32], period: Period) -> Bool {
  require sound.size >= 2 * period

  repeats = sound[sound.size - 2 * period..]
  energy(repeats[period..]) < min_repeated_power * energy(repeats[..period])
}

// Returns the period at which the sound repeats best, and its periodicity there.
fn best_period(history: [F32; history_size], shortest: Period) -> (Period, F32) {
  window_energy = energy(history[max_period..])
  var best: Period = max_period, highest: F32 = -1.0
  for period in shortest..=max_period {
    likeness = periodicity(history, window_energy, period)
    if likeness > highest { (best, highest) = (period, likeness) }
  }

  (best, highest)
}

// How much the newest window is like the one a period earlier, from -1 to 1.
fn periodicity(history: [F32; history_size], window_energy: F32, period: Period) -> F32 {
  earlier = history[max_period - period..history_size - period]
  2.0 * math.dot(history[max_period..], earlier) / (window_energy + energy(earlier))
}

fn energy(sound: [F32]) -> F32 { math.dot(sound, sound) }
