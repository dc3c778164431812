// Measures whether a stream has grown louder, at its own sample rate.
//
// Bringing a sound down to a lower rate folds its high harmonics onto its low ones, and they can
// beat as syllables do. This keeps every sample, so a sound that doesn't change never seems to.

import ./sound { SampleRate }

// A level is measured over 22.5 ms, which is a whole period of anything from 45 Hz up.
pub const slices_per_second = 400
const window_slices = 9

// So the most that an unchanging sound's level can vary is from one pulse in the window to two.
const min_rise: F32 = 2.1

// Any less is taken as this, which is well below the faintest speech.
const min_level: F32 = 100.0

// A sound becomes the background after this many blocks of 10 ms.
pub const background_blocks = 50

pub type Meter {
  sample_rate: SampleRate,

  // The filter's last inputs, in a ring, and its last output.
  inputs: [i16; 256] = [0; 256],
  newest: u8 = 0,
  output: F32 = 0.0,

  // The energy of each slice in the window, oldest first. The last is being filled.
  slices: [F32; window_slices + 1] = [0.0; window_slices + 1],

  // The level at the end of each recent block, oldest first.
  levels: [F32; background_blocks] = [F32.infinity(); background_blocks],
}

pub fn Meter.new(sample_rate: SampleRate) -> Meter { Meter { sample_rate } }

// About half a millisecond. It's even, to cancel a tone near half the sample rate, whose samples do
// swell and fade.
fn Meter.width(self) -> u8 { u8(2 * (@sample_rate / 4000)) }

// The filter favors the band where vowels are strongest. Its output is the sum of the last `width`
// samples, less that of the `width` before them.
pub fn Meter.hear(edit self, samples: [i16]) {
  width = @width()
  var at = @newest, output = @output, energy = @slices[window_slices]
  for sample in samples {
    at = at +% 1
    @inputs[at] = sample
    output += F32(i32(sample) - 2 * i32(@inputs[at -% width]) + @inputs[at -% width -% width])
    energy += output * output
  }

  (@newest, @output, @slices[window_slices]) = (at, output, energy)
}

pub fn Meter.end_slice(edit self) {
  @slices.copy_items(1, 0, window_slices)
  @slices[window_slices] = 0.0
}

pub fn Meter.end_block(edit self) {
  window_size = F32(@sample_rate * window_slices) / F32(slices_per_second)
  level = @slices.sum() / window_size / F32(@width()).powi(2)
  @levels.copy_items(1, 0, background_blocks - 1)
  @levels[background_blocks - 1] = max(level, min_level)
}

// Whether the last block, or one of the `leeway` before it, was louder than the quietest recent one
// by more than a steady sound can be.
pub fn Meter.has_risen(self, leeway: Size) -> Bool {
  @levels.last_items(leeway + 1).any(level => @levels.any(other => level >= other * min_rise))
}
