// The arithmetic of fading voices and adding them up.

// The caller's own number for a participant.
pub type ParticipantId = u64

// This is 120 ms, which is Opus's longest packet, at 192 kHz.
pub type FrameSize = Int where 1 <= it <= 23_040

pub const full_gain = 1 << 30

pub type Gain = Int where 0 <= it <= full_gain
pub type GainStep = Int where -full_gain <= it <= full_gain

// A gain that moves by `step` with each sample, until it's zero or full.
pub data Fade { start: Gain, step: GainStep }

pub fn Fade.gain_after(self, count: FrameSize) -> Gain {
  (@start + @step * count).clamp(0, full_gain)
}

// Returns a frame of samples with the fade applied.
pub fn Fade.apply(self, samples: [i16], size: FrameSize) -> List<i16> {
  require samples.size == size

  List.filled_by(size, i => scaled(samples[i], @gain_after(i + 1)))
}

pub fn scaled(sample: i16, gain: Gain) -> i16 {
  claim if gain == full_gain { result == sample }
  claim if gain == 0 { result == 0 }
  claim min(sample, 0) <= result <= max(sample, 0)

  i16(Int(sample) * gain / full_gain)
}

// One frame of one speaker, already faded.
pub data Voice { speaker: ParticipantId, samples: List<i16> }

// One frame of what one listener hears.
pub data Mix { listener: ParticipantId, samples: List<i16> }

// Gives each listener the sum of all the voices but their own.
pub fn mix(voices: [Voice], listeners: [ParticipantId], size: FrameSize) -> List<Mix> {
  require voices.all(voice => voice.samples.size == size)

  var total = List.filled(size, 0)
  for voice in voices {
    for i in 0..size { total[i] += voice.samples[i] }
  }

  // Most listeners aren't speaking, and they all hear the same.
  everyone = clipped(total)
  listeners.map(listener => match voices.first_where(voice => voice.speaker == listener) {
    some(own) => Mix { listener, samples: clipped_without(total, own.samples) }
    none => Mix { listener, samples: everyone }
  })
}

fn clipped(total: [Int]) -> List<i16> { total.map(sum => clip(sum)) }

// A voice has to come out before the sum is clipped, or the clipping would leave a trace of it.
fn clipped_without(total: [Int], own: [i16]) -> List<i16> {
  require own.size == total.size

  List.filled_by(total.size, i => clip(total[i] - own[i]))
}

fn clip(sum: Int) -> i16 { i16(sum.clamp(-32_768, 32_767)) }
