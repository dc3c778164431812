// The arithmetic of fading voices and adding them up.

// The caller's own number for a participant.
pub type ParticipantId = u64

pub type SampleRate = Int where 8000 <= it <= 192_000

// This is 120 ms, which is Opus's longest packet, at 192 kHz.
pub type FrameSize = Int where 1 <= it <= 23_040

pub const full_gain = 1 << 30

pub type Gain = Int where 0 <= it <= full_gain
pub type GainStep = Int where -full_gain <= it <= full_gain

// A gain that moves by `step` with each sample, until it's zero or full.
pub data Fade { start: Gain, step: GainStep }

pub fn Fade.gain_after(self, count: FrameSize) -> Gain {
  (@start + @step * count).clamp(0, full_gain)
}

// The gain after `count` samples of a frame.
pub spec fn gain_at(fade: Fade, count: Int) -> Int {
  min(max(fade.start + fade.step * count, 0), full_gain)
}

// What the sample at position `i` of a frame becomes.
pub spec fn faded(sample: Int, fade: Fade, i: Int) -> Int {
  sample * gain_at(fade, i + 1) / full_gain
}

// Returns a frame of samples with the fade applied.
pub fn Fade.apply(self, samples: [i16], size: FrameSize) -> List<i16> {
  require samples.size == size
  claim result.size == size
  claim every i in 0..size { result[i] == faded(samples[i], self, i) }

  List.filled_by(size, i => scaled(samples[i], @gain_after(i + 1)))
}

fn scaled(sample: i16, gain: Gain) -> i16 {
  claim if gain == full_gain { result == sample }
  claim if gain == 0 { result == 0 }
  claim min(sample, 0) <= result <= max(sample, 0)

  i16(Int(sample) * gain / full_gain)
}

// One frame of one speaker, already faded.
pub data Voice { speaker: ParticipantId, samples: List<i16> }

// One frame of what one listener hears.
pub data Mix { listener: ParticipantId, samples: List<i16> }

pub spec fn limited(sum: Int) -> Int { min(max(sum, i16.min_value()), i16.max_value()) }

pub spec fn Voice.at(self, i: Int) -> Int { @samples.get(i) else 0 }

pub spec fn sum_of_others(voices: [Voice], listener: ParticipantId, i: Int) -> Int {
  voices.sum(voice => if voice.speaker == listener { 0 } else { voice.at(i) })
}

// Gives each listener the sum of all the voices but their own.
pub fn mix(voices: [Voice], listeners: [ParticipantId], size: FrameSize) -> List<Mix> {
  proved require voices.size <= u32.max_value()
  proved require every voice in voices { voice.samples.size == size }
  proved require every j in 0..voices.size {
    every k in 0..j { voices[j].speaker != voices[k].speaker }
  }

  claim result.map(feed => feed.listener) == listeners
  claim every feed in result { feed.samples.size == size }
  claim every feed in result {
    every i in 0..size {
      feed.samples[i] == limited(sum_of_others(voices, feed.listener, i))
    }
  }

  total = add_up(voices, size)

  // Most listeners aren't speaking, and they all hear the same.
  everyone = clipped(total)
  listeners.map(listener => match voices.first_where(voice => voice.speaker == listener) {
    some(own) => Mix { listener, samples: clipped_without(total, own.samples) }
    none => Mix { listener, samples: everyone }
  })
}

// The sum of fewer than 2^32 samples.
type Sum = Int where -(1 << 47) <= it <= 1 << 47

fn add_up(voices: [Voice], size: FrameSize) -> List<Sum> {
  proved require voices.size <= u32.max_value()
  proved require every voice in voices { voice.samples.size == size }
  claim result.size == size
  claim every i in 0..size { result[i] == voices.sum(voice => voice.at(i)) }

  var total = List<Sum>.filled(size, 0)
  for voice in voices {
    for i in 0..size { total[i] += voice.samples[i] }
  }

  total
}

fn clipped(total: [Sum]) -> List<i16> { total.map(sum => clip(sum)) }

// A voice has to come out before the sum is clipped, or the clipping would leave a trace of it.
fn clipped_without(total: [Sum], own: [i16]) -> List<i16> {
  require own.size == total.size

  List.filled_by(total.size, i => clip(total[i] - own[i]))
}

fn clip(sum: Int) -> i16 { i16(sum.clamp(-32_768, 32_767)) }
