// What the caller chooses about a meeting, and the sizes and times that follow from it.

import ./floor { FadeStep }
import ./sound { FrameSize, SampleRate, full_gain }

pub data Options {
  // Samples per second, from 8,000 to 192,000. Every stream and mix is 16-bit mono at this rate.
  sample_rate: u32 = 48_000,

  // The length of a frame, from 1 to 120 ms. It has to be a whole number of samples.
  frame_ms: u32 = 10,

  // How many people can be heard at once, counting those who are fading.
  max_speakers: u32 = 3,

  // How long a frame may be held back for somebody whose samples are late.
  allowance_ms: u32 = 40,

  // How long a speaker takes to fade in or out.
  fade_ms: u32 = 20,

  // How much of one participant's audio can wait to be mixed. It has to cover the allowance and two
  // frames, and should have room for the largest burst on top of that.
  buffer_ms: u32 = 500,

  // How far back a turn is heard from, up to 300 ms, rounded down to whole frames. Anything but 0
  // also has a speaker who is behind catch up by skipping quiet frames.
  lead_in_ms: u32 = 0,

  // A frame is quiet if no sample is beyond plus or minus this. It's at most 32,767.
  quiet_level: u32 = 128,
}

export fn default_options() -> Options { Options {} }

pub type BadOption = sample_rate | frame_ms | max_speakers | buffer_ms | lead_in_ms | quiet_level

export fn BadOption.message(self) -> Text {
  match self {
    :sample_rate => "sample_rate has to be from 8000 to 192000"
    :frame_ms => "frame_ms has to be from 1 to 120, and a whole number of samples"
    :max_speakers => "max_speakers has to be at least 1"
    :buffer_ms => "buffer_ms has to cover allowance_ms and two frames"
    :lead_in_ms => "lead_in_ms has to be from 0 to 300"
    :quiet_level => "quiet_level has to be from 0 to 32767"
  }
}

// Whether an option breaks its rule.
pub spec fn Options.has_bad(self, option: BadOption) -> Bool {
  match option {
    :sample_rate => not (8000 <= @sample_rate <= 192_000)
    :frame_ms => not (1 <= @frame_ms <= 120) or Int(@sample_rate) * @frame_ms % 1000 != 0
    :max_speakers => @max_speakers < 1
    :buffer_ms => @buffer_ms < @allowance_ms + 2 * Int(@frame_ms)
    :lead_in_ms => @lead_in_ms > 300
    :quiet_level => @quiet_level > 32_767
  }
}

// How many whole samples fit in a time.
pub spec fn Options.samples_in(self, ms: Int) -> Int { @sample_rate * ms / 1000 }

pub type QuietLevel = Int where 0 <= it <= 32_767

// Options that have been checked. Sizes are in samples.
pub data Plan {
  sample_rate: SampleRate,
  frame_size: FrameSize,
  frame_time: Duration,
  max_speakers: u32,
  allowance: Duration,
  allowance_size: Size,
  fade_step: FadeStep,
  buffer_size: Size,
  buffer_time: Duration,
  lead_in_size: Size,
  skips_quiet: Bool,
  quiet_level: QuietLevel,
} where allowance >= 0s and lead_in_size % frame_size == 0

// Whether a plan is the one that the options ask for.
pub spec fn Plan.follows(self, options: Options) -> Bool {
  // The step is the gentlest that finishes a fade in time.
  fade_size = max(options.samples_in(options.fade_ms), 1)
  (@fade_step - 1) * fade_size < full_gain <= @fade_step * fade_size
    and @sample_rate == options.sample_rate
    and @frame_size * 1000 == Int(options.sample_rate) * options.frame_ms
    and @frame_time == 1ms * options.frame_ms
    and @max_speakers == options.max_speakers
    and @allowance == 1ms * options.allowance_ms
    and @allowance_size == options.samples_in(options.allowance_ms)
    and @buffer_size == options.samples_in(options.buffer_ms)
    and @buffer_time == 1ms * options.buffer_ms
    and options.frame_ms > 0
    and @lead_in_size == @frame_size * (options.lead_in_ms / options.frame_ms)
    and @skips_quiet == (options.lead_in_ms != 0)
    and @quiet_level == options.quiet_level
}

pub fn Plan.new(options: Options) -> Plan fails BadOption {
  sample_rate = SampleRate.of(options.sample_rate) else fail :sample_rate
  frame_size = FrameSize.of(sample_rate * options.frame_ms / 1000) else fail :frame_ms
  if options.frame_ms > 120 or sample_rate * options.frame_ms % 1000 != 0 { fail :frame_ms }
  if options.max_speakers == 0 { fail :max_speakers }

  // With less, waiting for one participant would overflow the others' buffers.
  if options.buffer_ms < options.allowance_ms + 2 * Int(options.frame_ms) { fail :buffer_ms }

  if options.lead_in_ms > 300 { fail :lead_in_ms }
  quiet_level = QuietLevel.of(options.quiet_level) else fail :quiet_level

  fade_size = sample_rate * options.fade_ms / 1000
  Plan {
    sample_rate,
    frame_size,
    frame_time: Duration.from_ms(options.frame_ms),
    max_speakers: options.max_speakers,
    allowance: Duration.from_ms(options.allowance_ms),
    allowance_size: sample_rate * options.allowance_ms / 1000,
    fade_step: if fade_size == 0 { full_gain } else { full_gain.ceil_div(fade_size) },
    buffer_size: sample_rate * options.buffer_ms / 1000,
    buffer_time: Duration.from_ms(options.buffer_ms),
    lead_in_size: frame_size * (options.lead_in_ms / options.frame_ms),
    skips_quiet: options.lead_in_ms > 0,
    quiet_level,
  }
}
