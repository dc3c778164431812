// Runs a meeting for the tests in other files, and records what happens in it.
//
// People are known by letters. B listens, and C is a chair unless a test says otherwise. Frames are
// numbered from 0, and a range of them stops before its `end`.

import ./mixer { Frame, Mixer }
import ./options { Options }
import ./signals { narrowband_rate, samples_in, silence, talk, talk_level }

pub const a: u64 = 0
pub const b: u64 = 1
pub const c: u64 = 2
pub const d: u64 = 3
pub const e: u64 = 4

pub const default_rate = 48_000
pub const one_seat = Options { max_speakers: 1 }

// As by default, a frame is 10 ms, the allowance 40 ms, and a fade 20 ms.
pub const narrowband = Options { sample_rate: narrowband_rate }

pub type FrameMs = u32 where 1 <= it <= 120

pub data Meeting {
  mixer: Mixer,
  options: Options,

  // Somebody whose input has run out sends silence. Somebody with no input sends nothing at all.
  inputs: Map<u64, List<i16>>,

  // The frame of their input that each sender will push next.
  next_frames: Map<u64, Int> = Map(),

  pulled: List<Frame> = [],
}

// B joins, as does everybody with an input, in the order of their letters.
pub fn Meeting.new(
  take inputs: List<(u64, List<i16>)>,
  options: Options = one_seat,
  chairs: [u64] = [c],
) -> Meeting {
  var people = inputs.map(input => input.0)
  people.push_unique(b)

  var meeting = Meeting { mixer: Mixer(options, 0s), options, inputs: Map.of_pairs(inputs) }
  for id in people.sorted() { meeting.join(id) }
  for id in chairs.filter(id => people.has(id)) { meeting.mixer.set_chair(id, true) }
  meeting
}

// They send their input from the frame that the meeting has reached.
pub fn Meeting.join(edit self, id: u64) {
  @mixer.join(id)
  if @inputs.has(id) { @next_frames[id] = @pulled.size }
}

pub fn Meeting.leave(edit self, id: u64) {
  @mixer.leave(id)
  @next_frames.retain((other, _) => other != id)
}

// Pushes a sender's next frames as one packet, and returns how many samples were dropped.
pub fn Meeting.push(edit self, id: u64, frames: Int) -> Int {
  start = @next_frames[id]
  @next_frames[id] = start + frames
  @mixer.push(id, @said(id, start, start + frames))
}

// Pulls the frames before `end`, while every sender pushes one frame for each.
pub fn Meeting.until(take self, end: Int) -> Meeting { @run(end, stalled: none) }

// The same, but one sender pushes nothing, and afterward goes on from where they stopped.
pub fn Meeting.stalling(take self, id: u64, end: Int) -> Meeting { @run(end, stalled: id) }

// A stall whose frames are lost.
pub fn Meeting.losing(take self, id: u64, end: Int) -> Meeting {
  @next_frames[id] += end - @pulled.size
  @stalling(id, end)
}

// A stall whose frames all come as it ends.
pub fn Meeting.delaying(take self, id: u64, end: Int) -> Meeting {
  missed = end - @pulled.size
  var meeting = @stalling(id, end)
  expect meeting.push(id, missed) == 0
  meeting
}

fn Meeting.run(take self, end: Int, stalled: u64?) -> Meeting {
  senders = @next_frames.keys().filter(id => stalled != id)
  while @pulled.size < end {
    for id in senders { expect @push(id, frames: 1) == 0 }
    frame = @mixer.pull(@mixer.ready_at()) else panic("a frame is ready at the time that was given")
    @pulled.push(frame)
  }

  self
}

// Pulls every frame that's ready by `now`, while nobody pushes anything.
pub fn Meeting.idle_until(take self, now: Duration) -> Meeting {
  while @mixer.pull(now) is some(frame) { @pulled.push(frame) }
  self
}

// Each notice, with the number of its frame.
pub fn Meeting.notices(self) -> List<(Int, Text)> {
  var notices = List<(Int, Text)>()
  for number, frame in @pulled {
    for notice in frame.notices {
      verb = if notice.change is :took_floor { "took" } else { "left" }
      notices.push((number, "{Char('A' + u8(notice.speaker))} {verb}"))
    }
  }

  notices
}

// The notices from frame `start` on, without their numbers.
pub fn Meeting.story(self, start: Int = 0) -> List<Text> {
  @notices().filter(notice => notice.0 >= start).map(notice => notice.1)
}

// The numbers of the frames that had a notice, such as "A took".
pub fn Meeting.when(self, notice: Str) -> List<Int> {
  @notices().filter(other => other.1 == notice).map(other => other.0)
}

// What a listener heard in some frames, or in all of them.
pub fn Meeting.heard(self, start: Int = 0, end: Int? = none, listener: u64 = b) -> List<i16> {
  var samples = List<i16>()
  for frame in @pulled[start..(end else @pulled.size)] {
    for mix in frame.mixes {
      if mix.listener == listener { samples += mix.samples }
    }
  }

  samples
}

// Some frames of a sender's input.
pub fn Meeting.said(self, id: u64, start: Int, end: Int) -> List<i16> {
  input = @inputs[id]
  size = (end - start) * @frame_size()
  var samples = copy input[min(start * @frame_size(), input.size)..].first_items(size)
  samples.grow_to(size, 0)
  samples
}

// What a sound should become if a fade-in begins with its first sample.
pub fn Meeting.faded_in(self, sound: [i16]) -> List<i16> {
  List.filled_by(sound.size, i => i16(sound[i] * @fade_progress(i) / full_gain))
}

// The same for a fade-out.
pub fn Meeting.faded_out(self, sound: [i16]) -> List<i16> {
  List.filled_by(sound.size, i => i16(sound[i] * (full_gain - @fade_progress(i)) / full_gain))
}

// The tests work a fade out for themselves, so that a slip in the mixer's arithmetic shows.
const full_gain = 1 << 30

fn Meeting.fade_progress(self, i: Int) -> Int {
  fade_size = samples_in(@options.fade_ms, @options.sample_rate)
  min((i + 1) * full_gain.ceil_div(fade_size), full_gain)
}

fn Meeting.frame_size(self) -> Int { samples_in(@options.frame_ms, @options.sample_rate) }

// An input with talk in some frames, at the default rate and frame length.
pub fn talks(start: Int, end: Int = 800, dbfs: F64 = -20.0, pitch: F64 = 140.0) -> List<i16> {
  silence(10 * start, default_rate)
    + talk(10 * (end - start), talk_level(dbfs), pitch, default_rate)
}
