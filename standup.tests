// Runs a meeting of five for the tests. C is the chair unless a test says otherwise, and B listens.

import ./mixer { Mixer }
import ./options { Options }
import ./signals { silence, talk, talk_level }

const names = ["A", "B", "C", "D", "E"]
pub const a: u64 = 0
pub const b: u64 = 1
pub const c: u64 = 2
pub const d: u64 = 3
pub const e: u64 = 4

pub const rate = 48_000
pub const one_place = Options { max_speakers: 1 }

// A meeting, with everybody's whole input and a record of the frames so far. They're numbered from
// 0. Somebody whose input has run out sends silence.
pub data Standup {
  mixer: Mixer,
  frame_size: Int,
  inputs: Map<u64, List<i16>>,
  senders: List<u64> = [],
  heard: List<i16> = [],
  notices: List<(Int, Text)> = [],
}

pub fn Standup.new(
  take inputs: List<(u64, List<i16>)>,
  options: Options = one_place,
  chairs: [u64] = [c],
) -> Standup {
  frame_size = Int(options.sample_rate) * options.frame_ms / 1000
  var call = Standup { mixer: Mixer(options, 0s), frame_size, inputs: Map.of_pairs(inputs) }
  for id in [a, b, c, d, e] { call.join(id) }
  for id in chairs { call.mixer.set_chair(id, true) }
  call
}

pub fn Standup.join(edit self, id: u64) {
  @mixer.join(id)
  @senders.push(id)
}

pub fn Standup.leave(edit self, id: u64) {
  @mixer.leave(id)
  @senders.retain(other => other != id)
}

// Pulls the frames before `end`, while every sender supplies each on time.
pub fn Standup.until(take self, end: Int) -> Standup {
  for number in @heard.size / @frame_size..end {
    for id in @senders {
      input = @inputs.get(id)?.slice(number * @frame_size, (number + 1) * @frame_size)
      expect @mixer.push(id, input else List.filled(@frame_size, i16(0))) == 0
    }

    frame = @mixer.pull(@mixer.ready_at()) else panic("a frame is ready at the time that was given")
    for mix in frame.mixes.filter(mix => mix.listener == b) { @heard += mix.samples }
    for notice in frame.notices {
      verb = if notice.change is :took_floor { "took" } else { "left" }
      @notices.push((number, "{names[Int(notice.speaker)]} {verb}"))
    }
  }

  self
}

// The same, but one sender's frames are lost, and nothing is pushed for them.
pub fn Standup.losing(take self, id: u64, end: Int) -> Standup {
  @senders.retain(other => other != id)
  var call = @until(end)
  call.senders.push(id)
  call
}

// The same, but those frames all come just before the next one.
pub fn Standup.delaying(take self, id: u64, end: Int) -> Standup {
  late = copy @inputs[id][@heard.size..end * @frame_size]
  var call = @losing(id, end)
  expect call.mixer.push(id, late) == 0
  call
}

// The notices, without their frames.
pub fn Standup.story(self) -> List<Text> { @notices.map(notice => notice.1) }

// These are frames of the default size.
pub fn frames(sound: [i16], start: Int, end: Int) -> [i16] {
  sound[start * rate / 100..end * rate / 100]
}

// Talk in the frames from `start` to before `end`.
pub fn talks(start: Int, end: Int = 800, dbfs: F64 = -20.0, pitch: F64 = 140.0) -> List<i16> {
  silence(10 * start, rate) + talk(10 * (end - start), talk_level(dbfs), pitch, rate)
}

// The frame in which a voice takes a free place.
pub fn unopposed(take voice: List<i16>) -> Int {
  Standup([(c, voice)], chairs: []).until(300).notices[0].0
}
