import ./signals {
  breath, faint, hum, loudest, silence, talk, tone, typing, uneven_typing, widened,
}
import ./speech { Detector }

// A frame is 10 ms, the allowance 40 ms, and a fade 20 ms.
const narrowband = Options { sample_rate: 8000 }
const frame_size = 80

// Its participants are numbered from 0.
fn meeting(size: Size, options: Options = narrowband) -> Mixer {
  var mixer = Mixer(options, 0s)
  for id in 0..size { mixer.join(u64(id)) }
  mixer
}

// Pushes each participant's input on time, and returns the frames.
fn Mixer.play(edit self, inputs: [List<i16>]) -> List<Frame> {
  List.filled_by(inputs[0].size / @plan.frame_size, number => {
    for id, input in inputs { _ = @push(u64(id), input.chunk(number, @plan.frame_size)) }
    @pull(@ready_at()) else panic("a frame is ready at the time that the mixer gave")
  })
}

fn Mixer.pull_all(edit self, now: Duration) -> List<Frame> {
  var frames = List<Frame>()
  while @pull(now) is some(frame) { frames.push(frame) }
  frames
}

fn heard_by(frames: [Frame], listener: ParticipantId) -> List<i16> {
  mixes = frames.flat_map(frame => frame.mixes.filter(mix => mix.listener == listener))
  mixes.flat_map(mix => mix.samples)
}

test "a speaker reaches the others unchanged, without the noise, and doesn't hear themselves" {
  var mixer = meeting(3)
  voice = talk(600)
  frames = mixer.play([voice, typing(600), hum(600)])
  expect heard_by(frames, 0) == silence(600)
  expect heard_by(frames, each(1, 2))[800..] == voice[800..]
}

test "a speaker fades in, and fades out a second after they stop" {
  var mixer = meeting(2)
  voice = talk(500) + List.filled(12_000, i16(1600))
  frames = mixer.play([voice])
  heard = heard_by(frames, 1)

  first = frame_size * (frames.find_where(frame => frame.speakers == [0]) else panic("unheard"))
  for i in 0..160 {
    expect (heard[first + i] - Int(voice[first + i]) * (i + 1) / 160).abs() <= 1
  }

  last = heard.find_last(1600) else panic("unheard")
  expect 11_800 <= last <= 12_200
  for i in 0..160 { expect (heard[last + i] - (1600 - 10 * i)).abs() <= 1 }
  expect heard[last + 160..].all(sample => sample == 0)
}

test "of many who talk at once, the strongest few are mixed" {
  var mixer = meeting(4, Options { ..narrowband, max_speakers: 2 })
  inputs = [talk(500, faint), talk(500, pitch: 110.0), talk(500, faint), talk(500, pitch: 200.0)]
  frames = mixer.play(inputs)
  expect frames.all(frame => frame.speakers.size <= 2)
  expect heard_by(frames, 0)[2000..] == signals.together(inputs[1], inputs[3])[2000..]
  expect heard_by(frames, 1)[2000..] == inputs[3][2000..]
}

test "a near voice takes the only seat from a distant one, but not from an equal" {
  (level, winner) = each((faint, 1), (4000.0, 0))
  var mixer = meeting(2, Options { ..narrowband, max_speakers: 1 })
  frames = mixer.play([talk(2000, level), silence(500) + talk(1500)])
  expect frames[49].speakers == [0] and frames[199].speakers == [u64(winner)]
}

test "noise that starts loudly doesn't take the only seat from a speaker" {
  var mixer = meeting(2, Options { ..narrowband, max_speakers: 1 })
  mixer.set_chair(1, each(false, true))
  voice = talk(2000, each(faint, 2000.0))
  buzz = hum(1000, loudest, each(50.0, 60.0, 100.0))
  noise = silence(1000) + each(typing(1000, loudest), buzz)
  expect heard_by(mixer.play([voice, noise]), 1)[800..] == voice[800..]
}

test "a motor that's switched on doesn't cut off a quiet speaker" {
  (pitch, after_ms) = each((100.0, 150), (115.0, 3000))
  var mixer = meeting(2, Options { ..narrowband, max_speakers: 1 })
  frames = mixer.play([
    talk(after_ms + 1000, faint),
    silence(after_ms) + hum(1000, level: 8000.0, pitch: pitch),
  ])
  expect notices_in(frames) == ["0 took_floor"]
}

type FrameMs = u32 where 1 <= it <= 120
type Level = Int where 300 <= it <= 32_000
type HumPitch = Int where 40 <= it <= 400

test "no hum interrupts a speaker, whenever it starts" (
  frame_ms: FrameMs,
  voice_level: Level,
  hum_level: Level,
  pitch: HumPitch,
  delay: u8,
) {
  var mixer = meeting(2, Options { ..narrowband, frame_ms, max_speakers: 1 })
  mixer.set_chair(1, each(false, true))
  after_ms = 200 + 4 * Int(delay)
  noise = silence(after_ms) + hum(1000, each(F64(hum_level), loudest), F64(pitch))
  frames = mixer.play([talk(after_ms + 1000, each(faint, F64(voice_level))), noise])
  expect notices_in(frames) == ["0 took_floor"]
}

test "a motor that beats against mains hum doesn't keep a quiet speaker from being heard" {
  var mixer = meeting(2, Options { ..narrowband, max_speakers: 1 })
  noise = signals.together(
    tone(3000, level: 8000.0, pitch: 120.0),
    tone(3000, level: 5600.0, pitch: 116.0),
  )
  expect notices_in(mixer.play([talk(3000, faint), noise])) == ["0 took_floor"]
}

test "keys that pass for a syllable don't interrupt a quiet speaker" {
  var mixer = meeting(2, Options { ..narrowband, max_speakers: 1 })
  frames = mixer.play([talk(369, faint), silence(9) + uneven_typing(360, 181)])
  expect notices_in(frames) == ["0 took_floor"]
}

test "eleven uneven typists get neither the talker's seat nor a free one" {
  var mixer = meeting(12)
  voice = talk(20_000)
  inputs = List.filled_by(12, id => if id == 0 { voice } else { uneven_typing(20_000, 100 + id) })
  frames = mixer.play(inputs)
  expect notices_in(frames) == ["0 took_floor"]
  expect heard_by(frames, 11)[800..] == voice[800..]
}

test "speech is told from keys at any sample rate and frame length" {
  rate = each(16_000, 48_000, 192_000)
  frame_ms = each(1, 20, 120)
  var mixer = meeting(2, Options { sample_rate: u32(rate), frame_ms: u32(frame_ms) })
  keys = widened(uneven_typing(1200, 1), rate)
  frames = mixer.play([talk(1200, rate: rate), keys])
  expect notices_in(frames) == ["0 took_floor"]
  expect frames[79 / frame_ms].speakers == [0]
}

test "the sizes of the pushes make no difference" {
  voice = talk(400)
  var even = meeting(2), uneven = meeting(2)
  for chunk in voice.chunks(each(1, 79, 81, 3200)) {
    expect uneven.push(0, chunk) == 0 and uneven.push(0, []) == 0
  }

  expect uneven.pull_all(400ms) == even.play([voice])
}

test "a flood doesn't speed the meeting up, and its loss is reported" {
  var mixer = meeting(1)
  expect mixer.push(0, silence(600)) == 800
  expect mixer.pull_all(9999us).size == 0
  expect mixer.pull_all(10ms).size == 1
  expect mixer.pull_all(-1h).size == 0
}

test "a frame waits for late samples, and goes as soon as they come" {
  var mixer = meeting(2)
  _ = mixer.play([silence(10), silence(10)])
  _ = mixer.push(0, silence(10))
  _ = mixer.push(1, silence(9))
  expect mixer.pull(25ms) is none
  _ = mixer.push(1, silence(1))
  expect mixer.pull_all(25ms).size == 1
}

test "a stall holds the meeting up for the allowance, and only once" {
  var mixer = meeting(2)
  _ = mixer.play([silence(10), silence(10)])
  _ = mixer.push(0, silence(200))
  expect mixer.ready_at() == 60ms and mixer.pull(59_999us) is none

  frames = mixer.pull_all(60ms)
  expect heard_by(frames, each(0, 1)) == silence(50)
  expect mixer.ready_at() == 70ms
}

test "a speaker is heard again straight after a stall" {
  var mixer = meeting(2)
  voice = talk(600)
  _ = mixer.play([voice[..2400].list()])
  expect heard_by(mixer.pull_all(400ms), 1) == silence(100)
  expect heard_by(mixer.play([voice[2400..].list()]), 1) == voice[2400..]
}

test "a speaker who finished before a stall doesn't get the floor back by typing" {
  var mixer = meeting(2)
  _ = mixer.play([talk(500) + silence(50)])
  _ = mixer.pull_all(1s)
  frames = mixer.play([typing(1520)])
  expect notices_in(frames) == ["0 left_floor"] and heard_by(frames[52..], 1) == silence(1000)
}

test "a speaker whose line dropped in mid-word doesn't get the floor back by typing" {
  var mixer = meeting(2)
  _ = mixer.play([talk(620)])
  _ = mixer.pull_all(10s)
  expect notices_in(mixer.play([typing(1500)])) == []
}

fn notices_after_stall(frame_ms: FrameMs, before: List<i16>, after: List<i16>) -> List<Text> {
  var mixer = meeting(1, Options { ..narrowband, frame_ms })
  _ = mixer.play([before])
  _ = mixer.pull_all(2s)
  notices_in(mixer.play([after]))
}

test "after a stall that outlasts a turn, earlier speech earns nothing" (
  frame_ms: FrameMs,
  cut: u8,
  seed: u8,
) {
  ms = each(0, 500) + Int(cut)
  noise = each(silence(360), typing(360), uneven_typing(360, seed), breath(360))
  expect notices_after_stall(frame_ms, talk(ms), noise)
    == notices_after_stall(frame_ms, silence(ms), noise)
  expect notices_after_stall(frame_ms, talk(ms), talk(360)) == ["0 took_floor"]
}

test "frames keep coming when nobody sends anything" {
  var mixer = meeting(each(0, 2))
  expect mixer.pull_all(1s).size == 100
}

test "a participant gets mixes from joining until leaving" {
  var mixer = meeting(3)
  mixer.leave(0)
  mixer.join(9)
  expect mixer.pull_all(10ms)[0].mixes.map(mix => mix.listener) == [1, 2, 9]
}

test "a reused id inherits neither samples nor the floor" {
  var mixer = meeting(2)
  _ = mixer.play([talk(300)])
  _ = mixer.push(0, talk(300))
  mixer.leave(0)
  mixer.join(0)
  expect heard_by(mixer.play([hum(300)]), 1) == silence(300)
}

test "a call about the wrong participant is refused, and changes nothing" {
  var mixer = meeting(1)
  expect mixer.join(0) fails :already_joined
  expect mixer.leave(1) fails :not_joined
  expect mixer.mute(1) fails :not_joined
  expect mixer.unmute(1) fails :not_joined
  expect mixer.set_chair(1, each(true, false)) fails :not_joined
  expect mixer.push(1, [1]) fails :not_joined
  expect mixer == meeting(1)
}

test "a muted speaker is cut off at once, isn't waited for, and still hears the others" {
  var mixer = meeting(2)
  voice = talk(250)
  _ = mixer.play([voice, voice])
  mixer.mute(0)

  frames = mixer.play([voice, voice])
  expect heard_by(frames, 1) == silence(250)
  expect heard_by(frames, 0) == voice

  _ = mixer.push(1, silence(10))
  expect mixer.ready_at() == 510ms
}

test "nothing from before an unmute is played after it" {
  var mixer = meeting(2)
  _ = mixer.play([talk(250)])
  _ = mixer.push(0, talk(250))
  mixer.mute(0)
  _ = mixer.push(0, talk(250))
  mixer.unmute(0)
  expect heard_by(mixer.play([hum(500)]), 1) == silence(500)
  expect heard_by(mixer.play([talk(500)]), 1)[2000..] == talk(500)[2000..]
}

test "unmuting somebody who isn't muted changes nothing" {
  var mixer = meeting(1)
  _ = mixer.play([talk(250)])
  before = mixer
  mixer.unmute(0)
  expect mixer == before
}

fn notices_in(frames: [Frame]) -> List<Text> {
  frames.flat_map(frame => frame.notices.map(item => "{item.speaker} {item.change.name}"))
}

test "the notices follow the floor as it's handed on" {
  var mixer = meeting(2, Options { ..narrowband, max_speakers: 1 })
  frames = mixer.play([talk(500) + silence(2000), silence(750) + talk(500) + silence(1250)])
  expect notices_in(frames) == ["0 took_floor", "0 left_floor", "1 took_floor", "1 left_floor"]
  expect frames[85].speakers == [1]
}

test "there's a notice when a speaker leaves or is muted" {
  var mixer = meeting(1)
  _ = mixer.play([talk(250)])
  if each(true, false) { mixer.leave(0) } else { mixer.mute(0) }
  expect notices_in(mixer.pull_all(300ms)[..1]) == ["0 left_floor"]
}

test "there's no notice of a stall until it has lasted a second" {
  var mixer = meeting(1)
  _ = mixer.play([talk(120)])
  frames = mixer.pull_all(3s)
  expect notices_in(frames) == ["0 left_floor"] and frames[102].notices.size == 1
}

fn Mixer.backlog_ms(self, id: ParticipantId) -> Int { @streams[id].inbox.waiting().size / 8 }

test "a stream that a stall left behind catches up while it's unheard" {
  var mixer = meeting(1)
  _ = mixer.push(0, silence(400))
  _ = mixer.play([silence(1000)])
  expect mixer.backlog_ms(0) == 40
}

test "the frames that a stream skips are still listened to for speech" {
  var mixer = meeting(1)
  keys = typing(1400)
  _ = mixer.push(0, keys[..3200])
  _ = mixer.play([keys[3200..].list()])
  expect mixer.streams[0].detector == Detector(8000).after_hearing(keys[..8 * 1360])
}

test "the pauses that a speaker skips are listened to once" {
  var mixer = meeting(1, Options { ..narrowband, lead_in_ms: 200 })
  voice = talk(700) + hum(500, level: 100.0) + talk(300)
  _ = mixer.push(0, voice[..3200])
  _ = mixer.play([voice[3200..].list()])
  expect mixer.backlog_ms(0) == 40
  expect mixer.streams[0].detector == Detector(8000).after_hearing(voice[..8 * 1460])
}

test "a speaker who is behind loses nothing" {
  var mixer = meeting(2)
  voice = talk(1400)
  _ = mixer.push(0, voice[..3200])
  expect heard_by(mixer.play([voice[3200..].list()]), 1)[800..] == voice[800..8000]
}

test "packets as large as the buffer aren't taken for being behind" {
  var mixer = meeting(1)
  for packet in 1..=3 {
    expect mixer.push(0, silence(500)) == 0
    _ = mixer.pull_all(500ms * packet - 10ms)
    expect mixer.backlog_ms(0) == 10
    _ = mixer.pull_all(500ms * packet)
  }
}
