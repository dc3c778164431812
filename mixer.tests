import ./meetings { FrameMs, Meeting, a, b, d, default_rate, e, narrowband, one_seat, talks }
import ./signals {
  faint, hum, loudest, narrowband_rate, samples_in, silence, talk, together, tone, typing,
  uneven_typing, widened,
}
import ./speech { Detector }

const contested = Options { ..narrowband, max_speakers: 1 }

test "a speaker reaches the others unchanged, without the noise, and doesn't hear themselves" {
  meeting = Meeting([(a, talk(600)), (b, typing(600)), (d, hum(600))], narrowband).until(60)
  expect meeting.heard(listener: a) == silence(600)
  expect meeting.heard(10, 60, listener: each(b, d)) == meeting.said(a, 10, 60)
}

test "a speaker fades in, and fades out a second after they stop" {
  voice = talk(500) + List.filled(samples_in(1500), i16(1600))
  meeting = Meeting([(a, voice)], narrowband).until(200)
  first = meeting.pulled.find_where(frame => frame.speakers == [a]) else panic("unheard")
  expect meeting.heard(first, first + 2) == meeting.faded_in(meeting.said(a, first, first + 2))

  heard = meeting.heard()
  last = heard.find_last(1600) else panic("unheard")
  expect samples_in(1475) <= last <= samples_in(1525)
  expect heard[last + 1..] == meeting.faded_out(voice[last + 1..])
}

test "of many who talk at once, the strongest few are mixed" {
  (low, high) = (talk(500, pitch: 110.0), talk(500, pitch: 200.0))
  inputs = [(a, talk(500, faint)), (b, low), (d, talk(500, faint)), (e, high)].list()
  meeting = Meeting(inputs, Options { ..narrowband, max_speakers: 2 }).until(50)
  expect meeting.pulled.all(frame => frame.speakers.size <= 2)
  expect meeting.heard(25, 50, listener: a)
    == together(meeting.said(b, 25, 50), meeting.said(e, 25, 50))
  expect meeting.heard(25, 50) == meeting.said(e, 25, 50)
}

test "a near voice takes the only seat from a distant one, but not from an equal" {
  (first, winner) = each((talk(2000, faint), d), (talk(2000), a))
  meeting = Meeting([(a, first), (d, silence(500) + talk(1500))], contested).until(200)
  expect meeting.pulled[49].speakers == [a] and meeting.pulled[199].speakers == [winner]
}

test "noise that starts loudly doesn't take the only seat from a speaker" {
  voice = talk(2000, level: each(faint, 2000.0))
  buzz = hum(1000, loudest, each(50.0, 60.0, 100.0))
  noise = silence(1000) + each(typing(1000, loudest), buzz)
  meeting = Meeting([(a, voice), (b, noise)], contested, chairs: each([b].list(), [])).until(200)
  expect meeting.heard(10, 200) == meeting.said(a, 10, 200)
}

test "a motor that's switched on doesn't cut off a faint speaker" {
  (pitch, after_ms) = each((100.0, 150), (115.0, 3000))
  ms = after_ms + 1000
  noise = silence(after_ms) + hum(1000, pitch: pitch)
  expect Meeting([(a, talk(ms, faint)), (b, noise)], contested).until(ms / 10).story() == ["A took"]
}

type Level = Int where 300 <= it <= 32_000
type HumPitch = Int where 40 <= it <= 400

test "no hum interrupts a speaker, whenever it starts" (
  frame_ms: FrameMs,
  voice_level: Level,
  hum_level: Level,
  pitch: HumPitch,
  delay: u8,
) {
  after_ms = 200 + 4 * Int(delay)
  ms = after_ms + 1000
  voice = talk(ms, each(faint, F64(voice_level)))
  noise = silence(after_ms) + hum(1000, each(F64(hum_level), loudest), F64(pitch))
  options = Options { ..contested, frame_ms }
  meeting = Meeting([(a, voice), (b, noise)], options, chairs: each([b].list(), []))
  expect meeting.until(ms / frame_ms).story() == ["A took"]
}

test "a motor that beats against mains hum doesn't keep a faint speaker from being heard" {
  noise = together(tone(3000, level: 8000.0, pitch: 120.0), tone(3000, level: 5600.0, pitch: 116.0))
  expect Meeting([(a, talk(3000, faint)), (b, noise)], contested).until(300).story() == ["A took"]
}

test "keys that pass for a syllable don't interrupt a faint speaker" {
  keys = silence(9) + uneven_typing(360, 181)
  expect Meeting([(a, talk(369, faint)), (b, keys)], contested).until(36).story() == ["A took"]
}

test "eleven uneven typists get neither the talker's seat nor a free one" {
  inputs = List.filled_by(12, id => {
    (u64(id), if id == 0 { talk(20_000) } else { uneven_typing(20_000, 100 + id) })
  })

  meeting = Meeting(inputs, narrowband, chairs: []).until(2000)
  expect meeting.story() == ["A took"]
  expect meeting.heard(10, 2000, listener: 11) == meeting.said(a, 10, 2000)
}

test "speech is told from keys at any sample rate and frame length" {
  rate = each(16_000, 48_000, 192_000)
  frame_ms = each(1, 20, 120)
  options = Options { sample_rate: u32(rate), frame_ms: u32(frame_ms) }
  keys = widened(uneven_typing(1200, 1), rate)
  meeting = Meeting([(a, talk(1200, rate: rate)), (b, keys)], options).until(1200 / frame_ms)
  expect meeting.story() == ["A took"]
  expect meeting.pulled[79 / frame_ms].speakers == [a]
}

test "the sizes of the pushes make no difference" {
  voice = talk(400)
  even = Meeting([(a, voice)], narrowband).until(40)
  var uneven = Meeting([(a, [])], narrowband)
  for chunk in voice.chunks(each(1, 79, 81, 3200)) {
    expect uneven.mixer.push(a, chunk) == 0 and uneven.mixer.push(a, []) == 0
  }

  expect uneven.idle_until(400ms).pulled == even.pulled
}

test "a flood doesn't speed the meeting up, and its loss is reported" {
  var meeting = Meeting([(a, [])], narrowband)
  expect meeting.push(a, frames: 60) == samples_in(100)
  for (now, count) in [(9999us, 0), (10ms, 1), (-1h, 1)] {
    meeting = meeting.idle_until(now)
    expect meeting.pulled.size == count
  }
}

test "a frame waits for late samples, and goes as soon as they come" {
  var meeting = Meeting([(a, []), (b, [])], narrowband).until(1)
  _ = meeting.mixer.push(a, silence(10))
  _ = meeting.mixer.push(b, silence(9))
  expect meeting.mixer.pull(25ms) is none
  _ = meeting.mixer.push(b, silence(1))
  expect meeting.idle_until(25ms).pulled.size == 2
}

test "frames keep coming when nobody sends anything" {
  var meeting = Meeting([(a, [])], narrowband)
  for id in each([a, b].list(), []) { meeting.leave(id) }
  expect meeting.idle_until(1s).pulled.size == 100
}

test "a participant gets mixes from joining until leaving" {
  var meeting = Meeting([(a, []), (d, [])], narrowband)
  meeting.leave(a)
  meeting.join(e)
  expect meeting.idle_until(10ms).pulled[0].mixes.map(mix => mix.listener) == [b, d, e]
}

test "a caller who pulls late gets every frame, for whoever is connected then" {
  var meeting = Meeting([(a, [])])
  meeting.leave(a)
  meeting.join(d)
  meeting = meeting.idle_until(1s)
  expect meeting.pulled.size == 100 and meeting.notices() == []
  expect meeting.mixer.ready_at() == 1010ms

  mixes = [b, d].map(listener => Mix { listener, samples: List.filled(480, i16(0)) })
  expect meeting.pulled.all(frame => frame.mixes == mixes)
}

test "a reused id inherits neither samples nor the floor" {
  var meeting = Meeting([(a, talk(300) + hum(300))], narrowband).until(30)
  _ = meeting.mixer.push(a, talk(300))
  meeting.leave(a)
  meeting.join(a)
  expect meeting.until(60).heard(30, 60) == silence(300)
}

test "a call about the wrong participant is refused, and changes nothing" {
  var mixer = Meeting([], narrowband).mixer
  expect mixer.join(b) fails :already_joined
  expect mixer.leave(a) fails :not_joined
  expect mixer.mute(a) fails :not_joined
  expect mixer.unmute(a) fails :not_joined
  expect mixer.set_chair(a, each(true, false)) fails :not_joined
  expect mixer.push(a, [1]) fails :not_joined
  expect mixer == Meeting([], narrowband).mixer
}

test "a muted speaker is cut off at once, isn't waited for, and still hears the others" {
  voice = talk(250)
  var meeting = Meeting([(a, voice + voice), (b, voice + voice)], narrowband).until(25)
  meeting.mixer.mute(a)

  meeting = meeting.until(50)
  expect meeting.heard(25, 50) == silence(250)
  expect meeting.heard(25, 50, listener: a) == voice

  _ = meeting.push(b, frames: 1)
  expect meeting.mixer.ready_at() == 510ms
}

test "nothing from before an unmute is played after it" {
  var meeting = Meeting([(a, talk(250) + hum(500) + talk(500))], narrowband).until(25)
  _ = meeting.mixer.push(a, talk(250))
  meeting.mixer.mute(a)
  _ = meeting.mixer.push(a, talk(250))
  meeting.mixer.unmute(a)

  meeting = meeting.until(125)
  expect meeting.heard(25, 75) == silence(500)
  expect meeting.heard(100, 125) == meeting.said(a, 100, 125)
}

test "unmuting somebody who isn't muted changes nothing" {
  var mixer = Meeting([(a, talk(250))], narrowband).until(25).mixer
  before = mixer
  mixer.unmute(a)
  expect mixer == before
}

test "the notices follow the floor as it's handed on" {
  meeting = Meeting([(a, talk(500)), (d, silence(750) + talk(500))], contested).until(250)
  expect meeting.story() == ["A took", "A left", "D took", "D left"]
  expect meeting.pulled[85].speakers == [d]
}

test "there's a notice when a speaker leaves or is muted" {
  var meeting = Meeting([(a, talk(250))], narrowband).until(25)
  if each(true, false) { meeting.leave(a) } else { meeting.mixer.mute(a) }
  expect meeting.idle_until(300ms).notices()[1..] == [(25, "A left")]
}

test "a speaker who is muted, and earns the floor back within a frame, fades in with no notice" {
  var meeting = Meeting([(a, talks(0, 120))], Options { ..one_seat, frame_ms: 120 }).until(4)
  meeting.mixer.mute(a)
  meeting.mixer.unmute(a)
  meeting = meeting.until(10)
  expect meeting.notices() == [(0, "A took")]
  expect meeting.heard(4, 10) == meeting.faded_in(meeting.said(a, 4, 10))
}

fn Mixer.backlog_ms(self, id: ParticipantId) -> Int {
  @streams[id].inbox.waiting().size / samples_in(1)
}

// A's first 400 ms come at once, and the rest a frame at a time.
fn after_burst(take input: List<i16>, options: Options = narrowband) -> Meeting {
  var meeting = Meeting([(a, input)], options)
  expect meeting.push(a, frames: 40) == 0
  meeting
}

test "a stream that a burst left behind catches up while it's unheard" {
  expect after_burst(silence(1400)).until(100).mixer.backlog_ms(a) == 40
}

test "the frames that a stream skips are still listened to for speech" {
  keys = typing(1400)
  expect after_burst(keys).until(100).mixer.streams[a].detector
    == Detector(narrowband_rate).after_hearing(keys[..samples_in(1360)])
}

test "the quiet frames that a speaker skips are listened to once" {
  voice = talk(700) + hum(500, level: 100.0) + talk(300)
  mixer = after_burst(voice, Options { ..narrowband, lead_in_ms: 200 }).until(110).mixer
  expect mixer.backlog_ms(a) == 40
  expect mixer.streams[a].detector
    == Detector(narrowband_rate).after_hearing(voice[..samples_in(1460)])
}

test "a speaker who is behind loses nothing" {
  meeting = after_burst(talk(1400)).until(100)
  expect meeting.heard(10, 100) == meeting.said(a, 10, 100)
}

test "packets as large as the buffer don't make a stream catch up" {
  var meeting = Meeting([(a, [])], narrowband)
  for packet in 1..=3 {
    expect meeting.push(a, frames: 50) == 0
    meeting = meeting.idle_until(500ms * packet - 10ms)
    expect meeting.mixer.backlog_ms(a) == 10
    meeting = meeting.idle_until(500ms * packet)
    expect meeting.mixer.backlog_ms(a) == 0
  }
}
