// Tests what somebody's missed frames do to the meeting, and to their seat.

import ./meetings { FrameMs, Meeting, a, b, c, d, default_rate, narrowband, one_seat, talks }
import ./options { Options }
import ./signals { breath, hum, samples_in, silence, talk, typing, uneven_typing, widened }

test "a stall holds the meeting up for the allowance, and only once" {
  var meeting = Meeting([(a, []), (b, [])], narrowband).until(1)
  _ = meeting.push(a, frames: 20)
  expect meeting.mixer.ready_at() == 60ms and meeting.mixer.pull(59_999us) is none

  meeting = meeting.idle_until(60ms)
  expect meeting.heard(start: 1, listener: each(a, b)) == silence(50)
  expect meeting.mixer.ready_at() == 70ms
}

test "a speaker is heard again straight after a stall" {
  var meeting = Meeting([(a, talk(600))], narrowband).until(30).idle_until(400ms)
  expect meeting.heard(start: 30) == silence(100)
  meeting = meeting.until(70)
  expect meeting.heard(40, 70) == meeting.said(a, 30, 60)
}

test "there's no notice of a stall until it has lasted a second" {
  meeting = Meeting([(a, talk(120))], narrowband).until(12).idle_until(3s)
  expect meeting.notices()[1..] == [(114, "A left")]
}

test "a speaker who finished before a stall doesn't get the floor back by typing" {
  input = talk(500) + silence(50) + typing(1520)
  meeting = Meeting([(a, input)], narrowband).until(55).idle_until(1s).until(252)
  expect meeting.story(start: 100) == ["A left"] and meeting.heard(152, 252) == silence(1000)
}

test "a speaker whose line dropped in mid-word doesn't get the floor back by typing" {
  meeting = Meeting([(a, talk(620) + typing(1500))], narrowband).until(62).idle_until(10s)
  expect meeting.until(1150).story(start: 1000) == []
}

// A sends the whole frames of `before`, stalls until two seconds in, and then sends `after`.
fn story_after_stall(frame_ms: FrameMs, before: [i16], after: [i16]) -> List<Text> {
  frame_size = samples_in(frame_ms)
  supplied = before.size / frame_size
  input = before[..supplied * frame_size] + after
  meeting = Meeting([(a, input)], Options { ..narrowband, frame_ms }).until(supplied).idle_until(2s)
  start = meeting.pulled.size
  meeting.until(start + after.size / frame_size).story(start)
}

test "after a stall that outlasts a turn, earlier speech earns nothing" (
  frame_ms: FrameMs,
  cut: u8,
  seed: u8,
) {
  ms = each(0, 500) + Int(cut)
  noise = each(silence(360), typing(360), uneven_typing(360, seed), breath(360))
  expect story_after_stall(frame_ms, talk(ms), noise)
    == story_after_stall(frame_ms, silence(ms), noise)
  expect story_after_stall(frame_ms, talk(ms), talk(360)) == ["A took"]
}

test "a late packet doesn't end a turn, and is played late at full volume" {
  options = Options { ..one_seat, lead_in_ms: each(0, 200) }
  inputs = [(a, talks(0, 400)), (d, talks(100, 400, pitch: 170.0))].list()
  chairs = each([a, d].list(), [])
  meeting = Meeting(inputs, options, chairs).until(312).delaying(a, 317).until(400)
  expect meeting.story() == ["A took"]
  if options.lead_in_ms == 0 {
    expect meeting.heard(312, 400) == silence(50, default_rate) + meeting.said(a, 312, 395)
  }
}

test "a fade goes on while its speaker has nothing to play" {
  options = Options { ..one_seat, fade_ms: 100, allowance_ms: 0 }
  meeting = Meeting([(a, talks(0, 200))], options).until(6).losing(a, 16).until(200)
  expect meeting.notices() == [(4, "A took")]
  expect meeting.heard(6, 200) == silence(100, default_rate) + meeting.said(a, 16, 200)
}

test "a mute or a leave during a stall cuts a speaker off at once" {
  var meeting =
    Meeting([(a, talks(0, 320)), (d, talks(100, 320, pitch: 170.0))]).until(312).losing(a, 314)
  if each(true, false) { meeting.mixer.mute(a) } else { meeting.leave(a) }
  expect meeting.until(320).notices()[1..] == [(314, "A left"), (314, "D took")]
}

test "losing one packet in fifty doesn't end a turn" {
  options = Options { ..one_seat, lead_in_ms: each(0, 200) }
  var meeting = Meeting([(a, talks(0, 6000)), (d, talks(100, 6000, pitch: 170.0))], options)
  for start in 312..6000 by 100 { meeting = meeting.until(start).losing(a, start + 2) }
  expect meeting.until(6000).story() == ["A took"]
}

test "a chair who comes back from a stall with silence or noise doesn't interrupt" {
  noise = widened(each(silence(1500), typing(1500), hum(1500)), default_rate)
  input = talks(0, 392, pitch: 170.0) + noise
  options = Options { ..one_seat, lead_in_ms: each(0, 200) }
  meeting =
    Meeting([(c, input), (a, talks(100, 540))], options).until(312).losing(c, 392).until(540)
  expect meeting.notices()[1..] == [(344, "C left"), (344, "A took")]
}

test "with a seat to spare, somebody who stalls and says no more leaves it once" {
  inputs = [(c, talks(0, 312, pitch: 170.0)), (a, talks(100, 540))].list()
  options = Options { max_speakers: 2, lead_in_ms: each(0, 200) }
  meeting = Meeting(inputs, options).until(312).losing(c, each(392, 540)).until(540)
  expect meeting.notices()[2..] == [(414, "C left")]
}

test "a chair who stalls just before breaking in has to speak again to do so" {
  (end, story) = each((275, "A took"), (300, "A took, A left, C took"))
  meeting = Meeting([(a, talks(0, 300)), (c, talks(200, end, pitch: 170.0))])
  expect meeting.until(255).losing(c, 275).until(300).story().join(", ") == story
}

test "a speaker keeps the floor on a line that keeps losing or delaying frames" {
  is_lost = each(true, false)
  (supplied, missed) = if is_lost {
    each((2, 1), (4, 1), (9, 1), (4, 2), (8, 2), (12, 6), (30, 2))
  } else {
    each((1, 1), (2, 1), (3, 1), (9, 1), (2, 2), (4, 2), (8, 2), (12, 6), (30, 2))
  }

  options = Options { ..one_seat, lead_in_ms: each(0, 200) }
  var meeting = Meeting([(a, talks(0, 640)), (d, talks(100, 640, pitch: 170.0))], options)
  for start in 200..600 by supplied + missed {
    end = start + missed
    meeting = meeting.until(start)
    meeting = if is_lost { meeting.losing(a, end) } else { meeting.stalling(a, end) }
  }

  expect meeting.story() == ["A took"]
}
