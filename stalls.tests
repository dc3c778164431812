// Tests what a speaker's missed frames do to their seat.

import ./meetings { Meeting, a, c, d, default_rate, one_seat, talks }
import ./options { Options }
import ./signals { hum, silence, typing, widened }

test "a late packet doesn't end a turn, and is played late at full volume" {
  options = Options { ..one_seat, lead_in_ms: each(0, 200) }
  inputs = [(a, talks(0, 400)), (d, talks(100, 400, pitch: 170.0))].list()
  chairs = each([a, d].list(), [])
  meeting = Meeting(inputs, options, chairs).until(312).delaying(a, 317).until(400)
  expect meeting.story() == ["A took"]
  if options.lead_in_ms == 0 {
    expect meeting.heard(312, 400) == silence(50, default_rate) + meeting.said(a, 312, 395)
  }
}

test "a mute or a leave during a stall cuts a speaker off at once" {
  var meeting =
    Meeting([(a, talks(0, 320)), (d, talks(100, 320, pitch: 170.0))]).until(312).losing(a, 314)
  if each(true, false) { meeting.mixer.mute(a) } else { meeting.leave(a) }
  expect meeting.until(320).notices()[1..] == [(314, "A left"), (314, "D took")]
}

test "losing one packet in fifty doesn't end a turn" {
  options = Options { ..one_seat, lead_in_ms: each(0, 200) }
  var meeting = Meeting([(a, talks(0, 6000)), (d, talks(100, 6000, pitch: 170.0))], options)
  for start in 312..6000 by 100 { meeting = meeting.until(start).losing(a, start + 2) }
  expect meeting.until(6000).story() == ["A took"]
}

test "a chair who comes back from a stall with silence or noise doesn't interrupt" {
  noise = widened(each(silence(1500), typing(1500), hum(1500)), default_rate)
  input = talks(0, 392, pitch: 170.0) + noise
  options = Options { ..one_seat, lead_in_ms: each(0, 200) }
  meeting =
    Meeting([(c, input), (a, talks(100, 540))], options).until(312).losing(c, 392).until(540)
  expect meeting.notices()[1..] == [(344, "C left"), (344, "A took")]
}

test "with a seat to spare, somebody who stalls and says no more leaves it once" {
  inputs = [(c, talks(0, 312, pitch: 170.0)), (a, talks(100, 540))].list()
  options = Options { max_speakers: 2, lead_in_ms: each(0, 200) }
  meeting = Meeting(inputs, options).until(312).losing(c, each(392, 540)).until(540)
  expect meeting.notices()[2..] == [(414, "C left")]
}

test "a chair who stalls just before breaking in has to speak again to do so" {
  (end, story) = each((275, "A took"), (300, "A took, A left, C took"))
  meeting = Meeting([(a, talks(0, 300)), (c, talks(200, end, pitch: 170.0))])
  expect meeting.until(255).losing(c, 275).until(300).story().join(", ") == story
}

test "a speaker keeps the floor on a line that keeps losing or delaying frames" {
  is_lost = each(true, false)
  (supplied, missed) = if is_lost {
    each((2, 1), (4, 1), (9, 1), (4, 2), (8, 2), (12, 6), (30, 2))
  } else {
    each((1, 1), (2, 1), (3, 1), (9, 1), (2, 2), (4, 2), (8, 2), (12, 6), (30, 2))
  }

  options = Options { ..one_seat, lead_in_ms: each(0, 200) }
  var meeting = Meeting([(a, talks(0, 640)), (d, talks(100, 640, pitch: 170.0))], options)
  for start in 200..600 by supplied + missed {
    end = start + missed
    meeting = meeting.until(start)
    meeting = if is_lost { meeting.losing(a, end) } else { meeting.stalling(a, end) }
  }

  expect meeting.story() == ["A took"]
}
