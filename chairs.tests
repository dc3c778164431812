// Tests how a chair gets and keeps the floor. C is the chair, and B listens.

import ./meetings { Meeting, a, c, d, default_rate, e, one_seat, talks }
import ./options { Options }
import ./signals { hum, hum_level, silence, talk, together, typing, uneven_typing, widened }

// The frame in which a voice takes a free seat.
fn unopposed(take voice: List<i16>) -> Int {
  Meeting([(c, voice)], chairs: []).until(300).notices()[0].0
}

test "a chair breaks in after half a second, with the usual fades and lead-in" {
  late = each(0, 20)
  (first, second) = (talks(0), talks(200, pitch: 170.0))
  t = unopposed(second)
  options = Options { ..one_seat, lead_in_ms: u32(10 * late) }
  meeting = Meeting([(a, first), (c, second)], options).until(800)
  expect meeting.notices()[1..] == [(t + 52, "A left"), (t + 52, "C took")]

  u = t - late
  expect meeting.heard(t + 54, 800) == meeting.said(c, u + 54, 800 - late)
  expect meeting.heard(t + 52, t + 54) == meeting.faded_in(meeting.said(c, u + 52, u + 54))

  alone = Meeting([(a, first)], options).until(t + 52)
  expect meeting.heard(0, t + 50) == alone.heard(0, t + 50)
  expect meeting.heard(t + 50, t + 52) == meeting.faded_out(alone.heard(t + 50, t + 52))
}

test "with no fade, one frame of silence comes between a speaker and a chair" {
  inputs = [(a, talks(0, 400)), (c, talks(200, 400, pitch: 170.0))].list()
  meeting = Meeting(inputs, Options { ..one_seat, fade_ms: 0 }).until(400)
  expect meeting.notices() == [(4, "A took"), (255, "A left"), (255, "C took")]
  expect meeting.heard(4, 400)
    == meeting.said(a, 4, 254) + silence(10, default_rate) + meeting.said(c, 255, 400)
}

test "of two chairs who begin together, the louder gets the seat, or else the first to join" {
  (dbfs, taking) = each((-20.0, "C took"), (-40.0, "D took"))
  (first, second) = (talks(200, dbfs: dbfs, pitch: 170.0), talks(200, pitch: 170.0))
  meeting = Meeting([(a, talks(0)), (c, first), (d, second)], chairs: [c, d]).until(800)
  expect meeting.notices() == [(4, "A took"), (256, "A left"), (256, taking)]
}

// The half second has to end in a syllable, so it's a frame or two longer for some voices.
test "a chair breaks in just when a much stronger voice would" {
  voice = talks(200, 300, pitch: each(110.0, 140.0, 200.0, 230.0))
  meeting = Meeting([(a, talks(0, 300)), (c, voice)]).until(300)
  plain = Meeting([(a, talks(0, 300, -52.0)), (c, voice)], chairs: []).until(300)
  expect meeting.notices().size == 3 and meeting.notices()[1..] == plain.notices()[1..]
}

test "speech from before somebody became a chair counts" {
  var meeting = Meeting([(a, talks(0)), (c, talks(200, pitch: 200.0))], chairs: []).until(400)
  meeting.mixer.set_chair(c, true)
  meeting = meeting.until(500)
  expect meeting.notices()[1..] == [(402, "A left"), (402, "C took")]
  expect meeting.heard(400, 402) == meeting.faded_out(meeting.said(a, 400, 402))
}

test "the weakest speaker gives way to a fainter chair, and the others don't dip" {
  others = [(a, talks(0)), (d, talks(0, pitch: 200.0)), (e, talks(0, dbfs: -44.0))].list()
  voice = talks(200, dbfs: -50.0)
  t = unopposed(voice)
  meeting = Meeting(others + [(c, voice)], Options {}).until(800)
  expect meeting.notices()[3..] == [(t + 52, "E left"), (t + 52, "C took")]

  strong = together(meeting.said(a, 20, 800), meeting.said(d, 20, 800))
  handover = Meeting([others[2], (c, voice)]).until(800).heard(20, 800)
  expect meeting.heard(20, 800) == together(strong, handover)

  without_c = Meeting(others, Options {}).until(800)
  expect without_c.heard(20, 800) == together(strong, meeting.said(e, 20, 800))
}

test "a faint chair keeps the floor until they stop being one" {
  var meeting = Meeting([(c, talks(0, dbfs: -50.0)), (a, talks(200))]).until(400)
  meeting.mixer.set_chair(c, false)
  meeting = meeting.until(500)
  expect meeting.notices()[1..] == [(402, "C left"), (402, "A took")]
  expect meeting.heard(20, 400) == meeting.said(c, 20, 400)
  expect meeting.heard(400, 402) == meeting.faded_out(meeting.said(c, 400, 402))
}

test "a chair who stops talking gives way as anybody does" {
  inputs = [(c, talks(0, 400)), (a, talks(200, pitch: 200.0))].list()
  (meeting, plain) = (Meeting(inputs).until(600), Meeting(inputs, chairs: []).until(600))
  expect meeting.heard() == plain.heard() and meeting.notices() == plain.notices()
  expect meeting.notices()[2].1 == "A took" and 428 <= meeting.notices()[2].0 <= 434
}

test "a chair who goes on after a pause needs another half second" {
  (first, again) = (talks(200, 300, pitch: 170.0), talks(60, 200, pitch: 170.0))
  meeting = Meeting([(a, talks(0, 500)), (c, first + again)]).until(500)
  fresh = Meeting([(a, talks(0, 500)), (c, silence(3000, default_rate) + again)]).until(500)
  expect meeting.notices()[5..] == [(416, "A left"), (416, "C took")]
  expect meeting.notices()[5..] == fresh.notices()[1..]
}

test "a hum that follows a chair's pause doesn't break in" {
  noise = widened(hum(2000, hum_level(dbfs: -30.0), each(100.0, 120.0)), default_rate)
  input = talks(200, 300, pitch: 170.0) + silence(600, default_rate) + noise
  meeting = Meeting([(a, talks(0, 560)), (c, input)]).until(560)
  expect meeting.notices()[3..] == [(331, "C left"), (331, "A took")]
}

test "a chair's two words with a pause between them don't break in" {
  (word, gap) = each((15, 70), (20, 60))
  input = talks(200, 200 + word, pitch: 170.0) + talks(gap, gap + word, pitch: 170.0)
  meeting = Meeting([(a, talks(0, 450)), (c, input)]).until(450)
  expect meeting.story() == ["A took"]
    and meeting.heard() == Meeting([(a, talks(0, 450))]).until(450).heard()
}

test "a gap that's shorter than a pause counts toward a chair's half second" {
  words = talks(200, 225, pitch: 170.0) + talks(25, 50, pitch: 170.0)
  meeting = Meeting([(a, talks(0, 450)), (c, words)]).until(450)
  expect meeting.notices()[1..]
    == [(256, "A left"), (256, "C took"), (307, "C left"), (307, "A took")]
}

test "a chair who talks for just half a second doesn't break in" {
  meeting = Meeting([(a, talks(0, 450)), (c, talks(200, 250, pitch: 170.0))]).until(450)
  expect meeting.story() == ["A took"]
}

test "a chair's typing, hum or single word doesn't break in" {
  noise = match each(0..4) {
    0 => widened(typing(3000), default_rate)
    1 => widened(uneven_typing(3000, 1), default_rate)
    2 => widened(hum(3000), default_rate)
    else => talks(0, 15)
  }

  meeting = Meeting([(a, talks(0)), (c, silence(2000, default_rate) + noise)]).until(500)
  expect meeting.heard() == Meeting([(a, talks(0))]).until(500).heard()
    and meeting.notices().size == 1
}

test "being a chair lasts through a mute, and can begin during one" {
  inputs = [(a, talks(0)), (c, talks(200, pitch: 200.0))].list()
  is_named_late = each(false, true)
  var meeting = Meeting(inputs, chairs: if is_named_late { [] } else { [c] }).until(50)
  meeting.mixer.mute(c)
  if is_named_late { meeting.mixer.set_chair(c, true) }
  meeting = meeting.until(100)
  meeting.mixer.unmute(c)
  meeting = meeting.until(400)

  unmuted = Meeting(inputs).until(400)
  expect meeting.heard() == unmuted.heard() and meeting.notices() == unmuted.notices()
}

test "being a chair ends with a leave" {
  var meeting = Meeting([(a, talks(0)), (c, talks(200))]).until(50)
  meeting.leave(c)
  meeting = meeting.until(100)
  meeting.join(c)
  expect meeting.until(800).story() == ["A took"]
}

test "an id that was refused isn't a chair when it joins" {
  var meeting = Meeting([(a, talks(0)), (c, talks(200))], chairs: [])
  meeting.leave(c)
  expect meeting.mixer.set_chair(c, false) fails :not_joined
  expect meeting.mixer.set_chair(c, true) fails :not_joined
  meeting.join(c)
  expect meeting.until(400).story() == ["A took"]
}

test "saying it twice changes nothing" {
  inputs = [(a, talks(0)), (c, talks(200))].list()
  var meeting = Meeting(inputs, chairs: [c, c])
  expect meeting.mixer == Meeting(inputs).mixer
  for _ in 0..each(1, 2) { meeting.mixer.set_chair(c, false) }
  expect meeting.mixer == Meeting(inputs, chairs: []).mixer
  expect meeting.until(400).story() == ["A took"]
}

test "a co-host waits until the chair pauses, and then comes before a louder voice" {
  inputs = [(c, talks(0, 400, -50.0)), (a, talks(100)), (d, talks(200, dbfs: -44.0))].list()
  meeting = Meeting(inputs, chairs: [c, d]).until(600)
  expect meeting.story() == ["C took", "C left", "D took"]
  expect 420 <= meeting.notices()[2].0 <= 434
}

test "a chair who is muted or stalls loses the floor as anybody does" {
  (is_muted, late) = (each(true, false), each(0, 20))
  options = Options { ..one_seat, lead_in_ms: u32(10 * late), quiet_level: 0 }
  voice = together(talks(50), widened(hum(8000, level: 500.0), default_rate))
  var meeting = Meeting([(c, voice), (a, talks(100))], options, each([c].list(), [])).until(200)
  if is_muted { meeting.mixer.mute(c) } else { meeting = meeting.losing(c, 300) }

  end = if is_muted { 200 } else { 231 }
  expect meeting.until(300).notices()[1..] == [(end, "C left"), (end, "A took")]
}
