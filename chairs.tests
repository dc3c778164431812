// Tests how a chair gets and keeps the floor. C is the chair, and B listens.

import ./options { Options }
import ./signals { hum, hum_level, silence, talk, together, typing, uneven_typing, widened }
import ./standup { Standup, a, c, d, e, frames, one_place, rate, talks, unopposed }

// Whether `heard` is `sound`, with a gain that moves evenly from one level to another.
fn is_faded(heard: [i16], sound: [i16], from: Int, to: Int) -> Bool {
  for i, sample in sound {
    wanted = sample * (from * sound.size + (to - from) * (i + 1)) / sound.size
    if (heard[i] - wanted).abs() > 1 { return false }
  }

  true
}

test "a chair breaks in after half a second, with the usual fades and lead-in" {
  late = each(0, 20)
  (first, second) = (talks(0), talks(200, pitch: 170.0))
  t = unopposed(second)
  options = Options { ..one_place, lead_in_ms: u32(10 * late) }
  call = Standup([(a, first), (c, second)], options).until(800)
  expect call.notices[1..] == [(t + 52, "A left"), (t + 52, "C took")]

  u = t - late
  expect frames(call.heard, t + 54, 800) == frames(second, u + 54, 800 - late)
  expect is_faded(frames(call.heard, t + 52, t + 54), frames(second, u + 52, u + 54), 0, 1)

  alone = Standup([(a, first)], options).until(t + 52).heard
  expect frames(call.heard, 0, t + 50) == frames(alone, 0, t + 50)
  expect is_faded(frames(call.heard, t + 50, t + 52), frames(alone, t + 50, t + 52), 1, 0)
}

// The half second has to end in a syllable, so it's a frame or two longer for some voices.
test "a chair breaks in just when a much stronger voice would" {
  voice = talks(200, 300, pitch: each(110.0, 140.0, 200.0, 230.0))
  call = Standup([(a, talks(0, 300)), (c, voice)]).until(300)
  plain = Standup([(a, talks(0, 300, -52.0)), (c, voice)], chairs: []).until(300)
  expect call.notices.size == 3 and call.notices[1..] == plain.notices[1..]
}

test "speech from before somebody became a chair counts" {
  var call = Standup([(a, talks(0)), (c, talks(200, pitch: 200.0))], chairs: []).until(400)
  call.mixer.set_chair(c, true)
  call = call.until(500)
  expect call.notices[1..] == [(402, "A left"), (402, "C took")]
  expect is_faded(frames(call.heard, 400, 402), frames(call.inputs[a], 400, 402), 1, 0)
}

test "the weakest speaker gives way to a fainter chair, and the others don't dip" {
  others = [(a, talks(0)), (d, talks(0, pitch: 200.0)), (e, talks(0, dbfs: -44.0))].list()
  voice = talks(200, dbfs: -50.0)
  t = unopposed(voice)
  call = Standup(others + [(c, voice)], Options {}).until(800)
  expect call.notices[3..] == [(t + 52, "E left"), (t + 52, "C took")]

  strong = together(call.inputs[a], call.inputs[d])
  handover = Standup([others[2], (c, voice)]).until(800).heard
  expect frames(call.heard, 20, 800) == frames(together(strong, handover), 20, 800)

  without_c = Standup(others, Options {}).until(800)
  expect frames(without_c.heard, 20, 800) == frames(together(strong, call.inputs[e]), 20, 800)
}

test "a faint chair keeps the floor until they stop being one" {
  var call = Standup([(c, talks(0, dbfs: -50.0)), (a, talks(200))]).until(400)
  call.mixer.set_chair(c, false)
  call = call.until(500)
  expect call.notices[1..] == [(402, "C left"), (402, "A took")]
  expect frames(call.heard, 20, 400) == frames(call.inputs[c], 20, 400)
  expect is_faded(frames(call.heard, 400, 402), frames(call.inputs[c], 400, 402), 1, 0)
}

test "a chair who stops talking gives way as anybody does" {
  inputs = [(c, talks(0, 400)), (a, talks(200, pitch: 200.0))].list()
  (call, plain) = (Standup(inputs).until(600), Standup(inputs, chairs: []).until(600))
  expect call.heard == plain.heard and call.notices == plain.notices
  expect call.notices[2].1 == "A took" and 428 <= call.notices[2].0 <= 434
}

test "a chair who goes on after a pause needs another half second" {
  (first, again) = (talks(200, 300, pitch: 170.0), talks(60, 200, pitch: 170.0))
  call = Standup([(a, talks(0, 500)), (c, first + again)]).until(500)
  fresh = Standup([(a, talks(0, 500)), (c, silence(3000, rate) + again)]).until(500)
  expect call.notices[5..] == [(416, "A left"), (416, "C took")]
  expect call.notices[5..] == fresh.notices[1..]
}

test "a hum that follows a chair's pause doesn't break in" {
  noise = widened(hum(2000, hum_level(dbfs: -30.0), each(100.0, 120.0)), rate)
  input = talks(200, 300, pitch: 170.0) + silence(600, rate) + noise
  call = Standup([(a, talks(0, 560)), (c, input)]).until(560)
  expect call.notices[3..] == [(331, "C left"), (331, "A took")]
}

test "a chair's two words with a pause between them don't break in" {
  (word, gap) = each((15, 70), (20, 60))
  input = talks(200, 200 + word, pitch: 170.0) + talks(gap, gap + word, pitch: 170.0)
  call = Standup([(a, talks(0, 450)), (c, input)]).until(450)
  expect call.story() == ["A took"] and call.heard == Standup([(a, talks(0, 450))]).until(450).heard
}

test "a chair's typing, hum or single word doesn't break in" {
  noise = match each(0..4) {
    0 => widened(typing(3000), rate)
    1 => widened(uneven_typing(3000, 1), rate)
    2 => widened(hum(3000), rate)
    else => talks(0, 15)
  }

  call = Standup([(a, talks(0)), (c, silence(2000, rate) + noise)]).until(500)
  expect call.heard == Standup([(a, talks(0))]).until(500).heard and call.notices.size == 1
}

test "being a chair lasts through a mute, and can begin during one" {
  inputs = [(a, talks(0)), (c, talks(200, pitch: 200.0))].list()
  is_named_late = each(false, true)
  var call = Standup(inputs, chairs: if is_named_late { [] } else { [c] }).until(50)
  call.mixer.mute(c)
  if is_named_late { call.mixer.set_chair(c, true) }
  call = call.until(100)
  call.mixer.unmute(c)
  call = call.until(400)

  unmuted = Standup(inputs).until(400)
  expect call.heard == unmuted.heard and call.notices == unmuted.notices
}

test "being a chair ends with a leave" {
  var call = Standup([(a, talks(0)), (c, talks(200))]).until(50)
  call.leave(c)
  call = call.until(100)
  call.join(c)
  expect call.until(800).notices.map(notice => notice.1) == ["A took"]
}

test "an id that was refused isn't a chair when it joins" {
  var call = Standup([(a, talks(0)), (c, talks(200))], chairs: [])
  call.leave(c)
  expect call.mixer.set_chair(c, false) fails :not_joined
  expect call.mixer.set_chair(c, true) fails :not_joined
  call.join(c)
  expect call.until(400).notices.map(notice => notice.1) == ["A took"]
}

test "saying it twice changes nothing" {
  var call = Standup([(a, talks(0)), (c, talks(200))], chairs: [c, c])
  expect call.mixer == Standup([]).mixer
  for _ in 0..each(1, 2) { call.mixer.set_chair(c, false) }
  expect call.mixer == Standup([], chairs: []).mixer
  expect call.until(400).notices.map(notice => notice.1) == ["A took"]
}

test "a co-host waits until the chair pauses, and then comes before a louder voice" {
  inputs = [(c, talks(0, 400, -50.0)), (a, talks(100)), (d, talks(200, dbfs: -44.0))].list()
  call = Standup(inputs, chairs: [c, d]).until(600)
  expect call.notices.map(notice => notice.1) == ["C took", "C left", "D took"]
  expect 420 <= call.notices[2].0 <= 434
}

test "a chair who is muted or stalls loses the floor as anybody does" {
  (is_muted, late) = (each(true, false), each(0, 20))
  options = Options { ..one_place, lead_in_ms: u32(10 * late), quiet_level: 0 }
  voice = together(talks(50), widened(hum(8000, level: 500.0), rate))
  var call = Standup([(c, voice), (a, talks(100))], options, each([c].list(), [])).until(200)
  if is_muted { call.mixer.mute(c) } else { call.senders.retain(id => id != c) }

  end = if is_muted { 200 } else { 231 }
  expect call.until(300).notices[1..] == [(end, "C left"), (end, "A took")]
}
