// Tests what a speaker's missed frames do to their place.

import ./options { Options }
import ./signals { silence, talk }
import ./standup { Standup, a, d, frames, one_place, rate, talks }

test "a late packet doesn't end a turn, and is played late at full volume" {
  options = Options { ..one_place, lead_in_ms: each(0, 200) }
  call = Standup(
    [(a, talks(0, 400)), (d, talks(100, 400, pitch: 170.0))],
    options,
    each([a, d].list(), []),
  )
    .until(312)
    .delaying(a, 317)
    .until(400)
  expect call.story() == ["A took"]
  if options.lead_in_ms == 0 {
    expect frames(call.heard, 312, 400) == silence(50, rate) + frames(call.inputs[a], 312, 395)
  }
}

test "a mute or a leave during a stall cuts a speaker off at once" {
  var call =
    Standup([(a, talks(0, 320)), (d, talks(100, 320, pitch: 170.0))]).until(312).losing(a, 314)
  if each(true, false) { call.mixer.mute(a) } else { call.leave(a) }
  expect call.until(320).notices[1..] == [(314, "A left"), (314, "D took")]
}

test "losing one packet in fifty doesn't end a turn" {
  options = Options { ..one_place, lead_in_ms: each(0, 200) }
  var call = Standup([(a, talks(0, 6000)), (d, talks(100, 6000, pitch: 170.0))], options)
  call.senders = [a, d]
  for start in 312..6000 by 100 { call = call.until(start).losing(a, start + 2) }
  expect call.until(6000).story() == ["A took"]
}

type FrameMs = u32 where 1 <= it <= 120
type Pitch = Int where 90 <= it <= 300

// When A first leaves the floor, or else when the meeting ends.
fn ms_until_left(call: Standup) -> Int {
  left = call.notices.first_where(notice => notice.1 == "A left") else return call.heard.size / 8
  left.0 * call.frame_size / 8
}

test "missing frames costs a place no sooner than a pause would" (
  drawn_ms: FrameMs,
  pitch: Pitch,
  cut: u8,
  length: u8,
  is_chair: Bool,
  has_lead_in: Bool,
) {
  frame_ms = each(10, drawn_ms)
  lead_in_ms: u32 = if has_lead_in { 200 } else { 0 }
  options = Options { ..one_place, sample_rate: 8000, frame_ms, lead_in_ms }
  (shortest, has_rival) = each((1, true), (150, true), (850, false))
  start = (600 + Int(cut)) / frame_ms
  end = start + (shortest + Int(length)).ceil_div(frame_ms)

  var voice = talk(2400, pitch: F64(pitch))
  for i in 8 * start * frame_ms..8 * end * frame_ms { voice[i] = 0 }

  rival = silence(200) + talk(if has_rival { 2200 } else { 0 }, 2000.0)
  call = Standup([(a, voice), (d, rival)], options, if is_chair { [a, d].list() } else { [] })
    .until(start)
  expect ms_until_left(call.losing(a, end).until(2400 / frame_ms))
    >= ms_until_left(call.until(2400 / frame_ms)) - 20
}
