// Tests what a speaker's missed frames do to their place.

import ./options { Options }
import ./signals { silence }
import ./standup { Standup, a, d, frames, one_place, rate, talks }

test "a late packet doesn't end a turn, and is played late at full volume" {
  options = Options { ..one_place, lead_in_ms: each(0, 200) }
  call = Standup(
    [(a, talks(0, 400)), (d, talks(100, 400, pitch: 170.0))],
    options,
    each([a, d].list(), []),
  )
    .until(312)
    .delaying(a, 317)
    .until(400)
  expect call.story() == ["A took"]
  if options.lead_in_ms == 0 {
    expect frames(call.heard, 312, 400) == silence(50, rate) + frames(call.inputs[a], 312, 395)
  }
}

test "a mute or a leave during a stall cuts a speaker off at once" {
  var call =
    Standup([(a, talks(0, 320)), (d, talks(100, 320, pitch: 170.0))]).until(312).losing(a, 314)
  if each(true, false) { call.mixer.mute(a) } else { call.leave(a) }
  expect call.until(320).notices[1..] == [(314, "A left"), (314, "D took")]
}

test "losing one packet in fifty doesn't end a turn" {
  options = Options { ..one_place, lead_in_ms: each(0, 200) }
  var call = Standup([(a, talks(0, 6000)), (d, talks(100, 6000, pitch: 170.0))], options)
  call.senders = [a, d]
  for start in 312..6000 by 100 { call = call.until(start).losing(a, start + 2) }
  expect call.until(6000).story() == ["A took"]
}
