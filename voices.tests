// Tests which sounds get and keep the floor in a whole meeting.

import ./options { Options }
import ./signals { silence, talk, vowels }
import ./standup { Standup, a, d, one_place }

test "a deep voice keeps the floor against a fainter one" {
  rate = each(8000, 48_000)
  deep = vowels(30_000, 70.0, (730.0, 1090.0), rate)
  faint = silence(3000, rate) + talk(27_000, 1136.0, 170.0, rate)
  options = Options { ..one_place, sample_rate: u32(rate) }
  call = Standup([(a, deep), (d, faint)], options, each([a].list(), []))
  expect call.until(3000).story() == ["A took"]
}
