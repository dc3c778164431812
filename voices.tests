// Tests which sounds get and keep the floor in a whole meeting.

import math { pi }
import ./meetings { Meeting, a, c, d, default_rate, one_seat, talks }
import ./options { Options }
import ./signals { buzz, silence, talk, talk_level, tone, vowels }

test "a deep voice keeps the floor against a fainter one" {
  rate = each(8000, 48_000)
  deep = vowels(30_000, 70.0, (730.0, 1090.0), rate)
  faint = silence(3000, rate) + talk(27_000, talk_level(dbfs: -40.0), 170.0, rate)
  options = Options { ..one_seat, sample_rate: u32(rate) }
  meeting = Meeting([(a, deep), (d, faint)], options, each([a].list(), []))
  expect meeting.until(3000).story() == ["A took"]
}

test "a held note is heard for a while, and then loses the floor for good" {
  note = tone(4000, level: 6000.0, pitch: 440.0, rate: default_rate)
  meeting = Meeting([(a, talks(0, 100) + note)]).until(600)
  expect meeting.notices() == [(4, "A took"), (214, "A left")]
  expect meeting.heard(100, 212) == meeting.said(a, 100, 212)
}

test "a chair's steady buzz or whine doesn't keep a seat, or interrupt" {
  (kind, rate) = each((0, 48_000), (1, 48_000), (2, 44_100))
  second = match kind {
    0 => buzz(1000, level: 120.0, pitch: 91.0, harmonics: 87, phase: 0.0, rate: rate)
    1 => buzz(1000, level: 180.0, pitch: 87.0, harmonics: 44, phase: pi / 2.0, rate: rate)
    else => tone(1000, level: 6000.0, pitch: 4002.0, rate: rate)
  }

  noise = List.filled(30, second).flat_map(part => part)
  voice = talk(30_000, talk_level(dbfs: -20.0), rate: rate)
  options = Options { ..one_seat, sample_rate: u32(rate) }
  early = Meeting([(c, noise), (a, silence(3000, rate) + voice)], options).until(3000)
  expect early.notices().filter(notice => notice.0 > 200) == [(304, "A took")]
  expect early.heard(306, 3000) == early.said(a, 306, 3000)

  late = Meeting([(c, silence(2000, rate) + noise), (a, voice)], options).until(3000)
  expect late.story() == ["A took"]
}
