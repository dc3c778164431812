// Tests which of a speaker's frames a listener hears, and when. A speaks, and B listens.

import ./meetings { Meeting, a, d, narrowband }
import ./options { Options }
import ./signals { hiss, hum, samples_in, silence, talk, together }

const usual = Options { ..narrowband, lead_in_ms: 200 }
const frame_size = samples_in(10)

fn quiet(ms: Int) -> List<i16> { hiss(ms, level: 128) }

// None of this is quiet. The talk begins in frame 40, and ends in frame 340.
fn talk_over_hum() -> List<i16> {
  together(
    silence(400) + talk(3000) + silence(1600),
    together(hum(5000, level: 500.0), hiss(5000, level: 20)),
  )
}

test "a turn is heard from its lead-in to its fade-out, and the floor comes no later" {
  (lead_in_ms, buffer_ms, late) = each((200, 500, 20), (209, 500, 20), (300, 60, 30), (5, 500, 0))
  options = Options { ..usual, lead_in_ms: u32(lead_in_ms), buffer_ms: u32(buffer_ms) }
  meeting = Meeting([(a, talk_over_hum())], options).until(500)
  plain = Meeting([(a, talk_over_hum())], Options { ..options, lead_in_ms: 0 }).until(500)
  expect meeting.notices() == plain.notices()

  ([start], [end]) = (meeting.when("A took"), meeting.when("A left")) else panic("A has one turn")
  expect meeting.heard(0, end - 2)
    == silence(10 * start) + meeting.faded_in(meeting.said(a, start - late, end - 2 - late))

  expect meeting.heard(end - 2, end)
    == meeting.faded_out(meeting.said(a, end - 2 - late, end - late))
  expect meeting.heard(start: end) == silence(10 * (500 - end))
  expect meeting.heard(listener: a) == silence(5000)
}

test "a one-word answer is heard whole, hiss and all" {
  six = hiss(70, level: 600) + talk(170)
  meeting = Meeting([(a, silence(1000) + six + silence(760))], usual).until(200)
  expect meeting.heard().filter(sample => sample != 0) == six.filter(sample => sample != 0)
}

test "a lead-in doesn't move another speaker's samples" {
  (voice, other) = (talk_over_hum(), talk(2000, pitch: 200.0))
  both = Meeting([(a, voice), (d, other)], usual).until(200)
  without_a = Meeting([(a, silence(2000)), (d, other)], usual).until(200)
  without_d = Meeting([(a, voice)], usual).until(200)
  expect both.heard(listener: a) == without_a.heard() and both.heard(listener: a) != silence(2000)
  expect both.heard() == together(without_a.heard(), without_d.heard())
}

test "a lead-in doesn't reach back across a mute, which throws away what's unheard" {
  var meeting = Meeting([(a, hum(1010, level: 500.0) + talk(1990))], usual)
  for end in [100, 150] {
    meeting = meeting.until(end)
    meeting.mixer.mute(a)
    meeting.mixer.unmute(a)
  }

  meeting = meeting.until(300)
  [first, second] = meeting.when("A took") else panic("A has two turns")
  expect first < 120 and second < 170 and meeting.when("A left") == [150]
  expect meeting.heard()
    == silence(10 * first)
      + meeting.faded_in(meeting.said(a, 100, 250 - first))
      + silence(10 * (second - 150))
      + meeting.faded_in(meeting.said(a, 150, 450 - second))
}

test "a lead-in doesn't reach back across a missed frame" {
  meeting = Meeting([(a, talk_over_hum())], usual).until(40).delaying(a, 41).until(80)
  start = meeting.when("A took")[0]
  expect meeting.heard(start, start + 20) == meeting.faded_in(meeting.said(a, 40, 60))
}

test "a lead-in doesn't reach back across an overflow" {
  var meeting = Meeting([(a, talk_over_hum())], Options { ..usual, buffer_ms: 60 }).until(38)
  expect meeting.push(a, frames: 7) == frame_size
  meeting = meeting.stalling(a, 39).until(80)
  start = meeting.when("A took")[0]
  expect meeting.heard(start, start + 20) == meeting.faded_in(meeting.said(a, 39, 59))
}

test "an overflow during a turn drops none of the lead-in" {
  var meeting = Meeting([(a, talk_over_hum())], Options { ..usual, buffer_ms: 60 }).until(100)
  expect meeting.push(a, frames: 7) == frame_size
  meeting = meeting.stalling(a, 101).until(130)
  expect meeting.heard(100, 130) == meeting.said(a, 80, 100) + meeting.said(a, 101, 111)
}

test "a lead-in has the frames that were passed over to catch up before the turn" {
  var meeting = Meeting([(a, hum(300, level: 500.0) + talk_over_hum())], usual)
  expect meeting.push(a, frames: 40) == 0
  meeting = meeting.until(100)

  // From frame 49, two of A's frames go by in each.
  start = meeting.when("A took")[0]
  first = 2 * start - 49 - 20
  expect meeting.heard(start, start + 30) == meeting.faded_in(meeting.said(a, first, first + 30))
}

test "a speaker who stalls is heard until their lead-in runs out, and holds just one frame" {
  var meeting = Meeting([(a, talk_over_hum())], usual).until(301)
  for number in 301..330 {
    expect meeting.mixer.ready_at() - 10ms * (number + 1) == if number == 301 { 40ms } else { 0s }
    meeting = meeting.stalling(a, number + 1)
  }

  expect meeting.heard(301, 330) == meeting.said(a, 281, 301) + silence(90)
  expect meeting.when("A took").size == 1 and meeting.when("A left") == []
}

test "a stall that the lead-in covers can't be heard" {
  meeting = Meeting([(a, talk_over_hum())], usual).until(301).delaying(a, each(311, 321)).until(400)
  steady = Meeting([(a, talk_over_hum())], usual).until(400)
  expect meeting.heard() == steady.heard()
  expect meeting.when("A took") == steady.when("A took") and meeting.when("A left") == []
}

test "a stall that the lead-in covers still counts as a pause" {
  steady = Meeting([(a, talk_over_hum())], usual).until(500)
  start = steady.when("A left")[0] - 10
  meeting = Meeting([(a, talk_over_hum())], usual).until(start).stalling(a, 500)
  expect meeting.heard() == steady.heard() and meeting.when("A left") == steady.when("A left")
}

test "a lead-in doesn't reach back across a frame that was missed in the turn before" {
  input = together(silence(400) + talk(1000) + silence(1000) + talk(600), hum(3000, level: 500.0))
  meeting = Meeting([(a, input)], usual).until(238).delaying(a, 239).until(300)
  start = meeting.when("A took")[1]
  expect 239 < meeting.when("A left")[0] and start < 258
  expect meeting.heard(start, start + 20) == meeting.faded_in(meeting.said(a, 238, 258))
}

// The frames of A's input in these ranges, which include both their ends.
fn spans(meeting: Meeting, ranges: [(Int, Int)]) -> List<i16> {
  ranges.flat_map(((first, last)) => meeting.said(a, first, last + 1))
}

// A hiss and then talk, with no quiet frame. After quiet, it takes the floor 12 frames in.
fn words(ms: Int) -> List<i16> { hiss(80, level: 600) + talk(ms - 80) }

test "a speaker makes up their lead-in in runs of quiet frames, and 60 ms of each is played" {
  input = quiet(1000) + words(500) + quiet(150) + words(350) + quiet(250) + words(250) + quiet(500)
  meeting = Meeting([(a, input)], usual).until(300)
  expect meeting.when("A took") == [112]
  expect meeting.heard(112, 300)
    == meeting.faded_in(spans(meeting, [(92, 97), (100, 155), (165, 205), (215, 299)]))
}

test "the part of a quiet run that's played is rounded up to whole frames" {
  (frame_ms, played_ms) = each((1, 60), (25, 75), (100, 100))
  options = Options { ..usual, frame_ms: u32(frame_ms), lead_in_ms: 300 }
  meeting = Meeting([(a, silence(1000) + words(500))], options).until(1500 / frame_ms)
  turn = meeting.heard(start: meeting.when("A took")[0])
  expect turn[..samples_in(played_ms + 200)] == silence(played_ms) + words(200)
}

test "one sample beyond quiet_level keeps a frame from being skipped" {
  (level, peak, is_quiet) = each(
    (128, 128, true),
    (128, -128, true),
    (128, 129, false),
    (128, -129, false),
    (0, 0, true),
    (0, 1, false),
  )

  var input = talk_over_hum()[..samples_in(1000)] + silence(100) + talk(900)
  input[110 * frame_size - 1] = i16(peak)
  meeting = Meeting([(a, input)], Options { ..usual, quiet_level: u32(level) }).until(150)
  next = if is_quiet { 110 } else { 109 }
  expect meeting.heard(120, 130) == spans(meeting, [(100, 105), (next, next + 3)])
}

test "a lead-in stops short of what was played in a fade-out" {
  meeting = Meeting([(a, quiet(1000) + words(990) + quiet(970) + words(1040))], usual).until(400)
  expect meeting.when("A took") == [112, 308] and meeting.when("A left") == [301]
  expect meeting.heard(290, 299) == meeting.said(a, 290, 299)
  expect meeting.heard(308, 400) == meeting.faded_in(meeting.said(a, 301, 393))
}

test "after a long stall, a speaker skips quiet frames until the allowance is left" {
  var input = quiet(1000) + words(1000) + quiet(300) + words(1700)
  for _ in 0..5 { input += quiet(200) + words(800) }

  (lead_in_ms, quiet_level) = each((200, 128), (5, 128), (0, 128), (0, 32_767))
  options = Options { ..usual, lead_in_ms: u32(lead_in_ms), quiet_level: u32(quiet_level) }
  meeting = Meeting([(a, input)], options).until(301).delaying(a, 341).until(900)

  expect meeting.when("A took") == [112] and meeting.when("A left") == []
  caught_up = spans(meeting, [(301, 405), (420, 505), (520, 605), (614, 895)])
  played = if lead_in_ms == 0 { spans(meeting, [(301, 859)]) } else { caught_up }
  expect meeting.heard(341, 900) == played
}

test "a speaker with large packets makes up their lead-in, and skips no more" {
  var input = hum(480, level: 500.0)
  for _ in 0..21 { input += talk(300) + quiet(200) }

  var meeting = Meeting([(a, input)], usual)
  for end in 12..=1056 by 12 {
    expect meeting.push(a, frames: 12) == 0
    for number in end - 12..end {
      expect meeting.mixer.ready_at() == 10ms * (number + 1)
      meeting = meeting.stalling(a, number + 1)
    }
  }

  [start] = meeting.when("A took") else panic("A has one turn")
  expect meeting.heard(start, 1056)
    == meeting.faded_in(spans(meeting, [(start - 20, 83), (98, 133), (140, 1055)]))
}
