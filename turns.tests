// Tests which of a speaker's frames a listener hears, and when. A speaks, and B listens.

import ./mixer { Mixer }
import ./options { Options }
import ./signals { hiss, hum, silence, talk, together }

const a: u64 = 0
const b: u64 = 1
const c: u64 = 2
const frame_size = 80
const usual = Options { sample_rate: 8000, lead_in_ms: 200 }

// A meeting, with A's whole input and a record of the frames so far. They're numbered from 0.
type Call {
  mixer: Mixer,
  input: List<i16>,
  pushed: Int = 0,
  pulled: Int = 0,
  heard_by_a: List<i16> = [],
  heard: List<i16> = [],
  took_floor: List<Int> = [],
  left_floor: List<Int> = [],
}

fn Call.new(take input: List<i16>, options: Options = usual) -> Call {
  var meeting = Mixer(options, 0s)
  for id in [a, b, c] { meeting.join(id) }
  Call { mixer: meeting, input }
}

// Pushes A's frames before `end` all at once, and returns how many samples were dropped.
fn Call.push_until(edit self, end: Int) -> Int {
  start = replace(edit @pushed, end)
  @mixer.push(a, frames(@input, start, end))
}

// Pulls the frames before `end`, while A pushes nothing.
fn Call.pull_until(edit self, end: Int) {
  while @pulled < end {
    frame = @mixer.pull(@mixer.ready_at()) else panic("a frame is ready at the time that was given")
    @heard_by_a += frame.mixes[0].samples
    @heard += frame.mixes[1].samples
    for notice in frame.notices.filter(notice => notice.speaker == a) {
      match notice.change {
        :took_floor => @took_floor.push(@pulled)
        :left_floor => @left_floor.push(@pulled)
      }
    }

    @pulled += 1
  }
}

// Pulls the frames before `end`, while A supplies each on time, or some frames ahead.
fn Call.play_until(edit self, end: Int, ahead: Int = 0) {
  while @pulled < end {
    expect @push_until(@pulled + 1 + ahead) == 0
    @pull_until(@pulled + 1)
  }
}

fn frames(sound: [i16], start: Int, end: Int) -> [i16] {
  sound[start * frame_size..end * frame_size]
}

// A sound that rises over its first two frames.
fn faded_in(sound: [i16]) -> List<i16> {
  full = 1 << 30
  List.filled_by(sound.size, i => i16(sound[i] * min((i + 1) * full.ceil_div(160), full) / full))
}

fn quiet(ms: Int) -> List<i16> { hiss(ms, 128) }

// None of this is quiet. The talk begins in frame 40, and ends in frame 340.
fn talk_over_hum() -> List<i16> {
  together(
    silence(400) + talk(3000) + silence(1600),
    together(hum(5000, level: 500.0), hiss(5000, level: 20)),
  )
}

test "a turn is heard from its lead-in to its fade-out, and the floor comes no later" {
  (lead_in_ms, buffer_ms, late) = each((200, 500, 20), (209, 500, 20), (300, 60, 30), (5, 500, 0))
  options = Options { ..usual, lead_in_ms: u32(lead_in_ms), buffer_ms: u32(buffer_ms) }
  var call = Call(talk_over_hum(), options)
  var plain = Call(talk_over_hum(), Options { ..options, lead_in_ms: 0 })
  call.play_until(500)
  plain.play_until(500)
  expect call.took_floor == plain.took_floor and call.left_floor == plain.left_floor

  ([start], [end]) = (call.took_floor, call.left_floor) else panic("A has one turn")
  expect frames(call.heard, 0, end - 2)
    == silence(10 * start) + faded_in(frames(call.input, start - late, end - 2 - late))

  for i, sample in frames(call.input, end - 2 - late, end - late) {
    expect (frames(call.heard, end - 2, end)[i] - Int(sample) * (159 - i) / 160).abs() <= 1
  }

  expect frames(call.heard, end, 500) == silence(10 * (500 - end))
  expect call.heard_by_a == silence(5000)
}

test "a one-word answer is heard whole, hiss and all" {
  six = hiss(70, level: 600) + talk(170)
  var call = Call(silence(1000) + six + silence(760))
  call.play_until(200)
  expect call.heard.filter(sample => sample != 0) == six.filter(sample => sample != 0)
}

test "a lead-in doesn't move another speaker's samples" {
  other_voice = talk(2000, pitch: 200.0)
  var call = Call(talk_over_hum()), without_a = Call(silence(2000))
  for number in 0..200 {
    _ = call.mixer.push(c, frames(other_voice, number, number + 1))
    _ = without_a.mixer.push(c, frames(other_voice, number, number + 1))
    call.play_until(number + 1)
    without_a.play_until(number + 1)
  }

  var without_c = Call(talk_over_hum())
  without_c.play_until(200)
  expect call.heard_by_a == without_a.heard and call.heard_by_a != silence(2000)
  expect call.heard == together(without_a.heard, without_c.heard)
}

test "a lead-in doesn't reach back across a mute, which throws away what's unheard" {
  var call = Call(hum(1010, level: 500.0) + talk(1990))
  for end in [100, 150] {
    call.play_until(end)
    call.mixer.mute(a)
    call.mixer.unmute(a)
  }

  call.play_until(300)
  [first, second] = call.took_floor else panic("A has two turns")
  expect first < 120 and second < 170 and call.left_floor == [150]
  expect call.heard
    == silence(10 * first)
      + faded_in(frames(call.input, 100, 250 - first))
      + silence(10 * (second - 150))
      + faded_in(frames(call.input, 150, 450 - second))
}

test "a lead-in doesn't reach back across a missed frame" {
  var call = Call(talk_over_hum())
  call.play_until(40)
  call.pull_until(41)
  call.play_until(80)
  start = call.took_floor[0]
  expect frames(call.heard, start, start + 20) == faded_in(frames(call.input, 40, 60))
}

test "a lead-in doesn't reach back across an overflow" {
  var call = Call(talk_over_hum(), Options { ..usual, buffer_ms: 60 })
  call.play_until(38)
  expect call.push_until(45) == frame_size
  call.play_until(80, ahead: 6)
  start = call.took_floor[0]
  expect frames(call.heard, start, start + 20) == faded_in(frames(call.input, 39, 59))
}

test "an overflow during a turn drops none of the lead-in" {
  var call = Call(talk_over_hum(), Options { ..usual, buffer_ms: 60 })
  call.play_until(100)
  expect call.push_until(107) == frame_size
  call.play_until(130, ahead: 6)
  expect frames(call.heard, 100, 130) == frames(call.input, 80, 100) + frames(call.input, 101, 111)
}

test "a lead-in has the frames that were passed over to catch up before the turn" {
  var call = Call(hum(300, level: 500.0) + talk_over_hum())
  call.play_until(100, ahead: 40)

  // From frame 49, two of A's frames go by in each.
  start = call.took_floor[0]
  first = 2 * start - 49 - 20
  expect frames(call.heard, start, start + 30) == faded_in(frames(call.input, first, first + 30))
}

test "a speaker who stalls is heard until their lead-in runs out, and holds just one frame" {
  var call = Call(talk_over_hum())
  call.play_until(301)
  for number in 301..330 {
    expect call.mixer.ready_at() - 10ms * (number + 1) == if number == 301 { 40ms } else { 0s }
    call.pull_until(number + 1)
  }

  expect frames(call.heard, 301, 330) == frames(call.input, 281, 301) + silence(90)
  expect call.took_floor.size == 1 and call.left_floor == []
}

test "a stall that the lead-in covers can't be heard" {
  var call = Call(talk_over_hum()), steady = Call(talk_over_hum())
  call.play_until(301)
  call.pull_until(each(311, 321))
  call.play_until(400)
  steady.play_until(400)
  expect call.heard == steady.heard
  expect call.took_floor == steady.took_floor and call.left_floor == []
}

test "a stall that the lead-in covers still counts as a pause" {
  var call = Call(talk_over_hum()), steady = Call(talk_over_hum())
  steady.play_until(500)
  call.play_until(steady.left_floor[0] - 10)
  call.pull_until(500)
  expect call.heard == steady.heard and call.left_floor == steady.left_floor
}

test "a lead-in doesn't reach back across a frame that was missed in the turn before" {
  var call =
    Call(together(silence(400) + talk(1000) + silence(1000) + talk(600), hum(3000, level: 500.0)))
  call.play_until(238)
  call.pull_until(239)
  call.play_until(300)
  start = call.took_floor[1]
  expect 239 < call.left_floor[0] and start < 258
  expect frames(call.heard, start, start + 20) == faded_in(frames(call.input, 238, 258))
}

// The frames of A's input in these ranges, which include both their ends.
fn Call.spans(self, ranges: [(Int, Int)]) -> List<i16> {
  ranges.flat_map(((first, last)) => copy frames(@input, first, last + 1))
}

// A hiss and then talk, with no quiet frame. After quiet, it takes the floor 12 frames in.
fn words(ms: Int) -> List<i16> { hiss(80, level: 600) + talk(ms - 80) }

test "a speaker makes up their lead-in in the pauses, and 60 ms of each is played" {
  var call =
    Call(quiet(1000) + words(500) + quiet(150) + words(350) + quiet(250) + words(250) + quiet(500))

  call.play_until(300)
  expect call.took_floor == [112]
  expect frames(call.heard, 112, 300)
    == faded_in(call.spans([(92, 97), (100, 155), (165, 205), (215, 299)]))
}

test "the part of a pause that's played is rounded up to whole frames" {
  (frame_ms, played_ms) = each((1, 60), (25, 75), (100, 100))
  var call =
    Call(silence(1000) + words(500), Options { ..usual, frame_ms: u32(frame_ms), lead_in_ms: 300 })
  for input in call.input.list().chunks(8 * frame_ms) {
    _ = call.mixer.push(a, input)
    call.pull_until(call.pulled + 1)
  }

  turn = call.heard[8 * frame_ms * call.took_floor[0]..]
  expect turn[..8 * (played_ms + 200)] == silence(played_ms) + words(200)
}

test "one sample beyond quiet_level keeps a frame from being skipped" {
  (level, peak, is_quiet) = each(
    (128, 128, true),
    (128, -128, true),
    (128, 129, false),
    (128, -129, false),
    (0, 0, true),
    (0, 1, false),
  )

  var input = talk_over_hum()[..8000] + silence(100) + talk(900)
  input[110 * frame_size - 1] = i16(peak)
  var call = Call(input, Options { ..usual, quiet_level: u32(level) })
  call.play_until(150)
  next = if is_quiet { 110 } else { 109 }
  expect frames(call.heard, 120, 130) == call.spans([(100, 105), (next, next + 3)])
}

test "a lead-in stops short of what was played in a fade-out" {
  var call = Call(quiet(1000) + words(990) + quiet(970) + words(1040))
  call.play_until(400)
  expect call.took_floor == [112, 308] and call.left_floor == [301]
  expect frames(call.heard, 290, 299) == frames(call.input, 290, 299)
  expect frames(call.heard, 308, 400) == faded_in(frames(call.input, 301, 393))
}

test "after a long stall, a speaker catches up in the pauses until the allowance is left" {
  var input = quiet(1000) + words(1000) + quiet(300) + words(1700)
  for _ in 0..5 { input += quiet(200) + words(800) }

  (lead_in_ms, quiet_level) = each((200, 128), (5, 128), (0, 128), (0, 32_767))
  var call =
    Call(input, Options { ..usual, lead_in_ms: u32(lead_in_ms), quiet_level: u32(quiet_level) })
  call.play_until(301)
  call.pull_until(341)
  call.play_until(900)

  expect call.took_floor == [112] and call.left_floor == []
  caught_up = call.spans([(301, 405), (420, 505), (520, 605), (614, 895)])
  played = if lead_in_ms == 0 { call.spans([(301, 859)]) } else { caught_up }
  expect frames(call.heard, 341, 900) == played
}

test "a speaker with large packets makes up their lead-in, and skips no more" {
  var input = hum(480, level: 500.0)
  for _ in 0..21 { input += talk(300) + quiet(200) }

  var call = Call(input)
  for end in 12..=1056 by 12 {
    expect call.push_until(end) == 0
    for number in end - 12..end {
      expect call.mixer.ready_at() == 10ms * (number + 1)
      call.pull_until(number + 1)
    }
  }

  [start] = call.took_floor else panic("A has one turn")
  expect frames(call.heard, start, 1056)
    == faded_in(call.spans([(start - 20, 83), (98, 133), (140, 1055)]))
}
