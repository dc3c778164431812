// Compares the mixer with a slow model of whose frames are played, in meetings where everything
// goes wrong. The model has its own detectors and floor, but they're the real code.

import random { Rng }
import ./floor { Bid, Floor }
import ./mixer { Mixer }
import ./options { Options }
import ./signals { silence, talk, tone }
import ./sound { full_gain }
import ./speech { Detector }

// A frame that has gone by. Those in one unbroken run have the same `run`.
data PastFrame { samples: List<i16>, run: Int }

type Person {
  options: Options,
  is_chair: Bool = false,
  detector: Detector = Detector(8000),
  waiting: List<i16> = [],
  supplied_last: Bool = false,
  ms_behind: Int = 0,
  run: Int = 0,

  // Every frame that has gone by, and the first after those that were played or skipped.
  past: List<PastFrame> = [],
  next: Int = 0,

  has_seat: Bool = false,
  quiet_frames: Int = 0,
}

fn Person.frame_size(self) -> Int { 8 * @options.frame_ms }

fn Person.has_frame(self) -> Bool { @waiting.size >= @frame_size() }

fn Person.is_quiet(self, frame: [i16]) -> Bool {
  frame.all(sample => -Int(@options.quiet_level) <= sample <= Int(@options.quiet_level))
}

fn Person.push(edit self, samples: [i16]) -> Int {
  @waiting.extend(samples)
  dropped = max(@waiting.size - 8 * Int(@options.buffer_ms), 0)
  @waiting.remove_range(0, dropped)
  if dropped > 0 { @run += 1 }
  dropped
}

fn Person.let_frame_go_by(edit self) {
  samples = copy @waiting[..@frame_size()]
  @waiting.remove_range(0, samples.size)
  @detector.hear(samples)
  @past.push(PastFrame { samples, run: @run })
}

fn Person.bid(edit self, speaker: u64) -> Bid? {
  @supplied_last = @has_frame()
  if @supplied_last {
    @let_frame_go_by()
  } else {
    @detector.stall(1ms * @options.frame_ms)
    @run += 1
    if not @has_seat { return none }
  }

  (score, is_established) = (@detector.score, @detector.is_established)
  Bid {
    speaker,
    activity: @detector.activity_for(@has_seat),
    score,
    is_established,
    is_chair: @is_chair,
  }
}

fn Person.play(edit self) -> List<i16> {
  if not @has_seat {
    earliest = @past.size - 1 - Int(@options.lead_in_ms / @options.frame_ms)
    while @next < earliest or @past[@next].run != @run { @next += 1 }
    @quiet_frames = 0
  }

  if @next == @past.size { return silence(@options.frame_ms) }

  @next += 1
  samples = @past[@next - 1].samples
  @quiet_frames = if @is_quiet(samples) { @quiet_frames + 1 } else { 0 }
  samples
}

fn Person.catch_up(edit self) {
  least_behind = 8 * Int(@options.allowance_ms + @options.frame_ms)
  @ms_behind = if @waiting.size >= least_behind { @ms_behind + @options.frame_ms } else { 0 }
  is_overdue = @ms_behind >= @options.buffer_ms
  if not @has_seat {
    if is_overdue { @let_frame_go_by() }
    return
  }

  if @options.lead_in_ms == 0 or @quiet_frames < Int(60).ceil_div(@options.frame_ms) { return }
  loop {
    if @next == @past.size {
      if not is_overdue or @waiting.size < least_behind { return }
      if not @is_quiet(@waiting[..@frame_size()]) { return }
      @let_frame_go_by()
    }

    if not @is_quiet(@past[@next].samples) { return }
    @next += 1
  }
}

type Model { people: List<Person>, floor: Floor }

// Returns what somebody who sends nothing hears.
fn Model.pull(edit self) -> List<i16> {
  var bids = List<Bid>(), heard = List.filled(@floor.frame_size, i16(0))
  for id, edit person in @people {
    if person.bid(u64(id)) is some(bid) { bids.push(bid) }
  }

  @floor.advance(bids)
  for seat in @floor.seats {
    heard = signals.together(heard, seat.fade.apply(@people[Int(seat.speaker)].play(), heard.size))
  }

  for id, edit person in @people {
    person.has_seat = @floor.speakers().has(u64(id))
    person.catch_up()
  }

  heard
}

fn pick(edit rng: Rng, choices: [u32]) -> u32 { choices[rng.below(choices.size)] }

fn any_options(edit rng: Rng) -> Options {
  frame_ms = pick(edit rng, [3, 10, 10, 25, 60, 120])
  allowance_ms = pick(edit rng, [0, 15, 40])
  Options {
    sample_rate: 8000,
    frame_ms,
    max_speakers: pick(edit rng, [1, 2, 3]),
    allowance_ms,
    fade_ms: pick(edit rng, [0, 20, 150]),
    buffer_ms: allowance_ms + 2 * frame_ms + pick(edit rng, [0, 101, 440]),
    lead_in_ms: pick(edit rng, [0, 2, 50, 200, 209, 300]),
    quiet_level: pick(edit rng, [0, 128, 128, 32_767]),
  }
}

// Some talk, and then a gap that's silent, quiet or humming.
fn any_phrase(edit rng: Rng) -> List<i16> {
  voice = talk(rng.below(900), F64(pick(edit rng, [400, 4000, 10_000])))
  gap_ms = rng.below(300) + pick(edit rng, [0, 0, 850])
  voice + tone(gap_ms, F64(pick(edit rng, [0, 100, 200])), 47.0)
}

// Stands in for a participant's microphone and network.
data Sender { unsent: List<i16> = [], owed: Int = 0, next_packet_ms: Int = 0 }

fn Sender.packet(edit self, edit rng: Rng, now_ms: Int, frame_size: Int) -> List<i16> {
  @owed += frame_size
  if now_ms < @next_packet_ms { return [] }
  if rng.below(5000) < frame_size {
    @next_packet_ms = now_ms + pick(edit rng, [20, 50, 150, 600])
  }

  size = if rng.below(20_000) < frame_size { rng.below(@owed) } else { @owed }
  @owed -= size
  while @unsent.size < size { @unsent += any_phrase(edit rng) }
  rest = @unsent.split_off(size)
  replace(edit @unsent, rest)
}

test "the mixer plays the same frames as the model" (seed: u32) {
  var rng = random.new(seed)
  has_chairs = each(false, true)
  chosen = any_options(edit rng)
  frame_size = 8 * Int(chosen.frame_ms)
  fade_step = full_gain.ceil_div(max(8 * Int(chosen.fade_ms), 1))
  var meeting = Mixer(chosen, 0s), senders = List.filled(3, Sender {})
  var model = Model {
    people: List.filled(3, Person { options: chosen }),
    floor: Floor(chosen.max_speakers, frame_size, fade_step),
  }

  for id in 0..4 { meeting.join(u64(id)) }
  for number in 1..=8000 / Int(chosen.frame_ms) {
    now_ms = number * chosen.frame_ms
    for id, edit person in model.people {
      packet = senders[id].packet(edit rng, now_ms, frame_size)
      expect meeting.push(u64(id), packet) == person.push(packet)
      if rng.below(80_000) < frame_size {
        meeting.mute(u64(id))
        meeting.unmute(u64(id))
        person = Person { options: chosen, is_chair: person.is_chair }
      }

      if has_chairs and rng.below(16_000) < frame_size {
        person.is_chair = rng.below(2) == 0
        meeting.set_chair(u64(id), person.is_chair)
      }
    }

    is_held = model.people.any(person => person.supplied_last and not person.has_frame())
    ready_at = 1ms * (now_ms + if is_held { chosen.allowance_ms } else { 0 })
    expect meeting.ready_at() == ready_at

    frame = meeting.pull(ready_at) else panic("a frame is ready at the time that was given")
    expect frame.mixes[3].samples == model.pull()
    expect frame.speakers == model.floor.speakers()
  }
}
