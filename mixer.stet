// Mixes a meeting's uneven audio streams into a separate feed for each participant.
//
// The caller keeps the network, the codecs and the clock. Each `now` is a reading of one monotonic
// clock of its own, from any origin.

import ./floor { Bid, Floor, Seat }
import ./notice { Notice }
import ./options { BadOption, Options, Plan }
import ./sound { Mix, ParticipantId, Voice, faded, limited }
import ./stream { Stream }

pub type RosterError = already_joined | not_joined

// One frame of the meeting.
pub data Frame {
  // A mix for each participant, in the order that they joined.
  mixes: List<Mix>,

  // Who has the floor. Nobody else is in any of the mixes.
  speakers: List<ParticipantId>,

  // How that differs from the frame before. Those who left the floor come first.
  notices: List<Notice>,
}

pub type Mixer {
  plan: Plan,
  streams: Map<ParticipantId, Stream> = Map(),
  floor: Floor,

  // The speakers of the last frame, including any who have since left or been muted.
  announced: List<ParticipantId> = [],

  // When the next frame's time will have passed.
  due: Duration,
}
  claim @floor.max_speakers == @plan.max_speakers

spec fn Mixer.is_muted(self, id: ParticipantId) -> Bool {
  @streams.get(id) is some(stream) and stream.is_muted
}

// The samples that a participant has pushed, and that haven't been mixed or dropped.
spec fn Mixer.waiting(self, id: ParticipantId) -> [i16] {
  if @streams.get(id) is some(stream) { stream.inbox.contents() } else { [] }
}

// What a seat should add to sample `i` of a listener's next mix.
spec fn Mixer.share(self, seat: Seat, listener: ParticipantId, i: Int) -> Int {
  if seat.speaker == listener or @is_muted(seat.speaker) { return 0 }
  faded(@waiting(seat.speaker).get(i) else 0, seat.fade, i)
}

// Begins a meeting with nobody in it. Its first frame is due one frame's length after `now`.
export fn Mixer.new(options: Options, now: Duration) -> Mixer fails BadOption {
  plan = Plan(options)
  floor = Floor(plan.max_speakers, plan.frame_size, plan.fade_step)
  Mixer { plan, floor, due: now + plan.frame_time }
}

// Adds a participant, who gets a mix in every frame that's pulled until they leave.
export fn Mixer.join(edit self, id: ParticipantId) fails RosterError {
  if @streams.has(id) { fail :already_joined }
  @streams[id] = Stream(@plan)
}

// Removes a participant, along with any of their samples that haven't been mixed.
export fn Mixer.leave(edit self, id: ParticipantId) fails RosterError {
  if not @streams.has(id) { fail :not_joined }
  @streams.retain((other, _) => other != id)
  @floor.remove(id)
}

// Silences a participant from the next frame that's pulled, with no fade. Their waiting samples are
// thrown away, as are those that they push until they're unmuted. They still get a mix.
export fn Mixer.mute(edit self, id: ParticipantId) fails RosterError {
  edit stream = @streams.get(id) else fail :not_joined
  stream.mute(@plan)
  @floor.remove(id)
}

// Lets a participant be heard again. It does nothing if they aren't muted.
export fn Mixer.unmute(edit self, id: ParticipantId) fails RosterError {
  edit stream = @streams.get(id) else fail :not_joined
  stream.unmute()
}

// Takes a participant's next samples, of any number. If their buffer overflows, its oldest samples
// are dropped, and this returns how many.
export fn Mixer.push(edit self, id: ParticipantId, samples: [i16]) -> Int fails RosterError {
  edit stream = @streams.get(id) else fail :not_joined
  stream.push(samples, @plan)
}

// Returns when `pull` will next give a frame. Another call, such as a push, can bring that forward.
export fn Mixer.ready_at(self) -> Duration {
  is_waiting = @streams.any((_, stream) => stream.is_awaited(@plan))
  if is_waiting { @due + @plan.allowance } else { @due }
}

// Returns the next frame, if it's ready. Several can be, so call this until it returns none.
export fn Mixer.pull(edit self, now: Duration) -> Frame? {
  // A mix is the sum of the other speakers who aren't muted, and has nothing else in it.
  claim if result is some(frame) {
    every mix in frame.mixes {
      every i in 0..mix.samples.size {
        mix.samples[i] == limited(@floor.seats.sum(seat => (old self).share(seat, mix.listener, i)))
      }
    }
  }

  // Every participant gets one mix, and all are the same size.
  claim if result is some(frame) {
    frame.mixes.map(mix => mix.listener) == (old @streams).keys()
      and frame.mixes.all(mix => mix.samples.size == @plan.frame_size)
  }

  claim if result is some(frame) {
    frame.speakers == @floor.seats.map(seat => seat.speaker)
      and frame.speakers.size <= @plan.max_speakers
  }

  if now < @due or now < @ready_at() { return none }

  for _, edit stream in @streams { stream.begin_frame(@plan) }
  @floor.advance(@bids())
  mixes = @mixes()
  prove every id: ParticipantId {
    @waiting(id) == (old self).waiting(id) and @is_muted(id) == (old self).is_muted(id)
  }

  prove every mix in mixes {
    every i in 0..@plan.frame_size {
      @floor.seats.sum(seat => @share(seat, mix.listener, i))
        == @floor.seats.sum(seat => (old self).share(seat, mix.listener, i))
    }
  } by {
    sum_same(
      @floor.seats,
      seat => @share(seat, mix.listener, i),
      seat => (old self).share(seat, mix.listener, i),
    )
  }

  speakers = @floor.speakers()
  for id, edit stream in @streams { stream.end_frame(@plan, speakers.has(id)) }
  @due += @plan.frame_time

  notices = notice.between(@announced, speakers)
  @announced = speakers
  Frame { mixes, speakers, notices }
}

fn Mixer.bids(self) -> List<Bid> {
  @streams.filter_map((speaker, stream) => {
    if not stream.has_frame(@plan) { return none }
    Bid { speaker, activity: stream.detector.activity(), score: stream.detector.score }
  })
}

fn Mixer.mixes(self) -> List<Mix> {
  proved require every seat in @floor.seats { @waiting(seat.speaker).size >= @plan.frame_size }
  claim result.map(mix => mix.listener) == @streams.keys()
  claim every mix in result { mix.samples.size == @plan.frame_size }
  claim every mix in result {
    every i in 0..@plan.frame_size {
      mix.samples[i] == limited(@floor.seats.sum(seat => @share(seat, mix.listener, i)))
    }
  }

  voices = @floor.seats.map(seat => {
    input = @streams[seat.speaker].frame(@plan)
    Voice { speaker: seat.speaker, samples: seat.fade.apply(input, @plan.frame_size) }
  })

  prove every k, seat in @floor.seats {
    every i in 0..@plan.frame_size {
      not @is_muted(seat.speaker)
        and voices[k].at(i) == faded(@waiting(seat.speaker).get(i) else 0, seat.fade, i)
    }
  }

  prove every listener: ParticipantId {
    every i in 0..@plan.frame_size {
      sound.sum_of_others(voices, listener, i)
        == @floor.seats.sum(seat => @share(seat, listener, i))
    }
  }

  sound.mix(voices, @streams.keys(), @plan.frame_size)
}
