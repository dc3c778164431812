// The terms that the mixer's claims are written in, and their lemmas. None of this is built.

part of mixer

spec fn Mixer.is_muted(self, id: ParticipantId) -> Bool {
  @streams.get(id) is some(stream) and stream.is_muted
}

spec fn Mixer.is_chair(self, id: ParticipantId) -> Bool {
  @streams.get(id) is some(stream) and stream.is_chair
}

// The samples that a participant has pushed, and that haven't been mixed or dropped.
spec fn Mixer.waiting(self, id: ParticipantId) -> [i16] {
  if @streams.get(id) is some(stream) { stream.inbox.contents() } else { [] }
}

// The samples that have gone by, and that would be played before those.
spec fn Mixer.lead_in(self, id: ParticipantId) -> [i16] {
  if @streams.get(id) is some(stream) { stream.lead_in.contents() } else { [] }
}

spec fn Mixer.unplayed(self, id: ParticipantId) -> [i16] {
  if @streams.get(id) is some(stream) { stream.unplayed() } else { [] }
}

spec fn Mixer.playable(self, id: ParticipantId) -> [i16] {
  if @streams.get(id) is some(stream) { stream.playable(@plan) } else { [] }
}

spec fn Mixer.frame_to_play(self, id: ParticipantId) -> [i16] { first_frame(@playable(id), @plan) }

spec fn Mixer.has_frame(self, id: ParticipantId) -> Bool { @waiting(id).size >= @plan.frame_size }

// Whether a participant supplied the last frame, and hasn't been muted since.
spec fn Mixer.is_flowing(self, id: ParticipantId) -> Bool {
  @streams.get(id) is some(stream) and stream.is_flowing
}

spec fn Mixer.is_late(self, id: ParticipantId) -> Bool { @is_flowing(id) and not @has_frame(id) }

spec fn Mixer.time_behind(self, id: ParticipantId) -> Duration {
  if @streams.get(id) is some(stream) { stream.time_behind } else { 0s }
}

// Whether a participant was a speaker in the last frame, and hasn't been muted since.
spec fn Mixer.had_seat(self, id: ParticipantId) -> Bool {
  @streams.get(id) is some(stream) and stream.had_seat
}

spec fn Mixer.quiet_time(self, id: ParticipantId) -> Duration {
  if @streams.get(id) is some(stream) { stream.quiet_time } else { 0s }
}

// It takes sound to get a seat, but not to keep one.
spec fn Mixer.will_bid(self, id: ParticipantId) -> Bool { @has_frame(id) or @floor.has_seat(id) }

// What the detector will make of the next frame, for those who could have a seat in it.
spec fn Mixer.next_activity(self, id: ParticipantId) -> Activity {
  stream = @streams.get(id) else return :silent
  if @will_bid(id) {
    stream.next_detector(@plan).activity_for(@floor.has_seat(id))
  } else {
    :silent
  }
}

spec fn Mixer.will_be_established(self, id: ParticipantId) -> Bool {
  @streams.get(id) is some(stream) and stream.next_detector(@plan).is_established
}

spec fn Mixer.is_speaking_chair(self, id: ParticipantId) -> Bool {
  @is_chair(id) and @next_activity(id) is :speaking
}

spec fn Mixer.may_break_in(self, id: ParticipantId) -> Bool {
  @is_speaking_chair(id) and @will_be_established(id)
}

spec fn Mixer.may_displace(self, rival: ParticipantId, holder: ParticipantId) -> Bool {
  @next_activity(rival) is :speaking
    and not @floor.is_up(rival)
    and (@next_activity(holder) is :pausing or @will_be_established(rival))
}

spec fn Mixer.speaking_count(self) -> Int {
  @streams.keys().count(id => @next_activity(id) is :speaking)
}

// A free seat goes to somebody who is speaking, and to nobody else.
spec fn free_seats_go_to_speech(before: Mixer, after: Floor) -> Bool {
  every id: ParticipantId {
    is_fair_to(id, before.next_activity(id), before.floor, after)
  }
}

// Only other speech can keep a speaker from being heard, for longer than a fade takes.
spec fn speech_comes_first(before: Mixer, after: Floor) -> Bool {
  every id: ParticipantId {
    after.puts_speech_first(id, before.next_activity(id), before.speaking_count())
  }
}

// Nobody's turn is cut short unless another wants the seat, and nobody who is speaking is cut off
// by a sound that has only just begun.
spec fn only_rivals_cut_turns_short(before: Mixer, after: Floor) -> Bool {
  every id: ParticipantId {
    if before.floor.is_up(id) and before.next_activity(id) is not :silent {
      after.is_up(id) or any rival: ParticipantId { before.may_displace(rival, id) }
    }
  }
}

spec fn speaking_chairs_stay(before: Mixer, after: Floor) -> Bool {
  every id: ParticipantId {
    if before.floor.has_seat(id) and before.is_speaking_chair(id) { after.is_up(id) }
  }
}

// After half a second, a chair waits only for a fade, or while speaking chairs have every seat.
spec fn chairs_break_in(before: Mixer, after: Floor) -> Bool {
  every id: ParticipantId {
    if before.may_break_in(id) and not after.is_up(id) {
      after.awaits_fade(id) or every seat in after.seats { before.is_speaking_chair(seat.speaker) }
    }
  }
}

// While they wait, nobody but a chair starts a turn.
spec fn waiting_chairs_come_first(before: Mixer, after: Floor) -> Bool {
  every id: ParticipantId {
    if before.may_break_in(id) and not after.is_up(id) {
      every seat in after.seats {
        seat.fade.start > 0 or before.is_speaking_chair(seat.speaker)
      }
    }
  }
}

spec fn all_moved_on(before: Mixer, after: Mixer, speakers: [ParticipantId]) -> Bool {
  every id: ParticipantId {
    if before.streams.get(id) is some(earlier) and after.streams.get(id) is some(later) {
      has_moved_on(earlier, later, before.plan, speakers.has(id))
    }
  }
}

spec fn partial_frames_wait(before: Mixer, after: Mixer) -> Bool {
  every id: ParticipantId {
    before.has_frame(id) or after.waiting(id) == before.waiting(id)
  }
}

spec fn others_are_unchanged(before: Mixer, after: Mixer, id: ParticipantId) -> Bool {
  every other: ParticipantId {
    other == id or identical(after.streams.get(other), before.streams.get(other))
  }
}

spec fn Mixer.others_have_only_zeros(self, id: ParticipantId) -> Bool {
  every other: ParticipantId {
    other == id or @is_muted(other) or every sample in @unplayed(other) { sample == 0 }
  }
}

// What a seat should add to sample `i` of a listener's next mix.
spec fn Mixer.share(self, seat: Seat, listener: ParticipantId, i: Int) -> Int {
  if seat.speaker == listener or @is_muted(seat.speaker) { return 0 }
  faded(@frame_to_play(seat.speaker).get(i) else 0, seat.fade, i)
}

// Whether each mix is the sum of these seats' shares, and has nothing else in it.
spec fn Mixer.mixes_add_up(self, mixes: [Mix], seats: [Seat]) -> Bool {
  every mix in mixes {
    every i in 0..mix.samples.size {
      mix.samples[i] == limited(seats.sum(seat => @share(seat, mix.listener, i)))
    }
  }
}

// If nobody else has anything to say, a listener hears only silence.
spec fn Mixer.has_no_echo(self, mixes: [Mix]) -> Bool {
  every mix in mixes {
    every i in 0..mix.samples.size {
      if @others_have_only_zeros(mix.listener) { mix.samples[i] == 0 }
    }
  }
}

proof fn zeros_add_nothing(mixer: Mixer, seats: [Seat], listener: ParticipantId, i: Int) {
  claim if mixer.others_have_only_zeros(listener) {
    seats.sum(seat => mixer.share(seat, listener, i)) == 0
  }
}

// Whether these are one speaker's fades in successive frames, all in the same direction.
spec fn is_one_fade(fades: [Fade], step: Int, frame_size: Int) -> Bool {
  fades.all(fade => fade.step == step)
    and every n in 1..fades.size { fades[n].start == gain_at(fades[n - 1], frame_size) }
}

// From `fade_ms` into a fade, a sample is untouched if it's a fade in, and silent if it's a fade
// out.
pub proof fn fade_ends_in_time(
  options: Options,
  plan: Plan,
  fades: [Fade],
  n: Int,
  i: Int,
  sample: i16,
) {
  require plan.follows(options), 0 <= n < fades.size, 0 <= i < plan.frame_size
  require n * plan.frame_size + i + 1 >= options.samples_in(options.fade_ms)

  claim if is_one_fade(fades, plan.fade_step, plan.frame_size) {
    faded(sample, fades[n], i) == sample
  }

  claim if is_one_fade(fades, -plan.fade_step, plan.frame_size) { faded(sample, fades[n], i) == 0 }

  frames_add_up(fades, plan.fade_step, plan.frame_size, n, i + 1)
}

proof fn frames_add_up(fades: [Fade], step: Int, frame_size: Int, n: Int, count: Int) {
  require 0 <= n < fades.size, frame_size >= 0, count >= 0

  claim if is_one_fade(fades, step, frame_size) {
    gain_at(fades[n], count) == gain_at(fades[0], n * frame_size + count)
  }

  if n > 0 {
    frames_add_up(fades, step, frame_size, n - 1, frame_size + count)
  }
}
