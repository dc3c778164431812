// Mixes a meeting's uneven audio streams into a separate feed for each participant.
//
// The caller keeps the network, the codecs and the clock. Each `now` is a reading of one monotonic
// clock of its own, from any origin.

part mixer_specs

// A panic would end the conference server's process.
must not panic

import ./floor { Bid, Floor, Seat, count_speaking, fades_continue, is_fair_to }
import ./notice { Notice }
import ./options { BadOption, Options, Plan }
import ./sound { Fade, Mix, ParticipantId, Voice, faded, full_gain, gain_at, limited }
import ./speech { Activity }
import ./stream {
  Stream, first_frame, has_begun, has_moved_on, is_tail, skips_nothing, skips_only_quiet,
}

pub type RosterError = already_joined | not_joined

// One frame of the meeting.
pub data Frame {
  // A mix for each participant, in the order that they joined.
  mixes: List<Mix>,

  // Who has the floor. Nobody else is in any of the mixes.
  speakers: List<ParticipantId>,

  // How that differs from the frame before. Those who left the floor come first.
  notices: List<Notice>,
}

pub type Mixer {
  plan: Plan,
  streams: Map<ParticipantId, Stream> = Map(),
  floor: Floor,

  // The speakers of the last frame, including any who have since left or been muted.
  announced: List<ParticipantId> = [],

  // When the next frame's time will have passed.
  due: Duration,
}
  claim @floor.max_speakers == @plan.max_speakers
  claim @floor.frame_size == @plan.frame_size and @floor.fade_step == @plan.fade_step
  claim every seat in @floor.seats { @streams.has(seat.speaker) and not @is_muted(seat.speaker) }
  claim every _, stream in @streams { stream.fits(@plan) }
  claim @announced.all_distinct(id => id)
  claim every method { @plan == old @plan }
  claim every method { succeeds or identical(self, old self) }
  claim every method except [pull] { @due == old @due and @announced == old @announced }
  claim every method except [join, leave] { @streams.keys() == (old @streams).keys() }
  claim every method except [mute, unmute, leave] {
    every anyone: ParticipantId { @is_muted(anyone) == (old self).is_muted(anyone) }
  }
  claim every method except [set_chair, leave] {
    every anyone: ParticipantId { @is_chair(anyone) == (old self).is_chair(anyone) }
  }
  claim every method except [pull, mute, leave] { @floor == old @floor }
  claim every pub method except [pull, mute, leave] {
    every anyone: ParticipantId {
      @is_flowing(anyone) == (old self).is_flowing(anyone)
        and @time_behind(anyone) == (old self).time_behind(anyone)
        and @had_seat(anyone) == (old self).had_seat(anyone)
        and @quiet_time(anyone) == (old self).quiet_time(anyone)
    }
  }

// Begins a meeting with nobody in it. Its first frame is due one frame's length after `now`.
export fn Mixer.new(options: Options, now: Duration) -> Mixer fails BadOption {
  // Good options are accepted, and a refusal names one that's bad.
  claim fails == any option: BadOption { options.has_bad(option) }
  claim if fails BadOption(option) { options.has_bad(option) }

  claim if succeeds {
    result.plan.follows(options)
      and result.streams.is_empty()
      and result.floor.seats.is_empty()
      and result.announced.is_empty()
      and result.due == now + result.plan.frame_time
  }

  // Holding a frame for one participant leaves room for the others to send a frame at a time.
  claim if succeeds {
    result.plan.buffer_size >= result.plan.allowance_size + 2 * result.plan.frame_size
  }

  plan = Plan(options)
  floor = Floor(plan.max_speakers, plan.frame_size, plan.fade_step)
  Mixer { plan, floor, due: now + plan.frame_time }
}

// Adds a participant, who gets a mix in every frame that's pulled until they leave.
export fn Mixer.join(edit self, id: ParticipantId) fails RosterError {
  claim fails == (old @streams).has(id)
  claim @streams.has(id) and @waiting(id) == (old self).waiting(id)
  claim @lead_in(id) == (old self).lead_in(id)
  claim others_are_unchanged(old self, self, id)

  if @streams.has(id) { fail :already_joined }
  @streams[id] = Stream(@plan)
}

// Removes a participant, along with any of their samples that haven't been mixed.
export fn Mixer.leave(edit self, id: ParticipantId) fails RosterError {
  claim succeeds == (old @streams).has(id)
  claim not @streams.has(id)
  claim if succeeds {
    @floor.seats == (old @floor).seats.filter(seat => seat.speaker != id)
  }

  claim others_are_unchanged(old self, self, id)

  if not @streams.has(id) { fail :not_joined }
  @streams.retain((other, _) => other != id)
  @floor.remove(id)
}

// Silences a participant from the next frame that's pulled, with no fade. Their unheard samples are
// thrown away, as are those that they push until they're unmuted. They still get a mix.
export fn Mixer.mute(edit self, id: ParticipantId) fails RosterError {
  claim succeeds == @streams.has(id)
  claim if succeeds { @is_muted(id) and @unplayed(id).size == 0 }
  claim not @is_flowing(id) and @time_behind(id) == 0s
  claim not @had_seat(id) and @quiet_time(id) == 0s
  claim if succeeds {
    @floor.seats == (old @floor).seats.filter(seat => seat.speaker != id)
  }

  claim others_are_unchanged(old self, self, id)

  edit stream = @streams.get(id) else fail :not_joined
  stream.mute(@plan)
  @floor.remove(id)
}

// Lets a participant be heard again. It does nothing if they aren't muted.
export fn Mixer.unmute(edit self, id: ParticipantId) fails RosterError {
  claim succeeds == @streams.has(id)
  claim not @is_muted(id) and @waiting(id) == (old self).waiting(id)
  claim @lead_in(id) == (old self).lead_in(id)
  claim others_are_unchanged(old self, self, id)

  edit stream = @streams.get(id) else fail :not_joined
  stream.unmute()
}

// Makes a participant a chair, or takes that back, from the next frame that's pulled. A chair
// breaks in after half a second of speech, and never gives way while speaking.
export fn Mixer.set_chair(edit self, id: ParticipantId, is_chair: Bool) fails RosterError {
  claim succeeds == @streams.has(id)
  claim if succeeds { @is_chair(id) == is_chair }
  claim if (old self).is_chair(id) == is_chair { identical(self, old self) }
  claim @waiting(id) == (old self).waiting(id) and @lead_in(id) == (old self).lead_in(id)
  claim others_are_unchanged(old self, self, id)

  // Earlier speech still counts.
  claim if succeeds {
    identical(@streams[id].detector, (old @streams)[id].detector)
  }

  edit stream = @streams.get(id) else fail :not_joined
  stream.set_chair(is_chair)
}

// Takes a participant's next samples, of any number. If their buffer overflows, its oldest samples
// are dropped, and this returns how many.
export fn Mixer.push(edit self, id: ParticipantId, samples: [i16]) -> Int fails RosterError {
  spec all = (old self).waiting(id) + samples

  claim succeeds == @streams.has(id)
  claim if @is_muted(id) { @unplayed(id).size == 0 }
  claim if succeeds and not @is_muted(id) {
    result == max(all.size - @plan.buffer_size, 0) and @waiting(id) == all[result..]
  }

  // A lead-in never reaches back across dropped samples, but a speaker keeps what they have of one.
  claim if succeeds {
    if result == 0 or @had_seat(id) {
      @lead_in(id) == (old self).lead_in(id)
    } else {
      @lead_in(id).size == 0
    }
  }

  claim if succeeds {
    @streams[id].lead_in.size_after_gap()
      == if result == 0 { (old @streams)[id].lead_in.size_after_gap() } else { 0 }
  }

  claim others_are_unchanged(old self, self, id)

  edit stream = @streams.get(id) else fail :not_joined
  stream.push(samples, @plan)
}

// Returns when `pull` will next give a frame. Another call, such as a push, can bring that forward.
export fn Mixer.ready_at(self) -> Duration {
  claim @due <= result <= @due + @plan.allowance

  // A frame waits for somebody who is late, and for nothing else.
  claim result
    == if @streams.keys().any(id => @is_late(id)) { @due + @plan.allowance } else { @due }

  is_waiting = @streams.any((_, stream) => stream.is_awaited(@plan))
  if is_waiting { @due + @plan.allowance } else { @due }
}

// Returns the next frame, if it's ready. Several can be, so call this until it returns none.
export fn Mixer.pull(edit self, now: Duration) -> Frame? {
  // The numbered rules are those of NOTES.md. Rules 7 and 12 to 15 are only tested.

  // Rules 1 and 2: a mix is the sum of the other speakers who aren't muted, so there's no echo.
  claim if result is some(frame) { (old self).mixes_add_up(frame.mixes, @floor.seats) }
  claim if result is some(frame) { (old self).has_no_echo(frame.mixes) }

  // Rule 3: every participant gets one mix, and all are the same size.
  claim if result is some(frame) {
    frame.mixes.map(mix => mix.listener) == (old @streams).keys()
      and frame.mixes.all(mix => mix.samples.size == @plan.frame_size)
  }

  // Rule 4: a frame is never early, and never later than the allowance. Delays don't add up, since
  // when a frame is due doesn't depend on when the last was pulled. Somebody who misses a frame
  // isn't waited for again until they've supplied one.
  claim if now < old @due { result is none }
  claim if now >= old @due + @plan.allowance { result is not none }
  claim (result is none) == (now < (old self).ready_at())
  claim if result is none { identical(self, old self) } else { @due == old @due + @plan.frame_time }
  claim if result is not none {
    every id: ParticipantId { @is_flowing(id) == (old self).has_frame(id) }
  }

  // Rule 5: there are no more speakers than the limit, counting those who are fading.
  claim if result is some(frame) {
    frame.speakers == @floor.seats.map(seat => seat.speaker)
      and frame.speakers.size <= @plan.max_speakers
  }

  // Rule 6: the notices tell exactly who has a seat.
  claim if result is some(frame) {
    @announced == frame.speakers and notice.are_exact(frame.notices, old @announced, frame.speakers)
  }

  claim if result is some(frame) { notice.are_in_order(frame.notices) }

  // Rule 8: samples only leave a stream, oldest first. Those that were played have left, by the
  // claim for rule 9, so none is repeated.
  claim every id: ParticipantId { is_tail(@waiting(id), (old self).waiting(id)) }
  claim every id: ParticipantId { is_tail(@unplayed(id), (old self).unplayed(id)) }

  // Rule 9: a speaker loses the frame that was played, and otherwise only quiet ones. With a
  // `lead_in_ms` of 0, not even those are skipped.
  claim if result is some(frame) {
    every id in frame.speakers {
      skips_only_quiet((old self).playable(id), @unplayed(id), @plan)
    }
  }

  claim if result is some(frame) and not @plan.skips_quiet {
    every id in frame.speakers { skips_nothing((old self).playable(id), @unplayed(id), @plan) }
  }

  // Rule 10: a lead-in makes nobody later than was asked for, and never grows during a turn.
  claim every id: ParticipantId { @lead_in(id).size <= @plan.lead_in_size }
  claim if result is some(frame) {
    every id in frame.speakers { @lead_in(id).size <= (old self).lead_in(id).size }
  }

  // Rule 11: a chair who has the floor and is speaking never gives way.
  claim if result is not none { speaking_chairs_stay(old self, @floor) }

  // Who else has the floor.
  claim if result is not none { free_seats_go_to_speech(old self, @floor) }
  claim if result is not none { speech_comes_first(old self, @floor) }
  claim only_rivals_cut_turns_short(old self, @floor)
  claim if result is not none { chairs_break_in(old self, @floor) }
  claim if result is not none { waiting_chairs_come_first(old self, @floor) }

  // A gain starts at zero and never jumps, and nobody is cut off without a fade, even in a
  // stall. `fade_ends_in_time` carries this over a run of frames.
  claim if result is not none { fades_continue(old @floor, @floor) }
  claim if result is some(frame) {
    every id: ParticipantId {
      if (old @floor).gain(id) > 0 { frame.speakers.has(id) }
    }
  }

  // Everybody gives up a frame, and more only while they're catching up. That never costs them part
  // of a frame, or the samples that cover their next delay.
  claim if result is some(frame) { all_moved_on(old self, self, frame.speakers) }
  claim partial_frames_wait(old self, self)
  claim every id: ParticipantId {
    @waiting(id).size >= min((old self).waiting(id).size - @plan.frame_size, @plan.allowance_size)
  }

  if now < @due or now < @ready_at() { return none }

  @begin_frame()
  bids = @bids()
  prove count_speaking(bids) == (old self).speaking_count()
  prove every bid in bids {
    bid.activity == (old self).next_activity(bid.speaker)
      and bid.is_established == (old self).will_be_established(bid.speaker)
      and bid.is_chair == (old self).is_chair(bid.speaker)
  }

  @floor.advance(bids)
  mixes = @mixes()

  // Scoring changed no input, so the mixes are of the samples that were playable at the call.
  prove every seat in @floor.seats {
    @playable(seat.speaker) == (old self).playable(seat.speaker)
      and @is_muted(seat.speaker) == (old self).is_muted(seat.speaker)
  }

  prove every mix in mixes {
    every i in 0..@plan.frame_size {
      if (old self).others_have_only_zeros(mix.listener) { mix.samples[i] == 0 }
    }
  } by {
    zeros_add_nothing(old self, @floor.seats, mix.listener, i)
  }

  speakers = @floor.speakers()
  @end_frame(speakers)
  @due += @plan.frame_time

  notices = notice.between(@announced, speakers)
  @announced = speakers
  Frame { mixes, speakers, notices }
}

spec fn Mixer.gaps_are_marked(self) -> Bool {
  every _, stream in @streams {
    stream.has_frame(@plan) or stream.lead_in.size_after_gap() == 0
  }
}

fn Mixer.begin_frame(edit self) {
  claim every id: ParticipantId {
    @waiting(id) == (old self).waiting(id)
      and @time_behind(id) == (old self).time_behind(id)
      and @is_flowing(id) == (old self).has_frame(id)
      and @playable(id) == (old self).playable(id)
      and @will_bid(id) == (old self).will_bid(id)
  }

  claim every id: ParticipantId {
    if (old @streams).get(id) is some(earlier) and @streams.get(id) is some(later) {
      has_begun(earlier, later, @plan) and identical(later.detector, earlier.next_detector(@plan))
    }
  }

  for _, edit stream in @streams {
    invariant every id: ParticipantId {
      if (old @streams).get(id) is some(earlier) and @streams.get(id) is some(later) {
        if _rest.has(id) {
          identical(later, earlier)
        } else {
          identical(later.detector, earlier.next_detector(@plan))
        }
      }
    }

    stream.begin_frame(@plan)
  }
}

fn Mixer.bids(self) -> List<Bid> {
  claim every id: ParticipantId { @will_bid(id) == result.any(bid => bid.speaker == id) }
  claim result.all_distinct(bid => bid.speaker)
  claim every bid in result {
    @streams.get(bid.speaker) is some(stream)
      and bid.activity == stream.detector.activity_for(@floor.has_seat(bid.speaker))
      and bid.is_established == stream.detector.is_established
      and bid.is_chair == stream.is_chair
  }

  claim count_speaking(result) == @streams.keys().count(id => {
    @will_bid(id)
      and @streams.get(id) is some(stream)
      and stream.detector.activity_for(@floor.has_seat(id)) is :speaking
  })

  // Without this, the count takes a long search.
  prove every speaker, stream in @streams {
    @will_bid(speaker) == (stream.has_frame(@plan) or @floor.has_seat(speaker))
  }

  @streams.filter_map((speaker, stream) => {
    has_seat = @floor.is_seated(speaker)
    if not stream.has_frame(@plan) and not has_seat { return none }
    Bid {
      speaker,
      activity: stream.detector.activity_for(has_seat),
      score: stream.detector.score,
      is_established: stream.detector.is_established,
      is_chair: stream.is_chair,
    }
  })
}

fn Mixer.mixes(self) -> List<Mix> {
  proved require @gaps_are_marked()
  claim result.map(mix => mix.listener) == @streams.keys()
  claim every mix in result { mix.samples.size == @plan.frame_size }
  claim every mix in result {
    every i in 0..@plan.frame_size {
      mix.samples[i] == limited(@floor.seats.sum(seat => @share(seat, mix.listener, i)))
    }
  }

  voices = @floor.seats.map(seat => {
    Voice { speaker: seat.speaker, samples: @streams[seat.speaker].faded_frame(seat.fade, @plan) }
  })

  prove every k, seat in @floor.seats {
    every i in 0..@plan.frame_size {
      not @is_muted(seat.speaker)
        and voices[k].at(i) == faded(@frame_to_play(seat.speaker).get(i) else 0, seat.fade, i)
    }
  }

  sound.mix(voices, @streams.keys(), @plan.frame_size)
}

fn Mixer.end_frame(edit self, speakers: [ParticipantId]) {
  proved require @gaps_are_marked()
  claim every id: ParticipantId { is_tail(@unplayed(id), (old self).unplayed(id)) }
  claim every id in speakers {
    skips_only_quiet((old self).playable(id), @unplayed(id), @plan)
  }

  claim every id: ParticipantId { is_tail(@waiting(id), (old self).waiting(id)) }
  claim partial_frames_wait(old self, self)
  claim all_moved_on(old self, self, speakers)
  claim every id: ParticipantId { @is_flowing(id) == (old self).is_flowing(id) }

  for id, edit stream in @streams { stream.end_frame(@plan, speakers.has(id)) }
}
