// Decides who has the floor, and fades them in and out.

import ./sound { Fade, FrameSize, ParticipantId, full_gain, gain_at }
import ./speech { Activity, Score }

pub type FadeStep = Int where 1 <= it <= full_gain

// Somebody who could be heard in the next frame.
pub data Bid { speaker: ParticipantId, activity: Activity, score: Score }

// A place on the floor, with its speaker's fade in the current frame.
pub data Seat { speaker: ParticipantId, fade: Fade }

fn Seat.is_leaving(self) -> Bool { @fade.step < 0 }

// A speaker keeps their seat until they've faded out, so whoever replaces them waits for that.
pub type Floor {
  pub readonly max_speakers: u32,
  pub readonly seats: List<Seat> = [],
  pub readonly frame_size: FrameSize,
  pub readonly fade_step: FadeStep,
}
  claim @seats.size <= @max_speakers
  claim every j in 0..@seats.size {
    every k in 0..j { @seats[j].speaker != @seats[k].speaker }
  }

// A speaker's gain at the end of the current frame. It's zero for anybody without a seat.
pub spec fn Floor.gain(self, speaker: ParticipantId) -> Int {
  seat = @seats.first_where(seat => seat.speaker == speaker) else return 0
  gain_at(seat.fade, @frame_size)
}

// Whether each gain goes on from where the frame before left it, up or down at the set pace.
// Somebody who has faded out has no seat.
pub spec fn fades_continue(before: Floor, after: Floor) -> Bool {
  every seat in after.seats {
    is_falling = seat.fade.step == -before.fade_step and seat.fade.start > 0
    seat.fade.start == before.gain(seat.speaker)
      and (seat.fade.step == before.fade_step or is_falling)
  }
}

pub fn Floor.new(max_speakers: u32, frame_size: FrameSize, fade_step: FadeStep) -> Floor {
  Floor { max_speakers, frame_size, fade_step }
}

pub fn Floor.speakers(self) -> List<ParticipantId> { @seats.map(seat => seat.speaker) }

// Takes a speaker's seat away with no fade.
pub fn Floor.remove(edit self, speaker: ParticipantId) {
  claim @seats == (old @seats).filter(seat => seat.speaker != speaker)

  @seats.retain(seat => seat.speaker != speaker)
}

// Moves on to the next frame. A speaker with no bid has no audio to fade out, and goes at once.
pub fn Floor.advance(edit self, bids: [Bid]) {
  claim every seat in @seats { bids.any(bid => bid.speaker == seat.speaker) }
  claim fades_continue(old self, self)
  claim every bid in bids {
    if (old self).gain(bid.speaker) > 0 { @seats.any(seat => seat.speaker == bid.speaker) }
  }

  for edit seat in @seats { seat.fade.start = seat.fade.gain_after(@frame_size) }
  @seats.retain(seat => seat.fade.start > 0 and bids.any(bid => bid.speaker == seat.speaker))

  chosen = @choose(bids)
  for edit seat in @seats {
    is_chosen = chosen.any(bid => bid.speaker == seat.speaker)
    seat.fade.step = if is_chosen { @fade_step } else { -@fade_step }
  }

  for bid in chosen {
    if @seats.size < @max_speakers and not @seats.any(seat => seat.speaker == bid.speaker) {
      @seats.push(Seat { speaker: bid.speaker, fade: Fade { start: 0, step: @fade_step } })
    }
  }
}

// Returns the bids that deserve a seat, best first. Of two that tie, the earlier wins.
fn Floor.choose(self, bids: [Bid]) -> List<Bid> {
  var chosen = bids.filter(bid => is_eligible(bid.activity, @is_held_by(bid.speaker)))
  chosen.sort_by(bid => rank(bid, @is_held_by(bid.speaker)))
  chosen.truncate(@max_speakers)
  chosen
}

fn Floor.is_held_by(self, speaker: ParticipantId) -> Bool {
  @seats.any(seat => seat.speaker == speaker and not seat.is_leaving())
}

table is_eligible(activity: Activity, is_holder: Bool) -> Bool {
  :speaking | _    => true
  :pausing  | true => true
  _         | _    => false
}

// Lower is better. Anybody who's speaking comes before somebody who has paused. A holder's score
// counts double, so that the floor doesn't flap between two similar voices.
fn rank(bid: Bid, is_holder: Bool) -> (Bool, Int) {
  (bid.activity is not :speaking, if is_holder { -2 * bid.score - 1 } else { -bid.score })
}
