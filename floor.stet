// Decides who has the floor, and fades them in and out.

import ./sound { Fade, FrameSize, ParticipantId, full_gain, gain_at }
import ./speech { Activity, Score }

pub type FadeStep = Int where 1 <= it <= full_gain

// Somebody who could be heard in the next frame.
pub data Bid {
  speaker: ParticipantId,
  activity: Activity,
  score: Score,

  // Whether they've been speaking for too long to be a noise that has just started.
  is_established: Bool = false,

  is_chair: Bool = false,
}

// One speaker's hold on the floor, with their fade in the current frame.
pub data Seat { speaker: ParticipantId, fade: Fade }

fn Seat.is_leaving(self) -> Bool { @fade.step < 0 }

type Standing = holding | leaving | unseated

// A speaker keeps their seat until they've faded out, so whoever replaces them waits for that.
pub type Floor {
  pub readonly max_speakers: u32,
  pub readonly seats: List<Seat> = [],
  pub readonly frame_size: FrameSize,
  pub readonly fade_step: FadeStep,
}
  claim @seats.size <= @max_speakers
  claim every seat in @seats { seat.fade.step != 0 }
  claim every j in 0..@seats.size {
    every k in 0..j { @seats[j].speaker != @seats[k].speaker }
  }

// A speaker's gain at the end of the current frame. It's zero for anybody without a seat.
pub spec fn Floor.gain(self, speaker: ParticipantId) -> Int {
  seat = @seats.first_where(seat => seat.speaker == speaker) else return 0
  gain_at(seat.fade, @frame_size)
}

// Whether each gain goes on from where the frame before left it, up or down at the set pace.
// Somebody who has faded out has no seat.
pub spec fn fades_continue(before: Floor, after: Floor) -> Bool {
  every seat in after.seats {
    is_falling = seat.fade.step == -before.fade_step and seat.fade.start > 0
    seat.fade.start == before.gain(seat.speaker)
      and (seat.fade.step == before.fade_step or is_falling)
  }
}

spec fn has_bid(bids: [Bid], speaker: ParticipantId) -> Bool {
  any bid in bids { bid.speaker == speaker }
}

pub spec fn Floor.has_seat(self, speaker: ParticipantId) -> Bool {
  any seat in @seats { seat.speaker == speaker }
}

// Whether somebody is fading in or fully heard.
pub spec fn Floor.is_up(self, speaker: ParticipantId) -> Bool {
  any seat in @seats { seat.speaker == speaker and seat.fade.step > 0 }
}

// Whether somebody who is speaking has a seat unless all are taken, and anybody else can only keep
// one that they had, through a pause.
pub spec fn is_fair_to(
  speaker: ParticipantId,
  activity: Activity,
  before: Floor,
  after: Floor,
) -> Bool {
  match activity {
    :speaking => after.is_up(speaker) or after.seats.size == after.max_speakers
    :pausing => if before.is_up(speaker) {
      after.is_up(speaker) or after.seats.size == after.max_speakers
    } else {
      not after.is_up(speaker)
    }
    :silent => not after.is_up(speaker)
  }
}

// Whether speech comes before anything else, when `speaking` people are speaking. With room for
// them all, none of them is faded out, or waits for more than another's fade. With no room to
// spare, everybody else is faded out.
pub spec fn Floor.puts_speech_first(
  self,
  speaker: ParticipantId,
  activity: Activity,
  speaking: Int,
) -> Bool {
  if activity is not :speaking { return speaking < @max_speakers or not @is_up(speaker) }
  speaking > @max_speakers or @is_up(speaker) or @awaits_fade(speaker)
}

pub spec fn Floor.awaits_fade(self, speaker: ParticipantId) -> Bool {
  not @has_seat(speaker) and any seat in @seats { seat.fade.step < 0 }
}

spec fn Bid.is_speaking_chair(self) -> Bool { @is_chair and @activity is :speaking }

spec fn has_speaking_chair(bids: [Bid], speaker: ParticipantId) -> Bool {
  any bid in bids { bid.speaker == speaker and bid.is_speaking_chair() }
}

// Whether a rival has the right to a holder's seat.
spec fn Floor.may_displace(self, rival: Bid, holder: Bid) -> Bool {
  outdoes = rival.is_established and (rival.is_chair or rival.score > 2 * holder.score)
  rival.activity is :speaking
    and not @is_up(rival.speaker)
    and (holder.activity is :pausing or outdoes)
}

pub spec fn count_speaking(bids: [Bid]) -> Int { bids.count(bid => bid.activity is :speaking) }

pub fn Floor.new(max_speakers: u32, frame_size: FrameSize, fade_step: FadeStep) -> Floor {
  Floor { max_speakers, frame_size, fade_step }
}

pub fn Floor.speakers(self) -> List<ParticipantId> { @seats.map(seat => seat.speaker) }

pub fn Floor.is_seated(self, speaker: ParticipantId) -> Bool {
  claim result == @has_seat(speaker)

  @seats.any(seat => seat.speaker == speaker)
}

// Takes a speaker's seat away with no fade.
pub fn Floor.remove(edit self, speaker: ParticipantId) {
  claim @seats == (old @seats).filter(seat => seat.speaker != speaker)

  @seats.retain(seat => seat.speaker != speaker)
}

// Moves on to the next frame. A seat is kept only with a bid, so the mixer bids for everybody who
// has one, even if they have nothing to play.
pub fn Floor.advance(edit self, bids: [Bid]) {
  proved require bids.all_distinct(bid => bid.speaker)

  claim every seat in @seats { has_bid(bids, seat.speaker) }
  claim fades_continue(old self, self)
  claim every bid in bids {
    if (old self).gain(bid.speaker) > 0 { @has_seat(bid.speaker) }
  }

  claim every bid in bids { is_fair_to(bid.speaker, bid.activity, old self, self) }
  claim every bid in bids {
    @puts_speech_first(bid.speaker, bid.activity, count_speaking(bids))
  }

  claim every bid in bids {
    if (old self).is_up(bid.speaker) and bid.activity is not :silent and not @is_up(bid.speaker) {
      any rival in bids { (old self).may_displace(rival, bid) }
    }
  }

  claim every bid in bids {
    if bid.is_speaking_chair() and (old self).has_seat(bid.speaker) { @is_up(bid.speaker) }
  }

  claim every bid in bids {
    if bid.is_speaking_chair() and bid.is_established and not @is_up(bid.speaker) {
      @awaits_fade(bid.speaker) or every seat in @seats { has_speaking_chair(bids, seat.speaker) }
    }
  }

  claim every bid in bids {
    if bid.is_speaking_chair() and bid.is_established and not @is_up(bid.speaker) {
      every seat in @seats {
        seat.fade.start > 0 or has_speaking_chair(bids, seat.speaker)
      }
    }
  }

  // This comes before any seat is freed, so that a chair can keep theirs to the end of a fade.
  chosen = @choose(bids)
  @finish_frame(bids)
  @steer_fades(chosen)
  @admit(chosen)

  // If a seat is still free, too few were chosen for anybody eligible to have been left out.
  prove if @seats.size < @max_speakers { chosen.size <= @seats.size } by {
    pigeonhole(chosen, bid => bid.speaker, @seats.map(seat => seat.speaker))
  }

  // If every seat is taken by one of the chosen, then all of the chosen have one.
  prove if @seats.size == @max_speakers and @seats.all(seat => seat.fade.step > 0) {
    every bid in chosen { @has_seat(bid.speaker) }
  } by {
    pigeonhole(@seats, seat => seat.speaker, chosen.map(bid => bid.speaker))
  }

  // Only others who had seats come before a chair whose seat was freed, so there's room for them
  // all.
  prove every bid in chosen {
    if bid.is_speaking_chair() and (old self).has_seat(bid.speaker) and not @has_seat(bid.speaker) {
      @seats.size < @max_speakers
    }
  } by {
    prove every seat in @seats { (old self).has_seat(seat.speaker) }
    pigeonhole(@speakers() + [bid.speaker], id => id, (old self).speakers())
  }
}

// Starts each fade from where it got to, and frees the seats that have faded out or have no bid.
fn Floor.finish_frame(edit self, bids: [Bid]) {
  claim every seat in @seats {
    seat.fade.start == (old self).gain(seat.speaker)
      and seat.fade.start > 0
      and has_bid(bids, seat.speaker)
  }

  claim every bid in bids {
    @has_seat(bid.speaker) == ((old self).gain(bid.speaker) > 0)
      and @is_up(bid.speaker) == (old self).is_up(bid.speaker)
  }

  for edit seat in @seats { seat.fade.start = seat.fade.gain_after(@frame_size) }
  @seats.retain(seat => seat.fade.start > 0 and bids.any(bid => bid.speaker == seat.speaker))
}

fn Floor.steer_fades(edit self, chosen: [Bid]) {
  claim @seats.size == old @seats.size
  claim every k, seat in @seats {
    seat.speaker == (old @seats)[k].speaker
      and seat.fade.start == (old @seats)[k].fade.start
      and seat.fade.step == if has_bid(chosen, seat.speaker) { @fade_step } else { -@fade_step }
  }

  for edit seat in @seats {
    is_chosen = chosen.any(bid => bid.speaker == seat.speaker)
    seat.fade.step = if is_chosen { @fade_step } else { -@fade_step }
  }
}

fn Floor.admit(edit self, chosen: [Bid]) {
  claim (old @seats).is_prefix_of(@seats)
  claim every k in old @seats.size..@seats.size {
    has_bid(chosen, @seats[k].speaker) and @seats[k].fade == Fade { start: 0, step: @fade_step }
  }

  claim @seats.size == @max_speakers or every bid in chosen { @has_seat(bid.speaker) }

  // Nobody is seated ahead of a better bid.
  claim every j, bid in chosen {
    @has_seat(bid.speaker)
      or every k in old @seats.size..@seats.size { has_bid(chosen[..j], @seats[k].speaker) }
  }

  for bid in chosen {
    if @seats.size < @max_speakers and not @is_seated(bid.speaker) {
      @seats.push(Seat { speaker: bid.speaker, fade: Fade { start: 0, step: @fade_step } })
    }
  }
}

// Returns the bids that deserve a seat, best first. Of two that tie, the earlier wins.
fn Floor.choose(self, bids: [Bid]) -> List<Bid> {
  proved require bids.all_distinct(bid => bid.speaker)
  claim result.all_distinct(bid => bid.speaker) and result.size <= @max_speakers
  claim every bid in result {
    bids.has(bid) and is_eligible(bid.activity, @standing(bid.speaker))
  }

  claim every bid in bids {
    if is_eligible(bid.activity, @standing(bid.speaker)) {
      result.has(bid) or result.size == @max_speakers
    }
  }

  claim every bid in bids {
    if bid.activity is :speaking and count_speaking(bids) <= @max_speakers { result.has(bid) }
  }

  claim every bid in result {
    bid.activity is :speaking or count_speaking(bids) < @max_speakers
  }

  claim every bid in bids {
    if @is_up(bid.speaker) and bid.activity is not :silent and not result.has(bid) {
      any rival in result { @may_displace(rival, bid) }
    }
  }

  claim every bid in bids {
    if bid.is_speaking_chair() and @has_seat(bid.speaker) { result.has(bid) }
  }

  claim every j, bid in result {
    if bid.is_speaking_chair() and @has_seat(bid.speaker) {
      every k in 0..j { @has_seat(result[k].speaker) }
    }
  }

  // Only another chair comes before one whose speech is established.
  claim every bid in bids {
    if bid.is_speaking_chair() and bid.is_established {
      result.has(bid) or every other in result { other.is_speaking_chair() }
    }
  }

  claim every j, bid in result {
    if bid.is_speaking_chair() and bid.is_established {
      every k in 0..j { result[k].is_speaking_chair() }
    }
  }

  var chosen = bids.filter(bid => is_eligible(bid.activity, @standing(bid.speaker)))
  chosen.sort_by(bid => rank(bid, @standing(bid.speaker)))
  proof speaking_come_first(chosen)

  chosen.truncate(@max_speakers)

  // There's a seat for every holder, so if one is left out, somebody who was chosen has none.
  prove every bid in bids {
    if @has_seat(bid.speaker)
        and chosen.size == @max_speakers
        and not has_bid(chosen, bid.speaker) {
      any rival in chosen { not @has_seat(rival.speaker) }
    }
  } by {
    pigeonhole(chosen + [bid], other => other.speaker, @seats.map(seat => seat.speaker))
  }

  chosen
}

fn Floor.standing(self, speaker: ParticipantId) -> Standing {
  seat = @seats.first_where(seat => seat.speaker == speaker) else return :unseated
  if seat.is_leaving() { :leaving } else { :holding }
}

table is_eligible(activity: Activity, standing: Standing) -> Bool {
  :speaking | _        => true
  :pausing  | :holding => true
  _         | _        => false
}

// Lower is better. A holder's score counts double, so that the floor doesn't flap between two
// similar voices.
fn rank(bid: Bid, standing: Standing) -> (Int, Int) {
  score = if standing is :holding { 2 * bid.score + 1 } else { bid.score }
  (tier(bid.activity, bid.is_chair, standing, bid.is_established), -score)
}

// A sound that has only just begun may be a noise, so however loud, it can't interrupt a speaker.
table tier(activity: Activity, is_chair: Bool, standing: Standing, is_established: Bool) -> Int {
  :speaking | true  | :holding or :leaving | _     => 0
  :speaking | true  | :unseated            | true  => 1
  :speaking | false | :holding             | _     => 2
  :speaking | false | _                    | true  => 2
  :speaking | _     | _                    | false => 3
  _         | _     | _                    | _     => 4
}

proof fn speaking_come_first(bids: [Bid]) {
  require every j in 0..bids.size {
    every k in 0..j {
      if bids[j].activity is :speaking { bids[k].activity is :speaking }
    }
  }

  claim every k, bid in bids { (bid.activity is :speaking) == (k < count_speaking(bids)) }
}
