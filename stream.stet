// Cuts one participant's input into frames.

import ./inbox { Inbox }
import ./lead_in { LeadIn }
import ./options { Plan }
import ./sound { Fade }
import ./speech { Detector }

// This much of every run of quiet frames is played, so that words don't run together.
const min_quiet_time = 60ms

pub type Stream {
  pub readonly is_muted: Bool = false,
  pub readonly is_chair: Bool = false,

  // Whether the stream had the last frame in time.
  pub readonly is_flowing: Bool = false,

  pub readonly inbox: Inbox = Inbox(),
  pub readonly detector: Detector,

  // How long `is_behind` has held at the end of every frame.
  pub readonly time_behind: Duration = 0s,

  // Whether the stream had a seat in the last frame.
  pub readonly had_seat: Bool = false,

  // With the floor, this is played before the inbox. Without it, it's where a turn would start.
  pub readonly lead_in: LeadIn = LeadIn(),

  // How long the turn has been playing only quiet frames.
  pub readonly quiet_time: Duration = 0s,
}
  claim if @is_muted { @inbox.waiting().is_empty() and not @is_flowing }
  claim if @is_muted { @lead_in.contents().size == 0 }
  claim @had_seat or @lead_in.size_before_gap == 0

// All the samples that could still be played, in order.
pub spec fn Stream.unplayed(self) -> [i16] { @lead_in.contents() + @inbox.contents() }

// Those that will be left as the next frame begins. Only a speaker's lead-in outlasts a missed
// frame.
pub spec fn Stream.playable(self, plan: Plan) -> [i16] {
  keeps_lead_in = @had_seat or @inbox.contents().size >= plan.frame_size
  if keeps_lead_in { @unplayed() } else { @inbox.contents() }
}

// The frame that some samples begin with, which is empty if there isn't a whole one. So a speaker
// with nothing to play has an empty frame, which adds silence and uses nothing up.
pub spec fn first_frame(samples: [i16], plan: Plan) -> [i16] {
  if samples.size >= plan.frame_size { samples[..plan.frame_size] } else { [] }
}

// Whether the lead-in is whole frames, and no longer than the plan allows.
pub spec fn Stream.fits(self, plan: Plan) -> Bool {
  @lead_in.contents().size <= plan.lead_in_size
    and @lead_in.contents().size % plan.frame_size == 0
    and @lead_in.size_before_gap % plan.frame_size == 0
}

pub fn Stream.new(plan: Plan) -> Stream { Stream { detector: Detector(plan.sample_rate) } }

// Returns how many samples were dropped to make room.
pub fn Stream.push(edit self, samples: [i16], plan: Plan) -> Int {
  if @is_muted { return 0 }
  dropped = @inbox.add(samples, plan.buffer_size)
  if dropped > 0 { @mark_gap() }
  dropped
}

fn Stream.mark_gap(edit self) {
  @lead_in.mark_gap()
  if not @had_seat { @lead_in.forget_before_gap() }
}

// Forgets all the audio that the stream has had, so that none of it can be played after an unmute.
pub fn Stream.mute(edit self, plan: Plan) {
  self = Stream { ..Stream(plan), is_muted: true, is_chair: @is_chair }
}

pub fn Stream.unmute(edit self) { @is_muted = false }

pub fn Stream.set_chair(edit self, is_chair: Bool) { @is_chair = is_chair }

pub fn Stream.has_frame(self, plan: Plan) -> Bool { @inbox.waiting().size >= plan.frame_size }

fn Stream.has_lead_in(self, plan: Plan) -> Bool { @lead_in.samples().size >= plan.frame_size }

fn Stream.can_play(self, plan: Plan) -> Bool { @has_lead_in(plan) or @has_frame(plan) }

fn Stream.frame_to_play(self, plan: Plan) -> [i16] {
  require @can_play(plan)
  claim if @fits(plan) { result == @unplayed()[..plan.frame_size] }

  source = if @has_lead_in(plan) { @lead_in.samples() } else { @inbox.waiting() }
  source[..plan.frame_size]
}

// What a speaker adds to the mix, which is silence if they have nothing to play.
pub fn Stream.faded_frame(self, fade: Fade, plan: Plan) -> List<i16> {
  if not @can_play(plan) { return List.filled(plan.frame_size, i16(0)) }
  fade.apply(@frame_to_play(plan), plan.frame_size)
}

// Only a flowing stream is waited for, so a long stall holds the meeting up just once.
pub fn Stream.is_awaited(self, plan: Plan) -> Bool { @is_flowing and not @has_frame(plan) }

// The detector hears the frame that goes by, and never the lead-in.
pub spec fn Stream.next_detector(self, plan: Plan) -> Detector {
  if @inbox.contents().size < plan.frame_size { return @detector.after_stalling(plan.frame_time) }
  @detector.after_hearing(@inbox.contents()[..plan.frame_size])
}

// Whether a frame that's missed has been marked as a gap, and nothing else has been lost.
pub spec fn has_begun(before: Stream, after: Stream, plan: Plan) -> Bool {
  has_frame = before.inbox.contents().size >= plan.frame_size
  after.inbox.contents() == before.inbox.contents()
    and after.lead_in.contents()
      == if has_frame or before.had_seat { before.lead_in.contents() } else { [] }
    and after.lead_in.size_after_gap()
      == if has_frame { before.lead_in.size_after_gap() } else { 0 }
    and after.had_seat == before.had_seat
    and after.quiet_time == before.quiet_time
}

// Scores the frame that's going by. A speaker with a lead-in plays it later.
pub fn Stream.begin_frame(edit self, plan: Plan) {
  claim @is_flowing == (@inbox.contents().size >= plan.frame_size)
  claim has_begun(old self, self, plan)
  claim identical(@detector, (old self).next_detector(plan))

  @is_flowing = @has_frame(plan)
  if @is_flowing {
    @detector.hear(@inbox.waiting()[..plan.frame_size])
  } else {
    @detector.stall(plan.frame_time)
    @mark_gap()
  }
}

pub spec fn is_tail(tail: [i16], whole: [i16]) -> Bool {
  tail.size <= whole.size and tail == whole[whole.size - tail.size..]
}

pub spec fn is_quiet(samples: [i16], start: Int, end: Int, level: Int) -> Bool {
  0 <= start <= end <= samples.size and every i in start..end { -level <= samples[i] <= level }
}

// Whether a stream has given up a frame, if it had one, and has skipped just what it should.
pub spec fn has_moved_on(before: Stream, after: Stream, plan: Plan, has_seat: Bool) -> Bool {
  stays_behind = before.inbox.contents().size >= plan.allowance_size + 2 * plan.frame_size
  time_behind = if stays_behind { before.time_behind + plan.frame_time } else { 0s }
  is_overdue = stays_behind and time_behind >= plan.buffer_time
  after.time_behind == time_behind
    and after.had_seat == has_seat
    and if has_seat {
      has_played(before, after, plan, is_overdue)
    } else {
      has_gone_unheard(before, after, plan, is_overdue)
    }
}

// Without the floor, a second frame goes by only if the stream is overdue to catch up. Both join
// the lead-in, which a missed frame empties.
spec fn has_gone_unheard(before: Stream, after: Stream, plan: Plan, is_overdue: Bool) -> Bool {
  waiting = before.inbox.contents().size
  used = first_frame(before.inbox.contents(), plan).size
  skipped = if is_overdue { plan.frame_size } else { 0 }
  unbroken = if used == 0 { 0 } else { before.lead_in.size_after_gap() + used + skipped }
  after.inbox.contents().size == waiting - used - skipped
    and after.lead_in.contents().size == min(unbroken, plan.lead_in_size)
    and after.quiet_time == 0s
}

// With the floor, the first frame is played. Once 60 ms of quiet ones have been, the rest of that
// run is skipped until the stream has caught up.
spec fn has_played(before: Stream, after: Stream, plan: Plan, is_overdue: Bool) -> Bool {
  playable = before.playable(plan)
  left = playable.size - first_frame(playable, plan).size
  used = first_frame(before.inbox.contents(), plan).size
  waiting = before.inbox.contents().size - used
  to_make_up = left - waiting
  skippable = to_make_up + if is_overdue { waiting - plan.allowance_size } else { 0 }
  limit = if after.quiet_time >= 60ms { skippable } else { 0 }
  skipped = left - after.unplayed().size

  next_is_quiet = is_quiet(after.unplayed(), 0, plan.frame_size, plan.quiet_level)
  unbroken = if used == 0 { 0 } else { before.lead_in.size_after_gap() + used }
  after.quiet_time == quiet_time_after(before.quiet_time, playable, plan)
    and 0 <= skipped <= limit
    and skipped % plan.frame_size == 0
    and (skipped + plan.frame_size > limit or not next_is_quiet)
    and after.lead_in.contents().size == max(to_make_up - skipped, 0)
    and after.lead_in.size_after_gap() == min(unbroken, after.lead_in.contents().size)
}

// A quiet frame lengthens a run of them, a louder one ends it, and an empty one does neither.
spec fn quiet_time_after(quiet_time: Duration, playable: [i16], plan: Plan) -> Duration {
  if first_frame(playable, plan).size == 0 { return quiet_time }
  plays_quiet = plan.skips_quiet and is_quiet(playable, 0, plan.frame_size, plan.quiet_level)
  if plays_quiet { quiet_time + plan.frame_time } else { 0s }
}

// Whether `after` is shorter than `before` by its first frame, and otherwise only by quiet samples.
pub spec fn skips_only_quiet(before: [i16], after: [i16], plan: Plan) -> Bool {
  is_quiet(before, first_frame(before, plan).size, before.size - after.size, plan.quiet_level)
}

pub spec fn skips_nothing(before: [i16], after: [i16], plan: Plan) -> Bool {
  after.size == before.size - first_frame(before, plan).size
}

// Moves past the frame that was mixed, which `has_seat` is about. Part of a frame stays until the
// rest of it arrives.
pub fn Stream.end_frame(edit self, plan: Plan, has_seat: Bool) {
  proved require @fits(plan) and (@has_frame(plan) or @lead_in.size_after_gap() == 0)
  claim is_tail(@inbox.contents(), (old @inbox).contents())
  claim is_tail(@unplayed(), (old self).unplayed())
  claim (old self).has_frame(plan) or @inbox.contents() == (old @inbox).contents()
  claim if has_seat {
    skips_only_quiet((old self).playable(plan), @unplayed(), plan)
  }

  claim has_moved_on(old self, self, plan, has_seat)
  claim @fits(plan)

  if has_seat { @end_seated_frame(plan) } else { @end_unheard_frame(plan) }
}

// The burst after a stall, or a fast clock, would leave a stream late for good. So once it's
// overdue, it skips every other frame while nobody can hear it, and only quiet ones while they can.
fn Stream.track_time_behind(edit self, plan: Plan) {
  @time_behind = if @is_behind(plan) { @time_behind + plan.frame_time } else { 0s }
}

// Whether a whole frame more is waiting than the allowance explains.
fn Stream.is_behind(self, plan: Plan) -> Bool {
  @inbox.waiting().size >= plan.allowance_size + plan.frame_size
}

// Whether the stream has been behind for so long that it has to catch up. A large packet doesn't do
// that, since it drains within the buffer's time.
fn Stream.is_overdue(self, plan: Plan) -> Bool {
  @is_behind(plan) and @time_behind >= plan.buffer_time
}

fn Stream.end_seated_frame(edit self, plan: Plan) {
  @had_seat = true
  @remove_played_frame(plan)
  @track_time_behind(plan)
  if @quiet_time >= min_quiet_time { @skip_quiet_frames(plan) }
}

fn Stream.remove_played_frame(edit self, plan: Plan) {
  if not @can_play(plan) { return }

  plays_quiet = plan.skips_quiet and starts_quiet(@frame_to_play(plan), plan)
  @quiet_time = if plays_quiet { @quiet_time + plan.frame_time } else { 0s }
  if @has_lead_in(plan) {
    @lead_in.remove(plan.frame_size)
    if @has_frame(plan) { @move_to_lead_in(plan) }
  } else {
    @inbox.remove(plan.frame_size)
  }
}

fn Stream.end_unheard_frame(edit self, plan: Plan) {
  @lead_in.forget_before_gap()
  (@had_seat, @quiet_time) = (false, 0s)
  if @has_frame(plan) { @move_to_lead_in(plan) }

  @track_time_behind(plan)
  if @is_overdue(plan) {
    @detector.hear(@inbox.waiting()[..plan.frame_size])
    @move_to_lead_in(plan)
  }
}

fn Stream.move_to_lead_in(edit self, plan: Plan) {
  require @has_frame(plan)

  @lead_in.add(@inbox.waiting()[..plan.frame_size], plan.lead_in_size)
  @inbox.remove(plan.frame_size)
}

// Skips quiet frames for as long as the stream is late, making up its lead-in first.
fn Stream.skip_quiet_frames(edit self, plan: Plan) {
  // Without this, `end_frame` takes a long search.
  claim if (old self).fits(plan) { @fits(plan) }

  while starts_quiet(@lead_in.samples(), plan) {
    invariant lacks_only_quiet_frames(@lead_in.contents(), (old @lead_in).contents(), plan)
    invariant @lead_in.size_after_gap()
      == min((old @lead_in).size_after_gap(), @lead_in.contents().size)

    @lead_in.remove(plan.frame_size)
  }

  if @has_lead_in(plan) { return }

  while @is_overdue(plan) and starts_quiet(@inbox.waiting(), plan) {
    invariant lacks_only_quiet_frames(@inbox.contents(), (old @inbox).contents(), plan)
    invariant @inbox.contents().size
      >= if (old self).is_overdue(plan) {
        plan.allowance_size
      } else {
        (old @inbox).contents().size
      }

    @detector.hear(@inbox.waiting()[..plan.frame_size])
    @inbox.remove(plan.frame_size)
  }
}

spec fn lacks_only_quiet_frames(tail: [i16], whole: [i16], plan: Plan) -> Bool {
  skipped = whole.size - tail.size
  is_tail(tail, whole)
    and skipped % plan.frame_size == 0
    and is_quiet(whole, 0, skipped, plan.quiet_level)
}

// Whether these samples begin with a whole frame that's quiet.
fn starts_quiet(samples: [i16], plan: Plan) -> Bool {
  claim result == is_quiet(samples, 0, plan.frame_size, plan.quiet_level)

  samples.size >= plan.frame_size
    and samples[..plan.frame_size].all(sample => Int(sample).abs() <= plan.quiet_level)
}
