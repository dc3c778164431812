// Cuts one participant's input into frames.

import ./inbox { Inbox }
import ./lead_in { LeadIn }
import ./options { Plan }
import ./speech { Activity, Detector }

// This much of every pause is played, so that words don't run together.
const shortest_pause = 60ms

pub type Stream {
  pub readonly is_muted: Bool = false,

  // Whether the stream had the last frame in time.
  pub readonly is_flowing: Bool = false,

  pub readonly inbox: Inbox = Inbox(),
  pub readonly detector: Detector,

  // How long more samples have been waiting than the allowance explains.
  pub readonly time_behind: Duration = 0s,

  // Whether the stream was heard in the last frame.
  pub readonly has_floor: Bool = false,

  // With the floor, this is played before the inbox. Without it, it's where a turn would start.
  pub readonly lead_in: LeadIn = LeadIn(),

  // How long the turn has been playing only quiet frames.
  pub readonly quiet_time: Duration = 0s,
}
  claim if @is_muted { @inbox.waiting().is_empty() and not @is_flowing }

pub fn Stream.new(plan: Plan) -> Stream { Stream { detector: Detector(plan.sample_rate) } }

// Returns how many samples were dropped to make room.
pub fn Stream.push(edit self, samples: [i16], plan: Plan) -> Int {
  if @is_muted { return 0 }
  dropped = @inbox.add(samples, plan.buffer_size)
  if dropped > 0 { @mark_gap() }
  dropped
}

fn Stream.mark_gap(edit self) {
  @lead_in.mark_gap()
  if not @has_floor { @lead_in.forget_before_gap() }
}

// Forgets all that the stream has been given, so that none of it can be played after an unmute.
pub fn Stream.mute(edit self, plan: Plan) { self = Stream { ..Stream(plan), is_muted: true } }

pub fn Stream.unmute(edit self) { @is_muted = false }

pub fn Stream.has_frame(self, plan: Plan) -> Bool { @inbox.waiting().size >= plan.frame_size }

fn Stream.has_lead_in(self, plan: Plan) -> Bool { @lead_in.samples().size >= plan.frame_size }

pub fn Stream.can_play(self, plan: Plan) -> Bool { @has_lead_in(plan) or @has_frame(plan) }

pub fn Stream.frame_to_play(self, plan: Plan) -> [i16] {
  require @can_play(plan)

  source = if @has_lead_in(plan) { @lead_in.samples() } else { @inbox.waiting() }
  source[..plan.frame_size]
}

// Only a flowing stream is waited for, so a long stall holds the meeting up just once.
pub fn Stream.is_awaited(self, plan: Plan) -> Bool { @is_flowing and not @has_frame(plan) }

// What the detector will make of the next frame. Without one, there's nothing to hear.
pub spec fn Stream.next_activity(self, plan: Plan) -> Activity {
  if @inbox.contents().size < plan.frame_size { return :silent }
  @detector.after_hearing(@inbox.contents()[..plan.frame_size]).activity()
}

pub spec fn Stream.will_be_established(self, plan: Plan) -> Bool {
  @inbox.contents().size >= plan.frame_size
    and @detector.after_hearing(@inbox.contents()[..plan.frame_size]).is_established
}

// Scores the frame that's going by. A speaker with a lead-in plays it later.
pub fn Stream.begin_frame(edit self, plan: Plan) {
  claim @is_flowing == (@inbox.contents().size >= plan.frame_size)
  claim if @is_flowing { @detector.activity() == (old self).next_activity(plan) }
  claim if @is_flowing {
    @detector.is_established == (old self).will_be_established(plan)
  }

  @is_flowing = @has_frame(plan)
  if @is_flowing {
    @detector.hear(@inbox.waiting()[..plan.frame_size])
  } else {
    @detector.stall(plan.frame_time)
    @mark_gap()
  }
}

pub spec fn is_tail(tail: [i16], whole: [i16]) -> Bool {
  tail.size <= whole.size and tail == whole[whole.size - tail.size..]
}

// Whether a stream has given up a frame, if it had one. It skips a second one only if it has been
// behind for the buffer's time without a break, and doesn't have the floor.
pub spec fn has_moved_on(before: Stream, after: Stream, plan: Plan, has_floor: Bool) -> Bool {
  waiting = before.inbox.contents().size
  is_behind = waiting >= plan.allowance_size + 2 * plan.frame_size
  time_behind = if is_behind { before.time_behind + plan.frame_time } else { 0s }
  skips = is_behind and time_behind >= plan.buffer_time and not has_floor
  used = if waiting >= plan.frame_size { plan.frame_size } else { 0 }
  skipped = if skips { plan.frame_size } else { 0 }
  after.time_behind == time_behind and after.inbox.contents().size == waiting - used - skipped
}

// Moves past the frame that was mixed. Part of a frame stays until the rest of it arrives.
pub fn Stream.end_frame(edit self, plan: Plan, has_floor: Bool) {
  claim is_tail(@inbox.contents(), (old @inbox).contents())
  claim has_moved_on(old self, self, plan, has_floor)

  if has_floor { @end_played_frame(plan) } else { @end_unheard_frame(plan) }

  // The burst after a stall, or a fast clock, would leave a stream late for good. So it skips every
  // other frame while nobody can hear it, and only its pauses while they can.
  @time_behind = if @has_frame_to_spare(plan) { @time_behind + plan.frame_time } else { 0s }
  if has_floor {
    if @quiet_time >= shortest_pause { @skip_pause(plan) }
  } else if @is_behind(plan) {
    @detector.hear(@inbox.waiting()[..plan.frame_size])
    @move_to_lead_in(plan)
  }
}

fn Stream.has_frame_to_spare(self, plan: Plan) -> Bool {
  @inbox.waiting().size >= plan.allowance_size + plan.frame_size
}

// A large packet isn't mistaken for being behind, since it drains within the buffer's time.
fn Stream.is_behind(self, plan: Plan) -> Bool {
  @has_frame_to_spare(plan) and @time_behind >= plan.buffer_time
}

fn Stream.end_played_frame(edit self, plan: Plan) {
  require @can_play(plan)

  @has_floor = true
  is_pause = plan.skips_pauses and starts_quiet(@frame_to_play(plan), plan)
  @quiet_time = if is_pause { @quiet_time + plan.frame_time } else { 0s }
  if @has_lead_in(plan) {
    @lead_in.remove(plan.frame_size)
    if @has_frame(plan) { @move_to_lead_in(plan) }
  } else {
    @inbox.remove(plan.frame_size)
  }
}

fn Stream.end_unheard_frame(edit self, plan: Plan) {
  @lead_in.forget_before_gap()
  (@has_floor, @quiet_time) = (false, 0s)
  if @has_frame(plan) { @move_to_lead_in(plan) }
}

fn Stream.move_to_lead_in(edit self, plan: Plan) {
  require @has_frame(plan)

  @lead_in.add(@inbox.waiting()[..plan.frame_size], plan.lead_in_size)
  @inbox.remove(plan.frame_size)
}

// Skips quiet frames for as long as the stream is late, making up its lead-in first.
fn Stream.skip_pause(edit self, plan: Plan) {
  while starts_quiet(@lead_in.samples(), plan) { @lead_in.remove(plan.frame_size) }
  if @has_lead_in(plan) { return }

  while @is_behind(plan) and starts_quiet(@inbox.waiting(), plan) {
    @detector.hear(@inbox.waiting()[..plan.frame_size])
    @inbox.remove(plan.frame_size)
  }
}

// Whether these samples begin with a whole frame that's quiet.
fn starts_quiet(samples: [i16], plan: Plan) -> Bool {
  samples.size >= plan.frame_size
    and samples[..plan.frame_size].all(sample => Int(sample).abs() <= plan.quiet_level)
}
