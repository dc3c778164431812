// Cuts one participant's input into frames.

import ./inbox { Inbox }
import ./options { Plan }
import ./speech { Detector }

// A stream is `idle` before its first frame, and after it has missed one.
pub type State = idle | flowing

pub type Stream {
  pub readonly state: State = :idle,
  pub readonly inbox: Inbox = Inbox(),
  pub readonly detector: Detector,
}

pub fn Stream.new(plan: Plan) -> Stream { Stream { detector: Detector(plan.sample_rate) } }

// Returns how many samples were dropped to make room.
pub fn Stream.push(edit self, samples: [i16], plan: Plan) -> Int {
  @inbox.add(samples, plan.buffer_size)
}

pub fn Stream.has_frame(self, plan: Plan) -> Bool { @inbox.waiting().size >= plan.frame_size }

pub fn Stream.frame(self, plan: Plan) -> [i16] {
  require @has_frame(plan)

  @inbox.waiting()[..plan.frame_size]
}

// Only a flowing stream is waited for, so a long stall holds the meeting up just once.
pub fn Stream.is_awaited(self, plan: Plan) -> Bool { @state is :flowing and not @has_frame(plan) }

// Scores the frame that's about to be mixed.
pub fn Stream.begin_frame(edit self, plan: Plan) {
  if @has_frame(plan) {
    @state = :flowing
    @detector.hear(@inbox.waiting()[..plan.frame_size])
  } else {
    @state = :idle
    @detector.pass_time(plan.frame_time)
  }
}

// Moves past the frame that was mixed. Part of a frame stays until the rest of it arrives.
pub fn Stream.end_frame(edit self, plan: Plan) {
  if @has_frame(plan) { @inbox.remove(plan.frame_size) }
}
