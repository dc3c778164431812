// Keeps the frames of one participant's input that have gone by unheard, to be played late.

import ./inbox { Inbox }

// A gap is a frame that was missed, or samples that an overflow dropped. A turn that's under way
// plays on across one, but a new turn mustn't start before it.
pub type LeadIn { frames: Inbox, pub readonly size_before_gap: Size }
  claim @size_before_gap <= @frames.contents().size

pub fn LeadIn.new() -> LeadIn { LeadIn { frames: Inbox(), size_before_gap: 0 } }

// Returns the samples, oldest first.
pub fn LeadIn.samples(self) -> [i16] { @frames.waiting() }

// The same, for claims that can't call ordinary code.
pub spec fn LeadIn.contents(self) -> [i16] { @frames.contents() }

pub spec fn LeadIn.size_after_gap(self) -> Int { @contents().size - @size_before_gap }

// Adds a frame, and keeps the newest `capacity` samples.
pub fn LeadIn.add(edit self, frame: [i16], capacity: Size) {
  dropped = @frames.add(frame, capacity)
  @size_before_gap = max(@size_before_gap - dropped, 0)
}

// Removes the oldest samples.
pub fn LeadIn.remove(edit self, count: Size) {
  require count <= @samples().size

  @frames.remove(count)
  @size_before_gap = max(@size_before_gap - count, 0)
}

pub fn LeadIn.mark_gap(edit self) { @size_before_gap = @samples().size }

pub fn LeadIn.forget_before_gap(edit self) { @remove(@size_before_gap) }
