// Holds one participant's samples from when they arrive until they're mixed.

// The first `used` samples are finished with. They're removed in bulk, so that small pushes to a
// full inbox don't each move all of it.
pub type Inbox { samples: List<i16>, used: Size } where used <= samples.size

pub fn Inbox.new() -> Inbox { Inbox { samples: [], used: 0 } }

// Returns the samples that are waiting, oldest first.
pub fn Inbox.waiting(self) -> [i16] { @samples[@used..] }

// The same, for claims that can't call ordinary code.
pub spec fn Inbox.contents(self) -> [i16] { @samples[@used..] }

// Adds samples, and keeps the newest `capacity`, since stale audio is of no use in a live meeting.
// Returns how many were dropped.
pub fn Inbox.add(edit self, samples: [i16], capacity: Size) -> Int {
  spec all = (old self).waiting() + samples

  claim result == max(all.size - capacity, 0)
  claim @waiting() == all[result..]

  dropped = max(@waiting().size + samples.size - capacity, 0)
  @remove(min(dropped, @waiting().size))
  @samples.extend(samples.last_items(capacity))
  dropped
}

// Removes the oldest samples.
pub fn Inbox.remove(edit self, count: Size) {
  require count <= @waiting().size
  claim @waiting() == (old self).waiting()[count..]

  @used += count
  if @used >= @samples.size - @used { @samples.remove_range(0, replace(edit @used, 0)) }
}
