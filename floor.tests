import random { Rng }

// Its fades take two frames.
fn floor_for(max_speakers: u32) -> Floor { Floor(max_speakers, 2, full_gain / 4) }

fn speaking(speaker: ParticipantId, score: Score) -> Bid {
  Bid { speaker, activity: :speaking, score, is_established: true }
}

fn chair(speaker: ParticipantId, score: Score) -> Bid {
  Bid { ..speaking(speaker, score), is_chair: true }
}

// Returns the speakers in each frame.
fn Floor.run(edit self, frames: Size, bids: [Bid]) -> List<List<ParticipantId>> {
  require Set.of(bids.map(bid => bid.speaker)).size == bids.size

  List.filled_by(frames, _ => {
    @advance(bids)
    @speakers()
  })
}

test "the highest scores get the seats, and a tie goes to the earlier bid" {
  var floor = floor_for(2)
  bids = [speaking(4, 10), speaking(3, 20), speaking(2, 30), speaking(1, 20)]
  expect floor.run(1, bids) == [[2, 3]]
}

test "a free seat isn't given to somebody who isn't speaking" {
  var floor = floor_for(2)
  expect floor.run(1, [Bid { speaker: 1, activity: each(:silent, :pausing), score: 900 }]) == [[]]
}

test "an interrupter needs more than twice the score, and waits for the fade" {
  var floor = floor_for(1)
  expect floor.run(2, [speaking(1, 100)]) == [[1], [1]]
  expect floor.run(3, [speaking(2, 200), speaking(1, 100)]) == [[1], [1], [1]]
  expect floor.run(4, [speaking(1, 100), speaking(2, 210)]) == [[1], [1], [2], [2]]
}

test "a sound that has just begun can have a free or paused seat, but not a speaker's" {
  var floor = floor_for(1)
  faint = Bid { ..speaking(1, 1), is_established: false }
  loud = Bid { ..speaking(2, 30_000), is_established: false }
  expect floor.run(2, [faint]) == [[1], [1]]
  expect floor.run(3, [faint, loud]) == [[1], [1], [1]]
  expect floor.run(3, [Bid { ..faint, activity: :pausing }, loud]) == [[1], [1], [2]]
}

test "a speaker keeps the floor through a pause, until somebody else needs it" {
  var floor = floor_for(1)
  paused = Bid { speaker: 1, activity: :pausing, score: 9000 }
  expect floor.run(1, [speaking(1, 9000)]) == [[1]]
  expect floor.run(3, [paused]) == [[1], [1], [1]]
  expect floor.run(3, [paused, speaking(2, 1)]) == [[1], [1], [2]]
}

test "a silent speaker fades out, and one with no bid goes at once" {
  var floor = floor_for(2)
  expect floor.run(2, [speaking(1, 5), speaking(2, 5)]) == [[1, 2], [1, 2]]
  expect floor.run(3, [Bid { speaker: 1, activity: :silent, score: 0 }]) == [[1], [1], []]
}

test "a speaker who starts again while fading out rises from where they were" {
  var floor = floor_for(1)
  _ = floor.run(2, [speaking(1, 5)])
  floor.advance([Bid { speaker: 1, activity: :silent, score: 0 }])
  floor.advance([speaking(1, 5)])
  expect floor.seats[0].fade == Fade { start: full_gain / 2, step: full_gain / 4 }
}

test "somebody who has paused gives way to a chair before the weakest speaker does" {
  var floor = floor_for(2)
  strong = each(speaking(1, 9000), chair(1, 9000))
  expect floor.run(2, [strong, speaking(2, 5)]) == [[1, 2], [1, 2]]
  expect floor.run(3, [Bid { ..strong, activity: :pausing }, speaking(2, 5), chair(3, 0)])
    == [[1, 2], [1, 2], [2, 3]]
}

test "a chair is heard next, even if the seat was being freed for somebody else" {
  var floor = floor_for(1)
  _ = floor.run(2, [speaking(1, 100)])
  _ = floor.run(1, [speaking(1, 100), speaking(2, 900)])
  expect floor.run(2, [speaking(1, 100), speaking(2, 900), chair(3, 0)]) == [[1], [3]]
}

test "a chair who has only just begun doesn't give way, even to another chair" {
  var floor = floor_for(1)
  faint = Bid { ..chair(2, 0), is_established: false }
  expect floor.run(1, [faint]) == [[2]]
  expect floor.run(3, [each(speaking(1, 30_000), chair(1, 30_000)), faint]) == [[2], [2], [2]]
}

test "a chair who speaks again before their seat is freed keeps it" {
  var floor = floor_for(1)
  faint = Bid { ..chair(2, 0), is_established: each(false, true) }
  rival = each(speaking(1, 30_000), chair(1, 30_000))
  _ = floor.run(2, [faint])
  _ = floor.run(each(1, 2), [rival, Bid { ..faint, activity: :pausing }])
  expect floor.seats[0].is_leaving()
  expect floor.run(3, [rival, faint]) == [[2], [2], [2]]
}

// A slow model of who should be heard, in the order that they'd be seated. It lets in one rival at
// a time.
fn deserving(before: Floor, bids: [Bid]) -> List<ParticipantId> {
  up = before.seats.filter(seat => seat.fade.step > 0).map(seat => seat.speaker)
  var holders = bids.filter(bid => {
    if bid.is_chair and bid.activity is :speaking { return before.speakers().has(bid.speaker) }
    up.has(bid.speaker) and bid.activity is not :silent
  })

  var rivals = bids.filter(bid => bid.activity is :speaking and not holders.has(bid))
  var winners = List<Bid>()
  rivals.sort_by(bid => (not may_break_in(bid), not bid.is_established, -bid.score, bid.speaker))
  for rival in rivals {
    if holders.size + winners.size == before.max_speakers {
      loser = giving_way(holders, rival) else continue
      holders.retain(bid => bid.speaker != loser)
    }

    winners.push(rival)
  }

  (holders.sorted_by(bid => -bid.score) + winners).map(bid => bid.speaker)
}

fn may_break_in(bid: Bid) -> Bool { bid.is_chair and bid.is_established }

fn giving_way(holders: [Bid], rival: Bid) -> ParticipantId? {
  weakest_first = holders.sorted_by(bid => (bid.score, -Int(bid.speaker)))
  if weakest_first.first_where(bid => bid.activity is :pausing) is some(bid) { return bid.speaker }
  weakest = try weakest_first.first_where(bid => not bid.is_chair)
  if may_break_in(rival) { return weakest.speaker }
  if rival.is_established and rival.score > 2 * weakest.score { weakest.speaker } else { none }
}

// The scores are coarse, so that ties and exact doubles are common.
fn any_bid(edit rng: Rng, speaker: ParticipantId, chair_percent: Int) -> Bid? {
  if rng.below(10) == 0 { return none }
  activity = [Activity.silent, :pausing, :speaking, :speaking, :speaking][rng.below(5)]
  is_chair = rng.below(100) < chair_percent
  Bid { speaker, activity, score: 100 * rng.below(8), is_established: rng.below(3) > 0, is_chair }
}

test "the floor goes to the same people as in the model" (seed: u32) {
  var rng = random.new(seed), floor = floor_for(each(1, 2, 3))
  var people = List<Bid?>.filled(6, none)
  chair_percent = each(0, 20, 60)
  for _ in 0..200 {
    for id, edit bid in people {
      if rng.below(4) == 0 { bid = any_bid(edit rng, u64(id), chair_percent) }
    }

    bids = people.filter_map(bid => bid)
    wanted = deserving(floor, bids)
    staying = floor.seats
      .filter(seat => seat.fade.gain_after(2) > 0 and people[Int(seat.speaker)] is not none)
      .map(seat => seat.speaker)
    queue = staying + wanted.filter(id => not staying.has(id))

    floor.advance(bids)
    expect floor.speakers() == queue.first_items(floor.max_speakers)
    expect floor.seats.all(seat => (seat.fade.step > 0) == wanted.has(seat.speaker))
  }
}
