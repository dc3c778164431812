// Its fades take two frames.
fn floor_for(max_speakers: u32) -> Floor { Floor(max_speakers, 2, full_gain / 4) }

fn speaking(speaker: ParticipantId, score: Score) -> Bid {
  Bid { speaker, activity: :speaking, score, is_established: true }
}

// Returns the speakers in each frame.
fn Floor.run(edit self, frames: Size, bids: [Bid]) -> List<List<ParticipantId>> {
  require Set.of(bids.map(bid => bid.speaker)).size == bids.size

  List.filled_by(frames, _ => {
    @advance(bids)
    @speakers()
  })
}

test "the highest scores get the seats, and a tie goes to the earlier bid" {
  var floor = floor_for(2)
  bids = [speaking(4, 10), speaking(3, 20), speaking(2, 30), speaking(1, 20)]
  expect floor.run(1, bids) == [[2, 3]]
}

test "a free seat isn't given to somebody who isn't speaking" {
  var floor = floor_for(2)
  expect floor.run(1, [Bid { speaker: 1, activity: each(:silent, :pausing), score: 900 }]) == [[]]
}

test "an interrupter needs more than twice the score, and waits for the fade" {
  var floor = floor_for(1)
  expect floor.run(2, [speaking(1, 100)]) == [[1], [1]]
  expect floor.run(3, [speaking(2, 200), speaking(1, 100)]) == [[1], [1], [1]]
  expect floor.run(4, [speaking(1, 100), speaking(2, 210)]) == [[1], [1], [2], [2]]
}

test "a sound that has just begun can have a free or paused seat, but not a speaker's" {
  var floor = floor_for(1)
  faint = Bid { ..speaking(1, 1), is_established: false }
  loud = Bid { ..speaking(2, 30_000), is_established: false }
  expect floor.run(2, [faint]) == [[1], [1]]
  expect floor.run(3, [faint, loud]) == [[1], [1], [1]]
  expect floor.run(3, [Bid { ..faint, activity: :pausing }, loud]) == [[1], [1], [2]]
}

test "a speaker keeps the floor through a pause, until somebody else needs it" {
  var floor = floor_for(1)
  paused = Bid { speaker: 1, activity: :pausing, score: 9000 }
  expect floor.run(1, [speaking(1, 9000)]) == [[1]]
  expect floor.run(3, [paused]) == [[1], [1], [1]]
  expect floor.run(3, [paused, speaking(2, 1)]) == [[1], [1], [2]]
}

test "a silent speaker fades out, and one with no bid goes at once" {
  var floor = floor_for(2)
  expect floor.run(2, [speaking(1, 5), speaking(2, 5)]) == [[1, 2], [1, 2]]
  expect floor.run(3, [Bid { speaker: 1, activity: :silent, score: 0 }]) == [[1], [1], []]
}

test "a speaker who starts again while fading out rises from where they were" {
  var floor = floor_for(1)
  _ = floor.run(2, [speaking(1, 5)])
  floor.advance([Bid { speaker: 1, activity: :silent, score: 0 }])
  floor.advance([speaking(1, 5)])
  expect floor.seats[0].fade == Fade { start: full_gain / 2, step: full_gain / 4 }
}
