// Tells the caller when the floor changes hands.

import ./sound { ParticipantId }

pub type Change = took_floor | left_floor
pub data Notice { speaker: ParticipantId, change: Change }

// Whether there's a notice for each change from `before` to `after`, and for nothing else.
pub spec fn are_exact(notices: [Notice], before: [ParticipantId], after: [ParticipantId]) -> Bool {
  every notice: Notice {
    notices.has(notice) == match notice.change {
      :took_floor => after.has(notice.speaker) and not before.has(notice.speaker)
      :left_floor => before.has(notice.speaker) and not after.has(notice.speaker)
    }
  }
}

// Whether nobody has two notices, and all those who left come before any who came.
pub spec fn are_in_order(notices: [Notice]) -> Bool {
  notices.all_distinct(notice => notice.speaker) and every i in 1..notices.size {
    notices[i - 1].change is :left_floor or notices[i].change is :took_floor
  }
}

// Those who left come first, so a caller who follows the notices never has too many speakers.
pub fn between(before: [ParticipantId], after: [ParticipantId]) -> List<Notice> {
  claim are_exact(result, before, after)
  claim if before.all_distinct(id => id) and after.all_distinct(id => id) { are_in_order(result) }

  left = before.filter(speaker => not after.has(speaker))
  came = after.filter(speaker => not before.has(speaker))
  left.map(speaker => Notice { speaker, change: :left_floor })
    + came.map(speaker => Notice { speaker, change: :took_floor })
}
