// Tells the caller when the floor changes hands.

import ./sound { ParticipantId }

pub type Change = took_floor | left_floor
pub data Notice { speaker: ParticipantId, change: Change }

// Those who left come first, so a caller who follows the notices never has too many speakers.
pub fn between(before: [ParticipantId], after: [ParticipantId]) -> List<Notice> {
  left = before.filter(speaker => not after.has(speaker))
  came = after.filter(speaker => not before.has(speaker))
  left.map(speaker => Notice { speaker, change: :left_floor })
    + came.map(speaker => Notice { speaker, change: :took_floor })
}
