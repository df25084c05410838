// Matches a timeline with the caller's notes. Only proofs use this.

import ./keys { Mark }
import ./melody { Note }
import ./promises { Heard }
import ./timeline { Held, Timeline }

spec fn with_pitch(held: Held, notes: [Note]) -> Heard {
  Heard { pitch: notes.get(held.note)?.pitch else -1, start: held.start, length: held.length }
}

pub spec fn heard(played: Timeline, notes: [Note]) -> List<Heard> {
  played.notes.map(held => with_pitch(held, notes))
}

pub spec fn marks_of(played: Timeline, notes: [Note]) -> List<Mark?> {
  played.notes.map(held => notes.get(held.note)?.mark)
}

// Whether a timeline has just these notes, each with its pitch, start, duration and mark.
pub spec fn is_of(played: Timeline, notes: [Note]) -> Bool {
  heard(played, notes) == promises.given(notes)
    and marks_of(played, notes) == promises.marks_in(notes)
}
