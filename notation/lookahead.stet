// Finds the pitches that follow a note, which decide its name if it's outside the key.

import ./melody { Note }
import ./tune { Part }

// Where the music goes from some point: the first pitch, and the next one that's different.
pub data Ahead { first: Int? = none, next: Int? = none }

// What's ahead at a note of this pitch, if this is what's ahead after it.
pub fn Ahead.from_pitch(self, pitch: Int) -> Ahead {
  if @first == pitch { self } else { Ahead { first: pitch, next: @first } }
}

// What's ahead at the start of these notes, if this is what's ahead at their end.
fn Ahead.from_start_of(self, notes: [Note]) -> Ahead {
  var ahead = self
  for note in reverse notes {
    if note.pitch is some(pitch) { ahead = ahead.from_pitch(pitch) }
  }

  ahead
}

// Where the music goes after a part's notes and after each ending, the first time they're played.
pub data Aheads { body: Ahead, first: Ahead = Ahead {}, second: Ahead = Ahead {} }

pub fn past_each(parts: [Part]) -> List<Aheads> {
  claim result.size == parts.size

  var found = List.filled(parts.size, Aheads { body: Ahead {} }), after = Ahead {}
  for index, part in reverse parts {
    found[index] = match part.repeat {
      :once => Aheads { body: after }
      :twice => Aheads { body: after.from_start_of(part.notes) }
      :with_endings(endings) => {
        first = after.from_start_of(endings.second).from_start_of(part.notes)
        Aheads { body: first.from_start_of(endings.first), first, second: after }
      }
    }

    after = found[index].body.from_start_of(part.notes)
  }

  found
}
