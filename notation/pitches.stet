// Checks that the pitches are in range, and spells them.

import ./keys { Mode, Pitch, Signature, Spelling }
import ./lookahead { Ahead }
import ./melody { BadPitch, Note }
import ./promises

// Whether a spelling has a note's pitch, and the letter that the key or the note's mark asks for.
pub spec fn is_right(entry: Spelling?, note: Note, signature: Signature) -> Bool {
  spelling = entry else return note.pitch is none
  note.pitch is some(pitch)
    and keys.pitch_of(spelling.letter, spelling.alteration, spelling.octave) == pitch
    and keys.follows_key(spelling.letter, pitch, signature)
    and keys.follows_mark(spelling.letter, pitch, note.mark, signature)
}

// Returns each note's spelling, or none for a rest. `after` is what's ahead at their end.
pub fn spell_all(
  notes: [Note],
  signature: Signature,
  mode: Mode,
  after: Ahead = Ahead {},
) -> List<Spelling?> fails BadPitch {
  claim if succeeds {
    result.size == notes.size
      and every at, entry in result { is_right(entry, notes[at], signature) }
  }

  claim if succeeds {
    every note in notes { promises.is_good_pitch(note) }
  }

  claim if fails bad { promises.is_out_of_range(bad, notes) }

  var pitches = List<Pitch?>()
  for index, note in notes {
    invariant pitches.size == index and every at, entry in pitches { entry == notes[at].pitch }

    pitches.push(note.pitch.map(pitch => { Pitch.of(pitch) else fail BadPitch { index, pitch } }))
  }

  // A spelling depends on where the melody goes next, past any rests and repeats of the note.
  var spellings = List<Spelling?>.filled(notes.size, none)
  var ahead = after
  for index, entry in reverse pitches {
    pitch = entry else continue
    ahead = ahead.from_pitch(pitch)
    spellings[index] = keys.spell(pitch, notes[index].mark, ahead.next, signature, mode)
  }

  spellings
}
