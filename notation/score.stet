// Checks a melody, and makes every decision about how it's written.

import ./accidentals { Head }
import ./bars { Sound }
import ./keys { Mode, Pitch, Signature, Spelling }
import ./melody { BadDuration, BadPitch, Melody, Note, Problem }
import ./meter { Grid }
import ./rhythm { Piece }
import ./ticks { Fraction }

// There's one head for each piece, which is none for a rest.
pub data WrittenBar { pieces: List<Piece>, heads: List<Head?> }

pub data Score { grid: Grid, bars: List<WrittenBar> }

pub fn write(tune: Melody) -> Score fails Problem {
  grid = tune.meter.grid() catch flaw { fail Problem.bad_meter(flaw) }
  signature = tune.key.signature() else fail Problem.no_key_signature
  start = start_of(tune.pickup, grid.length) catch flaw { fail Problem.bad_pickup(flaw) }
  sounds = sounds_of(tune.notes, start)
  spellings = spell_all(tune.notes, signature, tune.key.mode)

  written = bars.cut(sounds, grid.length, start, tune.ending).map(bar => {
    pieces = rhythm.write(bar, grid)
    heads = accidentals.mark(pieces.map(piece => spellings[try piece.note]), signature)
    WrittenBar { pieces, heads }
  })

  Score { grid, bars: written }
}

// Returns how far into a full bar the melody starts.
fn start_of(pickup: Fraction, bar_length: Int) -> Int fails ticks.Flaw {
  length = ticks.from_fraction(pickup)
  if length == 0 { return 0 }
  if length > bar_length { fail :too_long }
  if not ticks.is_reachable(bar_length - length) { fail :too_fine }
  bar_length - length
}

fn sounds_of(notes: [Note], start: Int) -> List<Sound> fails Problem {
  var sounds = List<Sound>(), position = start
  for index, note in notes {
    length = length_at(position, note.duration) catch flaw {
      fail Problem.bad_duration(BadDuration { index, duration: note.duration, flaw })
    }

    sounds.push(Sound { note: if note.pitch is none { none } else { index }, length })
    position += length
  }

  sounds
}

// Returns a duration in ticks, if it can be written this far into the melody. Every bar is a whole
// number of 64ths, so the same points are reachable in each of them.
fn length_at(position: Int, duration: Fraction) -> Int fails ticks.Flaw {
  length = ticks.from_fraction(duration)
  if length == 0 { fail :not_positive }
  if length < ticks.shortest_triplet { fail :too_fine }
  end = position.checked_add(length) else fail :too_long
  if not ticks.is_reachable(end) { fail :misplaced }
  length
}

// Returns each note's spelling, or none for a rest.
fn spell_all(notes: [Note], signature: Signature, mode: Mode) -> List<Spelling?> fails Problem {
  var pitches = List<Pitch?>()
  for index, note in notes {
    pitches.push(note.pitch.map(pitch => {
      Pitch.of(pitch) else fail Problem.bad_pitch(BadPitch { index, pitch })
    }))
  }

  // A spelling depends on where the melody goes next, past any rests and repeats of the note.
  var spellings = List<Spelling?>.filled(notes.size, none)
  var following: Pitch? = none, next: Pitch? = none
  for index, entry in reverse pitches {
    pitch = entry else continue
    if following != pitch { next = following }
    following = pitch
    spellings[index] = keys.spell(pitch, next, signature, mode)
  }

  spellings
}
