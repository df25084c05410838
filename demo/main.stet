// Prints a small collection of tunes, and then shows how a duration that can't be notated is
// reported.

import music_text { Fraction, Key, Melody, Meter, Note, to_abc }

// Makes notes from pairs of a MIDI pitch and a number of steps, with `steps` in a whole note.
fn notes_from(pairs: [(Int, Int)], steps: Int) -> List<Note> {
  pairs.map(((pitch, count)) => Note(pitch, Fraction(count, steps)))
}

// A pickup, a closing partial bar, and a minor key's raised notes.
fn greensleeves() -> Melody {
  pitches = [69, 72, 74, 76, 77, 76, 74, 71, 67, 69, 71, 72, 71, 69, 68, 66, 68, 69, 69]
  lengths = [2, 4, 2, 3, 1, 2, 4, 2, 3, 1, 2, 3, 1, 2, 3, 1, 2, 6, 4]
  Melody {
    title: "Greensleeves",
    key: Key(:a, :minor),
    meter: Meter(6, 8),
    pickup: Fraction(1, 8),
    ending: :partial_bar,
    notes: notes_from(List.filled_by(pitches.size, at => (pitches[at], lengths[at])), 16),
  }
}

// Triplets, and ties over the beat and the bar line.
fn blues() -> Melody {
  call = notes_from([(65, 2), (68, 1), (70, 1), (71, 1), (72, 4), (75, 2), (72, 7)], 12)
  answer = notes_from([(70, 2), (68, 2), (65, 2), (63, 3), (65, 6)], 12)
  Melody {
    number: 2,
    title: "A blues lick",
    key: Key(:f),
    meter: Meter(4, 4),
    notes: call + [Note.rest(Fraction(1, 2))] + answer,
  }
}

// An uneven meter, with its groups given.
fn dance() -> Melody {
  Melody {
    number: 3,
    title: "A dance in seven",
    key: Key(:e, :dorian),
    meter: Meter(7, 8, [2, 2, 3]),
    notes: notes_from(
      [(64, 1), (66, 1), (67, 1), (69, 2), (71, 1), (73, 1), (74, 4), (75, 3), (76, 7)],
      8,
    ),
  }
}

fn main() {
  for melody in [greensleeves(), blues(), dance()] { Console.print(to_abc(melody)) }

  quintuplet = Melody { key: Key(:c), meter: Meter(4, 4), notes: [Note(60, Fraction(1, 20))] }
  _ = to_abc(quintuplet) catch problem { Console.print("% {problem}") }
}
