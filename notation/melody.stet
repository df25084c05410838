// What the caller supplies, and what can be wrong with it.

import ./bars { Ending }
import ./keys { Key, Mark }
import ./meter { Meter }
import ./ticks { Fraction }

// `pitch` is a MIDI note number from 0 to 127, where middle C is 60. It's none for a rest.
// `mark` chooses the name of a note outside the key, and does nothing for any other note or a rest.
pub data Note { pitch: Int?, duration: Fraction, mark: Mark? = none }

pub fn Note.new(pitch: Int, duration: Fraction, mark: Mark? = none) -> Note {
  Note { pitch, duration, mark }
}

pub fn Note.rest(duration: Fraction) -> Note { Note { pitch: none, duration } }

pub data Melody {
  notes: List<Note>,
  key: Key,
  meter: Meter,
  // The length of the opening partial bar, or 0 to start on the first beat.
  pickup: Fraction = Fraction { numerator: 0, denominator: 1 },
  ending: Ending = :fill_with_rests,
  // One line of text.
  title: Text = "",
  // Tells the tunes of a collection apart.
  number: Size = 1,
}

// Each `index` is a position in the melody's notes, counted from 0.
pub type Problem =
  | bad_duration(BadDuration)
  | bad_pitch(BadPitch)
  | bad_pickup(ticks.Flaw)
  | bad_meter(meter.Flaw)
  | no_key_signature
  | bad_title
  // Holds the limit that the melody is over.
  | too_many_beats(Size)

pub data BadDuration { index: Size, duration: Fraction, flaw: ticks.Flaw }
pub data BadPitch { index: Size, pitch: Int }

pub Problem is Shown {
  fn text(self) -> Text {
    match self {
      :bad_duration(bad) => {
        "can't write the duration {bad.duration} of notes[{bad.index}]: {bad.flaw.explanation}"
      }
      :bad_pitch(bad) => "the pitch {bad.pitch} of notes[{bad.index}] isn't from 0 to 127"
      :bad_pickup(:too_long) => "can't write the pickup: it's longer than a bar"
      :bad_pickup(flaw) => "can't write the pickup: {flaw.explanation}"
      :bad_meter(flaw) => "can't write the meter: {flaw.explanation}"
      :no_key_signature => "the key would need more than seven sharps or flats"
      :bad_title => "the title has a line break or another control character"
      :too_many_beats(limit) => "the melody has more beats than max_beats, which is {limit}"
    }
  }
}
