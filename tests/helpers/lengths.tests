// The lengths of what a caller gives, in the reader's units.

import music_text { Fraction, Meter, Note }
import ./reader { whole }

pub fn length_of(fraction: Fraction) -> Int { whole * fraction.numerator / fraction.denominator }

pub fn total(notes: [Note]) -> Int { notes.sum(note => length_of(note.duration)) }

// A bar's length. It's in other steps if the number of them in a whole note is given.
pub fn bar_of(meter: Meter, steps: Int = whole) -> Int { steps * meter.beats / meter.unit }

// Whether a point can be reached by 128ths, or by triplet 128ths.
pub fn is_on_grid(position: Int) -> Bool {
  position * 128 % whole == 0 or position * 192 % whole == 0
}
