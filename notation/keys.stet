// Keys, and how a pitch is spelled in one.
//
// Names are counted along the line of fifths, … Bb F C G D A E B F# …, with C at 0. There a key's
// seven notes are neighbors, a sharp adds 7, and names that are 12 apart sound the same.

pub table Tonic | fifths: Int {
  f_flat        | -8
  c_flat        | -7
  g_flat        | -6
  d_flat        | -5
  a_flat        | -4
  e_flat        | -3
  b_flat        | -2
  f             | -1
  c             | 0
  g             | 1
  d             | 2
  a             | 3
  e             | 4
  b             | 5
  f_sharp       | 6
  c_sharp       | 7
  g_sharp       | 8
  d_sharp       | 9
  a_sharp       | 10
  e_sharp       | 11
  b_sharp       | 12
}

// `tonic` is where the mode's tonic is when its signature has no sharps or flats.
pub table Mode | tonic: Int {
  major        | 0
  minor        | 3
  dorian       | 2
  phrygian     | 4
  lydian       | -1
  mixolydian   | 1
  locrian      | 5
}

pub data Key { tonic: Tonic, mode: Mode = :major }

pub fn Key.new(tonic: Tonic, mode: Mode = :major) -> Key { Key { tonic, mode } }

// The number of sharps in a key signature, or minus the number of flats.
pub type Signature = Int where -7 <= it <= 7

// Returns none for a key such as G sharp major, whose signature would need a double sharp.
internal fn Key.signature(self) -> Signature? { Signature.of(@tonic.fifths - @mode.tonic) }

// A MIDI note number. Middle C is 60.
pub type Pitch = Int where 0 <= it <= 127

pub table Letter | semitones: Int | fifths: Int {
  c              | 0              | 0
  d              | 2              | 2
  e              | 4              | 4
  f              | 5              | -1
  g              | 7              | 1
  a              | 9              | 3
  b              | 11             | 5
}

// Semitones above the plain letter, from a double flat to a double sharp.
pub type Alteration = Int where -2 <= it <= 2

// The octave is the letter's, so middle C is C4 or B sharp 3, and MIDI's lowest pitch can be B
// sharp -2.
pub type Octave = Int where -2 <= it <= 9

pub data Spelling { letter: Letter, alteration: Alteration, octave: Octave }

pub spec fn pitch_of(letter: Letter, alteration: Int, octave: Int) -> Int {
  12 * (octave + 1) + letter.semitones + alteration
}

const letters_by_fifths: [Letter; 7] = [:c, :g, :d, :a, :e, :b, :f]

pub fn name_at(fifths: Int) -> (Letter, Alteration) {
  require -15 <= fifths <= 19  // From F double flat to B double sharp.

  (letters_by_fifths[fifths.floor_mod(7)], (fifths + 1).floor_div(7))
}

// What a key signature does to a letter.
pub fn alteration_in(signature: Signature, letter: Letter) -> Alteration {
  // Sharps are added in the order F C G D A E B, and flats in the opposite order.
  if letter.fifths + 1 < signature { 1 } else if 5 - letter.fifths < -signature { -1 } else { 0 }
}

// Whether a pitch has the key's letter for it, if it's in the key.
pub spec fn follows_key(letter: Letter, pitch: Int, signature: Signature) -> Bool {
  every own: Letter {
    (own.semitones + alteration_in(signature, own) - pitch) % 12 != 0 or letter == own
  }
}

// Names a note outside the key after the scale note below it, or after the one above.
pub type Mark = raised | lowered

// Whether a pitch has the letter that its mark asks for, if it's outside the key. The nearest scale
// notes are then a semitone away on each side.
pub spec fn follows_mark(letter: Letter, pitch: Int, mark: Mark?, signature: Signature) -> Bool {
  asked = mark else return true
  neighbor = if asked == :raised { pitch - 1 } else { pitch + 1 }
  is_scale_note(letter, neighbor, signature)
    or any own: Letter { is_scale_note(own, pitch, signature) }
}

spec fn is_scale_note(letter: Letter, pitch: Int, signature: Signature) -> Bool {
  (letter.semitones + alteration_in(signature, letter) - pitch) % 12 == 0
}

// Spells a pitch. `next` is the next different pitch in the melody. A note that's in the key has
// the key's name, whatever its mark.
pub fn spell(pitch: Pitch, mark: Mark?, next: Int?, signature: Signature, mode: Mode) -> Spelling {
  claim pitch_of(result.letter, result.alteration, result.octave) == pitch
  claim follows_key(result.letter, pitch, signature)
  claim follows_mark(result.letter, pitch, mark, signature)
  claim every letter: Letter {
    if (letter.semitones + alteration_in(signature, letter) - pitch) % 12 == 0 {
      result.letter == letter and result.alteration == alteration_in(signature, letter)
    }
  }

  // Counted from the signature, the key's own notes are at -1 to 5, and the other five are either
  // lowered, at -6 to -2, or raised, 12 further on.
  place = (7 * pitch - signature + 6).floor_mod(12) - 6
  is_raised = place < -1
    and if mark is none { prefers_raised(place, pitch, next, mode) } else { mark == :raised }
  (letter, alteration) = name_at(signature + place + if is_raised { 12 } else { 0 })
  Spelling { letter, alteration, octave: (pitch - alteration).floor_div(12) - 1 }
}

// Guesses whether a note outside the key is the scale note below it raised, and not the one above
// lowered.
fn prefers_raised(lowered: Int, pitch: Pitch, next: Int?, mode: Mode) -> Bool {
  // These would be a lowered fifth, tonic or fourth. They're heard as the raised fourth, as a minor
  // key's leading note and as its major third, whichever way they move.
  if lowered < mode.tonic - 5 { return true }

  // The signature's next flat is too familiar to respell, so G major has F natural and not E sharp.
  if lowered == -2 { return false }
  if next == pitch + 1 { return true }
  if next == pitch - 1 { return false }

  // The name nearer to the key: B flat and E flat in C major, but C sharp and G sharp.
  lowered < -3
}
