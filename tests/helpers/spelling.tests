// Judges the names and accidentals of a staff that was read back. It's written from the rules in
// NOTES.md and README.md, and works in scale steps, where the package counts fifths.

import music_text { Mark, Note }
import ./reader { Name, Staff, Symbol }

fn semitones_between(low: Name, high: Name) -> Int {
  (high.above_c() - low.above_c()).floor_mod(12)
}

// The semitones in each perfect or minor interval, from a unison to a seventh.
const undiminished = [0, 1, 3, 5, 7, 8, 10]

// Returns a scale note's place in the major scale that has the same notes, from 1 to 7.
fn major_degree(scale: [Name], degree: Int) -> Int {
  for place in 0..7 {
    tonic = scale[(degree - place).floor_mod(7)]
    if scale.map(name => semitones_between(tonic, name)).sorted() == [0, 2, 4, 5, 7, 9, 11] {
      return place + 1
    }
  }

  panic("not a mode of the major scale")
}

fn name_of(pitch: Int, mark: Mark?, next: Int?, scale: [Name]) -> Name {
  if scale.first_where(name => (name.above_c() - pitch) % 12 == 0) is some(name) { return name }

  degree = scale.find_where(name => (name.above_c() - pitch - 1) % 12 == 0)
    else panic("no scale note is a semitone up")
  (below, above) = (scale[(degree + 6) % 7], scale[degree])
  raised = Name { ..below, alteration: below.alteration + 1 }
  lowered = Name { ..above, alteration: above.alteration - 1 }

  if mark == :raised { return raised }
  if mark == :lowered { return lowered }
  if semitones_between(scale[0], above) - 1 < undiminished[degree] { return raised }
  if major_degree(scale, degree) == 7 { return lowered }
  if next == pitch + 1 { return raised }
  if next == pitch - 1 { return lowered }

  // Of C major's other black keys, only E flat is nearer than its sharp.
  if major_degree(scale, degree) == 3 { lowered } else { raised }
}

// Returns the mark of the note that each symbol is a piece of.
fn marks_of(symbols: [Symbol], notes: [Note]) -> List<Mark?> {
  sounded = notes.filter(note => note.pitch is not none)
  var marks = List<Mark?>(), finished = 0
  for symbol in symbols {
    marks.push(if symbol.pitch is none { none } else { sounded[finished].mark })
    if symbol.pitch is not none and not symbol.is_tied { finished += 1 }
  }

  marks
}

// `later` is what's played after the staff, which can decide the names of its last notes.
pub fn check_names(staff: Staff, notes: [Note], later: [Symbol] = []) {
  symbols = staff.symbols()
  (marks, onward) = (marks_of(symbols, notes), symbols + later)
  for at, symbol in symbols {
    pitch = symbol.pitch else continue
    next = onward[at..].first_where(each => each.pitch is some(other) and other != pitch)?.pitch
    expect symbol.name == name_of(pitch, marks[at], next, staff.scale)
  }
}

// `readings` are all of the same bars, as each kind of reader takes them on each pass.
pub fn check_accidentals(readings: [Staff]) {
  symbols = readings.map(staff => staff.symbols())
  for at, symbol in symbols[0] {
    expect symbol.has_accidental == symbols.any(each => each[at].needs_accidental)
  }
}
