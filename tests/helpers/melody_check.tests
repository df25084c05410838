// Writes a melody, reads the text back, and compares it with what went in.

import music_text { Melody, Meter, Note, to_abc }
import ./beat
import ./lengths { bar_of, length_of, total }
import ./reader { Staff, is_one_symbol, read_staff }
import ./spelling

pub data Heard { pitch: Int, start: Int, length: Int }

pub fn notes_given(notes: [Note]) -> List<Heard> {
  var heard = List<Heard>(), start = 0
  for note in notes {
    length = length_of(note.duration)
    if note.pitch is some(pitch) { heard.push(Heard { pitch, start, length }) }
    start += length
  }

  heard
}

pub fn notes_read(staff: Staff) -> List<Heard> {
  var heard = List<Heard>(), is_tied = false
  for symbol in staff.symbols() {
    if is_tied {
      edit last = heard[heard.size - 1]
      expect symbol.pitch == last.pitch
      last.length += symbol.length
    } else if symbol.pitch is some(pitch) {
      heard.push(Heard { pitch, start: symbol.start, length: symbol.length })
    }

    is_tied = symbol.is_tied
    expect not (is_tied and symbol.pitch is none)
  }

  expect not is_tied
  heard
}

// The lengths that the bars should have.
fn bar_lengths(melody: Melody) -> List<Int> {
  full = bar_of(melody.meter)
  var lengths = List<Int>(), left = total(melody.notes)
  var room = if melody.pickup.numerator == 0 { full } else { length_of(melody.pickup) }
  while left > 0 {
    lengths.push(if melody.ending == :partial_bar { min(room, left) } else { room })
    left -= room
    room = full
  }

  lengths
}

// The readers pass over line breaks, but in ABC a blank line would end the tune.
fn check_lines(text: Str, has_pickup: Bool) {
  lines = text.lines()[5..]
  for at, line in lines {
    room = if at == 0 and has_pickup { 5 } else { 4 }
    if at < lines.size - 1 {
      expect line.count("|") == room and line.ends_with(" |")
    } else {
      expect line.count("|") <= room and line.ends_with(" |]")
    }
  }

  expect text.ends_with("\n")
}

pub fn check(melody: Melody) {
  text = to_abc(melody)
  (staff, spread) = (read_staff(text, false), read_staff(text, true))
  given = notes_given(melody.notes)
  expect notes_read(staff) == given
  expect notes_read(spread) == given
  expect staff.bar_length == bar_of(melody.meter)
  expect staff.bars.map(bar => bar.sum(symbol => symbol.length)) == bar_lengths(melody)

  check_lines(text, 0 < length_of(melody.pickup) < staff.bar_length)
  check_beats(staff, length_of(melody.pickup), melody.meter)
  spelling.check_names(staff, melody.notes)
  spelling.check_accidentals([staff, spread])
}

pub fn check_beats(staff: Staff, pickup: Int, meter: Meter) {
  for symbol in staff.symbols() { expect is_one_symbol(symbol.written) }
  for bar in beat.place(staff, pickup) {
    beat.check_splits(bar, meter)
    beat.check_triplet_ties(bar, meter)
    beat.check_beams(bar, meter)
  }
}
