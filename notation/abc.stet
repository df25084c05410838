// Prints a score in the syntax of ABC 2.1.

import ./accidentals { Head }
import ./keys { Alteration, Key, Mode }
import ./melody { Melody, Problem }
import ./meter { Grid }
import ./promises
import ./rhythm { Piece }
import ./score { Score, WrittenBar }
import ./ticks { Value }

const bars_per_line = 4

pub fn text(tune: Melody, written: Score) -> Text fails Problem {
  proved require every bar in written.bars { bar.fits(written.grid) }

  var out = header(tune)
  for at, bar in written.bars {
    // A pickup is bar 0, so that the lines after it still follow the phrases.
    bar_number = if written.bars[0].pieces[0].start > 0 { at } else { at + 1 }
    next_bar = written.bars.get(at + 1)
    add_bar(edit out, bar, next_bar?.pieces.first()?.note, written.grid)
    ends_line = bar_number > 0 and bar_number % bars_per_line == 0
    out.add(if next_bar is none { " |]\n" } else if ends_line { " |\n" } else { " | " })
  }

  out
}

fn header(tune: Melody) -> Text fails Problem {
  fields = [
    "X:{tune.number}",
    "T:{escaped(tune.title)}",
    "M:{tune.meter.beats}/{tune.meter.unit}",
    "L:1/8",
    "K:{key_name(tune.key)}",
  ]

  fields.join("\n") + "\n"
}

fn escaped(title: Str) -> Text fails Problem {
  claim succeeds == promises.is_good_title(title)
  claim if fails problem { problem is :bad_title }

  var out = ""
  for c in title.chars {
    // After a line break, the rest of the title would be read as another field, or as music.
    if Int(c) is 0..=0x1f | 0x7f..=0x9f | 0x2028 | 0x2029 { fail :bad_title }

    // These would start a comment, an escape and an entity.
    if c is '%' | '\\' | '&' { out.push('\\') }
    out.push_char(c)
  }

  out
}

fn key_name(key: Key) -> Text {
  (letter, alteration) = keys.name_at(key.tonic.fifths)
  "{letter.name.upper_ascii()}{["b", "", "#"][alteration + 1]}{mode_suffix(key.mode)}"
}

table mode_suffix(mode: Mode) -> Str {
  :major      => ""
  :minor      => "m"
  :dorian     => "Dor"
  :phrygian   => "Phr"
  :lydian     => "Lyd"
  :mixolydian => "Mix"
  :locrian    => "Loc"
}

// `note_after` is the note that the next bar begins with.
fn add_bar(edit out: Text, bar: WrittenBar, note_after: Size?, grid: Grid) {
  proved require bar.fits(grid)

  for at, piece in bar.pieces {
    previous = bar.pieces.get(at - 1)
    if previous is some(before) and not is_beamed(before, piece, grid) { out.push(' ') }
    if piece.triplet is not none and previous?.triplet != piece.triplet {
      out.add(triplet_mark(bar.pieces[at..]))
    }

    if bar.heads[at] is some(head) { add_head(edit out, head) } else { out.push('z') }
    out.add(length_mark(piece.value))

    next_note = if bar.pieces.get(at + 1) is some(next) { next.note } else { note_after }
    if piece.note is not none and piece.note == next_note { out.push('-') }
  }
}

// ABC joins notes with a beam when there's no space between them.
fn is_beamed(left: Piece, right: Piece, grid: Grid) -> Bool {
  proved require 0 <= left.start < grid.length and 0 <= right.start < grid.length

  if not (has_flag(left) and has_flag(right)) { return false }
  (left.triplet is not none and left.triplet == right.triplet)
    or grid.beat_at(left.start) == grid.beat_at(right.start)
}

fn has_flag(piece: Piece) -> Bool { piece.note is not none and piece.value < ticks.quarter }

// The mark for the triplet that these pieces begin with. A bare "(3" covers just three symbols.
fn triplet_mark(pieces: [Piece]) -> Text {
  count = pieces.find_where(piece => piece.triplet != pieces[0].triplet) else pieces.size
  if count == 3 { "(3" } else { "(3:2:{count}" }
}

// C is middle C, c is the octave above, and each comma or apostrophe goes one octave further.
fn add_head(edit out: Text, head: Head) {
  if head.accidental is some(accidental) { out.add(accidental_mark(accidental)) }
  if head.octave >= 5 {
    out.add(head.letter.name)
    out.add("'".repeat(head.octave - 5))
  } else {
    out.add(head.letter.name.upper_ascii())
    out.add(",".repeat(4 - head.octave))
  }
}

table accidental_mark(accidental: Alteration) -> Str {
  -2 => "__"
  -1 => "_"
  0  => "="
  1  => "^"
  2  => "^^"
}

// A value as a multiple of the eighth note that the header's L: field names.
fn length_mark(value: Value) -> Text {
  common = value.gcd(ticks.eighth)
  (numerator, denominator) = (value / common, ticks.eighth / common)
  var mark = ""
  if numerator > 1 { mark.add_int(numerator) }
  if denominator > 1 { mark.add("/{denominator}") }
  mark
}
