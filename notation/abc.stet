// Prints a score in the syntax of ABC 2.1.

part proofs/abc

import ./accidentals { Head }
import ./keys { Alteration, Key, Letter, Mode, Octave }
import ./melody { Melody, Problem }
import ./meter { Grid, Meter }
import ./notated { Score, WrittenBar, WrittenPart }
import ./promises
import ./reading { Reader, Symbol }
import ./rhythm { Piece }
import ./ticks { Value }

const bars_per_line = 4

pub fn text(melody: Melody, written: Score) -> Text fails Problem {
  proved require every bar in written.bars { bar.fits(written.grid) }
  claim if succeeds {
    reading.bars_of(result) is some(read)
      and read.size == written.bars.size
      and are_bars(read, written.bars)
  }

  claim if succeeds and written.bars.is_empty() {
    reading.parts_of(result) is some(read) and read.size == 0
  }

  var out = header(melody)
  if not written.bars.is_empty() {
    add_bars(edit out, written.bars, written.grid)
    add_bar_line(edit out, "|]", '\n')
  }

  out
}

pub fn add_part(edit out: Text, part: WrittenPart, is_last: Bool) {
  proved require reader_at(out).is_between_parts() and part.can_be_printed()
  claim reader_at(out) == reader_past_part(reader_at(old out), part)

  if part.new_meter is some(meter) { add_word(edit out, "M:{meter_name(meter)}", '\n') }
  if part.new_key is some(key) { add_word(edit out, "K:{key_name(key)}", '\n') }
  if part.repeat is not :once { add_word(edit out, "|:", ' ') }
  add_bars(edit out, part.body, part.grid)

  double_bar = if is_last { "|]" } else { "||" }
  match part.repeat {
    :once => add_bar_line(edit out, double_bar, '\n')
    :twice => add_bar_line(edit out, ":|", '\n')
    :with_endings((first, second)) => {
      add_plain_bar_line(edit out, counted_bars(part.body))
      add_word(edit out, "[1", ' ')
      add_bars(edit out, first, part.grid, counted_bars(part.body))
      add_bar_line(edit out, ":|", ' ')
      add_word(edit out, "[2", ' ')
      add_bars(edit out, second, part.grid)
      add_bar_line(edit out, double_bar, '\n')
    }
  }
}

// Leaves out the last bar line, which depends on what comes next. `counted` is how many bars before
// these count toward their lines.
fn add_bars(edit out: Text, bars: [WrittenBar], grid: Grid, counted: Size = 0) {
  proved require notated.fit(bars, grid)
  proved require closed_reader_at(out).is_at_a_sign()
  claim has_only_read_bars(closed_reader_at(out), closed_reader_at(old out))
  claim closed_reader_at(out).bars + [closed_reader_at(out).bar] == symbols_of(bars)

  for at, bar in bars {
    // Until the last bar is printed, the reader is just past a bar line.
    invariant has_only_read_bars(closed_reader_at(out), closed_reader_at(old out))
    invariant if at < bars.size {
      closed_reader_at(out).bar.size == 0 and closed_reader_at(out).bars == symbols_of(bars)[..at]
    } else {
      closed_reader_at(out).bars + [closed_reader_at(out).bar] == symbols_of(bars)
    }

    next_bar = bars.get(at + 1)
    add_bar(edit out, bar, next_bar?.pieces.first()?.note, grid)
    if next_bar is not none {
      add_plain_bar_line(edit out, counted + counted_bars(bars[..=at]))
    }
  }
}

// How many of these bars count toward their lines. A pickup doesn't, so that the lines after it
// still follow the phrases.
fn counted_bars(bars: [WrittenBar]) -> Size {
  has_pickup = bars.first()?.pieces.first() is some(piece) and piece.start > 0
  bars.size - Int(has_pickup)
}

fn add_plain_bar_line(edit out: Text, counted: Int) {
  proved require closed_reader_at(out).is_ready()
  claim reader_at(out) == closed_reader_at(old out).past_bar_line()

  ends_line = counted > 0 and counted % bars_per_line == 0
  add_bar_line(edit out, "|", if ends_line { '\n' } else { ' ' })
}

pub fn header(melody: Melody) -> Text fails Problem {
  claim succeeds == promises.is_good_title(melody.title)
  claim if fails problem { problem is :bad_title }
  claim if succeeds {
    reader_at(result) == Reader { ..reading.start(), header_lines_left: 0 }
  }

  fields = [
    "X:{melody.number}",
    "T:{escaped(melody.title)}",
    "M:{meter_name(melody.meter)}",
    "L:1/8",
    "K:{key_name(melody.key)}",
  ]

  var out = ""
  for done, field in fields {
    invariant reading.read(reading.start(), out)
      == Reader { ..reading.start(), header_lines_left: 5 - done }

    proof reading.reads_a_header_line(reading.read(reading.start(), out), field)
    proof reading.reads_in_turn(reading.start(), out, field.bytes + "\n")
    out.add(field)
    out.push('\n')
  }

  out
}

fn escaped(title: Str) -> Text fails Problem {
  claim succeeds == promises.is_good_title(title)
  claim if fails problem { problem is :bad_title }
  claim if succeeds {
    every byte in result.bytes { byte != '\n' }
  }

  var out = ""
  for c in title.chars {
    // The verdict rests on the characters that are left.
    invariant promises.is_good_title(title) == promises.is_good_title(_rest)

    // After a line break, the rest of the title would be read as another field, or as music.
    if Int(c) is 0..=0x1f | 0x7f..=0x9f | 0x2028 | 0x2029 { fail :bad_title }

    // These would start a comment, an escape and an entity.
    if c is '%' | '\\' | '&' { out.push('\\') }

    // A single one would change the font.
    if c == '$' { out.push('$') }
    out.push_char(c)
  }

  out
}

fn meter_name(meter: Meter) -> Text {
  claim result == reading.field_for(meter.beats, meter.unit)
  claim every byte in result.bytes { byte is not ' ' | '\n' }

  "{meter.beats}/{meter.unit}"
}

fn key_name(key: Key) -> Text {
  claim every byte in result.bytes { byte is not ' ' | '\n' }
  claim if promises.is_good_key(key) { reading.signature_in(result) == promises.sharps_in(key) }

  (letter, alteration) = keys.name_at(key.tonic.fifths)
  "{letter.name.upper_ascii()}{["b", "", "#"][alteration + 1]}{mode_suffix(key.mode)}"
}

table mode_suffix(mode: Mode) -> Str {
  :major      => ""
  :minor      => "m"
  :dorian     => "Dor"
  :phrygian   => "Phr"
  :lydian     => "Lyd"
  :mixolydian => "Mix"
  :locrian    => "Loc"
}

// `note_after` is the note that the next bar begins with.
fn add_bar(edit out: Text, bar: WrittenBar, note_after: Size?, grid: Grid) {
  proved require bar.fits(grid)
  proved require closed_reader_at(out).is_ready()
    and closed_reader_at(out).bar.size == 0
    and closed_reader_at(out).left_in_triplet == 0
  claim closed_reader_at(out)
    == Reader { ..closed_reader_at(old out), bar: closed_reader_at(out).bar }
  claim closed_reader_at(out).bar == symbols_in(bar, note_after)

  for at, piece in bar.pieces {
    invariant closed_reader_at(out).is_ready()
      and closed_reader_at(out).bars == closed_reader_at(old out).bars
    invariant closed_reader_at(out).bar.size == at
      and are_pieces(closed_reader_at(out).bar, bar, note_after)
    invariant finishes_triplet(bar.pieces, at, closed_reader_at(out).left_in_triplet)

    previous = bar.pieces.get(at - 1)
    if previous is some(before) and not is_beamed(before, piece, grid) { add_space(edit out) }
    opens_triplet = piece.triplet is not none and previous?.triplet != piece.triplet
    count = if opens_triplet { triplet_size(bar.pieces[at..]) } else { 0 }
    next_note = if bar.pieces.get(at + 1) is some(next) { next.note } else { note_after }
    is_tied = piece.note is not none and piece.note == next_note
    add_symbol(edit out, count, bar.heads[at], piece.value, is_tied)
  }
}

fn add_space(edit out: Text) {
  claim if closed_reader_at(old out).is_ready() { reader_at(out) == closed_reader_at(old out) }

  out.push(' ')
}

fn add_bar_line(edit out: Text, sign: Str, space: u8) {
  proved require closed_reader_at(out).is_ready() and reading.is_word(sign) and space is ' ' | '\n'
  claim reader_at(out) == closed_reader_at(old out).past_word(sign)

  add_space(edit out)
  add_word(edit out, sign, space)
}

// Adds a sign or a field, and the space or the line break that ends it.
fn add_word(edit out: Text, word: Str, space: u8) {
  require space is ' ' | '\n'
  proved require reader_at(out).is_ready() and reading.is_word(word)
  claim reader_at(out) == reader_at(old out).past_word(word)

  proof reading.reads_a_word(reader_at(out), word, space)
  proof reading.reads_in_turn(reading.start(), out, word.bytes + [space])
  out.add(word)
  out.push(space)
}

// `count` is the size of the triplet that this symbol opens, or 0.
fn add_symbol(edit out: Text, count: Size, head: Head?, value: Value, is_tied: Bool) {
  proved require closed_reader_at(out).is_ready() and not (is_tied and head is none)
  claim closed_reader_at(out)
    == closed_reader_at(old out).add(Symbol { head, length: value, is_tied }, count)

  triplet = triplet_text(count)
  accidental = if head?.accidental is some(alteration) { accidental_text(alteration) } else { "" }
  letter = if head is some(note) { letter_of(note.letter, note.octave >= 5) } else { "z" }
  octave = if head is some(note) { octave_text(note.octave) } else { "" }
  length = length_text(value)
  tie = if is_tied { "-" } else { "" }

  spec draft = reading.draft_of(triplet, accidental, letter, octave, length, tie)
  spec symbol = Symbol { head, length: value, is_tied }
  proof reading.reads_a_symbol(reading.read(reading.start(), out), draft, symbol, count)
  proof reading.reads_in_turn(reading.start(), out, draft.text())
  out.add("{triplet}{accidental}{letter}{octave}{length}{tie}")
}

// ABC joins notes with a beam when there's no space between them.
fn is_beamed(left: Piece, right: Piece, grid: Grid) -> Bool {
  proved require 0 <= left.start < grid.length and 0 <= right.start < grid.length

  if not (has_flag(left) and has_flag(right)) { return false }
  (left.triplet is not none and left.triplet == right.triplet)
    or grid.beat_at(left.start) == grid.beat_at(right.start)
}

fn has_flag(piece: Piece) -> Bool { piece.note is not none and piece.value < ticks.quarter }

// The number of pieces in the triplet that these begin with.
fn triplet_size(pieces: [Piece]) -> Size {
  require not pieces.is_empty()

  pieces.find_where(piece => piece.triplet != pieces[0].triplet) else pieces.size
}

// A bare "(3" covers just three symbols.
fn triplet_text(count: Size) -> Text {
  claim reading.is_element(result, :triplet) and reading.count_in(result) == count

  if count == 0 { "" } else if count == 3 { "(3" } else { "(3:2:{count}" }
}

// C is middle C, and c is the octave above.
fn letter_of(letter: Letter, is_high: Bool) -> Text {
  claim result.size == 1
    and reading.letter_in(result[0]) == letter
    and (result[0] >= 'a') == is_high

  if is_high { letter.name } else { letter.name.upper_ascii() }
}

// Each comma or apostrophe goes one octave further.
fn octave_text(octave: Octave) -> Text {
  claim reading.is_element(result, :octave)
  claim result.bytes.count_of('\'') - result.bytes.count_of(',')
    == octave - if octave >= 5 { 5 } else { 4 }

  if octave >= 5 { "'".repeat(octave - 5) } else { ",".repeat(4 - octave) }
}

table accidental_text(accidental: Alteration) -> Str {
  -2 => "__"
  -1 => "_"
  0  => "="
  1  => "^"
  2  => "^^"
}

// A value as a multiple of the eighth note that the header's L: field names.
fn length_text(value: Value) -> Text {
  claim reading.is_element(result, :length) and reading.value_in(result) == value

  common = value.gcd(ticks.eighth)
  (numerator, denominator) = (value / common, ticks.eighth / common)
  var length = ""
  if numerator > 1 { length.add_int(numerator) }
  if denominator > 1 { length.add("/{denominator}") }
  length
}
