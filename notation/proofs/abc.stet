// The terms that the printer's claims are stated in, and lemmas to show that bars which are read as
// a score's pieces sound like that score.

part of abc

import ../accidentals { Reach }
import ../hearing { Listener }
import ../keys { Signature }
import ../matching
import ../melody { Note }
import ../notated { WrittenRepeat }
import ../reading { ReadPart }
import ../timeline { Timeline }

// ## What printed music is read as

// Whether the symbols are a bar's pieces, each tied to the next if they're of one note.
// `note_after` is the note that the next bar begins with.
pub spec fn is_bar(symbols: [Symbol], bar: WrittenBar, note_after: Size?) -> Bool {
  symbols.size == bar.pieces.size and are_pieces(symbols, bar, note_after)
}

spec fn are_pieces(symbols: [Symbol], bar: WrittenBar, note_after: Size?) -> Bool {
  symbols.size <= bar.pieces.size == bar.heads.size
    and every at, symbol in symbols { symbol == symbol_at(bar, at, note_after) }
}

spec fn symbol_at(bar: WrittenBar, at: Int, note_after: Size?) -> Symbol {
  piece = bar.pieces.get(at) else return Symbol { head: none, length: 0, is_tied: false }
  next_note = if at + 1 < bar.pieces.size { bar.pieces[at + 1].note } else { note_after }
  is_tied = piece.note is not none and piece.note == next_note
  Symbol { head: bar.heads.get(at) else none, length: rhythm.sounding(piece), is_tied }
}

pub spec fn first_note(written: [WrittenBar], at: Int) -> Size? {
  bar = try written.get(at)
  bar.pieces.first()?.note
}

// Whether these are the first bars of the score.
pub spec fn are_bars(read: [List<Symbol>], written: [WrittenBar]) -> Bool {
  read.size <= written.size
    and every at, symbols in read { is_bar(symbols, written[at], first_note(written, at + 1)) }
}

// What these bars are read as, once they're printed.
pub spec fn symbols_of(written: [WrittenBar]) -> List<List<Symbol>> {
  claim result.size == written.size
  claim if every bar in written { bar.heads.size == bar.pieces.size } { are_bars(result, written) }

  range_list(0, written.size).map(at => symbols_in(written[at], first_note(written, at + 1)))
}

spec fn symbols_in(bar: WrittenBar, note_after: Size?) -> List<Symbol> {
  range_list(0, bar.pieces.size).map(at => symbol_at(bar, at, note_after))
}

pub spec fn passages_of(body: [WrittenBar], repeat: WrittenRepeat) -> List<List<List<Symbol>>> {
  :with_endings((first, second)) = repeat else return [symbols_of(body)]
  [symbols_of(body), symbols_of(first), symbols_of(second)]
}

// Where a reader gets to by reading a part, once it's printed.
pub spec fn reader_past_part(reader: Reader, part: WrittenPart) -> Reader {
  meter = if part.new_meter is some(new) {
    reading.field_for(new.beats, new.unit)
  } else {
    reader.meter
  }

  signature = if part.new_key is some(new) { promises.sharps_in(new) } else { reader.signature }
  passages = passages_of(part.body, part.repeat)
  read = ReadPart { meter, signature, is_repeated: part.repeat is not :once, passages }
  Reader { ..reader, parts: reader.parts + [read], meter, signature }
}

// A reader who has come to the end of a text.
pub spec fn reader_at(printed: [u8]) -> Reader { reading.read(reading.start(), printed) }

// The same reader, taking the last symbol to be over.
spec fn closed_reader_at(printed: [u8]) -> Reader { reader_at(printed).closed() }

// Whether all that a reader has read since `before` is symbols and plain bar lines.
spec fn has_only_read_bars(reader: Reader, before: Reader) -> Bool {
  reader == Reader { ..before, bars: reader.bars, bar: reader.bar }
}

// Whether the `count` pieces from `at` on are just what's left of the previous piece's triplet.
spec fn finishes_triplet(pieces: [Piece], at: Int, count: Int) -> Bool {
  triplet = pieces.get(at - 1)?.triplet else return count == 0
  0 <= count <= pieces.size - at
    and pieces.get(at + count)?.triplet != triplet
    and every next in at..at + count { pieces[next].triplet == triplet }
}

// ## How it sounds

// Whether a listener has heard a timeline, and expects a tie just if its last note comes `next`.
spec fn keeps_up(
  listener: Listener,
  played: Timeline,
  next: Size?,
  notes: [Note],
  signature: Signature,
) -> Bool {
  not listener.has_bad_tie
    and listener.time == played.time
    and listener.notes == matching.heard(played, notes)
    and hearing.follow_marks(listener.names, matching.marks_of(played, notes), signature)
    and listener.is_tied == (played.sounding is not none and played.sounding == next)
    and if played.sounding is some(index) {
      played.notes.last() is some(last) and last.note == index
    }
}

proof fn hears_a_bar(
  before: Listener,
  played: Timeline,
  symbols: [Symbol],
  bar: WrittenBar,
  note_after: Size?,
  notes: [Note],
  signature: Signature,
  reach: Reach,
) {
  require bar.pieces.size > 0 and keeps_up(before, played, bar.pieces[0].note, notes, signature)
  require are_pieces(symbols, bar, note_after) and notated.reads_back(bar, notes, signature)
  claim keeps_up(
    hearing.hear(before, symbols, signature, reach),
    rhythm.play(played, bar.pieces[..symbols.size]),
    if symbols.size < bar.pieces.size { bar.pieces[symbols.size].note } else { note_after },
    notes,
    signature,
  )

  if symbols.size > 0 {
    hears_a_bar(
      before,
      played,
      symbols[..symbols.size - 1],
      bar,
      note_after,
      notes,
      signature,
      reach,
    )
    prove hearing.heads_of(symbols) == bar.heads[..symbols.size]
  }
}

proof fn hears_the_bars(
  read: [List<Symbol>],
  written: [WrittenBar],
  notes: [Note],
  signature: Signature,
  reach: Reach,
) {
  require are_bars(read, written)
  require every bar in written {
    bar.pieces.size > 0 and notated.reads_back(bar, notes, signature)
  }

  claim keeps_up(
    hearing.hear_all(read, signature, reach),
    notated.play_all(written[..read.size]),
    first_note(written, read.size),
    notes,
    signature,
  )

  if read.size > 0 {
    at = read.size - 1
    hears_the_bars(read[..at], written, notes, signature, reach)
    before = hearing.hear_all(read[..at], signature, reach)
    hears_a_bar(
      before,
      notated.play_all(written[..at]),
      read[at],
      written[at],
      first_note(written, at + 1),
      notes,
      signature,
      reach,
    )
  }
}

proof fn lasts_as_long(read: [List<Symbol>], written: [WrittenBar]) {
  require are_bars(read, written)
  claim every at, bar in read { hearing.length_of(bar) == rhythm.total(written[at].pieces) }
  claim read.sum(bar => hearing.length_of(bar)) == notated.play_all(written[..read.size]).time

  if read.size > 0 { lasts_as_long(read[..read.size - 1], written) }
}

pub proof fn sounds_like_the_score(
  read: [List<Symbol>],
  written: [WrittenBar],
  notes: [Note],
  signature: Signature,
) {
  require read.size == written.size and are_bars(read, written)
  require every bar in written {
    bar.pieces.size > 0 and notated.reads_back(bar, notes, signature)
  }

  claim every at, bar in read { hearing.length_of(bar) == rhythm.total(written[at].pieces) }
  claim read.sum(bar => hearing.length_of(bar)) == notated.play_all(written).time
  claim every at, bar in read { hearing.heads_of(bar) == written[at].heads }
  claim every reach: Reach {
    hearing.notes_in(read, signature, reach) == matching.heard(notated.play_all(written), notes)
  }

  claim hearing.has_marks(read, matching.marks_of(notated.play_all(written), notes), signature)

  lasts_as_long(read, written)
  hears_the_bars(read, written, notes, signature, :same_octave)
  hears_the_bars(read, written, notes, signature, :every_octave)
}
