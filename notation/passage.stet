// Checks and writes the notes between two signs: a melody's, a part's or an ending's.

import ./accidentals { InForce }
import ./bars { Ending, Sound }
import ./durations
import ./keys { Mode, Signature, Spelling }
import ./lookahead { Ahead }
import ./matching
import ./melody { BadDuration, BadPitch, Note }
import ./meter { Grid, Point }
import ./notated { WrittenBar, have_right_accidentals, play_all, reads_back }
import ./pitches
import ./promises
import ./rhythm { Piece }
import ./ticks
import ./timeline

// Notes that have been checked and spelled, and are written with only plain bar lines between them.
// `start` is how far into a full bar they begin.
pub type Passage {
  pub readonly notes: ProofOnly<List<Note>>,
  pub readonly signature: Signature,
  pub readonly start: Point,
  pub readonly length: Int,
  sounds: List<Sound>,
  spellings: List<Spelling?>,
}
  claim @length == bars.total(@sounds) == promises.length_of(@notes)
    and @length <= Int.max_value() - @start
  claim matching.is_of(bars.play(timeline.empty(), @sounds), @notes)
  claim bars.are_writable(@sounds, @start)
  claim every sound in @sounds { durations.has_pitch(@notes, sound.note) }
  claim @spellings.size == @notes.size
    and every at, entry in @spellings { pitches.is_right(entry, @notes[at], @signature) }

pub fn Passage.new(
  notes: [Note],
  start: Point,
  signature: Signature,
  mode: Mode,
  ahead: Ahead = Ahead {},
) -> Passage fails BadDuration | BadPitch {
  proved require ticks.is_on_grid(start)
  claim succeeds == every index, note in notes {
    promises.is_good_pitch(note) and promises.is_good_duration(notes, index, start)
  }

  claim if fails BadDuration(bad) { promises.is_first_bad(bad, notes, start) }
  claim if fails BadPitch(bad) { promises.is_out_of_range(bad, notes) }
  claim if succeeds {
    result.notes == notes and result.start == start and result.signature == signature
  }

  claim if succeeds and notes.size > 0 {
    result.length > 0 and ticks.is_on_grid(start + result.length)
  }

  sounds = durations.sounds_of(notes, start)
  spellings = pitches.spell_all(notes, signature, mode, ahead)
  length = sounds.sum(sound => sound.length)
  Passage { notes: proof_only(notes), signature, start, length, sounds, spellings }
}

// Whether these bars add up, and hold the passage's notes and nothing but any filling.
pub spec fn Passage.is_written_as(
  self,
  written: [WrittenBar],
  grid: Grid,
  last_bar: Ending,
) -> Bool {
  matching.is_of(play_all(written), @notes)
    and bars.is_filled(play_all(written).time, @length, grid.length, last_bar)
    and every at, bar in written {
      from = if at == 0 { @start } else { 0 }
      end = from + rhythm.total(bar.pieces)
      may_be_short = at == written.size - 1 and last_bar == :partial_bar
      bar.fits(grid)
        and reads_back(bar, @notes, @signature)
        and (end == grid.length or may_be_short and from < end < grid.length)
    }
}

pub fn Passage.write(self, grid: Grid, last_bar: Ending) -> List<WrittenBar> {
  require @start < grid.length
  claim @is_written_as(result, grid, last_bar)
  claim have_right_accidentals(result, @signature, [])

  cut = bars.cut(@sounds, grid.length, @start, last_bar)
  var written = List<WrittenBar>()
  for done, bar in cut {
    invariant written.size == done
    invariant every at in 0..done {
      rhythm.total(written[at].pieces) == bars.total(cut[at].sounds)
    }

    invariant play_all(written) == bars.play_all(cut[..done])
    invariant every each in written { each.fits(grid) and reads_back(each, @notes, @signature) }
    invariant every each in written { accidentals.is_well_spelled(each.heads, @signature, []) }

    pieces = rhythm.write(bar, grid)
    heads = accidentals.heads_for(spellings_of(pieces, @spellings), @signature)
    written.push(WrittenBar { pieces, heads })
  }

  written
}

// Chooses the accidentals of a passage's first bar again, now that what's carried into it is known.
pub fn Passage.carry_accidentals_into(self, edit written: List<WrittenBar>, carried: [InForce]) {
  require not written.is_empty()
  proved require reads_back(written[0], @notes, @signature)
    and have_right_accidentals(written, @signature, [])
  claim written.size == (old written).size and written[1..] == (old written)[1..]
  claim have_right_accidentals(written, @signature, accidentals.leads_of(carried))
  claim every grid: Grid {
    every last_bar: Ending {
      if @is_written_as(old written, grid, last_bar) { @is_written_as(written, grid, last_bar) }
    }
  }

  written[0].heads =
    accidentals.heads_for(spellings_of(written[0].pieces, @spellings), @signature, carried)
  proof heads_take_no_time(old written, written)
}

proof fn heads_take_no_time(one: [WrittenBar], other: [WrittenBar]) {
  require one.size == other.size and every at, bar in one { bar.pieces == other[at].pieces }
  claim play_all(one) == play_all(other)

  if one.size > 0 {
    heads_take_no_time(one[..one.size - 1], other[..one.size - 1])
  }
}

// Returns each piece's spelling, or none for a rest. `by_note` has one for each note of the melody.
fn spellings_of(pieces: [Piece], by_note: [Spelling?]) -> List<Spelling?> {
  proved require every piece in pieces {
    if piece.note is some(index) { index < by_note.size }
  }

  claim result.size == pieces.size and every at, piece in pieces {
    result[at] == if piece.note is some(index) { by_note[index] } else { none }
  }

  var spellings = List<Spelling?>()
  spellings.reserve(pieces.size)
  for piece in pieces {
    spellings.push(if piece.note is some(index) { by_note[index] } else { none })
  }

  spellings
}
