// Checks a melody, and makes every decision about how it's written.

import ./accidentals { Head, InForce }
import ./bars { Bar, Ending, Sound }
import ./durations
import ./keys { Mode, Signature, Spelling }
import ./lookahead { Ahead }
import ./matching
import ./melody { BadDuration, BadPitch, Melody, Note, Problem }
import ./meter { Grid, Point }
import ./pitches
import ./promises
import ./rhythm { Piece }
import ./ticks
import ./timeline { Timeline }

// There's one head for each piece, which is none for a rest.
pub data WrittenBar { pieces: List<Piece>, heads: List<Head?> }

pub data Score { grid: Grid, bars: List<WrittenBar> }

// Whether a bar has something to print, all of which lies in the meter's bar, and its notes have
// heads.
pub spec fn WrittenBar.fits(self, grid: Grid) -> Bool {
  @pieces.size > 0 and @heads.size == @pieces.size and every at, piece in @pieces {
    0 <= piece.start < grid.length and (piece.note is none or @heads[at] is not none)
  }
}

pub spec fn fit(written: [WrittenBar], grid: Grid) -> Bool {
  written.size > 0 and every bar in written { bar.fits(grid) }
}

pub spec fn play_all(written: [WrittenBar]) -> Timeline {
  last = written.last() else return timeline.empty()
  rhythm.play(play_all(written[..written.size - 1]), last.pieces)
}

// Whether each piece is read as the pitch of the note that it came from, and follows that note's
// mark, or else is a rest.
pub spec fn reads_back(bar: WrittenBar, notes: [Note], signature: Signature) -> Bool {
  bar.heads.size == bar.pieces.size and every at, piece in bar.pieces {
    match piece.note {
      some(index) => index < notes.size
        and notes[index].pitch is some(pitch)
        and accidentals.last_sounds_as(bar.heads[..at + 1], pitch, signature)
        and bar.heads[at] is some(head)
        and keys.follows_mark(head.letter, pitch, notes[index].mark, signature)
      none => bar.heads[at] is none
    }
  }
}

pub fn write(melody: Melody, max_beats: Size) -> Score fails Problem {
  claim succeeds == (promises.can_be_notated(melody) and promises.is_within(melody, max_beats))
  claim if fails problem { promises.has_problem(melody, max_beats, problem) }
  claim if succeeds {
    every bar in result.bars { bar.fits(result.grid) }
  }

  claim if succeeds {
    every at, bar in result.bars {
      promises.adds_up(melody, rhythm.total(bar.pieces), at == 0, at == result.bars.size - 1)
    }
  }

  // A note's pieces are neighbors, start when it does, and total its duration.
  claim if succeeds { matching.is_of(play_all(result.bars), melody.notes) }
  claim if succeeds { promises.ends_in_time(melody, play_all(result.bars).time) }

  claim if succeeds {
    melody.key.signature() is some(signature) and every bar in result.bars {
      reads_back(bar, melody.notes, signature)
        and accidentals.is_well_spelled(bar.heads, signature, [])
    }
  }

  grid = melody.meter.grid() catch flaw { fail Problem.bad_meter(flaw) }
  signature = melody.key.signature() else fail Problem.no_key_signature
  start = durations.start_of(melody.pickup, grid.length) catch flaw {
    fail Problem.bad_pickup(flaw)
  }

  passage = check(melody.notes, start, signature, melody.key.mode) catch bad {
    match bad {
      BadDuration(duration) => fail Problem.bad_duration(duration)
      BadPitch(pitch) => fail Problem.bad_pitch(pitch)
    }
  }

  // The work so far grows with the number of notes. From here on it grows with their durations too.
  if i128(passage.length) * melody.meter.unit > i128(max_beats) * ticks.whole {
    fail Problem.too_many_beats(max_beats)
  }

  Score { bars: passage.write(grid, melody.ending), grid }
}

// Notes that have been checked and spelled, and are written with only plain bar lines between them.
// `start` is how far into a full bar they begin.
pub type Passage {
  pub readonly notes: ProofOnly<List<Note>>,
  pub readonly signature: Signature,
  pub readonly start: Point,
  pub readonly length: Int,
  sounds: List<Sound>,
  spellings: List<Spelling?>,
}
  claim @length == bars.total(@sounds) == promises.length_of(@notes)
    and @length <= Int.max_value() - @start
  claim matching.is_of(bars.play(timeline.empty(), @sounds), @notes)
  claim bars.are_writable(@sounds, @start)
  claim every sound in @sounds { durations.has_pitch(@notes, sound.note) }
  claim @spellings.size == @notes.size
    and every at, entry in @spellings { pitches.is_right(entry, @notes[at], @signature) }

pub fn check(
  notes: [Note],
  start: Point,
  signature: Signature,
  mode: Mode,
  ahead: Ahead = Ahead {},
) -> Passage fails BadDuration | BadPitch {
  proved require ticks.is_on_grid(start)
  claim succeeds == every index, note in notes {
    promises.is_good_pitch(note) and promises.is_good_duration(notes, index, start)
  }

  claim if fails BadDuration(bad) { promises.is_first_bad(bad, notes, start) }
  claim if fails BadPitch(bad) { promises.is_out_of_range(bad, notes) }
  claim if succeeds {
    result.notes == notes and result.start == start and result.signature == signature
  }

  claim if succeeds and notes.size > 0 {
    result.length > 0 and ticks.is_on_grid(start + result.length)
  }

  sounds = durations.sounds_of(notes, start)
  spellings = pitches.spell_all(notes, signature, mode, ahead)
  length = sounds.sum(sound => sound.length)
  Passage { notes: proof_only(notes), signature, start, length, sounds, spellings }
}

// Whether these bars add up, and hold the passage's notes and nothing but any filling.
pub spec fn Passage.is_written_as(
  self,
  written: [WrittenBar],
  grid: Grid,
  last_bar: Ending,
) -> Bool {
  matching.is_of(play_all(written), @notes)
    and bars.is_filled(play_all(written).time, @length, grid.length, last_bar)
    and every at, bar in written {
      from = if at == 0 { @start } else { 0 }
      end = from + rhythm.total(bar.pieces)
      may_be_short = at == written.size - 1 and last_bar == :partial_bar
      bar.fits(grid)
        and reads_back(bar, @notes, @signature)
        and (end == grid.length or may_be_short and from < end < grid.length)
    }
}

pub fn Passage.write(self, grid: Grid, last_bar: Ending) -> List<WrittenBar> {
  require @start < grid.length
  claim @is_written_as(result, grid, last_bar)
  claim have_right_accidentals(result, @signature, [])

  cut = bars.cut(@sounds, grid.length, @start, last_bar)
  var written = List<WrittenBar>()
  for done, bar in cut {
    invariant written.size == done
    invariant every at in 0..done {
      rhythm.total(written[at].pieces) == bars.total(cut[at].sounds)
    }

    invariant play_all(written) == bars.play_all(cut[..done])
    invariant every each in written { each.fits(grid) and reads_back(each, @notes, @signature) }
    invariant every each in written { accidentals.is_well_spelled(each.heads, @signature, []) }

    pieces = rhythm.write(bar, grid)
    heads = accidentals.heads_for(spellings_of(pieces, @spellings), @signature)
    written.push(WrittenBar { pieces, heads })
  }

  written
}

// Whether the bars have just the accidentals that they need, if `leads` are carried into the first.
pub spec fn have_right_accidentals(
  written: [WrittenBar],
  signature: Signature,
  leads: [List<Head?>],
) -> Bool {
  every at, bar in written {
    accidentals.is_well_spelled(bar.heads, signature, if at == 0 { leads } else { [] })
      and (at > 0 or every lead in leads { accidentals.is_unaffected(bar.heads, signature, lead) })
  }
}

// Chooses the accidentals of a passage's first bar again, now that what's carried into it is known.
pub fn Passage.carry_accidentals_into(self, edit written: List<WrittenBar>, carried: [InForce]) {
  require not written.is_empty()
  proved require reads_back(written[0], @notes, @signature)
    and have_right_accidentals(written, @signature, [])
  claim written.size == (old written).size and written[1..] == (old written)[1..]
  claim have_right_accidentals(written, @signature, accidentals.leads_of(carried))
  claim every grid: Grid {
    every last_bar: Ending {
      if @is_written_as(old written, grid, last_bar) { @is_written_as(written, grid, last_bar) }
    }
  }

  written[0].heads =
    accidentals.heads_for(spellings_of(written[0].pieces, @spellings), @signature, carried)
  proof heads_take_no_time(old written, written)
}

proof fn heads_take_no_time(one: [WrittenBar], other: [WrittenBar]) {
  require one.size == other.size and every at, bar in one { bar.pieces == other[at].pieces }
  claim play_all(one) == play_all(other)

  if one.size > 0 {
    heads_take_no_time(one[..one.size - 1], other[..one.size - 1])
  }
}

// Returns each piece's spelling, or none for a rest. `by_note` has one for each note of the melody.
fn spellings_of(pieces: [Piece], by_note: [Spelling?]) -> List<Spelling?> {
  proved require every piece in pieces {
    if piece.note is some(index) { index < by_note.size }
  }

  claim result.size == pieces.size and every at, piece in pieces {
    result[at] == if piece.note is some(index) { by_note[index] } else { none }
  }

  var spellings = List<Spelling?>()
  spellings.reserve(pieces.size)
  for piece in pieces {
    spellings.push(if piece.note is some(index) { by_note[index] } else { none })
  }

  spellings
}
