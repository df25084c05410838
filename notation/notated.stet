// Music for which every decision has been made, so that it only has to be printed.

import ./accidentals { Head }
import ./keys { Key, Signature }
import ./melody { Note }
import ./meter { Grid, Meter }
import ./promises
import ./rhythm { Piece }
import ./timeline { Timeline }

// There's one head for each piece, which is none for a rest.
pub data WrittenBar { pieces: List<Piece>, heads: List<Head?> }

pub data Score { grid: Grid, bars: List<WrittenBar> }

// `new_meter` and `new_key` are none unless their field differs from its last.
pub data WrittenPart {
  new_meter: Meter?,
  new_key: Key?,
  grid: Grid,
  body: List<WrittenBar>,
  repeat: WrittenRepeat,
}

// A part's `Repeat`, once the notes of its first and second endings have been checked or written.
pub type RepeatOf<Music> = once | twice | with_endings((Music, Music))

pub type WrittenRepeat = RepeatOf<List<WrittenBar>>

// Whether a bar has something to print, all of which lies in the meter's bar, and its notes have
// heads.
pub spec fn WrittenBar.fits(self, grid: Grid) -> Bool {
  @pieces.size > 0 and @heads.size == @pieces.size and every at, piece in @pieces {
    0 <= piece.start < grid.length and (piece.note is none or @heads[at] is not none)
  }
}

pub spec fn fit(written: [WrittenBar], grid: Grid) -> Bool {
  written.size > 0 and every bar in written { bar.fits(grid) }
}

pub spec fn all_fit(body: [WrittenBar], repeat: WrittenRepeat, grid: Grid) -> Bool {
  fit(body, grid)
    and if repeat is :with_endings((first, second)) { fit(first, grid) and fit(second, grid) }
}

pub spec fn WrittenPart.can_be_printed(self) -> Bool {
  all_fit(@body, @repeat, @grid) and if @new_key is some(key) { promises.is_good_key(key) }
}

pub spec fn play_all(written: [WrittenBar]) -> Timeline {
  last = written.last() else return timeline.empty()
  rhythm.play(play_all(written[..written.size - 1]), last.pieces)
}

// Whether each piece is read as the pitch of the note that it came from, and follows that note's
// mark, or else is a rest.
pub spec fn reads_back(bar: WrittenBar, notes: [Note], signature: Signature) -> Bool {
  bar.heads.size == bar.pieces.size and every at, piece in bar.pieces {
    match piece.note {
      some(index) => index < notes.size
        and notes[index].pitch is some(pitch)
        and accidentals.last_sounds_as(bar.heads[..at + 1], pitch, signature)
        and bar.heads[at] is some(head)
        and keys.follows_mark(head.letter, pitch, notes[index].mark, signature)
      none => bar.heads[at] is none
    }
  }
}

// Whether the bars have just the accidentals that they need, if `leads` are carried into the first.
pub spec fn have_right_accidentals(
  written: [WrittenBar],
  signature: Signature,
  leads: [List<Head?>],
) -> Bool {
  every at, bar in written {
    accidentals.is_well_spelled(bar.heads, signature, if at == 0 { leads } else { [] })
      and (at > 0 or every lead in leads { accidentals.is_unaffected(bar.heads, signature, lead) })
  }
}
