// The terms that the package's claims are stated in. They describe the caller's melody, and know
// nothing of how it's written. Times are in ticks, of which a whole note has 384.

import ./melody { Melody, Note }
import ./ticks { Fraction }

// A note as a listener hears it, however many tied pieces it's written in.
pub spec data Heard { pitch: Int, start: Int, length: Int }

pub spec fn length_of(notes: [Note]) -> Int { notes.sum(note => ticks.count_of(note.duration)) }

// What a listener should hear. Each note starts when all the notes and rests before it are over.
pub spec fn given(notes: [Note]) -> List<Heard> {
  last = notes.last() else return []
  earlier = notes[..notes.size - 1]
  pitch = last.pitch else return given(earlier)
  given(earlier)
    + [Heard { pitch, start: length_of(earlier), length: ticks.count_of(last.duration) }]
}

spec fn full_bar(tune: Melody) -> Fraction {
  Fraction { numerator: tune.meter.beats, denominator: tune.meter.unit }
}

// Whether a bar is as long as the meter says, or as the partial bar that was declared for it.
pub spec fn adds_up(tune: Melody, length: Int, is_first: Bool, is_last: Bool) -> Bool {
  due = if is_first and tune.pickup.numerator != 0 { tune.pickup } else { full_bar(tune) }
  is_short = length > 0 and length * due.denominator < due.numerator * 384
  ticks.is_exactly(length, due) or is_last and tune.ending == :partial_bar and is_short
}

// Whether the bars, which last `length` in all, end with the melody or just fill its last bar.
pub spec fn ends_in_time(tune: Melody, length: Int) -> Bool {
  due = length_of(tune.notes)
  length == due
    or tune.ending == :fill_with_rests and 0 < due < length < due + ticks.count_of(full_bar(tune))
}
