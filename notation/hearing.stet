// Says what's heard when bars of symbols are played: each note's pitch, start and length. Only
// proofs use this.

import ./accidentals { Head, Reach }
import ./keys { Letter, Mark, Signature }
import ./promises { Heard }
import ./reading { Symbol }

pub spec fn length_of(bar: [Symbol]) -> Int { bar.sum(symbol => symbol.length) }

pub spec fn heads_of(bar: [Symbol]) -> List<Head?> { bar.map(symbol => symbol.head) }

// Returns none if a tie leads to a rest, to another pitch or to nothing.
pub spec fn notes_in(bars: [List<Symbol>], signature: Signature, reach: Reach) -> List<Heard>? {
  listener = hear_all(bars, signature, reach)
  if listener.has_bad_tie or listener.is_tied { none } else { listener.notes }
}

// Whether each piece of each note has the letter that its mark asks for. `marks` has one entry for
// each note that's heard.
pub spec fn has_marks(bars: [List<Symbol>], marks: [Mark?], signature: Signature) -> Bool {
  every reach: Reach {
    follow_marks(hear_all(bars, signature, reach).names, marks, signature)
  }
}

pub spec fn follow_marks(names: [Name], marks: [Mark?], signature: Signature) -> Bool {
  every name in names {
    0 <= name.note < marks.size
      and keys.follows_mark(name.letter, name.pitch, marks[name.note], signature)
  }
}

// How one piece of a note is written. `note` is that note's index among those that are heard.
pub spec data Name { note: Int, pitch: Int, letter: Letter }

// `is_tied` says whether the last of the notes goes on into the next symbol.
pub spec data Listener {
  notes: List<Heard>,
  names: List<Name>,
  time: Int,
  is_tied: Bool,
  has_bad_tie: Bool,
}

// `pitch` is none for a rest.
pub spec fn Listener.then(self, symbol: Symbol, pitch: Int?) -> Listener {
  names = if symbol.head is some(head) and pitch is some(sounded) {
    note = if @is_tied { @notes.size - 1 } else { @notes.size }
    @names + [Name { note, pitch: sounded, letter: head.letter }]
  } else {
    @names
  }

  next = Listener { ..self, names, time: @time + symbol.length, is_tied: symbol.is_tied }
  if not @is_tied {
    attacked = pitch else return next
    return Listener {
      ..next,
      notes: @notes + [Heard { pitch: attacked, start: @time, length: symbol.length }],
    }
  }

  if @notes.last() is some(last) and pitch == last.pitch {
    longer = Heard { ..last, length: last.length + symbol.length }
    return Listener { ..next, notes: @notes[..@notes.size - 1] + [longer] }
  }

  Listener { ..next, has_bad_tie: true }
}

// The pitch of the last of these heads, which are a bar's from its bar line on.
pub spec fn last_pitch(heads: [Head?], signature: Signature, reach: Reach) -> Int? {
  head = try try heads.last()
  alteration = accidentals.in_force(heads, head.letter, head.octave, signature, reach)
  keys.pitch_of(head.letter, alteration, head.octave)
}

pub spec fn hear(before: Listener, bar: [Symbol], signature: Signature, reach: Reach) -> Listener {
  last = bar.last() else return before
  pitch = last_pitch(heads_of(bar), signature, reach)
  hear(before, bar[..bar.size - 1], signature, reach).then(last, pitch)
}

pub spec fn hear_all(bars: [List<Symbol>], signature: Signature, reach: Reach) -> Listener {
  last = bars.last()
    else return Listener { notes: [], names: [], time: 0, is_tied: false, has_bad_tie: false }

  hear(hear_all(bars[..bars.size - 1], signature, reach), last, signature, reach)
}
