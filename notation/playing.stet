// Says when the parts that were read from a text play as the caller's tune, taking every repeat and
// ending. Only proofs use this.

import ./accidentals { Head, Reach }
import ./bars { Ending }
import ./hearing { heads_of, length_of }
import ./keys { Signature }
import ./melody { Note }
import ./part_promises { Progress, bar_length_of, progress_after }
import ./promises
import ./reading { ReadPart, Symbol }
import ./tune { Part, Tune }

// Where a player is at a sign: how far into a bar, and the heads that they've read in that bar.
pub spec data Place { position: Int, heads: List<Head?> }

pub spec fn bar_line() -> Place { Place { position: 0, heads: [] } }

pub spec fn Place.past(self, read: [List<Symbol>], bar_length: Int) -> Place {
  last = read.last() else return self
  from = if read.size == 1 { self } else { bar_line() }
  position = from.position + length_of(last)
  if position == bar_length {
    bar_line()
  } else {
    Place { position, heads: from.heads + heads_of(last) }
  }
}

// What a passage is played in, and whether its last bar is filled.
pub spec data Frame { signature: Signature, bar_length: Int, last_bar: Ending }

// Whether each bar is full, counting what came before the first. The last may be left for what's
// played next to finish.
spec fn adds_up(read: [List<Symbol>], place: Place, frame: Frame) -> Bool {
  every at, bar in read {
    from = if at == 0 { place.position } else { 0 }
    end = from + length_of(bar)
    may_be_short = at == read.size - 1 and frame.last_bar == :partial_bar
    end == frame.bar_length or may_be_short and from < end < frame.bar_length
  }
}

// Whether the bars between two signs play as these notes, from each of the places where a player
// comes to them, and whether or not that player takes the sign to cancel accidentals.
pub spec fn plays(read: [List<Symbol>], notes: [Note], places: [Place], frame: Frame) -> Bool {
  Frame { signature, bar_length, last_bar } = frame
  first = read.first() else return false
  bars.is_filled(read.sum(bar => length_of(bar)), promises.length_of(notes), bar_length, last_bar)
    and (every reach: Reach {
      hearing.notes_in(read, signature, reach) == promises.given(notes)
    })
    and hearing.has_marks(read, promises.marks_in(notes), signature)
    and (every place in places {
      adds_up(read, place, frame)
        and accidentals.is_unaffected(heads_of(first), signature, place.heads)
    })
    and every at, bar in read {
      accidentals.is_well_spelled(
        heads_of(bar),
        signature,
        if at == 0 { leads_of(places) } else { [] },
      )
    }
}

pub spec fn leads_of(places: [Place]) -> List<List<Head?>> { places.map(place => place.heads) }

// `frame.last_bar` is for the part's very last bar, unless a repeat sign follows that.
pub spec fn plays_part(
  passages: [List<List<Symbol>>],
  part: Part,
  place: Place,
  frame: Frame,
) -> Bool {
  length = frame.bar_length
  open = Frame { ..frame, last_bar: :partial_bar }
  body = passages.first() else return false
  match part.repeat {
    :once => passages.size == 1 and plays(body, part.notes, [place], frame)
    :twice =>
      passages.size == 1 and plays(body, part.notes, [place, place.past(body, length)], open)
    :with_endings(endings) => {
      [_, first, second] = passages else return false
      again = bar_line().past(first, length)
      plays(body, part.notes, [place, again], open)
        and place.past(body, length) == bar_line()
        and plays(first, endings.first, [bar_line()], open)
        and again.past(body, length) == bar_line()
        and plays(second, endings.second, [bar_line()], frame)
    }
  }
}

pub spec fn Place.past_part(
  self,
  passages: [List<List<Symbol>>],
  is_repeated: Bool,
  length: Int,
) -> Place {
  match passages {
    [body] => if is_repeated { @past(body, length).past(body, length) } else { @past(body, length) }
    [_, _, second] => bar_line().past(second, length)
    else => self
  }
}

// Where a player is after the first parts of a tune.
pub spec fn place_after(read: [ReadPart], tune: Tune) -> Place {
  progress = progress_after(tune, read.size)
  last = read.last() else return Place { position: progress.position, heads: [] }
  place_after(read[..read.size - 1], tune)
    .past_part(last.passages, last.is_repeated, bar_length_of(progress.meter))
}

// Whether the latest M: and K: lines, or else the header, give the key and the meter that are due.
pub spec fn are_fields(meter: List<u8>?, signature: Int?, header: Progress, due: Progress) -> Bool {
  (meter else reading.field_for(header.meter.beats, header.meter.unit))
      == reading.field_for(due.meter.beats, due.meter.unit)
    and (signature else promises.sharps_in(header.key)) == promises.sharps_in(due.key)
}

// Whether these passages are `tune.parts[index]`, to a player who comes to them at `place`.
pub spec fn plays_part_at(
  passages: [List<List<Symbol>>],
  is_repeated: Bool,
  tune: Tune,
  index: Int,
  place: Place,
) -> Bool {
  part = tune.parts.get(index) else return false
  (before, due) = (progress_after(tune, index), progress_after(tune, index + 1))
  (signature, bar_length) = (promises.sharps_in(due.key), bar_length_of(due.meter))
  last_bar: Ending = if index == tune.parts.size - 1 { tune.ending } else { :partial_bar }
  is_repeated == (part.repeat is not :once)
    and (place.position == 0 or bar_length == bar_length_of(before.meter))
    and -7 <= signature <= 7
    and plays_part(passages, part, place, Frame { signature, bar_length, last_bar })
}

// Whether these are the first parts of the tune.
pub spec fn are_parts(read: [ReadPart], tune: Tune) -> Bool {
  every index, part in read {
    are_fields(part.meter, part.signature, progress_after(tune, 0), progress_after(tune, index + 1))
      and plays_part_at(
        part.passages,
        part.is_repeated,
        tune,
        index,
        place_after(read[..index], tune),
      )
  }
}
