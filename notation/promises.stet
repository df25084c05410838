// The terms that the package's claims are stated in. They describe the caller's melody, and know
// nothing of how it's written. Times are in ticks, of which a whole note has 384.

import ./keys { Key, Mark }
import ./melody { BadDuration, BadPitch, Melody, Note, Problem }
import ./meter as meters { Meter }
import ./ticks { Fraction }

// A note as a listener hears it, however many tied pieces it's written in.
pub spec data Heard { pitch: Int, start: Int, length: Int }

pub spec fn length_of(notes: [Note]) -> Int { notes.sum(note => ticks.count_of(note.duration)) }

// What a listener should hear. Each note starts when all the notes and rests before it are over.
pub spec fn given(notes: [Note]) -> List<Heard> {
  last = notes.last() else return []
  earlier = notes[..notes.size - 1]
  pitch = last.pitch else return given(earlier)
  given(earlier)
    + [Heard { pitch, start: length_of(earlier), length: ticks.count_of(last.duration) }]
}

// The mark of each note that's heard, which leaves out the rests.
pub spec fn marks_in(notes: [Note]) -> List<Mark?> {
  notes.filter(note => note.pitch is not none).map(note => note.mark)
}

spec fn full_bar(melody: Melody) -> Fraction {
  Fraction { numerator: melody.meter.beats, denominator: melody.meter.unit }
}

// Whether a bar is as long as the meter says, or as the partial bar that was declared for it.
pub spec fn adds_up(melody: Melody, length: Int, is_first: Bool, is_last: Bool) -> Bool {
  due = if is_first and melody.pickup.numerator != 0 { melody.pickup } else { full_bar(melody) }
  is_short = length > 0 and length * due.denominator < due.numerator * 384
  ticks.is_exactly(length, due) or is_last and melody.ending == :partial_bar and is_short
}

// Whether the bars, which last `length` in all, end with the melody or just fill its last bar.
pub spec fn ends_in_time(melody: Melody, length: Int) -> Bool {
  due = length_of(melody.notes)
  length == due
    or melody.ending == :fill_with_rests
      and 0 < due < length < due + ticks.count_of(full_bar(melody))
}

// Whether a length is at most so many of the beats that the meter counts.
pub spec fn fits_in(melody: Melody, length: Int, beats: Int) -> Bool {
  length * melody.meter.unit <= beats * 384
}

// ## What can be notated

pub spec fn is_good_meter(meter: Meter) -> Bool {
  1 <= meter.beats <= 255
    and meter.unit is 1 | 2 | 4 | 8 | 16 | 32 | 64
    and (meter.groups.size == 0
      or meter.groups.sum() == meter.beats and every group in meter.groups { 1 <= group <= 4 })
}

// The key's sharps, or minus its flats.
pub spec fn sharps_in(key: Key) -> Int { key.tonic.fifths - key.mode.tonic }

pub spec fn is_good_key(key: Key) -> Bool { -7 <= sharps_in(key) <= 7 }

spec fn needs_no_rounding(fraction: Fraction) -> Bool {
  ticks.is_exactly(ticks.count_of(fraction), fraction)
}

pub spec fn is_good_pickup(melody: Melody) -> Bool {
  length = ticks.count_of(melody.pickup)
  needs_no_rounding(melody.pickup)
    and 0 <= length <= ticks.count_of(full_bar(melody))
    and ticks.is_on_grid(length)
}

// How far into a full bar the melody starts.
pub spec fn start_of(melody: Melody) -> Int {
  if melody.pickup.numerator == 0 {
    0
  } else {
    ticks.count_of(full_bar(melody)) - ticks.count_of(melody.pickup)
  }
}

// Whether the duration of `notes[index]` can be notated, in a melody that begins at `start`.
pub spec fn is_good_duration(notes: [Note], index: Int, start: Int) -> Bool {
  note = notes.get(index) else return false
  end = start + length_of(notes[..index + 1])
  needs_no_rounding(note.duration)
    and ticks.count_of(note.duration) >= 2
    and ticks.is_on_grid(end)
    and end <= Int.max_value()
}

pub spec fn is_good_pitch(note: Note) -> Bool { 0 <= (note.pitch else 0) <= 127 }

// Whether everything but the title can be written.
pub spec fn can_be_notated(melody: Melody) -> Bool {
  is_good_meter(melody.meter)
    and is_good_key(melody.key)
    and is_good_pickup(melody)
    and every index, note in melody.notes {
      is_good_pitch(note) and is_good_duration(melody.notes, index, start_of(melody))
    }
}

pub spec fn is_within(melody: Melody, max_beats: Int) -> Bool {
  fits_in(melody, length_of(melody.notes), max_beats)
}

// Whether a title is free of control characters and of Unicode's line breaks.
pub spec fn is_good_title(title: Str) -> Bool {
  every c in title.chars {
    Int(c) >= 32 and not 127 <= Int(c) < 160 and not 0x2028 <= Int(c) <= 0x2029
  }
}

// Whether what a flaw says is true of a length that begins at `start`, and has to end by `limit`.
spec fn has_length_flaw(fraction: Fraction, start: Int, limit: Int, flaw: ticks.Flaw) -> Bool {
  length = ticks.count_of(fraction)

  // 128ths and triplet 128ths are 3 and 2 ticks long, so they add up to any count but 1.
  is_made_of_notes = needs_no_rounding(fraction) and length != 1
  match flaw {
    :not_positive => fraction.numerator <= 0 or fraction.denominator <= 0
    :too_fine => not is_made_of_notes
    :too_long => start + length > limit
    :misplaced => is_made_of_notes and not ticks.is_on_grid(start + length)
  }
}

// Whether what a flaw says is true of a meter.
pub spec fn has_meter_flaw(meter: Meter, flaw: meters.Flaw) -> Bool {
  match flaw {
    :beats => not 1 <= meter.beats <= 255
    :unit => meter.unit is not 1 | 2 | 4 | 8 | 16 | 32 | 64
    :groups => meter.groups.size > 0
      and (meter.groups.sum() != meter.beats or any group in meter.groups { not 1 <= group <= 4 })
  }
}

// Whether this is the first duration that can't be notated, and has the flaw that's given.
pub spec fn is_first_bad(bad: BadDuration, notes: [Note], start: Int) -> Bool {
  notes.get(bad.index)?.duration == bad.duration
    and not is_good_duration(notes, bad.index, start)
    and has_length_flaw(
      bad.duration,
      start + length_of(notes[..bad.index]),
      Int.max_value(),
      bad.flaw,
    )
    and every index in 0..bad.index { is_good_duration(notes, index, start) }
}

pub spec fn is_out_of_range(bad: BadPitch, notes: [Note]) -> Bool {
  notes.get(bad.index) is some(note) and note.pitch == bad.pitch and not is_good_pitch(note)
}

// Whether the part of the melody that a problem names is really at fault, for the reason given.
pub spec fn has_problem(melody: Melody, max_beats: Int, problem: Problem) -> Bool {
  match problem {
    :bad_duration(bad) => is_first_bad(bad, melody.notes, start_of(melody))
    :bad_pitch(bad) => is_out_of_range(bad, melody.notes)
    :bad_pickup(flaw) => not is_good_pickup(melody)
      and has_length_flaw(melody.pickup, 0, ticks.count_of(full_bar(melody)), flaw)
    :bad_meter(flaw) => not is_good_meter(melody.meter) and has_meter_flaw(melody.meter, flaw)
    :no_key_signature => not is_good_key(melody.key)
    :bad_title => not is_good_title(melody.title)
    :too_many_beats(limit) => limit == max_beats and not is_within(melody, max_beats)
  }
}
