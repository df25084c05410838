// Writes a melody as ABC, a plain-text music notation. It chooses the bar lines, ties, rests,
// triplets and accidentals, so that the beat stays readable.

pub module

// This covers every module in notation/.
must not panic

import ./notation/abc
import ./notation/accidentals { Reach }
import ./notation/bars
import ./notation/hearing
import ./notation/keys
import ./notation/melody
import ./notation/meter
import ./notation/part_promises
import ./notation/playing
import ./notation/promises
import ./notation/reading
import ./notation/score
import ./notation/ticks
import ./notation/tune as tunes
import ./notation/tune_text

pub type Melody = melody.Melody
pub type Note = melody.Note
pub type Mark = keys.Mark
pub type Fraction = ticks.Fraction
pub type Key = keys.Key
pub type Tonic = keys.Tonic
pub type Mode = keys.Mode
pub type Meter = meter.Meter
pub type Ending = bars.Ending

pub type Tune = tunes.Tune
pub type Part = tunes.Part
pub type Repeat = tunes.Repeat
pub type Endings = tunes.Endings

pub type Problem = melody.Problem
pub type BadDuration = melody.BadDuration
pub type BadPitch = melody.BadPitch
pub type DurationFlaw = ticks.Flaw
pub type MeterFlaw = meter.Flaw

pub type PartProblem = tunes.PartProblem
pub type PartFlaw = tunes.PartFlaw
pub type WhichEnding = tunes.WhichEnding

// At 120 beats a minute this is over eleven days of music, and writing it can take 500 MB.
pub const default_max_beats: Size = 2_000_000

// Returns a complete ABC tune, with its header. Nothing is rounded or left out, so if any part of
// the melody can't be notated, the call fails and says which.
//
// One large duration can ask for more bars than memory holds, so the call also fails if the melody
// lasts more than `max_beats` of the beats that its meter counts.
//
// The melody's parameter is named `tune` because callers may pass it by that label.
pub fn to_abc(tune: Melody, max_beats: Size = default_max_beats) -> Text fails Problem {
  // Every melody that can be notated within the limit is written, and any other is refused for a
  // fault that it has.
  claim succeeds
    == (promises.can_be_notated(tune)
      and promises.is_within(tune, max_beats)
      and promises.is_good_title(tune.title))
  claim if fails problem { promises.has_problem(tune, max_beats, problem) }

  // The one recursion is shallow, as `must not panic` proves. A claim can't rely on that.
  claim never panics except ["deep recursion"]
  claim terminates

  // Read back from the text, each bar adds up, and together they're as long as the melody.
  claim if succeeds {
    reading.bars_of(result) is some(read)
      and promises.ends_in_time(tune, read.sum(bar => hearing.length_of(bar)))
      and every at, bar in read {
        promises.adds_up(tune, hearing.length_of(bar), at == 0, at == read.size - 1)
      }
  }

  // However large its durations, a melody can't ask for more bars than the limit fills.
  claim if succeeds {
    reading.bars_of(result) is some(read)
      and promises.fits_in(
        tune,
        read.sum(bar => hearing.length_of(bar)),
        max_beats + tune.meter.beats,
      )
  }

  // With their ties joined, its notes are the melody's: the same pitches, starts and durations.
  claim if succeeds {
    reading.bars_of(result) is some(read) and every reach: Reach {
      hearing.notes_in(read, promises.sharps_in(tune.key), reach) == promises.given(tune.notes)
    }
  }

  // The key's own notes have the key's names, and no accidental is needless.
  claim if succeeds {
    reading.bars_of(result) is some(read) and every bar in read {
      accidentals.is_well_spelled(hearing.heads_of(bar), promises.sharps_in(tune.key), [])
    }
  }

  // Each piece of a marked note outside the key has the letter that the mark asks for.
  claim if succeeds {
    reading.bars_of(result) is some(read)
      and hearing.has_marks(read, promises.marks_in(tune.notes), promises.sharps_in(tune.key))
  }

  // An empty melody is just a header.
  claim if succeeds and tune.notes.is_empty() {
    reading.parts_of(result) is some(read) and read.size == 0
  }

  written = score.write(tune, max_beats)
  text = abc.text(tune, written)
  proof abc.sounds_like_the_score(
    reading.bars_of(text) else [],
    written.bars,
    tune.notes,
    promises.sharps_in(tune.key),
  )

  // No bar is empty, so there are none if they take no time.
  spec read = reading.bars_of(text) else []
  prove every bar in read { hearing.length_of(bar) > 0 }
  text
}

// The same for a tune in parts. It fails with a PartProblem if one part is at fault, and otherwise
// as `to_abc` does.
pub fn tune_to_abc(tune: Tune, max_beats: Size = default_max_beats) -> Text
    fails Problem | PartProblem {
  // Every tune that can be written within the limit is, and any other is refused for a fault that
  // it has.
  claim succeeds == part_promises.can_be_written(tune, max_beats)
  claim if fails Problem(problem) { part_promises.has_problem(tune, max_beats, problem) }
  claim if fails PartProblem(problem) { part_promises.has_part_problem(tune, max_beats, problem) }
  claim never panics except ["deep recursion"]
  claim terminates

  // Read back from the text, the parts are the tune's, with their repeats, endings, keys and
  // meters. On every pass each bar adds up, and the notes have their pitches, starts and durations.
  // The key's own notes have the key's names, the others follow their marks, and no accidental is
  // needless.
  claim if succeeds {
    reading.parts_of(result) is some(read)
      and read.size == tune.parts.size
      and playing.are_parts(read, tune)
  }

  if tune.parts.is_empty() { to_abc(tunes.opening_of(tune)) } else { tune_text.of(tune, max_beats) }
}
