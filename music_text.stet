// Writes a melody as ABC, a plain-text music notation. It chooses the bar lines, ties, rests,
// triplets and accidentals, so that the beat stays readable.

pub module

// This covers every module in notation/.
must not panic

import ./notation/abc
import ./notation/bars
import ./notation/keys
import ./notation/melody
import ./notation/meter
import ./notation/promises
import ./notation/score
import ./notation/ticks

pub type Melody = melody.Melody
pub type Note = melody.Note
pub type Fraction = ticks.Fraction
pub type Key = keys.Key
pub type Tonic = keys.Tonic
pub type Mode = keys.Mode
pub type Meter = meter.Meter
pub type Ending = bars.Ending

pub type Problem = melody.Problem
pub type BadDuration = melody.BadDuration
pub type BadPitch = melody.BadPitch
pub type DurationFlaw = ticks.Flaw
pub type MeterFlaw = meter.Flaw

// Returns a complete ABC tune, with its header. Nothing is rounded or left out, so if any part of
// the melody can't be notated, the call fails and says which.
pub fn to_abc(tune: Melody) -> Text fails Problem {
  // Every melody that can be notated is written, and any other is refused for a fault that it has.
  claim succeeds == (promises.can_be_notated(tune) and promises.is_good_title(tune.title))
  claim if fails problem { promises.has_problem(tune, problem) }
  claim terminates

  abc.text(tune, score.write(tune))
}
