// A tune in parts, as the caller supplies it, and what can be wrong with a part.

import ./bars { Ending }
import ./keys { Key }
import ./melody { BadDuration, BadPitch, Melody, Note, Problem }
import ./meter { Meter }
import ./ticks { Fraction }

// A part keeps the key and the meter of the one before, unless it has its own.
pub data Part { notes: List<Note>, repeat: Repeat = :once, key: Key? = none, meter: Meter? = none }

// With endings, a part is played as its notes, the first ending, its notes again and the second.
pub type Repeat = once | twice | with_endings(Endings)

pub data Endings { first: List<Note>, second: List<Note> }

// Apart from `parts`, the fields are a melody's. The first part may replace `key` and `meter`.
pub data Tune {
  parts: List<Part>,
  key: Key,
  meter: Meter,
  pickup: Fraction = Fraction { numerator: 0, denominator: 1 },
  ending: Ending = :fill_with_rests,
  title: Text = "",
  number: Size = 1,
}

// The empty melody that has this tune's header and pickup.
pub fn opening_of(tune: Tune) -> Melody {
  Melody {
    notes: [],
    key: tune.parts.first()?.key else tune.key,
    meter: tune.parts.first()?.meter else tune.meter,
    pickup: tune.pickup,
    title: tune.title,
    number: tune.number,
  }
}

// `part` is a position in the tune's parts, counted from 0. `ending` is none unless the flaw is in
// one, and then a note's index counts from the start of that ending.
pub data PartProblem { part: Size, ending: WhichEnding? = none, flaw: PartFlaw }

pub type WhichEnding = first | second

pub type PartFlaw =
  | bad_duration(BadDuration)
  | bad_pitch(BadPitch)
  | bad_meter(meter.Flaw)
  | no_key_signature
  | empty
  | not_whole_bars
  | endings_in_mid_bar
  | meter_change_in_mid_bar

pub PartProblem is Shown {
  fn text(self) -> Text {
    reason = match @flaw {
      :bad_duration(bad) => "{Problem.bad_duration(bad)}"
      :bad_pitch(bad) => "{Problem.bad_pitch(bad)}"
      :bad_meter(flaw) => "{Problem.bad_meter(flaw)}"
      :no_key_signature => "{Problem.no_key_signature}"
      :empty => "there are no notes or rests"
      :not_whole_bars => "the repeat, with any first ending, isn't a whole number of bars long"
      :endings_in_mid_bar => "the endings don't start on a bar line"
      :meter_change_in_mid_bar => "the meter or its groups change, and not on a bar line"
    }

    ending = if @ending is some(which) { "the {which.name} ending of " } else { "" }
    "in {ending}parts[{@part}], {reason}"
  }
}
