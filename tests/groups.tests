// Compares the changes of groups that are refused in mid-bar with those that show in the text.

import music_text {
  Fraction, Key, Melody, Meter, Note, Part, PartProblem, Tune, to_abc, tune_to_abc,
}

// Whether some note, on the beats of a bar, is written differently in the two meters.
fn are_written_differently(one: Meter, other: Meter) -> Bool {
  for length in 2..=one.beats {
    for from in 0..=one.beats - length {
      melody = Melody {
        notes: [Note(60, Fraction(length, one.unit))],
        key: Key(:c),
        meter: one,
        pickup: Fraction(one.beats - from, one.unit),
      }

      if to_abc(melody) != to_abc(Melody { ..melody, meter: other }) { return true }
    }
  }

  false
}

// A bar whose first beat is in one meter, and whose others are in the next.
fn changing(take first: Meter, take next: Meter) -> Tune {
  parts: List<Part> = [
    Part { notes: [Note(60, Fraction(1, first.unit))] },
    Part { notes: [Note(62, Fraction(next.beats - 1, next.unit))], meter: next },
  ]

  Tune { parts, key: Key(:c), meter: first }
}

fn check(one: Meter, other: Meter) {
  is_a_change = are_written_differently(one, other)
  for tune in [changing(one, other), changing(other, one)] {
    if is_a_change {
      expect tune_to_abc(tune) fails PartProblem { part: 1, flaw: :meter_change_in_mid_bar, .. }
    } else {
      expect tune_to_abc(tune) == tune_to_abc(changing(one, one))
    }
  }
}

test "even groups are refused in mid-bar just if they're written differently from the usual ones" {
  unit = each(1, 2, 4, 8, 16, 32, 64)
  for beats in 2..=24 {
    for size in [1, 2, 3, 4].filter(size => beats % size == 0) {
      check(Meter(beats, unit), Meter(beats, unit, List.filled(beats / size, size)))
    }
  }
}

type Group = Int where 1 <= it <= 4
type Groups = List<Group> where 2 <= it.size <= 6

test "so are any other groups" (groups: Groups, is_in_whole_notes: Bool) {
  (beats, unit) = (groups.sum(), if is_in_whole_notes { 1 } else { 8 })
  meter = Meter(beats, unit, groups.map(group => Int(group)))
  check(Meter(beats, unit), meter)
  check(meter, Meter(beats, unit, meter.groups.reversed()))
}
