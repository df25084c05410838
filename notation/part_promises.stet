// The terms that say which tunes in parts can be written. Like those in promises.stet, they know
// nothing of how that's done.

import ./keys { Key }
import ./melody { Melody, Note, Problem }
import ./meter { Meter }
import ./promises { is_good_key, is_good_meter, length_of }
import ./tune { Part, PartProblem, Tune }

// The empty melody that has the tune's pickup, and the first part's key and meter.
pub spec fn opening_of(tune: Tune) -> Melody {
  Melody {
    notes: [],
    key: tune.parts.first()?.key else tune.key,
    meter: tune.parts.first()?.meter else tune.meter,
    pickup: tune.pickup,
    title: tune.title,
    number: tune.number,
  }
}

pub spec fn bar_length_of(meter: Meter) -> Int {
  claim result > 0

  if is_good_meter(meter) { meter.beats * 384 / meter.unit } else { 1 }
}

// Where a tune has got to between two parts. `position` is how far into a bar that is, and
// `beat_384ths` counts what's been written, once.
pub spec data Progress { key: Key, meter: Meter, position: Int, beat_384ths: Int }

pub spec fn Progress.then(self, part: Part) -> Progress {
  meter = part.meter else @meter
  (end, in_endings) = match part.repeat {
    :with_endings(endings) =>
      (length_of(endings.second), length_of(endings.first) + length_of(endings.second))
    else => (@position + length_of(part.notes), 0)
  }

  beat_384ths = @beat_384ths + (length_of(part.notes) + in_endings) * meter.unit
  Progress { key: part.key else @key, meter, position: end % bar_length_of(meter), beat_384ths }
}

pub spec fn progress_after(tune: Tune, count: Int) -> Progress {
  decreases count

  if 0 < count <= tune.parts.size {
    return progress_after(tune, count - 1).then(tune.parts[count - 1])
  }

  opening = opening_of(tune)
  Progress {
    key: opening.key,
    meter: opening.meter,
    position: promises.start_of(opening),
    beat_384ths: 0,
  }
}

// A meter's own groups, or else its usual ones.
pub spec fn groups_in(meter: Meter) -> List<Int> {
  if meter.groups.size > 0 or not is_good_meter(meter) { return meter.groups }
  if meter.beats is 1 | 2 | 3 | 4 | 6 | 8 | 9 | 12 | 16 | 24 { return [meter.beats] }
  if meter.beats % 3 == 0 { return range_list(0, meter.beats / 3).map(_ => 3) }
  range_list(0, meter.beats / 2).map(at => if at == 0 and meter.beats % 2 == 1 { 3 } else { 2 })
}

// The groups that show in a meter's bars. No symbol crosses the usual threes or fours of a long bar
// of whole notes, whether or not they're spelled out.
pub spec fn groups_shown(meter: Meter) -> List<Int> {
  match (meter.unit, groups_in(meter)) {
    (1, [6 | 9 | 12 | 24]) => range_list(0, meter.beats / 3).map(_ => 3)
    (1, [8 | 16]) => range_list(0, meter.beats / 4).map(_ => 4)
    else => groups_in(meter)
  }
}

spec fn changes_meter_in_mid_bar(part: Part, before: Progress) -> Bool {
  meter = part.meter else return false
  before.position > 0
    and (meter.beats != before.meter.beats
      or meter.unit != before.meter.unit
      or groups_shown(meter) != groups_shown(before.meter))
}

spec fn is_whole_bars(part: Part, meter: Meter) -> Bool {
  match part.repeat {
    :once => true
    :twice => length_of(part.notes) % bar_length_of(meter) == 0
    :with_endings(endings) =>
      (length_of(part.notes) + length_of(endings.first)) % bar_length_of(meter) == 0
  }
}

spec fn has_endings_in_mid_bar(part: Part, before: Progress) -> Bool {
  part.repeat is :with_endings(_)
    and (before.position + length_of(part.notes)) % bar_length_of(before.then(part).meter) != 0
}

pub spec fn are_good_notes(notes: [Note], start: Int) -> Bool {
  notes.size > 0 and every index, note in notes {
    promises.is_good_pitch(note) and promises.is_good_duration(notes, index, start)
  }
}

pub spec fn is_good_part(part: Part, before: Progress) -> Bool {
  after = before.then(part)
  is_good_key(after.key)
    and is_good_meter(after.meter)
    and not changes_meter_in_mid_bar(part, before)
    and is_whole_bars(part, after.meter)
    and not has_endings_in_mid_bar(part, before)
    and are_good_notes(part.notes, before.position)
    and if part.repeat is :with_endings(endings) {
      are_good_notes(endings.first, 0) and are_good_notes(endings.second, 0)
    }
}

// Whether the first `count` parts can be written, within the limit.
pub spec fn are_good_parts(tune: Tune, count: Int, max_beats: Int) -> Bool {
  count <= tune.parts.size and every index in 0..count {
    is_good_part(tune.parts[index], progress_after(tune, index))
      and progress_after(tune, index + 1).beat_384ths <= max_beats * 384
  }
}

pub spec fn can_be_written(tune: Tune, max_beats: Int) -> Bool {
  promises.can_be_notated(opening_of(tune))
    and promises.is_good_title(tune.title)
    and are_good_parts(tune, tune.parts.size, max_beats)
}

// Whether a part really has the flaw that a problem gives, in the ending that it names.
pub spec fn has_flaw(part: Part, before: Progress, problem: PartProblem) -> Bool {
  (notes, start) = match (problem.ending, part.repeat) {
    (none, _) => (part.notes, before.position)
    (some(:first), :with_endings(endings)) => (endings.first, 0)
    (some(:second), :with_endings(endings)) => (endings.second, 0)
    else => return false
  }

  after = before.then(part)
  match problem.flaw {
    :bad_duration(bad) => promises.is_first_bad(bad, notes, start)
    :bad_pitch(bad) => promises.is_out_of_range(bad, notes)
    :bad_meter(flaw) =>
      not is_good_meter(after.meter) and promises.has_meter_flaw(after.meter, flaw)
    :no_key_signature => not is_good_key(after.key)
    :empty => notes.size == 0
    :not_whole_bars => not is_whole_bars(part, after.meter)
    :endings_in_mid_bar => has_endings_in_mid_bar(part, before)
    :meter_change_in_mid_bar => changes_meter_in_mid_bar(part, before)
  }
}

// Whether a problem names the first part that's at fault.
pub spec fn has_part_problem(tune: Tune, max_beats: Int, problem: PartProblem) -> Bool {
  tune.parts.get(problem.part) is some(part)
    and has_flaw(part, progress_after(tune, problem.part), problem)
    and are_good_parts(tune, problem.part, max_beats)
}

// The same for a problem that names no part.
pub spec fn has_problem(tune: Tune, max_beats: Int, problem: Problem) -> Bool {
  match problem {
    :too_many_beats(limit) => limit == max_beats and any count in 1..=tune.parts.size {
      progress_after(tune, count).beat_384ths > max_beats * 384
    }
    :bad_pickup(_) | :bad_title => promises.has_problem(opening_of(tune), max_beats, problem)
    else => tune.parts.size == 0 and promises.has_problem(opening_of(tune), max_beats, problem)
  }
}
