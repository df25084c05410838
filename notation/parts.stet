// Checks each part of a tune where the one before it stopped, and decides how it's written.

import ./bars { Ending }
import ./keys { Key, Signature }
import ./melody { BadDuration, BadPitch, Note, Problem }
import ./meter { Grid, Meter, Point }
import ./score { Passage, WrittenBar }
import ./ticks
import ./tune as tunes { Part, PartFlaw, PartProblem, Tune }

// `new_meter` and `new_key` are none unless their field differs from its last.
pub data WrittenPart { new_meter: Meter?, new_key: Key?, grid: Grid, body: List<WrittenBar> }

// What one part leaves for the next. `position` is how far into a bar it stopped.
data Setting { key: Key, meter: Meter, position: Point }

// Writes a tune's parts, one at a time and in order. `beats` counts those so far, in 384ths.
pub type Writer { setting: Setting, beats: i128, max_beats: Size }

pub fn Writer.new(tune: Tune, max_beats: Size) -> Writer fails Problem | PartProblem {
  opening = tunes.opening_of(tune)
  grid = grid_of(opening.meter, 0)
  position = score.start_of(tune.pickup, grid.length) catch flaw { fail Problem.bad_pickup(flaw) }
  setting = Setting { key: opening.key, meter: opening.meter, position }
  Writer { setting, beats: 0, max_beats }
}

pub fn Writer.write(edit self, tune: Tune, index: Size) -> WrittenPart fails Problem | PartProblem {
  require index < tune.parts.size

  checked = check(tune.parts[index], index, @setting)
  @beats += i128(checked.body.length) * checked.after.meter.unit
  if @beats > i128(@max_beats) * ticks.whole { fail Problem.too_many_beats(@max_beats) }

  // Only the tune's last bar is filled. Any other goes on in the next part.
  ending: Ending = if index == tune.parts.size - 1 { tune.ending } else { :partial_bar }
  body = checked.body.write(checked.grid, ending)

  (before, after) = (replace(edit @setting, checked.after), checked.after)
  is_new_meter = after.meter.beats != before.meter.beats or after.meter.unit != before.meter.unit
  WrittenPart {
    new_meter: if is_new_meter { after.meter } else { none },
    new_key: if after.key != before.key { after.key } else { none },
    grid: checked.grid,
    body,
  }
}

data CheckedPart { grid: Grid, body: Passage, after: Setting }

fn check(part: Part, index: Size, before: Setting) -> CheckedPart fails PartProblem {
  (key, meter) = (part.key else before.key, part.meter else before.meter)
  grid = grid_of(meter, index)
  if before.position > 0 and not meter.is_same_as(before.meter) {
    fail PartProblem { part: index, flaw: :meter_change_in_mid_bar }
  }

  body = passage_of(part.notes, before.position, key) catch flaw {
    fail PartProblem { part: index, flaw }
  }

  CheckedPart { after: Setting { key, meter, position: end_of(body, grid) }, grid, body }
}

fn grid_of(meter: Meter, index: Size) -> Grid fails PartProblem {
  meter.grid() catch flaw { fail PartProblem { part: index, flaw: :bad_meter(flaw) } }
}

fn passage_of(notes: [Note], start: Point, key: Key) -> Passage fails PartFlaw {
  signature = key.signature() else fail :no_key_signature
  if notes.is_empty() { fail :empty }
  score.check(notes, start, signature, key.mode) catch bad {
    match bad {
      BadDuration(duration) => fail :bad_duration(duration)
      BadPitch(pitch) => fail :bad_pitch(pitch)
    }
  }
}

// How far into a bar a passage stops.
fn end_of(passage: Passage, grid: Grid) -> Point { (passage.start + passage.length) % grid.length }
