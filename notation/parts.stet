// Checks each part of a tune where the one before it stopped, and decides how it's written.

import ./accidentals { InForce }
import ./bars { Ending }
import ./keys { Key, Signature }
import ./melody { BadDuration, BadPitch, Note, Problem }
import ./meter { Grid, Meter, Point }
import ./score { Ahead, Passage, WrittenBar }
import ./ticks
import ./tune as tunes { Part, PartProblem, Tune, WhichEnding }

// `new_meter` and `new_key` are none unless their field differs from its last.
pub data WrittenPart {
  new_meter: Meter?,
  new_key: Key?,
  grid: Grid,
  is_repeated: Bool,
  body: List<WrittenBar>,
  endings: (List<WrittenBar>, List<WrittenBar>)?,
}

// What one part leaves for the next. `position` is how far into a bar it stopped.
data Setting { key: Key, meter: Meter, position: Point }

// Writes a tune's parts, one at a time and in order. `beats` counts those so far, in 384ths.
// `carried` is what's in force in the last one's last bar, if that isn't over.
pub type Writer {
  setting: Setting,
  carried: InForce,
  beats: i128,
  max_beats: Size,
  aheads: List<Aheads>,
}

pub fn Writer.new(tune: Tune, max_beats: Size) -> Writer fails Problem | PartProblem {
  opening = tunes.opening_of(tune)
  grid = grid_of(opening.meter, 0)
  position = score.start_of(tune.pickup, grid.length) catch flaw { fail Problem.bad_pickup(flaw) }
  setting = Setting { key: opening.key, meter: opening.meter, position }
  Writer { setting, carried: InForce.new(), beats: 0, max_beats, aheads: look_ahead(tune.parts) }
}

pub fn Writer.write(edit self, tune: Tune, index: Size) -> WrittenPart fails Problem | PartProblem {
  require index < tune.parts.size == @aheads.size

  part = tune.parts[index]
  checked = check(part, index, @setting, @aheads[index])
  @beats += checked.length() * checked.after.meter.unit
  if @beats > i128(@max_beats) * ticks.whole { fail Problem.too_many_beats(@max_beats) }

  // Only the tune's last bar is filled, and not if a repeat sign ends it.
  is_last = index == tune.parts.size - 1 and part.repeat is not :twice
  (body, endings) = checked.write(if is_last { tune.ending } else { :partial_bar }, edit @carried)

  (before, after) = (replace(edit @setting, checked.after), checked.after)
  is_new_meter = after.meter.beats != before.meter.beats or after.meter.unit != before.meter.unit
  WrittenPart {
    new_meter: if is_new_meter { after.meter } else { none },
    new_key: if after.key != before.key { after.key } else { none },
    grid: checked.grid,
    is_repeated: checked.is_repeated,
    body,
    endings,
  }
}

// Where the music goes after a part's notes and after each ending, the first time they're played.
data Aheads { body: Ahead, first: Ahead = Ahead {}, second: Ahead = Ahead {} }

fn look_ahead(parts: [Part]) -> List<Aheads> {
  var found = List.filled(parts.size, Aheads { body: Ahead {} }), after = Ahead {}
  for index, part in reverse parts {
    found[index] = match part.repeat {
      :once => Aheads { body: after }
      :twice => Aheads { body: after.from_start_of(part.notes) }
      :with_endings(endings) => {
        first = after.from_start_of(endings.second).from_start_of(part.notes)
        Aheads { body: first.from_start_of(endings.first), first, second: after }
      }
    }

    after = found[index].body.from_start_of(part.notes)
  }

  found
}

data CheckedPart {
  grid: Grid,
  is_repeated: Bool,
  body: Passage,
  endings: (Passage, Passage)?,
  after: Setting,
}

// The ticks that are written, each counted once.
fn CheckedPart.length(self) -> i128 {
  (first, second) = @endings else return @body.length
  i128(@body.length) + first.length + second.length
}

// Returns the bars of the body and of any endings, and moves `carried` past them. `ending` is for
// the part's last bar.
fn CheckedPart.write(
  self,
  ending: Ending,
  edit carried: InForce,
) -> (List<WrittenBar>, (List<WrittenBar>, List<WrittenBar>)?) {
  var body = @body.write(@grid, if @endings is none { ending } else { :partial_bar })
  if @endings is some((first, second)) {
    endings = (first.write(@grid, :partial_bar), second.write(@grid, ending))
    @body.mark_opening(edit body, [carried, carried_past(endings.0, end_of(first, @grid))])
    carried = carried_past(endings.1, @after.position)
    return (body, endings)
  }

  // A repeat that starts in mid-bar ends in a later bar, which marking the first doesn't change.
  again = if @is_repeated { carried_past(body, @after.position) } else { carried }
  @body.mark_opening(edit body, [carried, again])
  carried = carried_past(body, @after.position, carried)
  (body, none)
}

// What's in force after bars that stop at `end`, if `before` was carried into the first of them.
fn carried_past(
  written: [WrittenBar],
  end: Point,
  take before: InForce = InForce.new(),
) -> InForce {
  require not written.is_empty()

  if end == 0 { return InForce.new() }
  var carried = if written.size == 1 { before } else { InForce.new() }
  for head in written[written.size - 1].heads { carried.add(head) }
  carried
}

fn check(part: Part, index: Size, before: Setting, aheads: Aheads) -> CheckedPart
    fails PartProblem {
  (key, meter) = (part.key else before.key, part.meter else before.meter)
  grid = grid_of(meter, index)
  if before.position > 0 and not meter.is_same_as(before.meter) {
    fail PartProblem { part: index, flaw: :meter_change_in_mid_bar }
  }

  is_repeated = part.repeat is not :once
  body = passage_of(part.notes, before.position, key, aheads.body, index, none)
  :with_endings(endings) = part.repeat else {
    position = end_of(body, grid)
    if is_repeated and position != body.start {
      fail PartProblem { part: index, flaw: :not_whole_bars }
    }

    return CheckedPart {
      grid,
      is_repeated,
      body,
      endings: none,
      after: Setting { key, meter, position },
    }
  }

  if end_of(body, grid) > 0 { fail PartProblem { part: index, flaw: :endings_in_mid_bar } }
  first = passage_of(endings.first, 0, key, aheads.first, index, :first)
  if end_of(first, grid) != body.start { fail PartProblem { part: index, flaw: :not_whole_bars } }
  second = passage_of(endings.second, 0, key, aheads.second, index, :second)
  after = Setting { key, meter, position: end_of(second, grid) }
  CheckedPart { grid, is_repeated, body, endings: (first, second), after }
}

fn grid_of(meter: Meter, index: Size) -> Grid fails PartProblem {
  meter.grid() catch flaw { fail PartProblem { part: index, flaw: :bad_meter(flaw) } }
}

// `part` and `ending` say where the notes are, for a problem to name.
fn passage_of(
  notes: [Note],
  start: Point,
  key: Key,
  ahead: Ahead,
  part: Size,
  ending: WhichEnding?,
) -> Passage fails PartProblem {
  signature = key.signature() else fail PartProblem { part, flaw: :no_key_signature }
  if notes.is_empty() { fail PartProblem { part, ending, flaw: :empty } }
  score.check(notes, start, signature, key.mode, ahead) catch bad {
    match bad {
      BadDuration(duration) => fail PartProblem { part, ending, flaw: :bad_duration(duration) }
      BadPitch(pitch) => fail PartProblem { part, ending, flaw: :bad_pitch(pitch) }
    }
  }
}

// How far into a bar a passage stops.
fn end_of(passage: Passage, grid: Grid) -> Point { (passage.start + passage.length) % grid.length }
