// Checks each part of a tune where the one before it stopped, and decides how it's written.

part proofs/parts

import ./accidentals { InForce }
import ./bars { Ending }
import ./durations
import ./keys { Key, Signature }
import ./limit { Limit }
import ./lookahead { Ahead, Aheads }
import ./melody { BadDuration, BadPitch, Note, Problem }
import ./meter { Grid, Meter, Point }
import ./notated { RepeatOf, WrittenBar, WrittenPart, WrittenRepeat }
import ./part_promises { Progress }
import ./passage { Passage }
import ./playing { Frame, Place }
import ./promises
import ./ticks
import ./tune as tunes { Part, PartProblem, Tune, WhichEnding }

// What one part leaves for the next. `position` is how far into a bar it stopped.
data Setting { key: Key, meter: Meter, position: Point }

// Writes a tune's parts, one at a time and in order. `carried` is what's in force in the last one's
// last bar, if that isn't over.
pub type Writer { setting: Setting, carried: InForce, limit: Limit, aheads: List<Aheads> }

// Whether it has written just the first `count` parts of this tune.
pub spec fn Writer.is_after(self, tune: Tune, count: Int, max_beats: Int) -> Bool {
  progress = part_promises.progress_after(tune, count)
  @setting.is_at(progress)
    and @limit.beat_384ths == progress.beat_384ths
    and @limit.is_kept()
    and @limit.max_beats == max_beats
    and @aheads.size == tune.parts.size
    and part_promises.are_good_parts(tune, count, max_beats)
}

// Where a player is who has played the parts so far.
pub spec fn Writer.place(self) -> Place {
  Place { position: @setting.position, heads: @carried.heads }
}

pub fn Writer.new(tune: Tune, max_beats: Size) -> Writer fails Problem | PartProblem {
  spec first = part_promises.opening_of(tune)

  proved require tune.parts.size > 0
  claim succeeds == (promises.is_good_meter(first.meter) and promises.is_good_pickup(first))
  claim if succeeds {
    result.is_after(tune, 0, max_beats) and result.place().heads == []
  }

  claim if fails Problem(problem) { part_promises.has_problem(tune, max_beats, problem) }
  claim if fails PartProblem(problem) { part_promises.has_part_problem(tune, max_beats, problem) }

  opening = tunes.opening_of(tune)
  grid = grid_of(opening.meter, 0)
  position = durations.start_of(tune.pickup, grid.length) catch flaw {
    fail Problem.bad_pickup(flaw)
  }

  setting = Setting { key: opening.key, meter: opening.meter, position }
  Writer {
    setting,
    carried: InForce.new(),
    limit: Limit(max_beats),
    aheads: lookahead.past_each(tune.parts),
  }
}

pub fn Writer.write(edit self, tune: Tune, index: Size) -> WrittenPart fails Problem | PartProblem {
  require index < tune.parts.size == @aheads.size
  proved require @is_after(tune, index, @limit.max_beats)
  claim succeeds == part_promises.are_good_parts(tune, index + 1, @limit.max_beats)
  claim if succeeds {
    @is_after(tune, index + 1, old @limit.max_beats) and result.can_be_printed()
  }

  claim if fails Problem(problem) { part_promises.has_problem(tune, @limit.max_beats, problem) }
  claim if fails PartProblem(problem) {
    part_promises.has_part_problem(tune, @limit.max_beats, problem)
  }

  claim @limit.max_beats == old @limit.max_beats
  claim if succeeds {
    is_written_part(result, tune, index, (old self).place(), @place())
  }

  part = tune.parts[index]
  checked = check(part, index, @setting, @aheads[index])
  @limit.count(checked.length(), checked.after.meter.unit)

  last_bar: Ending = if index == tune.parts.size - 1 { tune.ending } else { :partial_bar }
  (body, repeat) = checked.write(proof_only(part), last_bar, edit @carried)

  (before, after) = (replace(edit @setting, checked.after), checked.after)
  is_new_meter = after.meter.beats != before.meter.beats or after.meter.unit != before.meter.unit
  WrittenPart {
    new_meter: if is_new_meter { after.meter } else { none },
    new_key: if after.key != before.key { after.key } else { none },
    grid: checked.grid,
    body,
    repeat,
  }
}

data CheckedPart { grid: Grid, body: Passage, repeat: RepeatOf<Passage>, after: Setting }

// The ticks that are written, each counted once.
fn CheckedPart.length(self) -> i128 {
  :with_endings((first, second)) = @repeat else return @body.length
  i128(@body.length) + first.length + second.length
}

// Returns the bars of the body and of any endings, and moves `carried` past them. `last_bar` says
// whether the part's last bar is filled, which it never is before a repeat sign.
fn CheckedPart.write(
  self,
  part: ProofOnly<Part>,
  last_bar: Ending,
  edit carried: InForce,
) -> (List<WrittenBar>, WrittenRepeat) {
  spec place = Place { position: @body.start, heads: (old carried).heads }

  proved require @is_of(part, @body.start)
  claim notated.all_fit(result.0, result.1, @grid) and (result.1 is :once) == (@repeat is :once)
  claim playing.plays_part(abc.passages_of(result.0, result.1), part, place, Frame {
    signature: @body.signature,
    bar_length: @grid.length,
    last_bar,
  })

  claim if last_bar == :partial_bar {
    place.past_part(abc.passages_of(result.0, result.1), @repeat is not :once, @grid.length)
      == Place { position: @after.position, heads: carried.heads }
  }

  var body = @body.write(@grid, if @repeat is :once { last_bar } else { :partial_bar })
  repeat: WrittenRepeat = match @repeat {
    :once => {
      @body.carry_accidentals_into(edit body, [carried])
      carried = carried_past(body, @after.position, carried)
      :once
    }
    :twice => {
      // A repeat that starts in mid-bar ends in a later bar, whose accidentals are already final.
      proof stops_with(@body, body, @grid, place)
      @body.carry_accidentals_into(edit body, [carried, carried_past(body, @body.start)])
      carried = carried_past(body, @after.position, carried)
      :twice
    }
    :with_endings(endings) => {
      (first, second) = (endings.0.write(@grid, :partial_bar), endings.1.write(@grid, last_bar))
      @body.carry_accidentals_into(edit body, [carried, carried_past(first, @body.start)])
      carried = carried_past(second, @after.position)
      :with_endings((first, second))
    }
  }

  proof plays_as_a_part(self, part, body, repeat, last_bar, place)
  (body, repeat)
}

// What's in force after bars that stop at `end`, if `before` was carried into the first of them.
fn carried_past(
  written: [WrittenBar],
  end: Point,
  take before: InForce = InForce.new(),
) -> InForce {
  require not written.is_empty()
  claim result.heads == left_open(written, end, (old before).heads)

  if end == 0 { return InForce.new() }
  var carried = if written.size == 1 { before } else { InForce.new() }
  for head in written[written.size - 1].heads { carried.add(head) }
  carried
}

fn check(part: Part, index: Size, before: Setting, aheads: Aheads) -> CheckedPart
    fails PartProblem {
  spec progress = Progress {
    key: before.key,
    meter: before.meter,
    position: before.position,
    beat_384ths: 0,
  }

  proved require before.is_at(progress)
  claim succeeds == part_promises.is_good_part(part, progress)
  claim if fails problem {
    problem.part == index and part_promises.has_flaw(part, progress, problem)
  }

  claim if succeeds {
    result.after.is_at(progress.then(part)) and result.is_of(part, before.position)
  }

  (key, meter) = (part.key else before.key, part.meter else before.meter)
  grid = grid_of(meter, index)
  if part.meter is not none and before.position > 0 and not meter.is_written_like(before.meter) {
    fail PartProblem { part: index, flaw: :meter_change_in_mid_bar }
  }

  body = passage_of(part.notes, before.position, key, aheads.body, index, none)
  var position = end_of(body, grid)
  repeat: RepeatOf<Passage> = match part.repeat {
    :once => :once
    :twice => {
      proof comes_round(body.start, body.length, grid.length)
      if position != body.start { fail PartProblem { part: index, flaw: :not_whole_bars } }
      :twice
    }
    :with_endings(endings) => {
      if position > 0 { fail PartProblem { part: index, flaw: :endings_in_mid_bar } }
      first = passage_of(endings.first, 0, key, aheads.first, index, :first)
      proof comes_round(body.start, body.length + first.length, grid.length)
      proof skips_whole_bars(body.start + body.length, first.length, grid.length)
      if end_of(first, grid) != body.start {
        fail PartProblem { part: index, flaw: :not_whole_bars }
      }

      second = passage_of(endings.second, 0, key, aheads.second, index, :second)
      position = end_of(second, grid)
      :with_endings((first, second))
    }
  }

  CheckedPart { grid, body, repeat, after: Setting { key, meter, position } }
}

fn grid_of(meter: Meter, index: Size) -> Grid fails PartProblem {
  meter.grid() catch flaw { fail PartProblem { part: index, flaw: :bad_meter(flaw) } }
}

// `part` and `which` say where the notes are, for a problem to name.
fn passage_of(
  notes: [Note],
  start: Point,
  key: Key,
  ahead: Ahead,
  part: Size,
  which: WhichEnding?,
) -> Passage fails PartProblem {
  proved require ticks.is_on_grid(start)
  claim succeeds == (promises.is_good_key(key) and part_promises.are_good_notes(notes, start))
  claim if succeeds {
    result.notes == notes and result.start == start and result.signature == promises.sharps_in(key)
  }

  claim if succeeds {
    result.length > 0 and ticks.is_on_grid(start + result.length)
  }

  signature = key.signature() else fail PartProblem { part, flaw: :no_key_signature }
  if notes.is_empty() { fail PartProblem { part, ending: which, flaw: :empty } }
  Passage(notes, start, signature, key.mode, ahead) catch bad {
    match bad {
      BadDuration(duration) => fail PartProblem {
        part,
        ending: which,
        flaw: :bad_duration(duration),
      }
      BadPitch(pitch) => fail PartProblem { part, ending: which, flaw: :bad_pitch(pitch) }
    }
  }
}

// How far into a bar a passage stops.
fn end_of(passage: Passage, grid: Grid) -> Point { (passage.start + passage.length) % grid.length }
