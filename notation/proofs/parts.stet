// Shows that the bars which are written for a checked part play as that part.

part of parts

import ../abc
import ../accidentals { Head }
import ../rhythm

// Whether a written part is `tune.parts[index]`, and takes a player from one place to the other.
pub spec fn is_written_part(
  written: WrittenPart,
  tune: Tune,
  index: Int,
  from: Place,
  to: Place,
) -> Bool {
  (before, due) =
    (part_promises.progress_after(tune, index), part_promises.progress_after(tune, index + 1))
  passages = abc.passages_of(written.body, written.repeat)
  is_repeated = written.repeat is not :once
  meter = written.new_meter else before.meter
  meter.beats == due.meter.beats
    and meter.unit == due.meter.unit
    and (written.new_key else before.key) == due.key
    and playing.plays_part_at(passages, is_repeated, tune, index, from)
    and (index == tune.parts.size - 1
      or from.past_part(passages, is_repeated, part_promises.bar_length_of(due.meter)) == to)
}

spec fn Setting.is_at(self, progress: Progress) -> Bool {
  @key == progress.key
    and @meter == progress.meter
    and @position == progress.position
    and promises.is_good_meter(@meter)
    and @position < part_promises.bar_length_of(@meter)
    and ticks.is_on_grid(@position)
}

// Whether it holds a part's notes, with each passage starting where the one before it stops.
spec fn CheckedPart.is_of(self, part: Part, start: Int) -> Bool {
  @grid.length == part_promises.bar_length_of(@after.meter)
    and @holds(@body, part.notes, start)
    and match (@repeat, part.repeat) {
      (:once, :once) => stop_of(@body, @grid) == @after.position
      (:twice, :twice) => stop_of(@body, @grid) == @after.position == start
      (:with_endings((first, second)), :with_endings(given)) => @holds(first, given.first, 0)
        and @holds(second, given.second, 0)
        and stop_of(@body, @grid) == 0
        and stop_of(first, @grid) == start
        and stop_of(second, @grid) == @after.position
      else => false
    }
}

spec fn CheckedPart.holds(self, passage: Passage, notes: [Note], start: Int) -> Bool {
  passage.notes == notes
    and passage.length > 0
    and passage.start == start < @grid.length
    and passage.signature == promises.sharps_in(@after.key)
}

spec fn stop_of(passage: Passage, grid: Grid) -> Int {
  (passage.start + passage.length) % grid.length
}

// A stretch is a whole number of bars just if it stops as far into a bar as it started.
proof fn comes_round(start: Int, length: Int, bar_length: Int) {
  require 0 <= start < bar_length and length >= 0
  claim ((start + length) % bar_length == start) == (length % bar_length == 0)
}

proof fn skips_whole_bars(whole_bars: Int, rest: Int, bar_length: Int) {
  require bar_length > 0 and whole_bars >= 0 and rest >= 0 and whole_bars % bar_length == 0
  claim (whole_bars + rest) % bar_length == rest % bar_length
}

// The heads in the bar that's left open by bars that stop at `end`, after `lead` in the first.
spec fn left_open(written: [WrittenBar], end: Int, lead: [Head?]) -> List<Head?> {
  if end == 0 or written.size == 0 { return [] }
  (if written.size == 1 { lead } else { [] }) + written[written.size - 1].heads
}

// All the bars before the last are full.
proof fn fills_its_bars(written: [WrittenBar], start: Int, bar_length: Int) {
  require bar_length > 0 and written.size > 0
  require every at in 0..written.size - 1 {
    (if at == 0 { start } else { 0 }) + rhythm.total(written[at].pieces) == bar_length
  }

  claim start + notated.play_all(written).time
    == (written.size - 1) * bar_length
      + (if written.size == 1 { start } else { 0 })
      + rhythm.total(written[written.size - 1].pieces)

  if written.size > 1 {
    fills_its_bars(written[..written.size - 1], start, bar_length)
  }
}

proof fn leaves_the_rest(count: Int, rest: Int, bar_length: Int) {
  require count >= 0 and 0 < rest <= bar_length
  claim (count * bar_length + rest) % bar_length == if rest == bar_length { 0 } else { rest }
}

// A player comes out of a passage's bars where the passage stops.
proof fn stops_with(passage: Passage, written: [WrittenBar], grid: Grid, place: Place) {
  require passage.is_written_as(written, grid, :partial_bar) and passage.length > 0
  require place.position == passage.start < grid.length
  claim place.past(abc.symbols_of(written), grid.length) == Place {
    position: stop_of(passage, grid),
    heads: left_open(written, stop_of(passage, grid), place.heads),
  }

  claim written.size > 1 or stop_of(passage, grid) == 0 or stop_of(passage, grid) > passage.start

  abc.sounds_like_the_score(abc.symbols_of(written), written, passage.notes, passage.signature)
  fills_its_bars(written, passage.start, grid.length)
  from = if written.size == 1 { passage.start } else { 0 }
  leaves_the_rest(
    written.size - 1,
    from + rhythm.total(written[written.size - 1].pieces),
    grid.length,
  )
}

proof fn plays_as(
  passage: Passage,
  written: [WrittenBar],
  grid: Grid,
  last_bar: Ending,
  places: [Place],
) {
  require passage.is_written_as(written, grid, last_bar) and passage.length > 0
  require notated.have_right_accidentals(written, passage.signature, playing.leads_of(places))
  require every place in places { place.position == passage.start }
  claim playing.plays(abc.symbols_of(written), passage.notes, places, Frame {
    signature: passage.signature,
    bar_length: grid.length,
    last_bar,
  })

  abc.sounds_like_the_score(abc.symbols_of(written), written, passage.notes, passage.signature)
}

// Whether these are a passage's bars, with the right accidentals if `leads` are carried into them.
spec fn are_bars_of(
  passage: Passage,
  written: [WrittenBar],
  grid: Grid,
  last_bar: Ending,
  leads: [List<Head?>],
) -> Bool {
  passage.is_written_as(written, grid, last_bar)
    and notated.have_right_accidentals(written, passage.signature, leads)
}

proof fn plays_as_a_part(
  checked: CheckedPart,
  part: Part,
  body: [WrittenBar],
  repeat: WrittenRepeat,
  last_bar: Ending,
  place: Place,
) {
  spec grid = checked.grid
  spec passages = abc.passages_of(body, repeat)
  spec before_sign = if repeat is :with_endings((first, _)) { first } else { body }
  spec again = left_open(before_sign, place.position, [])

  require checked.is_of(part, place.position)
  require match (checked.repeat, repeat) {
    (:once, :once) => are_bars_of(checked.body, body, grid, last_bar, [place.heads])
    (:twice, :twice) => are_bars_of(checked.body, body, grid, :partial_bar, [place.heads, again])
    (:with_endings((first, second)), :with_endings(written)) => are_bars_of(
      checked.body,
      body,
      grid,
      :partial_bar,
      [place.heads, again],
    )
      and are_bars_of(first, written.0, grid, :partial_bar, [])
      and are_bars_of(second, written.1, grid, last_bar, [])
    else => false
  }

  claim playing.plays_part(passages, part, place, Frame {
    signature: checked.body.signature,
    bar_length: grid.length,
    last_bar,
  })

  claim if last_bar == :partial_bar {
    position = checked.after.position
    heads = if repeat is :with_endings((_, second)) {
      left_open(second, position, [])
    } else {
      left_open(body, position, place.heads)
    }

    place.past_part(passages, repeat is not :once, grid.length) == Place { position, heads }
  }

  back = Place { position: place.position, heads: again }
  if repeat is :once {
    plays_as(checked.body, body, grid, last_bar, [place])
    if last_bar == :partial_bar { stops_with(checked.body, body, grid, place) }
  } else {
    plays_as(checked.body, body, grid, :partial_bar, [place, back])
    stops_with(checked.body, body, grid, place)
  }

  if checked.repeat is :with_endings((first, second)) and repeat is :with_endings(written) {
    plays_as(first, written.0, grid, :partial_bar, [playing.bar_line()])
    plays_as(second, written.1, grid, last_bar, [playing.bar_line()])
    stops_with(first, written.0, grid, playing.bar_line())
    if last_bar == :partial_bar { stops_with(second, written.1, grid, playing.bar_line()) }
  }
}
