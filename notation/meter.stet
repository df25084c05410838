// A meter, and the beats that it divides a bar into.

import ./ticks

// The number of beats in a bar and their size, as in a time signature.
pub data Meter {
  // From 1 to 255, as in a MIDI file.
  beats: Int,
  // 1, 2, 4, 8, 16, 32 or 64.
  unit: Int,
  // How the beats are grouped, such as [2, 2, 3] for a 7/8. Each group has 1 to 4 beats. If this is
  // empty, the meter gets its usual grouping.
  groups: List<Int> = [],
}

pub fn Meter.new(beats: Int, unit: Int, take groups: List<Int> = []) -> Meter {
  Meter { beats, unit, groups }
}

pub table Flaw | explanation: Str {
  beats        | "a bar has 1 to 255 beats"
  unit         | "the beat has to be 1, 2, 4, 8, 16, 32 or 64"
  groups       | "each group has 1 to 4 beats, and together they have to make a bar"
}

// A stretch of a bar that divides evenly, all the way down. It's measured in ticks, and `unit` is
// the length of the note that the meter counts.
pub data Span { start: Int, length: Int, unit: Int }

pub fn Span.end(self) -> Int { @start + @length }

// Three units divide in three, and so do nine. Everything else divides in two.
pub fn Span.is_triple(self) -> Bool { @length == 3 * @unit or @length == 9 * @unit }

pub fn Span.part_length(self) -> Int {
  @length / if @is_triple() { 3 } else { 2 }
}

// Returns the half or third of the span that a position falls in.
pub fn Span.part_at(self, position: Int) -> Span {
  length = @part_length()
  Span { start: @start + (position - @start).round_down(length), length, unit: @unit }
}

// The beats of one bar. A regular meter has a single section, and 7/8 has one for each group.
pub type Grid { pub readonly length: Int, pub readonly sections: List<Span> } where length > 0

internal fn Meter.grid(self) -> Grid fails Flaw {
  claim if succeeds { result.length * @unit == @beats * 384 }

  if not (1 <= @beats <= 255) { fail :beats }
  if @unit is not 1 | 2 | 4 | 8 | 16 | 32 | 64 { fail :unit }
  if not @groups.is_empty() {
    if @groups.any(group => group is not 1..=4) or @groups.sum() != @beats { fail :groups }
  }

  unit = ticks.whole / @unit
  groups = if @groups.is_empty() { usual_groups(@beats) } else { @groups }
  var sections = List<Span>(), start = 0
  for group in groups {
    sections.push(Span { start, length: group * unit, unit })
    start += group * unit
  }

  Grid { length: @beats * unit, sections }
}

fn usual_groups(beats: Int) -> List<Int> {
  if beats is 1 | 2 | 3 | 4 | 6 | 8 | 9 | 12 | 16 | 24 { return [beats] }
  if beats % 3 == 0 { return List.filled(beats / 3, 3) }

  var groups = List.filled(beats / 2, 2)
  groups[0] += beats % 2
  groups
}

pub fn Grid.section_at(self, position: Int) -> Span {
  @sections[@sections.partition_point(section => section.end() <= position)]
}

// Returns the beat that a listener taps at a position, which is what a beam shows. Eighths and
// shorter units are felt in twos and threes, so a beat of 6/8 is a dotted quarter.
pub fn Grid.beat_at(self, position: Int) -> Span {
  var span = @section_at(position)
  longest = if span.unit >= ticks.quarter { span.unit } else { 3 * span.unit }
  while span.length > longest { span = span.part_at(position) }
  span
}
