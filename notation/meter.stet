// A meter, and the beats that it divides a bar into.

import ./part_promises
import ./promises
import ./ticks

// The number of beats in a bar and their size, as in a time signature.
pub data Meter {
  // From 1 to 255, as in a MIDI file.
  beats: Int,
  // 1, 2, 4, 8, 16, 32 or 64.
  unit: Int,
  // How the beats are grouped, such as [2, 2, 3] for a 7/8. Each group has 1 to 4 beats. If this is
  // empty, the meter gets its usual grouping.
  groups: List<Int> = [],
}

pub fn Meter.new(beats: Int, unit: Int, take groups: List<Int> = []) -> Meter {
  Meter { beats, unit, groups }
}

pub table Flaw | explanation: Str {
  beats        | "a bar has 1 to 255 beats"
  unit         | "the beat has to be 1, 2, 4, 8, 16, 32 or 64"
  groups       | "each group has 1 to 4 beats, and together they have to make a bar"
}

// Whether so many beats are divided just by halves and thirds, without being put in groups.
fn is_regular_count(beats: Int) -> Bool { beats is 1 | 2 | 3 | 4 | 6 | 8 | 9 | 12 | 16 | 24 }

// A number of ticks that fits in the longest bar.
pub type Point = Int where 0 <= it <= 255 * ticks.whole

// A stretch of a bar that divides evenly, all the way down. It's measured in ticks, and `unit` is
// the length of the note that the meter counts.
pub data Span { start: Point, length: Point, unit: Point }

// Whether halves and thirds take the span down to 128ths, all of which lie on a bar's 128ths.
pub spec fn Span.is_regular(self) -> Bool {
  is_counted = any count in 2..=24 { is_regular_count(count) and @length == count * @unit }
  ticks.is_undotted(@unit)
    and @unit <= ticks.whole
    and (is_counted or ticks.is_undotted(@length) and @length <= @unit)
    and @start % 3 == 0
    and @start + @length <= 255 * ticks.whole
}

// Whether it's a regular span that lies on a bar's 64ths, as the smallest triplet does.
pub spec fn Span.is_metrical(self) -> Bool {
  @is_regular() and @length >= 6 and @unit >= 6 and @start % 6 == 0
}

pub fn Span.end(self) -> Int { @start + @length }

// Three units divide in three, and so do nine. Everything else divides in two.
pub fn Span.is_triple(self) -> Bool { @length == 3 * @unit or @length == 9 * @unit }

// Whether the span is no longer than the beat that a listener taps. Eighths and shorter units are
// felt in twos and threes, so a beat of 4/8 is a quarter, and one of 6/8 is a dotted quarter.
pub fn Span.fits_in_a_beat(self) -> Bool {
  @length <= if @unit >= ticks.quarter { @unit } else { 3 * @unit }
}

pub fn Span.part_length(self) -> Int {
  @length / if @is_triple() { 3 } else { 2 }
}

// Returns the half or third of the span that a position falls in.
pub fn Span.part_at(self, position: Int) -> Span {
  proved require @is_regular() and @length > ticks.shortest_plain and @start <= position < @end()
  claim result.is_regular() and result.length == @part_length() and result.unit == @unit
  claim @start <= result.start <= position < result.end() <= @end()
  claim result.start == @start or result.start == @start + result.length or result.end() == @end()
  claim if @is_metrical() and @length > 6 { result.is_metrical() }

  length = @part_length()
  Span { start: @start + (position - @start).round_down(length), length, unit: @unit }
}

// The beats of one bar. A regular meter has a single section, and 7/8 has one for each group.
pub type Grid { pub readonly length: Int, pub readonly sections: List<Span> } where length > 0
  claim @length <= 255 * ticks.whole and are_a_bar(@sections, @length)

// Whether the sections follow each other from 0 to `length`.
spec fn are_a_bar(sections: [Span], length: Int) -> Bool {
  length == (sections.last()?.end() else 0) and length % 6 == 0 and every at, section in sections {
    section.is_metrical()
      and section.end() <= length
      and section.start == if at == 0 { 0 } else { sections[at - 1].end() }
  }
}

internal fn Meter.grid(self) -> Grid fails Flaw {
  claim succeeds == promises.is_good_meter(self)
  claim if fails flaw { promises.has_meter_flaw(self, flaw) }
  claim if succeeds { result.length * @unit == @beats * 384 }
  claim if succeeds { result.length == part_promises.bar_length_of(self) }

  if not (1 <= @beats <= 255) { fail :beats }
  if @unit is not 1 | 2 | 4 | 8 | 16 | 32 | 64 { fail :unit }
  if not @groups.is_empty() {
    if @groups.any(group => group is not 1..=4) or @groups.sum() != @beats { fail :groups }
  }

  unit = ticks.whole / @unit
  groups = @grouping()
  var sections = List<Span>(), start = 0
  for done, group in groups {
    invariant start == groups[..done].sum() * unit and are_a_bar(sections, start)

    prove groups[..done + 1].sum() <= @beats
    sections.push(Span { start, length: group * unit, unit })
    start += group * unit
  }

  Grid { length: @beats * unit, sections }
}

// Whether two meters' bars are written the same way, whether or not their groups were spelled out.
internal fn Meter.is_written_like(self, other: Meter) -> Bool {
  proved require promises.is_good_meter(self) and promises.is_good_meter(other)
  claim result
    == (@beats == other.beats
      and @unit == other.unit
      and part_promises.groups_shown(self) == part_promises.groups_shown(other))

  @beats == other.beats and @unit == other.unit and @visible_groups() == other.visible_groups()
}

// The groups that a bar's notes are tied between. A regular bar is one group, but no symbol is long
// enough to cross the threes or fours of a long one in whole notes, so it's written as if in those.
fn Meter.visible_groups(self) -> List<Int> {
  proved require promises.is_good_meter(self)
  claim result == part_promises.groups_shown(self)

  if @unit == 1 and @beats > 4 and @groups.is_empty() and is_regular_count(@beats) {
    size = if @beats % 3 == 0 { 3 } else { 4 }
    return List.filled(@beats / size, size)
  }

  @grouping()
}

fn Meter.grouping(self) -> List<Int> {
  proved require promises.is_good_meter(self)
  claim result == part_promises.groups_in(self)
  claim result.sum() == @beats
  claim every group in result { is_regular_count(group) }

  if @groups.is_empty() { usual_groups(@beats) } else { @groups }
}

fn usual_groups(beats: Int) -> List<Int> {
  require 1 <= beats <= 255
  claim result.sum() == beats
  claim every group in result { is_regular_count(group) }

  if is_regular_count(beats) { return [beats] }
  if beats % 3 == 0 { return List.filled(beats / 3, 3) }

  var groups = List.filled(beats / 2, 2)
  groups[0] += beats % 2
  groups
}

pub fn Grid.section_at(self, position: Int) -> Span {
  proved require 0 <= position < @length
  claim result.is_metrical() and result.start <= position < result.end() <= @length

  @sections[@sections.partition_point(section => section.end() <= position)]
}

// Returns the beat that a listener taps at a position, which is what a beam shows.
pub fn Grid.beat_at(self, position: Int) -> Span {
  proved require 0 <= position < @length
  claim terminates

  var span = @section_at(position)
  while not span.fits_in_a_beat() {
    decreases span.length

    span = span.part_at(position)
  }

  span
}
