// Writes the sounds of one bar as note values and triplets.

import ./bars { Bar }
import ./meter { Grid, Span }
import ./ticks { Value }
import ./triplets
import ./values { Role }

// One note head or rest. Pieces that have the same `note` are tied together.
pub data Piece { note: Size?, start: Int, value: Value, triplet: Span? }

// How long the piece sounds, in ticks.
pub fn Piece.length(self) -> Int {
  if @triplet is none { @value } else { @value / 3 * 2 }
}

pub fn write(bar: Bar, grid: Grid) -> List<Piece> {
  groups = triplets.find(grid, cuts_of(bar))
  var pieces = List<Piece>(), position = bar.start
  for sound in bar.sounds {
    end = position + sound.length
    var role: Role = if sound.note is none { :rest } else { :note }
    while position < end {
      (value, triplet) = next_value(grid, groups, position, end, role)
      piece = Piece { note: sound.note, start: position, value, triplet }
      pieces.push(piece)
      position += piece.length()
      if role == :note { role = :tied_note }
    }
  }

  pieces
}

// The ends of a partial bar are included, since they can fall inside a triplet too.
fn cuts_of(bar: Bar) -> List<Int> {
  var cuts: List<Int> = [bar.start], position = bar.start
  for sound in bar.sounds {
    position += sound.length
    cuts.push(position)
  }

  cuts
}

// Returns the value to write at `from`, and the triplet that it's in. No value crosses the edge of
// a triplet or of a section.
fn next_value(grid: Grid, groups: [Span], from: Int, to: Int, role: Role) -> (Value, Span?) {
  next = groups.get(groups.partition_point(group => group.end() <= from))
  if next is some(triplet) and triplet.start <= from {
    return (value_in_triplet(triplet, from, min(to, triplet.end()), role), triplet)
  }

  section = grid.section_at(from)
  end = min(min(to, section.end()), next?.start else to)
  (values.first_value(section, from, end, role), none)
}

// A triplet is written half as long again as it sounds, and then reads like a bar of three beats.
fn value_in_triplet(triplet: Span, from: Int, to: Int, role: Role) -> Value {
  written = Span { start: 0, length: triplet.length / 2 * 3, unit: triplet.length / 2 }
  values.first_value(written, (from - triplet.start) / 2 * 3, (to - triplet.start) / 2 * 3, role)
}
