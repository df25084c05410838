// Writes the sounds of one bar as note values and triplets.

import ./bars { Bar }
import ./meter { Grid, Span }
import ./ticks { Value }
import ./timeline { Timeline }
import ./triplets
import ./values { Role }

// One note head or rest. Pieces that have the same `note` are tied together.
pub data Piece { note: Size?, start: Int, value: Value, triplet: Span? }

// How long the piece sounds, in ticks.
pub fn Piece.length(self) -> Int {
  if @triplet is none { @value } else { @value / 3 * 2 }
}

// A triplet's notes take two thirds of their written value.
pub spec fn sounding(piece: Piece) -> Int {
  if piece.triplet is none { piece.value } else { 2 * piece.value / 3 }
}

pub spec fn total(pieces: [Piece]) -> Int { pieces.sum(piece => sounding(piece)) }

pub spec fn play(before: Timeline, pieces: [Piece]) -> Timeline {
  last = pieces.last() else return before
  play(before, pieces[..pieces.size - 1]).then(last.note, sounding(last))
}

pub fn write(bar: Bar, grid: Grid) -> List<Piece> {
  claim total(result) == bars.total(bar.sounds)
  claim every before: Timeline { play(before, result) == bars.play(before, bar.sounds) }

  groups = triplets.find(grid, cuts_of(bar))
  var pieces = List<Piece>(), position = bar.start
  for done, sound in bar.sounds {
    invariant total(pieces) == bars.total(bar.sounds[..done])
    invariant every before: Timeline {
      play(before, pieces) == bars.play(before, bar.sounds[..done])
    }

    end = position + sound.length
    var role: Role = if sound.note is none { :rest } else { :note }
    while position < end {
      invariant end - sound.length <= position <= end
      invariant total(pieces) + (end - position) == bars.total(bar.sounds[..done + 1])
      invariant every before: Timeline {
        earlier = bars.play(before, bar.sounds[..done])
        written = sound.length - (end - position)
        play(before, pieces)
          == if written == 0 { earlier } else { earlier.then(sound.note, written) }
      }

      (value, triplet) = next_value(grid, groups, position, end, role)
      piece = Piece { note: sound.note, start: position, value, triplet }
      pieces.push(piece)
      position += piece.length()
      if role == :note { role = :tied_note }
    }
  }

  pieces
}

// The ends of a partial bar are included, since they can fall inside a triplet too.
fn cuts_of(bar: Bar) -> List<Int> {
  var cuts: List<Int> = [bar.start], position = bar.start
  for sound in bar.sounds {
    position += sound.length
    cuts.push(position)
  }

  cuts
}

// Returns the value to write at `from`, and the triplet that it's in. No value crosses the edge of
// a triplet or of a section.
fn next_value(grid: Grid, groups: [Span], from: Int, to: Int, role: Role) -> (Value, Span?) {
  require from < to
  claim if result.1 is none { result.0 <= to - from } else { 2 * result.0 <= 3 * (to - from) }

  next = groups.get(groups.partition_point(group => group.end() <= from))
  if next is some(triplet) and triplet.start <= from {
    return (value_in_triplet(triplet, from, min(to, triplet.end()), role), triplet)
  }

  section = grid.section_at(from)
  end = min(min(to, section.end()), next?.start else to)
  (values.first_value(section, from, end, role), none)
}

// A triplet is written half as long again as it sounds, and then reads like a bar of three beats.
fn value_in_triplet(triplet: Span, from: Int, to: Int, role: Role) -> Value {
  require triplet.start <= from < to
  require (from - triplet.start) % 2 == 0
  claim 2 * result <= 3 * (to - from)

  written = Span { start: 0, length: triplet.length / 2 * 3, unit: triplet.length / 2 }
  values.first_value(written, (from - triplet.start) / 2 * 3, (to - triplet.start) / 2 * 3, role)
}
