// Writes the sounds of one bar as note values and triplets.

import ./bars { Bar }
import ./meter { Grid, Span }
import ./ticks { Value }
import ./timeline { Timeline }
import ./triplets
import ./values { Role }

// One note head or rest. Pieces that have the same `note` are tied together.
pub data Piece { note: Size?, start: Int, value: Value, triplet: Span? }

// How long the piece sounds, in ticks.
pub fn Piece.length(self) -> Int {
  if @triplet is none { @value } else { @value / 3 * 2 }
}

// A triplet's notes take two thirds of their written value.
pub spec fn sounding(piece: Piece) -> Int {
  if piece.triplet is none { piece.value } else { 2 * piece.value / 3 }
}

pub spec fn total(pieces: [Piece]) -> Int { pieces.sum(piece => sounding(piece)) }

pub spec fn play(before: Timeline, pieces: [Piece]) -> Timeline {
  claim result.time == before.time + total(pieces)

  last = pieces.last() else return before
  play(before, pieces[..pieces.size - 1]).then(last.note, sounding(last))
}

pub fn write(bar: Bar, grid: Grid) -> List<Piece> {
  proved require 0 <= bar.start and bar.start + bars.total(bar.sounds) <= grid.length
  proved require bars.are_writable(bar.sounds, bar.start)
  claim total(result) == bars.total(bar.sounds)
  claim every piece in result {
    0 <= piece.start < grid.length and bars.has_note(bar.sounds, piece.note)
  }

  claim terminates
  claim every before: Timeline { play(before, result) == bars.play(before, bar.sounds) }

  cuts = cuts_of(bar)
  groups = triplets.find(grid, cuts)
  var pieces = List<Piece>(), position = bar.start
  for done, sound in bar.sounds {
    invariant total(pieces) == bars.total(bar.sounds[..done])
    invariant position == bar.start + total(pieces) and triplets.can_stop(groups, position)
    invariant every piece in pieces {
      0 <= piece.start < grid.length and bars.has_note(bar.sounds, piece.note)
    }

    invariant every before: Timeline {
      play(before, pieces) == bars.play(before, bar.sounds[..done])
    }

    prove cuts[done + 1] == position + sound.length and triplets.can_stop(groups, cuts[done + 1])
    end = position + sound.length
    var role: Role = if sound.note is none { :rest } else { :note }
    while position < end {
      invariant end - sound.length <= position <= end and triplets.can_stop(groups, position)
      invariant every piece in pieces {
        0 <= piece.start < grid.length and bars.has_note(bar.sounds, piece.note)
      }

      invariant total(pieces) + (end - position) == bars.total(bar.sounds[..done + 1])
      invariant every before: Timeline {
        earlier = bars.play(before, bar.sounds[..done])
        written = sound.length - (end - position)
        play(before, pieces)
          == if written == 0 { earlier } else { earlier.then(sound.note, written) }
      }

      decreases end - position

      (value, triplet) = next_value(grid, groups, position, end, role)
      piece = Piece { note: sound.note, start: position, value, triplet }
      pieces.push(piece)
      position += piece.length()
      if role == :note { role = :tied_note }
    }
  }

  pieces
}

// The ends of a partial bar are included, since they can fall inside a triplet too.
fn cuts_of(bar: Bar) -> List<Int> {
  proved require 0 <= bar.start and bar.start + bars.total(bar.sounds) <= Int.max_value()
  proved require bars.are_writable(bar.sounds, bar.start)
  claim result.size == bar.sounds.size + 1 and triplets.are_spaced(result)
  claim every at, cut in result { cut == bar.start + bars.total(bar.sounds[..at]) }
  claim every cut in result { bar.start <= cut <= bar.start + bars.total(bar.sounds) }

  var cuts: List<Int> = [bar.start], position = bar.start
  for sound in bar.sounds {
    position += sound.length
    cuts.push(position)
  }

  cuts
}

// Returns the value to write at `from`, and the triplet that it's in. No value crosses the edge of
// a triplet or of a section.
fn next_value(grid: Grid, groups: [Span], from: Int, to: Int, role: Role) -> (Value, Span?) {
  require from < to
  proved require 0 <= from and to <= grid.length and triplets.are_in_order(groups, 0, grid.length)
  proved require triplets.can_stop(groups, from) and triplets.can_stop(groups, to)
  claim triplets.can_stop(groups, from + if result.1 is none { result.0 } else { 2 * result.0 / 3 })
  claim if result.1 is none { result.0 <= to - from } else { 2 * result.0 <= 3 * (to - from) }

  next = groups.get(groups.partition_point(group => group.end() <= from))
  if next is some(triplet) and triplet.start <= from {
    return (values.first_in_triplet(triplet, from, min(to, triplet.end()), role), triplet)
  }

  section = grid.section_at(from)
  end = min(min(to, section.end()), next?.start else to)
  (values.first_value(section, from, end, role), none)
}
