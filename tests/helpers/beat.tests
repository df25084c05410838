// Judges whether a bar that was read back shows its beat. It's written from the rules in NOTES.md,
// and has its own model of a meter.

import music_text { Meter }
import ./reader { Staff, Symbol, is_one_symbol, whole }

// A symbol, and where it is in a full bar.
pub data Placed { symbol: Symbol, from: Int, to: Int, is_tied_from: Bool }

// A stretch of a bar. `splits` says how many parts it has, how many each of those has, and so on.
// After the last of them, everything is halved.
data Division { from: Int, length: Int, splits: List<Int> }

fn Division.to(self) -> Int { @from + @length }
fn Division.holds(self, from: Int, to: Int) -> Bool { @from <= from and to <= @to() }
fn Division.parts(self, depth: Int = 0) -> Int { @splits.get(depth) else 2 }

pub fn place(staff: Staff, pickup: Int) -> List<List<Placed>> {
  var bars = List<List<Placed>>(), is_tied_from = false
  for at, symbols in staff.bars {
    var bar = List<Placed>()
    var from = if at == 0 and pickup > 0 { staff.bar_length - pickup } else { 0 }
    for symbol in symbols {
      bar.push(Placed { symbol, from, to: from + symbol.length, is_tied_from })
      from += symbol.length
      is_tied_from = symbol.is_tied
    }

    bars.push(bar)
  }

  bars
}

// How a regular meter's beats are divided. It's none for an uneven one.
fn splits_of(beats: Int) -> List<Int>? {
  if beats is 1 | 2 | 4 | 8 | 16 { return List<Int>() }
  match beats {
    3 => [3]
    6 => [2, 3]
    9 => [3, 3]
    12 => [2, 2, 3]
    24 => [2, 2, 2, 3]
    else => none
  }
}

fn groups_of(meter: Meter) -> List<Division> {
  var groups = List<Division>(), counted = 0, unit = whole / meter.unit
  while counted < meter.beats {
    beats = if meter.groups.get(groups.size) is some(given) {
      given
    } else if splits_of(meter.beats) is not none {
      meter.beats
    } else if meter.beats % 3 == 0 or counted == 0 and meter.beats % 2 == 1 {
      3
    } else {
      2
    }

    splits = splits_of(beats) else panic("an uneven group")
    groups.push(Division { from: counted * unit, length: beats * unit, splits })
    counted += beats
  }

  groups
}

// The divisions that hold a stretch, largest first. There are none if it crosses between groups.
fn around(groups: [Division], from: Int, to: Int) -> List<Division> {
  var found = groups.filter(group => group.holds(from, to))
  while found.last() is some(outer) {
    length = outer.length / outer.parts()
    splits = copy outer.splits[min(1, outer.splits.size)..]
    part = Division { from: from - (from - outer.from) % length, length, splits }
    if not part.holds(from, to) { break }
    found.push(part)
  }

  found
}

fn fills_a_division(groups: [Division], from: Int, to: Int) -> Bool {
  around(groups, from, to).any(division => division.length == to - from)
}

// Whether a symbol that starts as `first` does may last until `to`.
fn may_be_one_symbol(groups: [Division], first: Placed, to: Int) -> Bool {
  if first.symbol.pitch is none { return fills_a_division(groups, first.from, to) }
  may_be_one_note(groups, first.from, to, first.is_tied_from)
}

fn may_be_one_note(groups: [Division], from: Int, to: Int, is_tied_from: Bool) -> Bool {
  if fills_a_division(groups, from, to) { return true }
  division = around(groups, from, to).last() else return false

  // Its ends, in halves of the division's parts.
  half_part = division.length / division.parts() / 2
  if [from, to].any(point => (point - division.from) % half_part != 0) { return false }
  shape = ((from - division.from) / half_part, (to - division.from) / half_part)
  match (division.parts(), division.parts(1)) {
    // As in 4/4: a dotted half on the first beat, or else a syncopation.
    (2, 2) => shape == (0, 3) or not is_tied_from and [(1, 3), (1, 4)].has(shape)
    // As in 3/4: a half or a dotted quarter that starts on a beat.
    (3, 2) => [(0, 4), (2, 6), (0, 3), (2, 5)].has(shape)
    // As in 9/8 and 6/8: whole beats.
    (3, 3) => [(0, 4), (2, 6)].has(shape)
    else => false
  }
}

// Whether a symbol goes on with the note or the silence before it.
fn continues(before: Placed, after: Placed) -> Bool {
  after.is_tied_from or before.symbol.pitch is none and after.symbol.pitch is none
}

// Splits symbols into runs, wherever two neighbors aren't joined.
fn runs(symbols: [Placed], is_joined: fn(Placed, Placed) -> Bool) -> List<List<Placed>> {
  var found = List<List<Placed>>()
  for at, placed in symbols {
    if at == 0 or not is_joined(symbols[at - 1], placed) { found.push([]) }
    found[found.size - 1].push(placed)
  }

  found
}

// A segment is one triplet, or the plain symbols between two triplets.
fn share_a_segment(before: Placed, after: Placed) -> Bool {
  before.symbol.in_triplet == after.symbol.in_triplet and not after.symbol.opens_triplet
}

fn end_of(symbols: [Placed]) -> Int { symbols[symbols.size - 1].to }

// Whether no symbol hides a beat, and no sound is in more pieces than the beat calls for.
fn is_split_well(segment: [Placed], groups: [Division]) -> Bool {
  for sound in runs(segment, continues) {
    for at, first in sound {
      if not may_be_one_symbol(groups, first, first.to) { return false }
      for last in at + 1..sound.size {
        to = sound[last].to
        is_all = at == 0 and last == sound.size - 1
        could_be_joined = is_one_symbol(sound[at..=last].sum(piece => piece.symbol.written))
          and (fills_a_division(groups, first.from, to)
            or is_all and may_be_one_symbol(groups, first, to))
        if could_be_joined { return false }
      }
    }
  }

  true
}

// The places for a triplet that holds a stretch: a division that's as long as an undotted note, or
// two parts of one that has three.
fn triplet_places(groups: [Division], from: Int, to: Int) -> List<Division> {
  var places = List<Division>()
  for division in around(groups, from, to) {
    third = division.length / 3
    if division.parts() == 3 {
      for start in [division.from, division.from + third] {
        places.push(Division { from: start, length: 2 * third, splits: [3] })
      }
    } else {
      places.push(Division { ..division, splits: [3] })
    }
  }

  places.filter(place => {
    place.holds(from, to) and is_one_symbol(place.length) and is_one_symbol(place.length / 2 * 3)
  })
}

// The beat that holds a stretch, if one does. Where the meter counts eighths or less, a beat is the
// largest division of at most three of them.
fn beat_around(from: Int, to: Int, meter: Meter) -> Division? {
  longest = whole / meter.unit * if meter.unit <= 4 { 1 } else { 3 }
  around(groups_of(meter), from, to).first_where(division => division.length <= longest)
}

// Whether a triplet in this place has to be three even notes: it's longer than a beat, or than one
// counted note in a beat of three.
fn is_long(place: Division, meter: Meter) -> Bool {
  beat = beat_around(place.from, place.to(), meter) else return true
  beat.parts() == 3 and place.length > whole / meter.unit
}

fn is_good_triplet(triplet: [Placed], edges: [Int], meter: Meter) -> Bool {
  (from, to) = (triplet[0].from, end_of(triplet))
  triplet_places(groups_of(meter), from, to).any(place => {
    // Only the edge of a partial bar may cut a triplet short.
    (max(place.from, edges[0]), min(place.to(), edges[edges.size - 1])) == (from, to)
      and [1, 2].any(third => edges.has(place.from + third * place.length / 3))
      and (not is_long(place, meter)
        or triplet.all(piece => 3 * piece.symbol.length == place.length))
      and is_split_well(triplet, [place])
  })
}

// Whether a sound crosses the middle of a place, and each would be one symbol of a triplet there.
fn is_better_whole(place: Division, edges: [Int]) -> Bool {
  if edges.has(place.from + place.length / 2) { return false }
  var from = place.from
  for to in edges.filter(edge => place.from < edge < place.to()) + [place.to()] {
    if not is_one_symbol((to - from) / 2 * 3) or not may_be_one_note([place], from, to, false) {
      return false
    }

    from = to
  }

  true
}

// The points where a bar's sounds start and end.
fn edges_of(bar: [Placed]) -> List<Int> {
  runs(bar, continues).map(sound => sound[0].from) + [end_of(bar)]
}

pub fn check_splits(bar: [Placed], meter: Meter) {
  groups = groups_of(meter)
  sounds = runs(bar, continues)
  edges = edges_of(bar)
  for segment in runs(bar, share_a_segment) {
    if segment[0].symbol.in_triplet {
      expect is_good_triplet(segment, edges, meter)

      // Plain notes wouldn't have done.
      expect edges.any(
        edge => segment[0].from <= edge <= end_of(segment) and edge * 128 % whole != 0
      )
    } else {
      expect is_split_well(segment, groups)
    }
  }

  // Three even sounds that fill a triplet's place are one triplet, of three symbols, unless a
  // longer triplet saves a tie.
  for at in 3..edges.size {
    [a, b, c, d] = edges[at - 3..=at] else panic("there are four edges")
    places = triplet_places(groups, a, d)
    if b - a == c - b == d - c and places.any(place => place.length == d - a) {
      longer = places.filter(place => place.length > d - a and not is_long(place, meter))
      if longer.any(place => is_better_whole(place, edges)) { continue }
      symbols = sounds[at - 3..at].flat_map(sound => sound.map(piece => piece.symbol))
      expect symbols.map(symbol => symbol.opens_triplet) == [true, false, false]
    }
  }
}

// A beat, or a part of one, isn't halved through a note if it could be one triplet without ties.
pub fn check_triplet_ties(bar: [Placed], meter: Meter) {
  (groups, edges) = (groups_of(meter), edges_of(bar))
  for at, first in bar {
    for place in triplet_places(groups, first.from, first.to) {
      if place.from != first.from or is_long(place, meter) { continue }
      last = at + (bar[at..].find_where(placed => placed.to == place.to()) else continue)

      // Inside a longer triplet, it's that one's thirds that count.
      is_inside_another = [at, last + 1].any(
        edge => bar.get(edge) is some(next)
          and next.symbol.in_triplet
          and not next.symbol.opens_triplet
      )

      if not is_inside_another and is_better_whole(place, edges) {
        expect not bar[at + 1..last + 1].any(placed => placed.is_tied_from)
      }
    }
  }
}

pub fn check_beams(bar: [Placed], meter: Meter) {
  for at in 1..bar.size {
    (left, right) = (bar[at - 1], bar[at])
    have_flags = [left.symbol, right.symbol].all(
      symbol => symbol.pitch is not none and symbol.written < whole / 4
    )
    share_a_triplet = left.symbol.in_triplet and share_a_segment(left, right)
    share_a_beat = beat_around(left.from, right.from + 1, meter) is not none
    is_beamed = not right.symbol.follows_space
    expect is_beamed == (have_flags and (share_a_triplet or share_a_beat))
  }
}
