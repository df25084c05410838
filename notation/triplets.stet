// Finds the stretches of a bar that are written as triplets.

import ./meter { Grid, Span }
import ./ticks
import ./values

// Whether the cuts are in order, lie where a note can end, and leave room for a note between them.
pub spec fn are_spaced(cuts: [Int]) -> Bool {
  every at, cut in cuts {
    ticks.is_on_grid(cut)
      and every earlier in 0..at { cuts[earlier] + ticks.shortest_triplet <= cut }
  }
}

// Whether the triplets are in order and apart, within `from..to`.
pub spec fn are_in_order(triplets: [Span], from: Int, to: Int) -> Bool {
  every at, triplet in triplets {
    triplet.is_metrical()
      and ticks.is_undotted(triplet.length)
      and from <= triplet.start
      and triplet.end() <= to
      and every earlier in 0..at { triplets[earlier].end() <= triplet.start }
  }
}

// Whether a value can end at a point: on a triplet 128th inside a triplet, or else on a plain one.
pub spec fn can_stop(triplets: [Span], point: Int) -> Bool {
  if any triplet in triplets { triplet.start < point < triplet.end() } {
    point % 2 == 0
  } else {
    point % 3 == 0
  }
}

// Whether a value can end at each of the cuts that come before `to`.
spec fn can_stop_before(triplets: [Span], cuts: [Int], to: Int) -> Bool {
  every cut in cuts { cut > to or can_stop(triplets, cut) }
}

// Returns the triplets in order. `cuts` are the points in the bar where a sound starts or ends, in
// order too. Each cut that plain notes can't reach ends up inside a triplet.
pub fn find(grid: Grid, cuts: [Int]) -> List<Span> {
  proved require are_spaced(cuts) and every cut in cuts { 0 <= cut <= grid.length }
  claim are_in_order(result, 0, grid.length)
  claim every cut in cuts { can_stop(result, cut) }
  claim terminates

  var found = List<Span>()
  for done, section in grid.sections {
    spec reached = if done == 0 { 0 } else { grid.sections[done - 1].end() }

    invariant are_in_order(found, 0, reached) and can_stop_before(found, cuts, reached)

    collect(section, inside(section, cuts), edit found)
  }

  found
}

fn collect(span: Span, cuts: [Int], edit found: List<Span>) {
  require 6 <= span.length <= 24 * ticks.whole
  proved require span.is_metrical()
    and are_inside(cuts, span)
    and are_in_order(found, 0, span.start)
  claim are_in_order(found, 0, span.end())
  claim every cut in cuts { can_stop(found, cut) }
  claim every point in 0..=span.start { can_stop(found, point) == can_stop(old found, point) }
  decreases span.length / 6

  if cuts.all(ticks.is_plain) { return }
  if is_triplet(span, cuts) {
    found.push(span)
    return
  }

  var position = span.start
  while position < span.end() {
    invariant position == span.start
      or position == span.start + span.part_length()
      or position == span.start + 2 * span.part_length()
      or position == span.end()
    invariant are_in_order(found, 0, position) and can_stop_before(found, cuts, position)

    // What's found here changes nothing before the span.
    invariant every point in 0..=span.start { can_stop(found, point) == can_stop(old found, point) }
    decreases span.end() - position

    part = span.part_at(position)

    // Three even notes can take either pair of the counted notes in 3/4 or 3/8, though no span is
    // made of just those.
    pair = Span { ..part, length: 2 * part.length }
    if span.is_triple() and pair.end() <= span.end() and is_even_triplet(pair, inside(pair, cuts)) {
      found.push(pair)
      position = pair.end()
    } else {
      collect(part, inside(part, cuts), edit found)
      prove can_stop_before(found, cuts, part.end())
      position = part.end()
    }
  }
}

spec fn are_inside(cuts: [Int], span: Span) -> Bool {
  are_spaced(cuts) and every cut in cuts { span.start < cut < span.end() }
}

fn inside(span: Span, cuts: [Int]) -> [Int] {
  proved require are_spaced(cuts) and span.length > 0
  claim are_inside(result, span)
  claim every cut in cuts {
    if span.start < cut < span.end() { result.has(cut) }
  }

  cuts[
    cuts.partition_point(cut => cut <= span.start)..cuts.partition_point(cut => cut < span.end())
  ]
}

// Whether a span reads better as one triplet than divided as the meter would have it.
fn is_triplet(span: Span, cuts: [Int]) -> Bool {
  proved require span.is_metrical() and are_inside(cuts, span)
  claim if result {
    ticks.is_undotted(span.length) and every cut in cuts { cut % 2 == 0 }
  }

  // A 64th can't be divided any further, so it has to take the cuts that are left.
  claim if span.length == 6 and not cuts.all(ticks.is_plain) { result }

  if not ticks.is_undotted(span.length) { return false }

  // A triplet that's longer than a beat hides one, so it has to be three even notes.
  if not span.fits_in_a_beat() { return is_even_triplet(span, cuts) }

  thirds = count_on_thirds(span, cuts)
  if not cuts.any(ticks.is_plain) { return thirds > 0 }

  // A cut at the midpoint usually makes two smaller groups, unless it only halves the middle note.
  if cuts.has(span.start + span.length / 2) { return thirds == 2 and cuts.size == 3 }

  // Otherwise halving the span would split a sound, which one triplet may not have to.
  fits_without_ties(span, cuts)
}

// Whether a span could be a triplet of three even notes or rests.
fn is_even_triplet(span: Span, cuts: [Int]) -> Bool {
  proved require span.is_metrical() and are_inside(cuts, span)
  claim if result {
    ticks.is_undotted(span.length) and every cut in cuts { cut % 2 == 0 }
  }

  ticks.is_undotted(span.length) and cuts.size == 2 and count_on_thirds(span, cuts) == 2
}

fn count_on_thirds(span: Span, cuts: [Int]) -> Int {
  proved require span.is_metrical() and are_inside(cuts, span)

  cuts.count(cut => 3 * (cut - span.start) % span.length == 0)
}

// Whether each sound in a span would be one symbol, if the span were a triplet.
fn fits_without_ties(span: Span, cuts: [Int]) -> Bool {
  proved require span.is_metrical() and ticks.is_undotted(span.length) and are_inside(cuts, span)
  claim if result {
    every cut in cuts { cut % 2 == 0 }
  }

  if cuts.any(cut => cut % ticks.shortest_triplet != 0) { return false }
  for at in 0..=cuts.size {
    from = cuts.get(at - 1) else span.start
    to = cuts.get(at) else span.end()
    if 2 * values.first_in_triplet(span, from, to, :note) < 3 * (to - from) { return false }
  }

  true
}
