// Finds the stretches of a bar that are written as triplets.

import ./meter { Grid, Span }
import ./ticks

// Returns the triplets in order. `cuts` are the points in the bar where a sound starts or ends, in
// order too. Each cut that plain notes can't reach ends up inside a triplet.
pub fn find(grid: Grid, cuts: [Int]) -> List<Span> {
  var found = List<Span>()
  for section in grid.sections { collect(section, inside(section, cuts), edit found) }
  found
}

fn collect(span: Span, cuts: [Int], edit found: List<Span>) {
  decreases span.length

  if cuts.all(ticks.is_plain) { return }
  if is_triplet(span, cuts) {
    found.push(span)
    return
  }

  var position = span.start
  while position < span.end() {
    part = span.part_at(position)

    // A triplet can take either pair of the beats in 3/4, though no span is made of just those.
    pair = Span { ..part, length: 2 * part.length }
    if span.is_triple() and pair.end() <= span.end() and is_triplet(pair, inside(pair, cuts)) {
      found.push(pair)
      position = pair.end()
    } else {
      collect(part, inside(part, cuts), edit found)
      position = part.end()
    }
  }
}

fn inside(span: Span, cuts: [Int]) -> [Int] {
  cuts[
    cuts.partition_point(cut => cut <= span.start)..cuts.partition_point(cut => cut < span.end())
  ]
}

// Whether a span reads better as one triplet than divided as the meter would have it.
fn is_triplet(span: Span, cuts: [Int]) -> Bool {
  if not ticks.is_undotted(span.length) { return false }
  thirds = cuts.count(cut => 3 * (cut - span.start) % span.length == 0)

  // A triplet that's longer than a beat hides one, so it has to be three even notes.
  if span.length > span.unit { return thirds == 2 and cuts.size == 2 }

  plain = cuts.filter(ticks.is_plain)
  if plain.is_empty() { return thirds > 0 }

  // A cut at the midpoint usually makes two smaller groups, unless it only halves the middle note.
  thirds == 2 and cuts.size == 3 and plain == [span.start + span.length / 2]
}
