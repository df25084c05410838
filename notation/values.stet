// Chooses the note values that a note or a rest is written with, so that the beat can be seen.

import ./meter { Span }
import ./ticks { Value }

// What a value is being chosen for. `tied_note` is any piece of a note after its first in the bar.
pub type Role = note | tied_note | rest

// Returns the first value to write for a sound that lasts from `from` to `to`, inside a span.
pub fn first_value(within: Span, from: Int, to: Int, role: Role) -> Value {
  require within.start <= from < to <= within.end()
  proved require within.is_regular() and ticks.is_plain(from) and ticks.is_plain(to)
  claim result <= to - from
  claim terminates

  var span = within, end = to
  loop {
    invariant span.is_regular() and span.start <= from < end <= span.end()
    invariant end <= to and ticks.is_plain(end)
    decreases span.length + end

    // A 128th has no parts, so this has to come before the span is divided.
    if end - from == span.length and ticks.is_value(span.length) { return end - from }

    part = span.part_at(from)
    if end <= part.end() {
      span = part
    } else if ticks.is_value(end - from) and is_readable(span, from, end, role) {
      return end - from
    } else if from > part.start {
      end = part.end()
    } else {
      end = span.part_at(end - 1).start
    }
  }
}

// The same inside a triplet, which is written half as long again as it sounds, and then reads like
// a bar of three beats.
pub fn first_in_triplet(triplet: Span, from: Int, to: Int, role: Role) -> Value {
  require triplet.start <= from < to
  require (from - triplet.start) % 2 == 0
  proved require triplet.is_metrical() and ticks.is_undotted(triplet.length) and to <= triplet.end()
  proved require to % 2 == 0
  claim 2 * result <= 3 * (to - from)

  written = Span { start: 0, length: triplet.length / 2 * 3, unit: triplet.length / 2 }
  first_value(written, (from - triplet.start) / 2 * 3, (to - triplet.start) / 2 * 3, role)
}

// Whether one symbol may cross a division of the smallest span that holds it, without filling it.
fn is_readable(span: Span, from: Int, to: Int, role: Role) -> Bool {
  proved require span.is_regular() and span.start <= from < to <= span.end()
  proved require span.length > 2 * ticks.shortest_plain

  if role == :rest { return false }

  part = span.part_at(from)
  if span.is_triple() {
    // In 3/4 this allows a half note or a dotted quarter, on the first or second beat.
    is_dotted_part = not part.is_triple() and 2 * (to - from) == 3 * part.length
    return from == part.start and (to - from == 2 * part.length or is_dotted_part)
  }

  // In 4/4 this allows a dotted half on the first or second beat, and a half on the second. Only
  // the note's own attack makes a syncopation familiar enough to hide the middle of the span.
  step = part.part_length()
  is_on_steps = (from - span.start) % step == 0 and (to - span.start) % step == 0
  not part.is_triple() and is_on_steps and (from == span.start or role == :note)
}
