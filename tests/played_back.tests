// Writes many tunes in parts, plays the text, and compares it with what went in.

import random
import ./helpers/generators { random_tune, with_marks }
import ./helpers/tune_check { check }

test "any tune plays back with its notes, bars, beats, names and lines" (seed: u64) {
  for more in u64(0)..5 { check(random_tune(seed +% more)) }
}

test "any tune with marks plays back too, with the names that they ask for" (seed: u64) {
  var rng = random.new(seed)
  for more in u64(0)..5 {
    var tune = random_tune(seed +% more)
    for edit part in tune.parts {
      part.notes = with_marks(part.notes, edit rng)
      if edit part.repeat is :with_endings(endings) {
        endings.first = with_marks(endings.first, edit rng)
        endings.second = with_marks(endings.second, edit rng)
      }
    }

    check(tune)
  }
}
