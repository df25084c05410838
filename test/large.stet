// Writes a very long melody, a very long note, very crowded bars and very many parts, in the built
// package.

import music_text {
  Endings, Fraction, Key, Mark, Melody, Meter, Note, Part, Tune, default_max_beats, to_abc,
  tune_to_abc,
}

fn check(name: Str, take notes: List<Note>, take meter: Meter, bar_count: Int) {
  started = Clock.monotonic()
  text = to_abc(Melody { notes, key: Key(:e_flat), meter })
  if text.count("|") != bar_count { panic("{name}: the wrong number of bars") }
  Console.print("{name}: {text.size} bytes in {Clock.monotonic() - started}")
}

fn check_parts(name: Str, take parts: List<Part>, take meter: Meter, line_count: Int) {
  started = Clock.monotonic()
  text = tune_to_abc(Tune { parts, key: Key(:e_flat), meter })
  if text.count("\n") != 5 + line_count { panic("{name}: the wrong number of lines") }
  Console.print("{name}: {text.size} bytes in {Clock.monotonic() - started}")
}

// Parts of one note each, in all pitches.
fn parts_of(count: Size, duration: Fraction) -> List<Part> {
  run_of(count, duration).map(note => Part { notes: [note] })
}

fn run_of(count: Size, duration: Fraction) -> List<Note> {
  List.filled_by(count, at => Note(at * 7 % 128, duration))
}

// Raises and lowers the notes in turn.
fn marked(notes: [Note]) -> List<Note> {
  List.filled_by(notes.size, at => Note { ..notes[at], mark: Mark.all[at % 2] })
}

fn main() {
  check("1,200,000 triplet eighths", run_of(1_200_000, Fraction(1, 12)), Meter(4, 4), 100_000)
  check(
    "a marked note on every beat",
    marked(run_of(default_max_beats, Fraction(1, 4))),
    Meter(4, 4),
    default_max_beats / 4,
  )
  swung = run_of(default_max_beats / 2, Fraction(1, 6))
    .flat_map(note => [note, Note { ..note, duration: Fraction(1, 12) }])
  check("a swung pair on every two eighths", swung, Meter(4, 8), default_max_beats / 4)
  check("one long note", run_of(1, Fraction(300_000, 1)), Meter(3, 4), 400_000)
  check(
    "the most bars",
    run_of(1, Fraction(default_max_beats, 64)),
    Meter(1, 64),
    default_max_beats,
  )
  check("the most crowded bars", run_of(10 * 255 * 192, Fraction(1, 192)), Meter(255, 1), 10)

  check_parts(
    "the most parts in each bar",
    parts_of(10 * 255 * 192, Fraction(1, 192)),
    Meter(255, 1),
    10 * 255 * 192,
  )
  check_parts(
    "marked notes in many parts",
    marked(run_of(500_000, Fraction(1, 4))).map(note => Part { notes: [note] }),
    Meter(4, 4),
    500_000,
  )
  bar = run_of(1, Fraction(1, 64))
  repeat = Part { notes: bar, repeat: :with_endings(Endings { first: bar, second: bar }) }
  count = default_max_beats / 3
  check_parts("the most endings", List.filled(count, repeat), Meter(1, 64), count)
  long = Part { notes: run_of(1, Fraction(default_max_beats, 64)), repeat: :twice }
  check_parts("the longest repeat", [long], Meter(1, 64), default_max_beats / 4)
}
