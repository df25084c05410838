// Writes a very long melody, a very long note and very crowded bars, in the built package.

import music_text { Fraction, Key, Melody, Meter, Note, default_max_beats, to_abc }

fn check(name: Str, take notes: List<Note>, take meter: Meter, bar_count: Int) {
  started = Clock.monotonic()
  text = to_abc(Melody { notes, key: Key(:e_flat), meter })
  if text.count("|") != bar_count { panic("{name}: the wrong number of bars") }
  Console.print("{name}: {text.size} bytes in {Clock.monotonic() - started}")
}

fn run_of(count: Size, duration: Fraction) -> List<Note> {
  List.filled_by(count, at => Note(at * 7 % 128, duration))
}

fn main() {
  check("1,200,000 triplet eighths", run_of(1_200_000, Fraction(1, 12)), Meter(4, 4), 100_000)
  check("one long note", run_of(1, Fraction(300_000, 1)), Meter(3, 4), 400_000)
  check(
    "the most bars",
    run_of(1, Fraction(default_max_beats, 64)),
    Meter(1, 64),
    default_max_beats,
  )
  check("the most crowded bars", run_of(10 * 255 * 192, Fraction(1, 192)), Meter(255, 1), 10)
}
