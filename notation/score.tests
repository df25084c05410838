import ./accidentals { Head }
import ./keys { Key }
import ./melody { Note }
import ./meter { Meter }
import ./ticks { Fraction }

const crotchet = Fraction(1, 4)

fn in_c(take notes: List<Note>) -> Melody { Melody { notes, key: Key(:c), meter: Meter(4, 4) } }

fn written(melody: Melody) -> Score { write(melody, 1000) }

fn problem_with(melody: Melody) -> Text {
  _ = written(melody) catch problem { return "{problem}" }
  "no problem"
}

test "a note that's tied over a bar line has its accidental in both bars" {
  score = written(in_c([Note.rest(Fraction(3, 4)), Note(66, Fraction(1, 2))]))
  f_sharp = Head { letter: :f, octave: 4, accidental: 1 }
  expect score.bars.map(bar => bar.heads) == [[none, none, f_sharp], [f_sharp, none, none]]
}

test "a duration that can't be notated is reported with its note" {
  (duration, flaw) = each(
    (Fraction(1, 5), ticks.Flaw.too_fine),
    (Fraction(1, 384), ticks.Flaw.too_fine),
    (Fraction(0, 4), ticks.Flaw.not_positive),
    (Fraction(1, 0), ticks.Flaw.not_positive),
    (Fraction(5, 384), ticks.Flaw.misplaced),
    (Fraction(Int.max_value(), 384), ticks.Flaw.too_long),
  )

  melody = in_c([Note(60, crotchet), Note { pitch: each(some(60), none), duration }])
  expect written(melody) fails :bad_duration(bad)
    and bad == BadDuration { index: 1, duration, flaw }
}

test "a triplet 128th can't follow a plain one" {
  expect problem_with(in_c([Note(60, Fraction(1, 128)), Note(60, Fraction(1, 192))]))
    == "can't write the duration 1/192 of notes[1]: from where it starts, it would take a piece "
      + "shorter than a triplet 128th"
}

test "a pitch outside MIDI's range is reported" {
  pitch = each(-1, 128, Int.min_value())
  expect problem_with(in_c([Note(pitch, crotchet)]))
    == "the pitch {pitch} of notes[0] isn't from 0 to 127"
}

test "a pickup that can't be notated is reported" {
  expect problem_with(Melody { ..in_c([]), pickup: Fraction(5, 4) })
    == "can't write the pickup: it's longer than a bar"
  expect written(Melody { ..in_c([]), pickup: Fraction(1, each(5, 384)) }) fails :bad_pickup(
    :too_fine
  )
  expect problem_with(Melody { ..in_c([]), pickup: Fraction(-1, 4) })
    == "can't write the pickup: it isn't a positive fraction"
}

test "a bad meter or key is reported" {
  expect problem_with(Melody { ..in_c([]), meter: Meter(4, 3) })
    == "can't write the meter: the beat has to be 1, 2, 4, 8, 16, 32 or 64"
  expect problem_with(Melody { ..in_c([]), key: Key(:g_sharp) })
    == "the key would need more than seven sharps or flats"
}
