// Melodies and the exact text that they should give, as a user of the package sees them.

import music_text { Fraction, Key, Mark, Melody, Meter, Note, Problem, to_abc }
import ./helpers/shorthand { notes }

fn melody(text: Str, take meter: Meter = Meter(4, 4), key: Key = Key(:c)) -> Melody {
  Melody { notes: notes(text), key, meter }
}

// The lines after the header.
fn music(given: Melody) -> Text { to_abc(given).lines()[5..].join("\n") }

test "a tune has a header, and ends with a double bar" {
  expect to_abc(melody("66:1/4 69:1/4 73:1/4", Meter(3, 4), Key(:f_sharp, :minor)))
    == "X:1\nT:\nM:3/4\nL:1/8\nK:F#m\nF2 A2 c2 |]\n"
}

test "a caller may pass the melody by its label" {
  expect to_abc(tune: melody("60:1/1")) == to_abc(melody("60:1/1"))
}

test "an empty melody is just a header" {
  expect to_abc(melody("", key: Key(:b_flat, :lydian))) == "X:1\nT:\nM:4/4\nL:1/8\nK:BbLyd\n"
}

test "octaves and lengths are written after the letter" {
  expect music(melody("0:1/2 59:1/4 60:1/8 72:3/32 127:1/32")) == "C,,,,,4 B,2 Cc3/4g''''/4 |]"
}

test "ties cross the middle of a bar and its bar line, and repeated notes aren't tied" {
  expect music(melody("60:3/8 60:1/4 62:7/8 62:1/2")) == "C3 C- C D3- | D4 D4 |]"
}

test "notes and rests are split between groups that are spelled out, even the usual ones" {
  expect music(melody("60:3/4 r:3/4", Meter(6, 8))) == "C6 | z6 |]"
  expect music(melody("60:3/4 r:3/4", Meter(6, 8, [3, 3]))) == "C3- C3 | z3 z3 |]"
}

test "beams show the beats of each meter" {
  six = "60:1/8 ".repeat(6)
  expect music(melody(six, Meter(3, 4))) == "CC CC CC |]"
  expect music(melody(six, Meter(6, 8))) == "CCC CCC |]"
  expect music(melody(six, Meter(2, 2))) == "CCCC CC z2 |]"
  expect music(melody(six, Meter(7, 8))) == "CCC CC C z |]"
  expect music(melody(six + "60:1/8", Meter(7, 8, [2, 2, 3]))) == "CC CC CCC |]"
}

test "a triplet's opening says how many symbols it covers" {
  expect music(melody("60:1/12 62:1/12 64:1/12 65:1/6 67:1/12 69:1/6 r:1/6 72:1/6"))
    == "(3CDE (3:2:2F2 G (3A2 z2 c2 |]"
  expect music(melody("60:1/12 62:1/24 64:1/24 65:1/3", Meter(2, 4))) == "(3:2:4CD/2E/2F- F2 |]"
}

test "a triplet stays whole when its notes are dotted or divided" {
  expect music(melody("60:1/16 62:1/48 64:1/12 65:1/12", Meter(1, 4))) == "(3:2:4C3/4D/4EF |]"
  expect music(melody("60:1/12 62:1/12 " + "64:1/48 ".repeat(4), Meter(1, 4)))
    == "(3:2:6CDE/4E/4E/4E/4 |]"
  expect music(melody("60:1/8 62:1/24 64:1/6 65:1/6", Meter(2, 2))) == "(3:2:4C3/2D/2 E2 F2 z4 |]"
}

test "any of a long triplet's three even notes may be a rest, even one that crosses a beat" {
  expect music(melody("r:1/3 62:1/3 64:1/3")) == "(3z4 D4 E4 |]"
  expect music(melody("60:1/3 r:1/3 64:1/3")) == "(3C4 z4 E4 |]"
  expect music(melody("60:1/3 62:1/3 r:1/3")) == "(3C4 D4 z4 |]"
}

test "a plain eighth stays outside a small triplet in the same beat" {
  expect music(melody("60:1/8 62:1/24 64:1/48 65:1/16", Meter(1, 4))) == "C(3:2:2D/2E/4F/2 |]"
}

test "a triplet that starts off the beat is written as smaller ones, with ties" {
  expect music(melody("60:1/8 62:1/12 64:1/12 65:1/12 67:1/8 69:1/2"))
    == "C(3:2:2DE/2- (3:2:2E/2FG A4 |]"
}

test "a beat of 6/8 can hold two even notes, or three on two of its eighths" {
  expect music(melody("60:3/16 62:3/16 64:1/12 65:1/12 67:1/12 69:1/8", Meter(6, 8)))
    == "C3/2D/2-D (3EFGA |]"
}

test "a pair of eighths, or of sixteenths, is one beat for a triplet" {
  expect music(melody("60:1/6 62:1/12 64:1/12 65:1/6 67:3/8", Meter(7, 8, [2, 2, 3])))
    == "(3:2:2C2 D (3:2:2E F2 G3 |]"
  expect music(melody("60:1/12 62:1/24 64:1/8", Meter(4, 16))) == "(3:2:2CD/2 E |]"
}

test "a bar of 4/8 reads as one of 2/4 does, with its rests and its pickup" {
  meter = each(Meter(2, 4), Meter(4, 8))
  given = melody("67:1/12 60:1/6 r:1/12 60:1/24 62:1/24 64:1/12 65:1/12", meter)
  expect music(Melody { ..given, pickup: Fraction(1, 12) })
    == "(3:2:1G | (3:2:2C2 z (3:2:4C/2D/2EF |]"
}

test "a swung pair is one triplet in a beat of two eighths, and not in a beat of three" {
  expect music(melody("60:1/6 62:1/12 67:1/8 60:1/6 62:1/12", Meter(5, 8)))
    == "C-(3:2:2C/2DG (3:2:2C2 D |]"
}

test "an accidental lasts to the bar line, and is written again after a tie" {
  expect music(melody("66:1/4 66:1/4 65:1/4 66:1/2 66:1/4 65:1/2"))
    == "^F2 F2 =F2 ^F2- | ^F2 F2 =F4 |]"
  expect music(melody("65:1/2 66:1/2 66:1/1", key: Key(:g))) == "=F4 ^F4 | F8 |]"
  expect music(melody("67:1/2 68:1/2", key: Key(:g_sharp, :minor))) == "^^F4 G4 |]"
}

test "marks write F minor and B major in thirds" {
  triads = "65:1/4 68:1/4:lowered 72:1/4 71:1/4 75:1/4:raised 78:1/4:raised"
  expect music(melody(triads, Meter(3, 4))) == "F2 _A2 c2 | B2 ^d2 ^f2 |]"
}

test "a mark can ask for a name that's never guessed" {
  expect music(melody("60:1/8 63:1/8 66:1/4:lowered 70:1/2:raised", Meter(2, 4)))
    == "C_E _G2 | ^A4 |]"
  expect music(melody("60:1/8 63:1/8 66:1/4 70:1/2", Meter(2, 4))) == "C_E ^F2 | _B4 |]"
}

test "a mark can give a note another octave's letter, or a double flat" {
  expect music(melody("72:1/4:raised 73:1/4", Meter(2, 4), Key(:d))) == "^B2 c2 |]"
  expect music(melody("71:1/4:lowered 69:1/4:lowered", Meter(2, 4), Key(:e_flat))) == "_c2 __B2 |]"
}

test "a mark holds for its note's tied pieces, and not for another note with the same pitch" {
  expect music(melody("68:1/4 68:1/2:lowered 69:1/4", Meter(2, 4))) == "^G2 _A2- | _A2 =A2 |]"
  expect music(melody("68:1/4 68:1/2 69:1/4", Meter(2, 4))) == "^G2 G2- | ^G2 A2 |]"
  expect music(melody("68:1/12:lowered r:1/12 68:1/12 67:1/4", Meter(2, 4), Key(:a, :minor)))
    == "(3_A z ^G =G2 |]"
}

test "a mark does nothing on a note that's in the key, or on a rest" {
  mark = each(Mark.all).name
  expect music(melody("64:1/4:{mark} 65:1/4:{mark} r:1/4:{mark} 67:1/4:{mark}")) == "E2 F2 z2 G2 |]"
}

test "a marked note that can't be written has the same problem as without its mark" {
  mark = each(Mark.all)
  pitch = each(-1, 128)
  expect to_abc(Melody {
    ..melody(""),
    notes: [Note(pitch, Fraction(1, 4), mark)],
  }) fails :bad_pitch(bad) and bad.pitch == pitch

  expect to_abc(melody("68:1/20:{mark.name}")) fails :bad_duration(bad) and bad.flaw == :too_fine
}

test "the README's melody" {
  given = melody("69:1/12 71:1/12 73:1/12 74:3/8 72:1/4 r:1/8 66:3/4", key: Key(:d))
  expect to_abc(Melody { ..given, title: "First steps", pickup: Fraction(1, 4) })
    == "X:1\nT:First steps\nM:4/4\nL:1/8\nK:D\n(3ABc | d3 =c- c z F2- | F4 z4 |]\n"
}

test "the README's marks" {
  quarter = Fraction(1, 4)
  marked: List<Note> = [
    Note(68, quarter, :raised),
    Note(68, quarter, :lowered),
    Note(65, quarter, :raised),
  ]
  expect music(Melody { ..melody("", Meter(3, 4)), notes: marked }) == "^G2 _A2 F2 |]"
}

test "only a declared partial bar is short" {
  given = melody("67:1/4 72:1/2 76:1/4 72:1/2", Meter(3, 4))
  expect music(given) == "G2 c4 | e2 c4 |]"
  expect music(Melody { ..given, pickup: Fraction(1, 4) }) == "G2 | c4 e2 | c4 z2 |]"
  expect music(Melody { ..given, pickup: Fraction(1, 4), ending: :partial_bar })
    == "G2 | c4 e2 | c4 |]"
  expect music(Melody { ..given, pickup: Fraction(3, 4) }) == music(given)
}

test "a melody that's shorter than its pickup is only filled to the pickup's length" {
  short = Melody { ..melody("67:1/8"), pickup: Fraction(1, 2) }
  expect music(short) == "G z z2 |]"
  expect music(Melody { ..short, ending: :partial_bar }) == "G |]"
}

test "a pickup can be part of a triplet" {
  expect music(Melody { ..melody("67:1/12 72:1/1"), pickup: Fraction(1, 12) }) == "(3:2:1G | c8 |]"
}

fn refusal(given: Melody) -> Text {
  _ = to_abc(given) catch problem { return "{problem}" }
  "no problem"
}

test "a pickup that can't be written is refused for the reason that applies to it" {
  misplaced = "from where it starts, it would take a piece shorter than a triplet 128th"
  too_fine = "it isn't made of plain notes and triplets down to a 128th"
  (pickup, reason) = each(
    (Fraction(35, 384), misplaced),
    (Fraction(5, 384), misplaced),
    (Fraction(1, 384), too_fine),
    (Fraction(1, 5), too_fine),
    (Fraction(6, 5), too_fine),
    (Fraction(385, 384), "it's longer than a bar"),
  )

  expect refusal(Melody { ..melody("60:1/1"), pickup }) == "can't write the pickup: {reason}"
}

test "a line has four bars, not counting a pickup" {
  given = melody("60:1/4 62:5/1")
  expect music(given) == "C2 D6- | D8- | D8- | D8- |\nD8- | D2 z2 z4 |]"
  expect music(Melody { ..given, pickup: Fraction(1, 4) }) == "C2 | D8- | D8- | D8- | D8- |\nD8 |]"
}

test "a duration that can't be notated is reported" {
  expect to_abc(melody("60:1/4 62:1/20")) fails :bad_duration(bad) and bad.index == 1
}

test "rests that can only be notated together are reported" {
  expect refusal(melody("r:1/5 r:1/20 60:3/4"))
    == "can't write the duration 1/5 of notes[0]: it isn't made of plain notes and triplets down "
      + "to a 128th"
}

test "a melody's bad duration is reported before a bad pitch, and its key before its pickup" {
  faulty = melody("128:1/4 60:1/5")
  expect refusal(faulty)
    == "can't write the duration 1/5 of notes[1]: it isn't made of plain notes and triplets down "
      + "to a 128th"
  expect refusal(Melody { ..faulty, key: Key(:g_sharp), pickup: Fraction(1, 5) })
    == "the key would need more than seven sharps or flats"
}

test "a duration of a million bars or more is reported" {
  huge = each("62:1000000/1", "62:1000000000000/1", "r:1000000000000/1")
  expect to_abc(melody("60:1/4 {huge}")) fails :too_many_beats(2_000_000)
  expect "{Problem.too_many_beats(8)}" == "the melody has more beats than max_beats, which is 8"
}

test "a melody can have just as many beats as the caller allows" {
  unit = each(1, 4, 64)
  given = melody("60:3/{unit} r:2/{unit}", Meter(3, unit))
  expect to_abc(given, max_beats: 5) == to_abc(given)
  expect to_abc(given, max_beats: 1 << 56) == to_abc(given)
  expect to_abc(given, max_beats: 4) fails :too_many_beats(4)

  longer = Melody { ..given, notes: given.notes + notes("62:1/192") }
  expect to_abc(longer, max_beats: 5) fails :too_many_beats(5)
}

test "a tune has its number and its title, with ABC's special characters escaped" {
  given = Melody { ..melody(""), number: 12, title: `Sí Bheag & 100% \o/` }
  expect to_abc(given).lines()[..2] == ["X:12", `T:Sí Bheag \& 100\% \\o/`]
}

test "a tune's number is written as it's given, even 0" {
  expect to_abc(Melody { ..melody(""), number: 0 }).lines()[0] == "X:0"
}

test "a dollar sign in a title is written twice" {
  (title, line) = each(("The $20 Reel", "T:The $$20 Reel"), ("$$ & 5%$", `T:$$$$ \& 5\%$$`))
  expect to_abc(Melody { ..melody("60:1/1"), title }).lines()[1] == line
}

test "a title can't add a line to the tune" {
  title = each("Air\nK:G", "Air\rK:G", "Air\u{2028}K:G")
  expect to_abc(Melody { ..melody(""), title }) fails :bad_title
  expect "{Problem.bad_title}" == "the title has a line break or another control character"
}
