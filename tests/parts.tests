// Tunes in parts and the exact text that they should give, as a user of the package sees them.

import music_text {
  Ending, Endings, Fraction, Key, Melody, Meter, Part, PartProblem, Problem, Tune, to_abc,
  tune_to_abc,
}
import ./helpers/shorthand { notes }

fn plain(text: Str) -> Part { Part { notes: notes(text) } }

fn repeated(text: Str) -> Part { Part { notes: notes(text), repeat: :twice } }

fn with_endings(text: Str, first: Str, second: Str) -> Part {
  endings = Endings { first: notes(first), second: notes(second) }
  Part { notes: notes(text), repeat: :with_endings(endings) }
}

fn tune_of(take parts: List<Part>, take meter: Meter = Meter(2, 4), key: Key = Key(:c)) -> Tune {
  Tune { parts, key, meter }
}

fn with_pickup(denominator: Int, tune: Tune) -> Tune {
  Tune { ..tune, pickup: Fraction(1, denominator) }
}

// The lines after the header.
fn music(tune: Tune) -> List<Text> { tune_to_abc(tune).lines()[5..].map(line => copy line) }

fn refusal(tune: Tune) -> Text {
  _ = tune_to_abc(tune) catch PartProblem(problem) { return "{problem}" }
  "no problem"
}

test "no parts gives just the header" {
  tune = Tune { ..tune_of([], Meter(6, 8), Key(:e, :minor)), title: "Jig & reel", number: 7 }
  expect tune_to_abc(tune) == "X:7\nT:Jig \\& reel\nM:6/8\nL:1/8\nK:Em\n"
}

test "a dollar sign in a title is written twice" {
  tune = Tune { ..tune_of(List.filled(each(0, 1), plain("60:1/2"))), title: "The $20 Reel" }
  expect tune_to_abc(tune).lines()[1] == "T:The $$20 Reel"
}

test "one plain part is written as a melody is" {
  given = notes("67:1/4 72:11/4 r:1/12 61:1/6")
  ending = each(Ending.all)
  melody = Melody { notes: given, key: Key(:c), meter: Meter(2, 4), pickup: Fraction(1, 8), ending }
  tune = Tune { ..with_pickup(8, tune_of([Part { notes: given }])), ending }
  expect tune_to_abc(tune) == to_abc(melody)
}

test "a part starts a new line where the one before stopped, and only the last bar is filled" {
  tune = tune_of([plain("60:3/4"), plain("62:1/8"), plain("64:1/4")])
  expect music(tune) == ["C4- | C2 ||", "D ||", "E- | E z z2 |]"]
  expect music(Tune { ..tune, ending: :partial_bar }) == ["C4- | C2 ||", "D ||", "E- | E |]"]
}

test "no tie, beam, triplet or joined rest crosses a sign" {
  expect music(tune_of([plain("60:1/8"), plain("60:1/8 r:1/8"), plain("r:1/8")]))
    == ["C ||", "C z ||", "z |]"]
  expect music(tune_of([plain("60:1/12 62:1/12"), plain("64:1/12 65:1/4")]))
    == ["(3:2:2CD ||", "(3:2:1E F2 |]"]
}

test "a line's four bars are counted afresh in each part, without its pickup" {
  expect music(tune_of([plain("60:9/4"), plain("62:11/4")]))
    == ["C4- | C4- | C4- | C4- |", "C2 ||", "D2- | D4- | D4- | D4- | D4- |", "D4 |]"]
}

test "a part with no notes or rests is refused" {
  tune = tune_of([plain("60:1/1"), plain("")], Meter(4, 4))
  expect tune_to_abc(tune) fails PartProblem { part: 1, flaw: :empty, .. }
  expect refusal(tune) == "in parts[1], there are no notes or rests"
}

test "a bad duration or pitch names its part, and its index there" {
  expect refusal(tune_of([plain("60:1/2"), plain("r:1/4 128:1/4")]))
    == "in parts[1], the pitch 128 of notes[1] isn't from 0 to 127"

  // A triplet 128th can be written, but not after the plain one that ends the first part.
  expect tune_to_abc(tune_of([plain("60:1/128"), plain("62:1/192")])) fails PartProblem {
    part: 1,
    flaw: :bad_duration(bad),
    ..,
  }
    and bad.index == 0
    and bad.flaw == :misplaced
}

test "the tune's bad key or meter names the first part, if there is one" {
  expect refusal(tune_of([plain("60:1/2")], key: Key(:g_sharp)))
    == "in parts[0], the key would need more than seven sharps or flats"
  expect refusal(tune_of([plain("60:1/2")], Meter(0, 4)))
    == "in parts[0], can't write the meter: a bar has 1 to 255 beats"
  expect tune_to_abc(tune_of([], key: Key(:g_sharp))) fails :no_key_signature
  expect tune_to_abc(tune_of([], Meter(0, 4))) fails :bad_meter(:beats)
}

test "a bad pickup or title is reported as a melody's is" {
  tune = tune_of(List.filled(each(0, 1), plain("60:1/2")))
  expect tune_to_abc(with_pickup(1, tune)) fails :bad_pickup(:too_long)
  expect tune_to_abc(with_pickup(384, tune)) fails :bad_pickup(:too_fine)
  expect tune_to_abc(Tune { ..tune, pickup: Fraction(35, 384) }) fails :bad_pickup(:misplaced)
  expect tune_to_abc(Tune { ..tune, title: "Air\nK:G" }) fails :bad_title
}

test "the limit counts the beats of all the parts, and not the rests that fill the last bar" {
  tune = tune_of([plain("60:3/8"), plain("r:3/8")])
  expect tune_to_abc(tune, max_beats: 3) == tune_to_abc(tune)
  expect tune_to_abc(tune, max_beats: 2) fails :too_many_beats(2)

  huge = plain("60:20000000000000000/1")
  expect tune_to_abc(tune_of([huge, huge])) fails :too_many_beats(2_000_000)
}

test "the limit is tested after each part, before the next one's flaws" {
  tune = tune_of([plain("60:1/1"), plain("")], Meter(4, 4))
  expect tune_to_abc(tune, max_beats: 2) fails Problem(problem)
    and "{problem}" == "the melody has more beats than max_beats, which is 2"
  expect tune_to_abc(tune, max_beats: 4) fails PartProblem(problem)
    and "{problem}" == "in parts[1], there are no notes or rests"
}

test "a part's bad duration is reported before a bad pitch, and the tune's pickup before its key" {
  too_fine = "it isn't made of plain notes and triplets down to a 128th"
  tune = tune_of([plain("128:1/4 60:1/5")], Meter(4, 4))
  expect refusal(tune) == "in parts[0], can't write the duration 1/5 of notes[1]: {too_fine}"
  expect tune_to_abc(with_pickup(5, Tune { ..tune, key: Key(:g_sharp) })) fails Problem(problem)
    and "{problem}" == "can't write the pickup: {too_fine}"
}

fn in_key(key: Key, part: Part) -> Part { Part { ..part, key } }
fn in_meter(take meter: Meter, part: Part) -> Part { Part { ..part, meter } }

test "the header shows the first part's key and meter, and the pickup is in that meter" {
  first = in_key(Key(:d), in_meter(Meter(3, 2), plain("66:1/1 66:3/2")))
  tune = with_pickup(1, tune_of([first], each(Meter(2, 4), Meter(0, 0)), Key(each(:f, :g_sharp))))
  expect tune_to_abc(tune) == "X:1\nT:\nM:3/2\nL:1/8\nK:D\nF8 | F12 |]\n"
}

test "a new meter and then a new key have their own lines, and last into the next part" {
  second = in_key(Key(:g), in_meter(Meter(3, 8), plain("66:3/8")))
  expect music(tune_of([plain("66:1/2"), second, plain("66:1/8")]))
    == ["^F4 ||", "M:3/8", "K:G", "F3 ||", "F z z |]"]
}

test "a field is only written if it differs from its last" {
  bar = plain("60:1/8 ".repeat(6))
  parts = [
    in_key(Key(:c), in_meter(Meter(6, 8), bar)),
    in_meter(Meter(6, 8, [2, 4]), bar),
    in_key(Key(:a, :minor), in_meter(Meter(3, 4), bar)),
    in_key(Key(:c), bar),
  ]

  expect music(tune_of(parts))
    == ["CCC CCC ||", "CC CC CC ||", "M:3/4", "K:Am", "CC CC CC ||", "K:C", "CC CC CC |]"]
}

test "a meter or its groups can only change on a bar line" {
  (first, second) = each(
    (Meter(4, 4), Meter(3, 4)),
    (Meter(4, 4), Meter(2, 2)),
    (Meter(7, 8), Meter(7, 8, [2, 2, 3])),
    (Meter(6, 8), Meter(6, 8, [3, 3])),
  )

  tune = tune_of([plain("60:1/2"), in_meter(second, plain("62:3/4"))], first)
  expect tune_to_abc(tune) fails PartProblem { part: 1, flaw: :meter_change_in_mid_bar, .. }
  expect refusal(tune) == "in parts[1], the meter or its groups change, and not on a bar line"
}

test "in mid-bar, a part may change the key, and name the same meter again" {
  second = in_key(Key(:f), in_meter(each(Meter(5, 8), Meter(5, 8, [3, 2])), plain("70:1/4")))
  expect music(tune_of([plain("60:3/8"), second], Meter(5, 8))) == ["C3 ||", "K:F", "B2 |]"]
}

test "the usual groups of 6/1 or 8/1 may be spelled out in mid-bar, or left out again" {
  second = in_meter(Meter(6, 1, [3, 3]), plain("62:5/1"))
  expect music(tune_of([plain("60:1/1"), second], Meter(6, 1))) == ["C8 ||", "D16- D24 |]"]

  parts = [plain("60:1/1"), in_meter(Meter(8, 1), plain("62:7/1"))]
  expect music(tune_of(parts, Meter(8, 1, [4, 4]))) == ["C8 ||", "D24- D16- D16 |]"]
}

test "the usual groups of 6/2, and other groups of 8/1, are still a change" {
  tune = each(
    tune_of([plain("60:1/2"), in_meter(Meter(6, 2, [3, 3]), plain("62:5/2"))], Meter(6, 2)),
    tune_of([plain("60:1/1"), in_meter(Meter(8, 1), plain("62:7/1"))], Meter(8, 1, [2, 2, 2, 2])),
  )

  expect refusal(tune) == "in parts[1], the meter or its groups change, and not on a bar line"
}

test "a part's own bad key or meter names that part" {
  bar = plain("60:1/2")
  expect tune_to_abc(tune_of([bar, bar, in_key(Key(:g_sharp), bar)])) fails PartProblem {
    part: 2,
    flaw: :no_key_signature,
    ..,
  }

  expect tune_to_abc(tune_of([plain("60:1/4"), in_meter(Meter(2, 3), bar)])) fails PartProblem {
    part: 1,
    flaw: :bad_meter(:unit),
    ..,
  }
}

test "the limit counts each part in its own meter" {
  tune = tune_of([plain("60:1/2"), in_meter(Meter(4, 8), plain("60:1/2"))])
  expect tune_to_abc(tune, max_beats: 6) == tune_to_abc(tune)
  expect tune_to_abc(tune, max_beats: 5) fails :too_many_beats(5)
}

test "a repeat sign at the very end declares the last bar partial" {
  parts = [repeated("62:1/8 67:1/4 71:1/4 67:3/8"), repeated("74:1/8 79:1/4 78:1/4 79:3/8")]
  expect music(with_pickup(8, tune_of(parts, key: Key(:g))))
    == ["|: D | G2 B2 | G3 :|", "|: d | g2 f2 | g3 :|"]
}

test "a second ending starts on the line where the first one ends, and its last bar is filled" {
  part = with_endings("60:1/2 62:1/2 64:1/2 65:1/2 67:1/2 69:1/2 71:1/2", "74:1/2", "72:1/4")
  expect music(tune_of([part])) == ["|: C4 | D4 | E4 | F4 |", "G4 | A4 | B4 | [1 d4 :| [2 c2 z2 |]"]
}

test "a first ending's bars are counted with the part's, and a second's afresh" {
  expect music(tune_of([with_endings("60:2/1", "62:5/2", "64:5/2")])) == [
    "|: C4- | C4- | C4- | C4 |",
    "[1 D4- | D4- | D4- | D4- |",
    "D4 :| [2 E4- | E4- | E4- | E4- |",
    "E4 |]",
  ]

  expect music(with_pickup(4, tune_of([with_endings("60:1/4", "60:1/4", "60:1/4")])))
    == ["|: C2 | [1 C2 :| [2 C2 z2 |]"]
}

test "a repeated part can change the key and the meter, and the limit counts it once" {
  second = in_key(Key(:f), in_meter(Meter(6, 8), repeated("70:1/2 66:1/8 67:1/8")))
  parts = [plain("66:1/4 65:1/4 67:1/4"), second, in_key(Key(:f), plain("65:3/4"))]
  tune = tune_of(parts, Meter(3, 4), Key(:g))
  expect music(tune) == ["F2 =F2 G2 ||", "M:6/8", "K:F", "|: B3- B^FG :|", "F6 |]"]
  expect tune_to_abc(tune, max_beats: 15) == tune_to_abc(tune)
  expect tune_to_abc(tune, max_beats: 14) fails :too_many_beats(14)
}

test "the limit counts both endings" {
  tune = tune_of([with_endings("60:1/2", "62:1/1", "64:1/4")])
  expect tune_to_abc(tune, max_beats: 7) == tune_to_abc(tune)
  expect tune_to_abc(tune, max_beats: 6) fails :too_many_beats(6)
}

test "the next part starts where a second ending stops" {
  first = with_endings("69:1/4 74:1/1", "73:3/4", "74:1/2 r:1/4")
  second = in_key(Key(:a), plain("r:1/8 80:1/8 81:1/1"))
  expect music(with_pickup(4, tune_of([first, second], Meter(4, 4), Key(:d))))
    == ["|: A2 | d8 | [1 c6 :| [2 d4 z2 ||", "K:A", "z g | a8 |]"]
}

test "a repeat sign can fall inside a triplet" {
  expect music(with_pickup(12, tune_of([repeated("67:1/12 72:1/4 76:1/6")])))
    == ["|: (3:2:1G | c2 (3:2:1e2 :|"]
}

fn after_a_bar(take part: Part) -> Tune { tune_of([plain("60:1/1"), part], Meter(4, 4)) }

test "a repeat that isn't a whole number of bars is refused" {
  tune = after_a_bar(each(repeated("62:3/4"), with_endings("62:1/1", "64:3/4", "65:1/1")))
  expect tune_to_abc(tune) fails PartProblem { part: 1, ending: none, flaw: :not_whole_bars }
  expect refusal(tune)
    == "in parts[1], the repeat, with any first ending, isn't a whole number of bars long"

  // This one ends on a bar line, but didn't start on one.
  expect tune_to_abc(with_pickup(4, tune_of([repeated("60:3/4")]))) fails PartProblem {
    part: 0,
    flaw: :not_whole_bars,
    ..,
  }
}

test "endings that don't start on a bar line are refused" {
  tune = after_a_bar(with_endings("62:1/2", "64:1/2", "65:1/2"))
  expect tune_to_abc(tune) fails PartProblem { part: 1, ending: none, flaw: :endings_in_mid_bar }
  expect refusal(tune) == "in parts[1], the endings don't start on a bar line"
}

test "a flaw in an ending names it, and the index there" {
  tune = after_a_bar(with_endings("62:1/1", "64:1/1", "65:1/4 67:1/20"))
  expect tune_to_abc(tune) fails PartProblem {
    part: 1,
    ending: some(:second),
    flaw: :bad_duration(bad),
  } and bad.index == 1

  expect refusal(after_a_bar(with_endings("62:1/1", "-1:1/1", "65:1/1")))
    == "in the first ending of parts[1], the pitch -1 of notes[0] isn't from 0 to 127"
  expect refusal(after_a_bar(with_endings("62:1/1", "", "65:1/1")))
    == "in the first ending of parts[1], there are no notes or rests"
  expect refusal(after_a_bar(with_endings("62:1/1", "64:1/1", "")))
    == "in the second ending of parts[1], there are no notes or rests"
  expect refusal(after_a_bar(each(repeated(""), with_endings("", "64:1/1", "65:1/1"))))
    == "in parts[1], there are no notes or rests"
}

test "a name goes by the pitch that follows the first time that the note is played" {
  expect music(tune_of([repeated("64:1/4 63:1/4"), plain("62:1/2")])) == ["|: E2 ^D2 :|", "D4 |]"]
  expect music(tune_of([plain("64:1/4 63:1/4"), plain("62:1/2")])) == ["E2 _E2 ||", "D4 |]"]

  // The notes lead to the first ending, that leads back, and the second leads on.
  part = with_endings("62:1/4 61:1/4", "60:1/4 63:1/4", "62:1/4 63:1/4")
  expect music(tune_of([part, plain("64:1/2")]))
    == ["|: D2 _D2 | [1 C2 _E2 :| [2 D2 ^D2 ||", "E4 |]"]
}

test "a name looks past repeats, endings and parts that have no other pitch" {
  parts = [with_endings("63:1/2", "r:1/2", "63:1/2"), repeated("r:1/2"), plain("64:1/2")]
  expect music(tune_of(parts)) == ["|: ^D4 | [1 z4 :| [2 ^D4 ||", "|: z4 :|", "E4 |]"]
}

test "an accidental is written for a reader who carries one past a sign, and for one who doesn't" {
  first = repeated("65:1/4 67:1/2 66:1/4")
  expect music(with_pickup(4, tune_of([first, plain("66:1/4 67:1/2")])))
    == ["|: =F2 | G4 | ^F2 :|", "^F2 | G4 |]"]
  expect music(with_pickup(4, tune_of([first, plain("65:1/4 67:1/2")])))
    == ["|: =F2 | G4 | ^F2 :|", "=F2 | G4 |]"]
}

test "a first ending's accidentals are carried back to the repeat, and not into the second" {
  part = with_endings("65:1/4 67:1/2", "66:1/4", "65:1/4")
  expect music(with_pickup(4, tune_of([part, plain("65:1/4")])))
    == ["|: =F2 | G4 | [1 ^F2 :| [2 F2 ||", "F2 |]"]
}

test "an accidental is carried past several signs and into a new key, but not past a bar line" {
  parts = [plain("66:1/8"), plain("60:1/8"), in_key(Key(:f), plain("77:1/8 65:1/8 65:1/2"))]
  expect music(tune_of(parts)) == ["^F ||", "C ||", "K:F", "=f=F | F4 |]"]
  expect music(tune_of([plain("66:1/2"), plain("65:1/2")])) == ["^F4 ||", "F4 |]"]
}

test "an old key's signature isn't carried past a sign" {
  expect music(tune_of([plain("66:1/4"), in_key(Key(:c), plain("65:1/4"))], key: Key(:g)))
    == ["F2 ||", "K:C", "F2 |]"]
}

test "a marked note's accidental is carried back to the repeat, and a mark goes by its part's key" {
  first = repeated("69:1/4 67:1/2 68:1/4:lowered")
  second = in_key(Key(:g), plain("65:1/4:raised 66:1/2"))
  expect music(with_pickup(4, tune_of([first, second])))
    == ["|: =A2 | G4 | _A2 :|", "K:G", "^E2 | F4 |]"]
}

test "each ending has its own marks" {
  part = with_endings("68:1/2", "68:1/2:lowered", "70:1/2:raised")
  expect music(tune_of([part, in_key(Key(:f), plain("70:1/2:raised"))]))
    == ["|: ^G4 | [1 _A4 :| [2 ^A4 ||", "K:F", "B4 |]"]
}

test "the README's tune" {
  first = with_endings("62:1/4 67:1/4 71:1/4", "69:1/4", "67:1/4 67:1/4")
  second = in_key(Key(:d), in_meter(Meter(3, 4), repeated("74:1/4 73:1/4 74:1/4")))
  expect music(with_pickup(4, tune_of([first, second], key: Key(:g))))
    == ["|: D2 | G2 B2 | [1 A2 :| [2 G2 G2 ||", "M:3/4", "K:D", "|: d2 c2 d2 :|"]
}
