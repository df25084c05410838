fn name(pitch: Pitch, key: Key, next: Pitch? = none, mark: Mark? = none) -> Text {
  spelling = spell(pitch, mark, next, key.signature() else panic("no signature"), key.mode)
  sign = ["bb", "b", "", "#", "##"][spelling.alteration + 2]
  "{spelling.letter.name.upper_ascii()}{sign}{spelling.octave}"
}

fn names(pitches: [Pitch], key: Key) -> Text {
  List.filled_by(pitches.size, at => name(pitches[at], key, pitches.get(at + 1))).join(" ")
}

test "keys have their usual signatures" {
  expect Key(:c).signature() == 0
  expect Key(:e_flat).signature() == -3
  expect Key(:f_sharp, :minor).signature() == 3
  expect Key(:e, :dorian).signature() == 2
  expect Key(:a, :mixolydian).signature() == 2
  expect Key(:e, :phrygian).signature() == 0
  expect Key(:f_flat, :lydian).signature() == -7
  expect Key(:b_sharp, :locrian).signature() == 7
  expect Key(:g_sharp).signature() is none
  expect Key(:d_flat, :minor).signature() is none
}

test "each tonic is spelled as its name says" {
  for tonic in Tonic.all {
    (letter, alteration) = name_at(tonic.fifths)
    expect tonic.name == letter.name + ["_flat", "", "_sharp"][alteration + 1]
  }
}

test "a scale is spelled with each letter once" {
  expect names([66, 68, 70, 71, 73, 75, 77], Key(:f_sharp)) == "F#4 G#4 A#4 B4 C#5 D#5 E#5"
  expect names([66, 68, 70, 71, 73, 75, 77], Key(:g_flat)) == "Gb4 Ab4 Bb4 Cb5 Db5 Eb5 F5"
}

test "a chromatic scale rises in sharps and falls in flats, apart from F sharp and B flat" {
  expect names([60, 61, 62, 63, 64, 65, 66, 67, 68, 69, 70, 71], Key(:c))
    == "C4 C#4 D4 D#4 E4 F4 F#4 G4 G#4 A4 Bb4 B4"
  expect names([71, 70, 69, 68, 67, 66, 65, 64, 63, 62, 61, 60], Key(:c))
    == "B4 Bb4 A4 Ab4 G4 F#4 F4 E4 Eb4 D4 Db4 C4"
}

test "a note that doesn't move by a semitone takes the name nearer to the key" {
  expect names([61, 63, 66, 68, 70], Key(:c)) == "C#4 Eb4 F#4 G#4 Bb4"
}

test "a minor key's leading note is always the raised seventh" {
  expect names([69, 68, 67], Key(:a, :minor)) == "A4 G#4 G4"
  expect name(61, Key(:d, :minor)) == "C#4"
  expect name(60, Key(:c_sharp, :minor)) == "B#3"
  expect name(67, Key(:g_sharp, :minor)) == "F##4"
}

test "the lowest and highest pitches are spelled" {
  expect name(0, Key(:c_sharp)) == "B#-2"
  expect name(127, Key(:c)) == "G9"
}

test "a mark can take the lowest and highest pitches to another letter" {
  expect name(0, Key(:d), mark: :raised) == "B#-2"
  expect name(0, Key(:g_flat), mark: :lowered) == "Dbb-1"
  expect name(127, Key(:a), mark: :raised) == "F##9"
  expect name(127, Key(:g_flat), mark: :lowered) == "Abb9"
}
