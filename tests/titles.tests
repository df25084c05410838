// Writes many titles, and reads them back as a typesetter would.

import music_text { Fraction, Key, Melody, Meter, Note, Part, Tune, to_abc, tune_to_abc }
import ./helpers/reader { title_of }

fn check(title: Str) {
  melody = Melody { notes: [Note(60, Fraction(1, 1))], key: Key(:c), meter: Meter(4, 4), title }
  tune = Tune { parts: [Part { notes: melody.notes }], key: melody.key, meter: melody.meter, title }
  for text in [to_abc(melody), tune_to_abc(tune)] {
    expect title_of(text.lines()[1][2..]) is some(read) and read == title
  }
}

test "each printable ASCII character reads back from a title, before a digit and at the end" {
  for byte in u8(' ')..=u8('~') { check("A{Char(byte)}1{Char(byte)}") }
}

const characters: List<Text> = ["$", "%", "&", `\`, "0", "2", ";", "'", "e", "é", "♩"]

test "any mix of ABC's special characters reads back from a title" (choices: List<u8>) {
  check(choices.map(choice => characters[Int(choice) % characters.size]).join(""))
}
