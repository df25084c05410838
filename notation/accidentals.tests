const natural = 0
const sharp = 1

// The accidentals that are written for a bar of Fs, each given as its alteration and its octave.
fn written(notes: [(Alteration, Octave)], signature: Signature) -> List<Alteration?> {
  spellings = notes.map(((alteration, octave)) => some(Spelling { letter: :f, alteration, octave }))
  heads_for(spellings, signature).map(head => (head else panic("no rest was given")).accidental)
}

test "a note that's in the signature needs no accidental" {
  expect written([(sharp, 4), (sharp, 5)], 1) == [none, none]
}

test "an accidental lasts until it's canceled" {
  expect written([(sharp, 4), (sharp, 4), (natural, 4), (natural, 4)], 0)
    == [sharp, none, natural, none]
  expect written([(natural, 4), (sharp, 4)], 1) == [natural, sharp]
}

test "a note in another octave has an accidental if either kind of reader would need it" {
  expect written([(sharp, 4), (sharp, 5)], 0) == [sharp, sharp]
  expect written([(sharp, 4), (natural, 5), (sharp, 4)], 0) == [sharp, natural, sharp]
}

test "a rest or another letter leaves an accidental in force" {
  f_sharp = Spelling { letter: :f, alteration: sharp, octave: 4 }
  g = Spelling { letter: :g, alteration: natural, octave: 4 }
  expect heads_for([f_sharp, none, g, f_sharp], 0) == [
    Head { letter: :f, octave: 4, accidental: sharp },
    none,
    Head { letter: :g, octave: 4, accidental: none },
    Head { letter: :f, octave: 4, accidental: none },
  ]
}
