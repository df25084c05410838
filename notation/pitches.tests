import ./ticks { Fraction }

const crotchet = Fraction(1, 4)

test "a spelling looks past repeats and rests to the next pitch" {
  notes = [Note(61, crotchet), Note(61, crotchet), Note.rest(crotchet), Note(60, crotchet)]
  letters = spell_all(notes, 0, :major).map(spelling => spelling?.letter)
  expect letters == [:d, :d, none, :c]
}
