import ./meter { Meter }

const sixteenth = ticks.whole / 16

// Splits a sound completely. Its ends and its pieces are counted in sixteenths.
fn split(meter: Meter, from: Int, to: Int, first_role: Role = :note) -> List<Int> {
  bar = meter.grid().section_at(0)
  var pieces = List<Int>(), position = from, role = first_role
  while position < to {
    piece = first_value(bar, position * sixteenth, to * sixteenth, role) / sixteenth
    pieces.push(piece)
    position += piece
    if role == :note { role = :tied_note }
  }

  pieces
}

test "4/4 shows its middle, apart from the familiar exceptions" {
  common = Meter(4, 4)
  expect split(common, 0, 16) == [16]
  expect split(common, 0, 12) == [12]
  expect split(common, 4, 16) == [12]
  expect split(common, 4, 12) == [8]
  expect split(common, 6, 10) == [2, 2]
  expect split(common, 4, 10) == [4, 2]
  expect split(common, 6, 12) == [2, 4]
  expect split(common, 0, 14) == [8, 6]
  expect split(common, 2, 16) == [6, 8]
}

test "a note that starts or ends on a sixteenth shows each beat" {
  common = Meter(4, 4)
  expect split(common, 2, 6) == [4]
  expect split(common, 1, 3) == [2]
  expect split(common, 3, 6) == [1, 2]
  expect split(common, 0, 7) == [4, 3]
  expect split(common, 1, 7) == [3, 3]
}

test "the tied part of a note is never syncopated" { expect split(Meter(4, 4), 3, 12) == [1, 4, 4] }

test "3/4 and 6/8 split the same notes differently" {
  expect split(Meter(3, 4), 0, 8) == [8]
  expect split(Meter(6, 8), 0, 8) == [6, 2]
  expect split(Meter(3, 4), 4, 8) == [4]
  expect split(Meter(6, 8), 4, 8) == [2, 2]
  expect split(Meter(3, 4), 6, 12) == [2, 4]
  expect split(Meter(6, 8), 6, 12) == [6]
  expect split(Meter(3, 4), 4, 10) == [6]
  expect split(Meter(6, 8), 4, 10) == [2, 4]
}

test "long notes in compound meters are made of whole beats" {
  expect split(Meter(9, 8), 0, 18) == [12, 6]
  expect split(Meter(12, 8), 0, 24) == [24]
  expect split(Meter(12, 8), 0, 18) == [12, 6]
  expect split(Meter(12, 8), 6, 18) == [12]
}

test "a rest hides no beat" {
  expect split(Meter(4, 4), 0, 16, :rest) == [16]
  expect split(Meter(4, 4), 4, 12, :rest) == [4, 4]
  expect split(Meter(4, 4), 0, 12, :rest) == [8, 4]
  expect split(Meter(4, 4), 1, 16, :rest) == [1, 2, 4, 8]
  expect split(Meter(3, 4), 4, 12, :rest) == [4, 4]
  expect split(Meter(6, 8), 2, 12, :rest) == [2, 2, 6]
}

test "the shortest and longest values are used" {
  bar = Meter(4, 1).grid().section_at(0)
  expect first_value(bar, 3, 6, :note) == ticks.shortest_plain
  expect first_value(bar, 0, bar.length, :note) == 2 * ticks.whole
}
