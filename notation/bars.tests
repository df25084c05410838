fn note(index: Size, length: Int) -> Sound { Sound { note: index, length } }
fn rest(length: Int) -> Sound { Sound { note: none, length } }

test "a long note is cut at each bar line" {
  expect cut([note(0, 1), note(1, 8), note(2, 3)], 4, 0, :fill_with_rests) == [
    Bar { start: 0, sounds: [note(0, 1), note(1, 3)] },
    Bar { start: 0, sounds: [note(1, 4)] },
    Bar { start: 0, sounds: [note(1, 1), note(2, 3)] },
  ]
}

test "the last bar is filled with silence, unless it's declared partial" {
  expect cut([note(0, 1)], 4, 0, :fill_with_rests)[0].sounds == [note(0, 1), rest(3)]
  expect cut([note(0, 1)], 4, 0, :partial_bar)[0].sounds == [note(0, 1)]
}

test "an opening partial bar is the end of a full one" {
  expect cut([note(0, 2)], 4, 3, :partial_bar)
    == [Bar { start: 3, sounds: [note(0, 1)] }, Bar { start: 0, sounds: [note(0, 1)] }]
}

test "neighboring rests are joined, and so is the filling" {
  bars = cut([rest(1), rest(2), note(2, 2), rest(1)], 8, 0, :fill_with_rests)
  expect bars == [Bar { start: 0, sounds: [rest(3), note(2, 2), rest(3)] }]
}

test "no sounds make no bars" { expect cut([], 4, each(0, 3), each(Ending.all)).is_empty() }
