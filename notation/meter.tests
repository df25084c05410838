fn groups_of(meter: Meter) -> List<Int> {
  meter.grid().sections.map(section => section.length / section.unit)
}

// The lengths of the bar's first span at each level, down to an eighth.
fn levels(meter: Meter) -> List<Int> {
  var span = meter.grid().section_at(0), eighths = List<Int>()
  while span.length >= ticks.eighth {
    eighths.push(span.length / ticks.eighth)
    span = span.part_at(0)
  }

  eighths
}

test levels {
  Meter(4, 4)  => [8, 4, 2, 1]
  Meter(3, 4)  => [6, 2, 1]
  Meter(6, 8)  => [6, 3, 1]
  Meter(9, 8)  => [9, 3, 1]
  Meter(12, 8) => [12, 6, 3, 1]
  Meter(3, 2)  => [12, 4, 2, 1]
}

test groups_of {
  Meter(4, 4)               => [4]
  Meter(5, 4)               => [3, 2]
  Meter(7, 8)               => [3, 2, 2]
  Meter(10, 8)              => [2, 2, 2, 2, 2]
  Meter(15, 8)              => [3, 3, 3, 3, 3]
  Meter(9, 8, [2, 2, 2, 3]) => [2, 2, 2, 3]
}

test "a position on a boundary belongs to the section that starts there" {
  grid = Meter(7, 8, [2, 2, 3]).grid()
  expect grid.section_at(4 * ticks.eighth - 1).start == 2 * ticks.eighth
  expect grid.section_at(4 * ticks.eighth).start == 4 * ticks.eighth
}

test "every meter's usual groups make a bar" {
  for beats in 1..=255 { expect groups_of(Meter(beats, 8)).sum() == beats }
}

test "a meter that makes no sense is reported" {
  expect Meter(each(0, -3, 256, Int.max_value()), 4).grid() fails :beats
  expect Meter(4, each(0, -4, 3, 12, 128)).grid() fails :unit
  expect Meter(7, 8, [2, 2, 2]).grid() fails :groups
  expect Meter(7, 8, [5, 2]).grid() fails :groups
  expect Meter(7, 8, [4, 4, -1]).grid() fails :groups
}
