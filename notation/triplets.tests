import ./meter { Meter }

// Each triplet's start and end. A quarter note is 96 ticks.
fn found(meter: Meter, cuts: [Int]) -> List<(Int, Int)> {
  find(meter.grid(), cuts).map(span => (span.start, span.end()))
}

test "plain notes need no triplet" { expect found(Meter(4, 4), [0, 3, 72, 96, 384]).is_empty() }

test "three even notes are one triplet, whatever their size" {
  expect found(Meter(4, 4), [0, 128, 256, 384]) == [(0, 384)]
  expect found(Meter(4, 4), [192, 256, 320]) == [(192, 384)]
  expect found(Meter(4, 4), [96, 128, 160, 192]) == [(96, 192)]
  expect found(Meter(4, 4), [0, 2, 4, 6]) == [(0, 6)]
}

test "swung eighths have a triplet on each beat" {
  expect found(Meter(2, 4), [0, 64, 96, 160, 192]) == [(0, 96), (96, 192)]
}

test "uneven notes aren't grouped across a beat" {
  expect found(Meter(2, 4), [0, 64, 192]) == [(0, 96)]
  expect found(Meter(2, 4), [0, 64, 128, 160, 192]) == [(0, 96), (96, 192)]
}

test "a triplet doesn't hide the middle of 4/4, but may take either pair of beats in 3/4" {
  expect found(Meter(4, 4), [96, 160, 224, 288]) == [(96, 192), (192, 288)]
  expect found(Meter(3, 4), [96, 160, 224, 288]) == [(96, 288)]
  expect found(Meter(3, 4), [0, 64, 128, 192]) == [(0, 192)]
}

test "six notes in a beat are two triplets, and a halved middle note leaves one" {
  expect found(Meter(1, 4), [16, 32, 48, 64, 80]) == [(0, 48), (48, 96)]
  expect found(Meter(1, 4), [32, 48, 64]) == [(0, 96)]
}

test "a plain sixteenth stays outside a triplet in the same beat" {
  expect found(Meter(1, 4), [32, 72]) == [(0, 48)]
}

test "compound and uneven meters have triplets inside their groups" {
  expect found(Meter(6, 8), [48, 64, 80, 96]) == [(48, 96)]
  expect found(Meter(7, 8), [144, 176, 208, 240]) == [(144, 240)]
}
