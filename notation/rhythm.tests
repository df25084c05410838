import ./bars { Sound }
import ./meter { Meter }

// Writes a bar of notes, and shows each piece as its note, its value and a t if it's in a triplet.
fn shown(meter: Meter, lengths: [Size], start: Int = 0) -> Text {
  sounds = List.filled_by(lengths.size, at => Sound { note: at, length: lengths[at] })
  write(Bar { start, sounds }, meter.grid())
    .map(piece => {
      "{piece.note else panic("no rest was given")}:{piece.value}{if piece.triplet is none { "" } else { "t" }}"
    })
    .join(" ")
}

test "a note is split at the middle of the bar" {
  expect shown(Meter(4, 4), [144, 96, 144]) == "0:144 1:48 1:48 2:144"
}

test "a note is split between the groups of an uneven meter" {
  expect shown(Meter(5, 8), [240]) == "0:144 0:96"
  expect shown(Meter(5, 8, [2, 3]), [240]) == "0:96 0:144"
}

test "a triplet is written half as long again as it sounds" {
  expect shown(Meter(1, 4), [32, 32, 32]) == "0:48t 1:48t 2:48t"
  expect shown(Meter(1, 4), [64, 32]) == "0:96t 1:48t"
}

test "a note is tied into a triplet and out of one" {
  expect shown(Meter(3, 4), [128, 32, 128]) == "0:96 0:48t 1:48t 2:48t 2:96"
}

test "a partial bar can start or end inside a triplet" {
  expect shown(Meter(4, 4), [32], 352) == "0:48t"
  expect shown(Meter(4, 4), [160]) == "0:96 0:96t"
}
