// Writes many melodies, reads the text back, and compares it with what went in.

import music_text { Fraction, Key, Mark, Melody, Meter, Mode, Note, Tonic, to_abc }
import random
import ./helpers/generators { random_melody, random_melody_in_pairs, with_marks }
import ./helpers/lengths { bar_of, is_on_grid }
import ./helpers/melody_check { check }
import ./helpers/reader { read_staff, whole }
import ./helpers/spelling

test "any melody reads back with its bars, durations and pitches" (seed: u64) {
  var rng = random.new(seed)
  for _ in 0..10 { check(random_melody(edit rng)) }
}

test "any melody with marks reads back too, with the names that they ask for" (seed: u64) {
  var rng = random.new(seed)
  for _ in 0..10 {
    melody = random_melody(edit rng)
    check(Melody { ..melody, notes: with_marks(melody.notes, edit rng) })
  }
}

test "every rhythm of three notes in a short bar is written exactly, or reported" {
  meter = each(Meter(1, 8), Meter(3, 32), Meter(6, 64), Meter(5, 64))
  size = bar_of(meter, 384)
  for first in 1..size {
    for second in first + 1..size {
      lengths = [first, second - first, size - second]
      notes = lengths.map(length => Note(60, Fraction(length, 384)))
      melody = Melody { notes, key: Key(:c), meter }
      if [first, second].all(cut => is_on_grid(cut * whole / 384)) and not lengths.has(1) {
        check(melody)
      } else {
        expect to_abc(melody) fails :bad_duration(_)
      }
    }
  }
}

test "every rhythm of sixteenths and triplets in a beat is written exactly" {
  points = [4, 6, 8, 12, 16, 18, 20, 24]
  for chosen in 0..128 {
    var notes = List<Note>(), position = 0
    for at, point in points {
      if point == 24 or (chosen >> at) % 2 == 1 {
        notes.push(Note(60, Fraction(point - position, 96)))
        position = point
      }
    }

    check(Melody { notes, key: Key(:c), meter: Meter(1, 4) })
  }
}

test "every rhythm in twelfths of a beat is written exactly, and shows its triplets" {
  meter = each(Meter(1, 2), Meter(1, 4), Meter(1, 16), Meter(2, 8), Meter(2, 32))
  for chosen in 0..2048 {
    var notes = List<Note>(), position = 0
    for point in 1..=12 {
      if point == 12 or (chosen >> (point - 1)) % 2 == 1 {
        notes.push(Note(60, Fraction((point - position) * meter.beats, 12 * meter.unit)))
        position = point
      }
    }

    check(Melody { notes, key: Key(:c), meter })
  }
}

// The same melody with one quarter for each of its beats.
fn in_quarters(melody: Melody) -> Melody {
  Meter { beats, unit, groups } = melody.meter
  Melody {
    ..melody,
    notes: melody.notes.map(note => Note { ..note, duration: times(note.duration, unit / 8) }),
    meter: Meter(beats / 2, 4, groups.map(group => group / 2)),
    pickup: times(melody.pickup, unit / 8),
  }
}

fn times(fraction: Fraction, scale: Int) -> Fraction {
  Fraction(fraction.numerator * scale, fraction.denominator)
}

// Each bar's rests, ties, triplets and values, with the values multiplied by `scale`.
fn figures_of(melody: Melody, scale: Int) -> List<List<(Int?, Bool, Bool, Bool, Int)>> {
  read_staff(to_abc(melody), false).bars.map(bar => bar.map(symbol => {
    (symbol.pitch, symbol.is_tied, symbol.opens_triplet, symbol.in_triplet, symbol.written * scale)
  }))
}

test "a beat is written the same way whether it's counted as one note or as two" (seed: u64) {
  var rng = random.new(seed)
  for _ in 0..5 {
    melody = random_melody_in_pairs(edit rng)
    expect figures_of(melody, melody.meter.unit / 8) == figures_of(in_quarters(melody), 1)
    check(melody)

    // A shorter unit has more flags, so it's only with eighths that the beams are the same too.
    if melody.meter.unit == 8 {
      expect to_abc(melody).lines()[5..] == to_abc(in_quarters(melody)).lines()[5..]
    }
  }
}

test "a note or a rest shows the beat wherever it starts and ends in a bar" {
  meter = each(
    Meter(4, 4),
    Meter(3, 4),
    Meter(6, 4),
    Meter(6, 8),
    Meter(9, 8),
    Meter(12, 8),
    Meter(7, 8),
    Meter(8, 8, [3, 1, 4]),
  )

  // The steps are sixteenths, or triplet eighths.
  steps = each(16, 12)
  size = bar_of(meter, steps)
  for from in 0..size {
    for to in from + 1..=size {
      for (outer, inner) in [(some(60), none), (none, some(60))] {
        notes = [(outer, from), (inner, to - from), (outer, size - to)]
          .filter(((_, count)) => count > 0)
          .map(((pitch, count)) => Note { pitch, duration: Fraction(count, steps) })
        check(Melody { notes, key: Key(:c), meter })
      }
    }
  }
}

test "every meter has its header, and shows its beats in short notes, a long note and a rest" {
  unit = each(1, 2, 4, 8, 16, 32, 64)
  for beats in List.filled_by(33, at => at + 1) + [253, 254, 255] {
    bar = Fraction(beats, unit)
    notes =
      List.filled(2 * beats, Note(60, Fraction(1, 2 * unit))) + [Note(62, bar), Note.rest(bar)]
    melody = Melody { notes, key: Key(:c), meter: Meter(beats, unit) }
    check(melody)

    // 6/8 is as long as 3/4, so the bar's length doesn't settle this.
    expect to_abc(melody).lines()[2] == "M:{beats}/{unit}"
  }
}

test "every key's own notes are written without accidentals, and every pitch reads back" {
  var key_count = 0
  for tonic in Tonic.all {
    for mode in Mode.all {
      chromatic = List.filled_by(128, pitch => Note(pitch, Fraction(1, 16)))
      melody = Melody { notes: chromatic, key: Key(tonic, mode), meter: Meter(4, 4) }
      header = to_abc(Melody { ..melody, notes: [] }) catch :no_key_signature { continue }
      key_count += 1
      check(melody)

      scale = read_staff(header + "CDEFGAB |]\n", false).bars[0]
      notes = scale.map(symbol => Note { pitch: symbol.pitch, duration: Fraction(1, 4) })
      expect to_abc(Melody { ..melody, notes }) == header + "C2 D2 E2 F2 | G2 A2 B2 z2 |]\n"
    }
  }

  expect key_count == 15 * 7
}

test "every pitch has its name in every key, wherever the melody goes next" {
  for tonic in Tonic.all {
    for mode in Mode.all {
      var notes = List<Note>()
      for pitch in 60..72 {
        for step in [1, -1, 2, -2, 13, -13] {
          notes.extend([Note(pitch, Fraction(1, 8)), Note(pitch + step, Fraction(1, 8))])
        }
      }

      melody = Melody { notes, key: Key(tonic, mode), meter: Meter(2, 4) }
      text = to_abc(melody) catch :no_key_signature { continue }
      spelling.check_names(read_staff(text, false), notes)

      // The field is the key's own name, and not that of another with the same signature.
      letter = tonic.name[..1].upper_ascii()
      sign = tonic.name[1..].replace("_flat", "b").replace("_sharp", "#")
      suffix = match mode {
        :major => ""
        :minor => "m"
        else => mode.name[..1].upper_ascii() + mode.name[1..3]
      }

      expect text.lines()[4] == "K:{letter}{sign}{suffix}"
    }
  }
}

test "every pitch can have either mark in every key, wherever the melody goes next" {
  mark = each(Mark.all)
  rising = List.filled_by(128, pitch => Note(pitch, Fraction(1, 16), mark))
  for tonic in Tonic.all {
    for mode in Mode.all {
      melody = Melody { notes: [], key: Key(tonic, mode), meter: Meter(4, 4) }
      _ = to_abc(melody) catch :no_key_signature { continue }
      check(Melody { ..melody, notes: rising + rising.reversed() })
    }
  }
}
