// Writes many melodies, reads the text back, and compares it with what went in.

import music_text { Ending, Fraction, Key, Mark, Melody, Meter, Mode, Note, Tonic, to_abc }
import random
import ./beat
import ./reader { Staff, is_one_symbol, read_staff, whole }
import ./spelling

pub data Heard { pitch: Int, start: Int, length: Int }

pub fn length_of(fraction: Fraction) -> Int { whole * fraction.numerator / fraction.denominator }

pub fn notes_given(notes: [Note]) -> List<Heard> {
  var heard = List<Heard>(), start = 0
  for note in notes {
    length = length_of(note.duration)
    if note.pitch is some(pitch) { heard.push(Heard { pitch, start, length }) }
    start += length
  }

  heard
}

pub fn notes_read(staff: Staff) -> List<Heard> {
  var heard = List<Heard>(), is_tied = false
  for symbol in staff.bars.flat_map(bar => bar) {
    if is_tied {
      edit last = heard[heard.size - 1]
      expect symbol.pitch == last.pitch
      last.length += symbol.length
    } else if symbol.pitch is some(pitch) {
      heard.push(Heard { pitch, start: symbol.start, length: symbol.length })
    }

    is_tied = symbol.is_tied
    expect not (is_tied and symbol.pitch is none)
  }

  expect not is_tied
  heard
}

// The lengths that the bars should have.
fn bar_lengths(melody: Melody) -> List<Int> {
  full = whole * melody.meter.beats / melody.meter.unit
  var lengths = List<Int>(), left = melody.notes.sum(note => length_of(note.duration))
  var room = if melody.pickup.numerator == 0 { full } else { length_of(melody.pickup) }
  while left > 0 {
    lengths.push(if melody.ending == :partial_bar { min(room, left) } else { room })
    left -= room
    room = full
  }

  lengths
}

// The readers pass over line breaks, but in ABC a blank line would end the tune.
fn check_lines(text: Str, has_pickup: Bool) {
  lines = text.lines()[5..]
  for at, line in lines {
    room = if at == 0 and has_pickup { 5 } else { 4 }
    if at < lines.size - 1 {
      expect line.count("|") == room and line.ends_with(" |")
    } else {
      expect line.count("|") <= room and line.ends_with(" |]")
    }
  }

  expect text.ends_with("\n")
}

fn check(melody: Melody) {
  text = to_abc(melody)
  (staff, spread) = (read_staff(text, false), read_staff(text, true))
  given = notes_given(melody.notes)
  expect notes_read(staff) == given
  expect notes_read(spread) == given
  expect staff.bar_length * melody.meter.unit == whole * melody.meter.beats
  expect staff.bars.map(bar => bar.sum(symbol => symbol.length)) == bar_lengths(melody)

  check_lines(text, 0 < length_of(melody.pickup) < staff.bar_length)
  check_beats(staff, length_of(melody.pickup), melody.meter)
  spelling.check_names(staff, melody.notes)
  spelling.check_accidentals(staff, spread)
}

pub fn check_beats(staff: Staff, pickup: Int, meter: Meter) {
  for symbol in staff.bars.flat_map(bar => bar) { expect is_one_symbol(symbol.written) }
  for bar in beat.place(staff, pickup) {
    beat.check_splits(bar, meter)
    beat.check_triplet_ties(bar, meter)
    beat.check_beams(bar, meter)
  }
}

// Whether a point can be reached by 128ths, or by triplet 128ths.
pub fn is_on_grid(position: Int) -> Bool {
  position * 128 % whole == 0 or position * 192 % whole == 0
}

// Each melody draws its durations from one of these.
pub const denominators: List<List<Int>> = [
  [1, 2, 4, 8, 16],
  [4, 8, 12],
  [3, 6, 12, 24],
  [8, 16, 24, 32, 48],
  [2, 16, 64, 96, 128, 192],
]

pub fn random_key(edit rng: random.Rng) -> Key {
  // A mode's fifteen signatures have neighboring tonics.
  (mode, first) = [
    (Mode.lydian, 0),
    (Mode.major, 1),
    (Mode.mixolydian, 2),
    (Mode.dorian, 3),
    (Mode.minor, 4),
    (Mode.phrygian, 5),
    (Mode.locrian, 6),
  ][rng.below(7)]

  Key(Tonic.all[first + rng.below(15)], mode)
}

pub fn random_meter(edit rng: random.Rng) -> Meter {
  unit = [1, 2, 4, 4, 4, 8, 8, 8, 16, 32, 64][rng.below(11)]
  if rng.below(4) > 0 {
    return Meter(1 + rng.below(if rng.below(2) == 0 { 6 } else { 25 }), unit)
  }

  groups = List.filled_by(1 + rng.below(4), _ => 1 + rng.below(4))
  Meter(groups.sum(), unit, groups)
}

fn random_melody(edit rng: random.Rng) -> Melody {
  meter = random_meter(edit rng)
  choices = denominators[rng.below(denominators.size)]
  var pickup = Fraction(rng.below(4), choices[rng.below(choices.size)])
  if length_of(pickup) * meter.unit > whole * meter.beats { pickup = Fraction(0, 1) }

  // Pitches stay within two octaves, so that accidentals meet.
  lowest = rng.below(104)
  var notes = List<Note>(), position = -length_of(pickup)
  for _ in 0..rng.below(30) {
    duration = Fraction([1, 1, 1, 1, 2, 3, 5, 7][rng.below(8)], choices[rng.below(choices.size)])
    if not is_on_grid(position + length_of(duration)) { continue }
    position += length_of(duration)
    notes.push(
      if rng.below(5) == 0 { Note.rest(duration) } else { Note(lowest + rng.below(25), duration) }
    )
  }

  Melody { notes, key: random_key(edit rng), meter, pickup, ending: Ending.all[rng.below(2)] }
}

test "any melody reads back with its bars, durations and pitches" (seed: u64) {
  var rng = random.new(seed)
  for _ in 0..10 { check(random_melody(edit rng)) }
}

// Marks about half of the notes, and of the rests too.
pub fn with_marks(notes: [Note], edit rng: random.Rng) -> List<Note> {
  notes.map(note => Note { ..note, mark: Mark.all.get(rng.below(4)) })
}

test "any melody with marks reads back too, with the names that they ask for" (seed: u64) {
  var rng = random.new(seed)
  for _ in 0..10 {
    melody = random_melody(edit rng)
    check(Melody { ..melody, notes: with_marks(melody.notes, edit rng) })
  }
}

test "every rhythm of three notes in a short bar is written exactly, or reported" {
  meter = each(Meter(1, 8), Meter(3, 32), Meter(6, 64), Meter(5, 64))
  size = 384 * meter.beats / meter.unit
  for first in 1..size {
    for second in first + 1..size {
      lengths = [first, second - first, size - second]
      notes = lengths.map(length => Note(60, Fraction(length, 384)))
      melody = Melody { notes, key: Key(:c), meter }
      if [first, second].all(cut => is_on_grid(cut * whole / 384)) and not lengths.has(1) {
        check(melody)
      } else {
        expect to_abc(melody) fails :bad_duration(_)
      }
    }
  }
}

test "every rhythm of sixteenths and triplets in a beat is written exactly" {
  points = [4, 6, 8, 12, 16, 18, 20, 24]
  for chosen in 0..128 {
    var notes = List<Note>(), position = 0
    for at, point in points {
      if point == 24 or (chosen >> at) % 2 == 1 {
        notes.push(Note(60, Fraction(point - position, 96)))
        position = point
      }
    }

    check(Melody { notes, key: Key(:c), meter: Meter(1, 4) })
  }
}

test "every rhythm in twelfths of a beat is written exactly, and shows its triplets" {
  meter = each(Meter(1, 2), Meter(1, 4), Meter(1, 16), Meter(2, 8), Meter(2, 32))
  for chosen in 0..2048 {
    var notes = List<Note>(), position = 0
    for point in 1..=12 {
      if point == 12 or (chosen >> (point - 1)) % 2 == 1 {
        notes.push(Note(60, Fraction((point - position) * meter.beats, 12 * meter.unit)))
        position = point
      }
    }

    check(Melody { notes, key: Key(:c), meter })
  }
}

// A melody whose beats are all two counted notes. Its notes mostly stay on thirds, sixths or other
// steps of a beat, so that many beats hold a triplet.
fn random_melody_in_pairs(edit rng: random.Rng) -> Melody {
  unit = [8, 8, 16, 32, 64][rng.below(5)]
  groups = List.filled_by(rng.below(4), _ => [2, 4][rng.below(2)])
  beats = if groups.is_empty() { [2, 4, 8, 16][rng.below(4)] } else { groups.sum() }
  steps = [3, 6, 12, 24, 48][rng.below(5)]
  var pickup = Fraction(2 * rng.below(steps * beats / 2), steps * unit)
  if not is_on_grid(length_of(pickup)) { pickup = Fraction(0, 1) }

  var notes = List<Note>(), position = -length_of(pickup)
  for _ in 0..rng.below(40) {
    duration = Fraction(2 * (1 + rng.below([2, 4, steps][rng.below(3)])), steps * unit)
    length = length_of(duration)
    if length * 192 < whole or not is_on_grid(position + length) { continue }
    position += length
    notes.push(if rng.below(4) == 0 { Note.rest(duration) } else { Note(60, duration) })
  }

  meter = Meter(beats, unit, groups)
  Melody { notes, key: Key(:c), meter, pickup, ending: Ending.all[rng.below(2)] }
}

// The same melody with one quarter for each of its beats.
fn in_quarters(melody: Melody) -> Melody {
  Meter { beats, unit, groups } = melody.meter
  Melody {
    ..melody,
    notes: melody.notes.map(note => Note { ..note, duration: times(note.duration, unit / 8) }),
    meter: Meter(beats / 2, 4, groups.map(group => group / 2)),
    pickup: times(melody.pickup, unit / 8),
  }
}

fn times(fraction: Fraction, scale: Int) -> Fraction {
  Fraction(fraction.numerator * scale, fraction.denominator)
}

// Each bar's rests, ties, triplets and values, with the values multiplied by `scale`.
fn figures_of(melody: Melody, scale: Int) -> List<List<(Int?, Bool, Bool, Bool, Int)>> {
  read_staff(to_abc(melody), false).bars.map(bar => bar.map(symbol => {
    (symbol.pitch, symbol.is_tied, symbol.opens_triplet, symbol.in_triplet, symbol.written * scale)
  }))
}

test "a beat is written the same way whether it's counted as one note or as two" (seed: u64) {
  var rng = random.new(seed)
  for _ in 0..5 {
    melody = random_melody_in_pairs(edit rng)
    expect figures_of(melody, melody.meter.unit / 8) == figures_of(in_quarters(melody), 1)
    check(melody)

    // A shorter unit has more flags, so it's only with eighths that the beams are the same too.
    if melody.meter.unit == 8 {
      expect to_abc(melody).lines()[5..] == to_abc(in_quarters(melody)).lines()[5..]
    }
  }
}

test "a note or a rest shows the beat wherever it starts and ends in a bar" {
  meter = each(
    Meter(4, 4),
    Meter(3, 4),
    Meter(6, 4),
    Meter(6, 8),
    Meter(9, 8),
    Meter(12, 8),
    Meter(7, 8),
    Meter(8, 8, [3, 1, 4]),
  )

  // The steps are sixteenths, or triplet eighths.
  steps = each(16, 12)
  size = steps * meter.beats / meter.unit
  for from in 0..size {
    for to in from + 1..=size {
      for (outer, inner) in [(some(60), none), (none, some(60))] {
        notes = [(outer, from), (inner, to - from), (outer, size - to)]
          .filter(((_, count)) => count > 0)
          .map(((pitch, count)) => Note { pitch, duration: Fraction(count, steps) })
        check(Melody { notes, key: Key(:c), meter })
      }
    }
  }
}

test "every meter has its header, and shows its beats in short notes, a long note and a rest" {
  unit = each(1, 2, 4, 8, 16, 32, 64)
  for beats in List.filled_by(33, at => at + 1) + [253, 254, 255] {
    bar = Fraction(beats, unit)
    notes =
      List.filled(2 * beats, Note(60, Fraction(1, 2 * unit))) + [Note(62, bar), Note.rest(bar)]
    melody = Melody { notes, key: Key(:c), meter: Meter(beats, unit) }
    check(melody)

    // 6/8 is as long as 3/4, so the bar's length doesn't settle this.
    expect to_abc(melody).lines()[2] == "M:{beats}/{unit}"
  }
}

test "every key's own notes are written without accidentals, and every pitch reads back" {
  var key_count = 0
  for tonic in Tonic.all {
    for mode in Mode.all {
      chromatic = List.filled_by(128, pitch => Note(pitch, Fraction(1, 16)))
      melody = Melody { notes: chromatic, key: Key(tonic, mode), meter: Meter(4, 4) }
      header = to_abc(Melody { ..melody, notes: [] }) catch :no_key_signature { continue }
      key_count += 1
      check(melody)

      scale = read_staff(header + "CDEFGAB |]\n", false).bars[0]
      notes = scale.map(symbol => Note { pitch: symbol.pitch, duration: Fraction(1, 4) })
      expect to_abc(Melody { ..melody, notes }) == header + "C2 D2 E2 F2 | G2 A2 B2 z2 |]\n"
    }
  }

  expect key_count == 15 * 7
}

test "every pitch has its name in every key, wherever the melody goes next" {
  for tonic in Tonic.all {
    for mode in Mode.all {
      var notes = List<Note>()
      for pitch in 60..72 {
        for step in [1, -1, 2, -2, 13, -13] {
          notes.extend([Note(pitch, Fraction(1, 8)), Note(pitch + step, Fraction(1, 8))])
        }
      }

      melody = Melody { notes, key: Key(tonic, mode), meter: Meter(2, 4) }
      text = to_abc(melody) catch :no_key_signature { continue }
      spelling.check_names(read_staff(text, false), notes)

      // The field is the key's own name, and not that of another with the same signature.
      letter = tonic.name[..1].upper_ascii()
      sign = tonic.name[1..].replace("_flat", "b").replace("_sharp", "#")
      suffix = match mode {
        :major => ""
        :minor => "m"
        else => mode.name[..1].upper_ascii() + mode.name[1..3]
      }

      expect text.lines()[4] == "K:{letter}{sign}{suffix}"
    }
  }
}

test "every pitch can have either mark in every key, wherever the melody goes next" {
  mark = each(Mark.all)
  rising = List.filled_by(128, pitch => Note(pitch, Fraction(1, 16), mark))
  for tonic in Tonic.all {
    for mode in Mode.all {
      melody = Melody { notes: [], key: Key(tonic, mode), meter: Meter(4, 4) }
      _ = to_abc(melody) catch :no_key_signature { continue }
      check(Melody { ..melody, notes: rising + rising.reversed() })
    }
  }
}
