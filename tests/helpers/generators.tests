// Draws random melodies and tunes, all of which can be notated.

import music_text {
  Ending, Endings, Fraction, Key, Mark, Melody, Meter, Mode, Note, Part, Tonic, Tune,
}
import random
import ./lengths { bar_of, is_on_grid, length_of }
import ./reader { whole }

// Each melody or tune draws its durations from one of these.
const denominators: List<List<Int>> = [
  [1, 2, 4, 8, 16],
  [4, 8, 12],
  [3, 6, 12, 24],
  [8, 16, 24, 32, 48],
  [2, 16, 64, 96, 128, 192],
]

fn random_key(edit rng: random.Rng) -> Key {
  // A mode's fifteen signatures have neighboring tonics.
  (mode, first) = [
    (Mode.lydian, 0),
    (Mode.major, 1),
    (Mode.mixolydian, 2),
    (Mode.dorian, 3),
    (Mode.minor, 4),
    (Mode.phrygian, 5),
    (Mode.locrian, 6),
  ][rng.below(7)]

  Key(Tonic.all[first + rng.below(15)], mode)
}

fn random_meter(edit rng: random.Rng) -> Meter {
  unit = [1, 2, 4, 4, 4, 8, 8, 8, 16, 32, 64][rng.below(11)]
  if rng.below(4) > 0 {
    return Meter(1 + rng.below(if rng.below(2) == 0 { 6 } else { 25 }), unit)
  }

  groups = List.filled_by(1 + rng.below(4), _ => 1 + rng.below(4))
  Meter(groups.sum(), unit, groups)
}

// `choices` are the denominators that it may have.
fn random_pickup(meter: Meter, choices: [Int], edit rng: random.Rng) -> Fraction {
  pickup = Fraction(rng.below(4), choices[rng.below(choices.size)])
  if length_of(pickup) > bar_of(meter) { Fraction(0, 1) } else { pickup }
}

pub fn random_melody(edit rng: random.Rng) -> Melody {
  meter = random_meter(edit rng)
  choices = denominators[rng.below(denominators.size)]
  pickup = random_pickup(meter, choices, edit rng)

  // Pitches stay within two octaves, so that accidentals meet.
  lowest = rng.below(104)
  var notes = List<Note>(), position = -length_of(pickup)
  for _ in 0..rng.below(30) {
    duration = Fraction([1, 1, 1, 1, 2, 3, 5, 7][rng.below(8)], choices[rng.below(choices.size)])
    if not is_on_grid(position + length_of(duration)) { continue }
    position += length_of(duration)
    notes.push(
      if rng.below(5) == 0 { Note.rest(duration) } else { Note(lowest + rng.below(25), duration) }
    )
  }

  Melody { notes, key: random_key(edit rng), meter, pickup, ending: Ending.all[rng.below(2)] }
}

// A melody whose beats are all two counted notes. Its notes mostly stay on thirds, sixths or other
// steps of a beat, so that many beats hold a triplet.
pub fn random_melody_in_pairs(edit rng: random.Rng) -> Melody {
  unit = [8, 8, 16, 32, 64][rng.below(5)]
  groups = List.filled_by(rng.below(4), _ => [2, 4][rng.below(2)])
  beats = if groups.is_empty() { [2, 4, 8, 16][rng.below(4)] } else { groups.sum() }
  steps = [3, 6, 12, 24, 48][rng.below(5)]
  var pickup = Fraction(2 * rng.below(steps * beats / 2), steps * unit)
  if not is_on_grid(length_of(pickup)) { pickup = Fraction(0, 1) }

  var notes = List<Note>(), position = -length_of(pickup)
  for _ in 0..rng.below(40) {
    duration = Fraction(2 * (1 + rng.below([2, 4, steps][rng.below(3)])), steps * unit)
    length = length_of(duration)
    if length * 192 < whole or not is_on_grid(position + length) { continue }
    position += length
    notes.push(if rng.below(4) == 0 { Note.rest(duration) } else { Note(60, duration) })
  }

  meter = Meter(beats, unit, groups)
  Melody { notes, key: Key(:c), meter, pickup, ending: Ending.all[rng.below(2)] }
}

// Makes a tune's notes. `position` is how far into a bar it has got.
type Composer { rng: random.Rng, choices: List<Int>, lowest: Int, bar: Int = 0, position: Int = 0 }

fn Composer.note(edit self, duration: Fraction) -> Note {
  @position = (@position + length_of(duration)) % @bar

  // There are few pitches, in two octaves, so that accidentals meet.
  pitch = @lowest + @rng.below(4) + 12 * @rng.below(2)
  if @rng.below(5) == 0 { Note.rest(duration) } else { Note(pitch, duration) }
}

// Returns at least one note. If there's a `goal`, they stop that far into a bar.
fn Composer.notes(edit self, goal: Int? = none) -> List<Note> {
  var notes = List<Note>()
  for _ in 0..@rng.below(9) {
    duration = Fraction([1, 1, 1, 2, 3][@rng.below(5)], @choices[@rng.below(@choices.size)])
    if is_on_grid(@position + length_of(duration)) { notes.push(@note(duration)) }
  }

  left = ((goal else @position) - @position).floor_mod(@bar)
  if left > 0 or notes.is_empty() {
    notes.push(@note(Fraction(if left * 192 < whole { left + @bar } else { left }, whole)))
  }

  notes
}

pub fn random_tune(seed: u64) -> Tune {
  var rng = random.new(seed)
  (key, meter) = (random_key(edit rng), random_meter(edit rng))
  choices = denominators[rng.below(denominators.size)]
  pickup = random_pickup(meter, choices, edit rng)

  var composer = Composer { lowest: rng.below(112), rng: random.new(seed +% 1), choices }
  composer.bar = bar_of(meter)
  composer.position = (-length_of(pickup)).floor_mod(composer.bar)
  var parts = List<Part>()
  for index in 0..1 + rng.below(5) {
    var part = Part { notes: [], key: if rng.below(3) == 0 { random_key(edit rng) } else { none } }
    start = composer.position
    if start == 0 and (index > 0 or pickup.numerator == 0) and rng.below(2) == 0 {
      new_meter = random_meter(edit rng)
      (composer.bar, part.meter) = (bar_of(new_meter), new_meter)
    }

    match rng.below(4) {
      0 => (part.notes, part.repeat) = (composer.notes(start), :twice)
      1 => {
        part.notes = composer.notes(0)
        first = composer.notes(start)
        composer.position = 0
        part.repeat = :with_endings(Endings { first, second: composer.notes() })
      }
      else => part.notes = composer.notes()
    }

    parts.push(part)
  }

  Tune { parts, key, meter, pickup, ending: Ending.all[rng.below(2)] }
}

// Marks about half of the notes, and of the rests too.
pub fn with_marks(notes: [Note], edit rng: random.Rng) -> List<Note> {
  notes.map(note => Note { ..note, mark: Mark.all.get(rng.below(4)) })
}
