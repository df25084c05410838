// Writes many tunes in parts, plays the text, and compares it with what went in.

import music_text {
  Ending, Endings, Fraction, Key, Melody, Meter, Note, Part, Tune, to_abc, tune_to_abc,
}
import random
import ./player { Habits, Pass, play, symbols_in }
import ./read_back { denominators, is_on_grid, length_of, random_key, random_meter, with_marks }
import ./reader { whole }
import ./spelling

// A part's notes, or an ending's, as they should be played.
data Given { notes: List<Note>, meter: Meter }

fn total(notes: [Note]) -> Int { notes.sum(note => length_of(note.duration)) }
fn bar_of(meter: Meter) -> Int { whole * meter.beats / meter.unit }

// The key and the meter of a part.
fn setting_of(tune: Tune, index: Int) -> (Key, Meter) {
  earlier = tune.parts[..=index]
  key = earlier.filter_map(part => part.key).last() else tune.key
  (key, earlier.filter_map(part => part.meter).last() else tune.meter)
}

fn in_playing_order(tune: Tune) -> List<Given> {
  var given = List<Given>()
  for index, part in tune.parts {
    passes: List<List<Note>> = match part.repeat {
      :once => [part.notes]
      :twice => [part.notes, part.notes]
      :with_endings(endings) => [part.notes, endings.first, part.notes, endings.second]
    }

    for notes in passes {
      given.push(Given { notes, meter: setting_of(tune, index).1 })
    }
  }

  given
}

fn check_sound(tune: Tune, passes: [Pass]) {
  given = in_playing_order(tune)
  notes = given.flat_map(each => each.notes)
  expect passes.flat_map(pass => read_back.notes_read(pass.staff)) == read_back.notes_given(notes)
  expect passes.map(pass => pass.staff.bar_length) == given.map(each => bar_of(each.meter))

  // The player has checked all the bars but the last.
  last = passes[passes.size - 1]
  is_filled = tune.ending == :fill_with_rests and tune.parts.last()?.repeat is not some(:twice)
  missing = (-last.position - total(given[given.size - 1].notes)).floor_mod(last.staff.bar_length)
  expect symbols_in(passes).sum(symbol => symbol.length)
    == total(notes) + if is_filled { missing } else { 0 }
}

// A note is named for the first time that it's played.
fn check_names(passes: [Pass], given: [Given]) {
  for number, pass in passes {
    if passes[..number].any(earlier => earlier.place == pass.place) { continue }
    onward = symbols_in(passes[number..])
    marks = spelling.marks_of(symbols_in([pass]), given[number].notes)
    for at, symbol in symbols_in([pass]) {
      pitch = symbol.pitch else continue
      next = onward[at..].first_where(later => later.pitch is some(other) and other != pitch)?.pitch
      expect symbol.name == spelling.name_of(pitch, marks[at], next, pass.staff.scale)
    }
  }
}

// `readings` has every pass, as each kind of reader takes it.
fn check_accidentals(readings: [Pass]) {
  for _, same_bars in readings.group_by(pass => pass.place) {
    symbols = same_bars.map(pass => symbols_in([pass]))
    for at, symbol in symbols[0] {
      expect symbol.has_accidental == symbols.any(each => each[at].needs_accidental)
    }
  }
}

// The signs and line breaks of bars that aren't the last of a passage. A bar is shown as a dot.
fn bars_before_last(count: Int, first_number: Int) -> Text {
  List.filled_by(count - 1, at => dot_and_line(first_number + at)).join("")
}

fn dot_and_line(number: Int) -> Text {
  if number > 0 and number % 4 == 0 { ". |\n" } else { ". | " }
}

// The text with a dot for each bar's notes. How many bars there are is left to `check_sound`.
fn layout_of(tune: Tune, passes: [Pass]) -> Text {
  var layout = "", last_fields = List<Text>(), at = 0
  for index, part in tune.parts {
    (key, meter) = setting_of(tune, index)
    header = to_abc(Melody { notes: [], key, meter })
    fields: List<Text> = [header.lines()[2], header.lines()[4]]
    if index == 0 { layout.add(header) }
    for field in fields {
      if index > 0 and not last_fields.has(field) { layout.add("{field}\n") }
    }

    last_fields = fields
    sizes = passes[at..].map(pass => pass.staff.bars.size)
    first_number = if passes[at].position > 0 { 0 } else { 1 }
    body = bars_before_last(sizes[0], first_number)
    end = if index == tune.parts.size - 1 { "|]" } else { "||" }
    (text, count) = match part.repeat {
      :once => ("{body}. {end}\n", 1)
      :twice => ("|: {body}. :|\n", 2)
      :with_endings(_) => {
        number = first_number + sizes[0]
        first = "{dot_and_line(number - 1)}[1 {bars_before_last(sizes[1], number)}"
        ("|: {body}{first}. :| [2 {bars_before_last(sizes[3], 1)}. {end}\n", 4)
      }
    }

    layout.add(text)
    at += count
  }

  layout
}

fn with_dots(line: Str) -> Text {
  if line.get(1) == ':' and line[0] != '|' { return line }
  var words = line.split(' ').map(word => if word.has('|') or word.has('[') { word } else { "." })
  words.dedup()
  words.join(" ")
}

fn check(tune: Tune) {
  text = tune_to_abc(tune)
  var readings = List<Pass>()
  for (spreads, carries) in [(false, false), (false, true), (true, false), (true, true)] {
    passes = play(text, length_of(tune.pickup), Habits { spreads, carries })
    check_sound(tune, passes)
    readings.extend(passes)
  }

  check_accidentals(readings)
  passes = readings[..readings.size / 4]
  check_names(passes, in_playing_order(tune))
  expect text.lines().map(line => with_dots(line) + "\n").join("") == layout_of(tune, passes)
  for at, given in in_playing_order(tune) {
    read_back.check_beats(passes[at].staff, bar_of(given.meter) - passes[at].position, given.meter)
  }
}

// Makes a tune's notes. `position` is how far into a bar it has got.
type Composer { rng: random.Rng, choices: List<Int>, lowest: Int, bar: Int = 0, position: Int = 0 }

fn Composer.note(edit self, duration: Fraction) -> Note {
  @position = (@position + length_of(duration)) % @bar

  // There are few pitches, in two octaves, so that accidentals meet.
  pitch = @lowest + @rng.below(4) + 12 * @rng.below(2)
  if @rng.below(5) == 0 { Note.rest(duration) } else { Note(pitch, duration) }
}

// Returns at least one note. If there's a `goal`, they stop that far into a bar.
fn Composer.notes(edit self, goal: Int? = none) -> List<Note> {
  var notes = List<Note>()
  for _ in 0..@rng.below(9) {
    duration = Fraction([1, 1, 1, 2, 3][@rng.below(5)], @choices[@rng.below(@choices.size)])
    if is_on_grid(@position + length_of(duration)) { notes.push(@note(duration)) }
  }

  left = ((goal else @position) - @position).floor_mod(@bar)
  if left > 0 or notes.is_empty() {
    notes.push(@note(Fraction(if left * 192 < whole { left + @bar } else { left }, whole)))
  }

  notes
}

fn random_tune(seed: u64) -> Tune {
  var rng = random.new(seed)
  (key, meter) = (random_key(edit rng), random_meter(edit rng))
  choices = denominators[rng.below(denominators.size)]
  var pickup = Fraction(rng.below(4), choices[rng.below(choices.size)])
  if length_of(pickup) > bar_of(meter) { pickup = Fraction(0, 1) }

  var composer = Composer { lowest: rng.below(112), rng: random.new(seed +% 1), choices }
  composer.bar = bar_of(meter)
  composer.position = (-length_of(pickup)).floor_mod(composer.bar)
  var parts = List<Part>()
  for index in 0..1 + rng.below(5) {
    var part = Part { notes: [], key: if rng.below(3) == 0 { random_key(edit rng) } else { none } }
    start = composer.position
    if start == 0 and (index > 0 or pickup.numerator == 0) and rng.below(2) == 0 {
      new_meter = random_meter(edit rng)
      (composer.bar, part.meter) = (bar_of(new_meter), new_meter)
    }

    match rng.below(4) {
      0 => (part.notes, part.repeat) = (composer.notes(start), :twice)
      1 => {
        part.notes = composer.notes(0)
        first = composer.notes(start)
        composer.position = 0
        part.repeat = :with_endings(Endings { first, second: composer.notes() })
      }
      else => part.notes = composer.notes()
    }

    parts.push(part)
  }

  Tune { parts, key, meter, pickup, ending: Ending.all[rng.below(2)] }
}

test "any tune plays back with its notes, bars, beats, names and lines" (seed: u64) {
  for more in u64(0)..5 { check(random_tune(seed +% more)) }
}

test "any tune with marks plays back too, with the names that they ask for" (seed: u64) {
  var rng = random.new(seed)
  for more in u64(0)..5 {
    var tune = random_tune(seed +% more)
    for edit part in tune.parts {
      part.notes = with_marks(part.notes, edit rng)
      if edit part.repeat is :with_endings(endings) {
        endings.first = with_marks(endings.first, edit rng)
        endings.second = with_marks(endings.second, edit rng)
      }
    }

    check(tune)
  }
}
