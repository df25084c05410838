// Writes a tune in parts, plays the text, and compares it with what went in.

import music_text { Key, Melody, Meter, Note, Tune, to_abc, tune_to_abc }
import ./lengths { bar_of, length_of, total }
import ./melody_check
import ./player { Habits, Pass, play, symbols_in }
import ./spelling

// A part's notes, or an ending's, as they should be played.
data Given { notes: List<Note>, meter: Meter }

// The key and the meter of a part.
fn setting_of(tune: Tune, index: Int) -> (Key, Meter) {
  earlier = tune.parts[..=index]
  key = earlier.filter_map(part => part.key).last() else tune.key
  (key, earlier.filter_map(part => part.meter).last() else tune.meter)
}

fn in_playing_order(tune: Tune) -> List<Given> {
  var given = List<Given>()
  for index, part in tune.parts {
    passes: List<List<Note>> = match part.repeat {
      :once => [part.notes]
      :twice => [part.notes, part.notes]
      :with_endings(endings) => [part.notes, endings.first, part.notes, endings.second]
    }

    for notes in passes {
      given.push(Given { notes, meter: setting_of(tune, index).1 })
    }
  }

  given
}

fn check_sound(tune: Tune, passes: [Pass]) {
  given = in_playing_order(tune)
  notes = given.flat_map(each => each.notes)
  expect passes.flat_map(pass => melody_check.notes_read(pass.staff))
    == melody_check.notes_given(notes)
  expect passes.map(pass => pass.staff.bar_length) == given.map(each => bar_of(each.meter))

  // The player has checked all the bars but the last.
  last = passes[passes.size - 1]
  is_filled = tune.ending == :fill_with_rests and tune.parts.last()?.repeat is not some(:twice)
  missing = (-last.position - total(given[given.size - 1].notes)).floor_mod(last.staff.bar_length)
  expect symbols_in(passes).sum(symbol => symbol.length)
    == total(notes) + if is_filled { missing } else { 0 }
}

// `passes` is one playing of the tune, and `readings` has one by each kind of reader.
fn check_spelling(passes: [Pass], readings: [Pass], given: [Given]) {
  for number, pass in passes {
    // A note is named for the first time that it's played.
    if passes[..number].any(earlier => earlier.place == pass.place) { continue }
    spelling.check_names(pass.staff, given[number].notes, symbols_in(passes[number + 1..]))
  }

  for _, same_bars in readings.group_by(pass => pass.place) {
    spelling.check_accidentals(same_bars.map(pass => pass.staff))
  }
}

// The signs and line breaks of bars that aren't the last of a passage. A bar is shown as a dot.
fn bars_before_last(count: Int, first_number: Int) -> Text {
  List.filled_by(count - 1, at => dot_and_line(first_number + at)).join("")
}

fn dot_and_line(number: Int) -> Text {
  if number > 0 and number % 4 == 0 { ". |\n" } else { ". | " }
}

// The text with a dot for each bar's notes. How many bars there are is left to `check_sound`.
fn layout_of(tune: Tune, passes: [Pass]) -> Text {
  var layout = "", last_fields = List<Text>(), at = 0
  for index, part in tune.parts {
    (key, meter) = setting_of(tune, index)
    header = to_abc(Melody { notes: [], key, meter })
    fields: List<Text> = [header.lines()[2], header.lines()[4]]
    if index == 0 { layout.add(header) }
    for field in fields {
      if index > 0 and not last_fields.has(field) { layout.add("{field}\n") }
    }

    last_fields = fields
    sizes = passes[at..].map(pass => pass.staff.bars.size)
    first_number = if passes[at].position > 0 { 0 } else { 1 }
    body = bars_before_last(sizes[0], first_number)
    end = if index == tune.parts.size - 1 { "|]" } else { "||" }
    (text, count) = match part.repeat {
      :once => ("{body}. {end}\n", 1)
      :twice => ("|: {body}. :|\n", 2)
      :with_endings(_) => {
        number = first_number + sizes[0]
        first = "{dot_and_line(number - 1)}[1 {bars_before_last(sizes[1], number)}"
        ("|: {body}{first}. :| [2 {bars_before_last(sizes[3], 1)}. {end}\n", 4)
      }
    }

    layout.add(text)
    at += count
  }

  layout
}

fn with_dots(line: Str) -> Text {
  if line.get(1) == ':' and line[0] != '|' { return line }
  var words = line.split(' ').map(word => if word.has('|') or word.has('[') { word } else { "." })
  words.dedup()
  words.join(" ")
}

pub fn check(tune: Tune) {
  text = tune_to_abc(tune)
  var readings = List<Pass>()
  for (spreads, carries) in [(false, false), (false, true), (true, false), (true, true)] {
    passes = play(text, length_of(tune.pickup), Habits { spreads, carries })
    check_sound(tune, passes)
    readings.extend(passes)
  }

  passes = readings[..readings.size / 4]
  check_spelling(passes, readings, in_playing_order(tune))
  expect text.lines().map(line => with_dots(line) + "\n").join("") == layout_of(tune, passes)
  for at, given in in_playing_order(tune) {
    melody_check.check_beats(
      passes[at].staff,
      bar_of(given.meter) - passes[at].position,
      given.meter,
    )
  }
}
