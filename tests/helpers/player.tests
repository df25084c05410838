// Plays ABC as it's written, going back at each repeat sign. Like the reader that it uses for each
// bar, it shares nothing with the package.

import ./reader { InForce, Staff, Symbol, bar_length_of, read_bar, scale_of, whole }

// One playing of the bars between two signs. Both passes of a repeat have the same `place` in the
// text. `position` is how far into a bar they start.
pub data Pass { place: Int, position: Int, staff: Staff }

// `spreads` is as for `read_staff`, and `carries` says whether accidentals last past a sign in
// mid-bar.
pub data Habits { spreads: Bool, carries: Bool }

fn is_sign(word: Str) -> Bool {
  ["|:", ":|", "||", "|]", "[1", "[2"].has(word) or word.get(1) == ':' and word[0] is 'M' | 'K'
}

// Panics at a bar that doesn't add up, other than the last.
pub fn play(text: Str, pickup: Int, habits: Habits) -> List<Pass> {
  lines = text.lines()
  var bar_length = bar_length_of(lines[2][2..]), scale = scale_of(lines[4][2..])
  music = lines[5..].join(" ")
  words = music.words().list()

  var passes = List<Pass>(), time = 0, position = (bar_length - pickup) % bar_length
  var in_force = InForce(), at = 0, repeat_from = 0, is_second_pass = false
  while at < words.size {
    (place, word) = (at, words[at])
    at += 1
    if word.starts_with("M:") {
      if position > 0 { panic("the meter changes in mid-bar") }
      bar_length = bar_length_of(word[2..])
    } else if word.starts_with("K:") {
      scale = scale_of(word[2..])
    } else if word == "|:" {
      (repeat_from, is_second_pass) = (at, false)
    } else if word == ":|" and not is_second_pass {
      (at, is_second_pass) = (repeat_from, true)
    } else if word == "[1" and is_second_pass {
      at += words[at..].find("[2") else panic("no second ending")
    } else if not is_sign(word) {
      at = place + (words[place..].find_where(is_sign) else panic("no final bar line"))
      if not habits.carries { in_force = InForce() }
      var pass = Pass { place, position, staff: Staff { bar_length, scale, bars: [] } }
      bars = words[place..at].join(" ")
      for number, bar in bars.split('|').list() {
        if number > 0 and position > 0 { panic("a bar is short") }
        if bar.is_empty() and words[at] == "[1" { break }
        symbols = read_bar(bar, time, scale, habits.spreads, edit in_force)
        length = symbols.sum(symbol => symbol.length)
        if not 0 < length <= bar_length - position { panic("a bar is empty or too long") }
        pass.staff.bars.push(symbols)
        (time, position) = (time + length, (position + length) % bar_length)
        if position == 0 { in_force = InForce() }
      }

      passes.push(pass)
    }
  }

  passes
}

pub fn symbols_in(passes: [Pass]) -> List<Symbol> { passes.flat_map(pass => pass.staff.symbols()) }

test "the player takes repeats and endings, and knows new keys and both kinds of sign" {
  text = "X:1\nT:\nM:2/4\nL:1/8\nK:C\n|: F2 | [1 ^F2 :| [2 G4 ||\nM:1/4\nK:G\n|: F2 :|\n"
  carries = each(false, true)
  symbols = symbols_in(play(text, whole / 4, Habits { spreads: false, carries }))
  expect symbols.map(symbol => symbol.pitch) == [65, 66, if carries { 66 } else { 65 }, 67, 66, 66]
  expect symbols.map(symbol => symbol.start * 4 / whole) == [0, 1, 2, 3, 5, 6]
}
