// Reads ABC back into notes. It's written from the ABC standard, and shares nothing with the
// package, not even its unit of time.

// The reader's units in a whole note. A fifth or a 256th of a note would be a whole number of them.
pub const whole = 2048 * 9 * 5

// A letter, from 0 for C to 6 for B, and the semitones that it's raised by.
pub data Name { letter: Int, alteration: Int }

// One note head or rest. `start` counts from the beginning of the tune.
pub data Symbol {
  pitch: Int?,
  written: Int,
  start: Int,
  length: Int,
  is_tied: Bool,
  in_triplet: Bool,
  opens_triplet: Bool,
  follows_space: Bool,
  name: Name?,
  has_accidental: Bool,
  // Whether this reader would take the note for another pitch without its accidental.
  needs_accidental: Bool,
}

// Bars that were read in one key and meter. `scale` is the key's seven notes, from its tonic up.
pub data Staff { bar_length: Int, scale: List<Name>, bars: List<List<Symbol>> }

pub fn Staff.symbols(self) -> List<Symbol> { @bars.flat_map(bar => bar) }

// A plain or dotted note, from a 128th to a breve.
pub fn is_one_symbol(written: Int) -> Bool {
  count = written * 128 / whole
  count * whole == written * 128
    and (count.is_power_of_two() and count <= 256
      or count % 3 == 0 and (count / 3).is_power_of_two() and count <= 384)
}

// Reads a K: field, by building the mode's scale on its tonic.
pub fn scale_of(field: Str) -> List<Name> {
  letter = "CDEFGAB".find(field[0]) else panic("bad key {field}")
  sign = match field.get(1) {
    some('#') => 1
    some('b') => -1
    else => 0
  }

  mode = field[1 + sign.abs()..]
  rotation = ["", "Dor", "Phr", "Lyd", "Mix", "m", "Loc"].find(mode) else panic("bad mode {mode}")

  var scale = List<Name>(), pitch = semitones[letter] + sign
  for degree in 0..7 {
    at = (letter + degree) % 7
    scale.push(Name { letter: at, alteration: (pitch - semitones[at] + 6).floor_mod(12) - 6 })
    pitch += [2, 2, 1, 2, 2, 2, 1][(rotation + degree) % 7]
  }

  scale
}

const semitones = [0, 2, 4, 5, 7, 9, 11]

pub fn Name.above_c(self) -> Int { semitones[@letter] + @alteration }

type Scanner { text: Text, at: Int = 0 }

fn Scanner.accept(edit self, word: Str) -> Bool {
  if not @text[@at..].starts_with(word) { return false }
  @at += word.size
  true
}

fn Scanner.number(edit self) -> Int? {
  start = @at
  while @text.get(@at) is some('0'..='9') { @at += 1 }
  @text[start..@at].to_int()
}

fn Scanner.accidental(edit self) -> Int? {
  for (sign, alteration) in [("^^", 2), ("__", -2), ("^", 1), ("_", -1), ("=", 0)] {
    if @accept(sign) { return alteration }
  }

  none
}

// Reads an M: field.
pub fn bar_length_of(field: Str) -> Int {
  [beats, unit] = field.split('/').filter_map(number => number.to_int()) else panic("bad M:")
  whole * beats / unit
}

// Reads a T: field as a typesetter would. It's none if that would show something other than plain
// characters, or drop some.
pub fn title_of(field: Str) -> Text? {
  var title = "", rest = field.char_list().reversed()
  while rest.pop() is some(c) {
    match c {
      // A comment, or an entity such as &eacute;.
      '%' | '&' => return none
      // Before any other character, a backslash makes an accent or a code point.
      '\\' => {
        next = try rest.pop()
        if next is not '\\' | '%' | '&' { return none }
        title.push_char(next)
      }
      // A single dollar sign changes the font.
      '$' => {
        if rest.pop() != '$' { return none }
        title.push_char(c)
      }
      else => title.push_char(c)
    }
  }

  title
}

// The accidentals that have been written in a bar, by their letter and octave.
pub type InForce = Map<(Int, Int), Int>

// `spreads` says whether an accidental applies to every octave of its letter.
pub fn read_staff(text: Str, spreads: Bool) -> Staff {
  lines = text.lines()
  if lines[3] != "L:1/8" { panic("bad L:") }
  scale = scale_of(lines[4][2..])

  var bars = List<List<Symbol>>(), start = 0
  if lines.size > 5 {
    body = lines[5..].join(" ")
    for bar in (body.strip_suffix("|]") else panic("no final bar line")).split('|') {
      var in_force = InForce()
      symbols = read_bar(bar, start, scale, spreads, edit in_force)
      start += symbols.sum(symbol => symbol.length)
      bars.push(symbols)
    }
  }

  Staff { bar_length: bar_length_of(lines[2][2..]), scale, bars }
}

pub fn read_bar(
  text: Str,
  bar_start: Int,
  scale: [Name],
  spreads: Bool,
  edit in_force: InForce,
) -> List<Symbol> {
  key = scale.sorted_by(name => name.letter).map(name => name.alteration)
  var scanner = Scanner { text }, symbols = List<Symbol>(), start = bar_start
  var left_in_triplet = 0
  while scanner.at < text.size {
    if scanner.accept(" ") { continue }
    follows_space = scanner.at == 0 or text[scanner.at - 1] == ' '
    opens_triplet = scanner.accept("(3")
    if opens_triplet {
      if left_in_triplet > 0 { panic("a triplet is inside another") }
      left_in_triplet = if scanner.accept(":2:") {
        scanner.number() else panic("no count")
      } else {
        3
      }
    }

    accidental = scanner.accidental()
    var pitch: Int? = none, name: Name? = none, needs_accidental = false
    if not scanner.accept("z") {
      place = "CDEFGABcdefgab".find(text[scanner.at]) else panic("no note in {text}")
      scanner.at += 1
      var octave = place / 7
      while scanner.accept("'") { octave += 1 }
      while scanner.accept(",") { octave -= 1 }

      letter = place % 7
      scope = (letter, if spreads { 0 } else { octave })
      implied = in_force.get(scope) else key[letter]
      alteration = accidental else implied
      if accidental is not none { in_force[scope] = alteration }
      needs_accidental = alteration != implied
      name = Name { letter, alteration }
      pitch = 60 + 12 * octave + semitones[letter] + alteration
    }

    var written = whole / 8 * (scanner.number() else 1)
    if scanner.accept("/") { written /= scanner.number() else 2 }
    in_triplet = left_in_triplet > 0
    length = if in_triplet { written * 2 / 3 } else { written }
    if in_triplet { left_in_triplet -= 1 }

    is_tied = scanner.accept("-")
    symbols.push(Symbol {
      pitch,
      written,
      start,
      length,
      is_tied,
      in_triplet,
      opens_triplet,
      follows_space,
      name,
      has_accidental: accidental is not none,
      needs_accidental,
    })

    start += length
  }

  if left_in_triplet > 0 { panic("a triplet crosses a bar line") }
  symbols
}

test "the reader knows keys, accidentals, octaves, triplets and ties" {
  text = "X:1\nT:\nM:2/4\nL:1/8\nK:EDor\n(3F=cC, z3/2B'/2- | B'4 |]\n"
  staff = read_staff(text, false)
  expect staff.bar_length == whole / 2
  expect staff.bars[0].map(symbol => symbol.pitch) == [66, 72, 49, none, 83]
  expect staff.bars[0].map(symbol => symbol.length * 48 / whole) == [4, 4, 4, 9, 3]
  expect staff.bars[0].map(symbol => symbol.is_tied) == [false, false, false, false, true]
  expect read_staff(text, true).bars[0][2].pitch == 48
}
