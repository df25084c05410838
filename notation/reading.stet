// Says how the bytes of an ABC tune are read as parts, and bars of notes and rests. Only proofs use
// this. It's written from the ABC standard, and refuses any syntax that the package has no need
// for.

part proofs/reading

import ./accidentals { Head }
import ./keys { Alteration, Letter, Octave }

// A note head or a rest, and the ticks that it sounds for.
pub spec data Symbol { head: Head?, length: Int, is_tied: Bool }

// `meter` and `signature` come from the latest M: and K: lines, and are none while the header's
// hold. `passages` has the bars of the part's notes, and then those of its two endings if it has
// them.
pub spec data ReadPart {
  meter: List<u8>?,
  signature: Int?,
  is_repeated: Bool,
  passages: List<List<List<Symbol>>>,
}

// Returns none if the text isn't well formed.
pub spec fn parts_of(text: [u8]) -> List<ReadPart>? {
  reader = read(start(), text)
  if reader.is_between_parts() { reader.parts } else { none }
}

// Returns the symbols in each bar of a melody, which has no signs or changes.
pub spec fn bars_of(text: [u8]) -> List<List<Symbol>>? {
  parts = try parts_of(text)
  only = parts.first() else return List<List<Symbol>>()
  is_melody =
    parts.size == 1 and only.meter is none and only.signature is none and not only.is_repeated
  if is_melody { only.passages.first() } else { none }
}

// ## The elements of a symbol

// They come in this order, as in "(3:2:2^^f'3/2-". All but the letter may be left out.
pub type Element = triplet | accidental | letter | octave | length | tie

// The text of each element. `reached` is the last element that has any.
pub spec data Draft {
  reached: Element?,
  triplet: List<u8>,
  accidental: List<u8>,
  letter: List<u8>,
  octave: List<u8>,
  length: List<u8>,
  tie: List<u8>,
}

pub spec fn blank() -> Draft {
  Draft { reached: none, triplet: [], accidental: [], letter: [], octave: [], length: [], tie: [] }
}

// `reached` tells the numbers that open a triplet from those in a length.
pub spec fn element_of(byte: u8, reached: Element?) -> Element? {
  match byte {
    '(' => :triplet
    '^' | '_' | '=' => :accidental
    'A'..='G' | 'a'..='g' | 'z' => :letter
    ',' | '\'' => :octave
    '0'..='9' | ':' | '/' => if reached == :triplet { :triplet } else { :length }
    '-' => :tie
    else => none
  }
}

pub spec fn Draft.add(self, element: Element, text: [u8]) -> Draft {
  if text.size == 0 { return self }
  match element {
    :triplet => Draft { ..self, reached: element, triplet: @triplet + text }
    :accidental => Draft { ..self, reached: element, accidental: @accidental + text }
    :letter => Draft { ..self, reached: element, letter: @letter + text }
    :octave => Draft { ..self, reached: element, octave: @octave + text }
    :length => Draft { ..self, reached: element, length: @length + text }
    :tie => Draft { ..self, reached: element, tie: @tie + text }
  }
}

spec fn positive(digits: [u8]) -> Int? {
  number = try parsed_int(digits)
  if number > 0 { number } else { none }
}

// How many symbols a triplet's opening covers, which is 0 if the text is empty.
pub spec fn count_in(text: [u8]) -> Int? {
  if text == "" { return 0 }
  if text == "(3" { return 3 }
  if text.size > 5 and text[..5] == "(3:2:" { positive(text[5..]) } else { none }
}

pub spec fn alteration_in(text: [u8]) -> Alteration? {
  if text == "__" { return -2 }
  if text == "_" { return -1 }
  if text == "=" { return 0 }
  if text == "^" { return 1 }
  if text == "^^" { 2 } else { none }
}

pub spec fn letter_in(byte: u8) -> Letter? {
  match byte {
    'C' | 'c' => :c
    'D' | 'd' => :d
    'E' | 'e' => :e
    'F' | 'f' => :f
    'G' | 'g' => :g
    'A' | 'a' => :a
    'B' | 'b' => :b
    else => none
  }
}

// C is middle C, c is the octave above, and each comma or apostrophe goes one octave further.
pub spec fn head_in(accidental: [u8], letter: u8, shifts: [u8]) -> Head? {
  octave = (if letter >= 'a' { 5 } else { 4 }) + shifts.count_of('\'') - shifts.count_of(',')
  if not -2 <= octave <= 9 { return none }
  if accidental.size > 0 and alteration_in(accidental) is none { return none }
  Head { letter: try letter_in(letter), octave, accidental: alteration_in(accidental) }
}

// The written length in ticks. The text is a multiple of an eighth, such as "3", "/4" or "3/2".
pub spec fn value_in(text: [u8]) -> Int? {
  slash = text.find_where(byte => byte == '/') else text.size
  numerator = if slash == 0 { 1 } else { try positive(text[..slash]) }
  denominator = if slash == text.size { 1 } else { try positive(text[slash + 1..]) }
  if 48 * numerator % denominator == 0 { 48 * numerator / denominator } else { none }
}

// What a draft says, before a triplet has shortened it.
pub spec fn Draft.symbol(self) -> Symbol? {
  if @letter.size != 1 or @tie.size > 1 { return none }
  length = try value_in(@length)
  if @letter[0] == 'z' and @accidental.size + @octave.size + @tie.size == 0 {
    return Symbol { head: none, length, is_tied: false }
  }

  Symbol { head: try head_in(@accidental, @letter[0], @octave), length, is_tied: @tie.size == 1 }
}

// ## Signs and fields

// The M: field of a meter.
pub spec fn field_for(beats: Int, unit: Int) -> List<u8> {
  signed_decimal(beats) + "/" + signed_decimal(unit)
}

// The signature that a K: field such as "F#m" names.
pub spec fn signature_in(field: [u8]) -> Int? {
  letter = try letter_in(try field.first())
  sign = if field.get(1) == '#' { 1 } else if field.get(1) == 'b' { -1 } else { 0 }
  modes: List<List<u8>> = ["Lyd", "", "Mix", "Dor", "m", "Phr", "Loc"]
  mode = try modes.find_where(name => name == field[if sign == 0 { 1 } else { 2 }..])
  sharps = letter.fifths + 7 * sign + 1 - mode
  if -7 <= sharps <= 7 { sharps } else { none }
}

// Where a reader is in "|: repeat | [1 first_ending :| before_second [2 second_ending".
pub type Stage = plain | repeat | first_ending | before_second | second_ending

pub spec fn Reader.past_passage(self, stage: Stage) -> Reader {
  Reader { ..self, passages: @passages + [@bars], bars: [], stage }
}

pub spec fn Reader.past_part(self) -> Reader {
  passages = @passages + [@bars]
  part = ReadPart { meter: @meter, signature: @signature, is_repeated: @stage != :plain, passages }
  Reader { ..self, parts: @parts + [part], passages: [], bars: [], stage: :plain }
}

pub spec fn Reader.past_field(self, field: [u8]) -> Reader {
  if field.size < 2 or field[1] != ':' or not @is_between_parts() { return @malformed() }
  if field[0] == 'M' { return Reader { ..self, meter: field[2..] } }
  signature = signature_in(field[2..]) else return @malformed()
  Reader { ..self, signature }
}

pub spec fn Reader.past_word(self, word: [u8]) -> Reader {
  if word.first() is some('M' | 'K') { return @past_field(word) }
  if word == "|" { return @past_bar_line() }
  if word == "|:" and @is_between_parts() { return Reader { ..self, stage: :repeat } }
  if word == "[1" and @stage == :repeat and @bar.size == 0 { return @past_passage(:first_ending) }
  if word == ":|" and @stage == :first_ending {
    return @past_bar_line().past_passage(:before_second)
  }

  if word == "[2" and @stage == :before_second and @bars.size + @bar.size == 0 {
    return Reader { ..self, stage: :second_ending }
  }

  // The thickness of a double bar doesn't change what's played.
  ends_part = if @stage == :repeat {
    word == ":|"
  } else {
    @stage is :plain | :second_ending and (word == "||" or word == "|]")
  }

  if ends_part { @past_bar_line().past_part() } else { @malformed() }
}

// ## A byte at a time

pub spec data Reader {
  header_lines_left: Int,
  parts: List<ReadPart>,
  meter: List<u8>?,
  signature: Int?,
  stage: Stage,
  // The part's finished passages, and the bars since then.
  passages: List<List<List<Symbol>>>,
  bars: List<List<Symbol>>,
  bar: List<Symbol>,
  // How many more symbols the latest triplet covers.
  left_in_triplet: Int,
  draft: Draft,
  // The sign or the field that's being read.
  word: List<u8>,
  is_malformed: Bool,
}

pub spec fn start() -> Reader {
  Reader {
    header_lines_left: 5,
    parts: [],
    meter: none,
    signature: none,
    stage: :plain,
    passages: [],
    bars: [],
    bar: [],
    left_in_triplet: 0,
    draft: blank(),
    word: [],
    is_malformed: false,
  }
}

// Whether it's in the music, between two symbols.
pub spec fn Reader.is_ready(self) -> Bool {
  @header_lines_left == 0 and @draft == blank() and @word.size == 0 and not @is_malformed
}

// Whether it's ready, and has read no music since the last sign.
pub spec fn Reader.is_at_a_sign(self) -> Bool {
  @is_ready() and @bars.size == 0 and @bar.size == 0 and @left_in_triplet == 0
}

pub spec fn Reader.is_between_parts(self) -> Bool {
  @is_at_a_sign() and @stage == :plain and @passages.size == 0
}

spec fn Reader.malformed(self) -> Reader { Reader { ..self, is_malformed: true } }

// Adds a symbol that opens a triplet of `count` symbols, or opens none if that's 0.
pub spec fn Reader.add(self, symbol: Symbol, count: Int) -> Reader {
  covered = if count > 0 { count } else { @left_in_triplet }
  if count > 0 and @left_in_triplet > 0 or covered > 0 and symbol.length % 3 != 0 {
    return @malformed()
  }

  length = if covered > 0 { 2 * symbol.length / 3 } else { symbol.length }
  Reader { ..self, bar: @bar + [Symbol { ..symbol, length }], left_in_triplet: max(covered - 1, 0) }
}

// Ends the symbol that's being read, if there is one.
pub spec fn Reader.closed(self) -> Reader {
  if @draft == blank() { return self }
  between = Reader { ..self, draft: blank() }
  symbol = @draft.symbol() else return between.malformed()
  count = count_in(@draft.triplet) else return between.malformed()
  between.add(symbol, count)
}

pub spec fn Reader.past_bar_line(self) -> Reader {
  if @left_in_triplet > 0 { return @malformed() }
  Reader { ..self, bars: @bars + [@bar], bar: [] }
}

pub spec fn Reader.step(self, byte: u8) -> Reader {
  if @header_lines_left > 0 {
    return Reader { ..self, header_lines_left: @header_lines_left - Int(byte == '\n') }
  }

  // Beams and line breaks don't change what's played.
  if byte is ' ' | '\n' {
    return if @word.size == 0 { @closed() } else { Reader { ..self, word: [] }.past_word(@word) }
  }

  if @word.size > 0 or @draft == blank() and byte is '|' | ':' | '[' | 'M' | 'K' {
    return Reader { ..self, word: @word + [byte] }
  }

  element = element_of(byte, @draft.reached) else return @malformed()
  begins_another = @draft.letter.size > 0 and element is :triplet | :accidental | :letter
  reader = if begins_another { @closed() } else { self }
  if reader.draft.reached is some(reached) and Int(element) < Int(reached) { return @malformed() }
  Reader { ..reader, draft: reader.draft.add(element, [byte]) }
}

pub spec fn read(reader: Reader, text: [u8]) -> Reader {
  last = text.last() else return reader
  read(reader, text[..text.size - 1]).step(last)
}
