part of reading

pub proof fn reads_in_turn(reader: Reader, first: [u8], second: [u8]) {
  claim read(reader, first + second) == read(read(reader, first), second)
}

// Whether each byte of a text belongs to this element of a symbol.
pub spec fn is_element(text: [u8], element: Element) -> Bool {
  every at, byte in text {
    element_of(byte, if at == 0 { none } else { element }) == element
  }
}

proof fn reads_an_element(reader: Reader, element: Element, text: [u8]) {
  require reader.header_lines_left == 0 and reader.word.size == 0 and is_element(text, element)
  require if reader.draft == blank() { element is :triplet | :accidental | :letter }
  require if reader.draft.reached is some(reached) { Int(reached) < Int(element) }
  require if element is :triplet | :accidental | :letter { reader.draft.letter.size == 0 }
  require if element is :letter { text.size == 1 }
  require if element is :length { reader.draft.reached != :triplet }
  claim read(reader, text) == Reader { ..reader, draft: reader.draft.add(element, text) }

  if text.size > 1 { reads_an_element(reader, element, text[..text.size - 1]) }
}

// A symbol's first byte ends the one before it, just as a space would.
proof fn begins_a_symbol(reader: Reader, text: [u8]) {
  require reader.closed().is_ready() and text.size > 0
  require element_of(text[0], none) is some(:triplet | :accidental | :letter)
  claim read(reader, text) == read(reader.closed(), text)

  if text.size > 1 { begins_a_symbol(reader, text[..text.size - 1]) }
}

pub spec fn Draft.text(self) -> List<u8> {
  @triplet + @accidental + @letter + @octave + @length + @tie
}

pub spec fn draft_of(
  triplet: [u8],
  accidental: [u8],
  letter: [u8],
  octave: [u8],
  length: [u8],
  tie: [u8],
) -> Draft {
  Draft { reached: none, triplet, accidental, letter, octave, length, tie }
}

pub proof fn reads_a_symbol(reader: Reader, draft: Draft, symbol: Symbol, count: Int) {
  require reader.closed().is_ready()
  require draft.symbol() == symbol and count_in(draft.triplet) == count
  require is_element(draft.triplet, :triplet) and is_element(draft.accidental, :accidental)
  require is_element(draft.letter, :letter) and is_element(draft.octave, :octave)
  require is_element(draft.length, :length) and is_element(draft.tie, :tie)
  claim read(reader, draft.text()).closed() == reader.closed().add(symbol, count)

  begins_a_symbol(reader, draft.text())
  ready = reader.closed()
  a = draft.triplet
  reads_an_element(ready, :triplet, a)
  reads_an_element(read(ready, a), :accidental, draft.accidental)
  reads_in_turn(ready, a, draft.accidental)
  b = a + draft.accidental
  reads_an_element(read(ready, b), :letter, draft.letter)
  reads_in_turn(ready, b, draft.letter)
  c = b + draft.letter
  reads_an_element(read(ready, c), :octave, draft.octave)
  reads_in_turn(ready, c, draft.octave)
  d = c + draft.octave
  reads_an_element(read(ready, d), :length, draft.length)
  reads_in_turn(ready, d, draft.length)
  e = d + draft.length
  reads_an_element(read(ready, e), :tie, draft.tie)
  reads_in_turn(ready, e, draft.tie)
}

pub proof fn reads_a_header_line(reader: Reader, line: [u8]) {
  require reader.header_lines_left > 0 and every byte in line { byte != '\n' }
  claim read(reader, line) == reader
  claim read(reader, line + "\n")
    == Reader { ..reader, header_lines_left: reader.header_lines_left - 1 }
}

// Whether a text is read as one sign or field.
pub spec fn is_word(text: [u8]) -> Bool {
  text.first() is some('|' | ':' | '[' | 'M' | 'K')
    and every byte in text { byte is not ' ' | '\n' }
}

proof fn begins_a_word(reader: Reader, word: [u8]) {
  require reader.is_ready() and is_word(word)
  claim read(reader, word) == Reader { ..reader, word }

  if word.size > 1 { begins_a_word(reader, word[..word.size - 1]) }
}

pub proof fn reads_a_word(reader: Reader, word: [u8], space: u8) {
  require reader.is_ready() and is_word(word) and space is ' ' | '\n'
  claim read(reader, word + [space]) == reader.past_word(word)

  begins_a_word(reader, word)
}
