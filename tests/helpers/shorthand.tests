// A short way to give notes, as the owner's tickets do.

import music_text { Fraction, Mark, Note }

// Reads notes such as "60:1/4 r:1/8 68:1/8:lowered".
pub fn notes(text: Str) -> List<Note> {
  text.words().map(word => {
    fields = word.split(':').list()
    [pitch, duration, ..] = fields else panic("no duration in {word}")
    [top, bottom] =
      duration.split('/').filter_map(number => number.to_int()) else panic("bad {word}")
    mark = fields.get(2).map(name => { Mark.from_name(name) else panic("bad mark in {word}") })
    Note { pitch: pitch.to_int(), duration: Fraction(top, bottom), mark }
  })
}
