// Cuts a melody at its bar lines.

// A stretch of one note, or of silence. `note` is the note's index in the caller's melody, and is
// none for silence. The length is in ticks.
pub data Sound { note: Size?, length: Int } where length > 0

// `start` is how far into a full bar the sounds begin, which is 0 except in an opening partial bar.
pub data Bar { start: Int, sounds: List<Sound> }

// What happens when the melody stops partway through a bar.
pub type Ending = fill_with_rests | partial_bar

pub fn cut(sounds: [Sound], bar_length: Int, start: Int, ending: Ending) -> List<Bar> {
  require 0 <= start < bar_length

  var bars = List<Bar>(), bar = Bar { start, sounds: [] }, position = start
  for sound in sounds {
    var left = sound.length
    while left > 0 {
      length = min(left, bar_length - position)
      bar.add(Sound { note: sound.note, length })
      left -= length
      position += length
      if position == bar_length {
        bars.push(bar)
        bar = Bar { start: 0, sounds: [] }
        position = 0
      }
    }
  }

  if not bar.sounds.is_empty() {
    if ending == :fill_with_rests { bar.add(Sound { note: none, length: bar_length - position }) }
    bars.push(bar)
  }

  bars
}

// Nobody can hear where one rest ends and the next begins, so they're joined, to be split by the
// meter alone.
fn Bar.add(edit self, sound: Sound) {
  if sound.note is none and edit @sounds.last() is some(last) and last.note is none {
    last.length += sound.length
  } else {
    @sounds.push(sound)
  }
}
