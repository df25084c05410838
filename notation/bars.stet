// Cuts a melody at its bar lines.

// A stretch of one note, or of silence. `note` is the note's index in the caller's melody, and is
// none for silence. The length is in ticks.
pub data Sound { note: Size?, length: Int } where length > 0

// `start` is how far into a full bar the sounds begin, which is 0 except in an opening partial bar.
pub data Bar { start: Int, sounds: List<Sound> }

// What happens when the melody stops partway through a bar.
pub type Ending = fill_with_rests | partial_bar

pub spec fn total(sounds: [Sound]) -> Int { sounds.sum(sound => sound.length) }

// How long one of the caller's notes sounds for.
pub spec fn held(sounds: [Sound], note: Int) -> Int {
  sounds.sum(sound => if sound.note is some(index) and index == note { sound.length } else { 0 })
}

pub fn cut(sounds: [Sound], bar_length: Int, start: Int, ending: Ending) -> List<Bar> {
  require 0 <= start < bar_length
  claim every at, bar in result {
    end = bar.start + total(bar.sounds)
    may_be_short = at == result.size - 1 and ending == :partial_bar
    bar.start == (if at == 0 { start } else { 0 })
      and (end == bar_length or may_be_short and bar.start < end < bar_length)
  }

  claim every note: Int {
    result.sum(bar => held(bar.sounds, note)) == held(sounds, note)
  }

  var bars = List<Bar>(), bar = Bar { start, sounds: [] }, position = start
  for done, sound in sounds {
    invariant is_in_progress(bars, bar, position, bar_length, start)
    invariant every note: Int {
      bars.sum(full => held(full.sounds, note)) + held(bar.sounds, note)
        == held(sounds[..done], note)
    }

    var left = sound.length
    while left > 0 {
      invariant left >= 0 and is_in_progress(bars, bar, position, bar_length, start)
      invariant every note: Int {
        bars.sum(full => held(full.sounds, note))
            + held(bar.sounds, note)
            + (if sound.note is some(index) and index == note { left } else { 0 })
          == held(sounds[..done + 1], note)
      }

      length = min(left, bar_length - position)
      bar.add(Sound { note: sound.note, length })
      left -= length
      position += length
      if position == bar_length {
        bars.push(bar)
        bar = Bar { start: 0, sounds: [] }
        position = 0
      }
    }
  }

  if not bar.sounds.is_empty() {
    if ending == :fill_with_rests { bar.add(Sound { note: none, length: bar_length - position }) }
    bars.push(bar)
  }

  bars
}

// The finished bars are full, and the one that's being filled has reached `position`.
spec fn is_in_progress(bars: [Bar], bar: Bar, position: Int, bar_length: Int, start: Int) -> Bool {
  bar.start == (if bars.size == 0 { start } else { 0 })
    and position == bar.start + total(bar.sounds)
    and bar.start <= position < bar_length
    and (bar.sounds.size == 0 or bar.start < position)
    and every at, full in bars {
      full.start == (if at == 0 { start } else { 0 })
        and full.start + total(full.sounds) == bar_length
    }
}

// Nobody can hear where one rest ends and the next begins, so they're joined, to be split by the
// meter alone.
fn Bar.add(edit self, sound: Sound) {
  claim @start == old @start and total(@sounds) == total(old @sounds) + sound.length
  claim every note: Int {
    held(@sounds, note) == held(old @sounds, note) + held([sound], note)
  }

  if sound.note is none and edit @sounds.last() is some(last) and last.note is none {
    last.length += sound.length
  } else {
    @sounds.push(sound)
  }
}
