// Cuts a melody at its bar lines.

import ./ticks
import ./timeline { Timeline }

// A stretch of one note, or of silence. `note` is the note's index in the caller's melody, and is
// none for silence. The length is in ticks.
pub data Sound { note: Size?, length: Int } where length > 0

// `start` is how far into a full bar the sounds begin, which is 0 except in an opening partial bar.
pub data Bar { start: Int, sounds: List<Sound> }

// What happens when the melody stops partway through a bar. Inside the package it's called
// `last_bar`, to tell it from a repeat's first and second endings.
pub type Ending = fill_with_rests | partial_bar

pub spec fn total(sounds: [Sound]) -> Int { sounds.sum(sound => sound.length) }

pub spec fn play(before: Timeline, sounds: [Sound]) -> Timeline {
  claim result.time == before.time + total(sounds)

  last = sounds.last() else return before
  play(before, sounds[..sounds.size - 1]).then(last.note, last.length)
}

pub spec fn play_all(bars: [Bar]) -> Timeline {
  last = bars.last() else return timeline.empty()
  play(play_all(bars[..bars.size - 1]), last.sounds)
}

// Whether bars that last `length` hold a melody that lasts `given`, and nothing but its filling.
pub spec fn is_filled(length: Int, given: Int, bar_length: Int, last_bar: Ending) -> Bool {
  length == given or last_bar == :fill_with_rests and 0 < given < length < given + bar_length
}

// Whether sounds that begin at `start` all end where a note can, and none is too short to write.
pub spec fn are_writable(sounds: [Sound], start: Int) -> Bool {
  ticks.is_on_grid(start) and every at, sound in sounds {
    sound.length >= ticks.shortest_triplet and ticks.is_on_grid(start + total(sounds[..at + 1]))
  }
}

// Whether a note is one of those that these sounds have, or is silence.
pub spec fn has_note(sounds: [Sound], note: Size?) -> Bool {
  note is none or any sound in sounds { sound.note == note }
}

pub fn cut(sounds: [Sound], bar_length: Int, start: Int, last_bar: Ending) -> List<Bar> {
  require 0 <= start < bar_length
  claim every at, bar in result {
    end = bar.start + total(bar.sounds)
    may_be_short = at == result.size - 1 and last_bar == :partial_bar
    bar.start == (if at == 0 { start } else { 0 })
      and (end == bar_length or may_be_short and bar.start < end < bar_length)
  }

  claim terminates
  claim every bar in result {
    every sound in bar.sounds { has_note(sounds, sound.note) }
  }

  claim if bar_length % 6 == 0 and are_writable(sounds, start) {
    every bar in result { are_writable(bar.sounds, bar.start) }
  }

  claim play_all(result).notes == play(timeline.empty(), sounds).notes
  claim is_filled(play_all(result).time, total(sounds), bar_length, last_bar)

  spec is_writable = bar_length % 6 == 0 and are_writable(sounds, start)
  var bars = List<Bar>(), bar = Bar { start, sounds: [] }, position = start
  for done, sound in sounds {
    // The bars so far are the right length, and play the sounds so far.
    invariant is_in_progress(bars, bar, position, bar_length, start)
    invariant play(play_all(bars), bar.sounds) == play(timeline.empty(), sounds[..done])

    invariant if is_writable {
      (start + total(sounds[..done]) - position) % 6 == 0
        and ticks.is_on_grid(position)
        and are_writable(bar.sounds, bar.start)
        and every full in bars { are_writable(full.sounds, full.start) }
    }

    spec before = play(timeline.empty(), sounds[..done])
    var left = sound.length
    while left > 0 {
      // The same holds partway through a sound, of which `left` is still to be placed.
      invariant left >= 0 and is_in_progress(bars, bar, position, bar_length, start)
      invariant every each in bars + [bar] {
        every part in each.sounds { has_note(sounds, part.note) }
      }

      invariant play(play_all(bars), bar.sounds)
        == if left == sound.length { before } else { before.then(sound.note, sound.length - left) }

      invariant if is_writable {
        (start + total(sounds[..done + 1]) - position - left) % 6 == 0
          and ticks.is_on_grid(position)
          and left != 1
          and are_writable(bar.sounds, bar.start)
          and every full in bars { are_writable(full.sounds, full.start) }
      }

      length = min(left, bar_length - position)
      proof timeline.split_is_unheard(before, sound.note, sound.length - left, length)
      bar.add(Sound { note: sound.note, length })
      left -= length
      position += length
      if position == bar_length {
        bars.push(bar)
        bar = Bar { start: 0, sounds: [] }
        position = 0
      }
    }
  }

  if not bar.sounds.is_empty() {
    if last_bar == :fill_with_rests { bar.add(Sound { note: none, length: bar_length - position }) }
    bars.push(bar)
  }

  bars
}

// The finished bars are full, and the one that's being filled has reached `position`.
spec fn is_in_progress(bars: [Bar], bar: Bar, position: Int, bar_length: Int, start: Int) -> Bool {
  bar.start == (if bars.size == 0 { start } else { 0 })
    and position == bar.start + total(bar.sounds)
    and bar.start <= position < bar_length
    and (bar.sounds.size == 0 or bar.start < position)
    and every at, full in bars {
      full.start == (if at == 0 { start } else { 0 })
        and full.start + total(full.sounds) == bar_length
    }
}

// Nobody can hear where one rest ends and the next begins, so they're joined, to be split by the
// meter alone.
fn Bar.add(edit self, sound: Sound) {
  proved require total(@sounds) + sound.length <= Int.max_value()
  claim if are_writable(old @sounds, @start) and sound.length >= ticks.shortest_triplet {
    if ticks.is_on_grid(@start + total(@sounds)) { are_writable(@sounds, @start) }
  }

  claim every each in @sounds { each.note == sound.note or has_note(old @sounds, each.note) }
  claim @start == old @start and total(@sounds) == total(old @sounds) + sound.length
  claim every before: Timeline {
    play(before, @sounds) == play(before, old @sounds).then(sound.note, sound.length)
  }

  if sound.note is none and edit @sounds.last() is some(last) and last.note is none {
    last.length += sound.length
  } else {
    @sounds.push(sound)
  }
}
