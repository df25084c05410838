// Checks that the pickup and the durations can be notated, and turns them into ticks.

import ./bars { Sound }
import ./matching
import ./melody { BadDuration, Note }
import ./promises
import ./ticks { Fraction }
import ./timeline

// Returns how far into a full bar the melody starts.
pub fn start_of(pickup: Fraction, bar_length: Int) -> Int fails ticks.Flaw {
  length = ticks.from_fraction(pickup)
  if length == 0 { return 0 }
  if length > bar_length { fail :too_long }

  // The same points are reachable from either end of a bar, so a pickup can be written just if a
  // first note of its length can.
  check_length(length, 0)
  bar_length - length
}

pub spec fn has_pitch(notes: [Note], note: Size?) -> Bool {
  index = note else return true
  index < notes.size and notes[index].pitch is not none
}

pub fn sounds_of(notes: [Note], start: Int) -> List<Sound> fails BadDuration {
  proved require start >= 0
  claim if succeeds { matching.is_of(bars.play(timeline.empty(), result), notes) }
  claim if succeeds and ticks.is_on_grid(start) { bars.are_writable(result, start) }
  claim if succeeds {
    every sound in result { has_pitch(notes, sound.note) }
  }

  claim if succeeds {
    bars.total(result) == promises.length_of(notes) <= Int.max_value() - start
  }

  claim if succeeds {
    every index in 0..notes.size { promises.is_good_duration(notes, index, start) }
  }

  claim if fails bad { promises.is_first_bad(bad, notes, start) }

  var sounds = List<Sound>(), position = start
  for index, note in notes {
    spec played = bars.play(timeline.empty(), sounds)

    invariant matching.heard(played, notes) == promises.given(notes[..index])
    invariant matching.marks_of(played, notes) == promises.marks_in(notes[..index])
    invariant bars.total(sounds) == promises.length_of(notes[..index])
    invariant (played.sounding else -1) < index
    invariant if ticks.is_on_grid(start) { bars.are_writable(sounds, start) }
    invariant every sound in sounds { has_pitch(notes, sound.note) }
    invariant position == start + bars.total(sounds) and position >= 0
    invariant every done in 0..index { promises.is_good_duration(notes, done, start) }

    length = length_at(position, note.duration) catch flaw {
      fail BadDuration { index, duration: note.duration, flaw }
    }

    sounds.push(Sound { note: if note.pitch is none { none } else { index }, length })
    position += length
  }

  sounds
}

// Returns a duration in ticks, if it can be written this far into the melody.
fn length_at(position: Int, duration: Fraction) -> Int fails ticks.Flaw {
  length = ticks.from_fraction(duration)
  check_length(length, position)
  length
}

// Every bar is a whole number of 64ths, so the same points are reachable in each of them.
fn check_length(length: Int, start: Int) fails ticks.Flaw {
  if length == 0 { fail :not_positive }
  if length < ticks.shortest_triplet { fail :too_fine }
  end = start.checked_add(length) else fail :too_long
  if not ticks.is_reachable(end) { fail :misplaced }
}
