// Says when each of the caller's notes sounds. Only proofs use this: each stage of the writing
// claims to leave the timeline as it found it.

// `note` is an index in the caller's melody. The times are ticks from the melody's start.
pub spec data Held { note: Int, start: Int, length: Int }

// `sounding` is the note that lasts up to `time`, and is none after a rest.
pub spec data Timeline { notes: List<Held>, time: Int, sounding: Size? }

pub spec fn empty() -> Timeline { Timeline { notes: [], time: 0, sounding: none } }

// Adds a stretch of a note, or of silence. It's only joined to the stretch just before it, so a
// note whose pieces are apart is on the timeline twice.
pub spec fn Timeline.then(self, note: Size?, length: Int) -> Timeline {
  time = @time + length
  index = note else return Timeline { notes: @notes, time, sounding: none }
  if note == @sounding and @notes.last() is some(last) {
    longer = Held { ..last, length: last.length + length }
    return Timeline { notes: @notes[..@notes.size - 1] + [longer], time, sounding: note }
  }

  Timeline { notes: @notes + [Held { note: index, start: @time, length }], time, sounding: note }
}

// Splitting a sound in two changes nothing.
pub proof fn split_is_unheard(before: Timeline, note: Size?, first: Int, second: Int) {
  claim before.then(note, first).then(note, second) == before.then(note, first + second)
}
