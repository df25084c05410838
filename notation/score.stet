// Checks a whole melody, and writes it as a score.

import ./accidentals
import ./durations
import ./limit { Limit }
import ./matching
import ./melody { BadDuration, BadPitch, Melody, Problem }
import ./notated { Score, play_all, reads_back }
import ./passage { Passage }
import ./promises
import ./rhythm

pub fn write(melody: Melody, max_beats: Size) -> Score fails Problem {
  claim succeeds == (promises.can_be_notated(melody) and promises.is_within(melody, max_beats))
  claim if fails problem { promises.has_problem(melody, max_beats, problem) }
  claim if succeeds {
    every bar in result.bars { bar.fits(result.grid) }
  }

  claim if succeeds {
    every at, bar in result.bars {
      promises.adds_up(melody, rhythm.total(bar.pieces), at == 0, at == result.bars.size - 1)
    }
  }

  // A note's pieces are neighbors, start when it does, and total its duration.
  claim if succeeds { matching.is_of(play_all(result.bars), melody.notes) }
  claim if succeeds { promises.ends_in_time(melody, play_all(result.bars).time) }

  claim if succeeds {
    melody.key.signature() is some(signature) and every bar in result.bars {
      reads_back(bar, melody.notes, signature)
        and accidentals.is_well_spelled(bar.heads, signature, [])
    }
  }

  grid = melody.meter.grid() catch flaw { fail Problem.bad_meter(flaw) }
  signature = melody.key.signature() else fail Problem.no_key_signature
  start = durations.start_of(melody.pickup, grid.length) catch flaw {
    fail Problem.bad_pickup(flaw)
  }

  passage = Passage(melody.notes, start, signature, melody.key.mode) catch bad {
    match bad {
      BadDuration(duration) => fail Problem.bad_duration(duration)
      BadPitch(pitch) => fail Problem.bad_pitch(pitch)
    }
  }

  // The work so far grows with the number of notes. From here on it grows with their durations too.
  var limit = Limit(max_beats)
  limit.count(passage.length, melody.meter.unit)

  Score { bars: passage.write(grid, melody.ending), grid }
}
