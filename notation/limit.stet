// Counts the beats that are to be written, against the caller's limit.

import ./melody { Problem }
import ./ticks

// The count is in 384ths of a beat, which is a length in ticks times its meter's unit. So it's
// exact, and can add up parts in different meters.
pub type Limit { pub readonly max_beats: Size, pub readonly beat_384ths: i128 }

pub fn Limit.new(max_beats: Size) -> Limit { Limit { max_beats, beat_384ths: 0 } }

pub spec fn Limit.is_kept(self) -> Bool { 0 <= @beat_384ths <= @max_beats * 384 }

// Counts `length` ticks in a meter with this unit. That can be a part's notes and both its endings.
pub fn Limit.count(edit self, length: i128, unit: Int) fails Problem {
  proved require @is_kept() and 0 <= length <= 3 * Int.max_value() and 1 <= unit <= 64

  @beat_384ths += length * unit
  if @beat_384ths > i128(@max_beats) * ticks.whole { fail Problem.too_many_beats(@max_beats) }
}
