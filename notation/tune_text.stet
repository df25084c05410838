// Makes the text of a tune in parts, by checking, writing and printing each part in turn.

import ./abc { reader_at }
import ./melody { Problem }
import ./notated { WrittenPart }
import ./part_promises
import ./parts { Writer }
import ./playing { Place }
import ./reading { Reader }
import ./tune as tunes { PartProblem, Tune }

// Each part is printed as soon as it's written, so that only one is in memory at a time.
pub fn of(tune: Tune, max_beats: Size) -> Text fails Problem | PartProblem {
  proved require tune.parts.size > 0
  claim succeeds == part_promises.can_be_written(tune, max_beats)
  claim if fails Problem(problem) { part_promises.has_problem(tune, max_beats, problem) }
  claim if fails PartProblem(problem) { part_promises.has_part_problem(tune, max_beats, problem) }
  claim if succeeds {
    reading.parts_of(result) is some(read)
      and read.size == tune.parts.size
      and playing.are_parts(read, tune)
  }

  var writer = Writer.new(tune, max_beats), out = abc.header(tunes.opening_of(tune))
  for index in 0..tune.parts.size {
    // The parts so far have no flaw, and are within the limit.
    invariant writer.is_after(tune, index, max_beats)

    // The text so far plays as the parts so far, and stops where the writer has.
    invariant has_played(reader_at(out), tune, index, writer.place())

    spec reader = reader_at(out)
    spec from = writer.place()
    part = writer.write(tune, index)
    abc.add_part(edit out, part, index == tune.parts.size - 1)
    proof plays_one_more(reader, part, tune, index, from, writer.place())
  }

  out
}

// Whether a reader has read just the first `count` parts of a tune, which lead on to `place`.
spec fn has_played(reader: Reader, tune: Tune, count: Int, place: Place) -> Bool {
  (header, due) = (part_promises.progress_after(tune, 0), part_promises.progress_after(tune, count))
  reader.is_between_parts()
    and reader.parts.size == count
    and playing.are_parts(reader.parts, tune)
    and playing.are_fields(reader.meter, reader.signature, header, due)
    and (count == tune.parts.size or playing.place_after(reader.parts, tune) == place)
}

proof fn plays_one_more(
  reader: Reader,
  part: WrittenPart,
  tune: Tune,
  index: Int,
  from: Place,
  to: Place,
) {
  require has_played(reader, tune, index, from)
    and parts.is_written_part(part, tune, index, from, to)
  claim has_played(abc.reader_past_part(reader, part), tune, index + 1, to)
}
