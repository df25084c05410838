// Decides which notes of a bar need a written sharp, flat or natural.

import ./keys { Alteration, Letter, Octave, Signature, Spelling }

// A note as it's written, which only has a pitch together with the key and the notes before it.
pub data Head { letter: Letter, octave: Octave, accidental: Alteration? }

// How far an accidental carries through its bar. Musicians and some programs apply it to its own
// octave, and the ABC standard applies it to all of them, so a bar has to read the same both ways.
pub type Reach = same_octave | every_octave

// The alteration that a reader gives a letter, after reading these heads from the bar line on.
pub spec fn in_force(
  heads: [Head?],
  letter: Letter,
  octave: Int,
  signature: Signature,
  reach: Reach,
) -> Int {
  if heads.size == 0 { return keys.alteration_in(signature, letter) }
  if heads[heads.size - 1] is some(head) and head.accidental is some(accidental) {
    if head.letter == letter and (reach == :every_octave or head.octave == octave) {
      return accidental
    }
  }

  in_force(heads[..heads.size - 1], letter, octave, signature, reach)
}

// Whether every reader takes the last of these heads to mean this spelling.
pub spec fn last_reads_as(heads: [Head?], spelling: Spelling?, signature: Signature) -> Bool {
  if heads.size == 0 { return false }
  meant = spelling else return heads[heads.size - 1] is none
  head = heads[heads.size - 1] else return false
  head.letter == meant.letter
    and head.octave == meant.octave
    and in_force(heads, head.letter, head.octave, signature, :same_octave) == meant.alteration
    and in_force(heads, head.letter, head.octave, signature, :every_octave) == meant.alteration
}

// Whether every reader takes the last of these heads to have this pitch.
pub spec fn last_sounds_as(heads: [Head?], pitch: Int, signature: Signature) -> Bool {
  heads.size > 0 and heads[heads.size - 1] is some(head) and every reach: Reach {
    alteration = in_force(heads, head.letter, head.octave, signature, reach)
    keys.pitch_of(head.letter, alteration, head.octave) == pitch
  }
}

// Whether the last of these heads only has an accidental if some reader would go wrong without it.
pub spec fn last_is_sparing(heads: [Head?], signature: Signature) -> Bool {
  entry = heads.last() else return true
  head = entry else return true
  accidental = head.accidental else return true
  earlier = heads[..heads.size - 1]
  in_force(earlier, head.letter, head.octave, signature, :same_octave) != accidental
    or in_force(earlier, head.letter, head.octave, signature, :every_octave) != accidental
}

spec fn last_is_needed(heads: [Head?], signature: Signature, leads: [List<Head?>]) -> Bool {
  last_is_sparing(heads, signature)
    or any lead in leads { last_is_sparing(lead + heads, signature) }
}

// Whether a bar has no needless accidental, and the key's own notes have the key's names. After a
// sign in mid-bar, `leads` has the heads that come before it in that bar, on each pass.
pub spec fn is_well_spelled(heads: [Head?], signature: Signature, leads: [List<Head?>]) -> Bool {
  every at, entry in heads {
    last_is_needed(heads[..at + 1], signature, leads)
      and if entry is some(head) {
        alteration = in_force(heads[..at + 1], head.letter, head.octave, signature, :same_octave)
        keys.follows_key(
          head.letter,
          keys.pitch_of(head.letter, alteration, head.octave),
          signature,
        )
      }
  }
}

// Whether each note is the same to a reader who carries the accidentals of `lead` past a sign, as
// to one who doesn't.
pub spec fn is_unaffected(heads: [Head?], signature: Signature, lead: [Head?]) -> Bool {
  every at, entry in heads {
    if entry is some(head) {
      every reach: Reach {
        in_force(lead + heads[..at + 1], head.letter, head.octave, signature, reach)
          == in_force(heads[..at + 1], head.letter, head.octave, signature, reach)
      }
    }
  }
}

pub spec fn leads_of(carried: [InForce]) -> List<List<Head?>> { carried.map(each => each.heads) }

spec fn follow_key(spellings: [Spelling?], signature: Signature) -> Bool {
  every entry in spellings {
    if entry is some(spelling) {
      keys.follows_key(
        spelling.letter,
        keys.pitch_of(spelling.letter, spelling.alteration, spelling.octave),
        signature,
      )
    }
  }
}

// The accidentals that a reader has in force, after reading `heads` from a bar line on.
pub type InForce {
  pub readonly heads: ProofOnly<List<Head?>>,
  by_letter: Map<Letter, Alteration>,
  by_octave: Map<(Letter, Int), Alteration>,
}
  claim every signature: Signature {
    every letter: Letter {
      every octave: Int {
        in_key = keys.alteration_in(signature, letter)
        in_force(@heads, letter, octave, signature, :every_octave)
            == (@by_letter.get(letter) else in_key)
          and in_force(@heads, letter, octave, signature, :same_octave)
            == (@by_octave.get((letter, octave)) else in_key)
      }
    }
  }

pub fn InForce.new() -> InForce {
  InForce { heads: proof_only([]), by_letter: Map(), by_octave: Map() }
}

pub fn InForce.add(edit self, entry: Head?) {
  claim @heads == old @heads + [entry]

  @heads = proof_only(@heads + [entry])
  if entry is some(head) and head.accidental is some(accidental) {
    @by_letter[head.letter] = accidental
    @by_octave[(head.letter, head.octave)] = accidental
  }
}

// Whether a note would be read right without an accidental, however far those reach.
fn InForce.implies(self, spelling: Spelling, signature: Signature) -> Bool {
  Spelling { letter, alteration, octave } = spelling
  usual = keys.alteration_in(signature, letter)
  (@by_letter.get(letter) else usual) == alteration
    and (@by_octave.get((letter, octave)) else usual) == alteration
}

// Returns the head for each spelling in one bar. A rest is none in both lists.
//
// A note that's tied over a bar line gets its accidental again, since readers disagree on whether a
// tie carries one. They also disagree on whether a sign in mid-bar cancels accidentals. If these
// notes follow one, `carried` has what's in force there on each pass, for those who think not.
pub fn heads_for(
  spellings: [Spelling?],
  signature: Signature,
  carried: [InForce] = [],
) -> List<Head?> {
  claim result.size == spellings.size
  claim every at, spelling in spellings { last_reads_as(result[..at + 1], spelling, signature) }
  claim if follow_key(spellings, signature) {
    is_well_spelled(result, signature, leads_of(carried))
  }

  claim every each in carried { is_unaffected(result, signature, each.heads) }

  var heads = List<Head?>(), own = InForce.new(), others = copy carried
  for done, entry in spellings {
    invariant heads.size == done and own.heads == heads and others.size == carried.size
    invariant every pass, other in others { other.heads == carried[pass].heads + heads }

    // Each head so far reads as its spelling.
    invariant every at in 0..done { last_reads_as(heads[..at + 1], spellings[at], signature) }

    // None has a needless accidental.
    invariant every at in 0..done {
      last_is_needed(heads[..at + 1], signature, leads_of(carried))
    }

    // Those who carry accidentals past the sign read the same notes.
    invariant every each in carried {
      every at in 0..done {
        last_reads_as(each.heads + heads[..at + 1], spellings[at], signature)
      }
    }

    head = head_for(entry, signature, own, others)
    heads.push(head)
    own.add(head)
    for edit other in others { other.add(head) }
  }

  heads
}

fn head_for(entry: Spelling?, signature: Signature, own: InForce, others: [InForce]) -> Head? {
  claim last_reads_as(own.heads + [result], entry, signature)
  claim every other in others { last_reads_as(other.heads + [result], entry, signature) }
  claim last_is_sparing(own.heads + [result], signature)
    or any other in others { last_is_sparing(other.heads + [result], signature) }

  spelling = try entry
  is_implied =
    own.implies(spelling, signature) and others.all(other => other.implies(spelling, signature))
  Spelling { letter, alteration, octave } = spelling
  Head { letter, octave, accidental: if is_implied { none } else { alteration } }
}
