# Notes

## Open questions about the spec
None.

## Rules that must always hold
These hold for a melody, and for a tune in parts.
1. Every bar adds up exactly, apart from an opening or closing partial bar that I declared. It does
   on every pass, also where its two sides lie across a sign.
2. Played as written, taking every repeat and ending, the text gives exactly my notes in playing
   order. Each reads back as the pitch that I gave and starts when I said it would, and its tied
   pieces total its duration.
3. A duration that can't be notated is reported to me, and never rounded. Any other is written,
   unless the music is longer than my limit, or a part is refused under rule 6.
4. I can see the beat: notes are split at the important beats, no rest hides one, and triplets are
   grouped on the beats. But in a triplet that's longer than a beat, any of the three even notes may
   be a rest, even one that crosses a beat.
5. A note that's in my key, or in its part's key, is spelled as that key spells it. A mark doesn't
   rename it.
6. A part is never padded or trimmed to fit. It's refused, with its index and the reason, if:
   - it's repeated and, with any first ending, isn't a whole number of bars long
   - its endings don't start on a bar line
   - it changes the meter, or the meter's groups, anywhere but on a bar line
   - it, or one of its endings, has no notes or rests.
7. Marking a note as raised or lowered never changes a pitch, a start or a duration, on any pass,
   and never makes a melody or a tune fail.
8. A beat that's felt as one is written with the same triplets, whether the meter counts it as one
   note or as two.

## Other rules that a user would notice
These are the ones that neither SPEC.md nor README.md gives.

### Meters and beats
- A meter is uneven unless it has 1, 2, 3, 4, 6, 8, 9, 12, 16 or 24 beats. Without `groups`, it then
  goes in threes if it can, and otherwise in twos with a three first if it needs one: 3+2, or 3+2+2.
- Where the meter counts eighths or less, a beat is two or three of them, or a group of one. A beat
  of two is written as a beat of 2/4 is, scaled to the unit, with its rests and in partial bars too.
  So a bar of 4/8 reads as one of 2/4 does.

### Pickups
- A pickup of 0, or of a whole bar, means none.
- A melody that's shorter than its pickup is filled with rests to the pickup's length, unless its
  ending is partial.
- A pickup that isn't a whole number of 384ths, such as 6/5, is refused as too fine however long it
  is.

### Splitting notes and rests
- Notes and rests are split between a meter's groups, even if `groups` are the usual ones, such as
  3+3 in 6/8.
- A note crosses the middle of 4/4 only as a whole note, a dotted half on the first or second beat,
  or a half on the second. The same shapes are allowed at each smaller scale, and in 12/8.
- In 3/4, a note crosses a beat only if it fills the bar, or is a half or a dotted quarter that
  starts on a beat. Inside a triplet, notes are split in the same way. In 6/8, 9/8 and 12/8, a note
  that crosses a beat has to be made of whole beats.
- A piece that's tied from an earlier one is never syncopated. No note has two dots.
- A rest fills exactly one division of the bar, so two silent beats of 3/4 are two quarter rests.
- Neighboring rests are joined before they're split, but each has to be a duration that can be
  notated. So rests of 1/5 and 1/20 are reported, though together they make a quarter.

### Triplets
- A triplet is longer than a beat only if it's three even notes, and none is longer than a breve. In
  a beat of three, triplets take each counted note as a beat, so a swung pair is tied in 6/8.
- An off-beat triplet is written as smaller ones with ties, so that something starts or ends on the
  second or third step of each.
- A beat, or a part of one, isn't halved through a note if it could be one triplet without ties. So
  dotted pairs in a triplet stay in one triplet. If a note starts at the midpoint, the halves are
  written separately, as six even notes are, unless that only halves a triplet's middle note.
- A partial bar may hold part of a triplet.

### Names and accidentals
- Without a mark, a note outside the key is raised if the next different pitch is a semitone up,
  lowered if it's a semitone down, and otherwise takes the name nearer to the key, or is raised if
  they're as near. In a tune in parts, the next pitch is the one that follows the first time that
  the note is played, even if that's across a sign or in another key.
- But such a note is never a diminished interval above the tonic, so the raised fourth and a minor
  key's raised notes are always raised. Apart from that, the signature's next flat (B flat in C
  major) is always lowered.
- Double sharps and flats are used where the key calls for them.
- An accidental is written again on a note that's tied over a bar line, and in another octave of the
  same bar.
- A reader who carries an accidental past a sign in mid-bar is taken to carry it into a new key too.

### Parts
- The two sides of a sign in mid-bar are written as a closing partial bar and a pickup, so no beam
  or joined rest crosses it.
- If the first part has its own key or meter, it replaces the tune's, which then isn't checked. The
  header shows the first part's, and the pickup is in that meter.
- Parts are checked in order, and the limit after each, so a tune that's over the limit is refused
  for that even if a later part has a flaw.

### Layout
- The unit length is always an eighth, and no clef, tempo or groups are written. An empty melody, or
  a tune with no parts, gives just the header.
- Beams join the notes of one beat, or of one triplet, and stop at a rest.
- A line has four bars, not counting a pickup. Each part starts a new line, and a second ending
  starts on the line where the first one ends. The bars are counted afresh in both.
- A repeated part reads `|: notes :|`, or with endings `|: notes | [1 first :| [2 second`. A part
  that doesn't end in `:|` ends in `||`, or in `|]` if it's the last.
- An `M:` line and then a `K:` line come before a part, each only if that field differs from its
  last. So new groups get no line, and A minor after C major gets one.
