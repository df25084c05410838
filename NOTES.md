# Notes

## Open questions about the spec
None.

## Rules that must always hold
These hold for a melody, and for a tune in parts.
1. Every bar adds up exactly, apart from an opening or closing partial bar that I declared. It does
   on every pass, also where its two sides lie across a sign.
2. The tied pieces of my note total its duration, and it starts when I said it would.
3. Every written note reads back as the pitch that I gave.
4. A duration that can't be notated is reported to me, and never rounded. Any other is written,
   unless the music is longer than my limit, or a part is refused under rule 8.
5. I can see the beat: notes are split at the important beats, no rest hides one, and triplets are
   grouped on the beats. But in a triplet that's longer than a beat, any of the three even notes may
   be a rest, even one that crosses a beat.
6. A note that's in my key, or in its part's key, is spelled as that key spells it. A mark doesn't
   rename it.
7. Played as written, taking every repeat and ending, the text gives exactly my notes in playing
   order, each with its pitch, start and duration.
8. A part is never padded or trimmed to fit. It's refused, with its index and the reason, if:
   - it's repeated and, with any first ending, isn't a whole number of bars long
   - its endings don't start on a bar line
   - it changes the meter, or the meter's groups, anywhere but on a bar line
   - it, or one of its endings, has no notes or rests.
9. Marking a note as raised or lowered never changes a pitch, a start or a duration, on any pass,
   and never makes a melody or a tune fail.
10. A beat that's felt as one is written with the same triplets, whether the meter counts it as one
    note or as two.

## Other rules that a user would notice
- The notation is ABC 2.1. In a title, every `$` is written twice, and a `%`, a `&` or a `\` gets a
  backslash before it.
- A last bar that's short is filled with rests, unless it was declared partial. A repeat sign at the
  very end declares it so.
- Tuplets other than triplets are reported, and so are triplets inside triplets, 256ths, a triplet
  that starts an odd number of 128ths into a bar, and rests that only make a writable length
  together, such as 1/5 and 1/20.
- Music of over 2,000,000 beats is reported, unless the caller raises `max_beats`. That counts the
  notes and rests that were given, once, each part in its own meter.
- A note crosses the middle of 4/4 only as a whole note, a dotted half on the first or second beat,
  or a half on the second. The same shapes are allowed at each smaller scale, and in 12/8.
- In 3/4, a note crosses a beat only if it fills the bar, or is a half or a dotted quarter that
  starts on a beat. In 6/8, 9/8 and 12/8, it has to be made of whole beats.
- A piece that's tied from an earlier one is never syncopated. No note has two dots.
- A rest fills exactly one division of the bar, so two silent beats of 3/4 are two quarter rests.
- Neighboring rests are joined before they're split, but each has to be a duration that can be
  notated. A duration of 0 is reported.
- A meter is uneven unless it has 1, 2, 3, 4, 6, 8, 9, 12, 16 or 24 beats. Without `groups`, it then
  goes in threes if it can, and otherwise in twos with a three first if it needs one: 3+2, or 3+2+2.
  Notes are tied between groups, even if `groups` are the usual ones, such as 3+3 in 6/8. The header
  shows no groups.
- Where the meter counts eighths or less, a beat is two or three of them, or a group of one. A beat
  of two is written as a beat of 2/4 is, scaled to the unit, with its rests and in partial bars too.
  So a bar of 4/8 reads as one of 2/4 does. In a beat of three, triplets take each counted note as a
  beat, so a swung pair is tied in 6/8.
- A triplet is longer than a beat only if it's three even notes. An off-beat triplet is written as
  smaller ones with ties, so that something starts or ends on the second or third step of each. A
  partial bar may hold part of a triplet.
- A beat, or a part of one, isn't halved through a note if it could be one triplet without ties. So
  dotted pairs in a triplet stay in one triplet. If a note starts at the midpoint, the halves are
  written separately, as six even notes are, unless that only halves a triplet's middle note. Inside
  a triplet, notes are split as in a bar of 3/4. No triplet is longer than a breve.
- Beams join the notes of one beat, or of one triplet, and stop at a rest.
- A note outside the key that's marked as raised takes the letter of the nearest scale note below
  it, and one that's marked as lowered that of the nearest above, whatever pitch comes next. The
  scale is that of the key signature where the note is written.
- A mark holds for all of its note's tied pieces, and changes no other note's name, even one with
  the same pitch. It does nothing on a note that's in the key, or if it's put on a rest.
- Without a mark, a note outside the key is raised if the next different pitch is a semitone up,
  lowered if it's a semitone down, and otherwise takes the name nearer to the key, or is raised if
  they're as near. But it's never a diminished interval above the tonic, so the raised fourth and a
  minor key's raised notes are always raised. Apart from that, the signature's next flat (B flat in
  C major) is always lowered. Double sharps and flats are used where the key calls for them.
- In a tune in parts, the next pitch is the one that follows the first time that the note is played,
  even if that's across a sign or in another key.
- An accidental is written again on a note that's tied over a bar line, and in another octave of the
  same bar. After a sign in mid-bar, one is written if a reader would need it on either pass,
  whether or not they take the sign to cancel accidentals. There are no other courtesy accidentals.
- A reader who carries an accidental past a sign in mid-bar carries it into a new key too.
- A pickup of 0, or of a whole bar, means none. A melody that's shorter than its pickup is filled
  with rests to the pickup's length, unless its ending is partial.
- A pickup that can't be notated gets the reason that a first note of its length would, unless it's
  refused for being longer than a bar. One that isn't a whole number of 384ths, such as 6/5, is too
  fine however long it is.
- An empty melody, or a tune with no parts, gives just the header.
- A line has four bars, not counting a pickup. They're counted afresh in each part, and in a second
  ending, which starts on the line where the first one ends.
- A tune's number is written as I give it, even 0.
- The unit length is always an eighth, and no clef or tempo is written.
- Time runs on from one part to the next, so a part may start in mid-bar. The two sides of that sign
  are written as a closing partial bar and a pickup: no tie, beam, triplet or joined rest crosses it.
- Each part starts a new line. A repeated one reads `|: notes :|`, or with endings
  `|: notes | [1 first :| [2 second`. A part that doesn't end in `:|` ends in `||`, or in `|]` if
  it's the last.
- A part keeps the key and meter of the one before, unless it brings its own. The header shows the
  first part's, and the pickup is in that meter. The tune's own key or meter isn't checked if the
  first part replaces it.
- Spelling out a meter's usual groups is a change only if its bars are then written differently. So
  `Meter(7, 8, [3, 2, 2])` may follow `Meter(7, 8)` in mid-bar, and `Meter(6, 8, [3, 3])` may not
  follow `Meter(6, 8)` there. The threes of 6/1, 9/1, 12/1 and 24/1, and the fours of 8/1 and 16/1,
  may be spelled out or left out in mid-bar. In any shorter unit they may not.
- An `M:` line and then a `K:` line come before a part, each only if that field differs from its
  last. So new groups get no line, and A minor after C major gets one.
- Parts are checked in order, and the limit after each, so a tune that's over the limit is refused
  for that even if a later part has a flaw.
