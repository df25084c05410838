# Notes

## Open questions about the spec
- **Which letter notation?** The spec names none. The package writes ABC 2.1, which other programs
  can draw and play.
- **What if a melody stops partway through a bar, and no closing partial bar was declared?** The bar
  is filled with rests. The other reading would be to refuse the melody.
- **Which durations can't be notated?** The spec names triplets and no other tuplets, and ABC only
  promises notes down to a 128th. So quintuplets, triplets inside triplets and 256ths are reported.
  So are a triplet that starts an odd number of 128ths into a bar, and rests that only make a
  writable length together, such as 1/5 and 1/20, though ABC could write both.
- **How long may a melody be?** The spec gives no limit, but one huge duration would use up the
  caller's memory. So a melody of over 2,000,000 beats is reported, unless the caller raises
  `max_beats`. The other choice is no limit unless the caller sets one.
- **Should a `$` in a title be escaped?** It's written as it is. Some ABC programs may read `$1` as
  a change of font, but others would print its escape, `$$`, as two signs.

## Rules that must always hold
1. Every bar adds up exactly, apart from an opening or closing partial bar that I declared.
2. The tied pieces of my note total its duration, and it starts when I said it would.
3. Every written note reads back as the pitch that I gave.
4. A duration that can't be notated is reported to me, and never rounded. Any other is written,
   unless the melody is longer than my limit.
5. I can see the beat: notes are split at the important beats, no rest hides one, and triplets are
   grouped on the beats.
6. A note that's in my key is spelled as the key spells it.

## Other rules that a user would notice
- A note crosses the middle of 4/4 only as a whole note, a dotted half on the first or second beat,
  or a half on the second. The same shapes are allowed at each smaller scale, and in 12/8.
- In 3/4, a note crosses a beat only if it fills the bar, or is a half or a dotted quarter that
  starts on a beat. In 6/8, 9/8 and 12/8, it has to be made of whole beats.
- A piece that's tied from an earlier one is never syncopated. No note has two dots.
- A rest fills exactly one division of the bar, so two silent beats of 3/4 are two quarter rests.
- Neighboring rests are joined before they're split, but each has to be a duration that can be
  notated. A duration of 0 is reported.
- A meter is uneven unless it has 1, 2, 3, 4, 6, 8, 9, 12, 16 or 24 beats. Without `groups`, it then
  goes in threes if it can, and otherwise in twos with a three first if it needs one: 3+2, or 3+2+2.
  Notes are tied between groups, even if `groups` are the usual ones, such as 3+3 in 6/8. The header
  shows no groups.
- A triplet is longer than a beat only if it's three even notes. An off-beat triplet is written as
  smaller ones with ties, so that something starts or ends on the second or third step of each. A
  partial bar may hold part of a triplet.
- A beat, or a part of one, isn't halved through a note if it could be one triplet without ties. So
  dotted pairs in a triplet stay in one triplet. If a note starts at the midpoint, the halves are
  written separately, as six even notes are, unless that only halves a triplet's middle note. Inside
  a triplet, notes are split as in a bar of 3/4. No triplet is longer than a breve.
- Beams join the notes of one beat, or of one triplet, and stop at a rest. Where the meter counts
  eighths or less, a beat is two or three of them, or a group of one.
- A note outside the key is raised if the next different pitch is a semitone up, lowered if it's a
  semitone down, and otherwise takes the name nearer to the key, or is raised if they're as near.
  But it's never a diminished interval above the tonic, so the raised fourth and a minor key's
  raised notes are always raised. Apart from that, the signature's next flat (B flat in C major) is
  always lowered. Double sharps and flats are used where the key calls for them.
- An accidental is written again on a note that's tied over a bar line, and in another octave of the
  same bar. There are no other courtesy accidentals.
- A pickup of 0, or of a whole bar, means none. A melody that's shorter than its pickup is filled
  with rests to the pickup's length, unless its ending is partial.
- An empty melody gives just the header.
- A line has four bars, not counting a pickup. The unit length is always an eighth, and no clef or
  tempo is written.
