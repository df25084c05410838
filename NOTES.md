# Notes

## Open questions about the spec
- **Which letter notation?** The spec names none. The package writes ABC 2.1, which other programs
  can draw and play.
- **What if a melody stops partway through a bar, and no closing partial bar was declared?** The bar
  is filled with rests. The other reading would be to refuse the melody.
- **Which durations can't be notated?** The spec names triplets and no other tuplets, and ABC only
  promises notes down to a 128th. So quintuplets, triplets inside triplets and 256ths are reported.

## Rules that must always hold
1. Every bar adds up exactly, apart from an opening or closing partial bar that I declared.
2. The tied pieces of my note total its duration, and it starts when I said it would.
3. Every written note reads back as the pitch that I gave.
4. A duration that can't be notated is reported to me, and never rounded. Any other is written.
5. I can see the beat: notes are split at the important beats, no rest hides one, and triplets are
   grouped on the beats.
6. A note that's in my key is spelled as the key spells it.
