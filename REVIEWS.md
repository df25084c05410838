# Reviews

## 2027-01-09, after marks were added (8e20ec1)
**No bug found.**

### What I tried
All of it went through a separate project that imports the package.
- The ticket's seven cases and the README's two programs give the text that's shown. With marks, all
  24 major and minor triads can be written in thirds in C major.
- 15,000 random tunes in parts, each with and without marks, drawn from all 105 keys and 22 meters,
  with pickups, triplets, repeats, endings and changes of key and meter. A new ABC player read each
  one in four ways: carrying accidentals to other octaves or not, and past a sign or not. Every
  pitch, start, duration, bar, name and header was right, and so was every split outside a triplet.
- About 130 melodies and tunes by hand: off-beat and cut triplets, uneven meters, marks at pitches 0
  and 127, odd fractions and pickups, faulty parts, the edge of `max_beats`, and odd titles.
- The largest inputs. 2,000,000 beats took at most 0.5 s and 441 MB. A million notes of one pitch
  took 0.14 s, and 500,000 parts in a meter of 255 groups 1.3 s. Time grew in step with size.

No other ABC program was at hand, so the output still hasn't been tried in one.

### For the owner to decide
1. **A mark on a note that's in the key is ignored, without a word.** In C major, 68, 71 and 75, all
   lowered, give `_A2 B2 _e2`, where A flat minor needs `_c2`. The ticket's wording asks for the C
   flat, and rule 6 for the B. This is the open question in NOTES.md.
2. **What's a beat, for a triplet in a meter that counts eighths?** `60:1/6 62:1/12` is
   `(3:2:2C2 D` in 2/4, but `C-(3:2:2C/2D` in 2/8, in 4/8 and in a pair of 7/8. It plays right, but
   is harder to read. NOTES.md says that a beat isn't halved through a note if it could be one
   triplet without ties. That holds if a beat is one eighth, as in SPEC.md, and not if it's "two or
   three of them", as NOTES.md says for beams.
3. **A `$` in a title isn't escaped.** The title `$1 x` gives `T:$1 x`. As I recall the ABC
   standard, `$1` changes the font, so a typesetter may drop it from the title.
4. **Only `max_beats` limits memory.** With it raised to 10,000,000, one note of that many beats in
   1/64 took 2.2 GB. Even the default lets a stranger's single note take 441 MB. The README warns of
   both.
5. **A program that says `must not panic` can't call the package.** Its release is refused with
   "`to_abc` may panic", though that's proved not to happen. The README gives a claim to use instead.
