# Reviews

## 2027-01-09, after marks were added (8e20ec1)
**No bug found.**

### What I tried
All of it went through a separate project that imports the package.
- The ticket's seven cases and the README's two programs give the text that's shown. With marks, all
  24 major and minor triads can be written in thirds in C major.
- 15,000 random tunes in parts, each with and without marks, drawn from all 105 keys and 22 meters,
  with pickups, triplets, repeats, endings and changes of key and meter. A new ABC player read each
  one in four ways: carrying accidentals to other octaves or not, and past a sign or not. Every
  pitch, start, duration, bar, name and header was right, and so was every split outside a triplet.
- About 130 melodies and tunes by hand: off-beat and cut triplets, uneven meters, marks at pitches 0
  and 127, odd fractions and pickups, faulty parts, the edge of `max_beats`, and odd titles.
- The largest inputs. 2,000,000 beats took at most 0.5 s and 441 MB. A million notes of one pitch
  took 0.14 s, and 500,000 parts in a meter of 255 groups 1.3 s. Time grew in step with size.

No other ABC program was at hand, so the output still hasn't been tried in one.

### For the owner to decide
1. **A mark on a note that's in the key is ignored, without a word.** In C major, 68, 71 and 75, all
   lowered, give `_A2 B2 _e2`, where A flat minor needs `_c2`. The ticket's wording asks for the C
   flat, and rule 6 for the B. This is the open question in NOTES.md.
2. **What's a beat, for a triplet in a meter that counts eighths?** `60:1/6 62:1/12` is
   `(3:2:2C2 D` in 2/4, but `C-(3:2:2C/2D` in 2/8, in 4/8 and in a pair of 7/8. It plays right, but
   is harder to read. NOTES.md says that a beat isn't halved through a note if it could be one
   triplet without ties. That holds if a beat is one eighth, as in SPEC.md, and not if it's "two or
   three of them", as NOTES.md says for beams.
3. **A `$` in a title isn't escaped.** The title `$1 x` gives `T:$1 x`. As I recall the ABC
   standard, `$1` changes the font, so a typesetter may drop it from the title.
4. **Only `max_beats` limits memory.** With it raised to 10,000,000, one note of that many beats in
   1/64 took 2.2 GB. Even the default lets a stranger's single note take 441 MB. The README warns of
   both.
5. **A program that says `must not panic` can't call the package.** Its release is refused with
   "`to_abc` may panic", though that's proved not to happen. The README gives a claim to use instead.

## 2027-01-09, a second look at the same code (c0db490)
**One small bug found.** It's a needless refusal in rare meters. I found no wrong text and no panic.

### What I tried
I looked where the review above didn't, through separate projects that import the package.
- Against the package as it was before marks (1a9b6eb): 100,000 random melodies and tunes without
  marks, a tenth of them faulty, got the same text or problem. A million notes took as long, to 2%.
- Inside triplets: 243,000 bars in 12 meters, with every way to cut a bar on a grid of 6 to 48 steps
  (into at most four or five sounds on the finer grids), with and without rests. A new checker judged
  each one's starts, values, beams, triplets and the splits in them. It only questioned point 1 below.
- 6, 9, 12 and 24 beats, in four units, with and without their groups of three spelled out.
- Other builds: 3,000 tunes, and fractions near 2^53 and 2^63, got the same answers in JavaScript and
  Wasm as natively. A caller's `stet test`, `stet run` and `stet eval` handle 20,000 notes or more in
  a second or so.
- About 70 cases by hand: triplets across beats and in partial bars, lines around endings, and titles
  that look like ABC. Memory stayed within the README's 250 bytes a beat, at three sizes.

The output still hasn't been tried in another ABC program.

### Bug
1. **Spelling out the usual groups of 6/1 in mid-bar is refused, though no bar is written
   differently.** So is that of 9/1, 12/1 and 24/1.
   - Input: a tune in C major and `Meter(6, 1)`, with two plain parts. The first is `60:1/1`. The
     second is `62:5/1`, and has `meter: Meter(6, 1, [3, 3])`.
   - Right answer: the text below, which the tune gets if both parts have either one of those meters.
     NOTES.md and the ticket say that spelling out the usual groups "is a change only if its bars are
     then written differently". Of 42,000 bars in those four meters, none was.
     ```
     C8 ||
     D16- D24 |]
     ```
   - What it did: it failed with "in parts[1], the meter or its groups change, and not on a bar line".

   The ticket also says that this question is "settled as the package behaves today", so the owner
   may prefer to reword the rule. With a unit of 2, 4 or 8, the bars do differ, and it's right to
   refuse.

### For the owner to decide
1. **A rest in a long triplet can hide a beat.** In 4/4, `60:1/3 r:1/3 64:1/3` is `(3C4 z4 E4`, whose
   rest crosses the middle of the bar, and `r:1/3 60:1/3` is `(3z4 C4 z4`. That's how musicians write
   them, so I didn't count it. But rule 5 of NOTES.md says that no rest hides an important beat, and
   another line that a triplet is only that long if it's three even *notes*.
2. **Marks broke a caller that takes a `Note` apart.** `Note { pitch, duration } = note` compiled
   before them, and now needs a `..`. The compiler says so, and building a `Note` is as it was.
3. **One refusal gives a misleading reason.** A pickup of 35/384 is refused because "it isn't made of
   plain notes and triplets down to a 128th", though it's 1/12 + 1/128. It's right to refuse it.
4. **`number: 0` gives `X:0`.** As I recall the ABC standard, that number should be positive.
