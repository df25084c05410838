// The proofs are only as good as this reader, so it's tried on text that the package didn't write.

const header = "X:1\nT:(3 | z\nM:2/4\nL:1/8\nK:C\n"

test "lengths, triplets and ties are read" {
  text = header + "(3ABc z3/2B/2- |\nB12 (3:2:2C2 D E |]\n"
  lengths: List<List<Int>> = [[32, 32, 32, 72, 24], [576, 64, 32, 48]]
  claim bars_of(text) is some(bars) and bars.size == 2 and every number, bar in bars {
    bar.size == lengths[number].size and every at, symbol in bar {
      symbol.length == lengths[number][at] and symbol.is_tied == (at == 4)
    }
  }
}

test "accidentals, letters and octaves are read" {
  text = header + "^^F,,=c_b' z |]\n"
  heads: List<Head?> = [
    Head { letter: :f, octave: 2, accidental: 2 },
    Head { letter: :c, octave: 5, accidental: 0 },
    Head { letter: :b, octave: 6, accidental: -1 },
    none,
  ]

  claim bars_of(text) is some(bars) and every at, head in heads { bars[0][at].head == head }
}

test "what isn't well formed is refused" {
  music = each(
    "C",
    "(3CD | E |]\n",
    "(3C(3DEF |]\n",
    "(5CDEFG |]\n",
    "z- |]\n",
    "^z |]\n",
    "C2, |]\n",
    "C -|]\n",
    "C |\n",
    "^_C |]\n",
    "C0 |]\n",
    "C/5 |]\n",
    "H |]\n",
  )
  text = header + music
  claim bars_of(text) is none
}

test "signs and fields are read" {
  text = header + "C4 ||\nM:6/8\nK:F#m\n|: D6 :|\n|: E6 | F6 | [1 G3 :| [2 A6 | B6 | c6 |]\n"
  claim bars_of(text) is none
  claim parts_of(text) is some([plain, repeated, last])
    and plain.meter is none
    and plain.signature is none
    and not plain.is_repeated
    and repeated.is_repeated
    and repeated.passages.size == 1
    and last.meter == field_for(6, 8)
    and last.signature == 3
    and last.passages is [[_, _], [_], [_, _, _]]
}

test "a key's field gives its signature" {
  (field, sharps) = each(
    ("C", 0),
    ("Bb", -2),
    ("Bbm", -5),
    ("EDor", 2),
    ("FbLyd", -7),
    ("B#Loc", 7),
    ("AMix", 2),
    ("EPhr", 0),
  )
  claim signature_in(field) == sharps
  claim signature_in("G#") is none and signature_in("Cmaj") is none
}

test "signs that are out of place are refused" {
  music = each(
    "C :|",
    "|: C ||",
    "C | |: D :|",
    "C | [1 D :| [2 E |]",
    "|: C [1 D :| [2 E |]",
    "|: C | [1 D :|",
    "|: C | [1 D :| E | [2 F |]",
    "|: C | [1 D :| [2 E :|",
    "|: (3CD :|",
    "|: C |\nK:G\nD :|",
    "K:H\nC |]",
  )
  text = header + music + "\n"
  claim parts_of(text) is none
}
