// The proofs are only as good as this reader, so it's tried on text that the package didn't write.

const header = "X:1\nT:(3 | z\nM:2/4\nL:1/8\nK:C\n"

test "lengths, triplets and ties are read" {
  text = header + "(3ABc z3/2B/2- |\nB12 (3:2:2C2 D E |]\n"
  lengths: List<List<Int>> = [[32, 32, 32, 72, 24], [576, 64, 32, 48]]
  claim bars_of(text) is some(bars) and bars.size == 2 and every number, bar in bars {
    bar.size == lengths[number].size and every at, symbol in bar {
      symbol.length == lengths[number][at] and symbol.is_tied == (at == 4)
    }
  }
}

test "accidentals, letters and octaves are read" {
  text = header + "^^F,,=c_b' z |]\n"
  heads: List<Head?> = [
    Head { letter: :f, octave: 2, accidental: 2 },
    Head { letter: :c, octave: 5, accidental: 0 },
    Head { letter: :b, octave: 6, accidental: -1 },
    none,
  ]

  claim bars_of(text) is some(bars) and every at, head in heads { bars[0][at].head == head }
}

test "what isn't well formed is refused" {
  music = each(
    "C",
    "(3CD | E |",
    "(3C(3DEF |",
    "(5CDEFG |",
    "z- |",
    "^z |",
    "C2, |",
    "C -|",
    "^_C |",
    "C0 |",
    "C/5 |",
    "H |",
  )
  text = header + music
  claim bars_of(text) is none
}
