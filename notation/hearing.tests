// The claims about marks are only as good as `has_marks`, so it's tried on text that the package
// didn't write.

import ./reading

test "a mark is only followed if each piece of its own note has the right letter" {
  (music, is_followed) = each(
    ("^G z _A- | _A F", true),
    ("_A z _A- | _A F", true),
    ("_A z ^G- | ^G F", false),
    ("^G z _A- | ^G F", false),
    ("^G z ^G- | _A F", false),
  )

  text = "X:1\nT:\nM:3/8\nL:1/8\nK:C\n{music} |]\n"
  marks: List<Mark?> = [none, :lowered, :raised]
  claim reading.bars_of(text) is some(bars) and has_marks(bars, marks, 0) == is_followed
}
