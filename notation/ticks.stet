// Exact lengths of time. Callers give fractions of a whole note, and the rest of the package counts
// ticks, which are small enough to measure both plain notes and triplets.

pub const whole = 384
pub const quarter = whole / 4
pub const eighth = whole / 8

// ABC software only has to handle notes down to a 128th.
pub const shortest_plain = whole / 128
pub const shortest_triplet = whole / 192

// A length of time as a fraction of a whole note, so 3/8 is a dotted quarter and 1/12 is a triplet
// eighth. It needn't be in lowest terms.
pub data Fraction { numerator: Int, denominator: Int }

pub fn Fraction.new(numerator: Int, denominator: Int) -> Fraction {
  Fraction { numerator, denominator }
}

pub Fraction is Shown {
  fn text(self) -> Text { "{@numerator}/{@denominator}" }
}

// Why a duration can't be notated.
pub table Flaw | explanation: Str {
  not_positive | "it isn't a positive fraction"
  too_fine     | "it isn't made of plain notes and triplets down to a 128th"
  too_long     | "it's too long to count"
  misplaced    | "from where it starts, it would take a piece shorter than a triplet 128th"
}

pub spec fn is_exactly(count: Int, fraction: Fraction) -> Bool {
  fraction.denominator > 0 and count * fraction.denominator == fraction.numerator * 384
}

// A fraction in ticks. It's only meant for one that `is_exactly` some count.
pub spec fn count_of(fraction: Fraction) -> Int {
  if fraction.denominator > 0 { fraction.numerator * 384 / fraction.denominator } else { 0 }
}

pub fn from_fraction(fraction: Fraction) -> Int fails Flaw {
  claim if succeeds {
    result >= 0 and is_exactly(result, fraction) and result == count_of(fraction)
  }

  claim every count in 0..=Int.max_value() {
    if is_exactly(count, fraction) { succeeds }
  }

  if fraction.numerator < 0 or fraction.denominator <= 0 { fail :not_positive }
  scaled = i128(fraction.numerator) * whole
  if scaled % fraction.denominator != 0 { fail :too_fine }
  Int.of(scaled / fraction.denominator) else fail :too_long
}

// Whether a point in a bar can be reached without a triplet.
pub fn is_plain(position: Int) -> Bool { position % shortest_plain == 0 }

// Whether a note can start or end at a point in a bar, inside a triplet or out of one.
pub fn is_reachable(position: Int) -> Bool {
  is_plain(position) or position % shortest_triplet == 0
}

// Whether a point is a whole number of 128ths, or of triplet 128ths, from a bar line.
pub spec fn is_on_grid(point: Int) -> Bool { point % 3 == 0 or point % 2 == 0 }

// The written length of one note head or rest: from a 128th to a breve, with at most one dot.
pub type Value = Int where is_value(it)

pub fn is_value(length: Int) -> Bool {
  is_undotted(length) or length is 9 | 18 | 36 | 72 | 144 | 288 | 576 | 1152
}

pub fn is_undotted(length: Int) -> Bool { length is 3 | 6 | 12 | 24 | 48 | 96 | 192 | 384 | 768 }
