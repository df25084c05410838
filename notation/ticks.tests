test from_fraction {
  Fraction(1, 4)   => 96
  Fraction(6, 16)  => 144
  Fraction(1, 12)  => 32
  Fraction(5, 20)  => 96
  Fraction(0, 1)   => 0
  Fraction(1, 192) => 2
}

test "a fraction that isn't a whole number of ticks is reported, however close it is" {
  expect from_fraction(Fraction(1, each(5, 7, 9, 36, 256))) fails :too_fine
  expect from_fraction(Fraction(250_000_000_001, 1_000_000_000_000)) fails :too_fine
}

test "a negative fraction, or one that divides by zero, is reported" {
  expect from_fraction(Fraction(-1, 4)) fails :not_positive
  expect from_fraction(Fraction(1, each(0, -4))) fails :not_positive
}

test "the largest numbers don't overflow" {
  expect from_fraction(Fraction(Int.max_value(), Int.max_value())) == whole
  expect from_fraction(Fraction(Int.max_value(), 1)) fails :too_long
}

test "a value is a plain or dotted note" {
  expect is_value(each(shortest_plain, eighth, quarter + eighth, whole, 3 * whole))
  expect not is_value(each(0, 2, 32, 5 * eighth, 7 * eighth))
}
