part of parts

// A stretch is a whole number of bars just if it stops as far into a bar as it started.
proof fn comes_round(start: Int, length: Int, bar_length: Int) {
  require 0 <= start < bar_length and length >= 0
  claim ((start + length) % bar_length == start) == (length % bar_length == 0)
}

proof fn skips_whole_bars(whole_bars: Int, rest: Int, bar_length: Int) {
  require bar_length > 0 and whole_bars >= 0 and rest >= 0 and whole_bars % bar_length == 0
  claim (whole_bars + rest) % bar_length == rest % bar_length
}
