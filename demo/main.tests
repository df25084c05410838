import system { FakeLog, FakeStdout }

test "the demo prints its three tunes, and a problem" {
  var stdout = FakeStdout.new()
  code = with Console = edit stdout, Log = FakeLog.new() { main() }
  expect code == 0

  printed = stdout.out.utf8_lossy()
  expect printed.lines().filter(line => line.ends_with("|]")) == [
    "A | c2 d e3/2f/2e | d2 B G3/2A/2B | c3/2B/2A ^G3/2^F/2G | A3 A2 |]",
    "(3:2:2F2 _A (3B=Bc- c2 (3:2:2_e2 c- | c4 z4 | (3B2 _A2 F2 _E2 F2- | F2 z2 z4 |]",
    "EF GA- ABc | d2- d2 ^d3 | e2- e2- e3 |]",
  ]

  expect printed.contains("can't write the duration 1/20 of notes[0]")
}
