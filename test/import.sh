#!/bin/sh
# Adds the package to a new project, and releases a program that relies on it not to panic. That
# release proves the package's `proved require` lines again, without proofs/found/, so it can fail
# where the package's own proofs pass.
set -eu
package=$(cd "$(dirname "$0")/.." && pwd)
project=$(mktemp -d)
trap 'rm -rf "$project"' EXIT
cd "$project"

stet new . tool empty > /dev/null
rm -f src/*.tests
stet add "$package" local/music_text > added.txt
cat added.txt
if grep -E 'unproved|NOT PROVED|may not terminate|call of `panic`' added.txt; then exit 1; fi

cat > src/main.stet <<'END'
import local/music_text { Fraction, Key, Melody, Meter, Note, Part, Tune, to_abc, tune_to_abc }

fn written(melody: Melody) -> Text {
  claim never panics except ["deep recursion"]

  to_abc(melody)
}

fn written_in_parts(tune: Tune) -> Text {
  claim never panics except ["deep recursion"]

  tune_to_abc(tune)
}

fn main() {
  melody = Melody { key: Key(:d), meter: Meter(2, 4), notes: [Note(65, Fraction(3, 4))] }
  Console.print(written(melody))
  parts: List<Part> = [Part { notes: melody.notes, repeat: :twice }]
  Console.print(written_in_parts(Tune { parts, key: Key(:d), meter: Meter(3, 4) }))
}
END

stet release
out/main | grep -Fx '=F4- | =F2 z2 |]'
out/main | grep -Fx '|: =F6 :|'
