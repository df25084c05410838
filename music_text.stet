// Writes a melody as ABC, a plain-text music notation.

pub module

import ./notation/ticks

pub type Fraction = ticks.Fraction
