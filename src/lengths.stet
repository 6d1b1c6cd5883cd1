// Learns how long visits take.

must only panic explicitly

import ./visits { Kind }

// The typical length of each sort of visit, with the walk to the bench, in microseconds.
pub data Lengths { one_to_one: Duration, group: Duration, check: Duration }

pub fn Lengths.are_positive(self) -> Bool { @one_to_one > 0s and @group > 0s and @check > 0s }

pub fn Lengths.of_visit(self, kind: Kind, student_count: Int) -> edit Duration {
  match kind {
    :help if student_count > 1 => @group
    :help => @one_to_one
    :check => @check
  }
}

// A typical length moves by these parts of the way toward each visit's. It's slower to fall, or a
// run of quick checks would give away time that the later ones need.
const rise_divisor = 5
const fall_divisor = 10

// A visit counts as at most this many typical ones, since an assistant may forget to report one.
const max_ratio = 4

// Returns the typical length after a visit that took `took`. It's a running mean and not a median,
// because it's used to add up the time for many checks.
pub fn learned(typical: Duration, took: Duration) -> Duration {
  proved require typical > 0s
  claim min(typical, took) <= result <= max(typical, took)

  // No single report, however wrong, can double a typical length or halve it.
  claim typical / 2 < result <= typical * 2

  // It moves a fifth of the way up, or a tenth of the way down, to the microsecond.
  claim if took <= 0s { result == typical }
  claim if 0s < took <= typical {
    (typical - result).micros() == (typical - took).micros() / 10
  }

  claim if took > typical {
    (result - typical).micros() == min((took - typical).micros(), 3 * typical.micros()) / 5
  }

  // The clock was set back or hasn't moved, so the visit's length isn't known.
  if took <= 0s { return typical }
  if took < typical { return typical - (typical - took) / fall_divisor }
  typical + (min(took, typical * max_ratio) - typical) / rise_divisor
}
