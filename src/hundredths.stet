// The report gives tilts and measures in hundredths. These are the three ways to round to them.
pub type Hundredths = Decimal(2)

// Chooses a tilt to try. The result prints exactly, so the tilt that's tried is the one that's
// suggested. The sum turns -0 into 0.
//
// This isn't `as_printed`, which can go the other way at a half. A float holds 0.605 as a little
// less, so it prints as 0.60, but this takes it to 0.61. Using either in the other's place would
// change some answers.
pub fn nearest(exact: F64) -> F64 { exact.round_to(2) + 0.0 }

// Reads back a tilt or a turn that the report prints, so that clicks are counted from the very
// number that the student sees.
pub fn as_printed(degrees: F64) -> Hundredths {
  Hundredths.read(degrees.to_fixed(2)) else panic("a tilt is a small number")
}

// For an inspection's measures. Multiplying by 100 first could round a lock that's just too little
// up to 0.20.
pub fn rounded_down(amount: F64) -> Hundredths {
  Hundredths.from_float(amount, :floor) else panic("a run's measures are finite")
}
