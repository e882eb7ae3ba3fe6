// Looks for a tilt of the catch that evens out the beat. Geometry proposes one, and a rerun
// decides.
import math { pi }
import ./beats { Limp }
import ./design { Design, Offset }
import ./hundredths
import ./run { Run }

// The tilt replaces the design's own, and `limp` is what the rerun measured.
pub data Advice { degrees: Offset, limp: Limp }

// Returns none unless the clock kept going with no skips, and had beats to compare.
fn advice_from(again: Run) -> Advice? {
  if again.verdict() is :stops | :skips { return none }
  Advice { degrees: again.design.anchor.tilt_degrees, limp: try again.limp() }
}

// A tilt is better if the clock limps less with it, both on average and at worst. If there were too
// few beats to compare before, it has to tick evenly.
fn Advice.improves_on(self, before: Limp?) -> Bool {
  earlier = before else return @limp.is_even()
  @limp.mean < earlier.mean and @limp.worst < earlier.worst
}

const max_reruns = 5

pub fn suggest(original: Run) -> Advice? {
  claim if result is some(advice) {
    rerun(original.design, advice.degrees) is some(again)
      and again.limp() == advice.limp
      and again.verdict() is :even | :limps
  }

  claim if result is some(advice) and original.limp() is none {
    rerun(original.design, advice.degrees)?.verdict() == :even
  }

  claim if result is some(advice) and original.limp() is some(before) {
    advice.limp.mean < before.mean and advice.limp.worst < before.worst
  }

  // The same, of the beats themselves. The original has a pair that's more uneven than any in the
  // rerun, and its average is over a limit that the rerun's is within.
  claim if result is some(advice) and original.last_beats().size >= 2 {
    rerun(original.design, advice.degrees) is some(again)
      and beats.are_within(again.last_beats(), advice.limp.worst)
      and not beats.are_within(original.last_beats(), advice.limp.worst)
  }

  claim if result is some(advice) and original.last_beats().size >= 2 {
    rerun(original.design, advice.degrees) is some(again)
      and beats.average_within(again.last_beats(), advice.limp.mean)
      and not beats.average_within(original.last_beats(), advice.limp.mean)
  }

  // A clock with too few beats is given the centering tilt if it ticks evenly there. If it's set to
  // that tilt already, it doesn't.
  spec center = centering_tilt(original.design)
  claim if original.limp() is none
      and center != original.design.anchor.tilt_degrees
      and rerun(original.design, center)?.verdict() == :even {
    result is some(advice) and identical(advice.degrees, center)
  }

  // One with uneven beats isn't left limping if the centering tilt would do.
  claim if original.limp() is some(before)
      and not before.is_even()
      and center != original.design.anchor.tilt_degrees
      and rerun(original.design, center) is some(centered)
      and centered.verdict() == :even
      and centered.limp() is some(limp)
      and limp.mean < before.mean {
    result is some(advice) and rerun(original.design, advice.degrees)?.verdict() == :even
  }

  // The search from the clock's own beats gives way only if it isn't even, and to a tilt that is.
  claim identical(result, search(original))
    or (search(original)?.limp.is_even() != true
      and result is some(advice)
      and advice.limp.is_even())

  claim if original.limp()?.is_even() == true { result is none }

  if original.limp()?.is_even() == true { return none }
  nearby = search(original)
  if nearby?.limp.is_even() == true { nearby } else { from_center(original) else nearby }
}

// Whether a tilt that was found some other way does as well as a suggested one must.
pub fn helps(original: Run, degrees: Offset) -> Bool {
  claim result
    == (rerun(original.design, degrees) is some(again)
      and if original.limp() is some(before) {
        again.verdict() is :even | :limps
          and again.limp() is some(limp)
          and limp.mean < before.mean
          and limp.worst < before.worst
      } else {
        again.verdict() == :even
      })

  again = rerun(original.design, degrees) else return false
  advice_from(again) is some(advice) and advice.improves_on(original.limp())
}

// Tries the centering tilt, and then a search from there. Returns only a tilt at which the clock
// ticks evenly, and limps less than it did.
fn from_center(original: Run) -> Advice? {
  degrees = centering_tilt(original.design)
  if degrees == original.design.anchor.tilt_degrees { return none }  // It would only be repeated.

  centered = try rerun(original.design, degrees)
  advice = if centered.verdict() == :even {
    try advice_from(centered)
  } else {
    try search(centered)
  }

  if advice.limp.is_even() and advice.improves_on(original.limp()) { advice } else { none }
}

// Follows a run's uneven beats to the best tilt that it can, at which the clock may still limp.
fn search(original: Run) -> Advice? {
  claim if result is some(advice) {
    rerun(original.design, advice.degrees) is some(again)
      and again.limp() == advice.limp
      and again.verdict() is :even | :limps
  }

  claim if result is some(advice) {
    original.limp() is some(before)
      and not before.is_even()
      and advice.limp.mean < before.mean
      and advice.limp.worst < before.worst
  }

  before = try original.limp()
  if before.is_even() { return none }

  var best: Advice? = none, next = estimate(original)
  var last_running = original.design.anchor.tilt_degrees
  for _ in 0..max_reruns {
    invariant if best is some(advice) {
      rerun(original.design, advice.degrees) is some(again)
        and again.limp() == advice.limp
        and again.verdict() is :even | :limps
        and advice.limp.mean < before.mean
        and advice.limp.worst < before.worst
    }

    degrees = next else break
    if rerun(original.design, degrees) is some(again) and again.limp() is not none {
      if advice_from(again) is some(advice) and advice.improves_on(best?.limp else before) {
        best = advice
      }

      last_running = degrees
      next = estimate(again)
    } else {
      // The clock won't start at that tilt, but it may at half of the turn.
      next = to_try((last_running + degrees) / 2.0, instead_of: last_running)
    }
  }

  best
}

// Returns none if the clock can't be run at that tilt, which is then no tilt to suggest.
fn rerun(design: Design, degrees: Offset) -> Run? {
  claim if result is some(again) { identical(again.design, design.with_tilt(degrees)) }

  run.simulate(design.with_tilt(degrees)) catch _ { none }
}

// The tilt at which the pendulum has as far to go to lift either face.
fn centering_tilt(design: Design) -> Offset {
  hundredths.nearest((design.anchor.entry.depth_degrees - design.anchor.exit.depth_degrees) / 2.0)
}

// The tilt that would center this run's swing between the faces.
fn estimate(latest: Run) -> Offset? {
  entry = try beats.mean_seconds(latest.last_beats(), :entry)
  exit = try beats.mean_seconds(latest.last_beats(), :exit)

  // A clockwise tilt lifts the entry face, and so shortens its beat. The pendulum is already
  // slowing when a face lets go, so each degree counts for more than it would at the bottom.
  depth = (latest.design.anchor.entry.depth_degrees + latest.design.anchor.exit.depth_degrees) / 2.0
  swing = latest.reach.swing()
  leverage = (swing * swing - depth * depth).max_ignoring_nan(swing * swing / 4.0).sqrt()
  current = latest.design.anchor.tilt_degrees
  to_try(
    current + leverage * (pi / 2.0 * (entry - exit) / (entry + exit)).sin(),
    instead_of: current,
  )
}

// Returns none if the tilt is out of range, or no change.
fn to_try(exact: F64, instead_of: F64) -> Offset? {
  degrees = hundredths.nearest(exact)
  if degrees == instead_of { none } else { Offset.of(degrees) }
}
