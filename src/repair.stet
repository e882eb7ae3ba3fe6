// Looks for a depth of the faces at which a clock passes its inspection.
import ./design { Design, Offset }
import ./inspection { inspect }
import ./run { Run }
import ./watch

// The options to rerun the clock with. Without a tilt, it keeps the one that it ran with.
pub data Repair { deepen: F64, tilt: Offset? }

// In the order in which they're tried. Each is just the number that its printed form is read as.
const changes = [
  0.0, 0.1, -0.1, 0.2, -0.2, 0.3, -0.3, 0.4, -0.4, 0.5, -0.5,
  0.6, -0.6, 0.7, -0.7, 0.8, -0.8, 0.9, -0.9, 1.0, -1.0,
]

// `clock` is the design from before any --deepen, since a repair's takes its place.
pub fn find(clock: Design, tilt: Offset?) -> Repair? {
  require clock.flaw() is none

  spec as_told = if tilt is some(degrees) { clock.with_tilt(degrees) } else { clock }
  claim if result is some(found) {
    identical(found.tilt, tilt)
      and rerun(as_told, found.deepen) is some(again)
      and inspect(again).passes()
  }

  // It's the first depth that survives its trial and passes its rerun, and there's none only if no
  // depth does.
  claim if result is some(found) {
    any at in 0..changes.size {
      identical(found.deepen, changes[at])
        and every earlier in 0..at { not passes_with(as_told, changes[earlier]) }
    }
  }

  claim if result is none {
    every deepen in changes { not passes_with(as_told, deepen) }
  }

  tilted = if tilt is some(degrees) { clock.with_tilt(degrees) } else { clock }
  for deepen in changes {
    if passes_with(tilted, deepen) { return Repair { deepen, tilt } }
  }

  none
}

// A trial rules out a bad depth sooner, but it takes the very run that the student would get to
// accept one.
fn passes_with(clock: Design, deepen: F64) -> Bool {
  trial = run.trial(clock.deepened(deepen)) catch _ { return false }
  if not inspect(trial).passes() and not may_yet_pass(trial) { return false }
  rerun(clock, deepen) is some(again) and inspect(again).passes()
}

// A trial isn't watched, and a clock that limps in its watch is inspected on later landings. Once
// its swing has settled, those hardly differ, so one with under half of what it needs is spared the
// 3 Q periods.
fn may_yet_pass(trial: Run) -> Bool {
  watch.is_needed(trial)
    and (trial.ending == :unsettled or inspection.has_at_least(trial, lock: 0.1, swing: 0.1))
}

// Returns none if the clock can't be run at that depth.
fn rerun(clock: Design, deepen: F64) -> Run? {
  claim if result is some(again) { identical(again.design, clock.deepened(deepen)) }

  run.simulate(clock.deepened(deepen)) catch _ { none }
}
