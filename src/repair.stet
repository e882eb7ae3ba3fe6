// Looks for a depth of the faces at which a clock passes its inspection.
import ./design { Design, Offset }
import ./inspection { inspect }
import ./run

// The options to rerun the clock with. Without a tilt, it keeps the one that it ran with.
pub data Repair { deepen: F64, tilt: Offset? }

// In the order in which they're tried. Each is just the number that its printed form is read as.
const changes = [
  0.0, 0.1, -0.1, 0.2, -0.2, 0.3, -0.3, 0.4, -0.4, 0.5, -0.5,
  0.6, -0.6, 0.7, -0.7, 0.8, -0.8, 0.9, -0.9, 1.0, -1.0,
]

// `clock` is the design from before any --deepen, since a repair's takes its place.
pub fn find(clock: Design, tilt: Offset?) -> Repair? {
  require clock.flaw() is none

  tilted = if tilt is some(degrees) { clock.with_tilt(degrees) } else { clock }
  for deepen in changes {
    if passes_with(tilted, deepen) { return Repair { deepen, tilt } }
  }

  none
}

// A clock that can't be run at that depth doesn't pass.
fn passes_with(clock: Design, deepen: F64) -> Bool {
  again = run.simulate(clock.deepened(deepen)) catch _ { return false }
  inspect(again).passes()
}
