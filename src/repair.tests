import random
import ./design { Anchor, DepthOutOfRange, Face, Pendulum }
import ./motion
import ./samples { worn_wheel }

test "the depths go out by tenths, deeper first, and each is read back as it's printed" {
  expect changes.size == 21
  for at, deepen in changes {
    tenths = if at % 2 == 1 { (at + 1) / 2 } else { -at / 2 }
    expect deepen == F64(tenths) / 10.0
    expect deepen.to_fixed(1).to_float()?.bits() == deepen.bits()
  }
}

test "a depth at which the catch has no room to start is passed over" {
  clock = Design { pendulum: Pendulum { start_degrees: 8.8 } }
  expect run.simulate(clock.deepened(each(0.0, 0.1))) fails motion.Trouble.no_room
  expect find(clock, none) is some(found) and found.deepen < 0.0
}

// At a tilt of 13.7 degrees, these faces act as if both were 1.3 deep.
test "a depth that's out of range is passed over" {
  clock = Design {
    anchor: Anchor { entry: Face { depth_degrees: 15.0 }, exit: Face { depth_degrees: -12.4 } },
    drive_newtons: 0.014,
  }

  expect clock.deepened(0.1) fails DepthOutOfRange { .. }
  expect find(clock, 13.7) == Repair { deepen: -0.1, tilt: 13.7 }
}

// It has 0.19 degrees of lock when it settles, and 0.20 when it first limps.
test "a depth that passes only once the clock has been watched is still the repair" {
  face = Face { depth_degrees: 1.054 }
  clock = Design {
    anchor: Anchor { tilt_degrees: -0.0423, entry: face, exit: face },
    pendulum: Pendulum { quality: 30.0 },
    drive_newtons: 0.5,
  }

  expect not inspect(run.trial(clock)).passes() and inspect(run.simulate(clock)).passes()
  expect find(clock, none)?.deepen == 0.0
}

// A plain model of the search that NOTES.md describes, with a whole run at every depth.
fn find_plainly(clock: Design) -> F64? {
  for tenths in 0..=10 {
    for deepen in [F64(tenths) / 10.0, F64(-tenths) / 10.0] {
      again = run.simulate(clock.deepened(deepen)) catch _ { continue }
      if inspect(again).passes() { return deepen }
    }
  }

  none
}

// With a low Q a run is short. Each clock takes many runs, so there's a fixed number of them.
test "the repair is the first depth at which a whole run passes" {
  set_time_limit(120s)
  var rng = random.new(each(0..8))
  face = Face { depth_degrees: 0.2 + 2.0 * rng.float() }
  clock = Design {
    wheel: worn_wheel(0.05 + 0.5 * rng.float()),
    anchor: Anchor { entry: face, exit: face },
    pendulum: Pendulum { quality: 20.0 },
    drive_newtons: 0.2 + 0.4 * rng.float(),
  }

  expect find(clock, none)?.deepen == find_plainly(clock)
}
