import ./design { Anchor, DepthOutOfRange, Face, Pendulum }
import ./motion

test "the depths go out by tenths, deeper first, and each is read back as it's printed" {
  expect changes.size == 21
  for at, deepen in changes {
    tenths = if at % 2 == 1 { (at + 1) / 2 } else { -at / 2 }
    expect deepen == F64(tenths) / 10.0
    expect deepen.to_fixed(1).to_float()?.bits() == deepen.bits()
  }
}

test "a depth at which the catch has no room to start is passed over" {
  clock = Design { pendulum: Pendulum { start_degrees: 8.8 } }
  expect run.simulate(clock.deepened(each(0.0, 0.1))) fails motion.Trouble.no_room
  expect find(clock, none) is some(found) and found.deepen < 0.0
}

// At a tilt of 13.7 degrees, these faces act as if both were 1.3 deep.
test "a depth that's out of range is passed over" {
  clock = Design {
    anchor: Anchor { entry: Face { depth_degrees: 15.0 }, exit: Face { depth_degrees: -12.4 } },
    drive_newtons: 0.014,
  }

  expect clock.deepened(0.1) fails DepthOutOfRange { .. }
  expect find(clock, 13.7) == Repair { deepen: -0.1, tilt: 13.7 }
}
