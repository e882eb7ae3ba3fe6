import ./design { Anchor, Face }

const clock = Design {
  anchor: Anchor { entry: Face { depth_degrees: 1.0 }, exit: Face { depth_degrees: 2.0 } },
}

test "a clockwise turn draws the entry face out, and the other way draws the exit face" {
  reach = no_reach.including(3.0).including(-1.5).including(0.0)
  expect Side.all.map(side => reach.spare_swing(clock, side)) == [2.0, -0.5]
  expect Side.all.map(side => reach.narrowed(0.25).spare_swing(clock, side)) == [1.75, -0.75]
}
