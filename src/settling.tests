import random
import ./design { Pendulum }
import ./run { simulate }
import ./samples { likely_design }
import ./timing { seconds }

test "a clock that dies slowly isn't taken for one that has settled" {
  set_time_limit(120s)
  run = simulate(Design { drive_newtons: 0.001, pendulum: Pendulum { quality: 2000.0 } })
  expect run.verdict() == :stops and seconds(run.length) > 1000.0
}

// The air takes the swing toward a size at which one face falls just short of letting go.
test "a swing hasn't settled while it's on its way to falling short of either face" (seed: u32) {
  var rng = random.new(seed)
  for at in 0..40 {
    (design, side) = (likely_design(edit rng), Side.all[at % 2])
    (entry, exit) = (design.anchor.entry.depth_degrees, design.anchor.exit.depth_degrees)
    middle = (entry - exit) / 2.0 + side.sign * 0.5 * entry * rng.float()
    needed = design.face(side).depth_degrees + side.sign * middle
    last = needed * (1.0 - 0.004 * rng.float() - 0.0001)
    kept = (-pi * F64(design.wheel.teeth) / design.pendulum.quality).exp()
    var excess = 0.004 * needed / kept
    while last + excess * kept > needed {
      reaches = [excess, excess * kept].map(more => {
        Reach { low: middle - last - more, high: middle + last + more }
      })

      expect not has_settled(design, reaches[0], reaches[1])
      excess *= 0.9
    }
  }
}
