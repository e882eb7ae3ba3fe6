import random
import ./design { Anchor, Design, Face }

test "a turn is the nearest whole number of clicks, counted from the tilt that it starts at" {
  expect nearest(0.25, 0.6, 0.0) == ScrewTurn { count: 2, is_clockwise: false, tilt: 0.10 }
  expect nearest(0.25, 0.0, -0.24) == ScrewTurn { count: 1, is_clockwise: false, tilt: -0.25 }
  expect nearest(0.25, -0.9, -0.3) == ScrewTurn { count: 2, is_clockwise: true, tilt: -0.40 }
  expect nearest(0.01, -15.0, 15.0) == ScrewTurn { count: 3000, is_clockwise: true, tilt: 15 }
  expect nearest(5, 0.6, 0.0) == ScrewTurn { count: 0, is_clockwise: false, tilt: 0.60 }
}

test "half a click rounds up, whichever way the turn is" {
  expect nearest(0.4, -0.6, 0.0) == ScrewTurn { count: 2, is_clockwise: true, tilt: 0.20 }
  expect nearest(0.4, 0.6, 0.0) == ScrewTurn { count: 2, is_clockwise: false, tilt: -0.20 }
  expect nearest(0.02, 0.0, 0.05) == ScrewTurn { count: 3, is_clockwise: true, tilt: 0.06 }
  expect nearest(0.4, 0.59, 0.0).count == 1
}

test "the turn that's divided is the one that's printed" {
  expect nearest(0.4, 0.596, 0.0) == ScrewTurn { count: 2, is_clockwise: false, tilt: -0.20 }
  expect (0.605).to_fixed(2) == "0.60" and nearest(0.01, 0.605, 0.0).count == 60
  expect (0.125).to_fixed(2) == "0.13" and nearest(0.01, 0.125, 0.0).count == 13
}

test "a catch that's left just short of level is at 0.00" {
  expect "{nearest(0.25, each(0.499, -0.501, -0.499), 0.0).tilt}" == "0.00"
  expect "{nearest(0.25, -0.001, 0.0).tilt}" == "0.00"
}

// The tilt that it starts at is in thousandths, so that some of the turns end in a half.
test "turning the screw a click at a time ends at the tilt, as near the aim as any click is" (
  seed: u32,
) {
  var rng = random.new(seed)
  for _ in 0..100 {
    (start, aim) = (rng.between(-15_000, 15_000), 10 * rng.between(-1500, 1500))
    step = 10 * rng.between(1, if rng.chance(0.5) { 10 } else { 500 })
    turn = nearest(Hundredths.units(step / 10), F64(start) / 1000.0, F64(aim) / 1000.0)
    var at = start
    for _ in 0..turn.count {
      at += if turn.is_clockwise { step } else { -step }
    }

    expect (at - 10 * turn.tilt.units).abs() <= 5
    expect (at - aim).abs() <= step / 2 + 5
  }
}

fn clicks_for(clock: Design, aim: Offset, click: ClickSize) -> ScrewTurn? {
  suggest(run.simulate(clock), aim, click).turn
}

test "a clock that limps is given clicks only if it limps less with them" {
  clock = Design {}.with_tilt(0.6)
  expect clicks_for(clock, 0.0, 1.19)?.tilt == -0.59
  expect clicks_for(clock, 0.0, 1.2) is none
}

test "a clock with too few beats is given clicks only if it ticks evenly with them" {
  clock = Design {}.with_tilt(1.8)
  expect clicks_for(clock, 0.0, 0.22)?.tilt == 0.04
  expect clicks_for(clock, 0.0, 0.25) is none
}

test "clicks aren't given if the clock limps less with them, but stops" {
  clock = Design { drive_newtons: 0.013 }
  (original, again) = (run.simulate(clock.with_tilt(0.5)), run.simulate(clock.with_tilt(-0.2)))
  expect again.verdict() == :stops
  expect again.limp() is some(after)
    and original.limp() is some(before)
    and after.mean < before.mean
    and after.worst < before.worst
  expect suggest(original, 0.0, 0.7).turn is none
}

test "no clicks at all aren't a turn, even where rounding the tilt would help" {
  original = run.simulate(Design {}.with_tilt(0.604))
  expect tilt.helps(original, 0.6) and suggest(original, 0.0, 5).turn is none
}

test "clicks never take the catch past the end of its range" {
  faces = Anchor { entry: Face { depth_degrees: 15.0 }, exit: Face { depth_degrees: -12.4 } }
  clock = Design { anchor: faces }.with_tilt(12.2)
  expect clicks_for(clock, 13.7, 2.8)?.tilt == 15
  expect clicks_for(clock, 13.7, 2.81) is none
}

test "the tilt that's rerun is just the number that its printed form is read as" {
  for units in -1500..=1500 {
    degrees = Hundredths.units(units)
    expect "{degrees}".to_float() == F64(degrees)
  }
}
